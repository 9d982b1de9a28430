// Compares the whole server with a plain model of SPEC.md and NOTES.md, which shares no code with
// it.
import json
import random
import server/scenarios { TestClient, move_clock }
import ./consent { Channel }
import ./rules { Outcome }
import ./scenes {
  add_volunteer, admin, change_cap, change_quota, documented_status, end_campaign, ids_in, log,
  merge_as, move_volunteer, new_alumnus, new_campaign, opt_out_on, reserve_for, set_address,
  set_consent, strike_out, with_server,
}

// There are few of each thing, so that steps often meet. Records 1 to 3 start in 1990, and 4 in
// 1991. Volunteers 0 and 1 start in 1990, and 2 in 1991.
type RecordId = Int where 1 <= it <= 4
type CampaignId = Int where 1 <= it <= 3
type Volunteer = Int where 0 <= it <= 2

const record_classes = [1990, 1990, 1990, 1991]
const volunteer_classes = [1990, 1990, 1991]

data ModelReservation {
  id: Int,
  record: RecordId,
  campaign: CampaignId,
  volunteer: Volunteer,
  channel: Channel,
  address: Text?,
  hour: Int,
  status: Text = "open",
  logged_hour: Int? = none,
  contact_id: Int? = none,
  outcome: Outcome? = none,
  wait_days: Int? = none,
  is_struck: Bool = false,
}

fn first_addresses() -> Map<(RecordId, Channel), Text> {
  var addresses = Map<(RecordId, Channel), Text>()
  for record in 1..=4 {
    addresses[(record, :call)] = "Pat {record}'s phone"
    addresses[(record, :email)] = "Pat {record}'s email"
    addresses[(record, :letter)] = "Pat {record}'s street"
  }

  addresses
}

// Nothing moves in a merge here. A person is just the records that have the same `kept`.
data Model {
  hour: Int = 0,
  max_contacts: Int = 2,
  period_days: Int = 30,
  max_reservations: Int = 50,
  kept: List<RecordId> = [1, 2, 3, 4],
  classes: List<Int> = copy record_classes,
  volunteer_classes: List<Int> = copy volunteer_classes,
  refused: List<(RecordId, Channel)> = [],
  addresses: Map<(RecordId, Channel), Text>,
  closed: List<CampaignId> = [],
  reservations: List<ModelReservation> = [],
}

fn Model.person(self, record: RecordId) -> RecordId { @kept[record - 1] }
fn Model.class_of(self, record: RecordId) -> Int { @classes[@person(record) - 1] }

fn Model.is_same(self, a: RecordId, b: RecordId) -> Bool { @person(a) == @person(b) }

fn Model.has_refused(self, record: RecordId, channel: Channel) -> Bool {
  @refused.any(no => @is_same(no.0, record) and no.1 == channel)
}

fn Model.address(self, record: RecordId, channel: Channel) -> Text? {
  @addresses.get((@person(record), channel))
}

// Returns the person's reservations whose contact had this outcome, and isn't struck.
fn Model.logged_as(self, record: RecordId, outcome: Outcome) -> List<ModelReservation> {
  @reservations.filter(each => {
    @is_same(each.record, record) and each.outcome == outcome and not each.is_struck
  })
}

fn Model.is_usable(self, record: RecordId, channel: Channel, address: Text?) -> Bool {
  marks = @logged_as(record, :bad_address).map(each => (each.channel, each.address))
  address is not none and not marks.has((channel, address))
}

fn Model.has_address(self, record: RecordId, channel: Channel) -> Bool {
  @is_usable(record, channel, @address(record, channel))
}

fn Model.is_reached(self, record: RecordId, campaign: CampaignId) -> Bool {
  @logged_as(record, :reached).any(each => each.campaign == campaign)
}

fn Model.is_waiting(self, record: RecordId, campaign: CampaignId) -> Bool {
  @logged_as(record, :try_later).any(each => {
    each.campaign == campaign
      and each.logged_hour is some(hour)
      and each.wait_days is some(days)
      and @hour < hour + days * 24
  })
}

fn Model.holders(self, record: RecordId, campaign: CampaignId) -> Int {
  @reservations.count(each => {
    @is_same(each.record, record) and each.campaign == campaign and each.status == "open"
  })
}

fn Model.load(self, record: RecordId) -> Int {
  theirs = @reservations.filter(each => @is_same(each.record, record))
  standing = theirs.filter(each => not each.is_struck)
  theirs.count(each => each.status == "open")
    + standing.count(each => each.logged_hour is some(hour) and @hour - hour < @period_days * 24)
}

fn Model.answer(
  self,
  class: Int,
  record: RecordId,
  campaign: CampaignId,
  channel: Channel,
) -> Text {
  if class != @class_of(record) { return "404" }
  if @closed.has(campaign) { return "409 campaign_closed" }
  if campaign == 2 and channel is :letter { return "409 channel_not_in_campaign" }
  if @has_refused(record, channel) { return "409 no_consent" }
  if not @has_address(record, channel) { return "409 no_address" }
  if @is_reached(record, campaign) { return "409 already_reached" }
  if @is_waiting(record, campaign) { return "409 asked_to_wait" }
  if @holders(record, campaign) > 0 { return "409 already_reserved" }
  if @load(record) >= @max_contacts { "409 cap_reached" } else { "201" }
}

// An open reservation stays if it would be granted again, with the oldest asking first.
fn Model.end_what_is_disallowed(edit self) {
  for edit each in @reservations {
    if each.status != "open" { continue }
    each.status = if @hour >= each.hour + 72 { "expired" } else { "asking" }
  }

  for at in 0..@reservations.size {
    each = copy @reservations[at]
    if each.status != "asking" { continue }
    answer = @answer(@volunteer_classes[each.volunteer], each.record, each.campaign, each.channel)
    @reservations[at].status = match answer {
      "201" => "open"
      "404" => "cancelled other_class"
      else => answer.replace("409", "cancelled")
    }
  }
}

fn pick_record(edit rng: random.Rng) -> RecordId { 1 + rng.below(4) }
fn pick_campaign(edit rng: random.Rng) -> CampaignId { 1 + rng.below(3) }
fn pick_channel(edit rng: random.Rng) -> Channel { Channel.all[rng.below(3)] }

// Takes one random step on both the server and the model. Most steps reserve or log, so that people
// often reach the cap.
fn Model.step(edit self, edit rng: random.Rng, clients: [TestClient]) {
  (record, campaign, channel) =
    (pick_record(edit rng), pick_campaign(edit rng), pick_channel(edit rng))
  match rng.below(60) {
    0..=15 => @reserve(clients, rng.below(3), record, campaign, channel)
    16..=23 => if not @reservations.is_empty() { @log(edit rng, clients) }
    24..=25 => if not @reservations.is_empty() { @release(clients, rng.below(@reservations.size)) }
    26..=29 => @choose(record, channel, is_allowed: rng.below(3) == 0)
    30..=32 => @merge(record, pick_record(edit rng))
    33..=35 => {
      (@max_contacts, @period_days) = (rng.below(5), [1, 3, 30][rng.below(3)])
      change_cap(@max_contacts, @period_days)
    }
    36..=38 => {
      hours = [23, 24, 48, 72, 700][rng.below(5)]
      move_clock(1h * hours)
      @hour += hours
    }
    39..=41 => @correct_class(record, 1990 + rng.below(2))
    42..=43 => @set_quota(1 + rng.below(4))
    44..=47 => @strike(edit rng)
    48..=49 => @readdress(record, channel, none)
    50..=52 => @readdress(record, channel, "Pat {pick_record(edit rng)}'s phone")
    53..=55 => @correct_volunteer(rng.below(3), 1990 + rng.below(2))
    56..=58 => if not @reservations.is_empty() {
      @opt_out(clients, rng.below(@reservations.size), channel)
    }
    else => {
      expect documented_status(end_campaign(admin(), campaign)) == "200"
      @closed.push(campaign)
    }
  }

  @end_what_is_disallowed()
}

fn Model.reserve(
  edit self,
  clients: [TestClient],
  volunteer: Volunteer,
  record: RecordId,
  campaign: CampaignId,
  channel: Channel,
) {
  reply = reserve_for(clients[volunteer], record, campaign, channel)
  answer = @answer(@volunteer_classes[volunteer], record, campaign, channel)
  granted = @reservations.count(each => each.volunteer == volunteer and @hour < each.hour + 24)
  is_beyond_quota = answer == "201" and granted >= @max_reservations
  expect documented_status(reply) == if is_beyond_quota { "409 quota_reached" } else { answer }
  if reply.status() != 201 { return }
  id = reply.int_at("id")
  address = @address(record, channel)
  @reservations.push(ModelReservation {
    id,
    record,
    campaign,
    volunteer,
    channel,
    address,
    hour: @hour,
  })
}

fn Model.set_quota(edit self, max_reservations: Int) {
  change_quota(max_reservations)
  @max_reservations = max_reservations
}

fn Model.log(edit self, edit rng: random.Rng, clients: [TestClient]) {
  (outcome, allow_late) = (Outcome.all.get(rng.below(5)), rng.below(2) == 0)
  wait_days = if outcome == :try_later { some(1 + rng.below(3)) } else { none }
  at = rng.below(@reservations.size)
  edit each = @reservations[at]
  reply = log(clients[each.volunteer], each.id, outcome, wait_days, allow_late: allow_late)
  answer = documented_status(reply)
  if each.logged_hour is not none {
    expect answer == "409 already_logged"
  } else if each.status != "open" and not allow_late {
    expect answer == "409 reservation_ended"
  } else {
    expect answer == "201"
    each.logged_hour = @hour
    (each.outcome, each.wait_days) = (outcome, wait_days)
    each.contact_id = reply.int_at("id")
    if each.status == "open" { each.status = "used" }
  }
}

fn Model.strike(edit self, edit rng: random.Rng) {
  ids = @reservations.filter_map(each => each.contact_id)
  id = rng.choice(ids) else return
  edit logged = @reservations.first_where(each => each.contact_id == id) else panic("it was listed")
  expect documented_status(strike_out(admin(), id))
    == if logged.is_struck { "409 already_struck" } else { "200" }
  logged.is_struck = true
}

fn Model.release(edit self, clients: [TestClient], at: Int) {
  edit each = @reservations[at]
  answer = documented_status(clients[each.volunteer].post("/reservations/{each.id}/release", ""))
  expect answer == if each.status == "open" { "204" } else { "409 reservation_ended" }
  if each.status == "open" { each.status = "released" }
}

fn Model.choose(edit self, record: RecordId, channel: Channel, is_allowed: Bool) {
  expect documented_status(set_consent(admin(), record, channel, is_allowed)) == "200"
  @refused = @refused.filter(no => not (@is_same(no.0, record) and no.1 == channel))
  if not is_allowed { @refused.push((record, channel)) }
}

// Whatever has become of the reservation, its person and its volunteer, the no is taken.
fn Model.opt_out(edit self, clients: [TestClient], at: Int, channel: Channel) {
  each = copy @reservations[at]
  expect documented_status(opt_out_on(clients[each.volunteer], each.id, channel)) == "204"
  @refused.push((each.record, channel))

  for record in 1..=4 {
    expect admin().get("/alumni/{record}").json_at("consent.{channel.name}")
      == "{not @has_refused(record, channel)}"
  }
}

fn Model.merge(edit self, record: RecordId, duplicate: RecordId) {
  (kept, gone) = (@person(record), @person(duplicate))

  // No two people here share a name.
  expect documented_status(merge_as(record, duplicate, "Pat {kept}", none))
    == if kept == gone { "409 same_person" } else { "409 not_confirmed" }
  expect documented_status(merge_as(record, duplicate, "Pat {kept}", "Pat {gone}"))
    == if kept == gone { "409 same_person" } else { "200" }
  @kept = @kept.map(each => if each == gone { kept } else { each })
  for channel in Channel.all {
    offered = @addresses.get((gone, channel)) else continue
    is_better = @is_usable(kept, channel, offered) and not @has_address(kept, channel)
    if is_better or @address(kept, channel) is none { @addresses[(kept, channel)] = offered }
  }
}

fn Model.readdress(edit self, record: RecordId, channel: Channel, address: Text?) {
  expect documented_status(set_address(record, channel, address)) == "200"
  key = (@person(record), channel)
  if address is some(text) { @addresses[key] = text } else { _ = @addresses.swap_remove(key) }
}

fn Model.correct_class(edit self, record: RecordId, year: Int) {
  body = json.object().put("class_year", year).finish()
  expect admin().patch("/alumni/{record}", body).int_at("alumnus.class_year") == year
  @classes[@person(record) - 1] = year
}

fn Model.correct_volunteer(edit self, volunteer: Volunteer, year: Int) {
  expect move_volunteer(account: 2 + volunteer, class_year: year).int_at("account.class_year")
    == year
  @volunteer_classes[volunteer] = year
}

fn Model.people_in(self, class: Int) -> List<RecordId> {
  records: List<RecordId> = [1, 2, 3, 4]
  records.filter(record => @person(record) == record and @class_of(record) == class)
}

fn Model.compare_reservations(self) {
  page = admin().get("/reservations")
  expect ids_in(page) == @reservations.map(each => each.id)
  for at, each in @reservations {
    (status, reason) = each.status.cut(' ')
    expect page.text_at("items.{at}.status") == status
    if reason is some(word) { expect page.text_at("items.{at}.cancel_reason") == word }
    expect page.int_at("items.{at}.alumnus_id") == @person(each.record)
  }
}

// Compares who is reachable, by which channels and how often. The list may be for one channel.
fn Model.compare_reachable(
  self,
  client: TestClient,
  class: Int,
  campaign: CampaignId,
  only: Channel?,
) {
  var expected = List<Text>()
  for person in @people_in(class) {
    channels = Channel.all.filter(channel => @answer(class, person, campaign, channel) == "201")
    if channels.any(channel => only is none or only == channel) {
      entry = json.object().put("id", person).put("name", "Pat {person}").put("channels", channels)
      expected.push(entry.put("room", @max_contacts - @load(person)).finish())
    }
  }

  query = "class_year={class}" + if only is some(channel) { "&channel={channel.name}" } else { "" }
  expect client.get("/campaigns/{campaign}/reachable?{query}").json_at("items")
    == "[{expected.join(",")}]"
}

fn Model.heading(self, person: RecordId, campaign: CampaignId) -> Text {
  if @is_reached(person, campaign) { return "reached" }
  if @holders(person, campaign) > 0 { return "held" }
  if @is_waiting(person, campaign) { return "waiting" }
  if @is_reachable(person, campaign) { return "ready" }
  uncapped = Model { ..self, max_contacts: Int.max_value() }
  if uncapped.is_reachable(person, campaign) { "capped" } else { "unreachable" }
}

fn Model.is_reachable(self, person: RecordId, campaign: CampaignId) -> Bool {
  Channel.all.any(channel => @answer(@class_of(person), person, campaign, channel) == "201")
}

fn Model.compare_progress(self, campaign: CampaignId, class: Int?) {
  people = if class is some(year) { @people_in(year) } else { @people_in(1990) + @people_in(1991) }
  headings = people.map(person => @heading(person, campaign))
  query = if class is some(year) { "?class_year={year}" } else { "" }
  progress = admin().get("/campaigns/{campaign}/progress{query}")
  expect progress.int_at("people") == people.size
  for heading in ["reached", "held", "waiting", "ready", "capped", "unreachable"] {
    expect progress.int_at(heading) == headings.count(each => each == heading)
  }
}

data Shown is json.Json { id: Int, alumnus_id: Int?, name: Text?, address: Text? }

// Compares what a volunteer is shown of the people whom they've reserved.
fn Model.compare_shown(self, clients: [TestClient], volunteer: Volunteer) {
  expected = @reservations.filter(each => each.volunteer == volunteer).map(each => {
    person = @person(each.record)
    is_classmate = @class_of(person) == @volunteer_classes[volunteer]
    Shown {
      id: each.id,
      alumnus_id: if is_classmate { some(Int(person)) } else { none },
      name: if each.status == "open" { some("Pat {person}") } else { none },
      address: if each.status == "open" { @address(person, each.channel) } else { none },
    }
  })

  expect json.decode<List<Shown>>(clients[volunteer].get("/reservations").json_at("items"))
    == expected
}

fn Model.compare(self, edit rng: random.Rng, clients: [TestClient]) {
  @compare_reservations()
  for year in [1990, 1991] {
    @compare_reachable(admin(), year, pick_campaign(edit rng), none)
  }

  @compare_progress(pick_campaign(edit rng), [1990, 1991].get(rng.below(3)))

  volunteer: Volunteer = rng.below(3)
  (client, class) = (clients[volunteer], @volunteer_classes[volunteer])
  @compare_reachable(client, class, pick_campaign(edit rng), only: pick_channel(edit rng))
  @compare_shown(clients, volunteer)
  expect ids_in(client.get("/alumni")) == @people_in(class).map(id => Int(id))
}

test "the server agrees with the model" (seed: u64) with scenarios {
  set_time_limit(5m)
  with_server(() => {
    clients = List.filled_by(3, i => add_volunteer("Volunteer {i}", volunteer_classes[i]))
    for at, year in record_classes { _ = new_alumnus("Pat {at + 1}", year) }
    _ = (new_campaign("Fund"), new_campaign("Gala", [:call, :email]), new_campaign("Drive"))

    var model = Model { addresses: first_addresses() }, rng = random.new(seed)
    for _ in 0..50 {
      model.step(edit rng, clients)
      model.compare(edit rng, clients)
    }

    for record in 1..=4 {
      logged = model.reservations.filter(each => {
        model.is_same(each.record, record) and each.logged_hour is not none
      })

      history = admin().get("/alumni/{record}/contacts")
      expect history.int_at("items.size") == logged.size
      expect history.body.count("struck_at") == logged.count(each => each.is_struck)
    }

    for at in 0..model.reservations.size { model.opt_out(clients, at, pick_channel(edit rng)) }
  })
}
