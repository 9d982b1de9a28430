// Decides who may be reserved. These are pure functions of what's known about one person or one
// volunteer, and every route goes by them.
import json { Json }
import sql { Row }
import ./consent { Channel, Consent }
import ./fields { Address, Addresses, ClassYear }

pub type ContactCount = Int where 0 <= it <= 1000
pub type Days = Int where 1 <= it <= 3650

// A person may be contacted at most `max_contacts` times in any `period_days` days.
pub data Cap is Json, Row { max_contacts: ContactCount, period_days: Days }

// No contact from before this counts against the cap.
pub fn Cap.period_start(self, now: Moment) -> Moment {
  claim every at: Moment {
    if now.micros() - at.micros() < @period_days * 86_400_000_000 { at >= result }
  }

  now - 24h * @period_days
}

pub type ReservationCount = Int where 1 <= it <= 100_000

// A volunteer is granted at most `max_reservations` reservations in any 24 hours.
pub data Quota is Json, Row { max_reservations: ReservationCount }

// How many reservations count against one volunteer's quota. That's over it if it has been lowered.
pub data Usage is Row { quota: Quota, granted: Int }

pub fn Usage.has_quota_left(self) -> Bool {
  // One more doesn't take the volunteer beyond the quota.
  claim result == (@granted + 1 <= @quota.max_reservations)

  @granted < @quota.max_reservations
}

// A reservation counts against the quota if it was granted at or after this.
pub fn quota_start(now: Moment) -> Moment {
  claim every at: Moment {
    (at >= result) == (now.micros() - at.micros() < 86_400_000_000)
  }

  now - (24h - 1us)
}

// What came of a contact.
pub type Outcome = reached | try_later | bad_address | no_answer
pub Outcome is Json
pub Outcome is Row

// A contact that hasn't been struck.
pub data Attempt is Row {
  campaign_id: Int,
  channel: Channel,
  logged_at: Moment,
  outcome: Outcome?,
  wait_until: Moment?,       // Only a `try_later` has this.
  marked_address: Address?,  // Only a `bad_address` may have this.
}

// A reservation that hasn't been used, released or cancelled. It may have expired.
pub data Hold is Row {
  id: Int,
  campaign_id: Int,
  channel: Channel,
  class_year: ClassYear,
  expires_at: Moment,
}

// What's known of one person. `holds` has their reservations from every campaign, oldest first.
// `attempts` may leave out contacts that can't affect the decision at hand, so a person is only
// right for what they were loaded for, which people/loading.stet gives.
pub data Person {
  id: Int,
  class_year: ClassYear,
  consent: Consent,
  addresses: Addresses,
  attempts: List<Attempt>,
  holds: List<Hold>,
}

// What a campaign permits.
pub data Terms { campaign_id: Int, channels: Set<Channel>, is_open: Bool }
pub Terms is Row { campaign_id as "id" }

// What a volunteer from `class_year` asks for.
pub data Request { terms: read Terms, channel: Channel, class_year: ClassYear }

// Why a reservation is ruled out, whether it's being asked for or is already open.
pub type Refusal =
  | other_class
  | campaign_closed
  | channel_not_in_campaign
  | no_consent
  | no_address
  | already_reached
  | asked_to_wait
  | already_reserved
  | cap_reached

// These two are the cap in the spec's words, for the claims. Keep them apart from the code.
spec fn contacts_in_period(person: Person, cap: Cap, now: Moment) -> Int {
  person.attempts.count(attempt => {
    now.micros() - attempt.logged_at.micros() < cap.period_days * 86_400_000_000
  })
}

spec fn open_reservations(person: Person, now: Moment) -> Int {
  person.holds.count(hold => now < hold.expires_at)
}

fn Person.recent_contacts(self, cap: Cap, now: Moment) -> Size {
  claim result == contacts_in_period(self, cap, now)

  period = 24h * cap.period_days
  @attempts.count(attempt => now - attempt.logged_at < period)
}

// Returns how many more reservations the cap has room for.
pub fn Person.room(self, cap: Cap, now: Moment) -> Int {
  claim result
    == max(cap.max_contacts - contacts_in_period(self, cap, now) - open_reservations(self, now), 0)

  open = @holds.count(hold => now < hold.expires_at)
  max(cap.max_contacts - @recent_contacts(cap, now) - open, 0)
}

// A usable address in the spec's words, for the claims.
pub spec fn is_on_file_and_unmarked(
  address: Address?,
  channel: Channel,
  history: [Attempt],
) -> Bool {
  address is not none and every attempt in history {
    attempt.channel != channel or attempt.marked_address != address
  }
}

pub fn is_usable(address: Address?, channel: Channel, history: [Attempt]) -> Bool {
  claim result == is_on_file_and_unmarked(address, channel, history)

  address is not none
    and not history.any(attempt => attempt.channel == channel and attempt.marked_address == address)
}

spec fn has_usable_address(person: Person, channel: Channel) -> Bool {
  is_on_file_and_unmarked(person.addresses.for_channel(channel), channel, person.attempts)
}

fn Person.can_address(self, channel: Channel) -> Bool {
  claim result == has_usable_address(self, channel)

  is_usable(@addresses.for_channel(channel), channel, @attempts)
}

spec fn reached_in(person: Person, campaign_id: Int) -> Bool {
  any attempt in person.attempts {
    attempt.campaign_id == campaign_id and attempt.outcome is some(:reached)
  }
}

fn Person.is_reached(self, campaign_id: Int) -> Bool {
  claim result == reached_in(self, campaign_id)

  @attempts.any(attempt => attempt.campaign_id == campaign_id and attempt.outcome == :reached)
}

spec fn every_wait_is_over(person: Person, campaign_id: Int, now: Moment) -> Bool {
  every attempt in person.attempts {
    if attempt.campaign_id == campaign_id and attempt.wait_until is some(until) { until <= now }
  }
}

fn Person.is_waiting(self, campaign_id: Int, now: Moment) -> Bool {
  claim result != every_wait_is_over(self, campaign_id, now)

  @attempts.any(attempt => {
    attempt.campaign_id == campaign_id and attempt.wait_until is some(until) and now < until
  })
}

spec fn held_for(person: Person, campaign_id: Int, now: Moment) -> Bool {
  any hold in person.holds { hold.campaign_id == campaign_id and now < hold.expires_at }
}

fn Person.is_held(self, campaign_id: Int, now: Moment) -> Bool {
  claim result == held_for(self, campaign_id, now)

  @holds.any(hold => hold.campaign_id == campaign_id and now < hold.expires_at)
}

// The checks that a request and an open reservation both have to pass, in the order of their
// reasons.
fn Person.objection(
  self,
  class_year: ClassYear,
  campaign_id: Int,
  channel: Channel,
  now: Moment,
) -> Refusal? {
  if class_year != @class_year { return :other_class }
  if not @consent.allows(channel) { return :no_consent }
  if not @can_address(channel) { return :no_address }
  if @is_reached(campaign_id) { return :already_reached }
  if @is_waiting(campaign_id, now) { return :asked_to_wait }
  none
}

// Returns why the request can't be granted, or none if it can.
pub fn Person.refusal(self, request: Request, cap: Cap, now: Moment) -> Refusal? {
  claim (result is none)
    == (request.class_year == @class_year
      and request.terms.is_open
      and request.terms.channels.has(request.channel)
      and @consent.allows(request.channel)
      and has_usable_address(self, request.channel)
      and not reached_in(self, request.terms.campaign_id)
      and every_wait_is_over(self, request.terms.campaign_id, now)
      and not held_for(self, request.terms.campaign_id, now)
      and contacts_in_period(self, cap, now) + open_reservations(self, now) < cap.max_contacts)

  // Someone who said no is never reserved for that kind of contact.
  claim if request.channel is :call and not @consent.call { result is not none }
  claim if request.channel is :email and not @consent.email { result is not none }
  claim if request.channel is :letter and not @consent.letter { result is not none }

  Request { terms, channel, class_year } = request

  // A volunteer from another class gets `other_class`, whatever the campaign.
  if class_year == @class_year {
    if not terms.is_open { return :campaign_closed }
    if not terms.channels.has(channel) { return :channel_not_in_campaign }
  }

  if @objection(class_year, terms.campaign_id, channel, now) is some(refusal) { return refusal }
  if @is_held(terms.campaign_id, now) { return :already_reserved }
  if @room(cap, now) == 0 { return :cap_reached }
  none
}

// Returns the channels by which a classmate could reserve this person for a campaign.
pub fn Person.reachable_by(self, terms: Terms, cap: Cap, now: Moment) -> List<Channel> {
  claim every channel: Channel {
    result.has(channel)
      == (@refusal(Request { terms, channel, class_year: @class_year }, cap, now) is none)
  }

  Channel.all.filter(channel => {
    @refusal(Request { terms, channel, class_year: @class_year }, cap, now) is none
  })
}

// How far a campaign has got with one person.
pub type Standing = reached | held | waiting | ready | capped | unreachable

// Whether the campaign may use this channel, and the person allows it and has an address for it.
spec fn is_way_in(person: Person, terms: Terms, channel: Channel) -> Bool {
  terms.is_open
    and terms.channels.has(channel)
    and person.consent.allows(channel)
    and has_usable_address(person, channel)
}

pub fn Person.standing(self, terms: Terms, cap: Cap, now: Moment) -> Standing {
  claim if reached_in(self, terms.campaign_id) {
    result is :reached
  } else if held_for(self, terms.campaign_id, now) {
    result is :held
  } else if not every_wait_is_over(self, terms.campaign_id, now) {
    result is :waiting
  } else if Channel.all.any(channel => is_way_in(self, terms, channel)) {
    if @room(cap, now) > 0 { result is :ready } else { result is :capped }
  } else {
    result is :unreachable
  }

  // Those who are ready are exactly those in the reachable list.
  claim (result is :ready) != @reachable_by(terms, cap, now).is_empty()

  if @is_reached(terms.campaign_id) { return :reached }
  if @is_held(terms.campaign_id, now) { return :held }
  if @is_waiting(terms.campaign_id, now) { return :waiting }
  if not @reachable_by(terms, cap, now).is_empty() { return :ready }

  // The cap's refusal comes last, so it means that nothing else is in the way.
  is_capped = Channel.all.any(channel => {
    @refusal(Request { terms, channel, class_year: @class_year }, cap, now) == :cap_reached
  })

  if is_capped { :capped } else { :unreachable }
}

// Why a reservation can't stay open.
pub type Ending = expired | cancelled(Refusal)

// Whether a reservation could stay open if there were no cap, and no other reservation.
spec fn is_permitted(person: Person, hold: Hold, now: Moment) -> Bool {
  now < hold.expires_at
    and hold.class_year == person.class_year
    and person.consent.allows(hold.channel)
    and has_usable_address(person, hold.channel)
    and not reached_in(person, hold.campaign_id)
    and every_wait_is_over(person, hold.campaign_id, now)
}

fn Person.ending_of(self, hold: Hold, now: Moment) -> Ending? {
  claim (result is none) == is_permitted(self, hold, now)

  if hold.expires_at <= now { return :expired }
  :cancelled(try @objection(hold.class_year, hold.campaign_id, hold.channel, now))
}

// Whether one of the first `count` reservations stays open for this campaign.
spec fn one_stays(holds: [Hold], endings: [Ending?], count: Int, campaign_id: Int) -> Bool {
  any i in 0..count {
    i < holds.size
      and i < endings.size
      and endings[i] is none
      and holds[i].campaign_id == campaign_id
  }
}

// Returns, for each of `holds` in turn, why it has to end, or none if it stays open. Where several
// are for one campaign, or the cap hasn't room for them all, the oldest stay.
pub fn Person.review(self, cap: Cap, now: Moment) -> List<Ending?> {
  claim result.size == @holds.size
  claim every i in 0..@holds.size {
    (result[i] is none)
      == (is_permitted(self, @holds[i], now)
        and not one_stays(@holds, result, i, @holds[i].campaign_id)
        and contacts_in_period(self, cap, now) + result[..i].count(ending => ending is none)
          < cap.max_contacts)
  }

  // Even if every reservation that stays is used, that won't take the person over the cap.
  claim result.count(ending => ending is none)
    <= max(cap.max_contacts - contacts_in_period(self, cap, now), 0)

  // Nobody is left with two for one campaign.
  claim every i in 0..@holds.size {
    every j in 0..i {
      if result[i] is none and result[j] is none { @holds[i].campaign_id != @holds[j].campaign_id }
    }
  }

  contacts = @recent_contacts(cap, now)
  var endings = List<Ending?>(), held_campaigns = List<Int>()
  for at, hold in @holds {
    invariant endings.size == at
    invariant held_campaigns.size == endings.count(ending => ending is none)
    invariant every id: Int { held_campaigns.has(id) == one_stays(@holds, endings, at, id) }
    invariant every i in 0..at {
      (endings[i] is none)
        == (is_permitted(self, @holds[i], now)
          and not one_stays(@holds, endings, i, @holds[i].campaign_id)
          and contacts + endings[..i].count(ending => ending is none) < cap.max_contacts)
    }

    if @ending_of(hold, now) is some(ending) {
      endings.push(ending)
    } else if held_campaigns.has(hold.campaign_id) {
      endings.push(:cancelled(:already_reserved))
    } else if contacts + held_campaigns.size >= cap.max_contacts {
      endings.push(:cancelled(:cap_reached))
    } else {
      endings.push(none)
      held_campaigns.push(hold.campaign_id)
    }
  }

  endings
}

// Returns true if a contact may be made now under this reservation.
pub fn Person.may_use(self, reservation_id: Int, cap: Cap, now: Moment) -> Bool {
  claim result == any i in 0..@holds.size {
    @holds[i].id == reservation_id and @review(cap, now)[i] is none
  }

  // The contact is one that the person allows, and it doesn't take them over the cap.
  claim if result {
    contacts_in_period(self, cap, now) + 1 <= cap.max_contacts
      and any hold in @holds { hold.id == reservation_id and is_permitted(self, hold, now) }
  }

  for at, ending in @review(cap, now) {
    if @holds[at].id == reservation_id and ending is none { return true }
  }

  false
}
