// Sends the database the writes that a route with a bug might, to see that each rule refuses them.
// Each refusal has a write beside it that's only just allowed.
import sql
import server/scenarios { move_clock }
import server/test_db
import ./consent { Channel }
import ./rules { Outcome }
import ./scenes {
  add_volunteer, admin, allows_all, broken_rule, change_cap, change_quota, log, new_account,
  new_alumnus, new_campaign, new_reservation, recording, release, reserve_apart, reserving,
  with_server,
}

with scenarios

fn logging(reservation: Int, is_late: Bool) -> Sql {
  """
    insert into contact
      (alumnus_id, reservation_id, campaign_id, volunteer_id, channel, note, is_late)
    select alumnus_id, id, campaign_id, volunteer_id, channel, '', {is_late}
    from reservation where id = {reservation}
    """
}

// Any wait is for a day.
fn logging_late(reservation: Int, outcome: Outcome) -> Sql {
  """
    insert into contact
      (alumnus_id, reservation_id, campaign_id, volunteer_id, channel, note, is_late, outcome,
        wait_until, marked_address)
    select alumnus_id, id, campaign_id, volunteer_id, channel, '', true, {outcome.name},
      case when {outcome is :try_later} then now() + interval '24 hours' end,
      case when {outcome is :bad_address} then granted_address end
    from reservation where id = {reservation}
    """
}

fn striking(contact: Int, by: Int = 1) -> Sql {
  """
    update contact set struck_at = now(), struck_by = {by}, strike_reason = 'False'
    where id = {contact}
    """
}

fn allowing(alumnus: Int, channel: Channel, is_allowed: Bool) -> Sql {
  match channel {
    :call => "update alumnus set allows_call = {is_allowed} where id = {alumnus}"
    :email => "update alumnus set allows_email = {is_allowed} where id = {alumnus}"
    :letter => "update alumnus set allows_letter = {is_allowed} where id = {alumnus}"
  }
}

fn ending(reservation: Int, status: Str) -> Sql {
  "update reservation set status = {status} where id = {reservation}"
}

// Moves the histories, but doesn't combine the consent or review the reservations.
fn merging(kept: Int, duplicate: Int) -> List<Sql> {
  [
    "update alumnus set merged_into = {kept} where id = {duplicate}",
    "update reservation set alumnus_id = {kept} where alumnus_id = {duplicate}",
    "update consent_choice set alumnus_id = {kept} where alumnus_id = {duplicate}",
  ]
}

const over_the_cap: Str = "reservations_fit_the_cap"

test "the database refuses a reservation over the cap, until room is freed" {
  with_server(() => {
    (ann, pat, lee) = (add_volunteer("Ann"), new_alumnus("Pat"), new_alumnus("Lee"))
    (_, gala, drive) = (new_campaign("Fund"), new_campaign("Gala"), new_campaign("Drive"))
    _ = log(ann, new_reservation(ann, pat, gala, :email))
    expect broken_rule([reserving(pat)]) is none
    expect broken_rule([reserving(pat, gala)]) == over_the_cap
    expect broken_rule([reserving(lee), reserving(lee, gala), reserving(lee, drive)])
      == over_the_cap
    expect broken_rule([reserving(lee), reserving(lee, gala)]) is none

    move_clock(72h - 1m)
    expect broken_rule([reserving(pat, gala)]) == over_the_cap

    // The reservations have expired, though no write has said so, and the contact still counts.
    move_clock(24h * 27)
    expect broken_rule([reserving(pat), reserving(pat, gala)]) == over_the_cap
    move_clock(1m)
    expect broken_rule([reserving(pat), reserving(pat, gala)]) is none
    expect broken_rule(["update reservation set expires_at = now() + interval '1 hour'"])
      == over_the_cap
  })
}

test "the database refuses a grant beyond the quota, until an earlier one is 24 hours old" {
  with_server(() => {
    change_cap(9)
    change_quota(2)
    (_, bo) = (add_volunteer("Ann"), add_volunteer("Bo"))
    pat = new_alumnus("Pat")
    (_, gala, drive) = (new_campaign("Fund"), new_campaign("Gala"), new_campaign("Drive"))
    _ = reserve_apart(bo, pat)
    rule = "grants_fit_the_quota"
    expect broken_rule([reserving(pat), reserving(pat, gala), reserving(pat, drive)]) == rule
    expect broken_rule([reserving(pat), reserving(pat, gala)]) is none
    expect broken_rule(["update reservation set status = 'released'", reserving(pat)]) == rule

    move_clock(24h - 1m)
    expect broken_rule([reserving(pat, drive)]) == rule
    move_clock(1m)
    expect broken_rule([reserving(pat, drive), reserving(new_alumnus("Lee"))]) is none
  })
}

test "the database refuses a stricter cap that leaves too many reservations open" {
  with_server(() => {
    change_cap(2, days: 7)
    (ann, pat, fund) = (add_volunteer("Ann"), new_alumnus("Pat"), new_campaign("Fund"))
    _ = log(ann, new_reservation(ann, pat, fund))
    move_clock(24h * 8)
    ids = [reserve_apart(ann, pat), reserve_apart(ann, pat)]

    expect broken_rule(["update cap set max_contacts = 1"]) == over_the_cap
    expect broken_rule(["update cap set period_days = 9"]) == over_the_cap
    expect broken_rule(["update cap set period_days = 8"]) is none
    expect broken_rule(["update cap set max_contacts = 1", ending(ids[1], "released")]) is none

    // Neither an expired reservation nor a contact that was already made stands in the way.
    move_clock(72h)
    expect broken_rule(["update cap set max_contacts = 0, period_days = 30"]) is none
  })
}

test "the database refuses a merge that leaves too many reservations open" {
  with_server(() => {
    change_cap(1)
    ann = add_volunteer("Ann")
    (pat, patty, patricia) = (new_alumnus("Pat"), new_alumnus("Patty"), new_alumnus("Patricia"))
    ids = [pat, patty, patricia].map(person => reserve_apart(ann, person))
    _ = log(ann, ids[2])

    expect broken_rule(merging(pat, patty)) == over_the_cap
    expect broken_rule(merging(pat, patricia)) == over_the_cap
    expect broken_rule(merging(pat, patty) + [ending(ids[1], "released")]) is none
  })
}

test "the database takes a contact over the cap only if it's late, and nothing stays open" {
  with_server(() => {
    change_cap(1)
    (ann, pat, fund) = (add_volunteer("Ann"), new_alumnus("Pat"), new_campaign("Fund"))
    released = new_reservation(ann, pat, fund)
    release(admin(), released)
    open = new_reservation(ann, pat, fund)
    late = logging(released, is_late: true)
    on_time = [ending(open, "used"), logging(open, is_late: false)]

    expect broken_rule([late]) == over_the_cap
    expect broken_rule([late, on_time[0], on_time[1]]) == "contacts_fit_the_cap"
    expect broken_rule(on_time) is none
    expect broken_rule([late]) is none
  })
}

test "the database counts no struck contact, for a reservation, a contact, a merge or a new cap" {
  with_server(() => {
    change_cap(1)
    (ann, pat, fund) = (add_volunteer("Ann"), new_alumnus("Pat"), new_campaign("Fund"))
    contact = log(ann, new_reservation(ann, pat, fund)).int_at("id")
    expect broken_rule([reserving(pat)]) == over_the_cap
    expect broken_rule([striking(contact)]) is none

    id = reserve_apart(ann, pat)
    expect broken_rule([reserving(pat)]) == over_the_cap
    expect broken_rule(["update cap set period_days = 99"]) is none
    expect broken_rule(merging(new_alumnus("Patty"), pat)) is none
    expect broken_rule([ending(id, "used"), logging(id, is_late: false)]) is none
  })
}

test "the database only takes a whole strike by staff, and never loses or rewrites it" {
  with_server(() => {
    (ann, pat, fund) = (add_volunteer("Ann"), new_alumnus("Pat"), new_campaign("Fund"))
    sam = new_account("Sam")
    ids = [reserve_apart(ann, pat), new_reservation(ann, pat, fund)]
    contact = log(ann, ids[0]).int_at("id")
    logging_struck: Sql = """
      insert into contact
        (alumnus_id, reservation_id, campaign_id, volunteer_id, channel, note, is_late, struck_at)
      values ({pat}, {ids[1]}, {fund}, 2, 'call', '', true, now())
      """

    expect broken_rule([logging_struck]) == "a_contact_starts_unstruck"
    bad_strikes: List<Sql> = [
      striking(contact, by: 2),
      "update contact set struck_at = now(), struck_by = 1",
      "update contact set struck_at = now(), strike_reason = 'False'",
      "update contact set struck_by = 1, strike_reason = 'False'",
    ]

    for bad in bad_strikes {
      expect broken_rule([bad]) == "a_strike_is_whole_and_by_staff"
    }

    expect broken_rule([striking(contact)]) is none

    rewrites: List<Sql> = [
      "update contact set struck_at = null, struck_by = null, strike_reason = null",
      "update contact set struck_at = '2001-01-01'",
      "update contact set struck_by = {sam}",
      "update contact set strike_reason = 'Something else'",
    ]

    for rewrite in rewrites { expect broken_rule([rewrite]) == "a_strike_is_final" }
    expect broken_rule(["update contact set note = 'Something else'"]) == "contacts_are_final"
    expect broken_rule(["delete from contact"]) == "contacts_are_kept"
  })
}

test "the database refuses an open reservation in a closed campaign, and never reopens one" {
  with_server(() => {
    (ann, pat) = (add_volunteer("Ann"), new_alumnus("Pat"))
    (fund, gala) = (new_campaign("Fund"), new_campaign("Gala"))
    id = new_reservation(ann, pat, fund)
    closing: Sql = "update campaign set is_open = false where id = {fund}"
    rule = "closed_campaigns_hold_nobody"

    expect broken_rule([closing]) == rule
    expect broken_rule([closing, ending(id, "released")]) is none
    expect broken_rule([reserving(pat, fund)]) == rule
    expect broken_rule([reserving(pat, gala)]) is none
    expect broken_rule(["update reservation set campaign_id = {fund}"]) == rule
    expect broken_rule(["update campaign set is_open = true"]) == "a_close_is_final"
  })
}

test "the database only lets a reservation be used by a contact that's on time" {
  with_server(() => {
    (ann, pat) = (add_volunteer("Ann"), new_alumnus("Pat"))
    ids = [reserve_apart(ann, pat), reserve_apart(ann, pat)]
    rule = "a_use_is_a_contact"
    expect broken_rule([ending(ids[0], "used")]) == rule
    expect broken_rule([logging(ids[0], is_late: false)]) == rule
    expect broken_rule([ending(ids[0], "used"), logging(ids[0], is_late: true)]) == rule

    move_clock(72h - 1m)
    expect broken_rule([ending(ids[0], "used"), logging(ids[0], is_late: false)]) is none
    move_clock(1m)
    expect broken_rule([ending(ids[1], "used"), logging(ids[1], is_late: false)]) == rule
  })
}

test "the database refuses to delete or rewrite a consent choice" {
  with_server(() => {
    _ = (add_volunteer("Ann"), new_alumnus("Pat"))
    expect broken_rule(["delete from consent_choice where id = 1"]) == "choices_are_kept"

    rewrites: List<Sql> = [
      "update consent_choice set id = 99 where id = 1",
      "update consent_choice set channel = 'email' where id = 1",
      "update consent_choice set is_allowed = false where id = 1",
      "update consent_choice set recorded_by = 2 where id = 1",
      "update consent_choice set recorded_at = '2001-01-01' where id = 1",
    ]

    for rewrite in rewrites { expect broken_rule([rewrite]) == "choices_are_final" }
  })
}

test "the database only moves a history in a merge, which has to move all of it" {
  with_server(() => {
    (ann, pat, patty) = (add_volunteer("Ann"), new_alumnus("Pat"), new_alumnus("Patty"))
    ids = [reserve_apart(ann, patty), reserve_apart(ann, patty)]
    _ = log(ann, ids[0])
    expect broken_rule(["delete from reservation where id = {ids[1]}"]) == "reservations_are_kept"

    [mark, move_reservations, move_choices] = merging(pat, patty) else panic("it has three steps")
    expect broken_rule([move_choices]) == "only_a_merge_moves_a_choice"
    expect broken_rule([move_reservations]) == "only_a_merge_moves_a_contact"
    expect broken_rule([mark, move_reservations]) == "merged_records_have_no_choices"
    expect broken_rule([mark, move_choices]) == "merged_records_are_empty"
    expect broken_rule([mark, move_reservations, move_choices]) is none
    expect broken_rule(["update alumnus set merged_into = null"]) == "a_merge_is_final"
  })
}

test "the database only changes consent along with its history" {
  with_server(() => {
    pat = new_alumnus("Pat")
    for channel in Channel.all {
      for is_allowed in [false, true] {
        (saved, recorded) =
          (allowing(pat, channel, is_allowed), recording(pat, channel, is_allowed))
        expect broken_rule([saved]) == "consent_is_on_record"
        expect broken_rule([recorded]) == "the_latest_choice_stands"
        expect broken_rule([saved, recording(pat, channel, not is_allowed), recorded]) is none
      }
    }
  })
}

test "the database refuses a write that leaves a disallowed reservation open, or reopens one" {
  with_server(() => {
    (ann, pat) = (add_volunteer("Ann"), new_alumnus("Pat"))
    id = new_reservation(ann, pat, new_campaign("Fund"))
    rule = "open_reservations_are_allowed"
    expect broken_rule([allowing(pat, :call, false), recording(pat, :call, false)]) == rule
    expect broken_rule(["update alumnus set class_year = 1991"]) == rule
    expect broken_rule([allowing(pat, :email, false), recording(pat, :email, false)]) is none

    release(ann, id)
    expect broken_rule(["update reservation set status = 'open'"]) == "an_ending_is_final"
  })
}

test "the database refuses a merge that drops the duplicate's no" {
  with_server(() => {
    for channel in Channel.all {
      pat = new_alumnus("Pat")
      patty = new_alumnus("Patty", consent: allows_all.with_choice(channel, false))
      expect broken_rule(merging(pat, patty)) == "a_merge_keeps_each_no"
      expect broken_rule(merging(pat, patty) + [allowing(pat, channel, false)]) is none
    }
  })
}

test "the database refuses to add, remove or rewrite an outcome" {
  with_server(() => {
    (ann, fund) = (add_volunteer("Ann"), new_campaign("Fund"))
    ids = ["Pat", "Lee"].map(name => new_reservation(ann, new_alumnus(name), fund))
    _ = (log(ann, ids[0]), log(ann, ids[1], :try_later, wait_days: 3))

    rewrites: List<Sql> = [
      "update contact set outcome = 'reached' where id = 1",
      "update contact set outcome = null, wait_until = null where id = 2",
      "update contact set wait_until = now() where id = 2",
    ]

    for rewrite in rewrites { expect broken_rule([rewrite]) == "an_outcome_is_final" }
  })
}

test "the database refuses to leave a reservation open with no usable address, or to lose a mark" {
  with_server(() => {
    change_cap(9)
    (ann, pat, twin) = (add_volunteer("Ann"), new_alumnus("Pat"), new_alumnus("Pat"))
    (fund, gala) = (new_campaign("Fund"), new_campaign("Gala"))
    ids = [fund, gala].map(campaign => new_reservation(ann, pat, campaign))
    rule = "reservations_have_addresses"
    expect broken_rule(["update alumnus set phone = null"]) == rule
    expect broken_rule(["update alumnus set email = null, postal = phone"]) is none
    expect broken_rule([reserving(twin, fund, :email)]) == rule

    marking: List<Sql> = [ending(ids[0], "released"), logging_late(ids[0], :bad_address)]
    expect broken_rule(marking) == rule
    expect broken_rule(marking + [ending(ids[1], "released")]) is none
    expect broken_rule([reserving(pat)]) == rule
    expect broken_rule([reserving(pat, fund, :letter), reserving(twin, gala)]) is none
    expect broken_rule(merging(pat, twin)) == rule and broken_rule(merging(twin, pat)) == rule
    expect broken_rule(["update contact set marked_address = null"]) == "a_mark_is_final"

    move_clock(72h)
    expect broken_rule(["update alumnus set phone = null"]) is none
  })
}

test "the database refuses to leave a reservation open where its person is reached or waiting" {
  outcome = each(Outcome.reached, :try_later)
  with_server(() => {
    change_cap(9)
    (ann, pat, patty) = (add_volunteer("Ann"), new_alumnus("Pat"), new_alumnus("Patty"))
    (fund, gala) = (new_campaign("Fund"), new_campaign("Gala"))
    expired = new_reservation(ann, pat, fund)
    move_clock(72h)
    open = new_reservation(ann, pat, fund)
    rule = "reservations_follow_outcomes"
    expect broken_rule([logging_late(expired, outcome)]) == rule
    expect broken_rule([logging_late(expired, outcome), ending(open, "released")]) is none
    expect broken_rule([reserving(pat, gala), reserving(patty, fund)]) is none
    expect broken_rule(merging(pat, patty)) == rule and broken_rule(merging(patty, pat)) == rule

    move_clock(24h - 1m)
    expect broken_rule([reserving(pat, fund, :email)]) == rule
    move_clock(1m)
    expect broken_rule([reserving(pat, fund)])
      == if outcome is :reached { some(rule) } else { none }
  })
}

test "the database refuses two open reservations on one person for one campaign" {
  with_server(() => {
    change_cap(9)
    (_, pat, patty) = (add_volunteer("Ann"), new_alumnus("Pat"), new_alumnus("Patty"))
    (fund, gala) = (new_campaign("Fund"), new_campaign("Gala"))
    rule = "one_holder_in_a_campaign"
    expect broken_rule([reserving(pat, fund), reserving(pat, gala), reserving(patty, fund)]) is none
    expect broken_rule(["update reservation set campaign_id = {fund}"]) == rule
    expect broken_rule(merging(pat, patty)) == rule

    move_clock(72h - 1m)
    expect broken_rule([reserving(pat, fund, :email)]) == rule
    move_clock(1m)
    expect broken_rule([reserving(pat, fund)]) is none
  })
}

test "the database only changes a volunteer's class once they hold nobody, and grants in no other" {
  with_server(() => {
    (ann, _) = (add_volunteer("Ann"), add_volunteer("Cy", 1991))
    pat = new_alumnus("Pat")
    id = reserve_apart(ann, pat)
    moving: Sql = "update account set class_year = 1991 where id = 2"
    rule = "volunteers_hold_classmates"
    for other in [1, 3] {
      expect broken_rule(["update reservation set volunteer_id = {other}"]) == rule
    }

    expect broken_rule([moving]) == rule
    expect broken_rule(["update account set class_year = 1990 where id = 2"]) is none
    expect broken_rule([moving, ending(id, "released")]) is none
    expect broken_rule([reserving(pat)]) == rule
  })
}

const source: Str = embed "database.stet"

// Returns a section of the comment that database.stet opens with, on one line.
fn listed_under(heading: Str) -> Text {
  opening = source.cut_text("\nimport ").0.replace("//", "").words().list().join(" ")
  (opening.cut_text("## {heading}").1 else panic("it has lost a heading")).cut_text("## ").0
}

fn texts_of(query: Sql) -> List<Text> { test_db.rows(query).filter_map(row => row[0]) }

test "database.stet opens with just the tables and checks that a new database has" {
  with_server(() => {
    tables = texts_of("""
      select table_name || ': ' || string_agg(column_name, ', ' order by ordinal_position) || '.'
      from information_schema.columns
      where table_schema = 'public' and table_name !~ '^(st_|acted_once$)' group by table_name
      """)

    listed_tables = listed_under("Today's tables").split_text(" - ").list()
    expect listed_tables[1..].map(line => Text(line.trim())).sorted() == tables.sorted()

    // Those that Postgres named itself end in _check.
    checks = texts_of("""
      select (regexp_matches(prosrc, 'constraint = .([a-z_]+)', 'g'))[1] from pg_proc
      where pronamespace = 'public'::regnamespace
      union
      select conname from pg_constraint
      where connamespace = 'public'::regnamespace and contype = 'c' and conname !~ '_check$'
      """)

    var listed_checks = List<Text>()
    for at, part in listed_under("Today's checks").split('`').list() {
      if at % 2 == 1 { listed_checks.push(part) }
    }

    expect listed_checks.sorted() == checks.sorted()
  })
}
