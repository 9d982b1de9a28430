import sql
import server/scenarios { move_clock }
import ./consent { Consent }
import ./scenes {
  add_volunteer, admin, allows_all, broken_rule, change_cap, end_campaign, ids_in, log, new_alumnus,
  new_campaign, new_reservation, reserve_for, status_of, with_server,
}

with scenarios

test "who is reachable depends on consent, recent contacts and open reservations" {
  with_server(() => {
    (ann, fund) = (add_volunteer("Ann"), new_campaign("Fund", [:call, :email]))
    gala = new_campaign("Gala")
    pat = new_alumnus("Pat", consent: Consent { ..allows_all, call: false })
    _ = new_alumnus("Letters only", consent: Consent { call: false, email: false, letter: true })
    _ = new_alumnus("Younger", class_year: 1991)
    lee = new_alumnus("Lee")
    _ = log(ann, new_reservation(ann, lee, gala))
    _ = reserve_for(ann, lee, gala)

    path = "/campaigns/{fund}/reachable?class_year=1990"
    expect admin().get(path).json_at("items")
      == `[{"id":1,"name":"Pat","channels":["email"],"room":2}]`

    move_clock(72h)
    expect ids_in(admin().get(path)) == [pat, lee]
    expect admin().get(path).int_at("items.1.room") == 1
    expect ids_in(admin().get("{path}&channel=call")) == [lee]
    expect ids_in(admin().get("{path}&channel=letter")).is_empty()

    _ = end_campaign(admin(), fund)
    expect ids_in(admin().get(path)).is_empty()
  })
}

test "a volunteer can ask only about their own class" {
  with_server(() => {
    (ann, pat) = (add_volunteer("Ann"), new_alumnus("Pat"))
    _ = new_alumnus("Younger", class_year: 1991)
    path = "/campaigns/{new_campaign("Fund")}/reachable"
    expect ids_in(ann.get("{path}?class_year=1990")) == [pat]
    expect ids_in(ann.get("{path}?class_year=1991")).is_empty()
    expect ann.get(path).status() == 400
    expect ann.get("/campaigns/99/reachable?class_year=1990").status() == 404
  })
}

const few_allow_calls: Sql = """
  insert into alumnus (name, class_year, allows_call, allows_email, allows_letter, phone)
  select 'Person ' || n, 1990, n in (1, 2, 500, 501, 1600), false, false, '555-0100'
  from generate_series(1, 1700) n
  """

test "pages are full, and miss nobody, however many people in between can't be reached" {
  with_server(inserts: [few_allow_calls], () => {
    path = "/campaigns/{new_campaign("Fund")}/reachable?class_year=1990&limit=2"
    first = admin().get(path)
    second = admin().get("{path}&after={first.text_at("next")}")
    third = admin().get("{path}&after={second.text_at("next")}")
    expect ids_in(first) == [1, 2] and ids_in(second) == [500, 501] and ids_in(third) == [1600]
    expect not third.contains(`"next"`)
  })
}

// Two contacts that differ only in their ids, as an import or a merge can leave. Each is both
// recent and a mark.
const twin_contacts: Sql = """
  with twins as (
    insert into reservation
      (alumnus_id, campaign_id, volunteer_id, class_year, channel, status, created_at, expires_at)
    select 1, 1, 2, 1990, 'call', 'released', now(), now() from generate_series(1, 2)
    returning *)
  insert into contact
    (alumnus_id, reservation_id, campaign_id, volunteer_id, channel, note, is_late, outcome,
      marked_address)
  select alumnus_id, id, campaign_id, volunteer_id, channel, '', true, 'bad_address', '555-0100'
  from twins
  """

test "each contact takes its room once, even if another is just like it" {
  with_server(() => {
    change_cap(5)
    (ann, pat, fund) = (add_volunteer("Ann"), new_alumnus("Pat"), new_campaign("Fund"))
    expect broken_rule([twin_contacts]) is none
    expect ann.get("/campaigns/{fund}/reachable?class_year=1990").int_at("items.0.room") == 3

    held = new_reservation(ann, pat, fund)
    change_cap(2)
    expect status_of(held) == "cancelled cap_reached"
  })
}
