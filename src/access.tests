import json
import server/access_test { Customer }
import server/request_search
import server/scenarios
import server/test_db
import ./consent { Channel, Consent }
import ./scenes {
  add_volunteer, admin, allows_all, ids_in, log, new_account, new_alumnus, new_campaign,
  new_reservation, release, reserve_for, set_consent, strike_out, with_server,
}

with scenarios

// What the server keeps apart is graduating classes, so each name gets its own. This sends no
// consent choice, or the test would copy that request's channel, and not try the others.
fn set_up_class(name: Str) -> Customer {
  year = 1990 + (access_test.names.find_where(each => each == name) else panic("an unknown name"))
  volunteer = add_volunteer(name, year)
  fund = new_campaign("Fund")
  ids = [1, 2, 3, 4].map(n => new_alumnus("{name} {n}", year, Consent {
    ..allows_all,
    letter: n != 2,
  }))

  // They become namesakes, so that a made-up merge of any two can succeed.
  for id in ids {
    _ = admin().patch("/alumni/{id}", json.object().put("name", name).finish())
  }

  _ = admin().post("/alumni/{ids[2]}/merge", json.object().put("duplicate_id", ids[3]).finish())
  _ = new_account("Sam")

  for channel in [Channel.email, :letter] {
    _ = log(volunteer, new_reservation(volunteer, ids[0], fund, channel), note: name)
  }

  contacts = ids_in(volunteer.get("/alumni/{ids[0]}/contacts"))
  _ = strike_out(admin(), contacts[0], "{name} never wrote")

  release(volunteer, new_reservation(volunteer, ids[1], fund))
  _ = reserve_for(volunteer, ids[1], fund)

  for list in ["/alumni?limit=1", "/campaigns/{fund}/reachable?class_year={year}&limit=1"] {
    _ = volunteer.get("{list}&after={volunteer.get(list).text_at("next")}")
  }

  Customer {
    people: [volunteer],
    staff: [admin()],
    staff_only: [
      "/accounts/*",
      "POST /alumni",
      "PATCH /alumni/:id",
      "/alumni/:id/merge",
      "/alumni/:id/consent-history",
      "POST /campaigns",
      "/campaigns/:id/close",
      "/campaigns/:id/progress",
      "PUT /cap",
      "PUT /quota",
      "/contacts/*",
    ],
    never_changes: [
      ([volunteer], "select id, name, class_year, phone, email, postal, merged_into from alumnus"),
      ([volunteer], "select allows_letter from alumnus where id = {ids[1]}"),
      ([volunteer], "select id, strike_reason from contact where struck_at is not null"),
      ([volunteer], "select max_reservations from quota"),
    ],
    never_sees: [
      ([volunteer], "select postal from alumnus where id = {ids[1]}"),
      ([volunteer], "select strike_reason from contact where struck_at is not null"),
    ],
  }
}

// This finds each route by itself, including any that's added later.
test "each route keeps classes apart" {
  set_time_limit(5m)
  access_test.run(
    scene => with_server(scene),
    set_up_class,
    [
      :shared("/campaigns"),
      :shared("/cap"),
      :shared("/quota"),
      :shared_input("POST /reservations", "campaign_id"),
      :shared_input("GET /campaigns/:id/reachable", "id"),
    ],
    read_rows: test_db.rows,
  )
}

// The search replays the set-up's requests, so it's given some choices too.
fn set_up_with_choices(name: Str) -> Customer {
  customer = set_up_class(name)
  volunteer = customer.people[0]
  ids = ids_in(volunteer.get("/alumni"))
  _ = set_consent(volunteer, ids[1], :letter, false)
  for channel in [Channel.call, :email] { _ = set_consent(volunteer, ids[0], channel, false) }
  customer
}

test "no request breaks one of the database's rules, or gets a 500" (seed: request_search.Seed) {
  set_time_limit(5m)
  request_search.run(scene => with_server(scene), seed, set_up_with_choices, requests: 250)
}
