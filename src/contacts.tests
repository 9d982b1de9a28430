import tasks
import time
import server/scenarios { move_clock }
import server/test_db
import ./rules { Outcome }
import ./scenes {
  add_volunteer, admin, broken_rule, change_cap, documented_status, ids_in, log, merge_as,
  merge_records, new_alumnus, new_campaign, new_reservation, release, reserve_apart, reserve_for,
  set_address, set_consent, status_of, strike_out, with_server,
}

with scenarios

test "a contact uses up its reservation, and counts in every campaign for a period" {
  with_server(() => {
    change_cap(1, days: 30)
    (ann, bo, pat) = (add_volunteer("Ann"), add_volunteer("Bo"), new_alumnus("Pat"))
    (fund, gala) = (new_campaign("Fund"), new_campaign("Gala"))
    id = new_reservation(ann, pat, fund)
    expect documented_status(log(bo, id)) == "404" and documented_status(log(admin(), id)) == "403"
    expect documented_status(log(ann, id)) == "201" and status_of(id) == "used"
    expect documented_status(log(ann, id, allow_late: true)) == "409 already_logged"

    move_clock(24h * 30 - 1m)
    expect documented_status(reserve_for(bo, pat, gala, :email)) == "409 cap_reached"
    move_clock(1m)
    expect documented_status(reserve_for(bo, pat, gala, :email)) == "201"
  })
}

test "staff read a person's whole history, and a volunteer their own part" {
  with_server(() => {
    (ann, bo) = (add_volunteer("Ann"), add_volunteer("Bo"))
    (pat, fund) = (new_alumnus("Pat"), new_campaign("Fund"))
    _ = log(ann, new_reservation(ann, pat, fund), note: "Will come")
    _ = log(bo, new_reservation(bo, pat, fund), note: "Pledged")
    expect admin().get("/alumni/{pat}/contacts").int_at("items.size") == 2

    bos = bo.get("/alumni/{pat}/contacts")
    expect bos.int_at("items.size") == 1 and bos.text_at("items.0.note") == "Pledged"
    expect add_volunteer("Cy", 1991).get("/alumni/{pat}/contacts").status() == 404
  })
}

test "staff list all contacts in order of id, by volunteer and by lateness" {
  with_server(() => {
    (ann, cy, fund) = (add_volunteer("Ann"), add_volunteer("Cy", 1991), new_campaign("Fund"))
    for is_late in [false, true] {
      for (volunteer, year) in [(ann, 1990), (cy, 1991)] {
        id = new_reservation(volunteer, new_alumnus("Pat", year), fund)
        if is_late { release(volunteer, id) }
        _ = log(volunteer, id, allow_late: true)
      }
    }

    expect ids_in(admin().get("/contacts")) == [1, 2, 3, 4]
    expect ids_in(admin().get("/contacts?volunteer_id=2")) == [1, 3]
    expect ids_in(admin().get("/contacts?is_late=false")) == [1, 2]
    expect ids_in(admin().get("/contacts?volunteer_id=3&is_late=true")) == [4]
    expect ids_in(admin().get("/contacts?volunteer_id=99")).is_empty()
    expect ann.get("/contacts").status() == 403

    first = admin().get("/contacts?limit=3")
    expect ids_in(first) == [1, 2, 3]
    expect ids_in(admin().get("/contacts?after={first.text_at("next")}")) == [4]
  })
}

test "staff list contacts by campaign and by outcome, struck or not" {
  with_server(() => {
    (ann, fund, gala) = (add_volunteer("Ann"), new_campaign("Fund"), new_campaign("Gala"))
    outcomes: List<Outcome?> = [:reached, :no_answer, none]
    for campaign in [fund, gala] {
      for outcome in outcomes {
        _ = log(ann, new_reservation(ann, new_alumnus("Pat"), campaign), outcome)
      }
    }

    _ = strike_out(admin(), 1)
    expect ids_in(admin().get("/contacts?campaign_id={fund}")) == [1, 2, 3]
    expect ids_in(admin().get("/contacts?outcome=reached")) == [1, 4]
    expect ids_in(admin().get("/contacts?campaign_id={gala}&outcome=no_answer")) == [5]
    expect ids_in(admin().get("/contacts?campaign_id=99")).is_empty()
    expect admin().get("/contacts?outcome=maybe").status() == 400
  })
}

test "a call in which someone said no can still be logged, but only as late" {
  with_server(() => {
    (ann, pat) = (add_volunteer("Ann"), new_alumnus("Pat"))
    id = new_reservation(ann, pat, new_campaign("Fund"))
    _ = set_consent(ann, pat, :call, false)
    expect documented_status(log(ann, id)) == "409 reservation_ended"
    late = log(ann, id, allow_late: true)
    expect late.json_at("is_late") == "true" and late.int_at("alumnus_id") == pat
    expect status_of(id) == "cancelled no_consent"
  })
}

test "a late contact counts, and cancels the reservation that took its room" {
  with_server(() => {
    change_cap(1)
    (ann, bo) = (add_volunteer("Ann"), add_volunteer("Bo"))
    (pat, fund) = (new_alumnus("Pat"), new_campaign("Fund"))
    anns = new_reservation(ann, pat, fund)
    move_clock(72h)
    expect documented_status(log(ann, anns)) == "409 reservation_ended"

    bos = new_reservation(bo, pat, fund)
    expect documented_status(log(ann, anns, allow_late: true)) == "201"
    expect status_of(anns) == "expired" and status_of(bos) == "cancelled cap_reached"
  })
}

test "two logs of one reservation at once save one contact, and open no gap in the cap" {
  with_server(() => {
    change_cap(1)
    (ann, bo) = (add_volunteer("Ann"), add_volunteer("Bo"))
    (pat, fund) = (new_alumnus("Pat"), new_campaign("Fund"))
    id = reserve_apart(ann, pat)
    replies = simulate(only: [], () => {
      tasks.map_index(3, i => if i < 2 { log(ann, id) } else { reserve_for(bo, pat, fund) })
    })

    expect replies.map(documented_status).sorted()
      == ["201", "409 already_logged", "409 cap_reached"]
    expect test_db.rows("select id from contact").size == 1
  })
}

test "the database refuses to delete or rewrite a contact" {
  with_server(() => {
    ann = add_volunteer("Ann")
    _ = log(ann, new_reservation(ann, new_alumnus("Pat"), new_campaign("Fund")))
    expect broken_rule(["delete from contact"]) == "contacts_are_kept"
    expect broken_rule(["update contact set logged_at = '2001-01-01'"]) == "contacts_are_final"
    expect broken_rule(["update contact set note = 'Something else'"]) == "contacts_are_final"
  })
}

test "if the clock goes back, the oldest reservation can still be used" {
  with_server(() => {
    (ann, pat, fund) = (add_volunteer("Ann"), new_alumnus("Pat"), new_campaign("Fund"))
    _ = log(ann, new_reservation(ann, pat, fund))
    move_clock(24h * 30)
    ids = [reserve_apart(ann, pat), reserve_apart(ann, pat)]

    // The first contact counts again, so the cap has room for only one of them.
    move_clock(-1m)
    expect ids.map(id => documented_status(log(ann, id))) == ["201", "409 reservation_ended"]
  })
}

test "striking false late contacts frees their room, and reopens nothing" {
  with_server(() => {
    (ann, cy) = (add_volunteer("Ann"), add_volunteer("Cy", 1991))
    (pat, fund) = (new_alumnus("Pat"), new_campaign("Fund"))
    anns = [reserve_apart(ann, pat), reserve_apart(ann, pat)]
    for id in anns { release(ann, id) }
    _ = admin().patch("/alumni/{pat}", `{"class_year":1991}`)
    cys = new_reservation(cy, pat, fund)
    ids = anns.map(id => log(ann, id, note: "Note {id}", allow_late: true).int_at("id"))
    expect status_of(cys) == "cancelled cap_reached"
    expect ids_in(admin().get("/contacts?volunteer_id=2&is_late=true")) == ids

    for id in ids {
      expect documented_status(strike_out(admin(), id, "Reason {id}")) == "200"
    }

    expect cy.get("/campaigns/{fund}/reachable?class_year=1991").int_at("items.0.room") == 2
    history = admin().get("/alumni/{pat}/contacts")
    for at, id in ids {
      expect history.text_at("items.{at}.note") == "Note {anns[at]}"
      expect history.text_at("items.{at}.strike_reason") == "Reason {id}"
    }

    expect documented_status(log(ann, anns[0], allow_late: true)) == "409 already_logged"
    expect status_of(cys) == "cancelled cap_reached"
    expect documented_status(reserve_for(cy, pat, fund)) == "201"
  })
}

test "only staff strike a contact, once, and its volunteer only sees when" {
  with_server(() => {
    (ann, pat) = (add_volunteer("Ann"), new_alumnus("Pat"))
    reserved = new_reservation(ann, pat, new_campaign("Fund"))
    logged = log(ann, reserved, note: "Pledged")
    id = logged.int_at("id")
    expect documented_status(strike_out(ann, id)) == "403"
      and documented_status(strike_out(admin(), 99)) == "404"

    move_clock(1h)
    struck = strike_out(admin(), id, "Never made")
    expect struck.text_at("struck_at") > logged.text_at("logged_at")
    expect status_of(reserved) == "used"
      and documented_status(log(ann, reserved)) == "409 already_logged"
    expect documented_status(strike_out(admin(), id, "Something else")) == "409 already_struck"

    for_ann = logged.body.trim_suffix(`}`) + `,"struck_at":` + struck.json_at("struck_at")
    expect struck.body == for_ann + `,"struck_by":1,"strike_reason":"Never made"}`
    expect admin().get("/contacts").json_at("items.0") == struck.body
    expect ann.get("/alumni/{pat}/contacts").json_at("items.0") == for_ann + `}`
  })
}

test "a strike needs a reason of 1 to 500 characters" {
  with_server(() => {
    (ann, pat, fund) = (add_volunteer("Ann"), new_alumnus("Pat"), new_campaign("Fund"))
    ids = [pat, pat].map(id => log(ann, new_reservation(ann, id, fund)).int_at("id"))
    for body in [`{}`, `{"reason":""}`, `{"reason":"\u0000"}`] {
      expect documented_status(admin().post("/contacts/{ids[0]}/strike", body)) == "400"
    }

    expect documented_status(strike_out(admin(), ids[0], "é".repeat(501))) == "400"
    expect documented_status(strike_out(admin(), ids[0], "é".repeat(500))) == "200"
    expect documented_status(strike_out(admin(), ids[1], "?")) == "200"
  })
}

test "a struck contact doesn't count after a merge or a change of the cap" {
  keeps_struck = each(true, false)
  with_server(() => {
    (ann, fund) = (add_volunteer("Ann"), new_campaign("Fund"))
    (pat, patty) = (new_alumnus("Pat"), new_alumnus("Patty"))
    ids = [pat, patty].map(id => log(ann, new_reservation(ann, id, fund)).int_at("id"))
    open = reserve_apart(ann, pat)
    struck_at = strike_out(admin(), ids[0]).text_at("struck_at")

    merged = if keeps_struck { merge_records(pat, patty) } else { merge_records(patty, pat) }
    expect merged.json_at("cancelled_reservations") == "[]"
    history = admin().get("/alumni/{pat}/contacts")
    expect ids_in(history) == ids and history.text_at("items.0.struck_at") == struck_at
    expect not history.json_at("items.1").contains("struck_at")

    change_cap(2, days: 60)
    expect documented_status(reserve_for(ann, pat, fund)) == "409 cap_reached"
    expect log(ann, open).json_at("is_late") == "false"
  })
}

test "of two strikes at once only one stands, even if a merge is moving the contact" {
  with_server(() => {
    (ann, pat, patty) = (add_volunteer("Ann"), new_alumnus("Pat"), new_alumnus("Patty"))
    id = log(ann, new_reservation(ann, patty, new_campaign("Fund"))).int_at("id")
    (replies, _) = simulate(
      only: [],
      () => tasks.all(
        () => tasks.map_index(2, i => strike_out(admin(), id, "Reason {i}")),
        () => expect documented_status(merge_as(pat, patty, "Pat", "Patty")) == "200",
      ),
    )

    expect replies.map(documented_status).sorted() == ["200", "409 already_struck"]
    winner = if replies[0].status() == 200 { 0 } else { 1 }
    expect admin().get("/alumni/{pat}/contacts").text_at("items.0.strike_reason")
      == "Reason {winner}"
  })
}

test "a strike is taken even if the clock has gone back, and left the person over the cap" {
  with_server(() => {
    (ann, pat, fund) = (add_volunteer("Ann"), new_alumnus("Pat"), new_campaign("Fund"))
    ids = [pat, pat].map(id => log(ann, new_reservation(ann, id, fund)).int_at("id"))
    move_clock(24h * 30)
    for _ in 0..2 {
      expect documented_status(reserve_for(ann, pat, new_campaign("Gala"))) == "201"
    }

    move_clock(-1m)
    expect documented_status(strike_out(admin(), ids[0])) == "200"
  })
}

test "a contact shows its outcome, late or on time and struck or not, and counts against the cap" {
  is_late = each(false, true)
  with_server(() => {
    change_cap(1)
    (ann, fund, gala) = (add_volunteer("Ann"), new_campaign("Fund"), new_campaign("Gala"))
    for outcome in Outcome.all {
      pat = new_alumnus("Pat")
      id = new_reservation(ann, pat, fund)
      move_clock(if is_late { 72h } else { 1h })
      wait_days = if outcome is :try_later { some(90) } else { none }
      logged = log(ann, id, outcome, wait_days, allow_late: is_late)
      expect documented_status(reserve_for(ann, pat, gala, :email)) == "409 cap_reached"

      for shown in [logged, strike_out(admin(), logged.int_at("id"))] {
        expect shown.text_at("outcome") == outcome.name and not shown.contains("Pat's phone")
        if outcome is :try_later {
          logged_at = time.parse(shown.text_at("logged_at")) else panic("it's a time")
          expect time.parse(shown.text_at("wait_until")) == logged_at + 24h * 90
        } else {
          expect not shown.contains("wait_until")
        }
      }
    }
  })
}

test "an outcome has to be known, and only try_later has wait_days, from 1 to 90" {
  with_server(() => {
    ann = add_volunteer("Ann")
    id = new_reservation(ann, new_alumnus("Pat"), new_campaign("Fund"))
    for body in [
      `{"outcome":"try_later"}`,
      `{"outcome":"try_later","wait_days":null}`,
      `{"outcome":"try_later","wait_days":0}`,
      `{"outcome":"try_later","wait_days":91}`,
      `{"outcome":"try_later","wait_days":1.5}`,
      `{"outcome":"reached","wait_days":3}`,
      `{"wait_days":3}`,
      `{"outcome":"maybe"}`,
    ] {
      expect documented_status(ann.post("/reservations/{id}/contact", body)) == "400"
      expect status_of(id) == "open"
    }

    logged = ann.post("/reservations/{id}/contact", each(`{"outcome":null,"wait_days":null}`, `{}`))
    expect documented_status(logged) == "201" and not logged.contains("outcome")
  })
}

test "bad_address marks that text in every campaign, until it's struck" {
  with_server(() => {
    (ann, bo, pat) = (add_volunteer("Ann"), add_volunteer("Bo"), new_alumnus("Pat"))
    (fund, gala) = (new_campaign("Fund"), new_campaign("Gala"))
    _ = set_address(pat, :call, "555-0100")
    anns = new_reservation(ann, pat, fund)
    bos = new_reservation(bo, pat, gala)
    contact = log(ann, anns, :bad_address).int_at("id")
    expect status_of(bos) == "cancelled no_address"
    for campaign in [fund, gala] {
      expect bo.get("/campaigns/{campaign}/reachable?class_year=1990").json_at("items")
        == `[{"id":1,"name":"Pat","channels":["email","letter"],"room":1}]`
    }

    expect ids_in(admin().get("/contacts?outcome=bad_address&campaign_id={fund}")) == [contact]
    expect ids_in(admin().get("/contacts?outcome=bad_address&campaign_id={gala}")).is_empty()

    _ = set_address(pat, :call, "555-0100")
    expect documented_status(reserve_for(bo, pat, fund)) == "409 no_address"
    for unusable in [none, some("555-0100")] {
      _ = set_address(pat, :call, "555-0199")
      id = new_reservation(bo, pat, fund)
      expect set_address(pat, :call, unusable).json_at("cancelled_reservations") == "[{id}]"
    }

    move_clock(24h * 4000)
    expect documented_status(reserve_for(bo, pat, gala)) == "409 no_address"
    _ = strike_out(admin(), contact)
    expect documented_status(reserve_for(bo, pat, gala)) == "201"
  })
}

test "bad_address marks the address from the grant, and not one that was saved since" {
  with_server(() => {
    (ann, bo) = (add_volunteer("Ann"), add_volunteer("Bo"))
    (pat, fund) = (new_alumnus("Pat"), new_campaign("Fund"))
    _ = set_address(pat, :call, "555-0100")
    id = new_reservation(ann, pat, fund)
    expect set_address(pat, :call, "555-0199").json_at("cancelled_reservations") == "[]"
    _ = log(ann, id, :bad_address)
    expect not ann.get("/alumni/{pat}/contacts").contains("555-01")
    expect not ann.get("/reservations/{id}").contains("555-01")

    bos = reserve_for(bo, pat, fund)
    expect bos.text_at("address") == "555-0199"
    _ = set_address(pat, :call, "555-0100")
    expect status_of(bos.int_at("id")) == "cancelled no_address"
  })
}

test "someone who is reached is finished with for that campaign, until the contact is struck" {
  with_server(() => {
    (ann, pat) = (add_volunteer("Ann"), new_alumnus("Pat"))
    (fund, gala) = (new_campaign("Fund"), new_campaign("Gala"))
    contact = log(ann, new_reservation(ann, pat, fund), :reached).int_at("id")
    move_clock(24h * 31)
    expect documented_status(reserve_for(ann, pat, fund, :email)) == "409 already_reached"
    expect documented_status(reserve_for(ann, pat, gala)) == "201"

    expect strike_out(admin(), contact).text_at("outcome") == "reached"
    expect documented_status(reserve_for(ann, pat, fund)) == "201"
  })
}

test "someone who asks to be tried later waits for that campaign only" {
  with_server(() => {
    (ann, bo, pat) = (add_volunteer("Ann"), add_volunteer("Bo"), new_alumnus("Pat"))
    (fund, gala) = (new_campaign("Fund"), new_campaign("Gala"))
    logged = log(ann, new_reservation(ann, pat, fund), :try_later, wait_days: 3)
    expect logged.text_at("logged_at").starts_with("2027-03-01T09:00")
    expect logged.text_at("wait_until").starts_with("2027-03-04T09:00")
    expect ids_in(bo.get("/campaigns/{fund}/reachable?class_year=1990")).is_empty()
    expect ids_in(bo.get("/campaigns/{gala}/reachable?class_year=1990")) == [pat]

    move_clock(72h - 1m)
    for period_days in [1, 30] {  // The wait can outlast the cap's period.
      change_cap(2, period_days)
      expect documented_status(reserve_for(bo, pat, fund)) == "409 asked_to_wait"
    }

    move_clock(1m)
    _ = log(bo, new_reservation(bo, pat, fund), :no_answer)
    for id in [fund, gala] {
      expect documented_status(reserve_for(bo, pat, id)) == "409 cap_reached"
    }
  })
}

test "a late outcome cancels the reservation that it forbids, which can still be logged late" {
  (outcome, status) = each(
    (Outcome.reached, "cancelled already_reached"),
    (Outcome.try_later, "cancelled asked_to_wait"),
    (Outcome.bad_address, "cancelled no_address"),
    (Outcome.no_answer, "open"),
  )

  with_server(() => {
    (ann, bo) = (add_volunteer("Ann"), add_volunteer("Bo"))
    (pat, fund) = (new_alumnus("Pat"), new_campaign("Fund"))
    anns = new_reservation(ann, pat, fund)
    release(ann, anns)
    bos = new_reservation(bo, pat, fund)
    wait_days = if outcome is :try_later { some(1) } else { none }
    expect documented_status(log(ann, anns, outcome, wait_days, allow_late: true)) == "201"
    expect status_of(bos) == status
    expect documented_status(log(bo, bos, outcome, wait_days, allow_late: true)) == "201"
  })
}

test "an outcome that races with a reservation leaves none open" {
  outcome = each(Outcome.reached, :try_later, :bad_address)
  with_server(() => {
    (ann, pat, fund) = (add_volunteer("Ann"), new_alumnus("Pat"), new_campaign("Fund"))
    id = new_reservation(ann, pat, fund)
    release(ann, id)
    wait_days = if outcome is :try_later { some(1) } else { none }
    (logged, reserved) = simulate(only: [], () => {
      tasks.all(
        () => log(ann, id, outcome, wait_days, allow_late: true),
        () => reserve_for(ann, pat, fund),
      )
    })

    expect logged.status() == 201 and reserved.status() is 201 | 409
    expect test_db.rows("select id from reservation where status = 'open'").is_empty()
  })
}

test "a note has at most 10,000 characters, and a strike's reason is kept as it was sent" {
  with_server(() => {
    ann = add_volunteer("Ann")
    id = new_reservation(ann, new_alumnus("Pat Lee"), new_campaign("Fund"))
    expect log(ann, id, note: "é".repeat(10_001)).status() == 400 and status_of(id) == "open"

    logged = log(ann, id, note: "é".repeat(10_000))
    expect logged.status() == 201
    expect strike_out(admin(), logged.int_at("id"), "   ").text_at("strike_reason") == "   "
  })
}
