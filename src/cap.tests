import tasks
import server/scenarios { move_clock }
import server/test_db
import ./scenes {
  add_volunteer, admin, change_cap, documented_status, log, new_alumnus, new_campaign,
  new_reservation, reserve_apart, reserve_for, status_of, with_server,
}

with scenarios

test "only staff set the cap, within its range" {
  with_server(() => {
    ann = add_volunteer("Ann")
    expect ann.get("/cap").body == `{"max_contacts":2,"period_days":30}`
    expect ann.put("/cap", `{"max_contacts":9,"period_days":1}`).status() == 403
    expect admin().put("/cap", `{"max_contacts":-1,"period_days":1}`).status() == 400
    expect admin().put("/cap", `{"max_contacts":1,"period_days":0}`).status() == 400

    change_cap(1, days: 7)
    expect ann.get("/cap").body == `{"max_contacts":1,"period_days":7}`
  })
}

test "the largest cap is 1,000 contacts, and the longest period 3,650 days" {
  with_server(() => {
    expect admin().put("/cap", `{"max_contacts":1001,"period_days":30}`).status() == 400
    expect admin().put("/cap", `{"max_contacts":2,"period_days":3651}`).status() == 400
    expect admin().put("/cap", `{"max_contacts":1000,"period_days":3650}`).status() == 200
  })
}

test "a lower cap cancels the newest reservations that no longer fit" {
  with_server(() => {
    (ann, pat, lee) = (add_volunteer("Ann"), new_alumnus("Pat"), new_alumnus("Lee"))
    ids = [pat, pat, lee].map(person => reserve_apart(ann, person))

    reply = admin().put("/cap", `{"max_contacts":1,"period_days":30}`)
    expect reply.json_at("cancelled_reservations") == "[{ids[1]}]"
    expect ids.map(status_of) == ["open", "cancelled cap_reached", "open"]
  })
}

test "a longer period makes old contacts count again" {
  with_server(() => {
    change_cap(1, days: 7)
    (ann, pat, fund) = (add_volunteer("Ann"), new_alumnus("Pat"), new_campaign("Fund"))
    _ = log(ann, new_reservation(ann, pat, fund))
    move_clock(24h * 8)
    id = new_reservation(ann, pat, fund)

    change_cap(1, days: 9)
    expect status_of(id) == "cancelled cap_reached"
  })
}

test "a lower cap that races with a reservation leaves nobody over it" {
  with_server(() => {
    (ann, pat, fund) = (add_volunteer("Ann"), new_alumnus("Pat"), new_campaign("Fund"))
    expect documented_status(reserve_for(ann, pat, new_campaign("Gala"))) == "201"
    _ = simulate(only: [], () => tasks.all(() => reserve_for(ann, pat, fund), () => change_cap(1)))
    expect test_db.rows("select id from reservation where status = 'open'").size == 1
  })
}
