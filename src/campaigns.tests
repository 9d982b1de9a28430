import tasks
import server/scenarios { move_clock }
import server/test_db
import ./scenes {
  add_volunteer, admin, ids_in, log, new_alumnus, new_campaign, outcome, reserve_for, status_of,
  with_server,
}

with scenarios

test "staff open and close campaigns, and volunteers see them" {
  with_server(() => {
    (ann, id) = (add_volunteer("Ann"), new_campaign("Reunion", [:call]))
    expect ann.post("/campaigns", `{"name":"Mine","channels":["call"]}`).status() == 403
    expect ann.post("/campaigns/{id}/close", "").status() == 403
    expect ids_in(ann.get("/campaigns")) == [id]
    expect ann.get("/campaigns").json_at("items.0")
      == `{"id":1,"name":"Reunion","channels":["call"],"is_open":true}`

    expect admin().post("/campaigns/{id}/close", "").status() == 200
    expect ann.get("/campaigns").json_at("items.0.is_open") == "false"
    expect admin().post("/campaigns/99/close", "").status() == 404
  })
}

test "a campaign needs a known channel" {
  with_server(() => {
    expect admin().post("/campaigns", `{"name":"Fund","channels":[]}`).status() == 400
    expect admin().post("/campaigns", `{"name":"Fund","channels":["fax"]}`).status() == 400
  })
}

test "closing a campaign cancels its open reservations, and no others" {
  with_server(() => {
    (ann, pat, lee) = (add_volunteer("Ann"), new_alumnus("Pat"), new_alumnus("Lee"))
    (fund, gala) = (new_campaign("Fund"), new_campaign("Gala"))
    stale = reserve_for(ann, lee, fund).int_at("id")
    move_clock(72h)
    ids = [fund, gala].map(campaign => reserve_for(ann, pat, campaign).int_at("id"))

    closed = admin().post("/campaigns/{fund}/close", "")
    expect closed.json_at("cancelled_reservations") == "[{ids[0]}]"
    expect ids.map(status_of) == ["cancelled campaign_closed", "open"]
    expect status_of(stale) == "expired"
    expect outcome(log(ann, ids[0])) == "409 reservation_ended"
    expect outcome(reserve_for(ann, pat, new_campaign("Drive"))) == "201"
  })
}

test "a close that races with a reservation leaves none open" {
  with_server(() => {
    (ann, pat, fund) = (add_volunteer("Ann"), new_alumnus("Pat"), new_campaign("Fund"))
    (_, closed) = simulate(only: [], () => {
      tasks.all(
        () => reserve_for(ann, pat, fund),
        () => admin().post("/campaigns/{fund}/close", ""),
      )
    })

    expect closed.status() == 200
    expect test_db.rows("select id from reservation where status = 'open'").is_empty()
  })
}
