import tasks
import server/scenarios { move_clock }
import server/test_db
import ./rules { Outcome }
import ./scenes {
  add_volunteer, admin, documented_status, end_campaign, ids_in, log, merge_records, new_alumnus,
  new_campaign, new_reservation, reserve_for, set_address, set_consent, status_of, with_server,
}

with scenarios

test "staff open and close campaigns, and volunteers see them" {
  with_server(() => {
    (ann, id) = (add_volunteer("Ann"), new_campaign("Reunion", [:call]))
    expect ann.post("/campaigns", `{"name":"Mine","channels":["call"]}`).status() == 403
    expect end_campaign(ann, id).status() == 403
    expect ids_in(ann.get("/campaigns")) == [id]
    expect ann.get("/campaigns").json_at("items.0")
      == `{"id":1,"name":"Reunion","channels":["call"],"is_open":true}`

    expect end_campaign(admin(), id).status() == 200
    expect ann.get("/campaigns").json_at("items.0.is_open") == "false"
    expect end_campaign(admin(), 99).status() == 404
  })
}

test "a campaign needs a known channel" {
  with_server(() => {
    expect admin().post("/campaigns", `{"name":"Fund","channels":[]}`).status() == 400
    expect admin().post("/campaigns", `{"name":"Fund","channels":["fax"]}`).status() == 400
  })
}

test "closing a campaign cancels its open reservations, and no others" {
  with_server(() => {
    (ann, pat, lee) = (add_volunteer("Ann"), new_alumnus("Pat"), new_alumnus("Lee"))
    (fund, gala) = (new_campaign("Fund"), new_campaign("Gala"))
    stale = new_reservation(ann, lee, fund)
    move_clock(72h)
    ids = [fund, gala].map(campaign => new_reservation(ann, pat, campaign))

    closed = end_campaign(admin(), fund)
    expect closed.json_at("cancelled_reservations") == "[{ids[0]}]"
    expect ids.map(status_of) == ["cancelled campaign_closed", "open"]
    expect status_of(stale) == "expired"
    expect documented_status(log(ann, ids[0])) == "409 reservation_ended"
    expect documented_status(reserve_for(ann, pat, new_campaign("Drive"))) == "201"
  })
}

test "a close that races with a reservation leaves none open" {
  with_server(() => {
    (ann, pat, fund) = (add_volunteer("Ann"), new_alumnus("Pat"), new_campaign("Fund"))
    (_, closed) = simulate(only: [], () => {
      tasks.all(() => reserve_for(ann, pat, fund), () => end_campaign(admin(), fund))
    })

    expect closed.status() == 200
    expect test_db.rows("select id from reservation where status = 'open'").is_empty()
  })
}

test "progress counts each person under the first heading that fits, even after a close" {
  with_server(() => {
    (ann, fund, gala) = (add_volunteer("Ann"), new_campaign("Fund"), new_campaign("Gala"))
    ids = List.filled_by(7, i => new_alumnus("Pat {i}"))
    _ = log(ann, new_reservation(ann, ids[0], fund), :reached)
    for channel in Channel.all { _ = set_consent(ann, ids[0], channel, false) }
    _ = reserve_for(ann, ids[1], fund)
    _ = log(ann, new_reservation(ann, ids[2], fund), :try_later, wait_days: 3)
    for _ in 0..2 { _ = log(ann, new_reservation(ann, ids[3], fund), :no_answer) }

    for channel in Channel.all { _ = set_address(ids[4], channel, none) }
    _ = log(ann, new_reservation(ann, ids[5], fund))
    _ = reserve_for(ann, ids[6], gala)

    path = "/campaigns/{fund}/progress?class_year=1990"
    expect admin().get(path).body
      == `{"people":7,"reached":1,"held":1,"waiting":1,"ready":2,"capped":1,"unreachable":1}`
    expect ids_in(ann.get("/campaigns/{fund}/reachable?class_year=1990")) == ids[5..]

    _ = end_campaign(admin(), fund)
    expect admin().get(path).body
      == `{"people":7,"reached":1,"held":0,"waiting":1,"ready":0,"capped":0,"unreachable":5}`
  })
}

test "an outcome still counts once its contact is older than the cap's period" {
  (outcome, wait_days, refusal, heading) = each<(Outcome, Int?, Text, Text)>(
    (:reached, none, "already_reached", "reached"),
    (:try_later, 90, "asked_to_wait", "waiting"),
    (:bad_address, none, "no_address", "unreachable"),
  )

  with_server(() => {
    (ann, fund) = (add_volunteer("Ann"), new_campaign("Fund", [:call]))
    (pat, twin) = (new_alumnus("Pat"), new_alumnus("Pat"))
    _ = log(ann, new_reservation(ann, pat, fund), outcome, wait_days)
    move_clock(24h * 89)

    expect documented_status(reserve_for(ann, pat, fund)) == "409 {refusal}"
    expect admin().get("/campaigns/{fund}/progress").int_at(heading) == 1
    expect ids_in(ann.get("/campaigns/{fund}/reachable?class_year=1990")) == [twin]

    held = new_reservation(ann, twin, fund)
    _ = merge_records(twin, pat)
    expect status_of(held) == "cancelled {refusal}"
  })
}

test "only staff see progress, which counts merged records once, in their present class" {
  with_server(() => {
    (ann, fund) = (add_volunteer("Ann"), new_campaign("Fund"))
    (pat, patty, _) = (new_alumnus("Pat"), new_alumnus("Patty", 1991), new_alumnus("Lee", 1992))
    _ = log(ann, new_reservation(ann, pat, fund), :reached)
    _ = merge_records(patty, pat)

    path = "/campaigns/{fund}/progress"
    expect admin().get(path).body
      == `{"people":2,"reached":1,"held":0,"waiting":0,"ready":1,"capped":0,"unreachable":0}`
    expect admin().get("{path}?class_year=1990").body
      == `{"people":0,"reached":0,"held":0,"waiting":0,"ready":0,"capped":0,"unreachable":0}`
    expect admin().get("{path}?class_year=1991").int_at("reached") == 1
    expect admin().get("{path}?class_year=soon").status() == 400
    expect ann.get(path).status() == 403
    expect admin().get("/campaigns/99/progress").status() == 404
  })
}
