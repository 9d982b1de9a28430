import tasks
import server/scenarios { anonymous, move_clock }
import ./scenes {
  add_volunteer, admin, change_quota, documented_status, ids_in, log, merge_as, move_volunteer,
  new_alumnus, new_campaign, new_reservation, opt_out_on, reserve_apart, reserve_for, set_consent,
  status_of, with_server,
}

with scenarios

test "a no cancels the open reservations for that channel, and a yes doesn't bring them back" {
  with_server(() => {
    (ann, pat, fund) = (add_volunteer("Ann"), new_alumnus("Pat"), new_campaign("Fund"))
    call = new_reservation(ann, pat, fund, :call)
    letter = reserve_apart(ann, pat, :letter)

    expect set_consent(admin(), pat, :call, false).json_at("cancelled_reservations") == "[{call}]"
    expect status_of(call) == "cancelled no_consent" and status_of(letter) == "open"
    expect not ann.get("/reservations/{call}").contains("phone")
    expect documented_status(reserve_for(ann, pat, fund, :call)) == "409 no_consent"

    _ = set_consent(admin(), pat, :call, true)
    expect status_of(call) == "cancelled no_consent"
    expect documented_status(reserve_for(ann, pat, fund, :call)) == "201"
  })
}

test "a reservation that had already expired isn't reported as cancelled" {
  with_server(() => {
    pat = new_alumnus("Pat")
    id = new_reservation(add_volunteer("Ann"), pat, new_campaign("Fund"))
    move_clock(72h)
    expect set_consent(admin(), pat, :call, false).json_at("cancelled_reservations") == "[]"
    expect status_of(id) == "expired"
  })
}

test "a volunteer records only a no, only for a classmate, and the history says who did" {
  with_server(() => {
    (ann, cy, pat) = (add_volunteer("Ann"), add_volunteer("Cy", 1991), new_alumnus("Pat"))
    expect set_consent(cy, pat, :email, false).status() == 404
    expect set_consent(ann, pat, :email, false).json_at("consent")
      == `{"call":true,"email":false,"letter":true}`
    expect set_consent(ann, pat, :email, true).status() == 403
    expect ann.get("/alumni/{pat}/consent-history").status() == 403

    // The first three came with the record.
    history = admin().get("/alumni/{pat}/consent-history")
    expect history.int_at("items.size") == 4 and history.int_at("items.3.recorded_by") == 2
    expect history.text_at("items.3.channel") == "email"
    expect history.json_at("items.3.is_allowed") == "false"
  })
}

test "a no that races with a reservation leaves none open" {
  with_server(() => {
    (ann, pat, fund) = (add_volunteer("Ann"), new_alumnus("Pat"), new_campaign("Fund"))
    (reserved, refused) = simulate(only: [], () => {
      tasks.all(() => reserve_for(ann, pat, fund), () => set_consent(admin(), pat, :call, false))
    })

    expect refused.status() == 200
    expect documented_status(reserved) == "409 no_consent"
      or status_of(reserved.int_at("id")) == "cancelled no_consent"
  })
}

test "when a yes and a no race, the history ends with the one that stands" {
  with_server(() => {
    pat = new_alumnus("Pat")
    _ = set_consent(admin(), pat, :call, each(false, true))
    replies = simulate(only: [], () => {
      tasks.map([true, false], is_allowed => set_consent(admin(), pat, :call, is_allowed))
    })

    expect replies.map(documented_status) == ["200", "200"]
    expect admin().get("/alumni/{pat}/consent-history").json_at("items.5.is_allowed")
      == admin().get("/alumni/{pat}").json_at("consent.call")
  })
}

test "a volunteer who has changed class can still pass on a no, by their old reservation" {
  with_server(() => {
    (ann, bo) = (add_volunteer("Ann"), add_volunteer("Bo"))
    (pat, fund) = (new_alumnus("Pat Lee"), new_campaign("Fund"))
    anns = new_reservation(ann, pat, fund)
    _ = move_volunteer(2, 1991)
    bos = new_reservation(bo, pat, fund)
    expect documented_status(set_consent(ann, pat, :call, false)) == "404"

    reply = opt_out_on(ann, anns, :call)
    expect reply.status() == 204 and reply.body == ""
    expect status_of(bos) == "cancelled no_consent"
    expect documented_status(reserve_for(bo, pat, fund)) == "409 no_consent"
    expect admin().get("/alumni/{pat}").json_at("consent")
      == `{"call":false,"email":true,"letter":true}`

    history = admin().get("/alumni/{pat}/consent-history")
    expect history.int_at("items.size") == 4 and history.int_at("items.3.recorded_by") == 2
    expect history.text_at("items.3.channel") == "call"
    expect history.json_at("items.3.is_allowed") == "false"

    expect ids_in(admin().get("/alumni/{pat}/contacts")).is_empty()
    expect log(ann, anns, allow_late: true).json_at("is_late") == "true"
  })
}

test "an opt-out follows the person through a merge into another class, a year later" {
  with_server(() => {
    (ann, cy, fund) = (add_volunteer("Ann"), add_volunteer("Cy", 1991), new_campaign("Fund"))
    (pat, roy) = (new_alumnus("Pat Lee"), new_alumnus("Pat Roy", 1991))
    id = new_reservation(ann, pat, fund)
    _ = log(ann, id, :no_answer)
    expect documented_status(merge_as(roy, pat, "Pat Roy", "Pat Lee")) == "200"
    move_clock(24h * 365)

    for _ in 0..2 {
      expect documented_status(opt_out_on(ann, id, :letter)) == "204"
    }

    expect documented_status(reserve_for(cy, roy, fund, :letter)) == "409 no_consent"
    expect documented_status(reserve_for(cy, roy, fund, :call)) == "201"
    expect not ann.get("/reservations/{id}").contains("alumnus_id")
  })
}

test "only a reservation's volunteer opts out on it, of any channel, and needs no quota" {
  with_server(() => {
    (ann, bo, pat) = (add_volunteer("Ann"), add_volunteer("Bo"), new_alumnus("Pat Lee"))
    id = new_reservation(ann, pat, new_campaign("Fund"))
    paths = ["/alumni/{pat}", "/alumni/{pat}/consent-history", "/reservations"]
    was = paths.map(path => admin().get(path).body)

    expect [bo, admin(), anonymous()].map(
      client => documented_status(opt_out_on(client, id, :call))
    ) == ["404", "403", "401"]
    expect opt_out_on(ann, 99, :call).body == opt_out_on(bo, id, :call).body
    for body in [`{"channel":"fax"}`, `{}`, `{"channel":"call","is_allowed":true}`] {
      expect ann.post("/reservations/{id}/opt-out", body).status() == 400
    }

    expect paths.map(path => admin().get(path).body) == was

    change_quota(1)
    expect documented_status(opt_out_on(ann, id, :email)) == "204" and status_of(id) == "open"
    expect documented_status(opt_out_on(ann, id, :call)) == "204"
      and status_of(id) == "cancelled no_consent"
  })
}

test "an opt-out that races with a merge and a reservation is kept, and leaves none open" {
  with_server(() => {
    (ann, cy, fund) = (add_volunteer("Ann"), add_volunteer("Cy", 1991), new_campaign("Fund"))
    (pat, roy) = (new_alumnus("Pat Lee"), new_alumnus("Pat Roy", 1991))
    id = new_reservation(ann, pat, fund)
    _ = simulate(
      only: [],
      () => tasks.all(
        () => expect documented_status(merge_as(roy, pat, "Pat Roy", "Pat Lee")) == "200",
        () => expect documented_status(opt_out_on(ann, id, :email)) == "204",
        () => reserve_for(cy, roy, fund, :email),
      ),
    )

    expect admin().get("/alumni/{roy}").json_at("consent.email") == "false"
    expect admin().get("/alumni/{roy}/consent-history").body.count(`"recorded_by":2`) == 1
    expect ids_in(admin().get("/reservations?status=open")).is_empty()
  })
}
