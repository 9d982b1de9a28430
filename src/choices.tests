import tasks
import server/scenarios { move_clock }
import ./scenes {
  add_volunteer, admin, new_alumnus, new_campaign, outcome, reserve_apart, reserve_for, set_consent,
  status_of, with_server,
}

with scenarios

test "a no cancels the open reservations for that channel, and a yes doesn't bring them back" {
  with_server(() => {
    (ann, pat, fund) = (add_volunteer("Ann"), new_alumnus("Pat"), new_campaign("Fund"))
    call = reserve_for(ann, pat, fund, :call).int_at("id")
    letter = reserve_apart(ann, pat, :letter)

    expect set_consent(admin(), pat, :call, false).json_at("cancelled_reservations") == "[{call}]"
    expect status_of(call) == "cancelled no_consent" and status_of(letter) == "open"
    expect not ann.get("/reservations/{call}").contains("phone")
    expect outcome(reserve_for(ann, pat, fund, :call)) == "409 no_consent"

    _ = set_consent(admin(), pat, :call, true)
    expect status_of(call) == "cancelled no_consent"
    expect outcome(reserve_for(ann, pat, fund, :call)) == "201"
  })
}

test "a reservation that had already expired isn't reported as cancelled" {
  with_server(() => {
    pat = new_alumnus("Pat")
    id = reserve_for(add_volunteer("Ann"), pat, new_campaign("Fund")).int_at("id")
    move_clock(72h)
    expect set_consent(admin(), pat, :call, false).json_at("cancelled_reservations") == "[]"
    expect status_of(id) == "expired"
  })
}

test "a volunteer records only a no, only for a classmate, and the history says who did" {
  with_server(() => {
    (ann, cy, pat) = (add_volunteer("Ann"), add_volunteer("Cy", 1991), new_alumnus("Pat"))
    expect set_consent(cy, pat, :email, false).status() == 404
    expect set_consent(ann, pat, :email, false).json_at("consent")
      == `{"call":true,"email":false,"letter":true}`
    expect set_consent(ann, pat, :email, true).status() == 403
    expect ann.get("/alumni/{pat}/consent-history").status() == 403

    // The first three came with the record.
    history = admin().get("/alumni/{pat}/consent-history")
    expect history.int_at("items.size") == 4 and history.int_at("items.3.recorded_by") == 2
    expect history.text_at("items.3.channel") == "email"
    expect history.json_at("items.3.is_allowed") == "false"
  })
}

test "a no that races with a reservation leaves none open" {
  with_server(() => {
    (ann, pat, fund) = (add_volunteer("Ann"), new_alumnus("Pat"), new_campaign("Fund"))
    (reserved, refused) = simulate(only: [], () => {
      tasks.all(() => reserve_for(ann, pat, fund), () => set_consent(admin(), pat, :call, false))
    })

    expect refused.status() == 200
    expect outcome(reserved) == "409 no_consent"
      or status_of(reserved.int_at("id")) == "cancelled no_consent"
  })
}

test "when a yes and a no race, the history ends with the one that stands" {
  with_server(() => {
    pat = new_alumnus("Pat")
    _ = set_consent(admin(), pat, :call, each(false, true))
    replies = simulate(only: [], () => {
      tasks.map([true, false], is_allowed => set_consent(admin(), pat, :call, is_allowed))
    })

    expect replies.map(outcome) == ["200", "200"]
    expect admin().get("/alumni/{pat}/consent-history").json_at("items.5.is_allowed")
      == admin().get("/alumni/{pat}").json_at("consent.call")
  })
}
