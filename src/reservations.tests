import tasks
import server/scenarios { move_clock }
import server/test_db
import ./consent { Channel, Consent }
import ./scenes {
  add_volunteer, admin, change_cap, documented_status, end_campaign, ids_in, new_alumnus,
  new_campaign, new_reservation, reserve_for, status_of, with_server,
}

with scenarios

test "a reservation needs consent, and an open campaign that uses the channel" {
  with_server(() => {
    (ann, fund) = (add_volunteer("Ann"), new_campaign("Fund", [:call, :email]))
    pat = new_alumnus("Pat", consent: Consent { call: false, email: true, letter: true })
    expect documented_status(reserve_for(ann, pat, fund, :call)) == "409 no_consent"
    expect documented_status(reserve_for(ann, pat, fund, :letter)) == "409 channel_not_in_campaign"
    expect documented_status(reserve_for(ann, pat, fund, :email)) == "201"
    expect documented_status(reserve_for(ann, pat, 99, :email)) == "404"

    _ = end_campaign(admin(), fund)
    expect documented_status(reserve_for(ann, pat, fund, :email)) == "409 campaign_closed"
  })
}

test "only a classmate reserves, and another class looks like nobody" {
  with_server(() => {
    (pat, fund) = (new_alumnus("Pat"), new_campaign("Fund"))
    cy = add_volunteer("Cy", class_year: 1991)
    expect documented_status(reserve_for(cy, pat, fund)) == "404"
    expect reserve_for(cy, pat, fund).body == reserve_for(cy, 99, fund).body
    expect documented_status(reserve_for(admin(), pat, fund)) == "403"
  })
}

test "the cap counts reservations from every campaign, volunteer and channel" {
  with_server(() => {
    (ann, bo, pat) = (add_volunteer("Ann"), add_volunteer("Bo"), new_alumnus("Pat"))
    expect documented_status(reserve_for(ann, pat, new_campaign("Fund"), :call)) == "201"
    expect documented_status(reserve_for(bo, pat, new_campaign("Reunion"), :email)) == "201"

    gala = new_campaign("Gala")
    expect documented_status(reserve_for(bo, pat, gala, :letter)) == "409 cap_reached"
    expect documented_status(reserve_for(bo, new_alumnus("Lee"), gala)) == "201"
  })
}

test "a reservation shows its holder one address, until it expires after 72 hours" {
  with_server(() => {
    change_cap(1)
    (ann, bo) = (add_volunteer("Ann"), add_volunteer("Bo"))
    (pat, fund) = (new_alumnus("Pat"), new_campaign("Fund"))
    granted = reserve_for(ann, pat, new_campaign("Gala"), :letter)
    id = granted.int_at("id")
    expect granted.text_at("address") == "Pat's street" and not granted.contains("phone")
    expect bo.get("/reservations/{id}").status() == 404

    move_clock(72h - 1m)
    expect status_of(id) == "open"
      and documented_status(reserve_for(bo, pat, fund)) == "409 cap_reached"

    move_clock(1m)
    expect status_of(id) == "expired" and not ann.get("/reservations/{id}").contains("street")
    expect documented_status(reserve_for(bo, pat, fund)) == "201"
  })
}

test "when volunteers ask at once, they get only what the cap has room for" {
  with_server(() => {
    volunteers = ["Ann", "Bo", "Cy", "Di"].map(name => add_volunteer(name))
    (pat, campaigns) = (new_alumnus("Pat"), volunteers.map(_ => new_campaign("Drive")))
    replies = simulate(only: [], () => {
      tasks.map_index(4, i => reserve_for(volunteers[i], pat, campaigns[i]))
    })

    expect replies.map(documented_status).sorted()
      == ["201", "201", "409 cap_reached", "409 cap_reached"]
  })
}

test "a campaign holds a person only once, whoever asks and by whichever channel" {
  with_server(() => {
    (ann, bo, pat) = (add_volunteer("Ann"), add_volunteer("Bo"), new_alumnus("Pat"))
    (fund, gala) = (new_campaign("Fund"), new_campaign("Gala"))
    expect documented_status(reserve_for(ann, pat, fund)) == "201"
    for volunteer in [ann, bo] {
      for channel in Channel.all {
        expect documented_status(reserve_for(volunteer, pat, fund, channel))
          == "409 already_reserved"
      }
    }

    expect ids_in(bo.get("/campaigns/{fund}/reachable?class_year=1990")).is_empty()
    expect bo.get("/campaigns/{gala}/reachable?class_year=1990").int_at("items.0.room") == 1
  })
}

test "when volunteers ask at once for one campaign, only one holds the person" {
  with_server(() => {
    volunteers = ["Ann", "Bo", "Cy"].map(name => add_volunteer(name))
    (pat, fund) = (new_alumnus("Pat"), new_campaign("Fund"))
    replies = simulate(only: [], () => {
      tasks.map_index(3, i => reserve_for(volunteers[i], pat, fund, Channel.all[i]))
    })

    expect replies.map(documented_status).sorted()
      == ["201", "409 already_reserved", "409 already_reserved"]
  })
}

test "a retry doesn't reserve twice, whatever failed" {
  set_time_limit(5m)
  with_server(() => {
    ann = add_volunteer("Ann").with_header("idempotency-key", "k")
    (pat, fund) = (new_alumnus("Pat"), new_campaign("Fund"))
    _ = simulate(() => reserve_for(ann, pat, fund))
    expect documented_status(reserve_for(ann, pat, fund)) == "201"
    expect test_db.rows("select id from reservation").size == 1
  })
}

test "its holder or staff can release a reservation, once, and that frees the room" {
  with_server(() => {
    change_cap(1)
    (ann, bo) = (add_volunteer("Ann"), add_volunteer("Bo"))
    (pat, fund) = (new_alumnus("Pat"), new_campaign("Fund"))
    first = new_reservation(ann, pat, fund)
    expect documented_status(bo.post("/reservations/{first}/release", "")) == "404"
    expect documented_status(ann.post("/reservations/{first}/release", "")) == "204"
    expect documented_status(ann.post("/reservations/{first}/release", ""))
      == "409 reservation_ended"

    second = new_reservation(bo, pat, fund)
    expect documented_status(admin().post("/reservations/{second}/release", "")) == "204"
    expect status_of(second) == "released"
  })
}

test "volunteers list their own reservations, and staff everyone's" {
  with_server(() => {
    (ann, bo) = (add_volunteer("Ann"), add_volunteer("Bo"))
    (pat, lee) = (new_alumnus("Pat"), new_alumnus("Lee"))
    (fund, gala) = (new_campaign("Fund"), new_campaign("Gala"))
    stale = new_reservation(ann, pat, fund)
    move_clock(72h)
    anns = new_reservation(ann, lee, gala)
    bos = new_reservation(bo, lee, fund)

    expect ids_in(ann.get("/reservations")) == [stale, anns]
    expect ids_in(ann.get("/reservations?status=expired")) == [stale]
    expect ids_in(admin().get("/reservations?status=open")) == [anns, bos]
    expect ids_in(admin().get("/reservations?alumnus_id={pat}")) == [stale]
    expect ids_in(admin().get("/reservations?campaign_id={fund}")) == [stale, bos]
  })
}
