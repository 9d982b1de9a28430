// Plays a scene with a secret and without it, and has a volunteer try every route in both. Any byte
// that differs is a leak, even in a count, an order or a refusal.
import server/scenarios { move_clock }
import server/two_worlds
import ./scenes {
  add_staff, add_volunteer, admin, change_cap, log, merge_records, move_volunteer, new_alumnus,
  new_campaign, new_reservation, opt_out_on, release, reserve_apart, reserve_for, set_consent,
  strike_out, with_server,
}

with scenarios

const lists: List<Text> = [
  "/alumni?limit=1",
  "/alumni?class_year=1991",
  "/alumni?name=Lee",
  "/campaigns/1/reachable?class_year=1990&limit=1",
  "/campaigns/1/reachable?class_year=1991",
  "/reservations?status=open",
]

test "a volunteer can't tell what happens in another class" {
  set_time_limit(5m)
  two_worlds.run(
    scene => with_server(scene),
    worlds => {
      (ann, cy, fund) = (add_volunteer("Ann"), add_volunteer("Cy", 1991), new_campaign("Fund"))
      (pat, lee, leigh) = (new_alumnus("Pat"), new_alumnus("Lee", 1991), new_alumnus("Leigh", 1991))
      _ = reserve_for(ann, pat, fund)
      held = [(lee, fund), (lee, new_campaign("Gala")), (leigh, fund)].map(((person, campaign)) => {
        new_reservation(cy, person, campaign)
      })

      // Each world logs one contact, since a gap in Ann's own ids would count them (NOTES.md).
      _ = worlds.secretly_either(
        owner: cy,
        outsiders: [ann],
        () => {
          expect log(cy, held[0], note: "Pledged").status() == 201
          release(cy, held[1])
          expect set_consent(cy, leigh, :call, false).status() == 200
          expect admin().patch("/alumni/{lee}", `{"name":"Kim","class_year":1992}`).status() == 200
          expect merge_records(leigh, lee).status() == 200
          cy.get("/alumni/{new_alumnus("Lou", 1991)}")
        },
        () => log(cy, held[2]),
      )

      // The made-up writes change one input at a time, so they might miss these.
      _ = (reserve_for(ann, lee, fund), log(ann, held[0], allow_late: true))
      worlds.also_get(lists)
    },
  )
}

test "a volunteer can't follow someone who has left their class" {
  set_time_limit(5m)
  two_worlds.run(
    scene => with_server(scene),
    worlds => {
      (ann, fund) = (add_volunteer("Ann"), new_campaign("Fund"))
      (pat, lee) = (new_alumnus("Pat"), new_alumnus("Lee", 1991))
      ids = [new_reservation(ann, pat, fund), reserve_apart(ann, pat)]
      _ = log(ann, ids[0])
      _ = admin().patch("/alumni/{pat}", `{"class_year":1991}`)

      _ = worlds.secretly(owner: admin(), outsiders: [ann], () => merge_records(lee, pat))
      expect log(ann, ids[1], allow_late: true).status() == 201
      expect opt_out_on(ann, ids[0], :call).status() == 204
      worlds.also_get(lists)
    },
  )
}

test "a volunteer can't follow the class that they've left" {
  set_time_limit(5m)
  two_worlds.run(
    scene => with_server(scene),
    worlds => {
      (ann, pat, lee) = (add_volunteer("Ann"), new_alumnus("Pat"), new_alumnus("Lee"))
      ids = [reserve_apart(ann, pat), reserve_apart(ann, pat)]
      _ = log(ann, ids[0])
      expect move_volunteer(2, 1991).status() == 200
      _ = reserve_apart(ann, new_alumnus("Kim", 1991))

      _ = worlds.secretly(owner: admin(), outsiders: [ann], () => merge_records(lee, pat))
      expect ann.post("/reservations/{ids[1]}/release", "").status() == 409
      expect log(ann, ids[1], allow_late: true).status() == 201
      expect opt_out_on(ann, ids[0], :call).status() == 204
      worlds.also_get(lists)
    },
  )
}

test "a volunteer can't tell an address that they hold no open reservation for" {
  set_time_limit(5m)
  two_worlds.run(
    scene => with_server(scene),
    worlds => {
      change_cap(9)
      (ann, bo) = (add_volunteer("Ann"), add_volunteer("Bo"))
      (pat, lee, fund) = (new_alumnus("Pat"), new_alumnus("Lee"), new_campaign("Fund"))

      // Ann's letters have ended in each way, and the only open ones are Bo's or for Lee.
      _ = log(ann, new_reservation(ann, pat, fund, :letter))
      release(ann, new_reservation(ann, pat, fund, :letter))
      _ = reserve_for(ann, pat, fund, :letter)
      for is_allowed in [false, true] { _ = set_consent(admin(), pat, :letter, is_allowed) }
      _ = reserve_for(ann, pat, fund, :letter)
      move_clock(1h)
      _ = (reserve_apart(bo, pat, :letter), reserve_for(ann, lee, fund, :letter))
      expect reserve_for(ann, pat, new_campaign("Gala"), :call).text_at("address") == "Pat's phone"
      move_clock(71h)

      _ = worlds.secretly(owner: admin(), outsiders: [ann], () => {
        admin()
          .patch("/alumni/{pat}", `{"addresses":{"email":"p@x.test","postal":"12 Elm Street"}}`)
      })

      // A made-up merge wouldn't have the right names.
      merge = `{"duplicate_id":1,"kept_name":"Lee","duplicate_name":"Pat"}`
      expect ann.post("/alumni/{lee}/merge", merge).status() == 403
      worlds.also_get(lists)
    },
    except: ["POST /reservations"],  // That's how to be shown one.
  )
}

test "a volunteer can't tell who struck their contact, or why" {
  set_time_limit(5m)
  two_worlds.run(
    scene => with_server(scene),
    worlds => {
      (ann, pat, fund) = (add_volunteer("Ann"), new_alumnus("Pat"), new_campaign("Fund"))
      sam = add_staff("Sam")
      id = log(ann, new_reservation(ann, pat, fund)).int_at("id")
      _ = reserve_for(ann, pat, fund)

      _ = worlds.secretly_either(
        owner: admin(),
        outsiders: [ann],
        () => strike_out(admin(), id, "Pat says that nobody called"),
        () => strike_out(sam, id, "A slip"),
      )
    },
  )
}
