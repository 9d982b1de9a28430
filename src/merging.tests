import tasks
import server/scenarios
import server/test_db
import ./scenes {
  add_volunteer, admin, allows_all, change_cap, documented_status, ids_in, log, merge_as,
  merge_records, new_alumnus, new_campaign, new_reservation, reserve_apart, reserve_for,
  set_address, set_consent, status_of, with_server,
}

with scenarios

test "a merge keeps each no, and cancels the reservations that it rules out" {
  with_server(() => {
    change_cap(9)
    (ann, fund) = (add_volunteer("Ann"), new_campaign("Fund"))
    pat = new_alumnus("Pat", consent: Consent { ..allows_all, call: false })
    patty = new_alumnus("Patty", consent: Consent { ..allows_all, email: false })
    ids = [
      new_reservation(ann, pat, fund, :email),
      new_reservation(ann, patty, fund, :call),
      reserve_apart(ann, patty, :letter),
    ]

    reply = merge_records(pat, patty)
    expect reply.json_at("alumnus.consent") == `{"call":false,"email":false,"letter":true}`
    expect reply.json_at("cancelled_reservations") == "[{ids[0]},{ids[1]}]"
    expect ids.map(status_of) == ["cancelled no_consent", "cancelled no_consent", "open"]
    expect log(ann, ids[2]).int_at("alumnus_id") == pat

    // Each record brought three choices, and the merge settled two.
    history = admin().get("/alumni/{pat}/consent-history")
    expect history.int_at("items.size") == 8
    expect [6, 7].all(i => history.json_at("items.{i}.is_allowed") == "false")
  })
}

test "both histories count under the cap, and the oldest reservation stays" {
  with_server(() => {
    change_cap(3)
    (ann, fund) = (add_volunteer("Ann"), new_campaign("Fund"))
    (pat, patty) = (new_alumnus("Pat"), new_alumnus("Patty"))
    contacts = [pat, patty].map(id => log(ann, new_reservation(ann, id, fund)).int_at("id"))
    ids = [patty, pat].map(id => reserve_apart(ann, id))

    expect documented_status(merge_records(pat, patty)) == "200"
    expect ids_in(admin().get("/alumni/{pat}/contacts")) == contacts
    expect admin().get("/reservations?alumnus_id={patty}").int_at("items.size") == 4
    expect ids.map(status_of) == ["open", "cancelled cap_reached"]
    expect documented_status(reserve_for(ann, patty, fund)) == "409 cap_reached"
  })
}

test "where both records are held for one campaign, a merge keeps the older reservation" {
  keeps_older = each(true, false)
  with_server(() => {
    (ann, bo, fund) = (add_volunteer("Ann"), add_volunteer("Bo"), new_campaign("Fund"))
    (pat, patty) = (new_alumnus("Pat"), new_alumnus("Patty"))
    ids = [
      new_reservation(ann, pat, fund),
      new_reservation(bo, patty, fund),
      reserve_apart(bo, patty),
    ]

    merged = if keeps_older { merge_records(pat, patty) } else { merge_records(patty, pat) }
    expect merged.json_at("cancelled_reservations") == "[{ids[1]}]"
    expect ids.map(status_of) == ["open", "cancelled already_reserved", "open"]
  })
}

test "a merge that races with reservations for one campaign leaves one holder" {
  with_server(() => {
    (ann, fund) = (add_volunteer("Ann"), new_campaign("Fund"))
    (pat, patty) = (new_alumnus("Pat"), new_alumnus("Patty"))
    _ = simulate(
      only: [],
      () => tasks.all(
        () => expect documented_status(merge_as(pat, patty, "Pat", "Patty")) == "200",
        () => tasks.map([pat, patty], id => reserve_for(ann, id, fund)),
      ),
    )

    expect admin().get("/reservations?status=open").int_at("items.size") == 1
  })
}

test "the kept record's class and addresses stand, and the duplicate fills its blanks" {
  with_server(() => {
    (cy, fund) = (add_volunteer("Cy", 1991), new_campaign("Fund"))
    (pat, patty) = (new_alumnus("Pat"), new_alumnus("Patty", class_year: 1991))
    _ = admin().patch("/alumni/{pat}", `{"addresses":{"email":null}}`)
    id = new_reservation(cy, patty, fund)

    expect merge_records(pat, patty).json_at("alumnus.addresses")
      == `{"phone":"Pat's phone","email":"Patty's email","postal":"Pat's street"}`
    expect status_of(id) == "cancelled other_class"
    expect cy.get("/alumni/{patty}").status() == 404 and ids_in(cy.get("/alumni")).is_empty()
    expect documented_status(reserve_for(cy, patty, fund)) == "404"
  })
}

test "the duplicate's usable address replaces a marked one, but the same text doesn't" {
  (phone, status) = each(("555-0199", "open"), ("555-0100", "cancelled no_address"))
  with_server(() => {
    (ann, fund) = (add_volunteer("Ann"), new_campaign("Fund"))
    (pat, patty) = (new_alumnus("Pat"), new_alumnus("Patty"))
    _ = (set_address(pat, :call, "555-0100"), set_address(patty, :call, phone))
    _ = log(ann, new_reservation(ann, pat, fund), :bad_address)
    id = new_reservation(ann, patty, fund)

    expect merge_records(pat, patty).text_at("alumnus.addresses.phone") == phone
    expect status_of(id) == status
  })
}

test "a merge judges each address by both histories" {
  channel = each(Channel.all)
  with_server(() => {
    (ann, fund) = (add_volunteer("Ann"), new_campaign("Fund"))

    // These are the kept address, the duplicate's and the result. "X" is marked on the kept record,
    // and "Y" on the duplicate.
    cases: List<(Text?, Text?, Text)> = [
      ("A", "B", "A"),
      ("Y", "B", "B"),
      ("Y", "X", "Y"),
      ("X", "Y", "X"),
      ("X", none, "X"),
      (none, "Y", "Y"),
    ]

    for (kept, duplicate, merged) in cases {
      (pat, twin) = (new_alumnus("Pat"), new_alumnus("Pat"))
      for (id, marked) in [(pat, "X"), (twin, "Y")] {
        _ = set_address(id, channel, marked)
        _ = log(ann, new_reservation(ann, id, fund, channel), :bad_address)
      }

      _ = (set_address(pat, channel, kept), set_address(twin, channel, duplicate))
      expect merge_records(pat, twin).json_at("alumnus.addresses").contains(json.quote(merged))
    }
  })
}

test "a merged record's id goes on naming the person, through any number of merges" {
  with_server(() => {
    ids = ["Pat", "Patty", "Patricia"].map(name => new_alumnus(name))
    _ = merge_records(ids[1], ids[2])
    _ = merge_records(ids[0], ids[1])
    expect ids_in(admin().get("/alumni")) == [ids[0]]

    _ = set_consent(add_volunteer("Ann"), ids[2], :call, false)
    for id in ids {
      seen = admin().get("/alumni/{id}")
      expect seen.int_at("id") == ids[0] and seen.json_at("consent.call") == "false"
      expect documented_status(merge_as(id, ids[0], none, "Nobody")) == "409 same_person"
    }
  })
}

test "strangers are merged only if staff name both, exactly" {
  with_server(() => {
    (ann, dee, fund) = (add_volunteer("Ann"), add_volunteer("Dee", 2005), new_campaign("Fund"))
    (pat, sam) = (new_alumnus("Pat Lee"), new_alumnus("Sam Roy", 2005))
    _ = log(dee, new_reservation(dee, sam, fund))
    _ = (reserve_for(ann, pat, fund), reserve_for(dee, sam, fund))
    paths = [
      "/alumni",
      "/alumni/{pat}/consent-history",
      "/alumni/{sam}/consent-history",
      "/contacts",
      "/reservations",
    ].list()
    was = paths.map(path => admin().get(path).body)

    expect documented_status(admin().post("/alumni/{pat}/merge", `{"duplicate_id":2}`))
      == "409 not_confirmed"
    expect documented_status(merge_as(pat, sam, none, "Sam Roy")) == "409 not_confirmed"
    expect documented_status(merge_as(pat, sam, "Sam Roy", "Pat Lee")) == "409 not_confirmed"
    expect documented_status(merge_as(pat, sam, "Pat Lee", "sam roy")) == "409 not_confirmed"
    expect paths.map(path => admin().get(path).body) == was

    expect documented_status(merge_as(pat, sam, "Pat Lee", "Sam Roy")) == "200"
    expect documented_status(merge_as(pat, sam, "Pat Lee", "Sam Roy")) == "409 same_person"
  })
}

test "namesakes need naming only if their classes differ, but a name that's sent has to be right" {
  with_server(() => {
    (pat, twin, younger) =
      (new_alumnus("Pat Lee"), new_alumnus("Pat Lee"), new_alumnus("Pat Lee", 1991))
    expect documented_status(merge_as(pat, twin, none, "Pat Leigh")) == "409 not_confirmed"
    expect documented_status(admin().post("/alumni/{pat}/merge", `{"duplicate_id":2}`)) == "200"
    expect documented_status(merge_as(pat, younger, none, none)) == "409 not_confirmed"
    expect documented_status(merge_as(pat, younger, "Pat Lee", "Pat Lee")) == "200"
    expect documented_status(merge_as(pat, 99, "Nobody", "")) == "404"
  })
}

test "a merge goes ahead exactly when each name that's sent or needed is the present one" {
  (name, year) = (each("Pat Lee", "pat lee", "Sam Roy"), each(1990, 1991))
  with_server(() => {
    // Both ids are of records that were merged before, so they name people who had other names.
    (pat, other) = (new_alumnus("Pat Lee"), new_alumnus(name, year))
    (kept, duplicate) = (new_alumnus("Former", 1980), new_alumnus("Former", 1980))
    expect documented_status(merge_as(pat, kept, "Pat Lee", "Former")) == "200"
    expect documented_status(merge_as(other, duplicate, name, "Former")) == "200"

    needs_both = name != "Pat Lee" or year != 1990
    choices: List<Text?> = [none, "Pat Lee", "pat lee", "Sam Roy", "Pat Lee ", "Former", "", "\0"]
    var accepted = List<(Text?, Text?)>()
    for first in choices {
      for second in choices {
        is_wrong =
          (first is not none and first != "Pat Lee") or (second is not none and second != name)
        if is_wrong or (needs_both and (first is none or second is none)) {
          expect documented_status(merge_as(kept, duplicate, first, second)) == "409 not_confirmed"
        } else {
          accepted.push((first, second))
        }
      }
    }

    expect ids_in(admin().get("/alumni")) == [pat, other]
    for (first, second) in accepted {
      expect documented_status(merge_as(kept, new_alumnus(name, year), first, second)) == "200"
    }
  })
}

test "only staff merge, and only records that exist" {
  with_server(() => {
    (pat, _) = (new_alumnus("Pat"), new_alumnus("Patty"))
    (ann, was) = (add_volunteer("Ann"), admin().get("/alumni").body)
    for names in ["", `,"kept_name":"Pat","duplicate_name":"Patty"`] {
      refused = ann.post("/alumni/{pat}/merge", "\{\"duplicate_id\":2{names}}")
      expect refused.status() == 403 and not refused.contains("street")
    }

    expect admin().get("/alumni").body == was
    expect documented_status(merge_as(pat, 99, none, none)) == "404"
    expect documented_status(merge_as(99, pat, none, none)) == "404"
  })
}

test "a merge that races with reservations and a no still keeps the cap and the no" {
  with_server(() => {
    change_cap(1)
    (ann, fund, gala) = (add_volunteer("Ann"), new_campaign("Fund"), new_campaign("Gala"))
    (pat, patty) = (new_alumnus("Pat"), new_alumnus("Patty"))
    _ = simulate(
      only: [],
      () => tasks.all(
        () => expect documented_status(merge_as(pat, patty, "Pat", "Patty")) == "200",
        () => expect documented_status(set_consent(ann, patty, :email, false)) == "200",
        () => tasks.all(() => reserve_for(ann, pat, fund), () => reserve_for(ann, patty, gala)),
      ),
    )

    expect admin().get("/reservations?status=open").int_at("items.size") == 1
    expect admin().get("/reservations?status=open&alumnus_id={pat}").int_at("items.size") == 1
    expect admin().get("/alumni/{pat}").json_at("consent.email") == "false"
  })
}

test "opposite merges at once leave one person" {
  with_server(() => {
    names = ["Pat", "Patty"]
    ids = names.map(name => new_alumnus(name))
    replies = simulate(only: [], () => {
      tasks.map_index(2, i => merge_as(ids[i], ids[1 - i], names[i], names[1 - i]))
    })

    expect replies.map(documented_status).sorted() == ["200", "409 same_person"]
    expect ids_in(admin().get("/alumni")).size == 1
  })
}

test "whatever fails, a merge happens whole or not at all" {
  set_time_limit(5m)
  with_server(() => {
    pat = new_alumnus("Pat", consent: Consent { ..allows_all, call: false })
    patty = new_alumnus("Patty")
    _ = reserve_for(add_volunteer("Ann"), patty, new_campaign("Fund"))
    _ = simulate(() => merge_as(pat, patty, "Pat", "Patty"))

    is_merged = not test_db.rows("select 1 from alumnus where merged_into is not null").is_empty()
    expect test_db.rows("select alumnus_id || ' ' || status from reservation")[0][0]
      == if is_merged { "{pat} cancelled" } else { "{patty} open" }
  })
}

test "after a merge, a reservation shows the kept address, but marks the one from its grant" {
  with_server(() => {
    (ann, fund) = (add_volunteer("Ann"), new_campaign("Fund"))
    (pat, patty) = (new_alumnus("Pat Lee"), new_alumnus("Patty Roy"))
    _ = (set_address(pat, :call, "555-0100"), set_address(patty, :call, "555-0199"))
    granted = reserve_for(ann, patty, fund)
    expect granted.text_at("address") == "555-0199"

    staff = admin().with_header("idempotency-key", "k")
    body = `{"duplicate_id":2,"kept_name":"Pat Lee","duplicate_name":"Patty Roy"}`
    (first, retry) =
      (staff.post("/alumni/{pat}/merge", body), staff.post("/alumni/{pat}/merge", body))
    expect first.status() == 200 and retry.status() == 200 and retry.body == first.body
    expect ids_in(admin().get("/alumni?name=Roy")).is_empty()

    id = granted.int_at("id")
    shown = ann.get("/reservations/{id}")
    expect ["status", "name", "address"].map(field => shown.text_at(field))
      == ["open", "Pat Lee", "555-0100"]

    expect log(ann, id, :bad_address).status() == 201
    again = reserve_for(ann, pat, fund)
    expect again.text_at("address") == "555-0100"
    expect set_address(pat, :call, "555-0199").json_at("cancelled_reservations")
      == "[{again.int_at("id")}]"
  })
}
