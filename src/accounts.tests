import tasks
import server/scenarios { TestClient, anonymous, fill_in_path, move_clock, served_routes, wait }
import server/test_db
import ./database
import ./main
import ./scenes {
  add_staff, add_volunteer, admin, change_quota, documented_status, ids_in, issue_token, log,
  move_volunteer, new_account, new_alumnus, new_campaign, new_reservation, release, reserve_apart,
  reserve_for, set_consent, status_of, with_server, with_token,
}

with scenarios

test "only a signed-in caller adds an account" {
  with_server(() => {
    body = `{"name":"Ann","role":"volunteer","class_year":1990}`
    expect anonymous().post("/accounts", body).status() == 401
    expect with_token("stranger", "a guess").post("/accounts", body).status() == 401
    expect admin().post("/accounts", body).body
      == `{"id":2,"name":"Ann","role":"volunteer","class_year":1990}`
  })
}

test "a volunteer has a class, and staff have none" {
  with_server(() => {
    expect admin().post("/accounts", `{"name":"Sam","role":"staff"}`).status() == 201
    for body in [
      `{"name":"Ann","role":"volunteer"}`,
      `{"name":"Ann","role":"volunteer","class_year":90}`,
      `{"name":"Sam","role":"staff","class_year":1990}`,
      `{"name":" ","role":"staff"}`,
    ] {
      expect admin().post("/accounts", body).status() == 400
    }
  })
}

test "only staff manage accounts" {
  with_server(() => {
    ann = add_volunteer("Ann")
    expect ann.get("/accounts").status() == 403
    expect ann.post("/accounts", `{"name":"Ann","role":"staff"}`).status() == 403
    expect ann.post("/accounts/1/token", "").status() == 403
    expect ann.delete("/accounts/1/token").status() == 403
    expect admin().get("/accounts").text_at("items.1.name") == "Ann"
  })
}

test "a token works until it's replaced or revoked" {
  with_server(() => {
    id = new_account("Sam")
    first = issue_token(admin(), id, "first")
    expect first.get("/accounts").status() == 200

    second = issue_token(admin(), id, "second")
    expect first.get("/accounts").status() == 401 and second.get("/accounts").status() == 200

    expect admin().delete("/accounts/{id}/token").status() == 204
    expect second.get("/accounts").status() == 401
    expect admin().post("/accounts/99/token", "").status() == 404
  })
}

test "revoked staff can't get a new token by finishing a request that they had begun" {
  with_server(() => {
    id = new_account("Sam")
    (sam, path) = (issue_token(admin(), id, "Sam"), "/accounts/{id}/token")
    (reply, _) = tasks.all(
      () => sam.with_slow_body(1s).post(path, "\{}"),
      () => {
        wait(200ms)
        expect admin().delete(path).status() == 204
      },
    )

    expect reply.status() == 401
  })
}

// This finds each route by itself, including any that's added later. A caller is admitted before
// any input is read, so the requests needn't be ones that would work.
test "no route takes a token that ended while its request was arriving" {
  set_time_limit(5m)
  (name, class_year) = each<(Text, Int?)>(("Sam", none), ("Ann", 1990))
  (ending, ended) = each(("DELETE", 204), ("POST", 201))
  with_server(() => {
    account = new_account(name, class_year)
    routes = served_routes().filter(route => route.1 != "/healthz")
    expect routes.has(("PUT", "/cap"))

    var let_in = List<Text>()
    for (method, pattern) in routes {
      path = fill_in_path(pattern, ["99"])[0]
      client = issue_token(admin(), account, "leaver")
      with_good_token = client.with_slow_body(1s).call(method, path, `{}`).status()
      expect with_good_token != 401

      (reply, _) = tasks.all(
        () => client.with_slow_body(1s).call(method, path, `{}`),
        () => {
          wait(200ms)
          expect admin().call(ending, "/accounts/{account}/token", "").status() == ended
        },
      )

      is_for_another_role = with_good_token == 403 and reply.status() == 403
      if reply.status() != 401 and not is_for_another_role { let_in.push("{method} {pattern}") }
    }

    expect let_in == []
  })
}

test "a route can't revoke or replace ADMIN_TOKEN, and says so" {
  with_server(() => {
    expect documented_status(admin().delete("/accounts/1/token")) == "409 token_is_a_setting"
    expect documented_status(admin().post("/accounts/1/token", "")) == "409 token_is_a_setting"
  })
}

test "once a change of any account's token succeeds, none of its earlier tokens works" {
  (id, methods) = (each(1..=3), [each("POST", "DELETE"), each("POST", "DELETE")])
  with_server(() => {
    ann = add_volunteer("Ann")
    sam = add_staff("Sam")

    var good: List<(Int, TestClient)> = [(1, admin()), (2, ann), (3, sam)]
    var ended = List<TestClient>()
    for method in methods {
      reply = admin().call(method, "/accounts/{id}/token", "")
      if reply.status() < 300 {
        ended.append(good.filter(held => held.0 == id).map(held => held.1))
        good.retain(held => held.0 != id)
        if method == "POST" { good.push((id, with_token("new", reply.text_at("token")))) }
      }

      for (_, client) in good { expect client.get("/cap").status() == 200 }
      for client in ended { expect client.get("/cap").status() == 401 }
    }
  })
}

test "staff see who issued each token, which outlasts its issuer's" {
  with_server(() => {
    sam = add_staff("Sam")
    ann = issue_token(sam, new_account("Ann", 1990), "Ann")
    expect admin().delete("/accounts/2/token").status() == 204

    page = admin().get("/accounts")
    expect page.json_at("items.0") == `{"id":1,"name":"admin","role":"staff","has_token":true}`
    expect page.json_at("items.1") == `{"id":2,"name":"Sam","role":"staff","has_token":false}`
    expect page.json_at("items.2.has_token") == "true" and page.int_at("items.2.class_year") == 1990
    expect page.int_at("items.2.token_issued_by") == 2 and ann.get("/cap").status() == 200

    _ = admin().post("/accounts/3/token", "")
    expect admin().get("/accounts").int_at("items.2.token_issued_by") == 1
  })
}

// Returns the account's entry in the list.
fn as_listed(id: Int) -> Text { admin().get("/accounts").json_at("items.{id - 1}") }

test "staff rename any account, including the admin's and their own, and nothing else changes" {
  with_server(() => {
    ann = add_volunteer("Ann")
    sam = add_staff("Sam")
    for (id, name) in [(1, "admin"), (2, "Ann"), (3, "Sam")] {
      expected = admin().get("/accounts").body.replace(name, "Kim")
      reply = sam.patch("/accounts/{id}", `{"name":"Kim"}`)
      expect reply.status() == 200 and reply.json_at("account") == as_listed(id)
      expect admin().get("/accounts").body == expected
    }

    for client in [ann, sam] { expect client.get("/cap").status() == 200 }
  })
}

test "a correction that's refused changes nothing" {
  with_server(() => {
    ann = add_volunteer("Ann")
    held = reserve_apart(ann, new_alumnus("Pat"))
    before = admin().get("/accounts").body
    bodies: List<Text> = [
      `{"name":" "}`,
      `{"name":null}`,
      json.object().put("name", "a".repeat(201)).finish(),
      `{"class_year":999}`,
      `{"class_year":10000}`,
      `{"class_year":null}`,
      `{"name":"Kim","class_year":999}`,
      `{"name":"","class_year":1991}`,
      `{"role":"staff"}`,
      `{"name":"Kim","role":"volunteer"}`,
      `{"name":"Kim","role":null}`,
      `{"token_issued_by":2}`,
    ]

    for body in bodies { expect admin().patch("/accounts/2", body).status() == 400 }
    expect admin().patch("/accounts/1", `{"name":"Kim","class_year":1990}`).status() == 400
    expect admin().patch("/accounts/999", `{"name":"Kim"}`).status() == 404
    expect ann.patch("/accounts/2", `{"name":"Kim"}`).status() == 403
    expect anonymous().patch("/accounts/2", `{"name":"Kim"}`).status() == 401
    expect admin().get("/accounts").body == before and status_of(held) == "open"
  })
}

const ann_id = 2
const fund = 1
const of_1990: List<Int> = [1, 2]
const of_1991: List<Int> = [3, 4]

// The scene is given Ann, who is a volunteer of 1990.
fn with_two_classes(scene: fn(TestClient)) {
  with_server(() => {
    _ = new_campaign("Fund")
    for year in [1990, 1990, 1991, 1991] { _ = new_alumnus("Pat", year) }
    scene(add_volunteer("Ann"))
  })
}

test "a volunteer whose class is corrected works in the new one, with the same token" {
  with_two_classes(ann => {
    reply = move_volunteer(ann_id, 1991)
    expect reply.status() == 200 and reply.json_at("account") == as_listed(ann_id)
    expect as_listed(ann_id)
      == `{"id":2,"name":"Ann","role":"volunteer","class_year":1991,"has_token":true,"token_issued_by":1}`

    expect ids_in(ann.get("/alumni")) == of_1991
    expect documented_status(reserve_for(ann, of_1991[0], fund)) == "201"
    expect documented_status(reserve_for(ann, of_1990[0], fund)) == "404"
  })
}

test "a correction that leaves the class as it is cancels nothing" {
  with_two_classes(ann => {
    held = new_reservation(ann, of_1990[0], fund)
    renamed = as_listed(ann_id).replace("Ann", "Anne")
    for body in [`{"name":"Anne"}`, `{}`, `{"class_year":1990}`] {
      reply = admin().patch("/accounts/{ann_id}", body)
      expect reply.status() == 200 and reply.json_at("cancelled_reservations") == "[]"
      expect as_listed(ann_id) == renamed
    }

    logged = log(ann, held)
    expect logged.status() == 201 and logged.json_at("is_late") == "false"
    expect admin().patch("/accounts/1", `{"class_year":null}`).status() == 200
  })
}

test "a change of class keeps a volunteer's contacts, choices and use of the quota" {
  with_two_classes(ann => {
    change_quota(2)
    for person in of_1990 { _ = log(ann, new_reservation(ann, person, fund), :reached) }

    expect set_consent(ann, of_1990[0], :email, false).status() == 200
    paths = ["/contacts?volunteer_id={ann_id}", "/alumni/{of_1990[0]}/consent-history"]
    histories = paths.map(path => admin().get(path).body)

    expect move_volunteer(ann_id, 1991).status() == 200
    expect paths.map(path => admin().get(path).body) == histories
    expect admin().get(paths[0]).int_at("items.size") == 2
    expect admin().get("/campaigns/{fund}/progress?class_year=1990").int_at("reached") == 2

    expect documented_status(reserve_for(ann, of_1991[0], fund)) == "409 quota_reached"
    move_clock(24h)
    expect documented_status(reserve_for(ann, of_1991[0], fund)) == "201"
  })
}

test "a volunteer's class can be corrected with no token, and the revoked one stays refused" {
  with_two_classes(ann => {
    expect admin().delete("/accounts/{ann_id}/token").status() == 204
    reply = move_volunteer(ann_id, 1991)
    expect reply.status() == 200 and reply.json_at("account.has_token") == "false"
    expect ann.get("/alumni").status() == 401

    again = issue_token(admin(), ann_id, "Ann again")
    expect documented_status(reserve_for(again, of_1991[0], fund)) == "201"
  })
}

test "a change of class cancels just that volunteer's open reservations, for good" {
  has_token = each(true, false)
  with_two_classes(ann => {
    (bo, pat, lee) = (add_volunteer("Bo"), of_1990[0], of_1990[1])
    expired = reserve_apart(ann, new_alumnus("Kim"))
    move_clock(72h)
    (used, released) = (reserve_apart(ann, pat), reserve_apart(ann, pat))
    _ = log(ann, used)
    release(ann, released)
    open = of_1990.map(person => new_reservation(ann, person, fund))
    bos = reserve_apart(bo, lee)
    if not has_token { _ = admin().delete("/accounts/{ann_id}/token") }

    expect move_volunteer(ann_id, 1991).json_at("cancelled_reservations") == json.encode(open)
    expect documented_status(reserve_for(bo, pat, fund)) == "201"

    expect move_volunteer(ann_id, 1990).json_at("cancelled_reservations") == "[]"
    for id in open { expect status_of(id) == "cancelled other_class" }
    expect [expired, used, released, bos].map(status_of) == ["expired", "used", "released", "open"]
  })
}

test "a volunteer who has changed class can log a call that they had made, but not see to whom" {
  with_two_classes(ann => {
    (bo, pat) = (add_volunteer("Bo"), of_1990[0])
    retrying = ann.with_header("idempotency-key", "k")
    id = new_reservation(retrying, pat, fund)
    _ = move_volunteer(ann_id, 1991)
    for reply in [ann.get("/reservations/{id}"), reserve_for(retrying, pat, fund)] {
      expect reply.text_at("status") == "cancelled"
      expect not reply.contains("alumnus_id") and not reply.contains("Pat")
    }

    bos = new_reservation(bo, pat, fund)
    expect documented_status(log(ann, id)) == "409 reservation_ended"
    late = log(ann, id, :reached, allow_late: true)
    expect late.json_at("is_late") == "true" and not late.contains("alumnus_id")
    expect status_of(bos) == "cancelled already_reached"
    expect ann.get("/alumni/{pat}/contacts").status() == 404
    expect set_consent(ann, pat, :call, false).status() == 404
  })
}

test "a retry of a contact or a no gets its first reply, even after a change of class" {
  with_two_classes(ann => {
    (logging, refusing) =
      (ann.with_header("idempotency-key", "a"), ann.with_header("idempotency-key", "b"))
    pat = of_1990[0]
    id = new_reservation(ann, pat, fund)
    (logged, refused) = (log(logging, id), set_consent(refusing, pat, :call, false))
    expect logged.status() == 201 and refused.status() == 200

    _ = (move_volunteer(ann_id, 1991), set_consent(admin(), pat, :email, false))
    expect log(logging, id).body == logged.body
    expect set_consent(refusing, pat, :call, false).body == refused.body
  })
}

test "a volunteer who is at work while their class changes is left holding nobody in the old one" {
  with_two_classes(ann => {
    held = new_reservation(ann, of_1990[0], fund)
    replies = simulate(only: [], () => {
      tasks.map_index(3, i => match i {
        0 => move_volunteer(ann_id, 1991)
        1 => reserve_for(ann, of_1990[1], fund)
        else => log(ann, held)
      })
    })

    expect documented_status(replies[0]) == "200" and documented_status(replies[1]) is "201" | "404"
    expect documented_status(replies[2])
      == if status_of(held) == "used" { "201" } else { "409 reservation_ended" }
    expect ids_in(admin().get("/reservations?status=open")) == []
    expect replies[0].json_at("cancelled_reservations")
      == json.encode(ids_in(admin().get("/reservations?status=cancelled")))
  })
}

test "a retry gets a new token, and staff can be their own token's issuer" {
  with_server(() => {
    id = new_account("Sam")
    retrying = admin().with_header("idempotency-key", "k")
    (first, second) = (issue_token(retrying, id, "first"), issue_token(retrying, id, "second"))
    expect first.get("/accounts").status() == 401 and second.get("/accounts").status() == 200

    expect second.post("/accounts/{id}/token", "").status() == 201
    expect second.get("/accounts").status() == 401
    expect admin().get("/accounts").int_at("items.1.token_issued_by") == id
  })
}

test "the server won't start without an ADMIN_TOKEN of 16 bytes, and says so" {
  setting = each("", "ADMIN_TOKEN={"x".repeat(15)}")
  test_db.run(main.main, database.Migrations.steps, autostart: false, () => {
    ended = scenarios.run_command(setting)
    expect ended.exit_code == 2 and ended.stderr.contains("ADMIN_TOKEN")
  })
}
