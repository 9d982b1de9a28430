import server/scenarios { anonymous }
import ./scenes {
  add_volunteer, admin, ids_in, log, new_alumnus, new_campaign, reserve_for, with_server,
}

with scenarios

test "a filter that a route doesn't have, or an empty one, is refused by name" {
  with_server(() => {
    (ann, fund) = (add_volunteer("Ann"), new_campaign("Fund"))
    for name in ["Pat Lee", "Sam Roy"] {
      _ = log(ann, reserve_for(ann, new_alumnus(name), fund).int_at("id"))
    }

    for (path, parameter) in [
      ("/reservations?volunteer_id=2", "volunteer_id"),
      ("/contacts?alumnus_id=1", "alumnus_id"),
      ("/contacts?volunteer_id=", "volunteer_id"),
      ("/accounts?role=staff", "role"),
      ("/campaigns/1/progress?class=1990", "class"),
      ("/campaigns/1/reachable?class_year=1990&chanel=call", "chanel"),
      ("/cap?x=1", "x"),
    ] {
      reply = admin().get(path)
      expect reply.status() == 400 and reply.text_at("field") == parameter
      expect reply.text_at("error").starts_with("{parameter}: ")
      expect anonymous().get(path).status() == 401
    }

    path = "/contacts?volunteer_id=2&limit=1"
    first = admin().get(path)
    expect ids_in(first) == [1]
      and ids_in(admin().get("{path}&after={first.text_at("next")}")) == [2]
    expect ["/alumni?name=", "/alumni?after="].all(each => ids_in(admin().get(each)) == [1, 2])
    expect [admin(), anonymous()].all(client => client.get("/healthz?x=1").status() == 200)
  })
}
