import server/scenarios { anonymous, served_routes }
import ./scenes {
  add_volunteer, admin, ids_in, log, new_alumnus, new_campaign, new_reservation, reserve_for,
  with_server, with_token,
}

with scenarios

test "a filter that a route doesn't have, or an empty one, is refused by name" {
  with_server(() => {
    (ann, fund) = (add_volunteer("Ann"), new_campaign("Fund"))
    for name in ["Pat Lee", "Sam Roy"] {
      _ = log(ann, new_reservation(ann, new_alumnus(name), fund))
    }

    for (path, parameter) in [
      ("/reservations?volunteer_id=2", "volunteer_id"),
      ("/contacts?alumnus_id=1", "alumnus_id"),
      ("/contacts?volunteer_id=", "volunteer_id"),
      ("/accounts?role=staff", "role"),
      ("/campaigns/1/progress?class=1990", "class"),
      ("/campaigns/1/reachable?class_year=1990&chanel=call", "chanel"),
      ("/cap?x=1", "x"),
    ] {
      reply = admin().get(path)
      expect reply.status() == 400 and reply.text_at("field") == parameter
      expect reply.text_at("error").starts_with("{parameter}: ")
      expect anonymous().get(path).status() == 401
    }

    path = "/contacts?volunteer_id=2&limit=1"
    first = admin().get(path)
    expect ids_in(first) == [1]
      and ids_in(admin().get("{path}&after={first.text_at("next")}")) == [2]
    expect ["/alumni?name=", "/alumni?after="].all(each => ids_in(admin().get(each)) == [1, 2])
    expect [admin(), anonymous()].all(client => client.get("/healthz?x=1").status() == 200)
  })
}

// From README.md. A route that isn't here has none.
table parameters_of(route: Str) -> Str {
  "/accounts" or "/campaigns" => "after limit"
  "/alumni"                   => "after limit class_year name"
  "/alumni/:id/consent-history" or "/alumni/:id/contacts" => "after limit"
  "/campaigns/:id/progress"   => "class_year"
  "/campaigns/:id/reachable"  => "after limit class_year channel"
  "/contacts"                 => "after limit volunteer_id campaign_id is_late outcome"
  "/reservations"             => "after limit alumnus_id campaign_id status"
  else                        => ""
}

// Each has a value that would be good wherever the parameter exists.
const tried: List<(Text, Text)> = [
  ("after", ""),
  ("limit", "1"),
  ("class_year", "1990"),
  ("name", "Pat"),
  ("channel", "call"),
  ("volunteer_id", "2"),
  ("campaign_id", "1"),
  ("alumnus_id", "1"),
  ("is_late", "true"),
  ("outcome", "reached"),
  ("status", "open"),
  ("id", "1"),
  ("Name", "Pat"),
  ("status[]", "open"),
]

// This finds each route by itself, including any that's added later.
test "every GET takes just its own parameters, and ignores none" {
  set_time_limit(2m)
  with_server(() => {
    _ = reserve_for(add_volunteer("Ann"), new_alumnus("Pat"), new_campaign("Fund"))
    for (method, route) in served_routes() {
      if method != "GET" or route == "/healthz" { continue }
      for (name, value) in tried {
        needs_class = route.ends_with("reachable") and name != "class_year"
        path = route.replace(":id", "1") + if needs_class { "?class_year=1990&" } else { "?" }
        is_its_own = parameters_of(route).words().has(name)
        may_be_empty = is_its_own and name is "name" | "after"

        // No parameter can be a space, so one that takes it isn't being read.
        sent = [("={value}", is_its_own), ("=", may_be_empty), ("", may_be_empty), ("=+", false)]
        for (rest, is_taken) in sent {
          reply = admin().get("{path}{name.percent_encode()}{rest}")
          expect (route, name, reply.status()) == (route, name, if is_taken { 200 } else { 400 })
          if not is_taken { expect reply.text_at("error").contains(name) }
        }
      }

      stranger = with_token("stranger", "a token that was never issued")
      expect stranger.get("{route.replace(":id", "1")}?x=").status() == 401
    }
  })
}

test "a bad query is refused after a 403, and before a 404" {
  with_server(() => {
    expect add_volunteer("Ann").get("/contacts?x=1").status() == 403
    expect admin().get("/alumni/999?x=1").status() == 400
    expect admin().get("/alumni/999").status() == 404
  })
}

test "a page needs a limit of 1 to 200, and a real place to start" {
  with_server(() => {
    _ = new_alumnus("Pat Lee")
    expect admin().get("/alumni?limit=200").status() == 200
    for query in ["limit=0", "limit=201", "limit=", "after=x"] {
      expect admin().get("/alumni?{query}").status() == 400
    }
  })
}
