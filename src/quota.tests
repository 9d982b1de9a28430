import server/scenarios { anonymous }
import ./scenes { add_volunteer, admin, change_quota, with_server }

with scenarios

test "the quota starts at 50, and only staff set it, within its range" {
  with_server(() => {
    ann = add_volunteer("Ann")
    expect anonymous().get("/quota").status() == 401
    expect ann.put("/quota", `{"max_reservations":99}`).status() == 403
    for body in [`{"max_reservations":0}`, `{"max_reservations":100001}`, `{}`] {
      expect admin().put("/quota", body).status() == 400
    }

    expect ann.get("/quota").body == `{"max_reservations":50}`
    for limit in [1, 100_000] {
      change_quota(limit)
      expect ann.get("/quota").int_at("max_reservations") == limit
    }
  })
}
