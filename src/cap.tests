import server/scenarios
import ./scenes { add_volunteer, admin, change_cap, with_server }

with scenarios

test "only staff set the cap, within its range" {
  with_server(() => {
    ann = add_volunteer("Ann")
    expect ann.get("/cap").body == `{"max_contacts":2,"period_days":30}`
    expect ann.put("/cap", `{"max_contacts":9,"period_days":1}`).status() == 403
    expect admin().put("/cap", `{"max_contacts":-1,"period_days":1}`).status() == 400
    expect admin().put("/cap", `{"max_contacts":1,"period_days":0}`).status() == 400

    change_cap(1, days: 7)
    expect ann.get("/cap").body == `{"max_contacts":1,"period_days":7}`
  })
}
