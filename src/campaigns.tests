import server/scenarios
import ./scenes { add_volunteer, admin, ids_in, new_campaign, with_server }

with scenarios

test "staff open and close campaigns, and volunteers see them" {
  with_server(() => {
    (ann, id) = (add_volunteer("Ann"), new_campaign("Reunion", [:call]))
    expect ann.post("/campaigns", `{"name":"Mine","channels":["call"]}`).status() == 403
    expect ann.post("/campaigns/{id}/close", "").status() == 403
    expect ids_in(ann.get("/campaigns")) == [id]
    expect ann.get("/campaigns").json_at("items.0")
      == `{"id":1,"name":"Reunion","channels":["call"],"is_open":true}`

    expect admin().post("/campaigns/{id}/close", "").status() == 200
    expect ann.get("/campaigns").json_at("items.0.is_open") == "false"
    expect admin().post("/campaigns/99/close", "").status() == 404
  })
}

test "a campaign needs a known channel" {
  with_server(() => {
    expect admin().post("/campaigns", `{"name":"Fund","channels":[]}`).status() == 400
    expect admin().post("/campaigns", `{"name":"Fund","channels":["fax"]}`).status() == 400
  })
}
