import server/scenarios
import ./consent { Channel }
import ./scenes {
  add_volunteer, admin, documented_status, ids_in, new_alumnus, new_campaign, new_reservation,
  reserve_for, set_address, status_of, with_server,
}

with scenarios

test "staff see a record's addresses, and a classmate doesn't" {
  with_server(() => {
    id = new_alumnus("Pat")
    seen = add_volunteer("Ann").get("/alumni/{id}")
    expect seen.text_at("name") == "Pat" and not seen.contains("addresses")
    expect seen.json_at("consent") == `{"call":true,"email":true,"letter":true}`
    expect admin().get("/alumni/{id}").text_at("addresses.phone") == "Pat's phone"
  })
}

test "a volunteer finds only their own class" {
  with_server(() => {
    (pat, lee) = (new_alumnus("Pat"), new_alumnus("Lee", class_year: 1991))
    ann = add_volunteer("Ann")
    expect ids_in(ann.get("/alumni")) == [pat]
    expect ids_in(ann.get("/alumni?class_year=1991")).is_empty()
    expect ann.get("/alumni/{lee}").status() == 404
    expect ids_in(admin().get("/alumni")) == [pat, lee]
    expect ids_in(admin().get("/alumni?class_year=1991")) == [lee]
    expect ids_in(admin().get("/alumni?name=pA")) == [pat]
    expect ids_in(admin().get("/alumni?name=%25")).is_empty()
  })
}

test "a new record needs a choice for every channel, and comes from staff" {
  with_server(() => {
    partial = `{"name":"Pat","class_year":1990,"consent":{"call":true,"email":true}}`
    expect admin().post("/alumni", partial).status() == 400

    whole = partial.replace("true}", `true,"letter":false}`)
    expect add_volunteer("Ann").post("/alumni", whole).status() == 403
    expect admin().post("/alumni", whole).status() == 201
  })
}

test "staff correct a record's details, but not its consent" {
  with_server(() => {
    path = "/alumni/{new_alumnus("Pat")}"
    expect add_volunteer("Ann").patch(path, `{"name":"Patty"}`).status() == 403
    expect admin().patch(path, `{"consent":{"call":false}}`).status() == 400

    reply = admin().patch(path, `{"name":"Patty","addresses":{"phone":"555","email":null}}`)
    expect reply.text_at("alumnus.name") == "Patty"
    expect reply.json_at("alumnus.addresses") == `{"phone":"555","postal":"Pat's street"}`
  })
}

test "moving someone to another class cancels their old classmates' reservations" {
  with_server(() => {
    pat = new_alumnus("Pat")
    ann = add_volunteer("Ann")
    id = new_reservation(ann, pat, new_campaign("Fund"))
    expect ann.get("/reservations/{id}").int_at("alumnus_id") == pat

    reply = admin().patch("/alumni/{pat}", `{"class_year":1991}`)
    expect reply.json_at("cancelled_reservations") == "[{id}]"
    expect status_of(id) == "cancelled other_class"
    expect ann.get("/reservations/{id}").text_at("cancel_reason") == "other_class"
    expect not ann.get("/reservations/{id}").contains("alumnus_id")
  })
}

test "removing an address cancels its channel's reservations, and no more are granted" {
  channel = each(Channel.all)
  with_server(() => {
    (ann, pat) = (add_volunteer("Ann"), new_alumnus("Pat"))
    (fund, gala) = (new_campaign("Fund", [channel]), new_campaign("Gala"))
    id = new_reservation(ann, pat, fund, channel)
    other = new_reservation(ann, pat, gala, if channel is :call { :email } else { :call })

    expect set_address(pat, channel, none).json_at("cancelled_reservations") == "[{id}]"
    expect status_of(id) == "cancelled no_address" and status_of(other) == "open"
    expect documented_status(reserve_for(ann, pat, fund, channel)) == "409 no_address"
    expect ids_in(ann.get("/campaigns/{fund}/reachable?class_year=1990")).is_empty()
  })
}
