import server/scenarios { anonymous }
import ./scenes { admin, with_server, with_token }

with scenarios

test "only a signed-in caller adds an account" {
  with_server(() => {
    body = `{"name":"Ann","role":"volunteer","class_year":1990}`
    expect anonymous().post("/accounts", body).status() == 401
    expect with_token("stranger", "a guess").post("/accounts", body).status() == 401
    expect admin().post("/accounts", body).body
      == `{"id":2,"name":"Ann","role":"volunteer","class_year":1990}`
  })
}

test "a volunteer has a class, and staff have none" {
  with_server(() => {
    expect admin().post("/accounts", `{"name":"Sam","role":"staff"}`).status() == 201
    for body in [
      `{"name":"Ann","role":"volunteer"}`,
      `{"name":"Ann","role":"volunteer","class_year":90}`,
      `{"name":"Sam","role":"staff","class_year":1990}`,
      `{"name":" ","role":"staff"}`,
    ] {
      expect admin().post("/accounts", body).status() == 400
    }
  })
}
