// Helpers for the tests that run the real server beside an empty database, on a simulated network
// and clock.
import json
import sql
import server/db { Schema }
import server/scenarios { Reply, TestClient, as_user }
import server/test_db
import ./consent { Channel, Consent }
import ./database
import ./main
import ./rules { Outcome }

pub const readme: Str = embed "../README.md"

const admin_token: Str = "the admin's token for tests"

// The database has only `migrated` steps when it's given `inserts`, and the server runs the rest.
pub fn with_server(
  inserts: [Sql] = [],
  migrated: Size = database.Migrations.steps.size,
  scene: fn(),
) {
  test_db.run(
    main.main,
    database.Migrations.steps[..migrated],
    settings: ["ADMIN_TOKEN={admin_token}"],
    inserts: inserts,
    scene,
  )
}

pub fn with_token(name: Str, token: Str) -> TestClient {
  as_user(name).with_header("authorization", "Bearer {token}")
}

pub fn admin() -> TestClient { with_token("admin", admin_token) }

// Returns the id of an account that has no token yet. One with no class is staff.
pub fn new_account(name: Str, class_year: Int? = none) -> Int {
  body = json.object().put("name", name)
  account = if class_year is some(year) {
    body.put("role", "volunteer").put("class_year", year)
  } else {
    body.put("role", "staff")
  }

  admin().post("/accounts", account.finish()).int_at("id")
}

// Returns a client who has the account's new token, and goes by `name` in the test's report.
pub fn issue_token(issuer: TestClient, account: Int, name: Str) -> TestClient {
  with_token(name, issuer.post("/accounts/{account}/token", "").text_at("token"))
}

pub fn add_volunteer(name: Str, class_year: Int = 1990) -> TestClient {
  issue_token(admin(), new_account(name, class_year), name)
}

pub fn add_staff(name: Str) -> TestClient { issue_token(admin(), new_account(name), name) }

pub fn move_volunteer(account: Int, class_year: Int) -> Reply {
  admin().patch("/accounts/{account}", json.object().put("class_year", class_year).finish())
}

pub const allows_all = Consent { call: true, email: true, letter: true }

pub fn new_alumnus(name: Str, class_year: Int = 1990, consent: Consent = allows_all) -> Int {
  addresses = json.object()
    .put("phone", "{name}'s phone")
    .put("email", "{name}'s email")
    .put("postal", "{name}'s street")

  body = json.object().put("name", name).put("class_year", class_year).put("consent", consent)
  admin().post("/alumni", body.object("addresses", addresses).finish()).int_at("id")
}

pub fn new_campaign(name: Str, channels: [Channel] = [:call, :email, :letter]) -> Int {
  body = json.object().put("name", name).put("channels", channels).finish()
  admin().post("/campaigns", body).int_at("id")
}

pub fn end_campaign(client: TestClient, campaign: Int) -> Reply {
  client.post("/campaigns/{campaign}/close", "")
}

pub fn change_cap(max_contacts: Int, days: Int = 30) {
  body = json.object().put("max_contacts", max_contacts).put("period_days", days).finish()
  expect admin().put("/cap", body).status() == 200
}

pub fn change_quota(max_reservations: Int) {
  body = json.object().put("max_reservations", max_reservations).finish()
  reply = admin().put("/quota", body)
  expect reply.status() == 200 and reply.body == body
}

pub fn reserve_for(
  client: TestClient,
  alumnus: Int,
  campaign: Int,
  channel: Channel = :call,
) -> Reply {
  body = json.object().put("alumnus_id", alumnus).put("campaign_id", campaign)
  client.post("/reservations", body.put("channel", channel).finish())
}

// Returns the id of a reservation, which has to be granted.
pub fn new_reservation(
  client: TestClient,
  alumnus: Int,
  campaign: Int,
  channel: Channel = :call,
) -> Int {
  reserve_for(client, alumnus, campaign, channel).int_at("id")
}

// Returns the id of a reservation that's in a new campaign, so that it clashes with no other.
pub fn reserve_apart(client: TestClient, alumnus: Int, channel: Channel = :call) -> Int {
  new_reservation(client, alumnus, new_campaign("Drive"), channel)
}

pub fn release(client: TestClient, id: Int) {
  expect client.post("/reservations/{id}/release", "").status() == 204
}

pub fn log(
  client: TestClient,
  reservation: Int,
  outcome: Outcome? = none,
  wait_days: Int? = none,
  note: Str = "",
  allow_late: Bool = false,
) -> Reply {
  body = json.object().put("outcome", outcome).put("wait_days", wait_days).put("note", note)
  client.post("/reservations/{reservation}/contact", body.put("allow_late", allow_late).finish())
}

pub fn strike_out(client: TestClient, contact: Int, reason: Str = "False") -> Reply {
  client.post("/contacts/{contact}/strike", json.object().put("reason", reason).finish())
}

pub fn set_consent(client: TestClient, alumnus: Int, channel: Channel, is_allowed: Bool) -> Reply {
  body = json.object().put("is_allowed", is_allowed).finish()
  client.put("/alumni/{alumnus}/consent/{channel.name}", body)
}

pub fn opt_out_on(client: TestClient, reservation: Int, channel: Channel) -> Reply {
  body = json.object().put("channel", channel).finish()
  client.post("/reservations/{reservation}/opt-out", body)
}

// None removes the address.
pub fn set_address(alumnus: Int, channel: Channel, address: Text?) -> Reply {
  field = match channel {
    :call => "phone"
    :email => "email"
    :letter => "postal"
  }

  admin().patch("/alumni/{alumnus}", "\{\"addresses\":\{\"{field}\":{json.encode(address)}}}")
}

pub fn merge_as(kept: Int, duplicate: Int, kept_name: Text?, duplicate_name: Text?) -> Reply {
  body = json.object().put("duplicate_id", duplicate).put("kept_name", kept_name)
  admin().post("/alumni/{kept}/merge", body.put("duplicate_name", duplicate_name).finish())
}

// Looks up both names first, so use `merge_as` in a race.
pub fn merge_records(kept: Int, duplicate: Int) -> Reply {
  names = [kept, duplicate].map(id => admin().get("/alumni/{id}").text_at("name"))
  merge_as(kept, duplicate, names[0], names[1])
}

// Returns the reservation's status, along with any reason, as in "cancelled no_consent".
pub fn status_of(reservation: Int) -> Text {
  reply = admin().get("/reservations/{reservation}")
  status = reply.text_at("status")
  if status == "cancelled" { "cancelled {reply.text_at("cancel_reason")}" } else { status }
}

// Returns the reply's status, along with its code if it's a conflict, as in "409 no_consent".
// It fails the test if README.md doesn't document that code.
pub fn documented_status(reply: Reply) -> Text {
  if reply.status() != 409 { return "{reply.status()}" }
  code = reply.text_at("code")
  expect part_of(readme, from: "- A refusal is a 409", to: "\n- ").contains("`{code}`")
  "409 {code}"
}

// Returns the text between the first `from` and the next `to`.
pub fn part_of(page: Str, from: Str, to: Str) -> Text {
  rest = page.cut_text(from).1 else panic("the page has lost the words {from}")
  rest.cut_text(to).0
}

// Returns the ids on a page of a list.
pub fn ids_in(page: Reply) -> List<Int> {
  List.filled_by(page.int_at("items.size"), i => page.int_at("items.{i}.id"))
}

// The statement that grants a reservation to account 2, who has to be a volunteer of 1990.
pub fn reserving(alumnus: Int, campaign: Int = 1, channel: Channel = :call) -> Sql {
  """
    insert into reservation
      (alumnus_id, campaign_id, volunteer_id, class_year, channel, created_at, expires_at)
    values ({alumnus}, {campaign}, 2, 1990, {channel.name}, now(), now() + interval '72 hours')
    """
}

// The statement that adds the admin's choice to a history, and does nothing else.
pub fn recording(alumnus: Int, channel: Channel, is_allowed: Bool) -> Sql {
  """
    insert into consent_choice (alumnus_id, channel, is_allowed, recorded_by)
    values ({alumnus}, {channel.name}, {is_allowed}, 1)
    """
}

// Sends statements straight to the database, in one transaction, as a route with a bug might.
// Returns the name of the rule that refused them, or none if they were saved.
pub fn broken_rule(statements: [Sql]) -> Text? {
  with db.Pool = db.new_pool(), db.Db = test_db.of_scene() {
    db.transaction(tx => for each in statements { tx.execute(db.unchecked(each)) }) catch e {
      detail = e.detail().text()
      return detail.cut_text("broke the rule ").1 else panic("no rule refused it: {detail}")
    }
  }

  none
}
