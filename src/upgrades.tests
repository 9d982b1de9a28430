// Starts the server on a database that an older build has left, so that it runs the later steps.
import sql
import server/scenarios { TestClient, move_clock }
import ./scenes {
  admin, broken_rule, documented_status, log, merge_records, move_volunteer, new_alumnus, recording,
  reserve_for, reserving, set_consent, status_of, with_server, with_token,
}

with scenarios

// How many of the steps in database.stet each old database has run, and which was the last.
const only_accounts = 3          // create_account
const first_release = 15         // merged_records_are_empty
const before_outcomes = 40       // record_token_issuers
const before_class_changes = 51  // check_holders

// Gives every account the token that `with_old_token` sends.
const old_tokens: Sql =
  "update account set token_hash = sha256(convert_to('the old token of ' || name, 'UTF8'))"

fn with_old_token(name: Str) -> TestClient { with_token(name, "the old token of {name}") }

const old_staff: Sql = "insert into account (name, role) values ('Sam', 'staff')"

const pat = 1
const lee = 2
const fund = 1
const gala = 2

// Ann is a volunteer. Her classmate Pat has a phone, and Lee only an email address.
fn old_college() -> List<Sql> {
  [
    "insert into account (name, role, class_year) values ('Ann', 'volunteer', 1990)",
    "{old_tokens} where name = 'Ann'",
    """
      insert into alumnus (name, class_year, allows_call, allows_email, allows_letter, phone, email)
      values ('Pat', 1990, true, true, true, '555-0100', null),
        ('Lee', 1990, true, true, true, null, 'lee@x.test')
      """,
    """
      insert into campaign (name, channels)
      values ('Fund', array['call', 'email']), ('Gala', array['call', 'email'])
      """,
  ]
}

// Reservations 1 and 2, of Pat and Lee for Fund, have expired, though no write has said so.
const two_expired: Sql = """
  insert into reservation
    (alumnus_id, campaign_id, volunteer_id, class_year, channel, created_at, expires_at)
  select id, 1, 2, 1990, 'call', now() - interval '72 hours', now() from alumnus
  """

test "an upgrade ends a token that was stored for the admin, and no other" {
  with_server([old_staff, old_tokens], migrated: only_accounts, () => {
    expect with_old_token("admin").get("/cap").status() == 401
    expect with_old_token("Sam").get("/cap").status() == 200
  })
}

test "a token from before issuers were recorded shows none" {
  with_server([old_staff, old_tokens], migrated: only_accounts, () => {
    expect admin().get("/accounts").json_at("items.1")
      == `{"id":2,"name":"Sam","role":"staff","has_token":true}`
  })
}

test "a database from before consent was checked upgrades, even with a history out of order" {
  lost_race: List<Sql> = [
    "update alumnus set allows_call = false where id = {pat}",
    recording(pat, :call, false),
    recording(pat, :call, true),
  ]

  with_server(old_college() + lost_race, migrated: first_release, () => {
    renamed = admin().patch("/alumni/{pat}", `{"name":"Patty"}`)
    expect renamed.json_at("alumnus.consent.call") == "false"
    expect set_consent(admin(), pat, :email, false).status() == 200
    expect broken_rule(["delete from consent_choice"]) == "choices_are_kept"
  })
}

test "an upgraded database has a quota of 50, which counts the last day's grants" {
  sixty_grants = List.filled_by(60, _ => reserving(pat, fund))
    + ["update reservation set status = 'released' where id > 1"]

  with_server(old_college() + sixty_grants, migrated: first_release, () => {
    ann = with_old_token("Ann")
    expect ann.get("/quota").int_at("max_reservations") == 50
    expect documented_status(reserve_for(ann, pat, gala)) == "409 quota_reached"
    expect documented_status(merge_records(new_alumnus("Patty"), pat)) == "200"
    expect documented_status(log(ann, 1)) == "201"

    move_clock(24h)
    expect documented_status(reserve_for(ann, pat, fund)) == "201"
  })
}

test "an upgrade cancels the open reservations that are now forbidden" {
  reservations: List<(Sql, Str)> = [
    (reserving(pat, fund, :email), "cancelled no_address"),
    (reserving(pat, fund), "open"),
    (reserving(pat, fund), "cancelled already_reserved"),
    (reserving(pat, gala), "open"),
    (reserving(lee, fund, :email), "open"),
    (reserving(lee, fund), "cancelled no_address"),
  ]

  inserts = old_college()
    + [two_expired, "update cap set max_contacts = 9"]
    + reservations.map(each => each.0)

  with_server(inserts, migrated: before_outcomes, () => {
    expect [1, 2].map(status_of) == ["expired", "expired"]
    for at, each in reservations { expect status_of(3 + at) == each.1 }

    // An old reservation doesn't know its address, so it marks nothing.
    ann = with_old_token("Ann")
    expect log(ann, 4, :bad_address).text_at("outcome") == "bad_address"
    expect reserve_for(ann, pat, fund).text_at("address") == "555-0100"
  })
}

test "after an upgrade, a volunteer with old reservations can change class" {
  with_server(old_college() + [two_expired, reserving(pat)], migrated: before_class_changes, () => {
    expect move_volunteer(2, 1991).json_at("cancelled_reservations") == "[3]"
    expect [1, 2, 3].map(status_of) == ["expired", "expired", "cancelled other_class"]
  })
}
