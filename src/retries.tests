// Tests what README.md says of a retry. slow/retry.sh has the reply that's too large to keep.
import sql
import tasks
import server/scenarios { wait }
import ./scenes {
  add_volunteer, admin, change_quota, ids_in, new_alumnus, new_campaign, outcome, reserve_for,
  with_server, with_token,
}

with scenarios

const a_hundred_people: Sql = """
  insert into alumnus (name, class_year, allows_call, allows_email, allows_letter, phone)
  select 'Person ' || n, 1990, true, true, true, '555-0100' from generate_series(1, 100) n
  """

test "a retry of a close gets the first reply, and another request can't use its key" {
  set_time_limit(2m)
  with_server(inserts: [a_hundred_people], () => {
    change_quota(100)
    (ann, fund, gala) = (add_volunteer("Ann"), new_campaign("Fund"), new_campaign("Gala"))
    for person in 1..=100 { _ = reserve_for(ann, person, fund) }

    staff = admin().with_header("idempotency-key", "k")
    first = staff.post("/campaigns/{fund}/close", "")
    expect first.int_at("cancelled_reservations.size") == 100
    retry = staff.post("/campaigns/{fund}/close", "")
    expect retry.status() == 200 and retry.body == first.body
    expect outcome(staff.post("/campaigns/{gala}/close", "")) == "409 key_reused"
  })
}

test "a volunteer who is revoked just as they're granted a reservation is told that it was saved" {
  set_time_limit(2m)
  with_server(inserts: [a_hundred_people], () => {
    change_quota(100)
    (_, fund) = (add_volunteer("Ann"), new_campaign("Fund"))

    // The revocation comes a little later each time, so that it meets each step of the request.
    var answers = Set<Text>()
    for person in 1..=100 {
      ann = ann_again(key: person)
      (reply, _) = tasks.all(
        () => { reserve_for(ann, person, fund) },
        () => {
          wait(2ms * person)
          expect admin().delete("/accounts/2/token").status() == 204
        },
      )

      answer = outcome(reply)
      answers.add(answer)
      saved = ids_in(admin().get("/reservations?alumnus_id={person}&campaign_id={fund}"))
      expect saved.size == if answer == "401" { 0 } else { 1 }
      if answer == "409 already_done" {
        expect [reserve_for(ann_again(key: person), person, fund).int_at("id")] == saved
      }
    }

    expect answers.keys().sorted() == ["201", "401", "409 already_done"]
  })
}

// Issues Ann a new token.
fn ann_again(key: Int) -> scenarios.TestClient {
  token = admin().post("/accounts/2/token", "").text_at("token")
  with_token("Ann", token).with_header("idempotency-key", "{key}")
}
