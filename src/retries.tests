// Tests what README.md says of a retry. slow/retry.sh has the reply that's too large to keep.
import sql
import tasks
import server/scenarios { move_clock, wait }
import ./scenes {
  add_volunteer, admin, change_cap, change_quota, documented_status, end_campaign, ids_in,
  issue_token, move_volunteer, new_alumnus, new_campaign, new_reservation, opt_out_on, part_of,
  readme, reserve_for, set_consent, with_server,
}

with scenarios

const a_hundred_people: Sql = """
  insert into alumnus (name, class_year, allows_call, allows_email, allows_letter, phone)
  select 'Person ' || n, 1990, true, true, true, '555-0100' from generate_series(1, 100) n
  """

test "a retry of a close gets the first reply, and another request can't use its key" {
  set_time_limit(2m)
  with_server(inserts: [a_hundred_people], () => {
    change_quota(100)
    (ann, fund, gala) = (add_volunteer("Ann"), new_campaign("Fund"), new_campaign("Gala"))
    for person in 1..=100 { _ = reserve_for(ann, person, fund) }

    staff = admin().with_header("idempotency-key", "k")
    first = end_campaign(staff, fund)
    expect first.int_at("cancelled_reservations.size") == 100
    retry = end_campaign(staff, fund)
    expect retry.status() == 200 and retry.body == first.body
    expect documented_status(end_campaign(staff, gala)) == "409 key_reused"
  })
}

// Ann, who is account 2, holds Pat for Fund, and then Bob does for Gala. The scene is given Fund's
// id, and those of their reservations.
fn with_pat_held_twice(scene: fn(Int, Int, Int)) {
  with_server(() => {
    (ann, bob, pat) = (add_volunteer("Ann"), add_volunteer("Bob"), new_alumnus("Pat"))
    (fund, gala) = (new_campaign("Fund"), new_campaign("Gala"))
    anns = new_reservation(ann, pat, fund)
    scene(fund, anns, new_reservation(bob, pat, gala))
  })
}

// Returns the ids in a list of one page that have this reason, and this volunteer if one is given.
fn cancelled_in(list: Str, reason: Str, volunteer: Int? = none) -> List<Int> {
  page = admin().get(list)
  expect not page.contains(`"next"`)

  var kept = List<Int>()
  for i, id in ids_in(page) {
    is_theirs = volunteer is none or volunteer == page.int_at("items.{i}.volunteer_id")
    if is_theirs and page.text_at("items.{i}.cancel_reason") == reason { kept.push(id) }
  }

  kept
}

test "README.md's steps find what a close cancelled" {
  with_pat_held_twice((fund, anns, _) => {
    expect end_campaign(admin(), fund).status() == 200
    list = "/reservations?campaign_id={fund}&status=cancelled"
    expect cancelled_in(list, "campaign_closed") == [anns]
  })
}

test "README.md's steps find what a change of a volunteer's class cancelled" {
  with_pat_held_twice((_, anns, _) => {
    expect move_volunteer(2, 1991).status() == 200
    expect cancelled_in("/reservations?status=cancelled", "other_class", volunteer: 2) == [anns]
  })
}

test "README.md's steps find what a stricter cap cancelled" {
  with_pat_held_twice((_, _, bobs) => {
    change_cap(1, days: 30)
    expect cancelled_in("/reservations?status=cancelled", "cap_reached") == [bobs]
  })
}

test "README.md has a table of those steps, within its point about a reply that's too large" {
  rows = [
    "| After | List | Keep those with |",
    "|-|-|-|",
    "| A close | `GET /reservations?campaign_id=ID&status=cancelled` "
      + "| `cancel_reason` `campaign_closed` |",
    "| A change of a volunteer's class | `GET /reservations?status=cancelled` "
      + "| `cancel_reason` `other_class`, and that `volunteer_id` |",
    "| A stricter cap | `GET /reservations?status=cancelled` | `cancel_reason` `cap_reached` |",
  ]

  retries = part_of(readme, from: "\n### Retries\n", to: "\n#")
  point = part_of(retries, from: "\n- **The first reply was over 1 MiB**", to: "\n- ")
  paragraphs = point.split_text("\n\n").list()
  expect paragraphs[1] == rows.map(row => "  {row}").join("\n")
  expect paragraphs[2].starts_with("  For a close, those are exactly the ids in the first reply")
}

test "a volunteer who is revoked just as they're granted a reservation is told that it was saved" {
  set_time_limit(2m)
  with_server(inserts: [a_hundred_people], () => {
    change_quota(100)
    (_, fund) = (add_volunteer("Ann"), new_campaign("Fund"))

    // The revocation comes a little later each time, so that it meets each step of the request.
    var answers = Set<Text>()
    for person in 1..=100 {
      ann = ann_again(key: person)
      (reply, _) = tasks.all(
        () => { reserve_for(ann, person, fund) },
        () => {
          wait(2ms * person)
          expect admin().delete("/accounts/2/token").status() == 204
        },
      )

      answer = documented_status(reply)
      answers.add(answer)
      saved = ids_in(admin().get("/reservations?alumnus_id={person}&campaign_id={fund}"))
      expect saved.size == if answer == "401" { 0 } else { 1 }
      if answer == "409 already_done" {
        expect [new_reservation(ann_again(key: person), person, fund)] == saved
      }
    }

    expect answers.keys().sorted() == ["201", "401", "409 already_done"]
  })
}

// Issues Ann a new token.
fn ann_again(key: Int) -> scenarios.TestClient {
  issue_token(admin(), 2, "Ann").with_header("idempotency-key", "{key}")
}

fn history_size(alumnus: Int) -> Int {
  admin().get("/alumni/{alumnus}/consent-history").int_at("items.size")
}

test "a yes that's retried changes nothing for a day, and after that overrides a later no" {
  with_server(() => {
    (ann, pat) = (add_volunteer("Ann"), new_alumnus("Pat Lee"))
    id = new_reservation(ann, pat, new_campaign("Fund"))
    staff = admin().with_header("idempotency-key", "k")
    first = set_consent(staff, pat, :call, true)
    expect first.status() == 200 and opt_out_on(ann, id, :call).status() == 204

    move_clock(23h)
    retry = set_consent(staff, pat, :call, true)
    expect retry.status() == 200 and retry.body == first.body
    expect admin().get("/alumni/{pat}").json_at("consent.call") == "false"
    expect history_size(pat) == 5

    move_clock(2h)
    expect set_consent(staff, pat, :call, true).status() == 200
    expect admin().get("/alumni/{pat}").json_at("consent.call") == "true"
    expect history_size(pat) == 6
  })
}

test "a retried opt-out is recorded once, and a new one overrides a later yes" {
  with_server(() => {
    (ann, pat, fund) = (add_volunteer("Ann"), new_alumnus("Pat Lee"), new_campaign("Fund"))
    id = new_reservation(ann, pat, fund)
    for _ in 0..2 {
      expect opt_out_on(ann.with_header("idempotency-key", "a"), id, :call).status() == 204
    }

    expect history_size(pat) == 4
    expect set_consent(admin(), pat, :call, true).status() == 200
    expect opt_out_on(ann.with_header("idempotency-key", "b"), id, :call).status() == 204
    expect history_size(pat) == 6
    expect documented_status(reserve_for(ann, pat, fund)) == "409 no_consent"
  })
}
