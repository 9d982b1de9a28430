import tasks
import server/scenarios { anonymous, move_clock }
import ./scenes {
  add_volunteer, admin, allows_all, change_quota, documented_status, end_campaign, ids_in, log,
  merge_records, new_alumnus, new_campaign, new_reservation, release, reserve_for, set_consent,
  status_of, with_server,
}

with scenarios

test "the quota starts at 50, and only staff set it, within its range" {
  with_server(() => {
    ann = add_volunteer("Ann")
    expect anonymous().get("/quota").status() == 401
    expect ann.put("/quota", `{"max_reservations":99}`).status() == 403
    for body in [`{"max_reservations":0}`, `{"max_reservations":100001}`, `{}`] {
      expect admin().put("/quota", body).status() == 400
    }

    expect ann.get("/quota").body == `{"max_reservations":50}`
    for limit in [1, 100_000] {
      change_quota(limit)
      expect ann.get("/quota").int_at("max_reservations") == limit
    }
  })
}

test "releasing gives no quota back, and the person stays reachable for a classmate" {
  with_server(() => {
    (ann, bo) = (add_volunteer("Ann"), add_volunteer("Bo"))
    (pat, fund) = (new_alumnus("Pat"), new_campaign("Fund"))
    for _ in 0..50 { release(ann, new_reservation(ann, pat, fund)) }
    expect documented_status(reserve_for(ann, pat, fund)) == "409 quota_reached"
    expect ids_in(ann.get("/campaigns/{fund}/reachable?class_year=1990")) == [pat]
    expect documented_status(reserve_for(bo, pat, fund)) == "201"
  })
}

test "a grant counts for 24 hours, and a refusal or a retry doesn't count" {
  with_server(() => {
    change_quota(2)
    (ann, fund) = (add_volunteer("Ann"), new_campaign("Fund"))
    no_calls = new_alumnus("Pat", consent: allows_all.with_choice(:call, false))
    others = ["Lee", "Kim", "Lou", "Max"].map(name => new_alumnus(name))
    expect documented_status(reserve_for(ann, no_calls, fund)) == "409 no_consent"
    expect documented_status(reserve_for(ann, others[0], fund)) == "201"

    move_clock(1h)
    with_key = ann.with_header("idempotency-key", "k")
    granted = reserve_for(with_key, others[1], fund)
    expect granted.status() == 201 and reserve_for(with_key, others[1], fund).body == granted.body
    expect documented_status(reserve_for(ann, no_calls, fund)) == "409 no_consent"

    move_clock(23h - 1m)
    expect documented_status(reserve_for(ann, others[2], fund)) == "409 quota_reached"
    move_clock(1m)
    expect documented_status(reserve_for(ann, others[2], fund)) == "201"
    expect documented_status(reserve_for(ann, others[3], fund)) == "409 quota_reached"
  })
}

test "a grant counts in any campaign, whatever becomes of it, and even if the clock goes back" {
  with_server(() => {
    change_quota(4)
    (ann, fund, gala) = (add_volunteer("Ann"), new_campaign("Fund"), new_campaign("Gala"))
    people = ["Pat", "Lee", "Kim", "Lou"].map(name => new_alumnus(name))
    ids = people.map(person => new_reservation(ann, person, fund))
    _ = log(ann, ids[0])
    _ = set_consent(ann, people[1], :call, false)
    _ = merge_records(new_alumnus("Kimberly", 1991), people[2])
    _ = end_campaign(admin(), fund)
    expect ids.map(status_of)
      == ["used", "cancelled no_consent", "cancelled other_class", "cancelled campaign_closed"]

    expect documented_status(reserve_for(ann, people[3], gala)) == "409 quota_reached"
    move_clock(-1h)
    expect documented_status(reserve_for(ann, people[3], gala)) == "409 quota_reached"
    change_quota(5)
    expect documented_status(reserve_for(ann, people[3], gala)) == "201"
  })
}

test "every other refusal comes before the quota's" {
  with_server(() => {
    change_quota(2)
    (ann, pat) = (add_volunteer("Ann"), new_alumnus("Pat"))
    (fund, gala) = (new_campaign("Fund", [:call, :email]), new_campaign("Gala"))
    for _ in 0..2 {
      expect documented_status(reserve_for(ann, pat, new_campaign("Drive"))) == "201"
    }

    _ = (set_consent(ann, pat, :email, false), end_campaign(admin(), gala))

    expect documented_status(reserve_for(ann, new_alumnus("Lee", 1991), fund)) == "404"
    expect documented_status(reserve_for(ann, pat, 99)) == "404"
    expect documented_status(reserve_for(ann, pat, gala)) == "409 campaign_closed"
    expect documented_status(reserve_for(ann, pat, fund, :letter)) == "409 channel_not_in_campaign"
    expect documented_status(reserve_for(ann, pat, fund, :email)) == "409 no_consent"
    expect documented_status(reserve_for(ann, pat, fund)) == "409 cap_reached"
  })
}

test "a volunteer who asks for several at once gets only the quota, and a lower one ends none" {
  with_server(() => {
    change_quota(2)
    (ann, fund) = (add_volunteer("Ann"), new_campaign("Fund"))
    people = ["Pat", "Lee", "Kim", "Lou"].map(name => new_alumnus(name))
    replies = simulate(only: [], () => tasks.map(people, id => reserve_for(ann, id, fund)))
    expect replies.map(documented_status).sorted()
      == ["201", "201", "409 quota_reached", "409 quota_reached"]

    change_quota(1)
    open = ids_in(ann.get("/reservations?status=open"))
    expect open.map(id => log(ann, id).json_at("is_late")) == ["false", "false"]
  })
}
