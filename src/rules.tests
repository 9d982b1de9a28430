const noon = Moment.from_seconds(1_800_014_400)
const two_a_week = Cap { max_contacts: 2, period_days: 7 }
const fund = 99

fn pat(contacted_at: List<Moment> = [], holds: List<Hold> = []) -> Person {
  consent = Consent { call: true, email: false, letter: true }
  addresses = Addresses { phone: "555-0100", email: none, postal: "12 Elm Street" }
  Person { id: 1, class_year: 1990, consent, addresses, attempts: contacted_at.map(call_at), holds }
}

fn call_at(logged_at: Moment) -> Attempt {
  Attempt {
    campaign_id: fund,
    channel: :call,
    logged_at,
    outcome: none,
    wait_until: none,
    marked_address: none,
  }
}

// Each is for a campaign of its own.
fn hold(id: Int, channel: Channel = :call, expires_at: Moment = noon + 1h) -> Hold {
  Hold { id, campaign_id: id, channel, class_year: 1990, expires_at }
}

const open_terms = Terms { campaign_id: fund, channels: Set.of([:call, :email]), is_open: true }

fn asking(channel: Channel) -> Request { Request { terms: open_terms, channel, class_year: 1990 } }

test "each refusal names its reason" {
  call = asking(:call)
  closed_terms = Terms { ..copy open_terms, is_open: false }
  closed = Request { ..call, terms: closed_terms }
  expect pat().refusal(call, two_a_week, noon) is none
  expect pat().refusal(Request { ..call, class_year: 1991 }, two_a_week, noon) == :other_class
  expect pat().refusal(Request { ..closed, class_year: 1991 }, two_a_week, noon) == :other_class
  expect pat().refusal(closed, two_a_week, noon) == :campaign_closed
  expect pat().refusal(asking(:letter), two_a_week, noon) == :channel_not_in_campaign
  expect pat().refusal(asking(:email), two_a_week, noon) == :no_consent
  expect pat([noon], [hold(1)]).refusal(call, two_a_week, noon) == :cap_reached
  expect pat().refusal(call, Cap { max_contacts: 0, period_days: 1 }, noon) == :cap_reached
}

test "a contact stops counting exactly a period later" {
  expect pat([noon - 168h + 1us]).room(two_a_week, noon) == 1
  expect pat([noon - 168h]).room(two_a_week, noon) == 2
}

test "contacts count in any order, even if they tie or the clock has gone back" {
  expect pat([noon, noon - 1000h, noon]).room(two_a_week, noon) == 0
  expect pat([noon + 100_000h]).room(two_a_week, noon) == 1
}

test "a reservation stops counting as it expires" {
  expect pat(holds: [hold(1, expires_at: noon + 1us)]).room(two_a_week, noon) == 1
  expect pat(holds: [hold(1, expires_at: noon)]).room(two_a_week, noon) == 2
}

test "a review ends what isn't allowed, and gives its room to the oldest of the rest" {
  holds = [
    hold(1, expires_at: noon),
    hold(2, :email),
    Hold { ..hold(3), class_year: 1991 },
    hold(4),
    hold(5, :letter),
  ]

  endings: List<Ending?> = [
    :expired,
    :cancelled(:no_consent),
    :cancelled(:other_class),
    none,
    :cancelled(:cap_reached),
  ]
  expect pat([noon], holds).review(two_a_week, noon) == endings
  expect pat([], holds).review(two_a_week, noon)[4] is none
  expect pat([noon, noon, noon], holds).review(two_a_week, noon)[3] == :cancelled(:cap_reached)
  expect pat().review(two_a_week, noon).is_empty()
}

test "only a reservation that would stay open may be used" {
  person = pat([noon], [hold(1, expires_at: noon), hold(2), hold(3)])
  expect [1, 2, 3, 4].map(id => person.may_use(id, two_a_week, noon)) == [false, true, false, false]
}

test "a grant stops counting exactly 24 hours later" {
  expect quota_start(noon) == noon - 24h + 1us
}

test "a volunteer has quota left until they reach it, and none if it was lowered past them" {
  quota = Quota { max_reservations: 2 }
  expect [0, 1, 2, 3].map(granted => Usage { quota, granted }.has_quota_left())
    == [true, true, false, false]
}

test "a mark is on exactly one text, for one channel" {
  history = [call_at(noon), Attempt { ..call_at(noon), marked_address: "555-0100 x2" }]
  expect not is_usable("555-0100 x2", :call, history)
  expect is_usable("555-0100 X2", :call, history) and is_usable("555-0100 x2 ", :call, history)
  expect is_usable("555-0100 x2", :letter, history)
  expect not is_usable(none, :call, [])
}

test "someone waits until exactly the last of their times, in whichever order those were logged" {
  days = each([1, 3, 2], [3, 3, 1])
  attempts = days.map(n => {
    Attempt { ..call_at(noon - 200h), outcome: :try_later, wait_until: noon + 24h * n }
  })

  person = Person { ..pat(), attempts }
  expect person.refusal(asking(:call), two_a_week, noon + 72h - 1us) == :asked_to_wait
  expect person.refusal(asking(:call), two_a_week, noon + 72h) is none
}

test "a refusal, and a reason to cancel, is the first that applies" {
  attempts: List<Attempt> = [
    Attempt { ..call_at(noon), outcome: :try_later, wait_until: noon + 24h },
    Attempt { ..call_at(noon), outcome: :reached },
    Attempt { ..call_at(noon), outcome: :bad_address, marked_address: "555-0100" },
  ]

  holds = List.filled_by(2, id => Hold { ..hold(id), campaign_id: fund })
  var person = Person { ..pat(holds: holds), attempts }
  person.consent.call = false
  expect person.refusal(asking(:call), two_a_week, noon) == :no_consent
  expect person.review(two_a_week, noon)[1] == :cancelled(:no_consent)

  person.consent.call = true
  for reason in [Refusal.no_address, :already_reached, :asked_to_wait, :already_reserved] {
    expect person.refusal(asking(:call), two_a_week, noon) == reason
    expect person.review(two_a_week, noon)[1] == :cancelled(reason)
    _ = person.attempts.pop()
  }
}

test "a campaign's oldest allowed reservation stays, and its others take no room" {
  holds = [hold(1, :email), Hold { ..hold(1), id: 2 }, Hold { ..hold(1), id: 3 }, hold(4)]
  with_room: List<Ending?> = [:cancelled(:no_consent), none, :cancelled(:already_reserved), none]
  expect pat([], holds).review(two_a_week, noon) == with_room

  with_none: List<Ending?> = [
    :cancelled(:no_consent),
    :cancelled(:cap_reached),
    :cancelled(:cap_reached),
    :cancelled(:cap_reached),
  ]
  expect pat([noon, noon], holds).review(two_a_week, noon) == with_none
}
