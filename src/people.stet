// Applies the rules to what's stored. They have to count every volunteer's reservations, so this is
// the only module that reaches them all.
import error
import sql { Row }
import server/db { Db, Tx }
import server/http
import server/row
import ./access { Alumni, Reservations, Volunteer }
import ./consent { Channel, Consent }
import ./fields { Address, Addresses, ClassYear }
import ./rules { Attempt, Cap, Ending, Hold, Person, Refusal, Request, Standing, Terms, Usage }

const reservation_lifetime = 72h
pub const batch_size = 500  // How many people are loaded at a time.

// For a route that may go through everyone. With a time limit of its own, the limit on CPU time is
// for each batch, however many such requests are running.
pub const long_read = http.Options { time_limit: 2m }

// What every decision depends on. The time is the database's, so all copies of the server agree.
data Present is Row { cap: Cap, now: Moment }

fn present(edit tx: Tx) -> Present {
  row.required(
    tx.one<Present>("select max_contacts, period_days, now() as now from {access.cap()}")
  )
}

data Head is Row { id: Int, class_year: ClassYear, consent: Consent, addresses: Addresses }
data HoldOf is Row { alumnus_id: Int, hold: Hold }

// Without its id, a `union` would take two contacts that are alike for one.
data ContactOf is Row { id: Int, alumnus_id: Int, attempt: Attempt }

// Returns the people who have these ids, in order of id, with their reservations but no contacts.
fn load_records(edit tx: Tx, ids: [Int]) -> Map<Int, Person> {
  heads = tx.all<Head>("select * from {access.all_alumni()} where id = any({ids}) order by id")
  var people = Map.of(heads, head => {
    Head { id, class_year, consent, addresses } = head
    (id, Person { id, class_year, consent, addresses, attempts: [], holds: [] })
  })

  for found in tx.all<HoldOf>("""
    select * from {access.all_reservations()}
    where alumnus_id = any({ids}) and status = 'open' order by id
    """) {
    edit person = people.get(found.alumnus_id) else panic("a foreign key keeps its alumnus")
    person.holds.push(found.hold)
  }

  people
}

fn with_contacts(take records: Map<Int, Person>, contacts: [ContactOf]) -> List<Person> {
  var people = take records
  for found in contacts {
    edit person = people.get(found.alumnus_id) else panic("a foreign key keeps its alumnus")
    person.attempts.push(found.attempt)
  }

  people.values()
}

// Returns these people, with the contacts that may matter to any campaign. It reads the whole
// history of each, which is the quickest way for one or two. For more, use `load_batch`.
fn load(edit tx: Tx, ids: [Int], cap: Cap, now: Moment) -> List<Person> {
  with_contacts(
    load_records(edit tx, ids),
    tx.all<ContactOf>("""
      select * from {access.all_contacts()}
      where alumnus_id = any({ids}) and struck_at is null
        and (logged_at >= {cap.period_start(now)} or marked_address is not null
          or outcome = 'reached' or wait_until > {now})
      """),
  )
}

// Returns these people, with just the contacts that matter to their open reservations, and to this
// campaign. Those are their marks, their outcomes in those campaigns, and as many recent contacts
// as would fill the cap. The rest of their history isn't read.
fn load_batch(edit tx: Tx, ids: [Int], campaign_id: Int?, cap: Cap, now: Moment) -> List<Person> {
  records = load_records(edit tx, ids)
  var pairs = List<(Int, Int)>()
  for id, person in records {
    for hold in person.holds { pairs.push((id, hold.campaign_id)) }
    if campaign_id is some(asked) { pairs.push((id, asked)) }
  }

  (person_ids, campaign_ids) = (pairs.map(pair => pair.0), pairs.map(pair => pair.1))
  unstruck: sql.Rows<ContactOf> = """
    select id, alumnus_id, campaign_id, channel, logged_at, outcome, wait_until, marked_address
    from {access.all_contacts()} where struck_at is null
    """

  // Without statistics, as after a restore, Postgres would spend far longer compiling each batch's
  // query than running it.
  _ = tx.one<Text>("select set_config('jit', 'off', true)")

  // Each part has an index, and its `offset` or `limit` stops it becoming a join that scans the
  // table.
  with_contacts(records, tx.all<ContactOf>("""
    select found.* from unnest({ids}::bigint[]) person (id), lateral (
      select * from {unstruck} where alumnus_id = person.id and marked_address is not null
      offset 0) found
    union
    select found.*
    from unnest({person_ids}::bigint[], {campaign_ids}::bigint[]) pair (id, campaign), lateral (
      select * from {unstruck}
      where alumnus_id = pair.id and campaign_id = pair.campaign
        and (outcome = 'reached' or wait_until > {now})
      offset 0) found
    union
    select found.* from unnest({ids}::bigint[]) person (id), lateral (
      select * from {unstruck} where alumnus_id = person.id and logged_at >= {cap.period_start(now)}
      order by logged_at desc limit {cap.max_contacts}) found
    """))
}

fn load_one(edit tx: Tx, id: Int, cap: Cap, now: Moment) -> Person {
  claim if succeeds { result.id == id }

  error.found(load(edit tx, [id], cap, now).first_where(person => person.id == id))
}

// Returns those of these people's contacts that may matter, including all that mark an address.
pub fn attempts_on(edit tx: Tx, ids: [Int]) -> List<Attempt> {
  Present { cap, now } = present(edit tx)
  load(edit tx, ids, cap, now).flat_map(person => person.attempts)
}

// Whether a rule was given this person as they were loaded, and the database's cap and time.
spec fn is_as_stored(person: Person, id: Int, cap: Cap, now: Moment) -> Bool {
  present returned Present { cap, now }
    and any load_one(_, loaded_id, loaded_for, loaded_at) returned loaded {
      loaded_id == id and loaded_for == cap and loaded_at == now and identical(loaded, person)
    }
}

pub fn terms_of(edit tx: Tx, campaign_id: Int) -> Terms {
  error.found(tx.one<Terms>("select * from {access.campaigns()} where id = {campaign_id}"))
}

// How someone could be reserved, and how many more times.
pub data Opening { person_id: Int, channels: List<Channel>, room: Int }

// Returns an opening for each of these people who could be reserved now.
pub fn openings(edit tx: Tx, ids: [Int], terms: Terms) -> List<Opening> {
  Present { cap, now } = present(edit tx)
  load_batch(edit tx, ids, terms.campaign_id, cap, now).filter_map(person => {
    channels = person.reachable_by(terms, cap, now)
    if channels.is_empty() { return none }
    Opening { person_id: person.id, channels, room: person.room(cap, now) }
  })
}

pub fn standings(edit tx: Tx, ids: [Int], terms: Terms) -> List<Standing> {
  Present { cap, now } = present(edit tx)
  var found = List<Standing>()
  for batch in ids.chunks(batch_size) {
    for person in load_batch(edit tx, batch, terms.campaign_id, cap, now) {
      found.push(person.standing(terms, cap, now))
    }
  }

  found
}

// The database counts these, since there may be 100,000.
fn usage_of(edit tx: Tx, volunteer_id: Int, now: Moment) -> Usage {
  row.required(tx.one<Usage>("""
    select max_reservations, (
      select count(*) from {access.all_reservations()}
      where volunteer_id = {volunteer_id} and created_at >= {rules.quota_start(now)}) as granted
    from {access.quota()}
    """))
}

// A reservation as it's first saved.
data Grant {
  alumnus_id: Int,
  campaign_id: Int,
  volunteer_id: Int,
  class_year: ClassYear,
  channel: Channel,
  address: Address?,  // What a `bad_address` would mark.
  created_at: Moment,
  expires_at: Moment,
}

// Whether the rule agreed to exactly this reservation: its person and its campaign as they were
// loaded, its class, channel, address and time, and the cap that's stored.
spec fn rule_allowed(grant: Grant) -> Bool {
  any Person.refusal(person, asked, cap, now) returned answer {
    answer is none
      and asked.channel == grant.channel
      and grant.address == person.addresses.for_channel(grant.channel)
      and asked.class_year == grant.class_year
      and now == grant.created_at
      and is_as_stored(person, grant.alumnus_id, cap, now)
      and any terms_of(_, id) returned terms {
        id == grant.campaign_id and identical(terms, asked.terms)
      }
  }
}

// Whether this reservation fits in its volunteer's quota, along with those counted at its time.
spec fn quota_allowed(grant: Grant) -> Bool {
  any usage_of(_, volunteer_id, now) returned usage {
    volunteer_id == grant.volunteer_id
      and now == grant.created_at
      and usage.granted + 1 <= usage.quota.max_reservations
  }
}

// Returns the new reservation's id, or fails with the reason that it's refused.
pub fn reserve(
  edit tx: Tx,
  volunteer: Volunteer,
  person_id: Int,
  campaign_id: Int,
  channel: Channel,
) -> Int {
  // What's saved is what was asked for, and the rule agreed to it.
  claim before save_grant(_, grant) {
    grant.alumnus_id == person_id
      and grant.campaign_id == campaign_id
      and grant.channel == channel
      and grant.volunteer_id == volunteer.user.id
      and grant.class_year == volunteer.class_year
      and grant.expires_at == grant.created_at + 72h
      and rule_allowed(grant)
      and quota_allowed(grant)
  }

  claim save_grant.calls.size <= 1
  claim if succeeds { last save_grant returned id and id == result }

  // Every other refusal comes before the quota's. Once both agree, only the database can stop it.
  claim before usage_of { Person.refusal returned none }
  claim after Person.refusal returned none { usage_of called }
  claim after usage_of returned usage {
    usage.granted >= usage.quota.max_reservations or save_grant called
  }

  terms = terms_of(edit tx, campaign_id)
  Present { cap, now } = present(edit tx)
  person = load_one(edit tx, person_id, cap, now)

  request = Request { terms, channel, class_year: volunteer.class_year }
  if person.refusal(request, cap, now) is some(refusal) { fail as_error(refusal) }
  if not usage_of(edit tx, volunteer.user.id, now).has_quota_left() {
    fail error.conflict("you've had your quota of reservations for 24 hours", code: "quota_reached")
  }

  // This marks the ones that have expired, so they aren't loaded again.
  _ = end_disallowed(edit tx, [person], cap, now)

  save_grant(edit tx, Grant {
    alumnus_id: person_id,
    campaign_id,
    volunteer_id: volunteer.user.id,
    class_year: volunteer.class_year,
    channel,
    address: person.addresses.for_channel(channel),
    created_at: now,
    expires_at: now + reservation_lifetime,
  })
}

fn save_grant(edit tx: Tx, grant: Grant) -> Int {
  row.required(tx.execute_one<Int>("""
    insert into {access.all_reservations()}
      (alumnus_id, campaign_id, volunteer_id, class_year, channel, granted_address, created_at,
        expires_at)
    values ({grant.alumnus_id}, {grant.campaign_id}, {grant.volunteer_id}, {grant.class_year},
      {grant.channel}, {grant.address}, {grant.created_at}, {grant.expires_at})
    returning id
    """))
}

fn as_error(refusal: Refusal) -> error.Error {
  match refusal {
    :other_class => error.not_found()  // A volunteer isn't told who exists outside their class.
    :campaign_closed => error.conflict("the campaign is closed", code: "campaign_closed")
    :channel_not_in_campaign =>
      error.conflict("the campaign doesn't use that channel", code: "channel_not_in_campaign")
    :no_consent => error.conflict("they don't allow that kind of contact", code: "no_consent")
    :no_address => error.conflict("they have no usable address of that kind", code: "no_address")
    :already_reached =>
      error.conflict("they've been reached for this campaign", code: "already_reached")
    :asked_to_wait => error.conflict("they asked to be tried later", code: "asked_to_wait")
    :already_reserved =>
      error.conflict("they're already reserved for this campaign", code: "already_reserved")
    :cap_reached => error.conflict("they have no room under the cap", code: "cap_reached")
  }
}

// Marks the reservation as used, or returns false if it has ended.
pub fn use_reservation(edit tx: Tx, person_id: Int, id: Int) -> Bool {
  claim if succeeds {
    any Person.may_use(person, asked_id, cap, now) returned answer {
      answer == result and asked_id == id and is_as_stored(person, person_id, cap, now)
    }
  }

  claim before Db.write { Person.may_use returned true }

  Present { cap, now } = present(edit tx)
  if not load_one(edit tx, person_id, cap, now).may_use(id, cap, now) { return false }
  tx.must_change("update {access.all_reservations()} set status = 'used' where id = {id}")
  true
}

// Returns the person's consent as it now is. Follow this with a `review`.
pub fn change_consent(edit tx: Tx, person_id: Int, channel: Channel, is_allowed: Bool) -> Consent {
  claim if succeeds {
    any Tx.save<Alumni, sql.Everyone, Head>(_, _, was, saved) returned _ {
      saved == Head { ..was, consent: was.consent.with_choice(channel, is_allowed) }
        and saved.consent == result
    }
  }

  head = error.found(tx.find<Head>(access.all_alumni(), person_id))
  consent = head.consent.with_choice(channel, is_allowed)
  tx.save(access.all_alumni(), head, Head { ..head, consent })
  consent
}

// Ends those of these people's reservations that can't stay open, and returns the ids of the ones
// that it cancelled. Call it after any change that could disallow one.
pub fn review(edit tx: Tx, ids: [Int]) -> List<Int> {
  Present { cap, now } = present(edit tx)
  end_disallowed(edit tx, load(edit tx, ids, cap, now), cap, now).sorted()
}

// For a route's claims: whether this person was reviewed, and these reservations were cancelled.
pub spec fn reviewed(person_id: Int, cancelled: [Int]) -> Bool {
  any review(_, ids) returned found { ids.has(person_id) and found == cancelled }
}

// Like `review`, for everyone who has an open reservation.
pub fn review_everyone(edit tx: Tx) -> List<Int> {
  ids = tx.all<Int>("""
    select distinct alumnus_id from {access.all_reservations()}
    where status = 'open' and expires_at > now() order by alumnus_id
    """)

  Present { cap, now } = present(edit tx)
  var cancelled = List<Int>()
  for batch in ids.chunks(batch_size) {
    cancelled.append(end_disallowed(edit tx, load_batch(edit tx, batch, none, cap, now), cap, now))
  }

  cancelled.sorted()
}

// Use this in place of `review` after a change that rules out all of these reservations, whoever
// they're for. It returns the ids of the ones that were open.
pub fn cancel_all(
  edit tx: Tx,
  reservations: sql.Writable<Reservations, sql.Everyone>,
  reason: Refusal,
) -> List<Int> {
  open = reservations.where("status = 'open'")
  tx.execute("update {open} set status = 'expired' where expires_at <= now()")
  cancelled = tx.execute_all<Int>("""
    update {open} set status = 'cancelled', cancel_reason = {reason.name}
    where expires_at > now() returning id
    """)

  cancelled.sorted()
}

fn end_disallowed(edit tx: Tx, people: [Person], cap: Cap, now: Moment) -> List<Int> {
  var ended = Map<Ending, List<Int>>()
  for person in people {
    for at, verdict in person.review(cap, now) {
      if verdict is some(ending) { ended.get_or_insert(ending, []).push(person.holds[at].id) }
    }
  }

  reservations = access.all_reservations()
  var cancelled = List<Int>()
  for ending, ids in ended {
    if ending is :expired {
      tx.execute("update {reservations} set status = 'expired' where id = any({ids})")
    } else {
      tx.execute("""
        update {reservations} set status = 'cancelled', cancel_reason = {ending.name}
        where id = any({ids})
        """)

      cancelled.extend(ids)
    }
  }

  cancelled
}
