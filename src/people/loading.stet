// Reads what the rules need to know about people. That includes every volunteer's reservations and
// contacts, which only the modules in this folder can reach.
import error
import sql { Row }
import server/db { Tx }
import server/row
import ../access
import ../consent { Consent }
import ../fields { Addresses, ClassYear }
import ../rules { Attempt, Cap, Hold, Person, Terms }

// What every decision depends on. The time is the database's, so all copies of the server agree.
internal data Present is Row { cap: Cap, now: Moment }

internal fn present(edit tx: Tx) -> Present {
  row.required(
    tx.one<Present>("select max_contacts, period_days, now() as now from {access.cap()}")
  )
}

pub fn terms_of(edit tx: Tx, campaign_id: Int) -> Terms {
  error.found(tx.one<Terms>("select * from {access.campaigns()} where id = {campaign_id}"))
}

data Head is Row { id: Int, class_year: ClassYear, consent: Consent, addresses: Addresses }
data HoldOf is Row { alumnus_id: Int, hold: Hold }

// Without its id, a `union` would take two contacts that are alike for one.
data ContactOf is Row { id: Int, alumnus_id: Int, attempt: Attempt }

// Returns the people who have these ids, in order of id, with their reservations but no contacts.
fn load_records(edit tx: Tx, ids: [Int]) -> Map<Int, Person> {
  heads = tx.all<Head>("select * from {access.all_alumni()} where id = any({ids}) order by id")
  var people = Map.of(heads, head => {
    Head { id, class_year, consent, addresses } = head
    (id, Person { id, class_year, consent, addresses, attempts: [], holds: [] })
  })

  for found in tx.all<HoldOf>("""
    select * from {access.all_reservations()}
    where alumnus_id = any({ids}) and status = 'open' order by id
    """) {
    edit person = people.get(found.alumnus_id) else panic("a foreign key keeps its alumnus")
    person.holds.push(found.hold)
  }

  people
}

fn with_contacts(take records: Map<Int, Person>, contacts: [ContactOf]) -> List<Person> {
  var people = take records
  for found in contacts {
    edit person = people.get(found.alumnus_id) else panic("a foreign key keeps its alumnus")
    person.attempts.push(found.attempt)
  }

  people.values()
}

// ## Which contacts matter
// A contact can only affect a decision if it isn't struck, and meets one of the three conditions
// below. Both ways of loading people are built from these.

fn unstruck() -> sql.Rows<ContactOf> {
  """
    select id, alumnus_id, campaign_id, channel, logged_at, outcome, wait_until, marked_address
    from {access.all_contacts()} where struck_at is null
    """
}

fn is_recent(cap: Cap, now: Moment) -> sql.Fragment<ContactOf> {
  "logged_at >= {cap.period_start(now)}"
}

fn marks_an_address() -> sql.Fragment<ContactOf> { "marked_address is not null" }

fn stops_its_campaign(now: Moment) -> sql.Fragment<ContactOf> {
  "(outcome = 'reached' or wait_until > {now})"
}

// ## One or two people

// Returns these people, ready for a decision about any campaign. It goes through the whole history
// of each, which is the quickest way for one or two. For more, use a `BatchLoader`.
internal fn load(edit tx: Tx, ids: [Int], cap: Cap, now: Moment) -> List<Person> {
  with_contacts(
    load_records(edit tx, ids),
    tx.all<ContactOf>("""
      select * from {unstruck()}
      where alumnus_id = any({ids})
        and (({is_recent(cap, now)}) or ({marks_an_address()}) or ({stops_its_campaign(now)}))
      """),
  )
}

internal fn load_one(edit tx: Tx, id: Int, cap: Cap, now: Moment) -> Person {
  claim if succeeds { result.id == id }

  error.found(load(edit tx, [id], cap, now).first_where(person => person.id == id))
}

// Returns those of these people's contacts that may matter, including all that mark an address.
pub fn attempts_on(edit tx: Tx, ids: [Int]) -> List<Attempt> {
  Present { cap, now } = present(edit tx)
  load(edit tx, ids, cap, now).flat_map(person => person.attempts)
}

// Whether a rule was given this person as they were loaded, and the database's cap and time.
internal spec fn is_as_stored(person: Person, id: Int, cap: Cap, now: Moment) -> Bool {
  present returned Present { cap, now }
    and any load_one(_, loaded_id, loaded_for, loaded_at) returned loaded {
      loaded_id == id and loaded_for == cap and loaded_at == now and identical(loaded, person)
    }
}

// ## Many people

internal const batch_size = 500

// Loads people a batch at a time, without going through their histories. So they're only ready for
// a review, and for decisions about the campaign that the loader was started for.
internal type BatchLoader { campaign_id: Int?, pub readonly cap: Cap, pub readonly now: Moment }

// Call this once in a request, before it goes through everyone. It turns off Postgres's compiler
// for the rest of the transaction. Without statistics, as after a restore, Postgres would spend far
// longer compiling each batch's query than running it.
internal fn start_batches(edit tx: Tx, campaign_id: Int?) -> BatchLoader {
  _ = tx.one<Text>("select set_config('jit', 'off', true)")
  Present { cap, now } = present(edit tx)
  BatchLoader { campaign_id, cap, now }
}

// Each person gets all of their marks, but only as many recent contacts as would fill the cap, and
// only the outcomes in the loader's campaign and in those that hold them.
internal fn BatchLoader.load(self, edit tx: Tx, ids: [Int]) -> List<Person> {
  records = load_records(edit tx, ids)
  var pairs = List<(Int, Int)>()
  for id, person in records {
    for hold in person.holds { pairs.push((id, hold.campaign_id)) }
    if @campaign_id is some(asked) { pairs.push((id, asked)) }
  }

  (person_ids, campaign_ids) = (pairs.map(pair => pair.0), pairs.map(pair => pair.1))

  // Each part has an index, and its `offset` or `limit` stops it becoming a join that scans the
  // table.
  with_contacts(records, tx.all<ContactOf>("""
    select found.* from unnest({ids}::bigint[]) person (id), lateral (
      select * from {unstruck()} where alumnus_id = person.id and {marks_an_address()}
      offset 0) found
    union
    select found.*
    from unnest({person_ids}::bigint[], {campaign_ids}::bigint[]) pair (id, campaign), lateral (
      select * from {unstruck()}
      where alumnus_id = pair.id and campaign_id = pair.campaign and {stops_its_campaign(@now)}
      offset 0) found
    union
    select found.* from unnest({ids}::bigint[]) person (id), lateral (
      select * from {unstruck()} where alumnus_id = person.id and {is_recent(@cap, @now)}
      order by logged_at desc limit {@cap.max_contacts}) found
    """))
}
