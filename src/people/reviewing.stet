// Ends the reservations that a change has ruled out.
import sql
import server/db { Tx }
import ../access { Reservations }
import ../rules { Cap, Ending, Person, Refusal }
import ./loading { Present }

// Ends those of these people's reservations that can't stay open, and returns the ids of the ones
// that it cancelled. Call it after any change that could disallow one.
pub fn review(edit tx: Tx, ids: [Int]) -> List<Int> {
  Present { cap, now } = loading.present(edit tx)
  end_disallowed(edit tx, loading.load(edit tx, ids, cap, now), cap, now).sorted()
}

// For a route's claims: whether this person was reviewed, and these reservations were cancelled.
pub spec fn reviewed(person_id: Int, cancelled: [Int]) -> Bool {
  any review(_, ids) returned found { ids.has(person_id) and found == cancelled }
}

// Like `review`, for everyone who has an open reservation.
pub fn review_everyone(edit tx: Tx) -> List<Int> {
  loader = loading.start_batches(edit tx, campaign_id: none)
  ids = tx.all<Int>("""
    select distinct alumnus_id from {access.all_reservations()}
    where status = 'open' and expires_at > now() order by alumnus_id
    """)

  var cancelled = List<Int>()
  for batch in ids.chunks(loading.batch_size) {
    cancelled.append(end_disallowed(edit tx, loader.load(edit tx, batch), loader.cap, loader.now))
  }

  cancelled.sorted()
}

// Use this in place of `review` after a change that rules out all of these reservations, whoever
// they're for. It returns the ids of the ones that were open.
pub fn cancel_all(
  edit tx: Tx,
  reservations: sql.Writable<Reservations, sql.Everyone>,
  reason: Refusal,
) -> List<Int> {
  open = reservations.where("status = 'open'")
  tx.execute("update {open} set {ended_as(:expired)} where expires_at <= now()")
  cancelled = tx.execute_all<Int>(
    "update {open} set {ended_as(:cancelled(reason))} where expires_at > now() returning id"
  )

  cancelled.sorted()
}

// Like `review`, for people who are already loaded. The ids aren't in order.
internal fn end_disallowed(edit tx: Tx, people: [Person], cap: Cap, now: Moment) -> List<Int> {
  var ended = Map<Ending, List<Int>>()
  for person in people {
    for at, verdict in person.review(cap, now) {
      if verdict is some(ending) { ended.get_or_insert(ending, []).push(person.holds[at].id) }
    }
  }

  var cancelled = List<Int>()
  for ending, ids in ended {
    tx.execute("update {access.all_reservations()} set {ended_as(ending)} where id = any({ids})")
    if ending is :cancelled(_) { cancelled.extend(ids) }
  }

  cancelled
}

// How an ending is stored.
fn ended_as(ending: Ending) -> sql.Assign<Reservations, sql.Everyone> {
  match ending {
    :expired => "status = 'expired'"
    :cancelled(reason) => "status = 'cancelled', cancel_reason = {reason.name}"
  }
}
