// Says how a campaign stands with many people at once. Both reports ask the rule that grants
// reservations, since a copy of it in SQL could come to differ.
import sql { Row }
import server/db { PageRequest, Tx }
import ../consent { Channel }
import ../rules { Standing, Terms }
import ../views { Profile }
import ./loading { batch_size }

// Returns a standing for each of these people.
pub fn standings(edit tx: Tx, people: sql.Rows<Profile>, terms: Terms) -> List<Standing> {
  loader = loading.start_batches(edit tx, terms.campaign_id)
  ids = tx.all<Int>("select id from {people} order by id")
  var found = List<Standing>()
  for batch in ids.chunks(batch_size) {
    for person in loader.load(edit tx, batch) {
      found.push(person.standing(terms, loader.cap, loader.now))
    }
  }

  found
}

// How someone could be reserved, and how many more times.
pub data Opening { channels: List<Channel>, room: Int }

data Candidate is Row { id: Int }

// Returns an opening, by id, for those of these people who could be reserved now, by `channel` if
// that's given. It stops once it has more than the wanted page, which shows that another follows.
pub fn openings(
  edit tx: Tx,
  people: sql.Rows<Profile>,
  terms: Terms,
  channel: Channel?,
  wanted: PageRequest,
) -> Map<Int, Opening> {
  loader = loading.start_batches(edit tx, terms.campaign_id)
  var found = Map<Int, Opening>(), after = copy wanted.after
  while found.size <= wanted.limit {
    batch = tx.page<Candidate>(people, "id", PageRequest { after, limit: batch_size })
    for person in loader.load(edit tx, batch.items.map(each => each.id)) {
      channels = person.reachable_by(terms, loader.cap, loader.now)
      if channels.any(each => channel is none or channel == each) {
        found[person.id] = Opening { channels, room: person.room(loader.cap, loader.now) }
      }
    }

    after = batch.next else break
  }

  found
}
