// Says how a campaign stands with many people at once.
import server/db { Tx }
import ../consent { Channel }
import ../rules { Standing, Terms }
import ./loading { Present }

// How someone could be reserved, and how many more times.
pub data Opening { person_id: Int, channels: List<Channel>, room: Int }

// Returns an opening for each of these people who could be reserved now.
pub fn openings(edit tx: Tx, ids: [Int], terms: Terms) -> List<Opening> {
  Present { cap, now } = loading.present(edit tx)
  loading.load_batch(edit tx, ids, terms.campaign_id, cap, now).filter_map(person => {
    channels = person.reachable_by(terms, cap, now)
    if channels.is_empty() { return none }
    Opening { person_id: person.id, channels, room: person.room(cap, now) }
  })
}

pub fn standings(edit tx: Tx, ids: [Int], terms: Terms) -> List<Standing> {
  Present { cap, now } = loading.present(edit tx)
  var found = List<Standing>()
  for batch in ids.chunks(loading.batch_size) {
    for person in loading.load_batch(edit tx, batch, terms.campaign_id, cap, now) {
      found.push(person.standing(terms, cap, now))
    }
  }

  found
}
