// The route that says who in a class can still be reserved for a campaign.
import json { Json }
import sql { Row }
import server/db { Page, PageRequest, Tx }
import server/http
import ./access { Login, User }
import ./consent { Channel }
import ./fields { ClassYear, Paging }
import ./people/loading
import ./people/reporting { Opening }
import ./queries
import ./views { Profile }

pub fn add_routes(edit router: http.Router<Login>) {
  router.with(
    queries.long_read,
    group => queries.add(edit group, "GET /campaigns/:id/reachable", list_reachable),
  )
}

data Filter is http.Query { class_year: ClassYear, channel: Channel? }
data Classmate is Row { id: Int }
data Reachable is Json { id: Int, name: Text, channels: List<Channel>, room: Int }

// This asks the rule that grants reservations, since a copy of it in SQL could come to differ.
fn list_reachable(
  user: User,
  edit tx: Tx,
  id: Int,
  filter: Filter,
  paging: Paging,
) -> Page<Reachable> {
  claim before Profile.view(_, viewer) { viewer == user }

  terms = loading.terms_of(edit tx, id)
  class = user.alumni().where("class_year = {filter.class_year}")
  wanted = paging.page()

  // One more than a page is needed, to know whether another follows.
  var found = Map<Int, Opening>(), after = copy wanted.after
  while found.size <= wanted.limit {
    batch = tx.page<Classmate>(class, "id", PageRequest { after, limit: loading.batch_size })
    for opening in reporting.openings(edit tx, batch.items.map(each => each.id), terms) {
      if filter.channel is some(channel) and not opening.channels.has(channel) { continue }
      found[opening.person_id] = opening
    }

    after = batch.next else break
  }

  page = tx.page<Profile>(class.where("id = any({found.keys()})"), "id", wanted)
  items = page.items.map(each => {
    (person_id, name) = (each.id.value, each.view(user).name)
    opening = found.get(person_id) else panic("the page only has people who were found")
    Reachable { id: person_id, name, channels: opening.channels, room: opening.room }
  })

  Page { items, next: page.next }
}
