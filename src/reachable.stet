// The route that says who in a class can still be reserved for a campaign.
import json { Json }
import server/db { Page, Tx }
import server/http
import ./access { Login, User }
import ./consent { Channel }
import ./fields { ClassYear, Paging }
import ./people/loading
import ./people/reporting
import ./queries
import ./views { Profile }

pub fn add_routes(edit router: http.Router<Login>) {
  router.with(
    queries.long_read,
    group => queries.add(edit group, "GET /campaigns/:id/reachable", list_reachable),
  )
}

data Filter is http.Query { class_year: ClassYear, channel: Channel? }
data Reachable is Json { id: Int, name: Text, channels: List<Channel>, room: Int }

fn list_reachable(
  user: User,
  edit tx: Tx,
  id: Int,
  filter: Filter,
  paging: Paging,
) -> Page<Reachable> {
  claim before Profile.view(_, viewer) { viewer == user }

  terms = loading.terms_of(edit tx, id)
  class = user.alumni().where("class_year = {filter.class_year}")
  wanted = paging.page()
  found = reporting.openings(edit tx, class, terms, filter.channel, wanted)

  page = tx.page<Profile>(class.where("id = any({found.keys()})"), "id", wanted)
  items = page.items.map(each => {
    (person_id, name) = (each.id.value, each.view(user).name)
    opening = found.get(person_id) else panic("the page only has people who were found")
    Reachable { id: person_id, name, channels: opening.channels, room: opening.room }
  })

  Page { items, next: page.next }
}
