// The routes for campaigns.
import error
import json { Json }
import sql { Row }
import server/db { Page, Tx }
import server/http { Created }
import server/row
import server/row_ids { Id }
import server/verbs { Verbs }
import ./access { Campaigns, Login, StaffUser, User }
import ./consent { Channel }
import ./fields { ClassYear, Name, Paging }
import ./people/loading
import ./people/reporting
import ./people/reviewing
import ./queries
import ./rules { Standing }

pub fn add_routes(edit router: http.Router<Login>) {
  queries.add(edit router, "GET /campaigns", list_campaigns)
  router.with(
    queries.long_read,
    group => queries.add(edit group, "GET /campaigns/:id/progress", show_progress),
  )
  router.change("POST /campaigns", add_campaign)
  router.change("POST /campaigns/:id/close", close_campaign)
}

type Channels = Set<Channel> where it.size > 0, "must name at least one channel"

data Campaign is Json, Row { id: Id<Campaigns>, name: Text, channels: Channels, is_open: Bool }

fn list_campaigns(_: User, edit tx: Tx, paging: Paging) -> Page<Campaign> {
  tx.page<Campaign>(access.campaigns(), "id", paging.page())
}

data Filter is http.Query { class_year: ClassYear? }

data Progress is Json {
  people: Int,
  reached: Int,
  held: Int,
  waiting: Int,
  ready: Int,
  capped: Int,
  unreachable: Int,
}

fn show_progress(caller: StaffUser, edit tx: Tx, id: Int, filter: Filter) -> Progress {
  terms = loading.terms_of(edit tx, id)
  var rows = caller.user.alumni()
  if filter.class_year is some(year) { rows = rows.where("class_year = {year}") }
  tally(reporting.standings(edit tx, rows, terms))
}

fn tally(standings: [Standing]) -> Progress {
  claim result.people
    == result.reached
      + result.held
      + result.waiting
      + result.ready
      + result.capped
      + result.unreachable

  Progress {
    people: standings.size,
    reached: standings.count(each => each is :reached),
    held: standings.count(each => each is :held),
    waiting: standings.count(each => each is :waiting),
    ready: standings.count(each => each is :ready),
    capped: standings.count(each => each is :capped),
    unreachable: standings.count(each => each is :unreachable),
  }
}

data NewCampaign is Json { name: Name, channels: Channels }

fn add_campaign(caller: StaffUser, edit tx: Tx, new: NewCampaign) -> Created<Campaign> {
  Created(row.required(tx.execute_one<Campaign>("""
    insert into {access.campaigns_for_staff(caller)} (name, channels)
    values ({new.name}, {new.channels}::text[]) returning *
    """)))
}

data Closed is Json { campaign: Campaign, cancelled_reservations: List<Int> }

fn close_campaign(caller: StaffUser, edit tx: Tx, id: Int) -> Closed {
  campaigns = access.campaigns_for_staff(caller)
  campaign = error.found(
    tx.execute_one<Campaign>("update {campaigns} set is_open = false where id = {id} returning *")
  )

  held = caller.user.reservations().where("campaign_id = {id}")
  Closed { campaign, cancelled_reservations: reviewing.cancel_all(edit tx, held, :campaign_closed) }
}
