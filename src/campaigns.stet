// The routes for campaigns.
import error
import json { Json }
import sql { Row }
import server/db { Page, Tx }
import server/http { Created }
import server/row
import server/row_ids { Id }
import server/verbs { Verbs }
import ./access { Campaigns, Login, StaffUser, User }
import ./consent { Channel }
import ./fields { Name, Paging }

pub fn add_routes(edit router: http.Router<Login>) {
  router.query("GET /campaigns", list_campaigns)
  router.change("POST /campaigns", add_campaign)
  router.change("POST /campaigns/:id/close", close_campaign)
}

type Channels = Set<Channel> where it.size > 0, "must name at least one channel"

data Campaign is Json, Row { id: Id<Campaigns>, name: Text, channels: Channels, is_open: Bool }

fn list_campaigns(_: User, edit tx: Tx, paging: Paging) -> Page<Campaign> {
  tx.page<Campaign>(access.campaigns(), "id", paging.page())
}

data NewCampaign is Json { name: Name, channels: Channels }

fn add_campaign(caller: StaffUser, edit tx: Tx, new: NewCampaign) -> Created<Campaign> {
  Created(row.required(tx.execute_one<Campaign>("""
    insert into {access.campaigns_for_staff(caller)} (name, channels)
    values ({new.name}, {new.channels}::text[]) returning *
    """)))
}

data Closed is Json { campaign: Campaign, cancelled_reservations: List<Int> }

fn close_campaign(caller: StaffUser, edit tx: Tx, id: Int) -> Closed {
  campaigns = access.campaigns_for_staff(caller)
  campaign = error.found(
    tx.execute_one<Campaign>("update {campaigns} set is_open = false where id = {id} returning *")
  )

  reservations = caller.user.reservations().where("campaign_id = {id} and status = 'open'")
  tx.execute("update {reservations} set status = 'expired' where expires_at <= now()")
  cancelled = tx.execute_all<Int>("""
    update {reservations} set status = 'cancelled', cancel_reason = 'campaign_closed'
    where expires_at > now() returning id
    """)

  Closed { campaign, cancelled_reservations: cancelled.sorted() }
}
