// The routes for the quota of reservations, which is the same for every volunteer.
import server/db { Tx }
import server/http
import server/row
import server/verbs { Verbs }
import ./access { Login, StaffUser, User }
import ./queries
import ./rules { Quota }

pub fn add_routes(edit router: http.Router<Login>) {
  queries.add(edit router, "GET /quota", show_quota)
  router.change("PUT /quota", set_quota)
}

fn show_quota(_: User, edit tx: Tx) -> Quota {
  row.required(tx.one<Quota>("select * from {access.quota()}"))
}

// The quota only limits new grants, so a lower one needs no review.
fn set_quota(caller: StaffUser, edit tx: Tx, quota: Quota) -> Quota {
  tx.must_change(
    "update {access.quota_for_staff(caller)} set max_reservations = {quota.max_reservations}"
  )

  quota
}
