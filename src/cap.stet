// The routes for the contact cap, which all campaigns share.
import json { Json }
import server/db { Db, Tx }
import server/http
import server/row
import server/verbs { Verbs }
import ./access { Login, StaffUser, User }
import ./people/reviewing
import ./queries
import ./rules { Cap }

pub fn add_routes(edit router: http.Router<Login>) {
  queries.add(edit router, "GET /cap", show_cap)
  router.change("PUT /cap", set_cap)
}

fn show_cap(_: User, edit tx: Tx) -> Cap {
  row.required(tx.one<Cap>("select * from {access.cap()}"))
}

data CapSet is Json { cap: Cap, cancelled_reservations: List<Int> }

fn set_cap(caller: StaffUser, edit tx: Tx, cap: Cap) -> CapSet {
  claim if succeeds {
    reviewing.review_everyone returned result.cancelled_reservations
  }

  claim before Db.write { reviewing.review_everyone never returned _ }

  tx.must_change("""
    update {access.cap_for_staff(caller)}
    set max_contacts = {cap.max_contacts}, period_days = {cap.period_days}
    """)

  CapSet { cap, cancelled_reservations: reviewing.review_everyone(edit tx) }
}
