// The routes for the contact cap, which all campaigns share.
import json { Json }
import server/db { Db, Tx }
import server/http { SignedIn, Staff }
import server/row
import server/verbs { Verbs }
import ./access
import ./people
import ./rules { Cap }

pub fn add_routes(edit router: http.Router<Text>) {
  router.read("GET /cap", show_cap)
  router.change("PUT /cap", set_cap)
}

fn show_cap(_: SignedIn<Text>) -> Cap { row.required(db.one<Cap>("select * from {access.cap()}")) }

data CapSet is Json { cap: Cap, cancelled_reservations: List<Int> }

fn set_cap(staff: Staff<Text>, edit tx: Tx, cap: Cap) -> CapSet {
  claim if succeeds {
    people.review_everyone returned result.cancelled_reservations
  }

  claim before Db.write { people.review_everyone never returned _ }

  tx.must_change("""
    update {access.cap_for_staff(staff)}
    set max_contacts = {cap.max_contacts}, period_days = {cap.period_days}
    """)

  CapSet { cap, cancelled_reservations: people.review_everyone(edit tx) }
}
