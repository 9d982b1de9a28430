// The routes for reservations.
import error
import json { Json }
import sql { Row }
import server/db { Page, Tx }
import server/http { Created, Noted }
import server/verbs { Verbs }
import ./access { Login, User, Volunteer }
import ./consent { Channel }
import ./fields { Paging }
import ./people/granting
import ./queries
import ./views { Booking, Reservation, Status }

pub fn add_routes(edit router: http.Router<Login>) {
  queries.add(edit router, "GET /reservations", list_reservations)
  queries.add(edit router, "GET /reservations/:id", show_reservation)
  router.change("POST /reservations/:id/release", release)

  // A retry is shown the reservation as it is now, since it may have been cancelled.
  router.change_then("POST /reservations", reserve, show_granted)
}

// A reservation expires by the clock, without waiting for a write to say so.
fn bookings(user: User) -> sql.Rows<Booking> {
  """
    select reservation.id, alumnus_id, campaign_id, volunteer_id, channel,
      case when status = 'open' and expires_at <= now() then 'expired' else status end as status,
      cancel_reason, created_at, expires_at, now() as now,
      alumnus.class_year, alumnus.name, phone, email, postal
    from {user.reservations()}
    left join {user.alumni_with_addresses()} on alumnus.id = alumnus_id
    """
}

data Filter is http.Query { alumnus_id: Int?, campaign_id: Int?, status: Status? }

fn list_reservations(user: User, edit tx: Tx, filter: Filter, paging: Paging) -> Page<Reservation> {
  claim before Booking.view(_, viewer) { viewer == user }

  var rows = bookings(user)
  if filter.alumnus_id is some(id) {
    person_id = user.person_id(edit tx, id)
    rows = rows.where("alumnus_id = {person_id}")
  }

  if filter.campaign_id is some(id) { rows = rows.where("campaign_id = {id}") }
  if filter.status is some(status) { rows = rows.where("status = {status}") }
  page = tx.page<Booking>(rows, "id", paging.page())
  Page { items: page.items.map(booking => booking.view(user)), next: page.next }
}

fn show_reservation(user: User, edit tx: Tx, id: Int) -> Reservation {
  claim before Booking.view(_, viewer) { viewer == user }

  error.found(tx.find<Booking>(bookings(user), id)).view(user)
}

data NewReservation is Json { alumnus_id: Int, campaign_id: Int, channel: Channel }

fn reserve(volunteer: Volunteer, edit tx: Tx, new: NewReservation) -> Noted<db.NoNote, Int> {
  claim before granting.reserve(_, by, person_id, campaign_id, channel) {
    identical(by, volunteer)
      and campaign_id == new.campaign_id
      and channel == new.channel
      and any User.person_id(user, _, id) returned found {
        identical(user, volunteer.user) and id == new.alumnus_id and found == person_id
      }
  }

  claim if succeeds { last granting.reserve returned id and id == result.reply }

  person_id = volunteer.user.person_id(edit tx, new.alumnus_id)
  id = granting.reserve(edit tx, volunteer, person_id, new.campaign_id, new.channel)
  Noted { note: (), reply: id }
}

fn show_granted(volunteer: Volunteer, edit tx: Tx, id: Int) -> Created<Reservation>? {
  claim before Booking.view(_, viewer) { viewer == volunteer.user }

  booking = try tx.find<Booking>(bookings(volunteer.user), id)
  Created(booking.view(volunteer.user))
}

// Gives a reservation back unused, which frees its room under the cap.
fn release(user: User, edit tx: Tx, id: Int) {
  if show_reservation(user, edit tx, id).status is not :open {
    fail error.conflict("the reservation is no longer open", code: "reservation_ended")
  }

  tx.must_change("update {user.reservations()} set status = 'released' where id = {id}")
}
