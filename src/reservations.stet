// The routes for reservations.
import error
import json { Json }
import sql { Row }
import server/db { Tx }
import server/http { Created, Noted }
import server/verbs { Verbs }
import ./access { User, Volunteer }
import ./consent { Channel }
import ./people

pub fn add_routes(edit router: http.Router<Text>) {
  router.query("GET /reservations/:id", show_reservation)

  // A retry is shown the reservation as it is now, since it may have been cancelled.
  router.change_then("POST /reservations", reserve, show_granted)
}

pub type Status = open | used | released | expired | cancelled
pub Status is Json
pub Status is Row

data Reservation is Json, Row {
  id: Int,
  alumnus_id: Int,
  campaign_id: Int,
  volunteer_id: Int,
  channel: Channel,
  status: Status,
  created_at: Moment,
  expires_at: Moment,

  // Whom to contact, and where. These are only shown while the reservation is open.
  name: Text?,
  address: Text?,
}

// A reservation expires by the clock, without waiting for a write to say so.
fn views(user: User) -> sql.Rows<Reservation> {
  """
    select reservation.id, alumnus_id, campaign_id, volunteer_id, channel,
      case when status = 'open' and expires_at <= now() then 'expired' else status end as status,
      created_at, expires_at, alumnus.name,
      case channel when 'call' then phone when 'email' then email else postal end as address
    from {user.reservations()}
    left join {user.alumni()}
      on alumnus.id = alumnus_id and status = 'open' and expires_at > now()
    """
}

fn show_reservation(user: User, edit tx: Tx, id: Int) -> Reservation {
  error.found(tx.find<Reservation>(views(user), id))
}

data NewReservation is Json { alumnus_id: Int, campaign_id: Int, channel: Channel }

fn reserve(volunteer: Volunteer, edit tx: Tx, new: NewReservation) -> Noted<db.NoNote, Int> {
  id = people.reserve(edit tx, volunteer, new.alumnus_id, new.campaign_id, new.channel)
  Noted { note: (), reply: id }
}

fn show_granted(volunteer: Volunteer, edit tx: Tx, id: Int) -> Created<Reservation>? {
  Created(try tx.find<Reservation>(views(volunteer.user), id))
}
