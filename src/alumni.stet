// The routes for alumni records.
import error
import json { Json }
import sql { Row }
import server/db { Db, Page, Tx }
import server/http { Created }
import server/row
import server/verbs { Verbs }
import ./access { Alumni, Login, StaffUser, User }
import ./consent { Channel, Consent }
import ./fields { Addresses, ClassYear, Name, Paging }
import ./people/choosing
import ./people/reviewing
import ./queries
import ./views { Alumnus, Profile }

pub fn add_routes(edit router: http.Router<Login>) {
  queries.add(edit router, "GET /alumni", list_alumni)
  queries.add(edit router, "GET /alumni/:id", show_alumnus)
  router.change("POST /alumni", add_alumnus)
  router.change("PATCH /alumni/:id", correct_alumnus)
}

data Filter is http.Query { class_year: ClassYear?, name: Name? }

fn list_alumni(user: User, edit tx: Tx, filter: Filter, paging: Paging) -> Page<Alumnus> {
  claim before Profile.view(_, viewer) { viewer == user }

  var rows = user.alumni()
  if filter.class_year is some(year) { rows = rows.where("class_year = {year}") }
  if filter.name is some(part) {
    rows = rows.where("name ilike '%' || {db.escape_like(part)} || '%'")
  }

  page = tx.page<Profile>(rows, "id", paging.page())
  Page { items: page.items.map(profile => profile.view(user)), next: page.next }
}

fn show_alumnus(user: User, edit tx: Tx, id: Int) -> Alumnus {
  claim before Profile.view(_, viewer) { viewer == user }

  error.found(tx.find<Profile>(user.alumni(), user.person_id(edit tx, id))).view(user)
}

data NewAlumnus is Json {
  name: Name,
  class_year: ClassYear,
  consent: Consent,
  addresses: Addresses = Addresses { phone: none, email: none, postal: none },
}

fn add_alumnus(caller: StaffUser, edit tx: Tx, new: NewAlumnus) -> Created<Alumnus> {
  added = row.required(tx.execute_one<Profile>("""
    insert into {access.alumni_for_staff(caller)}
      (name, class_year, allows_call, allows_email, allows_letter, phone, email, postal)
    values ({new.name}, {new.class_year},
      {new.consent.call}, {new.consent.email}, {new.consent.letter},
      {new.addresses.phone}, {new.addresses.email}, {new.addresses.postal})
    returning *
    """))

  for channel in Channel.all {
    choosing.record(edit tx, caller.user, added.id.value, channel, new.consent.allows(channel))
  }

  Created(added.view(caller.user))
}

// Consent isn't here, since each choice has to go into its history.
data Details is Json, Row { name: Name, class_year: ClassYear, addresses: Addresses }
data Editable is Row { id: Int, details: Details }

pub data Changed is Json { alumnus: Alumnus, cancelled_reservations: List<Int> }

fn correct_alumnus(caller: StaffUser, edit tx: Tx, id: Int, patch: http.Patch<Details>) -> Changed {
  claim if succeeds {
    any Tx.save<Alumni, sql.Everyone, Editable>(_, _, _, saved) returned _ {
      reviewing.reviewed(saved.id, result.cancelled_reservations)
    }
  }

  claim before Db.write { reviewing.review never returned _ }

  rows = access.alumni_for_staff(caller)
  was = error.found(tx.find<Editable>(rows, caller.user.person_id(edit tx, id)))
  tx.save(rows, was, Editable { id: was.id, details: patch.applied_to(was.details) })
  after_change(edit tx, caller.user, was.id)
}

// Cancels the reservations that a change to this person has disallowed, and returns the reply.
pub fn after_change(edit tx: Tx, user: User, id: Int) -> Changed {
  cancelled_reservations = reviewing.review(edit tx, [id])
  Changed { alumnus: show_alumnus(user, edit tx, id), cancelled_reservations }
}
