// The routes for logging contacts, and reading their history.
import error
import json { Json }
import sql { Row }
import server/db { Db, Page, Tx }
import server/http { Created }
import server/row
import server/row_ids { Id }
import server/verbs { Verbs }
import ./access { Contacts, Login, StaffUser, User, Volunteer }
import ./consent { Channel }
import ./fields { Paging }
import ./people

pub fn add_routes(edit router: http.Router<Login>) {
  router.query("GET /contacts", list_all_contacts)
  router.query("GET /alumni/:id/contacts", list_contacts)
  router.change("POST /reservations/:id/contact", log_contact)
}

data Contact is Json, Row {
  id: Id<Contacts>,
  alumnus_id: Int?,  // A volunteer isn't shown this once the person has left their class.
  reservation_id: Int,
  campaign_id: Int,
  volunteer_id: Int,
  channel: Channel,
  note: Text,
  is_late: Bool,
  logged_at: Moment,
}

data Filter is http.Query { volunteer_id: Int?, is_late: Bool? }

fn list_all_contacts(
  caller: StaffUser,
  edit tx: Tx,
  filter: Filter,
  paging: Paging,
) -> Page<Contact> {
  var rows = caller.user.contacts()
  if filter.volunteer_id is some(id) { rows = rows.where("volunteer_id = {id}") }
  if filter.is_late is some(is_late) { rows = rows.where("is_late = {is_late}") }
  tx.page<Contact>(rows, "id", paging.page())
}

fn list_contacts(user: User, edit tx: Tx, id: Int, paging: Paging) -> Page<Contact> {
  person_id = user.person_id(edit tx, id)
  tx.page<Contact>(user.contacts().where("alumnus_id = {person_id}"), "id", paging.page())
}

type Note = Text where it.char_count() <= 10_000, "must have at most 10,000 characters"

data NewContact is Json {
  note: Note = "",
  allow_late: Bool = false,  // Logs the contact even if the reservation has ended.
}

data Reserved is Row { id: Int, alumnus_id: Int, campaign_id: Int, channel: Channel }

fn log_contact(volunteer: Volunteer, edit tx: Tx, id: Int, new: NewContact) -> Created<Contact> {
  // A contact is on time only if its own reservation could be used. Any other needs `allow_late`.
  claim before save_contact(_, _, reserved, _, is_late) {
    Tx.find<Reserved> returned some(reserved)
      and last people.use_reservation(_, reserved.alumnus_id, reserved.id) returned was_used
      and is_late != was_used
      and (new.allow_late or not is_late)
  }

  claim save_contact.calls.size <= 1
  claim if succeeds {
    any save_contact(_, _, reserved, _, is_late) returned _ {
      not is_late or any people.review(_, ids) returned _ { ids.has(reserved.alumnus_id) }
    }
  }

  claim before Db.write { people.review never returned _ }

  user = volunteer.user
  reserved = error.found(tx.find<Reserved>(user.reservations(), id))
  if tx.one<Int>("select id from {user.contacts()} where reservation_id = {id}") is not none {
    fail error.conflict("the reservation's contact is already logged", code: "already_logged")
  }

  is_late = not people.use_reservation(edit tx, reserved.alumnus_id, reserved.id)
  if is_late and not new.allow_late {
    fail error.conflict(
      "the reservation has ended, so send allow_late if the contact was already made",
      code: "reservation_ended",
    )
  }

  var contact = save_contact(edit tx, user, reserved, new.note, is_late)

  // A late contact takes room that may since have gone to another reservation, and its person may
  // be in another class by now.
  if is_late {
    _ = people.review(edit tx, [reserved.alumnus_id])
    contact.alumnus_id =
      tx.one<Int>("select id from {user.alumni()} where id = {reserved.alumnus_id}")
  }

  Created(contact)
}

fn save_contact(edit tx: Tx, by: User, reserved: Reserved, note: Str, is_late: Bool) -> Contact {
  row.required(tx.execute_one<Contact>("""
    insert into {by.contacts()}
      (alumnus_id, reservation_id, campaign_id, volunteer_id, channel, note, is_late)
    values ({reserved.alumnus_id}, {reserved.id}, {reserved.campaign_id}, {by.id},
      {reserved.channel}, {note}, {is_late})
    returning *
    """))
}
