// The routes for logging contacts, striking them out and reading their history.
import error
import json { Json }
import sql { Row }
import server/db { Db, Page, Tx }
import server/http { Created }
import server/row
import server/verbs { Verbs }
import ./access { Contacts, Login, StaffUser, User, Volunteer }
import ./consent { Channel }
import ./fields { Paging }
import ./people/granting
import ./people/reviewing
import ./queries
import ./rules { Outcome }
import ./views { Contact, Logged }

pub fn add_routes(edit router: http.Router<Login>) {
  queries.add(edit router, "GET /contacts", list_all_contacts)
  queries.add(edit router, "GET /alumni/:id/contacts", list_contacts)
  router.change("POST /reservations/:id/contact", log_contact)
  router.change("POST /contacts/:id/strike", strike)
}

data Filter is http.Query {
  volunteer_id: Int?,
  campaign_id: Int?,
  is_late: Bool?,
  outcome: Outcome?,
}

fn list_all_contacts(
  caller: StaffUser,
  edit tx: Tx,
  filter: Filter,
  paging: Paging,
) -> Page<Contact> {
  claim before Logged.view(_, viewer) { viewer == caller.user }

  var rows = caller.user.contacts()
  if filter.volunteer_id is some(id) { rows = rows.where("volunteer_id = {id}") }
  if filter.campaign_id is some(id) { rows = rows.where("campaign_id = {id}") }
  if filter.is_late is some(is_late) { rows = rows.where("is_late = {is_late}") }
  if filter.outcome is some(outcome) { rows = rows.where("outcome = {outcome}") }
  show_page(edit tx, caller.user, rows.read_only(), paging)
}

fn list_contacts(user: User, edit tx: Tx, id: Int, paging: Paging) -> Page<Contact> {
  claim before Logged.view(_, viewer) { viewer == user }

  person_id = user.person_id(edit tx, id)
  show_page(edit tx, user, user.contacts().where("alumnus_id = {person_id}").read_only(), paging)
}

fn show_page(edit tx: Tx, user: User, rows: sql.Rows<Contacts>, paging: Paging) -> Page<Contact> {
  page = tx.page<Logged>(rows, "id", paging.page())
  Page { items: page.items.map(logged => logged.view(user)), next: page.next }
}

type Note = Text where it.char_count() <= 10_000, "must have at most 10,000 characters"

type WaitDays = Int where 1 <= it <= 90

data NewContact is Json {
  note: Note = "",
  allow_late: Bool = false,  // Logs the contact even if the reservation has ended.
  outcome: Outcome?,
  wait_days: WaitDays?,
}
  where (outcome == :try_later) == (wait_days is not none),
    "must have wait_days if the outcome is try_later, and not otherwise"

data Reserved is Row {
  id: Int,
  alumnus_id: Int,
  campaign_id: Int,
  channel: Channel,
  granted_address: Text?,  // A reservation from before there were outcomes has none.
}

fn log_contact(volunteer: Volunteer, edit tx: Tx, id: Int, new: NewContact) -> Created<Contact> {
  // A contact is on time only if its own reservation could be used. Any other needs `allow_late`.
  claim before save_contact(_, _, reserved, _, is_late) {
    Tx.find<Reserved> returned some(reserved)
      and last granting.use_reservation(_, reserved.alumnus_id, reserved.id) returned was_used
      and is_late != was_used
      and (new.allow_late or not is_late)
  }

  claim save_contact.calls.size <= 1
  claim if succeeds {
    any save_contact(_, _, reserved, _, is_late) returned _ {
      (not is_late and new.outcome is none)
        or any reviewing.review(_, ids) returned _ { ids.has(reserved.alumnus_id) }
    }
  }

  claim before Db.write { reviewing.review never returned _ }
  claim before Logged.view(_, viewer) { viewer == volunteer.user }

  user = volunteer.user
  reserved = error.found(tx.find<Reserved>(user.reservations(), id))
  if tx.one<Int>("select id from {user.contacts()} where reservation_id = {id}") is not none {
    fail error.conflict("the reservation's contact is already logged", code: "already_logged")
  }

  is_late = not granting.use_reservation(edit tx, reserved.alumnus_id, reserved.id)
  if is_late and not new.allow_late {
    fail error.conflict(
      "the reservation has ended, so send allow_late if the contact was already made",
      code: "reservation_ended",
    )
  }

  var contact = save_contact(edit tx, user, reserved, new, is_late)

  // A late contact takes room that may since have gone to another reservation, and an outcome can
  // rule one out.
  if is_late or new.outcome is not none { _ = reviewing.review(edit tx, [reserved.alumnus_id]) }

  // The person may be in another class by now.
  if is_late {
    contact.alumnus_id =
      tx.one<Int>("select id from {user.alumni()} where id = {reserved.alumnus_id}")
  }

  Created(contact.view(user))
}

fn save_contact(
  edit tx: Tx,
  by: User,
  reserved: Reserved,
  new: NewContact,
  is_late: Bool,
) -> Logged {
  wait = new.wait_days.map(days => 24h * days)
  marked = if new.outcome == :bad_address { reserved.granted_address } else { none }
  row.required(tx.execute_one<Logged>("""
    insert into {by.contacts()}
      (alumnus_id, reservation_id, campaign_id, volunteer_id, channel, note, is_late, outcome,
        wait_until, marked_address)
    values ({reserved.alumnus_id}, {reserved.id}, {reserved.campaign_id}, {by.id},
      {reserved.channel}, {new.note}, {is_late}, {new.outcome}, now() + {wait}, {marked})
    returning *
    """))
}

type Reason = Text where 1 <= it.char_count() <= 500, "must have 1 to 500 characters"

data NewStrike is Json { reason: Reason }

// A strike only frees room under the cap and undoes an outcome, so it needs no review.
fn strike(caller: StaffUser, edit tx: Tx, id: Int, new: NewStrike) -> Contact {
  user = caller.user
  if error.found(tx.find<Logged>(user.contacts(), id)).struck_at is not none {
    fail error.conflict("the contact is already struck", code: "already_struck")
  }

  struck = row.required(tx.execute_one<Logged>("""
    update {user.contacts()}
    set struck_at = now(), struck_by = {user.id}, strike_reason = {new.reason}
    where id = {id} returning *
    """))

  struck.view(user)
}
