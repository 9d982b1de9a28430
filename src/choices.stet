// The routes for consent choices, and their history.
import error
import json { Json }
import sql { Row }
import server/db { Db, Page, Tx }
import server/http
import server/verbs { Verbs }
import ./access { Login, StaffUser, User, Volunteer }
import ./consent { Channel }
import ./fields { Paging }
import ./people/choosing { Chosen }
import ./queries

pub fn add_routes(edit router: http.Router<Login>) {
  queries.add(edit router, "GET /alumni/:id/consent-history", list_choices)
  router.change("PUT /alumni/:id/consent/:channel", choose)
  router.change("POST /reservations/:id/opt-out", opt_out)
}

data Choice is Json, Row {
  id: Int,
  channel: Channel,
  is_allowed: Bool,
  recorded_by: Int,
  recorded_at: Moment,
}

fn list_choices(caller: StaffUser, edit tx: Tx, id: Int, paging: Paging) -> Page<Choice> {
  person_id = caller.user.person_id(edit tx, id)
  tx.page<Choice>(caller.user.choices().where("alumnus_id = {person_id}"), "id", paging.page())
}

data NewChoice is Json { is_allowed: Bool }

// A volunteer can pass on a classmate's no, but can't give themselves a yes.
fn choose(user: User, edit tx: Tx, id: Int, channel: Channel, choice: NewChoice) -> Chosen {
  claim before choosing.apply(_, by, person_id, changed, is_allowed) {
    by == user
      and User.person_id(user, _, id) returned person_id
      and changed == channel
      and is_allowed == choice.is_allowed
      and (user.class_year is none or not is_allowed)
  }

  claim if succeeds { choosing.apply returned result }
  claim choosing.apply.calls.size <= 1
  claim never uses Db.write except [choosing.apply]

  person_id = user.person_id(edit tx, id)
  if choice.is_allowed and not user.is_staff() {
    fail error.forbidden("only staff may record that someone allows contact")
  }

  choosing.apply(edit tx, user, person_id, channel, choice.is_allowed)
}

data OptOut is Json { channel: Channel }

// Passes on a no from someone whom the volunteer has ever reserved. The two may be in different
// classes by now, so the reply shows nothing.
fn opt_out(volunteer: Volunteer, edit tx: Tx, id: Int, no: OptOut) {
  claim before choosing.apply(_, by, person_id, changed, is_allowed) {
    by == volunteer.user
      and reserved_person(_, volunteer, id) returned person_id
      and changed == no.channel
      and not is_allowed
  }

  // Once the reservation is found, nothing about it or the person can keep the no out.
  claim after reserved_person returned _ { choosing.apply called }
  claim if succeeds { choosing.apply returned _ }
  claim choosing.apply.calls.size <= 1
  claim never uses Db.write except [choosing.apply]

  person_id = reserved_person(edit tx, volunteer, id)
  _ = choosing.apply(edit tx, volunteer.user, person_id, no.channel, is_allowed: false)
}

// A merge moves reservations too, so this is never a duplicate's id.
fn reserved_person(edit tx: Tx, volunteer: Volunteer, reservation_id: Int) -> Int {
  error.found(
    tx.one<Int>(
      "select alumnus_id from {volunteer.user.reservations()} where id = {reservation_id}"
    )
  )
}
