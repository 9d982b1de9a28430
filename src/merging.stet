// The route that merges duplicate records.
import error
import json { Json }
import sql { Row }
import server/db { Tx }
import server/http
import server/row
import server/verbs { Verbs }
import ./access { StaffUser }
import ./alumni { Addresses, Changed }
import ./choices
import ./consent { Channel, Consent }

pub fn add_routes(edit router: http.Router<Text>) { router.change("POST /alumni/:id/merge", merge) }

data Duplicate is Json { duplicate_id: Int }

// The part of a record that a merge combines. The kept record's name and class stay as they are.
data Record is Row { id: Int, consent: Consent, addresses: Addresses }

fn Record.absorb(self, duplicate: Record) -> Record {
  claim result.id == @id
  claim every channel: Channel {
    result.consent.allows(channel)
      == (@consent.allows(channel) and duplicate.consent.allows(channel))
  }

  addresses = Addresses {
    phone: @addresses.phone else duplicate.addresses.phone,
    email: @addresses.email else duplicate.addresses.email,
    postal: @addresses.postal else duplicate.addresses.postal,
  }

  Record { id: @id, consent: @consent.stricter(duplicate.consent), addresses }
}

fn find(edit tx: Tx, caller: StaffUser, id: Int) -> Record {
  row.required(tx.find<Record>(caller.user.alumni(), caller.user.person_id(edit tx, id)))
}

fn merge(caller: StaffUser, edit tx: Tx, id: Int, named: Duplicate) -> Changed {
  kept = find(edit tx, caller, id)
  duplicate = find(edit tx, caller, named.duplicate_id)
  if kept.id == duplicate.id {
    fail error.conflict("those are already the same person", code: "same_person")
  }

  // Records that were merged into the duplicate move too, so none is ever two steps from its
  // person.
  records = access.alumni_for_staff(caller.staff)
  merged = kept.absorb(duplicate)
  tx.save(records, kept, merged)
  tx.execute("""
    update {records} set merged_into = {kept.id}
    where id = {duplicate.id} or merged_into = {duplicate.id}
    """)

  // Contacts follow their reservations, by their foreign key.
  user = caller.user
  tx.execute(
    "update {user.reservations()} set alumnus_id = {kept.id} where alumnus_id = {duplicate.id}"
  )
  tx.execute("update {user.choices()} set alumnus_id = {kept.id} where alumnus_id = {duplicate.id}")

  // Where the two histories disagree, the combined one has to end with the choice that now stands.
  for channel in Channel.all {
    if kept.consent.allows(channel) != duplicate.consent.allows(channel) {
      choices.record(edit tx, user, kept.id, channel, merged.consent.allows(channel))
    }
  }

  alumni.after_change(edit tx, user, kept.id)
}
