// The route that merges duplicate records.
import error
import json { Json }
import sql { Row }
import server/db { Db, Tx }
import server/http
import server/row
import server/verbs { Verbs }
import ./access { Alumni, Login, StaffUser }
import ./alumni { Changed }
import ./consent { Channel, Consent }
import ./fields { Address, Addresses }
import ./people/choosing
import ./people/loading
import ./people/reviewing
import ./rules { Attempt }

pub fn add_routes(edit router: http.Router<Login>) {
  router.change("POST /alumni/:id/merge", merge)
}

// The names are any text, since one that nobody could have is just a wrong one.
data Duplicate is Json { duplicate_id: Int, kept_name: Text?, duplicate_name: Text? }

// A merge combines consent and addresses. The kept record's name and class stay as they are.
data Record is Row { id: Int, name: Text, class_year: Int, consent: Consent, addresses: Addresses }

// A name that's sent has to be right, even if it wasn't needed.
fn Duplicate.confirms(self, kept: Record, duplicate: Record) -> Bool {
  are_alike = kept.name == duplicate.name and kept.class_year == duplicate.class_year
  (@kept_name == kept.name or (@kept_name is none and are_alike))
    and (@duplicate_name == duplicate.name or (@duplicate_name is none and are_alike))
}

fn Record.better_address(
  self,
  duplicate: Record,
  channel: Channel,
  history: [Attempt],
) -> Address? {
  (own, other) = (@addresses.for_channel(channel), duplicate.addresses.for_channel(channel))
  if rules.is_usable(other, channel, history) and not rules.is_usable(own, channel, history) {
    return other
  }

  own else other
}

spec fn has_usable(record: Record, channel: Channel, history: [Attempt]) -> Bool {
  rules.is_on_file_and_unmarked(record.addresses.for_channel(channel), channel, history)
}

// `history` is from both records.
fn Record.absorb(self, duplicate: Record, history: [Attempt]) -> Record {
  claim result.id == @id
  claim every channel: Channel {
    result.consent.allows(channel)
      == (@consent.allows(channel) and duplicate.consent.allows(channel))
  }

  // A usable address is never replaced, and the person has one if either record did.
  claim every channel: Channel {
    if has_usable(self, channel, history) {
      result.addresses.for_channel(channel) == @addresses.for_channel(channel)
    } else if has_usable(duplicate, channel, history) {
      result.addresses.for_channel(channel) == duplicate.addresses.for_channel(channel)
    }
  }

  addresses = Addresses {
    phone: @better_address(duplicate, :call, history),
    email: @better_address(duplicate, :email, history),
    postal: @better_address(duplicate, :letter, history),
  }

  Record { ..self, consent: @consent.stricter(duplicate.consent), addresses }
}

fn find(edit tx: Tx, caller: StaffUser, id: Int) -> Record {
  row.required(tx.find<Record>(caller.user.alumni(), caller.user.person_id(edit tx, id)))
}

// Whether `kept` was saved with a yes for just the channels that both records allowed.
spec fn saved_stricter(kept: Record, duplicate: Record) -> Bool {
  any Tx.save<Alumni, sql.Everyone, Record>(_, _, was, saved) returned _ {
    was == kept
      and saved.id == kept.id
      and saved.consent.call == (kept.consent.call and duplicate.consent.call)
      and saved.consent.email == (kept.consent.email and duplicate.consent.email)
      and saved.consent.letter == (kept.consent.letter and duplicate.consent.letter)
  }
}

fn merge(caller: StaffUser, edit tx: Tx, id: Int, named: Duplicate) -> Changed {
  claim if succeeds {
    any find(_, _, first) returned kept {
      any find(_, _, second) returned duplicate {
        first == id
          and second == named.duplicate_id
          and kept.id != duplicate.id
          and saved_stricter(kept, duplicate)
          and move_into(_, _, kept.id, duplicate.id) returned _
          and reviewing.reviewed(kept.id, result.cancelled_reservations)
      }
    }
  }

  // Records that differ in name or class are never merged unless staff named both.
  claim before move_into(_, _, kept_id, duplicate_id) {
    any find returned kept {
      any find returned duplicate {
        kept.id == kept_id
          and duplicate.id == duplicate_id
          and ((kept.name == duplicate.name and kept.class_year == duplicate.class_year)
            or (named.kept_name == kept.name and named.duplicate_name == duplicate.name))
      }
    }
  }

  // Nothing undoes the merge, and the review sees all of it.
  claim Tx.save.calls.size <= 1
  claim before Db.write { reviewing.review never returned _ }

  kept = find(edit tx, caller, id)
  duplicate = find(edit tx, caller, named.duplicate_id)
  if kept.id == duplicate.id {
    fail error.conflict("those are already the same person", code: "same_person")
  }

  if not named.confirms(kept, duplicate) {
    fail error.conflict(
      "kept_name and duplicate_name must be their exact names, and are needed if name or class differ",
      code: "not_confirmed",
    )
  }

  merged = kept.absorb(duplicate, loading.attempts_on(edit tx, [kept.id, duplicate.id]))
  tx.save(access.alumni_for_staff(caller), kept, merged)
  move_into(edit tx, caller, kept.id, duplicate.id)

  // Where the two histories disagree, the combined one has to end with the choice that now stands.
  for channel in Channel.all {
    if kept.consent.allows(channel) != duplicate.consent.allows(channel) {
      choosing.record(edit tx, caller.user, kept.id, channel, merged.consent.allows(channel))
    }
  }

  alumni.after_change(edit tx, caller.user, kept.id)
}

// Makes the duplicate's id name the kept record, and gives that record its history.
fn move_into(edit tx: Tx, caller: StaffUser, kept_id: Int, duplicate_id: Int) {
  // Records that were merged into the duplicate move too, so none is ever two steps from its
  // person.
  tx.execute("""
    update {access.alumni_for_staff(caller)} set merged_into = {kept_id}
    where id = {duplicate_id} or merged_into = {duplicate_id}
    """)

  // Contacts follow their reservations, by their foreign key.
  user = caller.user
  tx.execute(
    "update {user.reservations()} set alumnus_id = {kept_id} where alumnus_id = {duplicate_id}"
  )
  tx.execute("update {user.choices()} set alumnus_id = {kept_id} where alumnus_id = {duplicate_id}")
}
