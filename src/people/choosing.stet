// Makes a consent choice take effect, and keeps the history of choices.
import error
import json { Json }
import sql { Row }
import server/db { Db, Tx }
import ../access { Alumni, User }
import ../consent { Channel, Consent }
import ./reviewing

// A person's consent after a choice, and the reservations that it ruled out.
pub data Chosen is Json { consent: Consent, cancelled_reservations: List<Int> }

// Saves the choice, adds it to the history and reviews the person. The caller decides whether `by`
// may make it.
pub fn apply(edit tx: Tx, by: User, person_id: Int, channel: Channel, is_allowed: Bool) -> Chosen {
  // Nothing can keep the choice from being sent to be saved, and no other choice is.
  claim change_consent called
  claim before change_consent(_, id, changed, allowed) {
    id == person_id and changed == channel and allowed == is_allowed
  }

  claim if succeeds {
    change_consent returned result.consent
      and record(_, by, person_id, channel, is_allowed) returned _
      and reviewing.reviewed(person_id, result.cancelled_reservations)
  }

  // No second save changes another channel, and the review sees the choice.
  claim Tx.save.calls.size <= 1
  claim before Db.write { reviewing.review never returned _ }

  consent = change_consent(edit tx, person_id, channel, is_allowed)
  record(edit tx, by, person_id, channel, is_allowed)
  Chosen { consent, cancelled_reservations: reviewing.review(edit tx, [person_id]) }
}

data Stored is Row { id: Int, consent: Consent }

// Returns the person's consent as it now is.
fn change_consent(edit tx: Tx, person_id: Int, channel: Channel, is_allowed: Bool) -> Consent {
  claim if succeeds {
    any Tx.save<Alumni, sql.Everyone, Stored>(_, _, was, saved) returned _ {
      saved == Stored { ..was, consent: was.consent.with_choice(channel, is_allowed) }
        and saved.consent == result
    }
  }

  stored = error.found(tx.find<Stored>(access.all_alumni(), person_id))
  consent = stored.consent.with_choice(channel, is_allowed)
  tx.save(access.all_alumni(), stored, Stored { ..stored, consent })
  consent
}

// Only adds a choice to the history. A new record and a merge save their consent themselves.
pub fn record(edit tx: Tx, by: User, person_id: Int, channel: Channel, is_allowed: Bool) {
  tx.execute("""
    insert into {by.choices()} (alumnus_id, channel, is_allowed, recorded_by)
    values ({person_id}, {channel}, {is_allowed}, {by.id})
    """)
}
