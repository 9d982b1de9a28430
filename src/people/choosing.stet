// Saves a person's consent.
import error
import sql { Row }
import server/db { Tx }
import ../access { Alumni }
import ../consent { Channel, Consent }

data Stored is Row { id: Int, consent: Consent }

// Returns the person's consent as it now is. Follow this with a `review`.
pub fn change_consent(edit tx: Tx, person_id: Int, channel: Channel, is_allowed: Bool) -> Consent {
  claim if succeeds {
    any Tx.save<Alumni, sql.Everyone, Stored>(_, _, was, saved) returned _ {
      saved == Stored { ..was, consent: was.consent.with_choice(channel, is_allowed) }
        and saved.consent == result
    }
  }

  stored = error.found(tx.find<Stored>(access.all_alumni(), person_id))
  consent = stored.consent.with_choice(channel, is_allowed)
  tx.save(access.all_alumni(), stored, Stored { ..stored, consent })
  consent
}
