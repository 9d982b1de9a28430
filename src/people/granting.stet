// Grants a reservation, and uses it, if the rules agree.
import server/db { Db, Tx }
import server/row
import ../access { Volunteer }
import ../consent { Channel }
import ../fields { Address, ClassYear }
import ../refusals
import ../rules { Person, Request, Usage }
import ./loading { Present }
import ./reviewing

const reservation_lifetime = 72h

// The database counts these, since there may be 100,000.
fn usage_of(edit tx: Tx, volunteer_id: Int, now: Moment) -> Usage {
  row.required(tx.one<Usage>("""
    select max_reservations, (
      select count(*) from {access.all_reservations()}
      where volunteer_id = {volunteer_id} and created_at >= {rules.quota_start(now)}) as granted
    from {access.quota()}
    """))
}

// A reservation as it's first saved.
data Grant {
  alumnus_id: Int,
  campaign_id: Int,
  volunteer_id: Int,
  class_year: ClassYear,
  channel: Channel,
  address: Address?,  // What a `bad_address` would mark.
  created_at: Moment,
  expires_at: Moment,
}

// Whether the rule agreed to exactly this reservation: its person and its campaign as they were
// loaded, its class, channel, address and time, and the cap that's stored.
spec fn rule_allowed(grant: Grant) -> Bool {
  any Person.refusal(person, asked, cap, now) returned answer {
    answer is none
      and asked.channel == grant.channel
      and grant.address == person.addresses.for_channel(grant.channel)
      and asked.class_year == grant.class_year
      and now == grant.created_at
      and loading.is_as_stored(person, grant.alumnus_id, cap, now)
      and any loading.terms_of(_, id) returned terms {
        id == grant.campaign_id and identical(terms, asked.terms)
      }
  }
}

// Whether this reservation fits in its volunteer's quota, along with those counted at its time.
spec fn quota_allowed(grant: Grant) -> Bool {
  any usage_of(_, volunteer_id, now) returned usage {
    volunteer_id == grant.volunteer_id
      and now == grant.created_at
      and usage.granted + 1 <= usage.quota.max_reservations
  }
}

// Returns the new reservation's id, or fails with the reason that it's refused.
pub fn reserve(
  edit tx: Tx,
  volunteer: Volunteer,
  person_id: Int,
  campaign_id: Int,
  channel: Channel,
) -> Int {
  // What's saved is what was asked for, and the rule agreed to it.
  claim before save_grant(_, grant) {
    grant.alumnus_id == person_id
      and grant.campaign_id == campaign_id
      and grant.channel == channel
      and grant.volunteer_id == volunteer.user.id
      and grant.class_year == volunteer.class_year
      and grant.expires_at == grant.created_at + 72h
      and rule_allowed(grant)
      and quota_allowed(grant)
  }

  claim save_grant.calls.size <= 1
  claim if succeeds { last save_grant returned id and id == result }

  // Every other refusal comes before the quota's. Once both agree, only the database can stop it.
  claim before usage_of { Person.refusal returned none }
  claim after Person.refusal returned none { usage_of called }
  claim after usage_of returned usage {
    usage.granted >= usage.quota.max_reservations or save_grant called
  }

  terms = loading.terms_of(edit tx, campaign_id)
  Present { cap, now } = loading.present(edit tx)
  person = loading.load_one(edit tx, person_id, cap, now)

  request = Request { terms, channel, class_year: volunteer.class_year }
  if person.refusal(request, cap, now) is some(refusal) { fail refusals.as_error(refusal) }
  if not usage_of(edit tx, volunteer.user.id, now).has_quota_left() {
    fail refusals.quota_reached()
  }

  // This marks the ones that have expired, so they aren't loaded again.
  _ = reviewing.end_disallowed(edit tx, [person], cap, now)

  save_grant(edit tx, Grant {
    alumnus_id: person_id,
    campaign_id,
    volunteer_id: volunteer.user.id,
    class_year: volunteer.class_year,
    channel,
    address: person.addresses.for_channel(channel),
    created_at: now,
    expires_at: now + reservation_lifetime,
  })
}

fn save_grant(edit tx: Tx, grant: Grant) -> Int {
  row.required(tx.execute_one<Int>("""
    insert into {access.all_reservations()}
      (alumnus_id, campaign_id, volunteer_id, class_year, channel, granted_address, created_at,
        expires_at)
    values ({grant.alumnus_id}, {grant.campaign_id}, {grant.volunteer_id}, {grant.class_year},
      {grant.channel}, {grant.address}, {grant.created_at}, {grant.expires_at})
    returning id
    """))
}

// Marks the reservation as used, or returns false if it has ended.
pub fn use_reservation(edit tx: Tx, person_id: Int, id: Int) -> Bool {
  claim if succeeds {
    any Person.may_use(person, asked_id, cap, now) returned answer {
      answer == result and asked_id == id and loading.is_as_stored(person, person_id, cap, now)
    }
  }

  claim before Db.write { Person.may_use returned true }

  Present { cap, now } = loading.present(edit tx)
  if not loading.load_one(edit tx, person_id, cap, now).may_use(id, cap, now) { return false }
  tx.must_change("update {access.all_reservations()} set status = 'used' where id = {id}")
  true
}
