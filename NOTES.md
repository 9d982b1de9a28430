# Notes

## Open questions about the spec
None.

## Rules that must always hold
These hold even when requests arrive at once, records are merged or accounts are corrected.

1. No open reservation is for a kind of contact that its person doesn't allow, or has no usable
   address for.
2. Nobody is reserved beyond the cap, counting recent contacts that aren't struck and open
   reservations from every campaign.
3. Nobody has two open reservations for one campaign, or one for a campaign in which they're reached
   or waiting.
4. No volunteer is granted a reservation beyond the quota.
5. A reservation that's no longer allowed is cancelled, in the same change that disallowed it.
6. Every logged contact counts against the cap, once, for its period, unless staff struck it.
7. No history is ever lost or rewritten, whether it's a contact, a strike or a consent choice. A
   consent history ends with the choice that stands.
8. A merge never turns a no into a yes, and never joins records that differ in name or class unless
   staff named both.
9. A volunteer sees and reserves only people from their own class, as it is now. They see an address
   only while they hold an open reservation for that channel.
10. A volunteer can always record a no for someone whom they have reserved, and learns nothing of
    another class by it.
11. The people listed as reachable are exactly those whom a classmate with quota left could reserve at
    that moment. Progress counts just those as `ready`, and its six counts add up to `people`.
12. A token that was revoked or replaced is refused, even in a request that was already arriving.
13. Correcting an account keeps its id, role, token and token issuer, and what counts against its quota.
14. No list or report ignores a filter that it was sent.

## Other rules
These are the ones that neither SPEC.md nor README.md gives.

### The cap and the quota
- A contact counts from when it's logged until exactly one period later. A day is 24 hours.
- A cap of 0 stops all outreach, and cancels every open reservation.
- A reservation counts against the quota from its grant until exactly 24 hours later, in any campaign
  and whatever becomes of it, even if it was granted before there was a quota. A refusal doesn't count,
  nor does a retry with the same idempotency key.
- A lower quota cancels nothing, and the quota never stops a volunteer logging a contact or recording
  a no.

### Reservations
- Reservations are reviewed oldest first, each against those that stay. So if the cap has room for
  neither of two in one campaign, both are cancelled with `cap_reached`.
- A reservation that has expired is never cancelled, and keeps nobody else out, even in an upgrade.
- Revoking a volunteer's token leaves their reservations to expire, but changing their class cancels
  them even if they have no token.

### Consent
- Consent is only yes or no. So a no that was entered for want of an answer wins in a merge.
- An opt-out logs no contact. Each one adds a no to the history, even if that was already the choice.
- A consent history is in the order of effect, so two choices that overlap can have `recorded_at` the
  other way round. One from before the migration `the_latest_choice_stands` may end with a choice that
  lost a race, until the record's consent is recorded again.

### Contacts, outcomes and strikes
- Any reservation that ended unused will do for a late contact, however old, even after a no or a
  change of the person's class. The contact leaves that reservation's status as it was. Its outcome
  has its full effect, and its wait runs from when it's logged.
- A mark is on exactly one text, so another spelling of it is usable. So is the same text on someone
  else's record, until the two are merged.
- Only a strike undoes a `reached`, a wait or a mark. A later contact doesn't, nor does saving the
  address again.
- Staff may strike any contact, late or on time. The `outcome` filter still lists it. The reason is
  kept as it was sent, even if that's only spaces.
- A strike changes no reservation, so what the contact cancelled stays cancelled, and its own can't be
  logged again.

### Merges
- If both records have an address of one kind, the one that loses is no longer shown. Nor is the
  duplicate's name, which a search no longer finds.
- If neither of two addresses is usable, the kept record's stays, and a marked one still fills a blank.
- Where the records disagreed on consent, the history gets a no in the name of whoever merged.

### Requests
- A null `outcome` or `wait_days` is the same as leaving it out.
- In a correction, a null `name` is a 400, and so is a null `class_year` for a volunteer. For staff, a
  null `class_year` changes nothing.
- `after` and `limit` are only parameters of a list, so on any other GET they're a 400. A bad query is
  refused after a 401 or a 403, and before looking for what the path names.
- A retry of a contact or a no gets its first reply, even if the volunteer or the person has since
  changed class.
- No request deletes anything, or changes an account's role.
