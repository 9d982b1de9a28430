# Notes

## Open questions about the spec
None.

## Rules that must always hold
1. Nobody is reserved for a kind of contact that they don't allow.
2. Nobody is reserved beyond the cap, counting recent contacts that aren't struck and open
   reservations from every campaign, even when volunteers ask at once.
3. A reservation that's no longer allowed is cancelled, in the same change that disallowed it.
4. A merge loses no history, and never turns a no into a yes.
5. Every logged contact counts against the cap, once, for its period, unless staff struck it. Neither
   a contact nor its strike is ever lost or rewritten.
6. A volunteer sees and reserves only people from their own class, as it is now.
7. The people listed as reachable are exactly those whom a classmate with quota left could reserve at
   that moment.
8. A volunteer sees an address only while they hold an open reservation for that channel.
9. A consent choice is never lost or rewritten, and the history ends with the one that stands.
10. A token that was revoked or replaced is refused, even in a request that was already arriving.
11. No volunteer is granted a reservation beyond the quota, even when they ask for several at once.
12. Nobody has two open reservations for one campaign, or one for a campaign in which they're reached
    or waiting, even when volunteers ask at once or records are merged.
13. No open reservation lacks a usable address.
14. A campaign's six counts add up to `people`, and a class's `ready` is exactly the length of its
    reachable list.
15. Correcting an account keeps its id, role, token and token issuer, and what counts against its quota.
16. Correcting an account never loses or rewrites a contact or a consent choice.
17. A volunteer can always record a no for someone whom they have reserved, and learns nothing of
    another class by it.
18. Records that differ in name or class are never merged unless staff named both.
19. No list or report ignores a filter that it was sent.

## Other rules
- The quota is how many reservations one volunteer is granted in any 24 hours, across all campaigns.
  Each counts from its grant until exactly 24 hours later, whatever becomes of it, even if it was
  granted before there was a quota. A refusal doesn't count, nor does a retry with the same
  idempotency key.
- Every other refusal comes before `quota_reached`.
- A lower quota cancels nothing, and the quota never stops a volunteer logging a contact or recording
  a no.
- Reservations are reviewed oldest first, each against those that stay. So if the cap has room for
  neither of two in one campaign, both are cancelled with `cap_reached`.
- A reservation that has expired is never cancelled, and keeps nobody else out, even in an upgrade.
- A no, a stricter cap, a change of class and a close all cancel the reservations that they rule out.
- Consent is only yes or no. So a no that was entered for want of an answer wins in a merge.
- Volunteers may ask who is reachable in their own class.
- Ids are numbered across classes, and a volunteer's `PUT` of a no lists the reservations that it
  cancelled, whoever held them.
- An opt-out logs no contact. Each one adds a no to the history, even if that was already the choice,
  and overrides any yes that staff have recorded since the reservation.
- A consent history is in the order of effect, so two choices that overlap can have `recorded_at` the
  other way round. Old ones aren't repaired: one from before the migration `the_latest_choice_stands`
  may end with a choice that lost a race, until the record's consent is recorded again.
- A contact counts from when it's logged, whether or not anyone answered, until exactly one period
  later. A day is 24 hours.
- A cap of 0 stops all outreach, and cancels every open reservation.
- A reservation that has ended never reopens, and nor does a closed campaign.
- A late contact has no deadline, and any reservation that ended unused will do, even after a no or a
  change of the person's or the volunteer's class. It counts even if that takes the person over the cap,
  and leaves its reservation's status as it was.
- Staff may strike any contact, late or on time, once. It then counts against the cap nowhere, even
  after a merge or a change of the cap, and stays in the history as it was logged.
- A strike changes no reservation, so what the contact cancelled stays cancelled, and its own can't be
  logged again.
- Of a strike, the contact's volunteer sees only `struck_at`. Its reason is kept as it was sent, even
  if that's only spaces.
- A token goes on working when its issuer's is revoked. Only its latest issuer is shown, and none for
  a token from before issuers were recorded.
- A mark is on exactly one text, for one channel of one person. Another spelling of it is usable, and
  so is the same text on someone else's record, until the two are merged.
- Only a strike undoes a `reached`, a wait or a mark. A later contact doesn't, nor does saving the
  address again.
- A late contact's outcome has its full effect, and its wait runs from when it's logged.
- A null `outcome` or `wait_days` is the same as leaving it out.
- `after` and `limit` are only parameters of a list, so on any other GET they're a 400. A bad query is
  refused after a 401 or a 403, and before looking for what the path names.
- The `outcome` filter lists struck contacts too.
- A merge can't be undone. If both records have an address of one kind, the one that loses is no longer
  shown, even if its mark is later struck. Nor is the duplicate's name, which a search no longer finds.
- If neither of two merged addresses is usable, the kept record's stays, and a marked one still fills
  a blank.
- Where merged records disagreed on consent, the history gets a no in the name of whoever merged.
- An account's role never changes. Revoking its token leaves its reservations to expire.
- Changing a volunteer's class cancels all their open reservations with `other_class`, by rules 3 and
  6, even if they have no token. Changing it back reopens none. They can still log a late contact for
  each.
- In a correction, a null `name` is a 400, and so is a null `class_year` for a volunteer. For staff, a
  null `class_year` changes nothing.
- A retry of a contact or a no gets its first reply, even if the volunteer or the person has since
  changed class.
- Nothing is ever deleted.
