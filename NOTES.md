# Notes

## Open questions about the spec
- **Should there be a limit on how much one volunteer reserves?** There's none, and a release frees
  the room at once. So by reserving and releasing, a volunteer can copy in seconds every address that
  their class allows contact by. They can also hold the whole class, so that nobody else can reserve.
- **When staff leave, should the tokens that they issued end too?** They don't. Staff see each token
  that they issue, for any account but the admin's, and could keep one. For now, replace those too.
- **May two volunteers hold the same person for one campaign?** The spec names only consent and the
  cap as conditions, so they may, as long as the cap has room for both.
- **What if a contact was made, but its reservation ended before it was logged?** Refusing it would
  leave a real contact uncounted. So a plain log is refused, and the volunteer can send it again
  with `allow_late`. It's then marked as late, and counts even if that takes the person over the cap.
  There's no time limit, and a released reservation will do, even after a no or a change of class. So
  a volunteer can save some up, and use them to fill a person's cap and cancel others' reservations.
  Staff can't strike out a false contact.
- **What does a lower cap do to open reservations?** The spec only cancels on a merge. We cancel
  whenever a reservation stops being allowed, for any reason, since that's safer for the alumni.
- **Is "never asked" a consent choice?** Here it isn't. A new record has to say yes or no for each
  way of making contact, so a no that was entered for want of an answer wins in a merge.
- **May volunteers ask who is reachable?** The spec only says that staff can. Volunteers may too, for
  their own class, since they need it to choose whom to reserve.
- **May a volunteer tell how busy other classes are?** Ids are numbered across all classes, so the
  gaps between a volunteer's own show how many records, reservations and contacts others have added,
  though not whose. Hiding that would take random ids, which changes the API. A volunteer who
  records a no also sees the ids of their classmates' reservations that it cancelled.
- **Does a consent history have to be in order of `recorded_at`?** It's in the order that the choices
  took effect. Each has the time when its transaction began, so two that overlap can have their
  times the other way round.
- **Should old consent histories be repaired?** One that was written before the migration
  `the_latest_choice_stands` may end with a choice that lost a race. The record's consent is what
  counts, and recording it again mends the history. We don't add a choice in anyone's name.

## Rules that must always hold
1. Nobody is reserved for a kind of contact that they don't allow.
2. Nobody is reserved beyond the cap, counting recent contacts and open reservations from every
   campaign, even when volunteers ask at once.
3. A reservation that's no longer allowed is cancelled, in the same change that disallowed it.
4. A merge loses no history, and never turns a no into a yes.
5. A contact that was logged is never lost, rewritten or counted twice.
6. A volunteer sees and reserves only people from their own class.
7. The people listed as reachable are exactly those who could be reserved at that moment.
8. A volunteer sees an address only while they hold an open reservation for that channel.
9. A consent choice is never lost or rewritten, and the history ends with the one that stands.
10. A token that was revoked or replaced is refused, even in a request that was already arriving.

## Other rules
- A contact counts from when it's logged, whether or not anyone answered, until exactly one period
  later. A day is 24 hours.
- A cap of 0 stops all outreach, and cancels every open reservation.
- A reservation that has ended never reopens, and nor does a closed campaign.
- A late contact leaves its reservation's status as it was.
- A reservation doesn't need an address to be on file for its channel.
- A merge can't be undone. If both records have an address of one kind, the duplicate's is no longer
  shown. Nor is its name, which a search no longer finds.
- Where merged records disagreed on consent, the history gets a no in the name of whoever merged.
- An account's role and class never change. Revoking its token leaves its reservations to expire.
- Nothing is ever deleted.
