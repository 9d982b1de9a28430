# Notes

## Open questions about the spec
- **May two volunteers hold the same person for one campaign?** The spec names only consent and the
  cap as conditions, so they may, as long as the cap has room for both.
- **What if a contact was made, but its reservation ended before it was logged?** Refusing it would
  leave a real contact uncounted. So a plain log is refused, and the volunteer can send it again
  marked as late. It then counts against the cap, and is the one way for a history to exceed it.
- **What does a lower cap do to open reservations?** The spec only cancels on a merge. We cancel
  whenever a reservation stops being allowed, for any reason, since that's safer for the alumni.
- **Is "never asked" a consent choice?** Here it isn't. A new record has to say yes or no for each
  way of making contact, so a no that was entered for want of an answer wins in a merge.

## Rules that must always hold
1. Nobody is reserved for a kind of contact that they don't allow.
2. Nobody is reserved beyond the cap, counting recent contacts and open reservations from every
   campaign, even when volunteers ask at once.
3. A reservation that's no longer allowed is cancelled, in the same change that disallowed it.
4. A merge loses no history, and never turns a no into a yes.
5. A contact that was logged is never lost, rewritten or counted twice.
6. A volunteer sees and reserves only people from their own class.
7. The people listed as reachable are exactly those who could be reserved at that moment.
