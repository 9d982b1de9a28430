# Reviews

## 2027-01-07, at 62227df

One small bug. I found no way to break consent, the cap, the quota or a merge, or to see another class.

### What I tried
All of it ran against the real server and Postgres. Time passed by moving the stored times back.
- 30,000 random steps against a separate model of README.md and NOTES.md, with merges, strikes,
  outcomes, late contacts, retries and both kinds of change of class. Every answer agreed.
- 50,000 requests, 16 at a time, to two servers, one of which was killed every 15 seconds. No rule
  broke, and no retried reservation or contact was lost or doubled. Twelve got a 503, and then went through.
- Odd JSON, text, ids and queries; strangers; a body that arrived after a change of class; dropped
  database connections; and a wait across a change of the clocks. None got a 500.
- 160,000 alumni, each with a contact and an open reservation, while volunteers worked. Progress took
  2 seconds, a change of the cap 5, and a close 22.

### Bugs
1. **A retry of a very large change gets a 409, and not its first reply.**
   - Input: a campaign has 155,800 open reservations, with six-digit ids for the most part. Send
     `POST /campaigns/:id/close` with an `idempotency-key`, and then again with the same key.
   - Right answer: the first 200, with its `cancelled_reservations`. README.md says "A retry gets the
     first reply", with no exception for size, and gives figures for up to 380,000 open reservations.
   - What it did: 409 `already_done`, a code that README.md doesn't list. So did a retry of
     `PATCH /accounts/:id` that had cancelled 300,000. The change itself is made once and is right, but
     a caller who missed the reply doesn't get the list.

### For the owner to decide
I saw each of these. They follow from gaps that README.md or NOTES.md names, and could hurt someone.
1. **A volunteer who has been moved can't pass on a no.** A calls Pat, who asks never to be called
   again, and staff correct A's class before A has logged it. A can log the call late, but recording
   the no is a 404. Pat was then reserved for another call. Should an old reservation let A record a no?
2. **A volunteer who has been moved can still affect their old class, with no deadline.** A's late
   `bad_address` made Pat's phone unusable, and cancelled a classmate's reservation. Any volunteer can
   also log one late contact for each reservation that they released: five went in after a no, with a
   cap of 2. Only a strike undoes these.
3. **A false mark and a merge can lose a good address for good.** The kept record's phone is marked by
   mistake, so a merge replaces it with the duplicate's stale one. Striking the mark doesn't bring it
   back, and no route shows it. Staff get no warning, since a record doesn't show its marks.
4. **A merge can also make `bad_address` mark the wrong address,** though README.md only speaks of
   staff changing one. A reservation on the duplicate shows the kept record's phone after the merge.
   `bad_address` then marks the duplicate's, and the kept one goes to the next volunteer.
5. **Staff can keep a way in that the steps under "When staff leave" don't find.** They add a staff
   account, issue its token, and use that to issue its next one. It's then listed as its own issuer, and
   works after they're revoked. Only replacing every token that account 1 didn't issue ends it.
6. **A very large change can get other volunteers a 503, where README.md says that they wait.** Moving
   a volunteer with 100,000 open reservations succeeded in 16 seconds. Meanwhile eight volunteers of
   other classes reserved as fast as they could, and 3,192 of their 5,419 requests got a 503. The log
   has Postgres's error 53200, at its default settings. With 300,000, the move got a 503 too, and changed
   nothing. At a gentler pace, the close above refused nobody.

## 2027-01-07, at a6229c9

One bug, in progress for a large college. I looked where the review above didn't, and also found no way
to break consent, the cap, the quota or a merge. The code hasn't changed, so its findings still stand.

### What I tried
All of it ran against the real server and Postgres 15, at its default settings, on four cores.
- Upgrades from four older builds, each filled by random requests, and through all four in turn, with
  three new copies starting at once. Exactly the right reservations were cancelled, no history changed,
  and 6,662 retries from before an upgrade were answered as README.md says.
- An upgrade with 100,000 open reservations, killed twelve times. It then finished, and was right.
- The last release serving volunteers while this one migrated and changed their classes. No rule broke.
- 400 reservations that expired, by the real clock, while a contact raced a new reservation for the
  last room under the cap. Never did both succeed.
- A backup and restore, paging across two builds, a new `ADMIN_TOKEN`, `HOSTS`, partial corrections of
  addresses, accented names and README.md's example. None went wrong, though a search needs the accents.
- 100,000 alumni with up to ten years of history, loaded by SQL. Reserving, merging and every list that
  I tried took about a second at most. Progress didn't.

### Bugs
1. **Progress for everyone slows with each past campaign, and fails when several staff ask at once.**
   - Input: 100,000 alumni, and a campaign every 91 days in which each was contacted once, 60% with
     `reached` and the rest with `no_answer`. Send `GET /campaigns/:id/progress` for a new campaign.
   - Right answer: 200 with the counts, in a few seconds. The ticket that added it (499ff1f) says
     "Progress for 100,000 alumni should take a few seconds at most". README.md gives 0.9 seconds, or
     2.5 for ten at once, with no exception for history, and nothing is ever deleted.
   - What it did, on an otherwise quiet server:

     | Past campaigns | One request | Ten at once |
     |-|-|-|
     | 4 | 1 second | All 200, in 3 seconds |
     | 20 | 10 seconds | Two got a 500, and the rest took 18 seconds |
     | 40 | 19 seconds | Two got a 500, and eight a 504 after 30 seconds |

     With 40, five at once all got a 504. The 500 says "this needs more CPU time than a request's limit
     of 250 ms". Two of ten also got it with 500,000 alumni and no history. One class's progress took a
     second at most, and no count that came back was wrong.

### For the owner to decide
I saw each of these. None breaks a rule that's written down, but each could hurt someone.
1. **One mistyped `duplicate_id` merges two strangers for good.** Sam Roy of 2005 was merged into Pat
   Lee of 1990, with no warning. A volunteer who reserved Pat was then given Sam's phone, and no route
   shows Sam's name, class or email again. Should a merge across classes or names need confirming?
2. **One volunteer can still put a whole class out of reach, by recording noes.** With a quota of 1 and
   no reservation, one said no to every channel for 300 classmates in 3 seconds, which cancelled another
   volunteer's 50 reservations. No route lists choices by who recorded them, so staff have to read each
   person's history, and restore each yes by hand.
3. **A filter that a list doesn't have is ignored, with no warning,** though an unknown field in a body is
   a 400. `GET /reservations?volunteer_id=2` and `GET /contacts?alumnus_id=1` each listed everyone's, and
   each of those filters works on the other list. Staff who release or strike all that's listed would hit
   other people's, and neither can be undone.
4. **A retry after a day can turn a no back into a yes.** Staff's yes is saved, and a volunteer then
   records a no. The yes is sent again with its key, over a day later. The person was then reserved.
5. **A merge can bring back a bad address in another spelling.** The kept record's 555-0100 was marked,
   and the duplicate's 555 0100 replaced it, and went to the next volunteer.
6. **Changing the cap also slows with history, and volunteers may wait for it.** With 40 past campaigns
   and 100,000 open reservations, raising it took 15 seconds and a cap of 0 took 21. README.md's 3 seconds
   is from before there were outcomes.
