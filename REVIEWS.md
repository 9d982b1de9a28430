# Reviews

## 2027-01-07, at 62227df

One small bug. I found no way to break consent, the cap, the quota or a merge, or to see another class.

### What I tried
All of it ran against the real server and Postgres. Time passed by moving the stored times back.
- 30,000 random steps against a separate model of README.md and NOTES.md, with merges, strikes,
  outcomes, late contacts, retries and both kinds of change of class. Every answer agreed.
- 50,000 requests, 16 at a time, to two servers, one of which was killed every 15 seconds. No rule
  broke, and no retried reservation or contact was lost or doubled. Twelve got a 503, and then went through.
- Odd JSON, text, ids and queries; strangers; a body that arrived after a change of class; dropped
  database connections; and a wait across a change of the clocks. None got a 500.
- 160,000 alumni, each with a contact and an open reservation, while volunteers worked. Progress took
  2 seconds, a change of the cap 5, and a close 22.

### Bugs
1. **A retry of a very large change gets a 409, and not its first reply.**
   - Input: a campaign has 155,800 open reservations, with six-digit ids for the most part. Send
     `POST /campaigns/:id/close` with an `idempotency-key`, and then again with the same key.
   - Right answer: the first 200, with its `cancelled_reservations`. README.md says "A retry gets the
     first reply", with no exception for size, and gives figures for up to 380,000 open reservations.
   - What it did: 409 `already_done`, a code that README.md doesn't list. So did a retry of
     `PATCH /accounts/:id` that had cancelled 300,000. The change itself is made once and is right, but
     a caller who missed the reply doesn't get the list.

### For the owner to decide
I saw each of these. They follow from gaps that README.md or NOTES.md names, and could hurt someone.
1. **A volunteer who has been moved can't pass on a no.** A calls Pat, who asks never to be called
   again, and staff correct A's class before A has logged it. A can log the call late, but recording
   the no is a 404. Pat was then reserved for another call. Should an old reservation let A record a no?
2. **A volunteer who has been moved can still affect their old class, with no deadline.** A's late
   `bad_address` made Pat's phone unusable, and cancelled a classmate's reservation. Any volunteer can
   also log one late contact for each reservation that they released: five went in after a no, with a
   cap of 2. Only a strike undoes these.
3. **A false mark and a merge can lose a good address for good.** The kept record's phone is marked by
   mistake, so a merge replaces it with the duplicate's stale one. Striking the mark doesn't bring it
   back, and no route shows it. Staff get no warning, since a record doesn't show its marks.
4. **A merge can also make `bad_address` mark the wrong address,** though README.md only speaks of
   staff changing one. A reservation on the duplicate shows the kept record's phone after the merge.
   `bad_address` then marks the duplicate's, and the kept one goes to the next volunteer.
5. **Staff can keep a way in that the steps under "When staff leave" don't find.** They add a staff
   account, issue its token, and use that to issue its next one. It's then listed as its own issuer, and
   works after they're revoked. Only replacing every token that account 1 didn't issue ends it.
6. **A very large change can get other volunteers a 503, where README.md says that they wait.** Moving
   a volunteer with 100,000 open reservations succeeded in 16 seconds. Meanwhile eight volunteers of
   other classes reserved as fast as they could, and 3,192 of their 5,419 requests got a 503. The log
   has Postgres's error 53200, at its default settings. With 300,000, the move got a 503 too, and changed
   nothing. At a gentler pace, the close above refused nobody.
