# Consent Based Alumni Outreach

A college's alumni office has volunteers call and write to their old classmates, for reunions and for
fundraising. This HTTP service tells the volunteers whom they may contact. Its purpose is that nobody is
contacted too often, or in a way that they've refused, however many campaigns and volunteers there are.
It keeps its data in Postgres.

Staff keep the records of alumni and run the campaigns. A volunteer *reserves* a classmate before
getting in touch, which shows them the address, and afterwards logs the *contact*. The service grants
a reservation only if the person allows that kind of contact and has room under the *cap*, which is how
often one person may be contacted in a period. Recent contacts and open reservations from every
campaign count against the cap.

## Try it

You need Stet and Postgres 14 or later, and this example also uses `curl`, `jq` and `openssl`. From the
project's top, build the server and start it on a new development database. Its log will appear among
the replies.

    stet build
    export ADMIN_TOKEN=$(openssl rand -hex 16)
    DATA=$(mktemp -d) kit/bin/with-database tmp/main &
    until curl -sf 127.0.0.1:8080/healthz; do sleep 1; done

`ADMIN_TOKEN` signs in as account 1, the first member of staff. Use it to add a volunteer called Ann,
her classmate Pat and a campaign:

    api() { curl -s "127.0.0.1:8080$2" -H "Authorization: Bearer $1" --json "$3"; echo; }
    api $ADMIN_TOKEN /accounts '{"name": "Ann", "role": "volunteer", "class_year": 1990}'
    ANN=$(api $ADMIN_TOKEN /accounts/2/token '' | jq -r .token)
    api $ADMIN_TOKEN /alumni '{"name": "Pat", "class_year": 1990, "addresses": {"phone": "555-0100"},
      "consent": {"call": true, "email": false, "letter": true}}'
    api $ADMIN_TOKEN /campaigns '{"name": "Reunion", "channels": ["call", "email"]}'

Pat doesn't allow email, so Ann's first request is refused with the code `no_consent`. Her second is
granted, and shows Pat's phone number. She then logs the call, and the last line stops the server.

    api $ANN /reservations '{"alumnus_id": 1, "campaign_id": 1, "channel": "email"}'
    api $ANN /reservations '{"alumnus_id": 1, "campaign_id": 1, "channel": "call"}'
    api $ANN /reservations/1/contact '{"note": "Coming in June", "outcome": "reached"}'
    kill $!

## How it works

**Consent.** A *channel* is a way of making contact, and is `call`, `email` or `letter`. Each person's
record has a yes or a no for each channel, and a history of those choices. Staff can record either
answer, but a volunteer can only record a no. An *opt-out* is a no that a volunteer records through one
of their reservations, which works even if the two are no longer classmates.

**Reservations.** A reservation is for one person, one campaign and one channel. It stays open, and
*holds* the person for that campaign, until it's used for a contact, released, cancelled or 72 hours
old. A campaign has at most one open reservation for a person. The *quota* limits how many reservations
one volunteer is granted in any 24 hours. When something changes, such as a person's consent, the
service *reviews* their open reservations, and cancels those that it would no longer allow.

**Late contacts.** A contact is *on time* if its reservation is still open when it's logged. A
volunteer who made a contact, but whose reservation has since ended, can still log it as *late*, by
sending `allow_late`. A late contact counts against the cap even if that takes the person over it.

**Outcomes.** A volunteer can say what came of a contact. It counts against the cap whatever they say.

| Outcome | What it does |
|-|-|
| `reached` | The person is *reached*, and can't be reserved for this campaign again, by any channel. |
| `try_later` | The person is *waiting*, and can't be reserved for this campaign until the contact's `wait_until`. This needs `wait_days`, from 1 to 90. |
| `bad_address` | This *marks* the address that was on file for that channel when the reservation was granted. A marked address can't be used for that person and channel in any campaign. An address is *usable* if it's on file and not marked. |
| `no_answer`, or none | This has no other effect. |

**Strikes.** Staff can *strike* a contact that's false. It stays in the history, but no longer counts
against the cap, and its outcome stops having any effect. A strike can't be undone.

**Merges.** Staff can *merge* a duplicate record into the one that they want to keep. The person then
has both histories, and allows only the channels that both records allowed. A merge can't be undone.

**Progress.** Staff can list who in a class is still *reachable* for a campaign, which means that a
classmate with quota left could reserve them now. They can also see a campaign's progress, even after
it's closed. That counts each person once, by their present class, under the first heading that fits:

1. They are `reached` for this campaign.
2. They are `held` by an open reservation for it.
3. They are `waiting` for it.
4. They are `ready` if they're reachable.
5. They are `capped` if they would be reachable but for the cap.
6. Everyone else is `unreachable`.

NOTES.md lists the rules that must always hold, and the finer points.

## What's proved, checked and tested

`stet prove` checks the proofs, which cover every input. `stet test --scripts` runs the tests, and the
scripts in slow/ try the largest sizes.

### Proved
**The decisions about one person** are proved as follows. They take the person's record, their contacts
that aren't struck and their reservations as given.
- Apart from the quota, a reservation is allowed exactly when the volunteer is a classmate, the
  campaign is open and uses the channel, the person allows it and has a usable address for it, they
  aren't reached, waiting or held for that campaign, and their recent contacts and open reservations
  are under the cap.
- A review keeps exactly the oldest of their reservations that are still allowed and fit under the cap.
  No two are for one campaign, and using all of them wouldn't take the person over the cap.
- A contact is only taken as on time if a review would keep its reservation. So the person still allows
  it, and it fits under the cap. A late contact is held to neither.
- They're reachable by exactly the channels that a classmate would be allowed to reserve.
- Their heading in a campaign's progress is the first that fits, and is `ready` exactly when they're
  reachable by some channel. The six counts add up to `people`.
- A merge chooses the kept record's address if it's usable, and otherwise the duplicate's if that is.

A review doesn't look for a closed campaign, or a volunteer who has changed class. Their reservations
are cancelled separately. That none stays open isn't proved, but the database checks it.

**The routes** are proved to follow those decisions in these ways.
- A reservation is sent to be saved exactly when it's allowed, as above, and its volunteer has quota
  left. It's the one that they asked for, and is sent once. The quota is looked at last. Counting what
  they've used of it isn't proved, but the database checks it.
- A contact is only saved as on time if that was the decision for its reservation. Any other needs
  `allow_late`.
- A merge saves a yes for just the channels that both records allowed, and runs the step that moves
  the duplicate's history. If the records that it found differ in name or class, it only runs that
  step when staff sent both names exactly. That a wrong name is refused where none was needed is only
  tested.
- A consent choice changes only its own channel, and is sent to the history. A volunteer's is never
  a yes.
- Once an opt-out's reservation is found, a no for its person and channel is sent to be saved. If it
  succeeds, that no was also sent to the history, in the volunteer's name. That each of their own
  reservations is found is only tested.
- The person is reviewed at the end of a merge, a consent choice, an opt-out, a correction of their
  record, and a contact that's late or has an outcome. A change of the cap ends with a review of
  everyone. That what a review rules out is then cancelled isn't proved, but the database checks it.
- Correcting an account asks for reservations to be cancelled exactly when it changes the class. Its
  only other write is one save of a name and a class. Which reservations it cancels isn't proved.

**What a reply shows** is proved in these ways, whichever rows were read.
- A volunteer is shown a name and an address on a reservation only if it's theirs, open and
  unexpired, and for a classmate. The address is that channel's, and no other affects what's shown.
- Once the two are no longer classmates, a reservation shows the volunteer nothing of the person's id,
  name, class or addresses.
- A record shows a volunteer no address.
- A contact shows a volunteer when it was struck, and nothing of who struck it or why.

**Where the proofs stop.** A proof sees which functions are called, and with which values. It doesn't
see what a SQL statement reads or writes. The claims about routes are for those that exist today, so
a new one with SQL of its own is held only by the database's checks and the tests.

### Checked as it runs
The database refuses any commit, from any route, that breaks one of these:
- **The cap.** A person's open reservations fit under the cap, along with their recent contacts that
  aren't struck. A contact that's on time never takes someone over it, though a late one, a merge or
  a stricter cap can. A reservation is marked as used exactly when it has a contact that was on time.
- **The quota.** A new reservation fits in it, along with all that its volunteer was granted in the
  last 24 hours.
- **Reservations.** No open one lacks consent, is for another class or is in a closed campaign. None
  is deleted, an ended one never reopens, and nor does a closed campaign.
- **Volunteers' classes.** A reservation is granted in its volunteer's class, and doesn't stay open if
  that changes.
- **Holders, outcomes and addresses.** Nobody has two open reservations for one campaign, one for a
  campaign in which they're reached or waiting, or one with no usable address. An outcome, a wait or a
  mark is never rewritten.
- **Histories.** A contact or a consent choice is never deleted or rewritten, and only a merge moves
  it to another record. A reservation has at most one contact. Consent only changes to what the
  history's latest choice says, and a new choice has to be saved on the record too.
- **Strikes.** Each has a time, a reason and a member of staff, and is never undone or rewritten.
- **Merges.** The duplicate's no is kept, no reservation, contact or choice is left on it, and it
  stays merged.

The checks of the cap, the quota, closed campaigns, volunteers' classes, holders, outcomes and
addresses take no locks, so volunteers don't wait on them. They cover writes that overlap only if those
are serializable, as all of the server's are.

Each record that's shown to a volunteer, including in the list of who is reachable, is checked to be
from their class. If a query let another through, the request would fail with a 500.

### Only tested
- A request finds the record or reservation that it names, and loads the right rows for a decision. The
  contacts that aren't loaded would have made no difference.
- A valid request isn't refused for some other reason. A refusal has the right `code`, and a
  cancellation the right `cancel_reason`. Each `code` that a test meets is listed on this page.
- A new cap or quota is saved.
- A review, a close or a change of a volunteer's class cancels no more than it has to.
- An outcome is checked and saved, with the right wait or the right mark.
- A merge judges addresses by both histories, and saves those that it chose.
- An upgrade cancels the right reservations.
- A retry gets the answer that this page gives.
- Correcting an account saves what was sent, and keeps its token, issuer and use of the quota.
- A strike is saved, frees its room under the cap, undoes its outcome and changes no reservation.
- Each filter is applied, and any other query parameter is refused.
- The right account is shown as a token's issuer.
- The list of who is reachable has everyone who is and nobody else, on the right pages and with the
  right `channels` and `room`.
- A late contact has no `alumnus_id` for a volunteer who is no longer a classmate.
- Progress takes in each person once, and gives each count under the right name.
- Signing in works, each route lets in only the right roles, and volunteers reach only their own
  reservations and contacts.
- Every route refuses a revoked or replaced token, even if its request was already arriving. One whose
  transaction had begun may still finish, as if it had come first.
- No other part of a reply, such as a count, an order or a refusal, tells a volunteer about another
  class or an address that they haven't reserved. For that, every route is tried in two worlds that
  differ only in the secret. Timing isn't compared, and ids are numbered across all classes, so their
  gaps show how many rows others have added.

The tests also compare the server with a plain model, try every route as every kind of caller, send
the database writes that break its rules, inject crashes and lost replies, and race two real servers
on one database.

## Routes

Every route but `/healthz` needs a bearer token. A field with a `?` is optional. Volunteers reach only
their own class, reservations and contacts, and anything else is a 404 or is left out of a list.

| Route | Who | What it does |
|-|-|-|
| `POST /accounts` | Staff | Adds an account with a `name`, a `role` (`volunteer` or `staff`) and, for a volunteer, a `class_year`. |
| `GET /accounts` | Staff | Lists the accounts, with `has_token` and `token_issued_by`, which is the id of the account that issued the present token. |
| `PATCH /accounts/:id` | Staff | Corrects the `name?` or a volunteer's `class_year?`, and returns the `account` as it's listed. A volunteer who is moved works in the new class with the same token, and their open reservations are cancelled with `other_class`. |
| `POST`, `DELETE /accounts/:id/token` | Staff | Issues a token in place of the last, or revokes it. Both are refused for account 1. |
| `POST /alumni` | Staff | Adds a record with a `name`, a `class_year`, `consent` for each channel and `addresses?` (`phone?`, `email?` and `postal?`). |
| `GET /alumni`, `/alumni/:id` | All | Shows records. The list filters by `class_year?` and part of a `name?`. Only staff see addresses. |
| `PATCH /alumni/:id` | Staff | Corrects the `name?`, `class_year?` or `addresses?`. |
| `PUT /alumni/:id/consent/:channel` | All | Records whether that channel `is_allowed`. A volunteer may only record a no. |
| `GET /alumni/:id/consent-history` | Staff | Lists each choice, with who recorded it and when. |
| `GET /alumni/:id/contacts` | All | Lists the person's contacts. |
| `POST /alumni/:id/merge` | Staff | Merges the record `duplicate_id` into this one. It may need `kept_name?` and `duplicate_name?` (see Merging). |
| `POST /campaigns` | Staff | Opens a campaign with a `name` and the `channels` that it may use. |
| `GET /campaigns` | All | Lists the campaigns. |
| `POST /campaigns/:id/close` | Staff | Closes the campaign for good. |
| `GET /campaigns/:id/reachable` | All | Lists who in a `class_year` is reachable, by which `channels`, and their `room` under the cap. It filters by `channel?`. |
| `GET /campaigns/:id/progress` | Staff | Counts the `people`, and those under each of the six headings. It filters by `class_year?`. |
| `GET /cap` | All | Shows the cap, which starts at 2 contacts in any 30 days. |
| `PUT /cap` | Staff | Sets `max_contacts` (0 to 1,000) and `period_days` (1 to 3,650). |
| `GET /quota` | All | Shows the quota, which starts at 50 reservations. |
| `PUT /quota` | Staff | Sets `max_reservations` (1 to 100,000), and returns the quota. |
| `POST /reservations` | Volunteers | Reserves an `alumnus_id` for a `campaign_id` and a `channel`. While the reservation is open, it shows the name and that channel's address. |
| `GET /reservations`, `/reservations/:id` | All | Shows reservations. The list filters by `alumnus_id?`, `campaign_id?` and `status?` (`open`, `used`, `released`, `expired` or `cancelled`). |
| `POST /reservations/:id/release` | All | Gives a reservation back unused. |
| `POST /reservations/:id/contact` | Volunteers | Logs the reservation's one contact, with a `note?` (up to 10,000 characters), an `outcome?` and, for `try_later`, `wait_days`. A late contact needs `allow_late: true`. |
| `POST /reservations/:id/opt-out` | Volunteers | Records a no to any `channel` for the reservation's person, and returns 204. Any of the volunteer's own reservations will do, however old, even after a merge or a change of class. It uses no quota. |
| `GET /contacts` | Staff | Lists all contacts, in order of id. It filters by `volunteer_id?`, `campaign_id?`, `is_late?` and `outcome?`. |
| `POST /contacts/:id/strike` | Staff | Strikes a contact, with a `reason` (1 to 500 characters). The contact then shows `struck_at`, and only to staff `struck_by` and `strike_reason`. |

- A list returns `items`, and a `next` to pass as `after` if there are more. `limit` is from 1 to 200.
- On every GET but `/healthz`, a query parameter that the route doesn't have is a 400, whose `field`
  names it. So is a filter with an empty value, except `name`.
- A refusal is a 409 with a `code`. A reservation gets the first that applies of `campaign_closed`,
  `channel_not_in_campaign`, `no_consent`, `no_address`, `already_reached`, `asked_to_wait`,
  `already_reserved`, `cap_reached` and `quota_reached`. The others are `reservation_ended`,
  `already_logged`, `already_struck`, `same_person`, `not_confirmed`, `token_is_a_setting` and
  `key_reused`. The last code, `already_done`, means that **the change was saved** (see Retries).
- A merge, a no, a change of address, a change of a person's or a volunteer's class, a stricter cap and
  a close each cancel the reservations that they rule out, and list their ids in
  `cancelled_reservations`, whoever held them. A contact or an opt-out can cancel some too, and doesn't
  list them. Where several are for one campaign, or the cap has room for only some, the oldest stay.
  Each cancelled one has a `cancel_reason`, which is the first refusal that applies.
- Once a volunteer and a person are no longer classmates, whichever of them moved, that volunteer's
  reservations and late contacts for them have no `alumnus_id`.

### Merging

The record in the path keeps its name, class and addresses, and the duplicate fills its blanks. If one
of its addresses isn't usable, the duplicate's replaces it if that one is. The marks on both records
count for this. The duplicate's id then names the same person.

A merge can't be undone, so it needs both `kept_name` and `duplicate_name` if the records differ in
name or class. Each that's sent has to be the exact, present name of the person whom its id names,
even if it isn't needed. Null is the same as leaving one out. Otherwise the answer is `not_confirmed`,
and nothing changes. A 404 and `same_person` come first.

### Retries

To retry a write safely, send it with an `idempotency-key` header. A retry usually gets the first reply,
but a reservation is shown as it now is, and a token is issued afresh. A key lasts a day, and after that
the request counts as a new one. Until then, a different request with that key gets `key_reused`.

A 409 `already_done` says that the change was saved, once, but that its reply can't be sent. There are
two ways to get it:

- **The first reply was over 1 MiB** (1,048,576 bytes), so it wasn't kept for retries. That's about
  150,000 `cancelled_reservations` with six-digit ids, or 130,000 with seven. To find what was
  cancelled, go through every page of the list below, and keep the reservations that fit.

  | After | List | Keep those with |
  |-|-|-|
  | A close | `GET /reservations?campaign_id=ID&status=cancelled` | `cancel_reason` `campaign_closed` |
  | A change of a volunteer's class | `GET /reservations?status=cancelled` | `cancel_reason` `other_class`, and that `volunteer_id` |
  | A stricter cap | `GET /reservations?status=cancelled` | `cancel_reason` `cap_reached` |

  For a close, those are exactly the ids in the first reply. For the others, they include any that
  another change cancelled for the same reason, since a reservation doesn't show when it was cancelled.
  If that matters, list the open ones before you make the change.
- **A volunteer's token was revoked or replaced just as their reservation was granted.** Even the first
  reply is then `already_done`, and the reservation stands. Staff find it by `GET /reservations` with
  its `alumnus_id` and `campaign_id`. A retry with a new token and the same key shows it too.

## Limits, and what staff can do about them

**A staff token can be its own issuer.** A member of staff can add a staff account, issue its token, and
use that to issue its next one. Only the latest issuer is shown, so nothing then points to them, and the
token goes on working after theirs is revoked. Only replacing every token that account 1 didn't issue is
safe, so follow the steps under "When staff leave".

**One volunteer can record noes for a whole class.** That needs no reservation and no quota, and it
cancels other volunteers' reservations. No route lists choices by who recorded them. Revoke the
volunteer's token, read each classmate's consent history for choices whose `recorded_by` is that
volunteer, and record a yes where the no was false. The cancelled reservations have to be made again.

**An opt-out has no deadline, and overrides a later yes.** A volunteer can send one for anyone whom they
ever reserved, even in another class. The consent history shows who did. Record the yes again if the no
was false, and revoke the token of a volunteer who has stopped helping.

**A yes that's retried after a day overrides a later no,** since its idempotency key has expired. Don't
send an old request again without reading the person's consent history. If that has happened, record the
no again, which cancels any reservation that it rules out.

**A moved volunteer's late contact still affects their old class.** They can log one for each
reservation that they left unused, with no deadline. It counts against the cap and its outcome takes
effect, so it can mark an address or cancel someone else's reservation. Find these by
`GET /contacts?volunteer_id=ID&is_late=true`, and strike any that's false. To prevent them, revoke the
volunteer's token and give them a new account, instead of moving them.

**A merge can go wrong with addresses in three ways.** A record doesn't show its marks, so before a
merge, note both records' addresses, and look through their contacts for `bad_address`.
- It can lose an address that was falsely marked, by replacing it with the duplicate's. Striking the
  mark afterwards doesn't bring it back. So strike a false mark before the merge. After it, you have to
  enter the address again too.
- It can bring back a bad address in another spelling, as when the duplicate's 555 0100 replaces a
  marked 555-0100. Check the addresses in the merge's reply, and correct or remove a bad one.
- It can make `bad_address` mark the wrong address. An open reservation on the duplicate then shows the
  kept record's address, but would mark the duplicate's. Release such reservations before the merge.

**Changing an address can also make `bad_address` mark the wrong one.** An open reservation shows the
new address, but the one from its grant is always the one that's marked. After this or a merge, ask the
volunteer which address they tried. Correct the record if that one is still on it, and strike the
contact if it marked a good one.

**Strangers who share a name can still be merged.** If they share a class too, a mistyped id is enough.
So look at both records first.

**During a very large change, other volunteers can get a 503.** That can happen when a change of the
cap, a close or a change of a volunteer's class goes through something like 100,000 open reservations.
Other writes may also wait for it, for up to 10 seconds, and the change can get a 503 itself while
volunteers are busy. Make such a change at a quiet time, and retry a 503 with the same idempotency key.

## Running it for real

Set `DATABASE_URL` to your own database, and run the server. It creates its tables, and any number of
copies can share them. It listens on `HOST` and `PORT`, which are 127.0.0.1 and 8080 by default, and
`HOSTS` lists the names that it answers to.

The server won't start without an `ADMIN_TOKEN` of at least 16 bytes. No route can revoke or replace
that token, so to end it, change the setting and restart every copy. Account 1 is always listed with a
token and no issuer.

### When staff leave

The tokens that they issued go on working, and they may have kept copies.

1. Revoke their own token, by `DELETE /accounts/:id/token`. If they knew `ADMIN_TOKEN`, change it too.
2. Wait a minute, for any request that had begun. Then go through every page of `GET /accounts`, and
   note each account, apart from account 1, that has a token whose `token_issued_by` isn't 1. That
   includes a token from before issuers were recorded, which shows none. If they knew `ADMIN_TOKEN`,
   note every token the first time.
3. As account 1, replace each of those tokens by `POST /accounts/:id/token`, staff first, and hand it to
   its owner. Revoke it instead if nobody knows the account.
4. Go back to step 2, since a token may have been used to issue another meanwhile. You've finished when
   step 2 finds none.

### Upgrading

A new build brings the tables up to date when it starts. To upgrade from a build that has no outcomes,
stop every old copy first. They'd grant reservations that are now forbidden, and won't start on the
upgraded database. That upgrade cancels each open reservation that has no address, and then all but the
oldest of a person's for one campaign. A `bad_address` on a reservation from before it marks nothing.

### How fast it is

This table gives the time that progress for everyone took on four cores, in slow/history.sh. Past
campaigns were 91 days apart, and in each everyone was contacted once, and 60% were reached. The cap was
2 contacts, or 1 for the longest period. The times can vary by half from one run to another.

| Alumni | Past campaigns | The cap's period | One request | Ten at once |
|-|-|-|-|-|
| 100,000 | 20 | 30 days | 1.3 seconds | 2.6 seconds |
| 100,000 | 40 | 30 days | 1.8 seconds | 4.1 seconds |
| 100,000 | 40 | 3,650 days | 2.5 seconds | 5.8 seconds |
| 500,000 | None | 30 days | 4.8 seconds | 12 seconds |

Progress, the reachable list and a change of the cap read only the few contacts that matter from each
person's history. The first two get a 504 after two minutes.

With those 40 campaigns and 100,000 open reservations, raising the cap took 2 seconds, and a cap of 0
took 9. Merging two records that each had 1,000 open reservations took 2.3 seconds.

Changing the class of a volunteer with 100,000 open reservations took 7 seconds. With 300,000, the most
that the largest quota allows, it took 20 seconds on a quiet server, and got a 503 while another
volunteer kept reserving.

## Finding your way in the code

src/rules.stet makes the decisions, and the modules in src/people apply them to what's stored. The
routes are in a module for each subject, such as src/reservations.stet. src/database.stet opens with
today's tables and checks. AGENTS.md says how to make a change.
