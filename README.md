# Consent Based Alumni Outreach

An HTTP service on Postgres where class volunteers reserve classmates to contact, and log each
contact and its outcome. A reservation is granted only if the person allows that kind of contact, has
a usable address for it, isn't reached, waiting or held for that campaign, and has room under the cap,
counting every campaign. The volunteer needs quota left too. Staff run campaigns and follow their
progress, set the cap and the quota, merge duplicate records and strike out false contacts.

## Running it

It needs Postgres 14 or later. This builds it, and runs it on a development database:

    stet build
    export ADMIN_TOKEN=$(openssl rand -hex 16)
    kit/bin/with-database tmp/main &

For your own database, set `DATABASE_URL`. The server creates its tables, and any number of copies
can share them. It listens on `HOST` and `PORT`, which are 127.0.0.1 and 8080 by default, and `HOSTS`
lists the names that it answers to. `ADMIN_TOKEN` signs in as account 1, the first member of staff.
No route can revoke or replace it, so to end it, change the setting and restart every copy.

To upgrade from a build that has no outcomes, stop every old copy first. They'd grant reservations
that are now forbidden, and won't start on the upgraded database. The upgrade cancels each open
reservation that has no address, and then all but the oldest of a person's for one campaign.

Once it's ready, add a volunteer, an alumnus and a campaign. Then reserve a call, and log it:

    api() { curl -s "127.0.0.1:8080$2" -H "Authorization: Bearer $1" --json "$3"; echo; }
    api $ADMIN_TOKEN /accounts '{"name": "Ann", "role": "volunteer", "class_year": 1990}'
    ANN=$(api $ADMIN_TOKEN /accounts/2/token '' | jq -r .token)
    api $ADMIN_TOKEN /alumni '{"name": "Pat", "class_year": 1990, "addresses": {"phone": "555-0100"},
      "consent": {"call": true, "email": false, "letter": true}}'
    api $ADMIN_TOKEN /campaigns '{"name": "Reunion", "channels": ["call", "email"]}'
    api $ANN /reservations '{"alumnus_id": 1, "campaign_id": 1, "channel": "email"}'  # no_consent
    api $ANN /reservations '{"alumnus_id": 1, "campaign_id": 1, "channel": "call"}'
    api $ANN /reservations/1/contact '{"note": "Coming in June", "outcome": "reached"}'

## Routes

Every route but `/healthz` needs a bearer token. A channel is `call`, `email` or `letter`. A field
with a `?` is optional. Volunteers reach only their own class, reservations and contacts, and anything
else is a 404 or is left out of a list.

| Route | Who | What it takes and does |
|-|-|-|
| `POST /accounts` | Staff | `name`, `role` (`volunteer` or `staff`), and a volunteer's `class_year` |
| `GET /accounts` | Staff | Lists them, with `has_token` and `token_issued_by`, the id of the account that issued the present token |
| `PATCH /accounts/:id` | Staff | `name?`, and a volunteer's `class_year?`. Returns the `account` as it's listed. A volunteer then works in the new class with the same token, and their open reservations are cancelled with `other_class` |
| `POST`, `DELETE /accounts/:id/token` | Staff | Issues a token in place of the last, or revokes it. Account 1 is refused |
| `POST /alumni` | Staff | `name`, `class_year`, `consent` for each channel, `addresses?` (`phone?`, `email?`, `postal?`) |
| `GET /alumni`, `/alumni/:id` | All | Filters by `class_year?` and part of a `name?`. Only staff see addresses |
| `PATCH /alumni/:id` | Staff | `name?`, `class_year?`, `addresses?` |
| `PUT /alumni/:id/consent/:channel` | All | `is_allowed`. A volunteer may only record a no |
| `GET /alumni/:id/consent-history` | Staff | Each choice, with who recorded it and when |
| `GET /alumni/:id/contacts` | All | The contact history |
| `POST /alumni/:id/merge` | Staff | `duplicate_id`, `kept_name?`, `duplicate_name?`. The record in the path keeps its name, class and addresses, and the duplicate fills its blanks. Judged by both histories, the duplicate's usable address also replaces one that isn't usable. The duplicate's id then names the same person |
| `POST /campaigns` | Staff | `name`, `channels` |
| `GET /campaigns` | All | Lists them |
| `POST /campaigns/:id/close` | Staff | Ends it |
| `GET /campaigns/:id/reachable` | All | `class_year`, `channel?`. Whom a classmate with quota left could reserve now, by which `channels`, and their `room` under the cap |
| `GET /campaigns/:id/progress` | Staff | `class_year?`. Counts `people`, and each of them under one of the six headings below |
| `GET /cap` | All | It starts at 2 contacts in any 30 days |
| `PUT /cap` | Staff | `max_contacts` (0 to 1,000) and `period_days` (1 to 3,650) |
| `GET /quota` | All | It starts at 50 reservations for each volunteer in any 24 hours |
| `PUT /quota` | Staff | `max_reservations` (1 to 100,000). Returns the quota |
| `POST /reservations` | Volunteers | `alumnus_id`, `campaign_id`, `channel`. While it's open, it shows the name and that channel's address. It expires after 72 hours |
| `GET /reservations`, `/reservations/:id` | All | Filters by `alumnus_id?`, `campaign_id?` and `status?` (`open`, `used`, `released`, `expired` or `cancelled`) |
| `POST /reservations/:id/release` | All | Gives it back unused |
| `POST /reservations/:id/contact` | Volunteers | `note?`, `outcome?`, and `wait_days` with `try_later`. Logs its one contact. If the reservation has ended, that needs `allow_late: true` |
| `POST /reservations/:id/opt-out` | Volunteers | Any `channel`. Records a no for the reservation's person, and returns 204. Any of the volunteer's own reservations will do, however old, even after a merge or a change of class. It uses no quota |
| `GET /contacts` | Staff | All contacts, in order of id. Filters by `volunteer_id?`, `campaign_id?`, `is_late?` and `outcome?` |
| `POST /contacts/:id/strike` | Staff | `reason` (1 to 500 characters). The contact stops counting against the cap, and its outcome stops having any effect, for good. It then has `struck_at`, and for staff `struck_by` and `strike_reason` |

- A list returns `items`, and a `next` to pass as `after` if there are more. `limit` is at most 200.
- On every GET but `/healthz`, a query parameter that the route doesn't have is a 400, whose `field`
  names it. So is a filter with an empty value, except `name`.
- A refusal is a 409 with a `code`. A reservation gets the first that applies of `campaign_closed`,
  `channel_not_in_campaign`, `no_consent`, `no_address`, `already_reached`, `asked_to_wait`,
  `already_reserved`, `cap_reached` and `quota_reached`. The others are `reservation_ended`,
  `already_logged`, `already_struck`, `same_person`, `not_confirmed`, `token_is_a_setting` and
  `key_reused`. The last code, `already_done`, means that **the change was saved** (see Retries).
- A merge, a no, a change of address, a change of a person's or a volunteer's class, a stricter cap and
  a close each cancel the reservations that they rule out, and list their ids in
  `cancelled_reservations`, whoever held them. A contact or an opt-out can cancel some too, and doesn't
  list them. Where several are for one campaign, or the cap has room for only some, the oldest stay.
  Each cancelled one has a `cancel_reason`, which is the first refusal that applies.
- Once a volunteer and a person are no longer classmates, whichever of them moved, that volunteer's
  reservations and late contacts for them have no `alumnus_id`.

## Retries

To retry a write safely, send it with an `idempotency-key` header. A retry usually gets the first reply,
but a reservation is shown as it now is, and a token is issued afresh. A key lasts a day, and after that
the request counts as a new one. Until then, a different request with that key gets `key_reused`.

A 409 `already_done` says that the change was saved, once, but that its reply can't be sent. There are
two ways to get it:

- **The first reply was over 1 MiB** (1,048,576 bytes), so it wasn't kept for retries. That's about
  150,000 `cancelled_reservations` with six-digit ids, or 130,000 with seven. To find what was
  cancelled, go through every page of the list below, and keep the reservations that fit.

  | After | List | Keep those with |
  |-|-|-|
  | A close | `GET /reservations?campaign_id=ID&status=cancelled` | `cancel_reason` `campaign_closed` |
  | A change of a volunteer's class | `GET /reservations?status=cancelled` | `cancel_reason` `other_class`, and that `volunteer_id` |
  | A stricter cap | `GET /reservations?status=cancelled` | `cancel_reason` `cap_reached` |

  For a close, those are exactly the ids in the first reply. For the others, they include any that
  another change cancelled for the same reason, since a reservation doesn't show when it was cancelled.
  If that matters, list the open ones before you make the change.
- **A volunteer's token was revoked or replaced just as their reservation was granted.** Even the first
  reply is then `already_done`, and the reservation stands. Staff find it by `GET /reservations` with
  its `alumnus_id` and `campaign_id`. A retry with a new token and the same key shows it too.

## Confirming a merge

A merge can't be undone, so it needs both `kept_name` and `duplicate_name` if the records differ in
name or class. Each that's sent has to be the exact, present name of the person whom its id names,
even if it isn't needed. Null is the same as leaving one out. Otherwise the answer is `not_confirmed`,
and nothing changes. A 404 and `same_person` come first.

**Strangers who share a name can still be merged.** If they share a class too, a mistyped id is
enough. So look at both records first.

## Outcomes and progress

Every contact counts against the cap, whatever its outcome.

| Outcome | What it does |
|-|-|
| `reached` | The person is finished with for this campaign, by every channel |
| `try_later` | Needs `wait_days`, 1 to 90. The person waits, for this campaign, until the contact's `wait_until` |
| `bad_address` | Marks the address that was on file for that channel when the reservation was granted. That text is then unusable for that person and channel, in every campaign. A reservation from before the upgrade marks nothing |
| `no_answer`, or none | Settles nothing |

**`bad_address` can mark the wrong address.** If staff change an address while a reservation is open,
the reservation shows the new one, and the service can't know which of the two the volunteer tried. It
always marks the one from the grant. So if it's the new one that's wrong, that stays usable until staff
correct it, or a later reservation marks it.

Progress counts each person once, by their present class, under the first of these that fits. It
works for a closed campaign too.

1. `reached` for this campaign.
2. `held` by an open reservation for it.
3. `waiting` for it.
4. `ready`: in its reachable list.
5. `capped`: would be, but for the cap.
6. `unreachable`: everyone else.

## When staff leave

The tokens that they issued go on working, and they may have kept copies.

1. Revoke their own token, by `DELETE /accounts/:id/token`. If they knew `ADMIN_TOKEN`, change it too.
2. Wait a minute, for any request that had begun. Then go through every page of `GET /accounts`, and
   note each account whose `token_issued_by` is their id. If one of those is staff, note the accounts
   that it issued tokens for too, and so on.
3. As the admin, replace each of those tokens by `POST /accounts/:id/token`, staff first, and hand it
   to its owner. Revoke it instead if nobody knows the account. Then look through the list again.

**Only the latest issuer is shown.** So someone who used a colleague's token may have left no trace.
If you suspect that, replace every token that account 1 didn't issue, or all of them if they knew
`ADMIN_TOKEN`. A token from before issuers were recorded shows none, so treat it as one that they
could have issued. Account 1 always has a token, and no issuer.

## What's proved, checked and tested

### Proved
**The decisions about one person,** given their record, their unstruck contacts and their
reservations, oldest first:
- Apart from the quota, a reservation is allowed exactly when the volunteer is a classmate, the
  campaign is open and uses the channel, the person allows it and has a usable address for it, they
  aren't reached, waiting or held for that campaign, and their recent contacts and open reservations
  are under the cap.
- A *review* decides which of their reservations stay open after a change. It keeps exactly the oldest
  that are still allowed and fit. No two are for one campaign, and using all of them wouldn't take the
  person over the cap.
- A contact is only taken as on time if a review would keep its reservation. So the person still allows
  it, and it fits under the cap. A late contact is held to neither.
- They're reachable by exactly the channels that a classmate would be allowed to reserve.
- Their heading in a campaign's progress is the first that fits, and is `ready` exactly when they're
  reachable by some channel. The six counts add up to `people`.
- A merge chooses the kept record's address if it's usable, and otherwise the duplicate's if that is.

A review doesn't look for a closed campaign, or a volunteer who has changed class. Their reservations
are cancelled separately. That none stays open isn't proved, but the database checks it.

**What the routes do with those decisions:**
- A reservation is sent to be saved exactly when it's allowed, as above, and its volunteer has quota
  left. It's the one that they asked for, and is sent once. The quota is looked at last. Counting what
  they've used of it isn't proved, but the database checks it.
- A contact is only saved as on time if that was the decision for its reservation. Any other needs
  `allow_late`.
- A merge saves a yes for just the channels that both records allowed, and runs the step that moves
  the duplicate's history. If the records that it found differ in name or class, it only runs that
  step when staff sent both names exactly. That a wrong name is refused where none was needed is only
  tested.
- A consent choice changes only its own channel, and is sent to the history. A volunteer's is never
  a yes.
- Once an opt-out's reservation is found, a no for its person and channel is sent to be saved. If it
  succeeds, that no was also sent to the history, in the volunteer's name. That each of their own
  reservations is found is only tested.
- These end with a review of the person: a merge, a consent choice, an opt-out, a correction of their
  record, and a contact that's late or has an outcome. A change of the cap ends with a review of
  everyone. That what a review rules out is then cancelled isn't proved, but the database checks it.
- Correcting an account asks for reservations to be cancelled exactly when it changes the class. Its
  only other write is one save of a name and a class. Which reservations it cancels isn't proved.

**What a reply shows,** whichever rows were read:
- A volunteer is shown a name and an address on a reservation only if it's theirs, open and
  unexpired, and for a classmate. The address is that channel's, and no other affects what's shown.
- Once the two are no longer classmates, a reservation shows the volunteer nothing of the person's id,
  name, class or addresses.
- A record shows a volunteer no address.
- A contact shows a volunteer when it was struck, and nothing of who struck it or why.

**Where the proofs stop.** A proof sees which functions are called, and with which values. It doesn't
see what a SQL statement reads or writes. The claims about routes are for those that exist today, so
a new one with SQL of its own is held only by the database's checks and the tests.

### Checked as it runs
The database refuses any commit, from any route, that breaks one of these:
- **The cap.** A person's open reservations fit under the cap, along with their recent contacts that
  aren't struck. A contact that's on time never takes someone over it, though a late one, a merge or
  a stricter cap can. A reservation is marked as used exactly when it has a contact that was on time.
- **The quota.** A new reservation fits in it, along with all that its volunteer was granted in the
  last 24 hours.
- **Reservations.** No open one lacks consent, is for another class or is in a closed campaign. None
  is deleted, an ended one never reopens, and nor does a closed campaign.
- **Volunteers' classes.** A reservation is granted in its volunteer's class, and doesn't stay open if
  that changes.
- **Holders, outcomes and addresses.** Nobody has two open reservations for one campaign, one for a
  campaign in which they're reached or waiting, or one with no usable address. An outcome, a wait or a
  mark is never rewritten.
- **Histories.** A contact or a consent choice is never deleted or rewritten, and only a merge moves
  it to another record. A reservation has at most one contact. Consent only changes to what the
  history's latest choice says, and a new choice has to be saved on the record too.
- **Strikes.** Each has a time, a reason and a member of staff, and is never undone or rewritten.
- **Merges.** The duplicate's no is kept, no reservation, contact or choice is left on it, and it
  stays merged.

The checks of the cap, the quota, closed campaigns, volunteers' classes, holders, outcomes and
addresses take no locks, so volunteers don't wait on them. They cover writes that overlap only if those
are serializable, as all of the server's are.

Each record that's shown to a volunteer, including in the list of who is reachable, is checked to be
from their class. If a query let another through, the request would fail with a 500.

### Only tested
- Finding the record or reservation that a request names, and loading the right rows for a decision.
  That includes that the contacts which aren't loaded would have made no difference.
- That a valid request isn't refused for some other reason, and which `code` a refusal or which
  `cancel_reason` a cancellation has.
- That a new cap or quota is saved.
- That a review, a close or a change of a volunteer's class cancels no more than it has to.
- That an outcome is checked and saved, with the right wait or the right mark.
- That a merge judges addresses by both histories, and saves those that it chose.
- What an upgrade cancels.
- What a retry gets, and that each `code` which a test meets is listed here.
- That correcting an account saves what was sent, and keeps its token, issuer and use of the quota.
- That a strike is saved, frees its room under the cap, undoes its outcome and changes no reservation.
- That each filter is applied, and any other query parameter is refused.
- Who is shown as a token's issuer.
- That the list of who is reachable has everyone who is and nobody else, with the right `channels` and
  `room`, and paging.
- That a late contact has no `alumnus_id` for a volunteer who is no longer a classmate.
- That progress takes in each person once, and gives each count under the right name.
- Signing in, which role may call each route, and that volunteers reach only their own reservations
  and contacts.
- That every route refuses a revoked or replaced token, even if its request was already arriving. One
  whose transaction had begun may still finish, as if it had come first.
- That no other part of a reply, such as a count, an order or a refusal, tells a volunteer about
  another class or an address that they haven't reserved. For that, every route is tried in two
  worlds that differ only in the secret. Timing isn't compared, and ids are numbered across all
  classes, so their gaps show how many rows others have added.

The tests also compare the server with a plain model, try every route as every kind of caller, send
the database writes that break its rules, inject crashes and lost replies, and race two real servers
on one database.

### At size
These are for progress for everyone, on four cores. Past campaigns were 91 days apart, and in each
everyone was contacted once, and 60% were reached. The cap was 2 contacts.

| Alumni | Past campaigns | The cap's period | One request | Ten at once |
|-|-|-|-|-|
| 100,000 | 20 | 30 days | 1.4 seconds | 3.0 seconds |
| 100,000 | 40 | 30 days | 1.5 seconds | 2.7 seconds |
| 100,000 | 40 | 3,650 days | 1.8 seconds | 3.9 seconds |
| 500,000 | None | 30 days | 4.5 seconds | 13 seconds |

Of each person's history, it reads only their marks, their outcomes in this campaign and any that holds
them, and as many recent contacts as would fill the cap. So do the reachable list and a change of the
cap. Progress and the reachable list get a 504 after two minutes. With those 40 campaigns and 100,000
open reservations, raising the cap took 2 seconds, and a cap of 0 took 9.

Merging two records that each had 1,000 open reservations took 2.3 seconds.

Changing the class of a volunteer with 100,000 open reservations took 7 seconds. With 300,000, the most
that the largest quota allows, it took 20 seconds on a quiet server, and got a 503 while another
volunteer kept reserving. The figures below are from before there were outcomes.

With 500,000 alumni and 100,000 open reservations, a change of the cap took 3 seconds, and a
reservation 10 ms. Other writes may wait for such a change, for up to 10 seconds. One that needs longer
can get a 503 until volunteers are less busy, as a cap of 0 did with 380,000 open reservations.

A volunteer's 100,000th reservation in 24 hours took 60 ms.
