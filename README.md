# Consent Based Alumni Outreach

An HTTP service on Postgres where class volunteers reserve classmates to contact, and log each
contact. A reservation is granted only if the person allows that kind of contact and has room under
the cap, counting every campaign. Staff run campaigns, set the cap and merge duplicate records.

## Running it

It needs Postgres 14 or later. This builds it, and runs it on a development database:

    stet build
    export ADMIN_TOKEN=$(openssl rand -hex 16)
    kit/bin/with-database tmp/main &

For your own database, set `DATABASE_URL`. The server creates its tables, and any number of copies
can share them. It listens on `HOST` and `PORT`, which are 127.0.0.1 and 8080 by default, and `HOSTS`
lists the names that it answers to. `ADMIN_TOKEN` signs in as the first member of staff.

Once it's ready, add a volunteer, an alumnus and a campaign. Then reserve a call, and log it:

    api() { curl -s "127.0.0.1:8080$2" -H "Authorization: Bearer $1" --json "$3"; echo; }
    api $ADMIN_TOKEN /accounts '{"name": "Ann", "role": "volunteer", "class_year": 1990}'
    ANN=$(api $ADMIN_TOKEN /accounts/2/token '' | jq -r .token)
    api $ADMIN_TOKEN /alumni '{"name": "Pat", "class_year": 1990, "addresses": {"phone": "555-0100"},
      "consent": {"call": true, "email": false, "letter": true}}'
    api $ADMIN_TOKEN /campaigns '{"name": "Reunion", "channels": ["call", "email"]}'
    api $ANN /reservations '{"alumnus_id": 1, "campaign_id": 1, "channel": "email"}'  # no_consent
    api $ANN /reservations '{"alumnus_id": 1, "campaign_id": 1, "channel": "call"}'
    api $ANN /reservations/1/contact '{"note": "Coming in June"}'

## Routes

Every route but `/healthz` needs a bearer token. A channel is `call`, `email` or `letter`. A field
with a `?` is optional. Volunteers reach only their own class, reservations and contacts, and anything
else is a 404 or is left out of a list.

| Route | Who | What it takes and does |
|-|-|-|
| `POST /accounts` | Staff | `name`, `role` (`volunteer` or `staff`), and a volunteer's `class_year` |
| `GET /accounts` | Staff | Lists them |
| `POST`, `DELETE /accounts/:id/token` | Staff | Issues a token in place of the last, or revokes it |
| `POST /alumni` | Staff | `name`, `class_year`, `consent` for each channel, `addresses?` (`phone?`, `email?`, `postal?`) |
| `GET /alumni`, `/alumni/:id` | All | Filters by `class_year?` and part of a `name?`. Only staff see addresses |
| `PATCH /alumni/:id` | Staff | `name?`, `class_year?`, `addresses?` |
| `PUT /alumni/:id/consent/:channel` | All | `is_allowed`. A volunteer may only record a no |
| `GET /alumni/:id/consent-history` | Staff | Each choice, with who recorded it and when |
| `GET /alumni/:id/contacts` | All | The contact history |
| `POST /alumni/:id/merge` | Staff | `duplicate_id`. The record in the path keeps its name, class and addresses, and the duplicate fills its blanks. The duplicate's id then names the same person |
| `POST /campaigns` | Staff | `name`, `channels` |
| `GET /campaigns` | All | Lists them |
| `POST /campaigns/:id/close` | Staff | Ends it |
| `GET /campaigns/:id/reachable` | All | `class_year`, `channel?`. Who could be reserved now, by which `channels`, and their `room` under the cap |
| `GET /cap` | All | It starts at 2 contacts in any 30 days |
| `PUT /cap` | Staff | `max_contacts` (0 to 1,000) and `period_days` (1 to 3,650) |
| `POST /reservations` | Volunteers | `alumnus_id`, `campaign_id`, `channel`. While it's open, it shows the name and that channel's address. It expires after 72 hours |
| `GET /reservations`, `/reservations/:id` | All | Filters by `alumnus_id?`, `campaign_id?` and `status?` (`open`, `used`, `released`, `expired` or `cancelled`) |
| `POST /reservations/:id/release` | All | Gives it back unused |
| `POST /reservations/:id/contact` | Volunteers | `note?`. Logs its one contact. If the reservation has ended, that needs `allow_late: true` |

- A list returns `items`, and a `next` to pass as `after` if there are more. `limit` is at most 200.
- A refusal is a 409 whose `code` is `no_consent`, `cap_reached`, `campaign_closed`,
  `channel_not_in_campaign`, `reservation_ended`, `already_logged` or `same_person`.
- A merge, a no, a change of class, a stricter cap and a close each cancel the reservations that they
  rule out, and list them in `cancelled_reservations`. A late contact can cancel some too. Where the
  cap has room for only some, the oldest stay. Each cancelled one has a `cancel_reason`.
- Once someone has left a volunteer's class, that volunteer's reservations and late contacts for them
  have no `alumnus_id`.
- To retry a write safely, send it with an `idempotency-key` header.

## What's proved, checked and tested

**Proved,** of the decisions about one person, given their record, contacts and reservations:
- A reservation is allowed exactly when the volunteer is a classmate, the campaign is open and uses
  the channel, the person allows it, and their recent contacts and open reservations are under the
  cap. A request only succeeds after that rule has said yes.
- After a review, the reservations that stay open are exactly the oldest that are still allowed and
  fit. Using all of them wouldn't take the person over the cap.
- A contact is only taken as on time if the person still allows it, and it fits under the cap.
- The channels by which someone is reachable are exactly those that they could be reserved by.
- A merged record allows a channel only if both records did, and always if both did.

**Checked by the database at every commit:** no open reservation lacks consent or is for another
class, an ended one never reopens, none is left on a merged duplicate, and a contact is never deleted,
rewritten or logged twice for one reservation.

**Only tested:** loading the right rows for those decisions and saving what they decide, reviewing
after each change, closing a campaign, moving histories in a merge, paging, and who may see and do
what. Requests that overlap rely on serializable transactions. The tests compare the server with a
plain model, try every route as every kind of caller, inject crashes and lost replies, and race two
real servers on one database.

With 500,000 alumni and 100,000 open reservations, a change of the cap took 4 seconds, and a
reservation 10 ms. Other writes may wait for such a change, for up to 10 seconds. One that needs longer
can get a 503 until volunteers are less busy.
