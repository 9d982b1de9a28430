#!/usr/bin/env python3
"""Asks for progress at a college where everyone was contacted in each of many past campaigns."""
import os
import sys
import time
from concurrent.futures import ThreadPoolExecutor

sys.dont_write_bytecode = True
from service import psql, running

ALUMNI = int(os.environ.get("ALUMNI", 5_000))
PAST = int(os.environ.get("PAST", 40))
FUND = PAST + 1

# The campaigns were 91 days apart, and each reached three people in five. The rows follow the rules,
# which would take too long to check.
ROWS = f"""
    insert into account (name, role, class_year) values ('Volunteer', 'volunteer', 1990);
    insert into campaign (name, channels, is_open)
    select 'Fund', '{{call,email,letter}}', n = {FUND} from generate_series(1, {FUND}) n;
    alter table reservation disable trigger user;
    alter table contact disable trigger user;
    insert into alumnus (name, class_year, allows_call, allows_email, allows_letter, phone, email, postal)
    select 'Person ' || n, 1990, true, true, true, '555-0100', n || '@example.test', n || ' Elm Street'
    from generate_series(1, {ALUMNI}) n;
    insert into reservation
      (alumnus_id, campaign_id, volunteer_id, class_year, channel, status, created_at, expires_at)
    select person, past, 2, 1990, 'call', 'used', began, began + interval '3 days'
    from generate_series(1, {PAST}) past, generate_series(1, {ALUMNI}) person,
      lateral (select now() - ({FUND} - past) * interval '91 days' as began) dated
    order by past, person;
    insert into contact
      (alumnus_id, reservation_id, campaign_id, volunteer_id, channel, note, is_late, logged_at, outcome)
    select alumnus_id, id, campaign_id, volunteer_id, channel, '', false, created_at,
      case when (alumnus_id + campaign_id) % 5 < 3 then 'reached' else 'no_answer' end
    from reservation order by id;
"""


def counts(**headings):
    return {**dict(people=ALUMNI, reached=0, held=0, waiting=0, ready=0, capped=0, unreachable=0), **headings}


with running() as server:
    psql(ROWS, "alter table reservation enable trigger user", "alter table contact enable trigger user")
    psql("analyze account, alumnus, campaign, reservation, contact")
    print(f"{ALUMNI} alumni and {PAST} past campaigns")

    path = f"/campaigns/{FUND}/progress"
    started = time.time()
    assert server.timed("GET", path) == counts(ready=ALUMNI)
    assert ALUMNI != 100_000 or time.time() - started < 5
    with ThreadPoolExecutor(10) as staff:
        assert list(staff.map(server.timed, ["GET"] * 10, [path] * 10)) == [counts(ready=ALUMNI)] * 10

    if PAST:
        oldest = server.timed("GET", "/campaigns/1/progress")
        assert oldest == counts(reached=ALUMNI * 3 // 5, unreachable=ALUMNI * 2 // 5)
