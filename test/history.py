#!/usr/bin/env python3
"""Makes each request that goes through everyone, at a college that has run many campaigns."""
import os
import sys
import time
from concurrent.futures import ThreadPoolExecutor

sys.dont_write_bytecode = True
import rows
from service import number, psql, running

ALUMNI = int(os.environ.get("ALUMNI", 5_000))
PAST = int(os.environ.get("PAST", 40))
FUND = PAST + 1

# The campaigns were 91 days apart, and each reached three people in five. The rows follow the rules,
# which would take too long to check.
ROWS = (
    rows.volunteers(1)
    + rows.campaigns(FUND, channels="'{call,email,letter}'", is_open=f"n = {FUND}")
    + "alter table reservation disable trigger user; alter table contact disable trigger user;"
    + rows.alumni(ALUMNI, email="n || '@example.test'", postal="n || ' Elm Street'")
    + rows.reservations(
        f"generate_series(1, {PAST}) past, generate_series(1, {ALUMNI}) id order by past, id",
        created_at=f"now() - ({FUND} - past) * interval '91 days'",
        campaign_id="past",
        status="'used'",
    )
    + rows.contacts(
        "reservation order by id",
        logged_at="created_at",
        outcome="case when (alumnus_id + campaign_id) % 5 < 3 then 'reached' else 'no_answer' end",
    )
)

# A tenth of them are held.
HOLDS = rows.reservations("alumnus where id % 10 = 0", rows.A_DAY_AGO, campaign_id=FUND)


def counts(**headings):
    return {**dict(people=ALUMNI, reached=0, held=0, waiting=0, ready=0, capped=0, unreachable=0), **headings}


def contacts_read():
    """Returns how many contacts Postgres has ever read, which it only knows once a session has ended."""
    others = """
        select count(*) from pg_stat_activity
        where datname = current_database() and usename = current_user and pid <> pg_backend_pid()
    """
    for _ in range(600):
        if number(others) == 0:
            return number("""
                select seq_tup_read + (select sum(idx_tup_read) from pg_stat_user_indexes where relname = 'contact')
                from pg_stat_user_tables where relname = 'contact'
            """)
        time.sleep(0.1)
    raise TimeoutError("a session didn't end")


def alone(method, path, body=None):
    """Returns the reply, having checked that it took about one campaign's contacts, and not the history."""
    was = contacts_read()
    with running() as server:
        started = time.time()
        reply = server.timed(method, path, body)
        assert ALUMNI != 100_000 or time.time() - started < 5
    read = contacts_read() - was
    assert read <= ALUMNI, f"{method} {path} read {read} contacts, for {ALUMNI} people"
    return reply


def expect(path, reply):
    assert alone("GET", path) == reply
    with running() as server, ThreadPoolExecutor(10) as staff:
        started = time.time()
        assert list(staff.map(server.ok, ["GET"] * 10, [path] * 10)) == [reply] * 10
        print(f"{time.time() - started:6.2f} s  ten of those at once", flush=True)


with running():
    psql(ROWS, "alter table reservation enable trigger user", "alter table contact enable trigger user")
    psql("analyze account, alumnus, campaign, reservation, contact")

print(f"{ALUMNI} alumni and {PAST} past campaigns")
expect(f"/campaigns/{FUND}/progress", counts(ready=ALUMNI))
if PAST:
    expect("/campaigns/1/progress", counts(reached=ALUMNI * 3 // 5, unreachable=ALUMNI * 2 // 5))
    expect("/campaigns/1/reachable?class_year=1990", {"items": []})

psql(HOLDS)
assert alone("GET", f"/campaigns/{FUND}/progress") == counts(held=ALUMNI // 10, ready=ALUMNI * 9 // 10)
assert alone("PUT", "/cap", {"max_contacts": 1, "period_days": 30})["cancelled_reservations"] == []

# Now the whole history counts against the cap.
if PAST:
    longest = alone("PUT", "/cap", {"max_contacts": 1, "period_days": 3650})
    assert len(longest["cancelled_reservations"]) == ALUMNI // 10
    expect(f"/campaigns/{FUND}/progress", counts(capped=ALUMNI))
