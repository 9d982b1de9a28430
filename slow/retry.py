#!/usr/bin/env python3
"""Retries closes whose replies are too large to keep, or only just fit. retry.sh runs this."""
import json
import pathlib
import sys
import time

sys.dont_write_bytecode = True
sys.path.append(str(pathlib.Path(__file__).parent.parent / "test"))
import rows
from service import psql, running


def close_twice(server, held, name="Fund"):
    """Closes a new campaign that holds this many people. Returns its id, and both answers."""
    campaign = server.ok("POST", "/campaigns", {"name": name, "channels": ["call"]})["id"]
    holds = rows.reservations(f"alumnus where id <= {held}", rows.A_DAY_AGO, campaign_id=campaign)
    psql(holds, "analyze reservation")

    started = time.time()
    first, retry = (server.call("POST", f"/campaigns/{campaign}/close", key=f"k{campaign}") for _ in range(2))
    print(f"{time.time() - started:6.2f} s  {first[0]} of {size(first[1])} bytes, then {retry[0]}", flush=True)
    assert first[0] == 200 and len(first[1]["cancelled_reservations"]) == held
    return campaign, first, retry


def size(reply):
    return len(json.dumps(reply, separators=(",", ":")))


def cancelled_by_close(server, campaign):
    """Follows README.md."""
    found, after = [], ""
    while after is not None:
        page = server.ok("GET", f"/reservations?campaign_id={campaign}&status=cancelled&after={after}")
        found += [each["id"] for each in page["items"] if each["cancel_reason"] == "campaign_closed"]
        after = page.get("next")
    return found


with running() as server:
    server.add_volunteer(1990)
    psql(rows.alumni(170_000), "analyze alumnus")

    # If a vacuum finds nothing open just before a load is checked, Postgres takes the index of open
    # reservations for empty, and scans all of it for each new row. The load then never seems to end.
    psql("alter table reservation set (autovacuum_enabled = false)")

    fund, first, retry = close_twice(server, 170_000)
    assert (retry[0], retry[1]["code"]) == (409, "already_done"), retry
    assert cancelled_by_close(server, fund) == first[1]["cancelled_reservations"]

    # From here each id takes seven bytes, and the name makes up the rest of 1 MiB.
    empty = size({**first[1], "cancelled_reservations": []}) - len("Fund") - 1
    held, rest = divmod(2**20 - empty - 1, 7)
    _, first, retry = close_twice(server, held, "x" * (rest + 1))
    assert size(first[1]) == 2**20 and retry == first
    _, first, retry = close_twice(server, held, "x" * (rest + 2))
    assert size(first[1]) == 2**20 + 1 and retry[1]["code"] == "already_done"
