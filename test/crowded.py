#!/usr/bin/env python3
"""Merges and reviews one person who is held up to the largest cap, and has the longest addresses."""
import sys

sys.dont_write_bytecode = True
import rows
from service import ALLOWS_ALL, psql, running

# Each of the two records is held for 1,000 campaigns, of which they share 500.
ROWS = rows.campaigns(1500) + rows.reservations(
    f"alumnus, {rows.numbers(1000)} order by id, n", campaign_id="n + (id - 1) * 500", granted_address="phone"
)

with running() as server:
    token = server.add_volunteer(1990)
    server.ok("PUT", "/cap", {"max_contacts": 1000, "period_days": 3650})
    server.ok("PUT", "/quota", {"max_reservations": 100_000})
    record = {"name": "\U0001F393" * 200, "class_year": 1990, "consent": ALLOWS_ALL}
    addresses = {kind: "\U0001F393" * 500 for kind in ["phone", "email", "postal"]}
    for _ in range(2):
        server.ok("POST", "/alumni", {**record, "addresses": addresses})
    psql(ROWS)

    named = {"duplicate_id": 1, "kept_name": record["name"], "duplicate_name": record["name"]}
    merged = server.timed("POST", "/alumni/2/merge", named)
    assert merged["cancelled_reservations"] == list(range(1001, 2001))
    assert server.ok("GET", "/reservations/1500")["cancel_reason"] == "already_reserved"
    assert server.ok("GET", "/reservations/1501")["cancel_reason"] == "cap_reached"

    changed = server.timed("PATCH", "/alumni/2", {"addresses": {"email": None}})
    assert changed["cancelled_reservations"] == []
    server.timed("POST", "/reservations/2000/opt-out", {"channel": "letter"}, token)
    assert server.ok("GET", "/alumni/2")["consent"] == {**ALLOWS_ALL, "letter": False}
    server.timed("POST", "/reservations/1/contact", {"outcome": "bad_address"}, token)
    assert server.ok("GET", "/reservations?status=open") == {"items": []}
