#!/usr/bin/env python3
"""Takes one volunteer to the largest quota, and strikes and lists a page of the longest contacts."""
import sys

sys.dont_write_bytecode = True
import rows
from service import psql, running

# Account 2 is one short of the quota. Its notes are in a character that JSON has to escape.
ROWS = (
    rows.campaigns(1)
    + rows.alumni(10_000)
    + rows.reservations(rows.numbers(99_999), alumnus_id="1 + n % 10000", status="'released'")
    + rows.contacts("reservation order by id limit 200", note="repeat(chr(1), 10000)", is_late="true")
)

with running() as server:
    token = server.add_volunteer(1990)
    server.timed("PUT", "/quota", {"max_reservations": 100_000})
    psql(ROWS, "analyze alumnus, reservation, contact")

    wanted = {"alumnus_id": 1, "campaign_id": 1, "channel": "call"}
    server.timed("POST", "/reservations", wanted, token)
    _, refusal = server.call("POST", "/reservations", {**wanted, "alumnus_id": 2}, token)
    assert refusal["code"] == "quota_reached", refusal

    strike = {"reason": "\U0001F393" * 500}
    for contact in server.timed("GET", "/contacts?is_late=true")["items"]:
        server.ok("POST", f"/contacts/{contact['id']}/strike", strike)
    struck = server.timed("GET", "/contacts?volunteer_id=2")["items"]
    assert [each["strike_reason"] for each in struck] == [strike["reason"]] * 200
