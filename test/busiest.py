#!/usr/bin/env python3
"""Takes one volunteer to the largest quota, and strikes and lists a page of the longest contacts."""
import sys

sys.dont_write_bytecode = True
from service import psql, running

# Account 2 is one short of the quota. Its notes are in a character that JSON has to escape.
ROWS = """
    insert into campaign (name, channels) values ('Fund', '{call}');
    insert into alumnus (name, class_year, allows_call, allows_email, allows_letter, phone)
    select 'Person ' || n, 1990, true, true, true, '555-0100' from generate_series(1, 10000) n;
    insert into reservation
      (alumnus_id, campaign_id, volunteer_id, class_year, channel, status, created_at, expires_at)
    select 1 + n % 10000, 1, 2, 1990, 'call', 'released', now(), now() + interval '3 days'
    from generate_series(1, 99999) n;
    insert into contact (alumnus_id, reservation_id, campaign_id, volunteer_id, channel, note, is_late)
    select alumnus_id, id, campaign_id, volunteer_id, channel, repeat(chr(1), 10000), true
    from reservation order by id limit 200;
"""

with running() as server:
    token = server.add_volunteer(1990)
    server.timed("PUT", "/quota", {"max_reservations": 100_000})
    psql(ROWS, "analyze alumnus, reservation, contact")

    wanted = {"alumnus_id": 1, "campaign_id": 1, "channel": "call"}
    server.timed("POST", "/reservations", wanted, token)
    _, refusal = server.call("POST", "/reservations", {**wanted, "alumnus_id": 2}, token)
    assert refusal["code"] == "quota_reached", refusal

    strike = {"reason": "\U0001F393" * 500}
    for contact in server.timed("GET", "/contacts?is_late=true")["items"]:
        server.ok("POST", f"/contacts/{contact['id']}/strike", strike)
    struck = server.timed("GET", "/contacts?volunteer_id=2")["items"]
    assert [each["strike_reason"] for each in struck] == [strike["reason"]] * 200
