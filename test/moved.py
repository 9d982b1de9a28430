#!/usr/bin/env python3
"""Corrects the class of a volunteer who holds very many people, while another goes on working."""
import os
import sys
from concurrent.futures import ThreadPoolExecutor

sys.dont_write_bytecode = True
from service import psql, running

# Account 2 holds everyone but person 1. The grants are a day old, so the quota lets them all in.
HELD = int(os.environ.get("HELD", 10_000))
ROWS = f"""
    insert into campaign (name, channels) values ('Fund', '{{call}}');
    insert into alumnus (name, class_year, allows_call, allows_email, allows_letter, phone)
    select 'Person ' || n, 1990, true, true, true, '555-0100' from generate_series(0, {HELD}) n;
    insert into reservation
      (alumnus_id, campaign_id, volunteer_id, class_year, channel, created_at, expires_at)
    select id, 1, 2, 1990, 'call', now() - interval '24 hours', now() + interval '48 hours'
    from alumnus where id > 1;
"""

with running() as server, ThreadPoolExecutor(1) as staff:
    ann, bo = server.add_volunteer(1990), server.add_volunteer(1990)
    server.ok("PUT", "/quota", {"max_reservations": 100_000})
    psql(ROWS, "analyze account, alumnus, reservation")

    details = {"name": "\U0001F393" * 200, "class_year": 9999}
    correction = staff.submit(server.timed, "PATCH", "/accounts/2", details)
    while not correction.done():
        held = server.ok("POST", "/reservations", {"alumnus_id": 1, "campaign_id": 1, "channel": "call"}, bo)
        server.ok("POST", f"/reservations/{held['id']}/release", None, bo)

    corrected = correction.result()
    assert details.items() <= corrected["account"].items()
    assert corrected["cancelled_reservations"] == list(range(1, HELD + 1))
    assert server.ok("GET", "/reservations?status=open", token=ann) == {"items": []}
