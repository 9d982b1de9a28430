#!/usr/bin/env python3
"""Corrects the class of a volunteer who holds very many people, while another goes on working."""
import os
import sys
from concurrent.futures import ThreadPoolExecutor

sys.dont_write_bytecode = True
import rows
from service import psql, running

# Account 2 holds everyone but person 1.
HELD = int(os.environ.get("HELD", 10_000))
ROWS = rows.campaigns(1) + rows.alumni(HELD + 1) + rows.reservations("alumnus where id > 1", rows.A_DAY_AGO)

with running() as server, ThreadPoolExecutor(1) as staff:
    ann, bo = server.add_volunteer(1990), server.add_volunteer(1990)
    server.ok("PUT", "/quota", {"max_reservations": 100_000})
    psql(ROWS, "analyze account, alumnus, reservation")

    details = {"name": "\U0001F393" * 200, "class_year": 9999}
    correction = staff.submit(server.timed, "PATCH", "/accounts/2", details)
    while not correction.done():
        held = server.ok("POST", "/reservations", {"alumnus_id": 1, "campaign_id": 1, "channel": "call"}, bo)
        server.ok("POST", f"/reservations/{held['id']}/release", None, bo)

    corrected = correction.result()
    assert details.items() <= corrected["account"].items()
    assert corrected["cancelled_reservations"] == list(range(1, HELD + 1))
    assert server.ok("GET", "/reservations?status=open", token=ann) == {"items": []}
