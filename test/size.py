#!/usr/bin/env python3
"""Runs the heaviest requests for a large college, in the middle of a large campaign."""
import os
import sys
import threading
from concurrent.futures import ThreadPoolExecutor

sys.dont_write_bytecode = True
import rows
from service import ALLOWS_ALL, psql, running

# Twenty classes. Everyone was contacted lately, and two classes are also fully reserved. One class was
# reached, one asked to wait, and one had wrong numbers.
ALUMNI = int(os.environ.get("ALUMNI", 50_000))
BY_A_CLASSMATE = dict(volunteer_id="class_year - 1988", class_year="class_year")
ROWS = (
    rows.volunteers(20, class_year="1989 + n")
    + rows.campaigns(3)
    + rows.alumni(ALUMNI, class_year="1990 + n % 20")
    + rows.reservations("alumnus", status="'used'", **BY_A_CLASSMATE)
    + rows.contacts(
        "reservation",
        outcome="(array['reached', 'try_later', 'bad_address'])[class_year - 1999]",
        wait_until="case when class_year = 2001 then now() + interval '90 days' end",
        marked_address="case when class_year = 2002 then '555-0100' end",
    )
    + rows.reservations(f"alumnus, {rows.numbers(2)} where class_year < 1992", campaign_id="n", **BY_A_CLASSMATE)
)

with running() as server:
    timed = server.timed
    server.ok("PUT", "/cap", {"max_contacts": 3, "period_days": 30})
    server.ok("PUT", "/quota", {"max_reservations": 100_000})
    psql(ROWS, "analyze account, alumnus, reservation, contact")

    classes = dict(people=20, reached=1, held=2, waiting=1, ready=15, capped=0, unreachable=1)
    progress = {heading: count * ALUMNI // 20 for heading, count in classes.items()}
    assert timed("GET", "/campaigns/1/progress") == progress
    assert timed("GET", "/campaigns/3/progress?class_year=1990")["capped"] == ALUMNI // 20
    with ThreadPoolExecutor(10) as staff:
        assert list(staff.map(timed, ["GET"] * 10, ["/campaigns/1/progress"] * 10)) == [progress] * 10

    assert timed("GET", "/contacts?campaign_id=1&outcome=no_answer") == {"items": []}
    assert timed("GET", "/campaigns/1/reachable?class_year=1990") == {"items": []}
    assert len(timed("GET", "/campaigns/1/reachable?class_year=1999")["items"]) == 200
    assert len(timed("GET", "/reservations?status=open")["items"]) == 200
    assert timed("GET", "/alumni?name=nobody") == {"items": []}
    named = {"duplicate_id": 40, "kept_name": "Person 20", "duplicate_name": "Person 40"}
    assert len(timed("POST", "/alumni/20/merge", named)["cancelled_reservations"]) == 3

    # The longest texts, in the characters that take the most room in JSON.
    addresses = {kind: "\U0001F393" * 500 for kind in ["phone", "email", "postal"]}
    record = {"name": "\U0001F393" * 200, "class_year": 1999, "consent": ALLOWS_ALL}
    pat = timed("POST", "/alumni", {**record, "addresses": addresses})["id"]
    token = server.add_volunteer(1999)
    wanted = {"alumnus_id": pat, "campaign_id": 3, "channel": "call"}
    reserved = timed("POST", "/reservations", wanted, token=token)["id"]
    logged = {"note": "\U0001F393" * 10_000, "outcome": "bad_address"}
    timed("POST", f"/reservations/{reserved}/contact", logged, token=token)
    assert server.call("POST", "/reservations", wanted, token)[1]["code"] == "no_address"

    # Volunteers go on working while staff make changes that touch thousands of reservations.
    is_done = threading.Event()
    statuses = set()

    def keep_reserving(alumnus):
        while not is_done.is_set():
            status, reply = server.call("POST", "/reservations", {**wanted, "alumnus_id": alumnus}, token)
            if status == 201:
                status, _ = server.call("POST", f"/reservations/{reply['id']}/release", None, token)
            statuses.add(status)

    volunteers = [threading.Thread(target=keep_reserving, args=[9 + 20 * n]) for n in range(4)]
    for volunteer in volunteers:
        volunteer.start()
    try:
        lowered = timed("PUT", "/cap", {"max_contacts": 2, "period_days": 30})
        closed = [timed("POST", f"/campaigns/{campaign}/close") for campaign in [1, 2]]
    finally:
        is_done.set()
        for volunteer in volunteers:
            volunteer.join()

    assert statuses == {204}, statuses

    # The merge left one person fewer. Each loses one reservation to the cap, and all but the merged
    # person have another to lose when its campaign closes.
    reserved_people = ALUMNI // 10 - 1
    assert len(lowered["cancelled_reservations"]) == reserved_people
    assert sum(len(reply["cancelled_reservations"]) for reply in closed) == reserved_people - 1
