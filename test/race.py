#!/usr/bin/env python3
"""Races volunteers through two copies of the server that share one database."""
import collections
import sys
import time
from concurrent.futures import ThreadPoolExecutor

sys.dont_write_bytecode = True
from service import ALLOWS_ALL, running

with running(0) as first, running(1) as second, ThreadPoolExecutor(32) as pool:
    servers = [first, second]
    tokens = [first.add_volunteer(1990) for _ in range(16)]
    campaigns = [
        first.ok("POST", "/campaigns", {"name": f"Drive {n}", "channels": ["call"]})["id"]
        for n in range(32)
    ]
    first.ok("PUT", "/cap", {"max_contacts": 3, "period_days": 30})

    def add_alumnus():
        record = {"name": "Pat", "class_year": 1990, "consent": ALLOWS_ALL}
        return first.ok("POST", "/alumni", {**record, "addresses": {"phone": "555-0100"}})["id"]

    def reserve(turn, alumnus):
        wanted = {"alumnus_id": alumnus, "campaign_id": campaigns[turn % 32], "channel": "call"}
        status, reply = servers[turn % 2].call("POST", "/reservations", wanted, tokens[turn % 16])
        return "granted" if status == 201 else reply.get("code", status)

    def count_open(alumnus):
        return len(second.ok("GET", f"/reservations?status=open&alumnus_id={alumnus}")["items"])

    def insist(turn, alumnus, campaign, token):
        wanted = {"alumnus_id": alumnus, "campaign_id": campaign, "channel": "call"}
        for _ in range(20):
            status, reply = servers[turn % 2].call("POST", "/reservations", wanted, token)
            if status != 503:
                break
        return "granted" if status == 201 else reply.get("code", status)

    # Ten volunteers ask at once for one person, for one campaign.
    for _ in range(10):
        answers = pool.map(insist, range(10), [add_alumnus()] * 10, [campaigns[0]] * 10, tokens)
        answers = collections.Counter(answers)
        assert answers == {"granted": 1, "already_reserved": 9}, answers

    # One volunteer asks for ten different people at once.
    for _ in range(10):
        first.ok("PUT", "/quota", {"max_reservations": 3})
        ann = first.add_volunteer(1990)
        people = [add_alumnus() for _ in range(10)]
        answers = collections.Counter(pool.map(insist, range(10), people, campaigns, [ann] * 10))
        assert answers == {"granted": 3, "quota_reached": 7}, answers

        second.ok("PUT", "/quota", {"max_reservations": 1})
        held = first.ok("GET", "/reservations", token=ann)["items"]
        assert [each["status"] for each in held] == ["open"] * 3
        for each in held:
            assert not first.ok("POST", f"/reservations/{each['id']}/contact", {}, ann)["is_late"]

    # The other races aren't about the quota.
    first.ok("PUT", "/quota", {"max_reservations": 100_000})

    started = time.time()
    for _ in range(10):
        pat = add_alumnus()
        answers = collections.Counter(pool.map(reserve, range(32), [pat] * 32))
        assert answers == {"granted": 3, "cap_reached": 29}, answers
        assert count_open(pat) == 3
    print(f"32 at once for one person, 10 times: {time.time() - started:.1f} s")

    for _ in range(10):
        pat, patty = add_alumnus(), add_alumnus()
        answers = pool.map(reserve, range(24), [pat, patty, patty] * 8)
        second.ok("POST", f"/alumni/{pat}/merge", {"duplicate_id": patty})
        assert set(answers) == {"granted", "cap_reached"}
        assert count_open(pat) == 3

    for _ in range(10):
        pat = add_alumnus()
        answers = pool.map(reserve, range(8), [pat] * 8)
        second.ok("PUT", f"/alumni/{pat}/consent/call", {"is_allowed": False})
        assert set(answers) <= {"granted", "cap_reached", "no_consent"}
        assert count_open(pat) == 0

    # An opt-out follows its person through a merge, while others reserve them.
    for _ in range(10):
        pat, patty = add_alumnus(), add_alumnus()
        wanted = {"alumnus_id": patty, "campaign_id": campaigns[31], "channel": "call"}
        held = first.ok("POST", "/reservations", wanted, tokens[0])["id"]
        merge = pool.submit(first.ok, "POST", f"/alumni/{pat}/merge", {"duplicate_id": patty})
        answers = pool.map(reserve, range(8), [pat, patty] * 4)
        second.ok("POST", f"/reservations/{held}/opt-out", {"channel": "call"}, tokens[0])
        merge.result()
        assert set(answers) <= {"granted", "cap_reached", "no_consent"}
        assert count_open(pat) == 0 and not first.ok("GET", f"/alumni/{pat}")["consent"]["call"]

    # A choice that changes nothing writes only to the history, which still has to end with the
    # choice that stands.
    def choose(turn, alumnus):
        servers[turn % 2].ok("PUT", f"/alumni/{alumnus}/consent/call", {"is_allowed": turn != 0})

    for _ in range(100):
        pat = add_alumnus()
        list(pool.map(choose, range(3), [pat] * 3))
        history = first.ok("GET", f"/alumni/{pat}/consent-history")["items"]
        consent = first.ok("GET", f"/alumni/{pat}")["consent"]
        assert len(history) == 6 and history[-1]["is_allowed"] == consent["call"], (consent, history)

    # Volunteers who want different people mustn't be refused because of each other.
    alumni = [add_alumnus() for _ in range(500)]
    started = time.time()
    answers = collections.Counter(pool.map(reserve, range(500), alumni))
    assert answers == {"granted": 500}, answers
    print(f"500 different people, 32 at once: {time.time() - started:.1f} s")

    # The database's checks of the cap and of closed campaigns take no locks. An overlap has to end
    # in a retry, and neither get past them nor be refused by them with a 500.
    for _ in range(10):
        pat = add_alumnus()
        answers = pool.map(reserve, range(8), [pat] * 8)
        second.ok("PUT", "/cap", {"max_contacts": 1, "period_days": 30})
        assert set(answers) == {"granted", "cap_reached"}
        assert count_open(pat) == 1
        first.ok("PUT", "/cap", {"max_contacts": 3, "period_days": 30})

    for start in range(0, 500, 50):
        closing = first.ok("POST", "/campaigns", {"name": "Drive", "channels": ["call"]})["id"]
        campaigns = [closing] * 32
        answers = pool.map(reserve, range(50), alumni[start:start + 50])
        assert next(answers) == "granted"
        second.ok("POST", f"/campaigns/{closing}/close")
        assert set(answers) <= {"granted", "campaign_closed"}
        assert second.ok("GET", f"/reservations?status=open&campaign_id={closing}")["items"] == []

    # A volunteer goes on reserving while staff correct their class.
    fund = first.ok("POST", "/campaigns", {"name": "Fund", "channels": ["call"]})["id"]
    classmates = [add_alumnus() for _ in range(12)]
    for _ in range(20):
        ann = first.add_volunteer(1990)
        wanted = {"alumnus_id": classmates[0], "campaign_id": fund, "channel": "call"}
        account = first.ok("POST", "/reservations", wanted, ann)["volunteer_id"]
        answers = pool.map(insist, range(11), classmates[1:], [fund] * 11, [ann] * 11)
        cancelled = second.ok("PATCH", f"/accounts/{account}", {"class_year": 1991})["cancelled_reservations"]
        answers = collections.Counter(answers)
        assert answers["granted"] + answers[404] == 11, answers
        assert len(cancelled) == 1 + answers["granted"], (cancelled, answers)
        assert first.ok("GET", "/reservations?status=open", token=ann)["items"] == []

    # Staff ask for a new token while theirs is revoked. In either order, they end up with none.
    token_path = f"/accounts/{first.ok('POST', '/accounts', {'name': 'Sam', 'role': 'staff'})['id']}/token"
    for _ in range(100):
        sam = first.ok("POST", token_path)["token"]
        renewal = pool.submit(first.call, "POST", token_path, None, sam)
        second.ok("DELETE", token_path)
        status, reply = renewal.result()
        if status == 201:
            status, reply = second.call("GET", "/cap", None, reply["token"])
        assert status == 401, (status, reply)
