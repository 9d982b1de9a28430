#!/usr/bin/env python3
"""Races volunteers and staff through two copies of the server that share one database.

Each race has its own volunteers, campaigns and people, and starts with nobody reserved.
"""
import sys
import time
from collections import Counter
from concurrent.futures import ThreadPoolExecutor

sys.dont_write_bytecode = True
from service import ALLOWS_ALL, running

RACES = []

# Where requests all want the same rows, the server may give up on one with a 503.
RETRIES = 19


def race(function):
    RACES.append(function)
    return function


def call_to(alumnus, campaign):
    return {"alumnus_id": alumnus, "campaign_id": campaign, "channel": "call"}


class Office:
    """What one race starts with: a cap of 3, the largest quota, 16 volunteers and 32 campaigns."""

    def __init__(self, first, second, pool):
        self.first, self.second, self.pool = first, second, pool
        self.servers = [first, second]
        first.ok("PUT", "/cap", {"max_contacts": 3, "period_days": 30})
        first.ok("PUT", "/quota", {"max_reservations": 100_000})
        self.volunteers = tuple(first.add_volunteer(1990) for _ in range(16))
        self.campaigns = tuple(self.add_campaign() for _ in range(32))

    def add_campaign(self):
        return self.first.ok("POST", "/campaigns", {"name": "Drive", "channels": ["call"]})["id"]

    def add_alumnus(self):
        record = {"name": "Pat", "class_year": 1990, "consent": ALLOWS_ALL}
        return self.first.ok("POST", "/alumni", {**record, "addresses": {"phone": "555-0100"}})["id"]

    def add_alumni(self, count):
        return [self.add_alumnus() for _ in range(count)]

    def start_reserving(self, people, campaign=None, volunteer=None, retries=0):
        """Asks for all of these people at once. Iterating over the result waits for the answers.

        The requests take turns among the servers, and among the office's campaigns and volunteers
        unless one is given. Only a 503 is retried.
        """

        def reserve(turn, alumnus):
            wanted = call_to(alumnus, campaign or self.campaigns[turn % 32])
            token = volunteer or self.volunteers[turn % 16]
            for _ in range(1 + retries):
                status, reply = self.servers[turn % 2].call("POST", "/reservations", wanted, token)
                if status != 503:
                    break
            return "granted" if status == 201 else reply.get("code", status)

        return self.pool.map(reserve, range(len(people)), people)

    def count_open(self, alumnus):
        return len(self.second.ok("GET", f"/reservations?status=open&alumnus_id={alumnus}")["items"])

    def close(self):
        for campaign in self.campaigns:
            self.first.ok("POST", f"/campaigns/{campaign}/close")
        assert self.first.ok("GET", "/reservations?status=open")["items"] == []


@race
def ten_volunteers_want_one_person_for_one_campaign(office):
    for _ in range(10):
        pat = office.add_alumnus()
        answers = Counter(office.start_reserving([pat] * 10, office.campaigns[0], retries=RETRIES))
        assert answers == {"granted": 1, "already_reserved": 9}, answers


@race
def one_volunteer_wants_more_people_than_the_quota(office):
    first, second = office.servers
    for _ in range(10):
        first.ok("PUT", "/quota", {"max_reservations": 3})
        ann = first.add_volunteer(1990)
        answers = Counter(office.start_reserving(office.add_alumni(10), volunteer=ann, retries=RETRIES))
        assert answers == {"granted": 3, "quota_reached": 7}, answers

        second.ok("PUT", "/quota", {"max_reservations": 1})
        held = first.ok("GET", "/reservations", token=ann)["items"]
        assert [each["status"] for each in held] == ["open"] * 3
        for each in held:
            assert not first.ok("POST", f"/reservations/{each['id']}/contact", {}, ann)["is_late"]


@race
def more_campaigns_want_one_person_than_the_cap(office):
    for _ in range(10):
        pat = office.add_alumnus()
        answers = Counter(office.start_reserving([pat] * 32))
        assert answers == {"granted": 3, "cap_reached": 29}, answers
        assert office.count_open(pat) == 3


@race
def volunteers_who_want_different_people_are_all_granted(office):
    answers = Counter(office.start_reserving(office.add_alumni(500)))
    assert answers == {"granted": 500}, answers


@race
def a_merge_meets_reservations_of_both_records(office):
    for _ in range(10):
        pat, patty = office.add_alumni(2)
        answers = office.start_reserving([pat, patty, patty] * 8)
        office.second.ok("POST", f"/alumni/{pat}/merge", {"duplicate_id": patty})
        assert set(answers) == {"granted", "cap_reached"}
        assert office.count_open(pat) == 3


@race
def a_no_meets_reservations(office):
    for _ in range(10):
        pat = office.add_alumnus()
        answers = office.start_reserving([pat] * 8)
        office.second.ok("PUT", f"/alumni/{pat}/consent/call", {"is_allowed": False})
        assert set(answers) <= {"granted", "cap_reached", "no_consent"}
        assert office.count_open(pat) == 0


@race
def an_opt_out_meets_a_merge_and_reservations(office):
    first, second = office.servers
    ann = office.volunteers[0]
    for _ in range(10):
        pat, patty = office.add_alumni(2)
        held = first.ok("POST", "/reservations", call_to(patty, office.campaigns[-1]), ann)["id"]
        merge = office.pool.submit(first.ok, "POST", f"/alumni/{pat}/merge", {"duplicate_id": patty})
        answers = office.start_reserving([pat, patty] * 4)
        second.ok("POST", f"/reservations/{held}/opt-out", {"channel": "call"}, ann)
        merge.result()
        assert set(answers) <= {"granted", "cap_reached", "no_consent"}
        assert office.count_open(pat) == 0 and not first.ok("GET", f"/alumni/{pat}")["consent"]["call"]


@race
def a_no_meets_yeses_that_change_nothing(office):
    """Those write only to the history, which still has to end with the choice that stands."""

    def choose(turn, alumnus):
        office.servers[turn % 2].ok("PUT", f"/alumni/{alumnus}/consent/call", {"is_allowed": turn != 0})

    for _ in range(100):
        pat = office.add_alumnus()
        list(office.pool.map(choose, range(3), [pat] * 3))
        history = office.first.ok("GET", f"/alumni/{pat}/consent-history")["items"]
        consent = office.first.ok("GET", f"/alumni/{pat}")["consent"]
        assert len(history) == 6 and history[-1]["is_allowed"] == consent["call"], (consent, history)


@race
def a_lower_cap_meets_reservations(office):
    """The database's check takes no lock. An overlap has to be retried, and neither get past it nor get a 500."""
    # With these to review too, each change of the cap takes long enough to be overlapped.
    assert set(office.start_reserving(office.add_alumni(500))) == {"granted"}
    for _ in range(10):
        pat = office.add_alumnus()
        answers = office.start_reserving([pat] * 8)
        office.second.ok("PUT", "/cap", {"max_contacts": 1, "period_days": 30})
        assert set(answers) == {"granted", "cap_reached"}
        assert office.count_open(pat) == 1
        office.first.ok("PUT", "/cap", {"max_contacts": 3, "period_days": 30})


@race
def a_close_meets_reservations(office):
    """The database's check of this takes no lock either."""
    for campaign in office.campaigns[:10]:
        answers = office.start_reserving(office.add_alumni(50), campaign)
        assert next(answers) == "granted"
        office.second.ok("POST", f"/campaigns/{campaign}/close")
        assert set(answers) <= {"granted", "campaign_closed"}
        assert office.second.ok("GET", f"/reservations?status=open&campaign_id={campaign}")["items"] == []


@race
def a_volunteer_goes_on_reserving_while_their_class_changes(office):
    first, second = office.servers
    fund, (pat, *others) = office.campaigns[0], office.add_alumni(12)
    for _ in range(20):
        ann = first.add_volunteer(1990)
        account = first.ok("POST", "/reservations", call_to(pat, fund), ann)["volunteer_id"]
        answers = office.start_reserving(others, fund, ann, retries=RETRIES)
        cancelled = second.ok("PATCH", f"/accounts/{account}", {"class_year": 1991})["cancelled_reservations"]
        answers = Counter(answers)
        assert answers["granted"] + answers[404] == 11, answers
        assert len(cancelled) == 1 + answers["granted"], (cancelled, answers)
        assert first.ok("GET", "/reservations?status=open", token=ann)["items"] == []


@race
def staff_renew_their_token_while_it_is_revoked(office):
    """In either order, they end up with none."""
    first, second = office.servers
    account = first.ok("POST", "/accounts", {"name": "Sam", "role": "staff"})["id"]
    token_path = f"/accounts/{account}/token"
    for _ in range(100):
        sam = first.ok("POST", token_path)["token"]
        renewal = office.pool.submit(first.call, "POST", token_path, None, sam)
        second.ok("DELETE", token_path)
        status, reply = renewal.result()
        if status == 201:
            status, reply = second.call("GET", "/cap", None, reply["token"])
        assert status == 401, (status, reply)


def main():
    with running(0) as first, running(1) as second, ThreadPoolExecutor(32) as pool:
        for each in RACES:
            office = Office(first, second, pool)
            started = time.time()
            each(office)
            print(f"{time.time() - started:6.2f} s  {each.__name__}", flush=True)
            office.close()


main()
