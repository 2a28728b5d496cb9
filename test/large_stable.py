#!/usr/bin/env python3
"""Runs the built server with 100 horses booked for 12 weeks, while eight callers race to ride them.

It then restarts the server, and checks each minute of that day by a count of its own. Last, it
lists and saves the largest favor.
"""
import datetime
import random
from concurrent.futures import ThreadPoolExecutor

from built_server import MANAGER, plan, running, signed_in, slowest

PADDOCKS, HERD_SIZE = 25, 4
FIRST_DAY = datetime.date.today() + datetime.timedelta(days=3)


def fill_stable(call):
    """The last horse of each herd needs company. Returns the ids of those."""
    owner_id = call("people/list")[0]["id"]
    nervous = set()
    for number in range(PADDOCKS):
        paddock = call("paddocks/add", paddock={"name": f"Field {number}", "capacity": HERD_SIZE})
        for place in range(HERD_SIZE):
            is_last = place == HERD_SIZE - 1
            details = {"name": f"Horse {number}-{place}", "owner_id": owner_id}
            horse = call("horses/add", horse={**details, "needs_company": is_last})
            if is_last:
                nervous.add(horse)
            for weeks in (0, 4, 8):
                date = FIRST_DAY + datetime.timedelta(weeks=weeks)
                turnout = plan(date, horse, {"turnout": paddock}, 420 + horse, 1080 - horse, "month")
                assert call("bookings/save", plan=turnout) == []
    return nervous


def race_to_ride(manager, nervous):
    """Every calm horse is wanted at noon, so exactly one in each herd has to be refused."""
    chance = random.Random(1)
    calm = [horse for horse in range(1, PADDOCKS * HERD_SIZE + 1) if horse not in nervous]
    rides = [
        plan(FIRST_DAY, it, "ride", chance.randint(600, 719), chance.randint(721, 840))
        for it in calm
    ]
    with ThreadPoolExecutor(8) as callers:
        replies = list(callers.map(lambda it: manager.attempt("bookings/save", plan=it), rides))
    refused = [ride for ride, reply in zip(rides, replies) if reply != "saved"]
    assert len(refused) == PADDOCKS, len(refused)
    return refused


def grant_the_largest_favor(call):
    """On each of 28 days, its 12 spans take 22 pieces of bookings that have the longest notes."""
    owner_id = call("people/list")[0]["id"]
    paddock = call("paddocks/add", paddock={"name": "Pen", "capacity": 1})
    helper, own = [call("horses/add", horse={"name": it, "owner_id": owner_id}) for it in ("A", "B")]
    for start in range(60, 720, 60):
        stint = plan(FIRST_DAY, helper, {"turnout": paddock}, start, start + 60, "month")
        stint["change"]["added"]["note"] = "\N{HORSE}" * 60
        assert call("bookings/save", plan=stint) == []

    wanted = plan(FIRST_DAY, own, {"turnout": paddock}, 50, 70, "month")
    spans = [{"from": hour - 10, "to": hour + 10} for hour in range(60, 780, 60)]
    wanted["favor"] = {"horse": helper, "paddock": None, "spans": spans}
    shown = call("previews/of", entered=wanted)["possible"]["given_up"]
    assert len(shown) == 22 * 28
    assert call("bookings/save", plan=wanted, shown=shown) == []


def check_nobody_is_alone(call, nervous):
    bookings = call("bookings/on", date=str(FIRST_DAY))["bookings"]
    assert len(bookings) == PADDOCKS * (2 * HERD_SIZE - 2)
    for minute in range(24 * 60):
        current = [it for it in bookings if it["span"]["from"] <= minute < it["span"]["to"]]
        ridden = {it["horse"] for it in current if it["activity"] == "ride"}
        herds = {}
        for booking in current:
            if booking["horse"] not in ridden:
                herds.setdefault(booking["activity"]["turnout"], set()).add(booking["horse"])
        for herd in herds.values():
            assert len(herd) > 1 or not herd & nervous, (minute, herd)


def main():
    with running():
        manager = signed_in(MANAGER)
        nervous = fill_stable(manager.call)
        refused = race_to_ride(manager, nervous)
        assert manager.call("previews/suggestions", entered=refused[-1])
        manager.call("previews/of", entered={**refused[-1], "repeat": "month"})
        closed = {"name": "Field 0", "capacity": HERD_SIZE, "is_closed": True}
        assert len(manager.call("recalls/for_paddock", id=1, edited=closed)) == HERD_SIZE * 84
    with running():
        check_nobody_is_alone(manager.call, nervous)
        grant_the_largest_favor(manager.call)
    for name, seconds in slowest.items():
        print(f"{name}: at most {seconds * 1000:.0f} ms")


main()
