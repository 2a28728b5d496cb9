#!/usr/bin/env python3
"""Runs the built server with 100 horses booked for 12 weeks, while eight callers race to ride them.

It then restarts the server, and checks each minute of that day by a count of its own.
"""
import random
from concurrent.futures import ThreadPoolExecutor

from built_server import first_manager, plan, print_slowest, running
from hundred_horses import DAYS, FIRST_DAY, HERD_SIZE, PADDOCKS, fill_stable


def race_to_ride(manager, nervous):
    """Every calm horse is wanted at noon, so exactly one in each herd has to be refused."""
    chance = random.Random(1)
    calm = [horse for horse in range(1, PADDOCKS * HERD_SIZE + 1) if horse not in nervous]
    rides = [
        plan(FIRST_DAY, it, "ride", chance.randint(600, 719), chance.randint(721, 840))
        for it in calm
    ]
    with ThreadPoolExecutor(8) as callers:
        replies = list(callers.map(lambda it: manager.attempt("bookings/save", plan=it), rides))
    refused = [ride for ride, reply in zip(rides, replies) if reply != "saved"]
    assert len(refused) == PADDOCKS, len(refused)
    return refused


def check_nobody_is_alone(call, nervous):
    bookings = call("bookings/on", date=str(FIRST_DAY))["bookings"]
    assert len(bookings) == PADDOCKS * (2 * HERD_SIZE - 2)
    for minute in range(24 * 60):
        current = [it for it in bookings if it["span"]["from"] <= minute < it["span"]["to"]]
        ridden = {it["horse"] for it in current if it["activity"] == "ride"}
        herds = {}
        for booking in current:
            if booking["horse"] not in ridden:
                herds.setdefault(booking["activity"]["turnout"], set()).add(booking["horse"])
        for herd in herds.values():
            assert len(herd) > 1 or not herd & nervous, (minute, herd)


def main():
    with running():
        manager = first_manager()
        nervous = fill_stable(manager)
        refused = race_to_ride(manager, nervous)
        assert manager.call("previews/suggestions", entered=refused[-1])
        manager.call("previews/of", entered={**refused[-1], "repeat": "month"})
        closed = {"name": "Field 0", "capacity": HERD_SIZE, "is_closed": True}
        assert len(manager.call("recalls/for_paddock", id=1, edited=closed)) == HERD_SIZE * DAYS
    with running():
        check_nobody_is_alone(manager.call, nervous)
    print_slowest()


main()
