#!/usr/bin/env python3
"""Runs the built server with 100 horses booked for 12 weeks, while eight callers race to ride them.

It then restarts the server, and checks each minute of that day by a count of its own.
"""
import datetime
import json
import os
import random
import subprocess
import time
import urllib.error
import urllib.request
from concurrent.futures import ThreadPoolExecutor

PADDOCKS, HERD_SIZE, LONGEST_WAIT = 25, 4, 10
LOGIN = {"email": "manager@example.com", "password": "a-long-password-1"}
FIRST_DAY = datetime.date.today() + datetime.timedelta(days=3)
browser = urllib.request.build_opener(
    urllib.request.ProxyHandler({}), urllib.request.HTTPCookieProcessor()
)
slowest = {}


def call(name, may_refuse=False, **arguments):
    """Returns the result, or "refused"."""
    request = urllib.request.Request(
        f"{os.environ['URL']}/_calls/{name}",
        json.dumps(arguments).encode(),
        {"content-type": "application/json"},
    )
    began = time.monotonic()
    try:
        return json.load(browser.open(request, timeout=LONGEST_WAIT))
    except urllib.error.HTTPError as error:
        assert may_refuse and error.code == 400, (name, error.code, error.read())
        return "refused"
    finally:
        slowest[name] = max(slowest.get(name, 0), time.monotonic() - began)


def start_server():
    settings = {"ADMIN_EMAIL": LOGIN["email"], "ADMIN_PASSWORD": LOGIN["password"]}
    server = subprocess.Popen(
        [os.environ["PROGRAM"]], env={**os.environ, **settings}, stderr=subprocess.DEVNULL
    )
    for _ in range(300):
        try:
            browser.open(f"{os.environ['URL']}/healthz", timeout=LONGEST_WAIT)
            return server
        except OSError:
            time.sleep(0.1)
    server.kill()
    raise SystemExit("the server didn't start")


def plan(horse, activity, start, end, date=FIRST_DAY, repeat="once"):
    booking = {"horse": horse, "activity": activity, "span": {"from": start, "to": end}}
    return {"date": str(date), "change": {"horse": horse, "added": booking}, "repeat": repeat}


def fill_stable():
    """The last horse of each herd needs company. Returns the ids of those."""
    owner_id = call("people/list")[0]["id"]
    nervous = set()
    for number in range(PADDOCKS):
        paddock = call("paddocks/add", paddock={"name": f"Field {number}", "capacity": HERD_SIZE})
        for place in range(HERD_SIZE):
            is_last = place == HERD_SIZE - 1
            details = {"name": f"Horse {number}-{place}", "owner_id": owner_id}
            horse = call("horses/add", horse={**details, "needs_company": is_last})
            if is_last:
                nervous.add(horse)
            for weeks in (0, 4, 8):
                date = FIRST_DAY + datetime.timedelta(weeks=weeks)
                turnout = plan(horse, {"turnout": paddock}, 420 + horse, 1080 - horse, date, "month")
                assert call("bookings/save", plan=turnout) == []
    return nervous


def race_to_ride(nervous):
    """Every calm horse is wanted at noon, so exactly one in each herd has to be refused."""
    chance = random.Random(1)
    calm = [horse for horse in range(1, PADDOCKS * HERD_SIZE + 1) if horse not in nervous]
    rides = [plan(it, "ride", chance.randint(600, 719), chance.randint(721, 840)) for it in calm]
    with ThreadPoolExecutor(8) as callers:
        replies = list(callers.map(lambda it: call("bookings/save", True, plan=it), rides))
    refused = [ride for ride, reply in zip(rides, replies) if reply == "refused"]
    assert len(refused) == PADDOCKS, len(refused)
    return refused


def check_nobody_is_alone(nervous):
    bookings = call("bookings/on", date=str(FIRST_DAY))["bookings"]
    assert len(bookings) == PADDOCKS * (2 * HERD_SIZE - 2)
    for minute in range(24 * 60):
        current = [it for it in bookings if it["span"]["from"] <= minute < it["span"]["to"]]
        ridden = {it["horse"] for it in current if it["activity"] == "ride"}
        herds = {}
        for booking in current:
            if booking["horse"] not in ridden:
                herds.setdefault(booking["activity"]["turnout"], set()).add(booking["horse"])
        for herd in herds.values():
            assert len(herd) > 1 or not herd & nervous, (minute, herd)


def main():
    server = start_server()
    try:
        call("account/sign_in", **LOGIN)
        nervous = fill_stable()
        refused = race_to_ride(nervous)
        assert call("previews/suggestions", entered=refused[-1])
        call("previews/of", entered={**refused[-1], "repeat": "month"})
        closed = {"name": "Field 0", "capacity": HERD_SIZE, "is_closed": True}
        assert len(call("recalls/for_paddock", id=1, edited=closed)) == HERD_SIZE * 84

        server.kill()
        server.wait()
        server = start_server()
        check_nobody_is_alone(nervous)
    finally:
        server.kill()
        server.wait()
    for name, seconds in slowest.items():
        print(f"{name}: at most {seconds * 1000:.0f} ms")


main()
