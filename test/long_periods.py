#!/usr/bin/env python3
"""Sets the longest periods on the built server, with 100 horses that are booked all the while.

It then restarts the server, and checks that the periods still stand.
"""
import datetime
import os

from built_server import MANAGER, invited, period, plan, running, signed_in, slowest

FIELDS, HERD_SIZE = 5, 20
MONTHS = int(os.environ.get("MONTHS", 3))  # 13 fills the year, and takes minutes.
DAYS = MONTHS * 28
TODAY = datetime.datetime.now(datetime.timezone.utc).date()
FIRST_DAY, LAST_DAY = TODAY + datetime.timedelta(days=2), TODAY + datetime.timedelta(days=365)


def add_horse(call, name, paddock, start, end, **traits):
    owner_id = call("people/list")[0]["id"]
    horse = call("horses/add", horse={"name": name, "owner_id": owner_id, **traits})
    return lambda: turn_out(call, horse, paddock, start, end)


def turn_out(call, horse, paddock, start, end):
    for days in range(0, DAYS, 28):
        date = FIRST_DAY + datetime.timedelta(days=days)
        assert call("bookings/save", plan=plan(date, horse, {"turnout": paddock}, start, end, "month")) == []
    return horse


def fill_stable(call):
    """Returns the only companion of a nervous horse, and an empty field."""
    fields = [
        call("paddocks/add", paddock={"name": f"Field {number}", "capacity": HERD_SIZE})
        for number in range(FIELDS + 2)
    ]
    bookings = [
        add_horse(call, "Companion", fields[FIELDS], 480, 960),
        add_horse(call, "Nervous", fields[FIELDS], 480, 960, needs_company=True),
    ]
    for number in range(FIELDS * HERD_SIZE - 2):
        bookings.append(add_horse(call, f"Horse {number}", fields[number % FIELDS], 420 + number, 1080 - number))
    return [book() for book in bookings][0], fields[-1]


def foresee(call, wanted):
    return call("periods/preview", entered=wanted)["possible"]


def rest_with_a_substitute(call, companion):
    rest = period({"horse": companion}, TODAY, LAST_DAY)
    offers = foresee(call, rest)["need"]["offers"]
    assert [it["days"] for it in offers] == [DAYS] * (FIELDS * HERD_SIZE - 2)
    rest["substitute"] = offers[0]["horse"]
    shown = foresee(call, rest)["days"]
    assert [len(day["lent"]) for day in shown] == [1] * DAYS
    call("periods/set", wanted=rest, shown=shown)


def rest_as_an_owner(manager, companion):
    """The owner has the last horse of a herd, and the companion that the nervous horse relies on."""
    owner = invited(manager, "bo")
    herd = {it["id"]: it["horse"] for it in manager.call("horses/list")}
    for horse in (companion, max(herd)):
        change = {"was": herd[horse], "now": {**herd[horse], "owner_id": owner.id}}
        manager.call("horses/update", id=horse, shown=[], change=change)

    rest = period({"horse": companion}, TODAY, LAST_DAY)
    found = foresee(owner.call, rest)
    assert [it["horse"] for it in found["need"]["offers"]] == [max(herd)]
    assert owner.attempt("periods/set", wanted=rest, shown=found["days"]).startswith("Nervous would be alone")

    rest = period({"horse": max(herd)}, TODAY, LAST_DAY)
    shown = foresee(owner.call, rest)["days"]
    assert [len(day["canceled"]) for day in shown] == [1] * DAYS
    saved = owner.call("periods/set", wanted=rest, shown=shown)
    assert owner.call("periods/liftable") == [saved]
    owner.call("periods/lift", id=saved)


def close_with_a_move(call, spare):
    closure = period({"paddock": 1}, TODAY, LAST_DAY, move_to=spare)
    shown = foresee(call, closure)["days"]
    assert [len(day["moved"]) for day in shown] == [HERD_SIZE] * DAYS
    return call("periods/set", wanted=closure, shown=shown)


def main():
    with running():
        manager = signed_in(MANAGER)
        companion, spare = fill_stable(manager.call)
        slowest.clear()
        rest_as_an_owner(manager, companion)
        rest_with_a_substitute(manager.call, companion)
        closure = close_with_a_move(manager.call, spare)
    with running():
        ride = plan(LAST_DAY, companion, "ride", 1380, 1440)
        assert manager.attempt("bookings/save", plan=ride) == "Companion is on stall rest, 11pm–12am."
        early = plan(FIRST_DAY, companion + 2, {"turnout": 1}, 360, 420)
        assert manager.attempt("bookings/save", plan=early) == "Field 0 is closed, 6am–7am."
        assert manager.call("previews/suggestions", entered=early)
        manager.call("periods/lift", id=closure)
        assert manager.attempt("bookings/save", plan=early) == "saved"
    for name, seconds in slowest.items():
        print(f"{name}: at most {seconds * 1000:.0f} ms")


main()
