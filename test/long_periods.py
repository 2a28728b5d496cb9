#!/usr/bin/env python3
"""Sets the longest periods on the built server, with 100 horses that are booked all the while.

It then restarts the server, and checks that the periods still stand.
"""
import datetime
import os

from built_server import (
    add_horse, add_paddock, book_daily, first_manager, invited, period, plan, print_slowest, running, slowest
)

FIELDS, HERD_SIZE = 5, 20
MONTHS = int(os.environ.get("MONTHS", 3))  # 13 fills the year, and takes minutes.
DAYS = MONTHS * 28
TODAY = datetime.datetime.now(datetime.timezone.utc).date()
FIRST_DAY, LAST_DAY = TODAY + datetime.timedelta(days=2), TODAY + datetime.timedelta(days=365)


def fill_stable(manager):
    """Returns the only companion of a nervous horse, and an empty field."""
    fields = [add_paddock(manager, f"Field {number}", capacity=HERD_SIZE) for number in range(FIELDS + 2)]

    # Adding a horse checks every day that's booked, so they're all added before any is booked.
    companion = add_horse(manager, "Companion")
    nervous = add_horse(manager, "Nervous", needs_company=True)
    others = [add_horse(manager, f"Horse {number}") for number in range(FIELDS * HERD_SIZE - 2)]

    for horse in (companion, nervous):
        book_daily(manager, FIRST_DAY, DAYS, horse, {"turnout": fields[FIELDS]}, 480, 960)
    for number, horse in enumerate(others):
        field = fields[number % FIELDS]
        book_daily(manager, FIRST_DAY, DAYS, horse, {"turnout": field}, 420 + number, 1080 - number)
    return companion, fields[-1]


def foresee(call, wanted):
    return call("periods/preview", entered=wanted)["possible"]


def rest_with_a_substitute(call, companion):
    rest = period({"horse": companion}, TODAY, LAST_DAY)
    offers = foresee(call, rest)["need"]["offers"]
    assert [it["days"] for it in offers] == [DAYS] * (FIELDS * HERD_SIZE - 2)
    rest["substitute"] = offers[0]["horse"]
    shown = foresee(call, rest)["days"]
    assert [len(day["lent"]) for day in shown] == [1] * DAYS
    call("periods/set", wanted=rest, shown=shown)


def rest_as_an_owner(manager, companion):
    """The owner has the last horse of a herd, and the companion that the nervous horse relies on."""
    owner = invited(manager, "bo")
    herd = {it["id"]: it["horse"] for it in manager.call("horses/list")}
    for horse in (companion, max(herd)):
        change = {"was": herd[horse], "now": {**herd[horse], "owner_id": owner.id}}
        manager.call("horses/update", id=horse, shown=[], change=change)

    rest = period({"horse": companion}, TODAY, LAST_DAY)
    found = foresee(owner.call, rest)
    assert [it["horse"] for it in found["need"]["offers"]] == [max(herd)]
    assert owner.attempt("periods/set", wanted=rest, shown=found["days"]).startswith("Nervous would be alone")

    rest = period({"horse": max(herd)}, TODAY, LAST_DAY)
    shown = foresee(owner.call, rest)["days"]
    assert [len(day["canceled"]) for day in shown] == [1] * DAYS
    saved = owner.call("periods/set", wanted=rest, shown=shown)
    assert owner.call("periods/liftable") == [saved]
    owner.call("periods/lift", id=saved)


def close_with_a_move(call, spare):
    closure = period({"paddock": 1}, TODAY, LAST_DAY, move_to=spare)
    shown = foresee(call, closure)["days"]
    assert [len(day["moved"]) for day in shown] == [HERD_SIZE] * DAYS
    return call("periods/set", wanted=closure, shown=shown)


def main():
    with running():
        manager = first_manager()
        companion, spare = fill_stable(manager)
        slowest.clear()
        rest_as_an_owner(manager, companion)
        rest_with_a_substitute(manager.call, companion)
        closure = close_with_a_move(manager.call, spare)
    with running():
        ride = plan(LAST_DAY, companion, "ride", 1380, 1440)
        assert manager.attempt("bookings/save", plan=ride) == "Companion is on stall rest, 11pm–12am."
        early = plan(FIRST_DAY, companion + 2, {"turnout": 1}, 360, 420)
        assert manager.attempt("bookings/save", plan=early) == "Field 0 is closed, 6am–7am."
        assert manager.call("previews/suggestions", entered=early)
        manager.call("periods/lift", id=closure)
        assert manager.attempt("bookings/save", plan=early) == "saved"
    print_slowest()


main()
