#!/usr/bin/env python3
"""Runs the built server with 100 owners, who each have ten requests waiting for one day.

Each save goes through all of those. The owners then race to take one name.
"""
import datetime
from concurrent.futures import ThreadPoolExecutor

from built_server import add_horse, book_daily, first_manager, invited, plan, print_slowest, running, slowest

OWNERS, MOST_WAITING = 100, 10
DAY = datetime.date.today() + datetime.timedelta(days=3)
TAKEN = "Someone else has that name. Add something to tell them apart."


def fill_stable(manager, owners):
    """Each owner has one horse, with three rides a day for four weeks."""
    for number, owner in enumerate(owners):
        horse = add_horse(manager, f"Horse {number}", owner_id=owner.id)
        for start in (60, 180, 300):
            book_daily(manager, DAY, 28, horse, "ride", start, start + 60)


def ask_for_favors(owners):
    """Each wants a ride at ten different times, while the next owner's horse stays in."""
    for horse, owner in enumerate(owners, start=1):
        for start in range(600, 600 + 30 * MOST_WAITING, 30):
            asked = plan(DAY, horse, "ride", start, start + 30)
            span = asked["change"]["added"]["span"]
            asked["favor"] = {"horse": horse % OWNERS + 1, "paddock": None, "spans": [span]}
            owner.call("requests/ask", plan=asked, message="x" * 300)


def end_them_all(manager, owners):
    """A yes takes one of an owner's requests, and one long ride ends the other nine."""
    for horse in range(1, OWNERS + 1):
        waiting = manager.call("requests/list")
        assert len(waiting) == (OWNERS - horse + 1) * MOST_WAITING
        manager.call("requests/agree", id=waiting[0]["id"])
        manager.call("bookings/save", plan=plan(DAY, horse, "ride", 630, 1200, "month"))
    assert manager.call("requests/list") == []
    for owner in owners:
        endings = [it for it in owner.call("news/mine") if "has ended" in it["text"]]
        assert len(endings) == 2 * (MOST_WAITING - 1)


def race_for_a_name(owners, name):
    changes = [(it, {"was": it.call("account/me")["name"], "now": name}) for it in owners]
    with ThreadPoolExecutor(8) as callers:
        replies = list(callers.map(lambda it: it[0].attempt("account/rename", change=it[1]), changes))
    assert sorted(replies) == [TAKEN] * (OWNERS - 1) + ["saved"], replies


def main():
    with running():
        manager = first_manager()
        owners = [invited(manager, f"owner{number}") for number in range(OWNERS)]
        fill_stable(manager, owners)
        ask_for_favors(owners)
        slowest.clear()
        end_them_all(manager, owners)
        for number in range(10):
            race_for_a_name(owners, f"Sam {number}")
    print_slowest()


main()
