#!/usr/bin/env python3
"""Lists and saves the largest favor on the built server, in a stable of 100 horses."""
from built_server import add_horse, add_paddock, first_manager, plan, print_slowest, running, slowest
from hundred_horses import FIRST_DAY, fill_stable


def grant_the_largest_favor(manager):
    """On each of 28 days, its 12 spans take 22 pieces of bookings that have the longest notes."""
    paddock = add_paddock(manager, "Pen", capacity=1)
    helper, own = add_horse(manager, "A"), add_horse(manager, "B")
    for start in range(60, 720, 60):
        stint = plan(FIRST_DAY, helper, {"turnout": paddock}, start, start + 60, "month")
        stint["change"]["added"]["note"] = "\N{HORSE}" * 60
        assert manager.call("bookings/save", plan=stint) == []

    wanted = plan(FIRST_DAY, own, {"turnout": paddock}, 50, 70, "month")
    spans = [{"from": hour - 10, "to": hour + 10} for hour in range(60, 780, 60)]
    wanted["favor"] = {"horse": helper, "paddock": None, "spans": spans}
    shown = manager.call("previews/of", entered=wanted)["possible"]["given_up"]
    assert len(shown) == 22 * 28
    assert manager.call("bookings/save", plan=wanted, shown=shown) == []


def main():
    with running():
        manager = first_manager()
        fill_stable(manager)
        slowest.clear()
        grant_the_largest_favor(manager)
    print_slowest()


main()
