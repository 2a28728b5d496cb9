#!/usr/bin/env python3
"""Has a manager edit a stable whose horses have as many bookings as they may, for weeks on end.

Nobody else can save anything while an edit runs, and the server gives up on it after ten seconds.

The gate runs this for 4 weeks, and slow/large_edits.sh for 12.
"""
import datetime
import os
import timeit

from built_server import add_horse, add_paddock, book_daily, first_manager, period, print_slowest, running

HORSES, STINTS = 16, 24
DAYS = int(os.environ.get("MONTHS", 1)) * 28
FIRST_DAY = datetime.date.today() + datetime.timedelta(days=3)


def fill_stable(manager):
    """Each hour the horses go into the field one at a time, and come in again in the same order."""
    field = add_paddock(manager, "Field", capacity=HORSES)
    for number in range(HORSES):
        horse = add_horse(manager, f"Horse {number}")
        for start in range(number, STINTS * 60, 60):
            book_daily(manager, FIRST_DAY, DAYS, horse, {"turnout": field}, start, start + 30)


def time_to_foresee(call, route, id, edited):
    """The best of three tries, since the machine may be busy."""
    return min(timeit.repeat(lambda: call(route, id=id, edited=edited), number=1, repeat=3))


def check_no_edit_is_slow(call):
    """However much an edit cancels, it costs only a few times as much as one that cancels nothing."""
    field = call("paddocks/list")[0]["paddock"]
    first = call("horses/list")[0]["horse"]
    usual = time_to_foresee(call, "recalls/for_paddock", 1, field)
    for route, details, change in [
        ("recalls/for_horse", first, {"needs_company": True}),
        ("recalls/for_horse", first, {"enemies": list(range(2, HORSES + 1))}),
        ("recalls/for_horse", first, {"has_left": True}),
        ("recalls/for_paddock", field, {"capacity": HORSES - 1}),
        ("recalls/for_paddock", field, {"capacity": 1}),
        ("recalls/for_paddock", field, {"is_closed": True}),
    ]:
        edited = {**details, **change}
        assert len(call(route, id=1, edited=edited)) >= DAYS, change
        times = time_to_foresee(call, route, 1, edited) / usual
        print(f"{change}: {times:.1f} times as long as no change")
        assert times < 10, (change, times)


def move_the_herd_and_back(call):
    """Every booking moves, so the manager is shown as much as they ever can be for this herd."""
    spare = call("paddocks/add", paddock={"name": "Spare", "capacity": HORSES})
    last_day = FIRST_DAY + datetime.timedelta(days=DAYS)
    for closed, other in [(1, spare), (spare, 1)]:
        wanted = period({"paddock": closed}, FIRST_DAY, last_day, move_to=other)
        shown = call("periods/preview", entered=wanted)["possible"]["days"]
        assert sum(len(it["spans"]) for day in shown for it in day["moved"]) == HORSES * STINTS * DAYS
        call("periods/lift", id=call("periods/set", wanted=wanted, shown=shown))


def shrink_the_field(call):
    field = call("paddocks/list")[0]["paddock"]
    smaller = {**field, "capacity": 2}
    shown = call("recalls/for_paddock", id=1, edited=smaller)
    assert len(shown) == (HORSES - 2) * DAYS
    call("paddocks/update", id=1, shown=shown, change={"was": field, "now": smaller})


def main():
    with running():
        manager = first_manager()
        fill_stable(manager)
        call = manager.call
        check_no_edit_is_slow(call)
        move_the_herd_and_back(call)
        shrink_the_field(call)
    print_slowest()


main()
