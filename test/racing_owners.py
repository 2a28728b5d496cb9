#!/usr/bin/env python3
"""Races owners against each other and a manager on the built server, each in their own session.

In each race either call would work alone, and the two together would break a rule. So just one may
be saved, and the day has to be just what the winner asked for, after a restart too.
"""
import collections
import datetime
import itertools
import random
import threading
import time
from concurrent.futures import ThreadPoolExecutor

from built_server import add_paddock, first_manager, invited, period, plan, running

CLOSE_ROUNDS = 12
MORNING, TEN_TO_ELEVEN = (540, 720), (600, 660)
numbers = itertools.count(1)

# `books` is what the call adds to the day, and `refusal` is part of what it's told if it's second.
# `rested` is a horse whose bookings it cancels.
Racer = collections.namedtuple("Racer", "send books refusal rested", defaults=[None])
People = collections.namedtuple("People", "manager ann bo cy")


def bookings_on(person, date):
    return sorted(map(summary, person.call("bookings/on", date=str(date))["bookings"]))


def summary(booking):
    return booking["horse"], str(booking["activity"]), booking["span"]["from"], booking["span"]["to"]


class Field:
    """A new day and paddock, where Bo's Juniper is the only companion of Ann's nervous Willow."""

    def __init__(self, people):
        self.manager, self.ann, self.bo, self.cy = people
        self.number = next(numbers)
        self.date = datetime.date.today() + datetime.timedelta(days=2 + self.number)
        self.paddock = add_paddock(self.manager, f"Field {self.number}")
        self.out = {"turnout": self.paddock}
        self.details = {}
        self.willow = self.add_horse("Willow", self.ann, needs_company=True)
        self.juniper = self.add_horse("Juniper", self.bo)
        self.biscuit = self.add_horse("Biscuit", self.cy)
        self.turn_out(self.bo, self.juniper)
        self.turn_out(self.ann, self.willow)

    def add_horse(self, name, owner, **traits):
        details = {"name": f"{name} {self.number}", "owner_id": owner.id, **traits}
        horse = self.manager.call("horses/add", horse=details)
        self.details[horse] = details
        return horse

    def turn_out(self, owner, horse):
        owner.call("bookings/save", plan=plan(self.date, horse, self.out, *MORNING))

    def booking(self, owner, horse, activity, refusal):
        wanted = plan(self.date, horse, activity, *TEN_TO_ELEVEN)
        books = [summary(wanted["change"]["added"])]
        return Racer(lambda: owner.attempt("bookings/save", plan=wanted), books, refusal)

    def yes(self, refusal):
        """Bo asks for Biscuit to stand in while Juniper is ridden. The racer is Cy's yes."""
        asked = plan(self.date, self.juniper, "ride", *TEN_TO_ELEVEN)
        span = asked["change"]["added"]["span"]
        asked["favor"] = {"horse": self.biscuit, "paddock": self.paddock, "spans": [span]}
        self.bo.call("requests/ask", plan=asked, message="")
        request = self.cy.call("requests/list")[-1]["id"]
        cover = {"horse": self.biscuit, "activity": self.out, "span": span}
        books = [summary(asked["change"]["added"]), summary(cover)]
        return Racer(lambda: self.cy.attempt("requests/agree", id=request), books, refusal)

    def edit(self, route, id, was, **changes):
        """The manager has been shown that this cancels nothing."""
        arguments = {"id": id, "shown": [], "change": {"was": was, "now": {**was, **changes}}}
        return Racer(lambda: self.manager.attempt(route, **arguments), [], "haven't been shown")

    def period(self, subject):
        """The manager has been shown that this changes nothing."""
        arguments = {"wanted": period(subject, self.date, self.date), "shown": []}
        return Racer(lambda: self.manager.attempt("periods/set", **arguments), [], "haven't been shown")

    def rest(self, owner, horse):
        """The owner has been shown that this cancels only their own horse's morning."""
        wanted = period({"horse": horse}, self.date, self.date)
        shown = owner.call("periods/preview", entered=wanted)["possible"]["days"]
        return Racer(lambda: owner.attempt("periods/set", wanted=wanted, shown=shown), [], "would be alone", horse)


def two_owners_ride_both_companions(field):
    field.turn_out(field.cy, field.biscuit)
    return (
        field.booking(field.bo, field.juniper, "ride", "would be alone"),
        field.booking(field.cy, field.biscuit, "ride", "would be alone"),
    )


def two_owners_turn_out_enemies(field):
    duke = field.add_horse("Duke", field.ann, enemies=[field.biscuit])
    return (
        field.booking(field.ann, duke, field.out, "fight"),
        field.booking(field.cy, field.biscuit, field.out, "fight"),
    )


def a_yes_meets_a_ride_for_the_substitute(field):
    ride = field.booking(field.manager, field.biscuit, "ride", "would be alone")
    return field.yes("would be alone"), ride


def a_yes_meets_another_owners_enemy(field):
    duke = field.add_horse("Duke", field.ann, enemies=[field.biscuit])
    return field.yes("fight"), field.booking(field.ann, duke, field.out, "fight")


def a_yes_meets_a_new_feud(field):
    biscuit = field.details[field.biscuit]
    feud = field.edit("horses/update", field.biscuit, biscuit, enemies=[field.willow])
    return field.yes("fight"), feud


def a_booking_meets_a_smaller_paddock(field):
    paddock = {"name": f"Field {field.number}"}
    shrinking = field.edit("paddocks/update", field.paddock, paddock, capacity=2)
    return field.booking(field.cy, field.biscuit, field.out, "too many horses"), shrinking


def a_booking_meets_a_closure(field):
    lawn = add_paddock(field.manager, f"Lawn {field.number}")
    booking = field.booking(field.cy, field.biscuit, {"turnout": lawn}, "is closed, 10am–11am.")
    return booking, field.period({"paddock": lawn})


def a_yes_meets_a_rest_for_the_substitute(field):
    return field.yes("is on stall rest, 10am–11am."), field.period({"horse": field.biscuit})


def two_owners_rest_both_companions(field):
    field.turn_out(field.cy, field.biscuit)
    return field.rest(field.bo, field.juniper), field.rest(field.cy, field.biscuit)


def an_owners_rest_meets_a_ride_for_the_other_companion(field):
    field.turn_out(field.cy, field.biscuit)
    return field.rest(field.bo, field.juniper), field.booking(field.cy, field.biscuit, "ride", "would be alone")


RACES = [
    two_owners_ride_both_companions,
    two_owners_turn_out_enemies,
    a_yes_meets_a_ride_for_the_substitute,
    a_yes_meets_another_owners_enemy,
    a_yes_meets_a_new_feud,
    a_booking_meets_a_smaller_paddock,
    a_booking_meets_a_closure,
    a_yes_meets_a_rest_for_the_substitute,
    two_owners_rest_both_companions,
    an_owners_rest_meets_a_ride_for_the_other_companion,
]


def send_together(racers):
    line = threading.Barrier(len(racers))

    def send(racer):
        line.wait()
        time.sleep(random.uniform(0, 0.001))
        return racer.send()

    with ThreadPoolExecutor(len(racers)) as callers:
        return list(callers.map(send, racers))


def run_round(people, race, first):
    """`first` is the racer that goes before the other, or None for both at once.

    Returns the winner, the date and what's booked on it.
    """
    field = Field(people)
    racers = race(field)
    before = bookings_on(people.ann, field.date)
    if first is None:
        replies = send_together(racers)
    else:
        sent = {i: racers[i].send() for i in (first, 1 - first)}
        replies = [sent[0], sent[1]]

    assert replies.count("saved") == 1, (race.__name__, replies)
    winner = replies.index("saved")
    assert first in (None, winner), (race.__name__, replies)
    assert racers[1 - winner].refusal in replies[1 - winner], (race.__name__, replies)
    expected = sorted([it for it in before if it[0] != racers[winner].rested] + racers[winner].books)
    assert bookings_on(people.ann, field.date) == expected, (race.__name__, replies)

    # A yes that's refused leaves its request waiting, and Bo may have only ten.
    for request in people.bo.call("requests/list"):
        people.bo.call("requests/withdraw", id=request["id"])
    return winner, field.date, expected


def main():
    days = {}
    with running():
        manager = first_manager()
        for number, race in enumerate(RACES):
            # Each race has new owners, since one can only make 50 requests in a day.
            owners = (invited(manager, f"{name}{number}") for name in ("ann", "bo", "cy"))
            people = People(manager, *owners)
            wins = [0, 0]
            for first in [0, 1] + [None] * CLOSE_ROUNDS:
                winner, date, days[date] = run_round(people, race, first)
                wins[winner] += first is None
            print(f"{race.__name__}: the close rounds went {wins[0]} to {wins[1]}")
    with running():
        for date, expected in days.items():
            assert bookings_on(people.ann, date) == expected, date


main()
