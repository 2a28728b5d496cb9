"""Starts the built server for a script, and calls it as the people who sign in."""
import contextlib
import datetime
import json
import os
import re
import subprocess
import time
import urllib.error
import urllib.request
from pathlib import Path

LONGEST_WAIT = 10
MANAGER, PASSWORD = "manager@example.com", "a-long-password-1"
LOG = Path("server.log")
slowest = {}


class Refused(Exception):
    """The server gave a reason for not doing it. Any other failure is left as it is."""


class Person:
    def __init__(self):
        self.browser = urllib.request.build_opener(
            urllib.request.ProxyHandler({}), urllib.request.HTTPCookieProcessor()
        )

    def call(self, route, **arguments):
        request = urllib.request.Request(
            f"{os.environ['URL']}/_calls/{route}",
            json.dumps(arguments).encode(),
            {"content-type": "application/json"},
        )
        began = time.monotonic()
        try:
            return json.load(self.browser.open(request, timeout=LONGEST_WAIT))
        except urllib.error.HTTPError as error:
            assert error.code == 400, (route, error.code, error.read())
            raise Refused(json.load(error)["message"]) from None
        finally:
            slowest[route] = max(slowest.get(route, 0), time.monotonic() - began)

    def attempt(self, route, **arguments):
        """Returns "saved", or else the reason for refusing."""
        try:
            self.call(route, **arguments)
            return "saved"
        except Refused as refusal:
            return str(refusal)


def wait_for(what, find):
    for _ in range(300):
        if found := find():
            return found
        time.sleep(0.1)
    raise SystemExit(f"gave up waiting for {what}")


def is_up():
    try:
        return Person().browser.open(f"{os.environ['URL']}/healthz", timeout=LONGEST_WAIT)
    except OSError:
        return False


@contextlib.contextmanager
def running():
    """The server is killed afterward, so the next one has only what reached the disk."""
    settings = {"ADMIN_EMAIL": MANAGER, "ADMIN_PASSWORD": PASSWORD, "SMTP": "log"}
    with LOG.open("w") as log:
        server = subprocess.Popen([os.environ["PROGRAM"]], env={**os.environ, **settings}, stderr=log)
    try:
        wait_for("the server", is_up)
        yield
    finally:
        server.kill()
        server.wait()


def signed_in(email):
    person = Person()
    person.call("account/sign_in", email=email, password=PASSWORD)
    return person


def id_of(manager, email):
    return next(it["id"] for it in manager.call("people/list") if it["email"] == email)


def first_manager():
    """Returns the manager whom the server starts with, with their account's `id`."""
    manager = signed_in(MANAGER)
    manager.id = id_of(manager, MANAGER)
    return manager


def invited(manager, name):
    """Returns a new owner, with their account's `id`."""
    email = f"{name}@example.com"
    manager.call("people/invite", name=name, email=email, role="owner")
    link = re.compile(rf'to "{re.escape(email)}".*?/reset#(\w+)"', re.DOTALL)
    code = wait_for("an invitation", lambda: link.search(LOG.read_text(errors="replace")))[1]
    Person().call("reset/set_password", code=code, password=PASSWORD)
    owner = signed_in(email)
    owner.id = id_of(manager, email)
    return owner


def print_slowest():
    for route, seconds in slowest.items():
        print(f"{route}: at most {seconds * 1000:.0f} ms")


def add_paddock(manager, name, **details):
    return manager.call("paddocks/add", paddock={"name": name, **details})


def add_horse(manager, name, **details):
    """It's the manager's own, unless `details` has an `owner_id`."""
    return manager.call("horses/add", horse={"name": name, "owner_id": manager.id, **details})


def book_daily(person, first_day, days, horse, activity, start, end):
    """Books four weeks at a time, so `days` is a multiple of 28. No day may be skipped."""
    for later in range(0, days, 28):
        date = first_day + datetime.timedelta(days=later)
        assert person.call("bookings/save", plan=plan(date, horse, activity, start, end, "month")) == []


def plan(date, horse, activity, start, end, repeat="once"):
    booking = {"horse": horse, "activity": activity, "span": {"from": start, "to": end}}
    return {"date": str(date), "change": {"horse": horse, "added": booking}, "repeat": repeat}


def period(subject, first_day, last_day, **help):
    """It takes the whole of each day. `help` is a paddock to `move_to`, or a `substitute`."""
    start, end = {"date": str(first_day), "minute": 0}, {"date": str(last_day), "minute": 1440}
    return {"period": {"subject": subject, "from": start, "to": end}, **help}
