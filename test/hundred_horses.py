"""Fills a stable with 100 horses, in herds of four that are booked for 12 weeks."""
import datetime

from built_server import add_horse, add_paddock, book_daily

PADDOCKS, HERD_SIZE, DAYS = 25, 4, 84
FIRST_DAY = datetime.date.today() + datetime.timedelta(days=3)


def fill_stable(manager):
    """The last horse of each herd needs company. Returns the ids of those."""
    nervous = set()
    for number in range(PADDOCKS):
        paddock = add_paddock(manager, f"Field {number}", capacity=HERD_SIZE)
        for place in range(HERD_SIZE):
            is_last = place == HERD_SIZE - 1
            horse = add_horse(manager, f"Horse {number}-{place}", needs_company=is_last)
            if is_last:
                nervous.add(horse)
            book_daily(manager, FIRST_DAY, DAYS, horse, {"turnout": paddock}, 420 + horse, 1080 - horse)
    return nervous
