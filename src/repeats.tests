// Scenes with plans that repeat.
import test_tabs { css }
import time
import server/scenarios { TestClient }
import ../share/examples {
  biscuit, duke, during, juniper, meadow, orchard, pepper, ride, turnout, willow,
}
import ../share/plan { Plan }
import ../share/yard { HorseId }
import ./booking_dialog { open_tomorrow }
import ./main { play }
import ./requests { news_for, ride_covered_by }
import ./stable { Stable, adding, book, diary, open_stable, stable_with_pair, try_plan }

with scenarios

pub fn march(day: Int) -> time.Date { time.Date.of(2027, 3, day) else panic("there's no such day") }

// The days of March on which a horse has a booking.
fn days_booked(person: TestClient, horse: HorseId) -> List<Int> {
  var days = List<Int>()
  for day in 1..=16 {
    if not diary(person, horse, date: march(day)).is_empty() { days.push(day) }
  }

  days
}

test "a week is booked around the day that won't do, and canceled from part way" with test_tabs {
  play(() => {
    Stable { bo, cy, .. } = open_stable()
    book(cy, turnout(duke, orchard, 1400, 1600), date: march(4))
    tab = open_tomorrow(bo)
    tab.click("Book time in Orchard")
    tab.type("Repeat", "Daily for a week")
    expect tab.is_visible("1 of the 7 days will be left unchanged.")
    expect tab.texts(css(".skips li"))
      == ["Thu Mar 4 Juniper and Duke fight, and would share Orchard, 2pm–3pm."]
    tab.click("Book it")
    expect tab.is_visible("Booked on 6 of 7 days.")
    expect days_booked(bo, juniper) == [2, 3, 5, 6, 7, 8]

    tab.visit("/?day=2027-03-06")
    tab.click("Change Juniper, Orchard, 9am–3pm")
    tab.click("Cancel this booking")
    tab.type("Repeat", "Daily for a week")
    tab.click("Yes, cancel it")
    expect tab.is_visible("Canceled on 3 of 7 days.")
    expect days_booked(bo, juniper) == [2, 3, 5]
  })
}

test "nothing repeats if the first day won't do" {
  play(() => {
    bo = stable_with_pair().bo
    expect try_plan(bo, Plan { ..adding(ride(juniper, 1000, 1100)), repeat: :week })
      .starts_with("Willow would be alone")
    expect days_booked(bo, juniper) == [2]
  })
}

test "a weekly favor is agreed to once, and only called on when it's needed" with test_tabs {
  play(() => {
    Stable { manager, ann, bo, cy } = stable_with_pair()
    book(bo, turnout(juniper, orchard, 900, 1500), date: march(16))
    book(ann, turnout(willow, orchard, 900, 1500), date: march(16))
    book(bo, ride(juniper, 1030, 1130), date: march(23))
    bo.send(Server.requests.ask(Plan { ..ride_covered_by(biscuit), repeat: :weekly }, ""))

    tab = cy.open_tab("/inbox")
    expect tab.has_text(css(".terms"), "This repeats weekly for 12 weeks")
    tab.click("Yes, go ahead")
    expect days_booked(bo, juniper) == [2, 9, 16] and days_booked(bo, biscuit) == [2, 16]
    expect news_for(bo)[0].ends_with("That repeats weekly for 12 weeks, except on Mar 23.")
  })
}
