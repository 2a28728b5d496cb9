// Scenes with plans that repeat.
import test_tabs { css }
import server/scenarios { TestClient }
import ../share/examples {
  adding, biscuit, day, duke, juniper, orchard, ride, ride_covered_by, turnout, willow,
}
import ../share/plan { Plan }
import ../share/yard { HorseId }
import ./main { play }
import ./requests
import ./testing/account_steps { news_for }
import ./testing/booking_steps { book, diary, try_plan }
import ./testing/page_steps { open_tomorrow }
import ./testing/stables { Stable, open_stable, stable_with_pair }

with scenarios

// The numbers of the days on which a horse has a booking.
fn days_booked(person: TestClient, horse: HorseId) -> List<Int> {
  var days = List<Int>()
  for number in 0..=15 {
    if not diary(person, horse, date: day(number)).is_empty() { days.push(number) }
  }

  days
}

test "a week is booked around the day that won't do, and canceled from part way" with test_tabs {
  play(() => {
    Stable { bo, di, .. } = open_stable()
    book(di, turnout(duke, orchard, 1400, 1600), date: day(3))
    tab = open_tomorrow(bo)
    tab.click("Book time in Orchard")
    tab.type("Repeat", "Daily for a week")
    expect tab.is_visible("1 of the 7 days will be left unchanged.")
    expect tab.texts(css(".skips li"))
      == ["Thu Mar 4 Juniper and Duke fight, and would share Orchard, 2pm–3pm."]
    tab.click("Book it")
    expect tab.is_visible("Booked on 6 of 7 days.")
    expect days_booked(bo, juniper) == [1, 2, 4, 5, 6, 7]

    tab.visit("/?day=2027-03-06")
    tab.click("Change Juniper, Orchard, 9am–3pm")
    tab.click("Cancel this booking")
    tab.type("Repeat", "Daily for a week")
    tab.click("Yes, cancel it")
    expect tab.is_visible("Canceled on 3 of 7 days.")
    expect days_booked(bo, juniper) == [1, 2, 4]
  })
}

test "nothing repeats if the first day won't do" {
  play(() => {
    bo = stable_with_pair().bo
    expect try_plan(bo, Plan { ..adding(ride(juniper, 1000, 1100)), repeat: :week })
      .starts_with("Willow would be alone")
    expect days_booked(bo, juniper) == [1]
  })
}

test "a weekly favor is agreed to once, and only called on when it's needed" with test_tabs {
  play(() => {
    Stable { manager, ann, bo, cy, .. } = stable_with_pair()
    book(bo, turnout(juniper, orchard, 900, 1500), date: day(15))
    book(ann, turnout(willow, orchard, 900, 1500), date: day(15))
    book(bo, ride(juniper, 1030, 1130), date: day(22))
    bo.send(Server.requests.ask(Plan { ..ride_covered_by(biscuit), repeat: :weekly }, ""))

    tab = cy.open_tab("/inbox")
    expect tab.has_text(css(".terms"), "This repeats weekly for 12 weeks")
    tab.click("Yes, go ahead")
    expect days_booked(bo, juniper) == [1, 8, 15] and days_booked(bo, biscuit) == [1, 15]
    expect news_for(bo)[0].ends_with("That repeats weekly for 12 weeks, except on Mar 23.")
  })
}
