// Scenes that read the calendar back.
import test_tabs { BrowserTab, css }
import server/scenarios { becomes_true, wait }
import ../share/booking { Activity, Booking }
import ../share/examples {
  Drawn, biscuit, canceling, drawn_day, duke, during, juniper, maple, meadow, orchard, ride,
  ride_covered_by, today, turnout, usual_yard, willow,
}
import ../share/wording
import ./main { play }
import ./testing/booking_steps { ask, book, diary, try_plan }
import ./testing/page_steps { lanes_in, style_of }
import ./testing/stables { Stable, month_with_pair, open_stable, stable_with_pair }
import ./testing/yard_steps { edit_horse }

with scenarios, test_tabs

test "each paddock's day shows who is there, their rides, and who is relied on" {
  play(() => {
    Stable { ann, bo, cy, di, .. } = stable_with_pair()
    book(cy, turnout(biscuit, orchard, 1000, 1200))
    book(bo, ride(juniper, 1030, 1130))
    book(di, turnout(duke, meadow, 800, 1000))
    book(di, ride(duke, 930, 1100))

    tab = ann.open_tab("/?day=2027-03-02")
    expect tab.is_visible("Tuesday, Mar 2") and tab.is_visible("4 horses turned out · 2 rides")
    expect lanes_in(tab, "Orchard") == [
      "Juniper 9am–10:30am Ride 10:30am–11:30am 11:30am–3pm Willow's only company 9am–10am Willow's only company 12pm–3pm",
      "Willow 9am–3pm",
      "Biscuit 10am–12pm Willow's only company 10:30am–11:30am",
    ]
    expect lanes_in(tab, "Meadow") == ["Duke 8am–9:30am Ride 9:30am–11am"]
    expect lanes_in(tab, "Rides") == ["Duke Ride 9:30am–11am", "Juniper Ride 10:30am–11:30am"]
    expect tab.count(css(".lane .needs-company")) == 1
  })
}

test "a ride that's drawn in pieces has its whole times on each, and one caption" {
  play(() => {
    cy = open_stable().cy
    book(cy, turnout(biscuit, orchard, 800, 1600))
    book(cy, turnout(biscuit, orchard, 1700, 1800))
    book(cy, ride(biscuit, 1500, 1730))
    tab = cy.open_tab("/?day=2027-03-02")
    expect lanes_in(tab, "Orchard")
      == ["Biscuit 8am–3pm Ride 3pm–5:30pm Ride 3pm–5:30pm 5:30pm–6pm"]
    expect tab.count(css("[aria-label='Orchard'] [data-tip='Biscuit, Ride, 3pm–5:30pm']")) == 2
    expect tab.count(css("[aria-label='Orchard'] .caption", showing: "Ride")) == 1
  })
}

test "a bar is drawn at its time, and the hours widen to fit an early or a late one" {
  play(() => {
    di = open_stable().di
    book(di, turnout(duke, meadow, 1000, 1600))
    tab = di.open_tab("/?day=2027-03-02")
    dukes_bar = "section[aria-label='Meadow'] .bar"
    expect style_of(tab, dukes_bar) == "left:25%;width:50%;"  // from 7am to 7pm

    book(di, ride(maple, 430, 2340))

    // from 4am to midnight
    expect becomes_true(5s, () => style_of(tab, dukes_bar) == "left:30%;width:30%;")
    hours = tab.texts(css("section[aria-label='Meadow'] .axis span"))
    expect hours.size == 20 and hours[0] == "4am" and hours[19] == "11pm"
  })
}

test "today's line moves with the clock, and the other days are a press away" {
  play(() => {
    bo = open_stable().bo
    book(bo, turnout(juniper, meadow, 1000, 1600), date: today)
    wait(1h)
    tab = bo.open_tab("/")
    expect tab.is_visible("Monday, Mar 1") and style_of(tab, ".is-now") == "left:0%;width:25%;"
    wait(1m)
    expect becomes_true(5s, () => style_of(tab, ".is-now") == "left:0%;width:25.14%;")

    tab.click("Sunday, March 7, 2027")
    expect tab.is_visible("0 horses turned out · 0 rides") and tab.count(css(".vacant")) == 2
    tab.click("A week later")
    expect tab.is_visible("Sunday, Mar 14")
    tab.click("Back to today")
    expect lanes_in(tab, "Meadow") == ["Juniper 10am–4pm"]
  })
}

test "a horse's own screen has its next two weeks, and nobody else's" {
  play(() => {
    Stable { ann, bo, .. } = stable_with_pair()
    book(bo, ride(juniper, 1500, 1600))
    book(bo, turnout(juniper, meadow, 1530, 1700))
    tab = ann.open_tab("/horses/2")
    expect tab.is_visible("Bay · Owned by Bo") and tab.is_visible("Fights with Duke")
    days = lanes_in(tab, "The next two weeks")
    expect days.size == 14 and days[0] == "Mon Mar 1" and days[13] == "Sun Mar 14"
    expect days[1] == "Tue Mar 2 Orchard 9am–3pm Ride 3pm–4pm Meadow 4pm–5pm"

    tab.visit("/horses/9")
    expect tab.is_visible("There's no such horse.")
  })
}

test "a manager gets the day as a list of moves" {
  play(() => {
    Stable { manager, ann, di, .. } = stable_with_pair()
    book(di, turnout(duke, meadow, 800, 1030))
    book(di, ride(duke, 1000, 1100))
    book(ann, ride(willow, 1000, 1200))
    expect manager.open_tab("/?day=2027-03-02").texts(css(".gate-list li")) == [
      "8am Duke to Meadow",
      "9am Juniper to Orchard Willow to Orchard",
      "10am Duke out on a ride Willow out on a ride",
      "11am Duke to the barn",
      "12pm Willow to Orchard",
      "3pm Juniper to the barn Willow to the barn",
    ]
  })
}

test "a ride is among the moves, whether it was booked before or after the paddock time" {
  play(() => {
    Stable { manager, di, .. } = open_stable()
    bookings = [ride(duke, 1000, 1100), turnout(duke, meadow, 800, 1200)]
    first = each(0, 1)
    book(di, bookings[first])
    book(di, bookings[1 - first])
    expect manager.open_tab("/?day=2027-03-02").texts(css(".gate-list li")) == [
      "8am Duke to Meadow",
      "10am Duke out on a ride",
      "11am Duke to Meadow",
      "12pm Duke to the barn",
    ]
  })
}

test "a horse that's out all night isn't listed as coming in at midnight" {
  play(() => {
    Stable { manager, bo, .. } = open_stable()
    book(bo, turnout(juniper, meadow, 1800, 2400), date: today)
    book(bo, turnout(juniper, meadow, 0, 700))
    expect manager.open_tab("/").texts(css(".gate-list li")) == ["6pm Juniper to Meadow"]
    expect manager.open_tab("/?day=2027-03-02").texts(css(".gate-list li"))
      == ["7am Juniper to the barn"]
  })
}

test "a move at midnight is listed just as it would be at noon" {
  places = [none, some(Activity.ride), some(:turnout(meadow)), some(:turnout(orchard))]
  (before, after) = (places[each(0..3)], places[each(0..4)])
  play(() => {
    Stable { manager, di, .. } = open_stable()
    if before is some(activity) {
      for span in [during(1100, 1200), during(2300, 2400)] {
        book(di, Booking { horse: duke, activity, span }, date: today)
      }
    }

    if after is some(activity) {
      book(di, Booking { horse: duke, activity, span: during(1200, 1300) }, date: today)
      book(di, Booking { horse: duke, activity, span: during(0, 100) })
    }

    // A day lists the midnight at each end only if something of its own ends or begins then.
    (monday, tuesday) = (manager.open_tab("/"), manager.open_tab("/?day=2027-03-02"))
    at_noon = moves_at(monday, "12pm ")
    expect moves_at(monday, "12am ") == if before is none { [] } else { at_noon }
    expect moves_at(tuesday, "12am ") == if after is none { [] } else { at_noon }
  })
}

fn moves_at(tab: BrowserTab, time: Str) -> List<Text> {
  tab.texts(css(".gate-list li")).filter_map(round => Text(try round.strip_prefix(time)))
}

test "a horse goes in last, once the enemy that's leaving for a ride or the barn is out" {
  play(() => {
    Stable { manager, bo, cy, di, .. } = open_stable()
    book(bo, turnout(juniper, meadow, 800, 1300))
    book(bo, ride(juniper, 1000, 1200))
    book(di, turnout(duke, meadow, 1000, 1200))
    book(cy, turnout(biscuit, orchard, 1000, 1100))
    tab = manager.open_tab("/?day=2027-03-02")
    expect moves_at(tab, "10am ")
      == ["Biscuit to Orchard Juniper out on a ride Duke to Meadow, once Juniper is out"]
    expect moves_at(tab, "12pm ") == ["Duke to the barn Juniper to Meadow, once Duke is out"]
  })
}

test "two enemies that swap paddocks each wait for the other" {
  play(() => {
    manager = open_stable().manager
    for (horse, first, second) in [(duke, meadow, orchard), (juniper, orchard, meadow)] {
      book(manager, turnout(horse, first, 1300, 1600))
      book(manager, turnout(horse, second, 1600, 1700))
    }

    expect manager.open_tab("/?day=2027-03-02").texts(css(".gate-list li")) == [
      "1pm Duke to Meadow Juniper to Orchard",
      "4pm Duke to Orchard, once Juniper is out Juniper to Meadow, once Duke is out",
      "5pm Duke to the barn Juniper to the barn",
    ]
  })
}

test "both days name each enemy that's leaving at midnight" {
  play(() => {
    manager = open_stable().manager
    edit_horse(manager, duke, (edit horse) => { horse.enemies = [juniper, biscuit] })
    for horse in [juniper, biscuit] {
      book(manager, turnout(horse, meadow, 1800, 2400), date: today)
    }

    book(manager, turnout(duke, meadow, 0, 700))
    for address in ["/", "/?day=2027-03-02"] {
      expect moves_at(manager.open_tab(address), "12am ") == [
        "Biscuit to the barn Juniper to the barn Duke to Meadow, once Biscuit and Juniper are out",
      ]
    }
  })
}

test "the keyboard can reach the times and the note of another owner's short ride" {
  play(() => {
    Stable { ann, di, .. } = open_stable()
    book(di, Booking { ..ride(duke, 1000, 1015), note: "Vet trot-up" })
    tab = ann.open_tab("/?day=2027-03-02")
    tab.focus("Book time in Meadow")
    tab.press("tab")
    expect tab.is_focused(css(".rides .bar > *"))
    expect becomes_true(2s, () => tab.is_visible("Duke, Ride, 10am–10:15am. Vet trot-up"))
  })
}

test "whatever has a tooltip can take the keyboard's focus, on each screen with a timeline" {
  play(() => {
    Stable { bo, cy, .. } = stable_with_pair()
    _ = ask(bo, ride_covered_by(biscuit))
    for address in ["/?day=2027-03-02", "/horses/2", "/inbox"] {
      tab = cy.open_tab(address)
      expect tab.count(css("[data-tip]")) > 0
      expect tab.texts(css("[data-tip]:not(button, a[href], [tabindex='0'])")) == []
    }
  })
}

test "a manager opens paddock time that a ride covers, by keyboard too, and can then cancel both" {
  is_by_keyboard = each(false, true)
  play(() => {
    Stable { manager, ann, di, .. } = month_with_pair()
    book(di, ride(duke, 930, 1130))
    book(di, turnout(duke, orchard, 1000, 1100))
    expect try_plan(manager, canceling(ride(duke, 930, 1130))).contains("fight")
    expect ann.open_tab("/?day=2027-03-02").count(css(".lane button[aria-label^='Duke']")) == 0

    tab = manager.open_tab("/?day=2027-03-02")
    if is_by_keyboard {
      tab.focus(css("[aria-label='Orchard'] [aria-label='Duke, Ride, 9:30am–11:30am']"))
      tab.press("tab")
      tab.press("enter")
    } else {
      tab.click("Duke, Orchard, 10am–11am")
    }

    tab.type("Until", "10:45")
    tab.click("Save")
    tab.click("Duke, Orchard, 10am–10:45am")
    tab.click("Cancel this booking")
    tab.click("Yes, cancel it")
    expect diary(manager, duke) == ["Ride 9:30am–11:30am"]

    tab.click("Duke, Ride, 9:30am–11:30am")
    tab.click("Cancel this booking")
    tab.click("Yes, cancel it")
    expect diary(manager, duke) == []
  })
}

type FewBookings = List<Drawn> where it.size <= 8

test "from the calendar, a manager's keyboard can open each of a horse's bookings" (
  drawn: FewBookings,
) {
  set_time_limit(2m)
  day = drawn_day(drawn.map(it => Drawn { ..it, horse: 2 }))  // They're all Duke's.
  play(() => {
    manager = open_stable().manager
    for booking in day { book(manager, booking) }
    tab = manager.open_tab("/?day=2027-03-02")
    tab.focus("Book time in Orchard")
    var opened = Set<Text>()
    for _ in 1..tab.count(css(".board button")) {
      tab.press("tab")
      if tab.count(css(".lane button:focus")) == 0 { continue }
      tab.press("enter")
      opened.add(copy tab.texts(css("dialog form > p"))[0])
      tab.press("escape")
    }

    expect opened == Set.of(day.map(it => {
      "{wording.place_text(usual_yard(), it)}, {it.span.text()}, on Tuesday, March 2, 2027."
    }))
  })
}
