// Scenes in the dialog that makes, changes and cancels a booking.
import test_tabs { css }
import server/scenarios { becomes_true, wait }
import ../share/booking { Booking }
import ../share/examples {
  biscuit, day, duke, juniper, maple, meadow, orchard, replacing, ride, today, tomorrow, turnout,
  willow,
}
import ./bookings
import ./main { play }
import ./testing/booking_steps { book, diary, try_plan }
import ./testing/page_steps { di_books_dukes_ride, enter_times, lanes_in, open_tomorrow, verdict }
import ./testing/stables { Stable, open_stable, stable_with_pair }

with scenarios, test_tabs

test "an owner books paddock time, changes it, and cancels it" {
  play(() => {
    tab = open_tomorrow(open_stable().di)
    tab.click("Book time in Meadow")
    tab.type("Horse", "Maple")
    enter_times(tab, "08:15", "11:00")
    tab.type("Note", "Rug on")
    expect verdict(tab) == "Nobody is left alone, and no enemies meet."
    tab.click("Book it")
    expect lanes_in(tab, "Meadow") == ["Maple 8:15am–11am Rug on"]
    expect tab.texts(css(".side-cards .card")) == [
      "Duke In the barn all day. Ride Paddock time",
      "Maple Meadow 8:15am–11am Ride Paddock time",
    ]

    tab.click("Maple, Meadow, 8:15am–11am")
    tab.type("Paddock", "Orchard")
    tab.type("Until", "00:00")
    tab.click("Save")
    expect lanes_in(tab, "Meadow") == []
      and lanes_in(tab, "Orchard") == ["Maple 8:15am–12am Rug on"]

    tab.click("Change Maple, Orchard, 8:15am–12am")
    tab.click("Cancel this booking")
    tab.click("Yes, cancel it")
    expect lanes_in(tab, "Orchard") == []
  })
}

test "a ride that would leave a horse alone names it, draws when, and can't be booked" {
  play(() => {
    tab = open_tomorrow(stable_with_pair().bo)
    tab.click("Book a ride for Juniper")
    enter_times(tab, "13:00", "16:00")
    expect verdict(tab) == "Willow would be alone in Orchard, 1pm–3pm."
    expect tab.attribute(css(".trouble"), "style")?.replace(" ", "") == "left:50%;width:16.67%;"
    expect tab.is_disabled("Book it")

    enter_times(tab, "16:00", "15:00")
    expect tab.is_visible("It has to end after it starts, and on the same day.")
    expect tab.is_disabled("Book it")

    enter_times(tab, "15:00", "16:00")
    tab.click("Book it")
    expect lanes_in(tab, "Rides") == ["Juniper Ride 3pm–4pm"]
  })
}

test "an owner is offered only their own horses, and a manager all of them" {
  play(() => {
    Stable { manager, ann, di, .. } = stable_with_pair()
    (home, office) = (open_tomorrow(ann), open_tomorrow(manager))
    expect home.texts(css(".bar button")) == ["9am–3pm"] and office.count(css(".bar button")) == 2
    two_horses = open_tomorrow(di)
    for tab in [copy two_horses, copy office] { tab.click("Book a ride") }
    expect two_horses.texts(css("select[name=horse] option")) == ["Duke", "Maple"]
    expect office.count(css("select[name=horse] option")) == 5
  })
}

test "what's over can't be opened, and a day that has passed offers no booking" {
  play(() => {
    bo = open_stable().bo
    book(bo, turnout(juniper, meadow, 900, 1000), date: today)
    wait(2h)
    tab = bo.open_tab("/")
    expect tab.count(css(".bar button")) == 0
      and tab.is_disabled("Change Juniper, Meadow, 9am–10am")
    tab.visit("/?day=2027-02-28")
    expect not tab.is_visible("Book a ride") and not tab.is_visible("Book time in Meadow")
  })
}

test "a ride that looked safe is refused if another owner's has got there first" {
  play(() => {
    Stable { bo, cy, .. } = stable_with_pair()
    book(cy, turnout(biscuit, orchard, 900, 1500))
    tab = open_tomorrow(bo)
    tab.click("Book a ride for Juniper")
    expect verdict(tab) == "Nobody is left alone, and no enemies meet."

    tab.set_network(:late_request(2s))
    tab.click("Book it")
    book(cy, ride(biscuit, 1030, 1130))
    wait(10s)
    expect tab.texts(css(".form-error")) == ["Willow would be alone in Orchard, 10:30am–11am."]
    expect diary(bo, juniper) == ["Orchard 9am–3pm"]
  })
}

test "an open dialog says so when the manager has changed its booking" {
  play(() => {
    Stable { manager, ann, .. } = stable_with_pair()
    tab = open_tomorrow(ann)
    tab.click("Willow, Orchard, 9am–3pm")
    shorter = replacing(turnout(willow, orchard, 900, 1500), turnout(willow, orchard, 900, 1200))
    expect try_plan(manager, shorter) == "saved"
    expect becomes_true(5s, () => tab.is_disabled("Save"))
    expect verdict(tab) == "That booking has been changed or canceled since you opened it."
  })
}

test "a ride is booked once, whatever the network does" {
  play(() => {
    bo = open_stable().bo
    tab = open_tomorrow(bo)
    tab.click("Book a ride")
    tab.set_network(each(:lost_request(1), :lost_reply(1), :repeat(5s)))
    tab.click("Book it")
    wait(45s)
    expect diary(bo, juniper) == ["Ride 10am–11am"] and tab.count(css("dialog")) == 0
  })
}

// ## Suggestions

test "a ride is moved to the time that's suggested" {
  play(() => {
    bo = stable_with_pair().bo
    tab = open_tomorrow(bo)
    tab.click("Book a ride for Juniper")
    expect tab.texts(css(".choice")) == [
      "Biscuit comes for company 10am–11am · if Cy agrees",
      "Maple comes for company 10am–11am · if Di agrees",
      "Make it 8am–9am Another time, with no help needed",
      "Make it 3pm–4pm Another time, with no help needed",
      "Willow waits in the barn 10am–11am · if Ann agrees",
    ]

    tab.click("Make it 3pm–4pm")
    expect tab.value("From") == "15:00" and tab.count(css(".choice")) == 0
    tab.click("Book it")
    expect diary(bo, juniper) == ["Orchard 9am–3pm", "Ride 3pm–4pm"]
  })
}

test "an owner's other horse stands in, and is booked with the ride" {
  play(() => {
    stable = open_stable()
    di = stable.di
    book(di, turnout(maple, meadow, 800, 1200))
    tab = di_books_dukes_ride(stable)
    expect tab.texts(css(".choice"))[0] == "Maple comes for company 10am–11am · booked at once"

    tab.click("Maple comes for company")
    expect verdict(tab) == "Nobody is left alone, and no enemies meet."
    expect lanes_in(tab, "Meadow afterward") == ["Maple 8am–10am 11am–12pm"]
    tab.click("Book it")
    expect diary(di, duke) == ["Orchard 9am–3pm", "Ride 10am–11am"]
    expect diary(di, maple) == ["Meadow 8am–10am", "Orchard 10am–11am", "Meadow 11am–12pm"]
  })
}

test "a substitute that was picked drops out once it's no longer needed" {
  play(() => {
    Stable { bo, cy, .. } = stable_with_pair()
    tab = open_tomorrow(bo)
    tab.click("Book a ride for Juniper")
    tab.click("Maple comes for company")
    expect tab.is_enabled("Ask Di")
    book(cy, turnout(biscuit, orchard, 900, 1200))
    expect becomes_true(5s, () => tab.is_visible("Book it"))
  })
}

test "a substitute that was picked for one day isn't booked on another, on a slow line" {
  play(() => {
    stable = open_stable()
    tab = di_books_dukes_ride(stable)
    tab.click("Maple comes for company")
    tab.set_network(:late_reply(2s), only: "previews/suggestions")
    tab.type("Date", "2027-03-03")
    tab.press_in("Date", "enter")
    wait(10s)
    expect diary(stable.di, maple, date: day(2)) == []
  })
}

// Returns what's booked once Di has changed a field, picked a suggestion and saved.
fn booked_in_a_hurry(field: Str, typed: Str, suggestion: Str, is_slow: Bool) -> List<Booking> {
  var booked = List<Booking>()
  play(() => {
    stable = open_stable()
    tab = di_books_dukes_ride(stable)
    is_favor = suggestion.ends_with("company")
    if is_favor { tab.click(suggestion) }
    if is_slow {
      tab.set_network(:late_reply(2s), only: "previews/suggestions")
    }

    tab.type(field, typed)
    if not is_favor { tab.click(suggestion) }
    tab.press_in("Note", "enter")
    wait(10s)
    if tab.is_visible("Book it") { tab.click("Book it") }
    for date in tomorrow.through(day(2)) {
      booked += stable.di.send(Server.bookings.on(date)).bookings
    }
  })

  booked
}

test "the same is booked whether or not the suggestions have caught up with the fields" {
  // Only one query is late, and each letter sends one.
  (field, typed, suggestion) = each(
    ("Date", "2027-03-03", "Maple comes for company"),
    ("Horse", "Maple", "Maple comes for company"),
    ("Until", "10:30", "Maple comes for company"),
    ("Until", "11:30", "Maple comes for company"),
    ("Note", "A", "Maple comes for company"),
    ("Note", "A", "Make it 3pm–4pm"),
  )
  expect booked_in_a_hurry(field, typed, suggestion, true)
    == booked_in_a_hurry(field, typed, suggestion, false)
}

test "an enemy is sent to the paddock that's suggested" {
  play(() => {
    tab = open_tomorrow(stable_with_pair().di)
    tab.click("Book paddock time for Duke")
    expect verdict(tab) == "Juniper and Duke fight, and would share Orchard, 9am–3pm."
    tab.click("Use Meadow")
    tab.click("Book it")
    expect lanes_in(tab, "Meadow") == ["Duke 9am–3pm"]
  })
}

// ## Dates and the clock

test "a booking for another date takes the calendar there" {
  play(() => {
    tab = open_tomorrow(open_stable().bo)
    tab.click("Book a ride")
    tab.type("Date", "2027-03-20")
    tab.click("Book it")
    expect tab.is_visible("Saturday, Mar 20")
      and lanes_in(tab, "Rides") == ["Juniper Ride 10am–11am"]
  })
}

test "today's booking starts out at the next quarter hour, and one that has begun starts now" {
  play(() => {
    bo = open_stable().bo
    wait(2h + 20m)
    tab = bo.open_tab("/")
    tab.click("Book a ride")
    expect tab.value("From") == "11:30" and tab.value("Until") == "12:30"
    expect not verdict(tab).contains("already")

    tab.type("From", "11:00")
    expect verdict(tab).ends_with("It's already 11:20am, so this counts from now on.")
    tab.click("Book it")
    expect lanes_in(tab, "Rides") == ["Juniper Ride 11:20am–12:30pm"]
  })
}

test "after Back, canceling still names the day that it would cancel" {
  play(() => {
    bo = open_stable().bo
    for date in [today, tomorrow] { book(bo, ride(juniper, 1000, 1100), date: date) }
    tab = bo.open_tab("/")
    tab.click("Tuesday, March 2, 2027")
    tab.click("Change Juniper, Ride, 10am–11am")
    tab.back()
    tab.click("Cancel this booking")
    expect tab.is_visible("Ride, 10am–11am, on Tuesday, March 2, 2027.")
    tab.click("Yes, cancel it")
    expect diary(bo, juniper) == [] and diary(bo, juniper, date: today) == ["Ride 10am–11am"]
  })
}

test "whatever day the calendar moves to, the dialog names the one that it changes" {
  play(() => {
    bo = open_stable().bo
    days = today.through(day(2))
    for date in days { book(bo, ride(juniper, 1000, 1100), date: date) }
    tab = bo.open_tab("/")
    tab.click("Tuesday, March 2, 2027")
    tab.click("Wednesday, March 3, 2027")
    tab.back()
    tab.click("Change Juniper, Ride, 10am–11am")
    match each("stays", "back", "forward") {
      "back" => tab.back()
      "forward" => tab.forward()
      else => {}
    }

    is_canceling = each(true, false)
    if is_canceling { tab.click("Cancel this booking") } else { tab.type("Until", "11:30") }
    expect tab.has_text(css("dialog"), "Tuesday, March 2, 2027")
    tab.click(if is_canceling { "Yes, cancel it" } else { "Save" })
    expect days.filter(date => diary(bo, juniper, date: date) != ["Ride 10am–11am"]) == [tomorrow]
  })
}
