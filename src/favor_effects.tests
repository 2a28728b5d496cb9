// Scenes in which a favor takes paddock time from its horse.
import test_tabs { BrowserTab, css }
import server/scenarios { TestClient, becomes_true, wait }
import ../share/clock { Span, joined }
import ../share/examples {
  adding, biscuit, day, during, farrier, juniper, maple, meadow, orchard, replacing, ride,
  ride_covered_by, today, turnout, usual_yard, willow,
}
import ../share/plan { Favor }
import ../share/wording
import ./bookings { HorseDay }
import ./main { play }
import ./requests
import ./testing/account_steps { news_for }
import ./testing/booking_steps {
  ask, book, diary, favor_not_shown, given_up_by, seen_by, try_plan, try_to_save,
}
import ./testing/page_steps { di_books_dukes_ride, open_tomorrow, verdict }
import ./testing/stables { Stable, month_with_pair, open_stable, stable_with_pair }

with scenarios, test_tabs

fn listed(tab: BrowserTab) -> List<Text> { tab.texts(css(".given-up li")) }

const farriers_hour: List<Text> = ["Tue Mar 2 Meadow, 10am–11am (Farrier)"]

test "the asker's form and the helper's card list what a repeat takes, on the days that use it" {
  play(() => {
    Stable { ann, bo, cy, .. } = open_stable()
    for number in 1..=7 {
      book(bo, turnout(juniper, orchard, 900, 1500), date: day(number))
      if number != 4 {
        book(ann, turnout(willow, orchard, 900, 1500), date: day(number))
      }
    }

    for number in [3, 4] { book(cy, farrier(biscuit, 930, 1200), date: day(number)) }
    asker = open_tomorrow(bo)
    asker.click("Book a ride for Juniper")
    asker.type("Repeat", "Daily for a week")
    asker.click("Biscuit comes for company")
    expect listed(asker) == ["Thu Mar 4 Meadow, 10am–11am (Farrier)"]
    asker.click("Ask Cy")

    helper = cy.open_tab("/inbox")
    expect helper.is_visible("Biscuit would give up this paddock time.")
    expect listed(helper) == ["Thu Mar 4 Meadow, 10am–11am (Farrier)"]
    helper.click("Yes, go ahead")
    expect diary(cy, biscuit, date: day(3))
      == ["Meadow 9:30am–10am", "Orchard 10am–11am", "Meadow 11am–12pm"]
    expect diary(cy, biscuit, date: day(4)) == ["Meadow 9:30am–12pm"]
  })
}

test "the form lists what an owner's own substitute gives up, if it has anything to give up" {
  is_booked = each(true, false)
  play(() => {
    stable = open_stable()
    if is_booked { book(stable.di, farrier(maple, 1000, 1100)) }
    tab = di_books_dukes_ride(stable)
    expect tab.count(css(".given-up")) == 0
    tab.click("Maple comes for company")
    expect listed(tab) == if is_booked { farriers_hour } else { [] }
    expect tab.count(css(".given-up")) == listed(tab).size
    tab.click("Book it")
    expect diary(stable.di, maple) == ["Orchard 10am–11am"]
  })
}

fn foreseen(person: TestClient, plan: Plan) -> List<Text> {
  given_up_by(person, plan).map(it => "{usual_yard().paddock_name(it.paddock)} {it.span.text()}")
}

test "time that has passed isn't listed, and nor is time that stays in the same paddock" {
  play(() => {
    manager = open_stable().manager
    for booking in [farrier(biscuit, 900, 1100), turnout(biscuit, orchard, 1100, 1300)] {
      book(manager, booking, date: today)
    }

    wait(90m)
    plan = adding(ride(juniper, 1000, 1200), date: today)
    favor = Favor { horse: biscuit, paddock: orchard, spans: [during(1000, 1200)] }
    expect foreseen(manager, Plan { ..plan, favor }) == ["Meadow 10:30am–11am"]
    expect foreseen(manager, Plan { ..plan, favor: Favor { ..favor, paddock: none } })
      == ["Meadow 10:30am–11am", "Orchard 11am–12pm"]
  })
}

test "a horse that waits in the barn for its own change gives up only time that it had, and would keep" {
  play(() => {
    ann = stable_with_pair().ann
    favor = Favor { horse: willow, paddock: none, spans: [during(1400, 1600)] }
    later = replacing(turnout(willow, orchard, 900, 1500), turnout(willow, orchard, 1200, 1600))
    expect foreseen(ann, Plan { ..later, favor }) == ["Orchard 2pm–3pm"]
  })
}

test "on a slow line, a favor can't be booked before its list has come" {
  play(() => {
    stable = open_stable()
    book(stable.di, farrier(maple, 1000, 1100))
    tab = di_books_dukes_ride(stable)
    tab.set_network(:late_reply(1s), only: "previews/of")
    tab.click("Maple comes for company")
    expect tab.is_disabled("Book it") and listed(tab) == []
    expect becomes_true(5s, () => tab.is_enabled("Book it"))
    expect listed(tab) == farriers_hour
  })
}

test "on a slow line, a request can't be agreed to before its list has come" {
  play(() => {
    Stable { bo, cy, .. } = stable_with_pair()
    book(cy, farrier(biscuit, 1000, 1100))
    _ = ask(bo, ride_covered_by(biscuit))
    tab = open_tomorrow(cy)
    tab.set_network(:late_reply(1s), only: "previews/of")
    tab.click("See the request")
    expect tab.is_disabled("Yes, go ahead") and listed(tab) == []
    expect becomes_true(5s, () => tab.is_enabled("Yes, go ahead"))
    expect listed(tab) == farriers_hour
  })
}

test "a save or a yes is refused if the favor's horse has been booked since the list was shown" {
  button = each("Book it", "Yes, go ahead")
  play(() => {
    stable = if button == "Book it" { open_stable() } else { stable_with_pair() }
    tab = if button == "Book it" { pick_maple(stable) } else { ask_about_maple(stable) }
    tab.set_network(:late_request(1s))
    tab.click(button)
    book(stable.manager, farrier(maple, 1000, 1100))
    wait(10s)
    expect diary(stable.di, maple) == ["Meadow 10am–11am"]
    expect tab.is_visible(favor_not_shown) and listed(tab) == farriers_hour

    tab.click(button)
    expect diary(stable.di, maple) == ["Orchard 10am–11am"]
  })
}

test "a manager's favor needs its list too, and both owners hear of it" {
  play(() => {
    Stable { manager, ann, bo, cy, .. } = month_with_pair()
    book(cy, turnout(biscuit, meadow, 930, 1200))
    plan = ride_covered_by(biscuit)
    expect foreseen(manager, plan) == ["Meadow 10am–11am"]
    expect try_to_save(manager, plan, []) == favor_not_shown
    expect try_plan(manager, plan) == "saved"
    expect diary(cy, biscuit) == ["Meadow 9:30am–10am", "Orchard 10am–11am", "Meadow 11am–12pm"]
    expect [ann, bo, cy].map(owner => news_for(owner).size) == [0, 1, 1]
  })
}

fn pick_maple(stable: Stable) -> BrowserTab {
  tab = di_books_dukes_ride(stable)
  tab.click("Maple comes for company")
  tab
}

fn ask_about_maple(stable: Stable) -> BrowserTab {
  _ = ask(stable.bo, ride_covered_by(maple))
  stable.di.open_tab("/inbox")
}

test "a yes may take less than was listed, but no other minute, day, paddock or note" {
  taken = GivenUp { date: day(1), paddock: meadow, span: during(1000, 1100), note: "Farrier" }
  (shown, is_enough) = each(
    (taken, true),
    (GivenUp { ..taken, span: during(900, 1200) }, true),
    (GivenUp { ..taken, span: during(1001, 1100) }, false),
    (GivenUp { ..taken, span: during(1000, 1059) }, false),
    (GivenUp { ..taken, date: day(2) }, false),
    (GivenUp { ..taken, paddock: orchard }, false),
    (GivenUp { ..taken, note: "" }, false),
  )
  play(() => {
    Stable { bo, cy, .. } = stable_with_pair()
    book(cy, farrier(biscuit, 930, 1200))
    yes = Server.requests.agree(ask(bo, ride_covered_by(biscuit)), shown: [shown])
    if is_enough {
      cy.send(yes)
      expect diary(cy, biscuit).has("Orchard 10am–11am")
    } else {
      expect cy.send(yes) fails e and e.message == favor_not_shown
      expect diary(cy, biscuit) == ["Meadow 9:30am–12pm"] and seen_by(cy).size == 1
    }
  })
}

// ## Drawn weeks

// One of Biscuit's bookings, in whole hours from 8am, on one of the first three days.
data Pick { day: u8, place: u8, from: u8, length: u8 }
type Picks = List<Pick> where it.size <= 6

fn Pick.plan(self, note: Str) -> Plan {
  from = 800 + Int(@from) % 6 * 100
  to = from + (Int(@length) % 4 + 1) * 100
  booking = match @place % 6 {
    0 => ride(biscuit, from, to)
    1 => turnout(biscuit, orchard, from, to)
    else => turnout(biscuit, meadow, from, to)
  }

  adding(Booking { ..booking, note }, date: day(@day % 3 + 1))
}

fn biscuits_days(person: TestClient) -> List<HorseDay> {
  person.send(Server.bookings.ahead(biscuit))
}

// A line for each stretch of each booking that's no longer booked.
fn lines_for_what_went(before: [HorseDay], after: [HorseDay]) -> List<Text> {
  var lines = List<Text>()
  for i, was in before {
    for booking in was.bookings.sorted_by(it => it.span.from) {
      var gone = List<Span>()
      for minute in booking.span.from..booking.span.to {
        if not after[i].bookings.any(
          it => it.activity == booking.activity and it.span.covers(minute)
        ) {
          gone.push(Span { from: minute, to: minute + 1 })
        }
      }

      date = "{["Mon", "Tue", "Wed", "Thu"][i]} {wording.date_text(was.date)}"
      place = wording.place_text(usual_yard(), booking)
      lines += joined(gone).map(span => "{date} {place}, {span.text()} ({booking.note})")
    }
  }

  lines
}

test "a card lists just the time that its yes then takes, whatever the week holds" (
  picks: Picks,
  is_needed_on_day_two: Bool,
) {
  set_time_limit(2m)
  play(() => {
    Stable { ann, bo, cy, .. } = open_stable()
    for number in 1..=3 {
      book(bo, turnout(juniper, orchard, 900, 1500), date: day(number))
      if number != 2 or is_needed_on_day_two {
        book(ann, turnout(willow, orchard, 900, 1500), date: day(number))
      }
    }

    favor = Favor { horse: biscuit, paddock: orchard, spans: [during(1000, 1200)] }
    bo.send(
      Server.requests.ask(Plan { ..adding(ride(juniper, 1000, 1200)), favor, repeat: :week }, "")
    )
    for i, pick in picks { _ = try_plan(cy, pick.plan("Note {i}")) }
    (before, tab) = (biscuits_days(cy), cy.open_tab("/inbox"))
    if tab.is_disabled("Yes, go ahead") {
      expect verdict(tab).starts_with("Willow would be alone")
      return
    }

    shown = listed(tab)
    tab.click("Yes, go ahead")
    expect tab.is_visible("Nothing is waiting for you.")
    expect shown == lines_for_what_went(before, biscuits_days(cy))
  })
}
