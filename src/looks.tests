// Scenes in a real browser, which check that the calendar can be read without hovering.
import test_tabs { BoundingBox, BrowserTab, css }
import server/scenarios
import ../share/booking { Booking }
import ../share/examples {
  biscuit, duke, farrier, juniper, maple, meadow, orchard, ride, turnout, willow,
}
import ./main { play }
import ./testing/booking_steps { book }
import ./testing/page_steps { di_books_dukes_ride, open_tomorrow, style_of }
import ./testing/stables { Stable, open_stable }

with scenarios, test_tabs

fn is_inside(part: BoundingBox, whole: BoundingBox) -> Bool {
  part.width > 0.0
    and part.x >= whole.x - 1.0
    and part.y >= whole.y - 1.0
    and part.x + part.width <= whole.x + whole.width + 1.0
    and part.y + part.height <= whole.y + whole.height + 1.0
}

// Whether these times are written whole on one of a card's bars.
fn is_on_a_bar(tab: BrowserTab, card: Str, times: Str) -> Bool {
  bar = "section[aria-label='{card}'] .bar > [aria-label$=', {times}']"
  is_inside(tab.bounding_box(css("{bar} > span", text: times)), tab.bounding_box(css(bar)))
}

fn is_in_a_caption(tab: BrowserTab, card: Str, times: Str) -> Bool {
  whole = tab.bounding_box(css("section[aria-label='{card}']"))
  tab.bounding_boxes(css("section[aria-label='{card}'] .caption", showing: times))
    .any(it => it.height > 10.0 and is_inside(it, whole))
}

test "every bar's times can be read, on it or below it, at any width" {
  play(() => {
    Stable { manager, .. } = open_stable()
    for booking in [
      turnout(biscuit, orchard, 1000, 1400),
      turnout(biscuit, orchard, 1400, 1415),
      turnout(biscuit, orchard, 1415, 1545),
      turnout(biscuit, orchard, 1600, 1800),
      turnout(biscuit, orchard, 1859, 1900),
      ride(juniper, 700, 830),
      ride(juniper, 1030, 1245),
    ] {
      book(manager, booking)
    }

    tab = open_tomorrow(manager)
    for width in [320, 360, 500, 700, 720, 900, 1030, 1280] {
      tab.resize(width, 800)
      expect is_on_a_bar(tab, "Orchard", "10am–2pm")
        and not is_in_a_caption(tab, "Orchard", "10am–2pm")
      for (card, times) in [
        ("Orchard", "2pm–2:15pm"),
        ("Orchard", "2:15pm–3:45pm"),
        ("Orchard", "4pm–6pm"),
        ("Orchard", "6:59pm–7pm"),
        ("Rides", "7am–8:30am"),
        ("Rides", "10:30am–12:45pm"),
      ] {
        expect is_on_a_bar(tab, card, times) or is_in_a_caption(tab, card, times)
      }

      expect not tab.overflows_horizontally(css("html"))
    }

    tab.resize(360, 800)
    tab.visit("/horses/4")
    expect is_in_a_caption(tab, "The next two weeks", "Orchard 2pm–2:15pm")
  })
}

test "a ride that outlasts the paddock time is given whole in that lane, on any screen" {
  from = each(800, 1500)
  play(() => {
    cy = open_stable().cy
    book(cy, turnout(biscuit, orchard, from, 1600))
    book(cy, ride(biscuit, 1500, 1730))
    tab = open_tomorrow(cy)
    for width in [360, 1280] {
      tab.resize(width, 800)
      expect is_in_a_caption(tab, "Orchard", "Ride 3pm–5:30pm")
      expect tab.count(css(".bar.ride, .caption", showing: "Ride 3pm–4pm")) == 0
      expect style_of(tab, "[aria-label='Orchard'] .bar.ride") == "left:66.67%;width:8.33%;"
    }
  })
}

test "a warning about an hour at the end of the day is written in full, on any screen" {
  play(() => {
    Stable { ann, di, .. } = open_stable()
    book(di, turnout(duke, meadow, 900, 1900))
    book(ann, turnout(willow, meadow, 1800, 1900))
    tab = open_tomorrow(ann)
    for width in [320, 1280] {
      tab.resize(width, 800)
      warning = css(".reliance p", text: "Willow's only company 6pm–7pm")
      expect is_inside(tab.bounding_box(warning), tab.bounding_box(css(".reliance")))
      expect not tab.overflows_horizontally(warning)
    }
  })
}

test "the dashed bar under a ride is marked and captioned, and the key explains it" {
  play(() => {
    di = open_stable().di
    book(di, ride(duke, 930, 1130))
    book(di, turnout(duke, meadow, 1000, 1100))
    tab = open_tomorrow(di)
    for width in [360, 1280] {
      tab.resize(width, 800)
      expect is_inside(
        tab.bounding_box(css(".bar.covered svg")),
        tab.bounding_box(css(".bar.covered")),
      )
      expect is_in_a_caption(tab, "Meadow", "Paddock time 10am–11am")
    }

    expect tab.texts(css(".legend li:has(.covered)")) == ["Paddock time that's all spent on a ride"]
  })
}

test "what a favor takes can be read on a phone, just above the button, however long its note" {
  note = each("Farrier", "W".repeat(60))
  play(() => {
    stable = open_stable()
    book(stable.di, Booking { ..farrier(maple, 1000, 1100), note })
    tab = di_books_dukes_ride(stable)
    tab.resize(320, 640)
    tab.click("Maple comes for company")
    tab.focus("Book it")
    line = css(".given-up li", text: "Tue Mar 2 Meadow, 10am–11am ({note})")
    screen = BoundingBox { x: 0.0, y: 0.0, width: 320.0, height: 640.0 }
    expect is_inside(tab.bounding_box(line), screen) and not tab.overflows_horizontally(line)
    expect not tab.bounding_box(line).overlaps(tab.bounding_box(css("dialog footer")))
  })
}

test "a phone has the date field" {
  play(() => {
    tab = open_stable().bo.open_tab("/")
    tab.resize(360, 740)
    expect is_inside(tab.bounding_box("Go to a date"), tab.bounding_box(css(".day-picker")))
    tab.type("Go to a date", "2027-06-15")
    expect tab.is_visible("Tuesday, Jun 15")
  })
}
