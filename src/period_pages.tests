// Scenes that read back what the pages show of closures and rests.
import test_tabs { BrowserTab, css }
import server/scenarios { TestClient, becomes_true, wait }
import ../share/examples { biscuit, day, duke, juniper, meadow, orchard, ride, turnout, willow }
import ./main { play }
import ./testing/booking_steps { book, diary }
import ./testing/page_steps { enter_times, lanes_in, open_tomorrow, style_of, verdict }
import ./testing/period_steps { lasting, periods_on, put, rest }
import ./testing/stables { Stable, month_with_pair, month_with_trio }
import ./testing/yard_steps { sell }

with scenarios, test_tabs

fn periods_in(tab: BrowserTab, card: Str) -> List<Text> {
  tab.texts(css("section[aria-label='{card}'] .period"))
}

test "everyone's calendar shades a day's closures and lists its rests, with their reasons" {
  play(() => {
    Stable { manager, cy, .. } = month_with_pair()
    _ = put(manager, lasting(:paddock(orchard), (1, 1000), (1, 1200), reason: "Mowing"))
    _ = put(manager, lasting(:paddock(meadow), (1, 1600), (3, 500)))
    _ = put(manager, lasting(:horse(biscuit), (1, 1330), (2, 2400), reason: "Lame"))
    tab = open_tomorrow(cy)
    expect periods_in(tab, "Orchard") == ["Closed 10am–12pm · Mowing"]
    expect style_of(tab, "[aria-label='Orchard'] .closure") == "left:25%;width:16.67%;"
    expect style_of(tab, "[aria-label='Meadow'] .closure") == "left:75%;width:25%;"
    expect periods_in(tab, "On stall rest") == ["Biscuit 1:30pm–12am · Lame"]

    tab.visit("/?day=2027-03-03")
    expect tab.texts(css(".period")) == ["Biscuit all day · Lame", "Closed all day"]
    expect style_of(tab, "[aria-label='Meadow'] .closure") == "left:0%;width:100%;"

    // The hours now begin at 4am, to show where it ends.
    tab.visit("/?day=2027-03-04")
    expect style_of(tab, "[aria-label='Meadow'] .closure") == "left:0%;width:6.67%;"
    tab.visit("/?day=2027-03-05")
    expect tab.count(css(".period, .backdrop .closure")) == 0
  })
}

test "the booking form says when a paddock is closed, and a suggestion gets round it" {
  play(() => {
    Stable { manager, cy, .. } = month_with_pair()
    _ = put(manager, lasting(:paddock(orchard), (1, 1000), (1, 1200)))
    tab = open_tomorrow(cy)
    tab.click("Book time in Orchard")
    enter_times(tab, "09:00", "11:00")
    expect verdict(tab) == "Orchard is closed, 10am–11am." and tab.is_disabled("Book it")
    expect tab.texts(css(".choice strong"))
      == ["Make it 8am–10am", "Make it 12pm–2pm", "Use Meadow"]
    tab.click("Use Meadow")
    tab.click("Book it")
    expect lanes_in(tab, "Meadow") == ["Biscuit 9am–11am"]
  })
}

test "the paddocks and each horse's page show what isn't over, and only a manager can lift it" {
  play(() => {
    Stable { manager, bo, .. } = month_with_pair()
    _ = put(manager, lasting(:paddock(meadow), (3, 0), (4, 1200)))
    _ = put(manager, lasting(:paddock(meadow), (1, 1000), (1, 1200), reason: "Mowing"))
    _ = put(manager, lasting(:paddock(orchard), (0, 900), (0, 1000)))
    _ = put(manager, lasting(:horse(juniper), (0, 900), (2, 2400), reason: "Lame"))
    wait(1h)
    home = bo.open_tab("/paddocks")
    expect home.texts(css(".paddocks li")) == [
      "Orchard Holds 3 horses",
      "Meadow Holds 3 horses Closed on Mar 2, 10am–12pm · Mowing Closed from the start of Mar 4 to 12pm on Mar 5",
    ]
    home.visit("/horses/1")
    expect home.count(css(".period")) == 0
    home.visit("/horses/2")
    expect home.texts(css(".period"))
      == ["On stall rest from 9am on Mar 1 to the end of Mar 3 · Lame"]

    office = manager.open_tab("/paddocks")
    office.click("Lift: Meadow is closed on Mar 2, 10am–12pm")
    office.click("Lift it")
    expect office.texts(css(".period")) == ["Closed from the start of Mar 4 to 12pm on Mar 5 Lift"]
    office.visit("/horses/2")
    office.click(css(".period button"))
    office.click("Lift it")
    expect office.count(css(".period")) == 0
    home.visit("/")
    expect home.texts(css(".period")) == ["Juniper 9am–10am · Lame", "Closed 9am–10am"]
  })
}

fn enter_days(tab: BrowserTab, first: Int, last: Int) {
  tab.type("First day", "{day(first)}")
  tab.type("Last day", "{day(last)}")
}

fn effects_in(tab: BrowserTab) -> List<Text> { tab.texts(css(".effects li")) }

test "a manager closes a paddock, and first sees what's canceled and moved on each day" {
  play(() => {
    Stable { manager, di, .. } = month_with_pair()
    book(di, turnout(duke, meadow, 1500, 1700), date: day(2))
    tab = manager.open_tab("/paddocks")
    tab.click("Close Orchard for a while")
    expect verdict(tab) == "It runs on Mar 1, 9am–12am." and tab.is_visible("No booking changes.")
    enter_days(tab, 3, 1)
    expect verdict(tab) == "It has to end after it starts." and tab.is_disabled("Close it")

    enter_days(tab, 1, 3)
    tab.type("Until", "12:00")
    tab.type("Reason", "Too wet")
    tab.type("Move the horses to", "Meadow")
    expect effects_in(tab) == [
      "Tue Mar 2 Moved: Juniper to Meadow, 8am–4pm Moved: Willow to Meadow, 8am–4pm",
      "Wed Mar 3 Canceled: Juniper, Orchard, 8am–4pm Canceled: Willow, Orchard, 8am–4pm",
      "Thu Mar 4 Moved: Juniper to Meadow, 8am–12pm Moved: Willow to Meadow, 8am–12pm",
    ]
    tab.click("Close it")
    expect tab.texts(css(".period"))
      == ["Closed from the start of Mar 2 to 12pm on Mar 4 · Too wet Lift"]
    expect diary(di, willow, date: day(3)) == ["Meadow 8am–12pm", "Orchard 12pm–4pm"]
  })
}

test "a manager rests a horse, is told who'd be alone, and picks a substitute" {
  play(() => {
    Stable { manager, bo, cy, .. } = month_with_pair()
    book(cy, ride(biscuit, 1000, 1100), date: day(3))
    book(cy, turnout(biscuit, meadow, 700, 1700), date: day(4))
    book(bo, ride(juniper, 1700, 1800), date: day(3))
    expect not cy.open_tab("/horses/2").is_visible("Put on stall rest")
    tab = manager.open_tab("/horses/2")
    tab.click("Put on stall rest")
    enter_days(tab, 2, 8)
    expect tab.texts(css(".substitutes")) == [
      "Willow would be left alone, on 7 days. No substitute Maple, for 7 days Biscuit, for 6 days",
    ]
    tab.click("Biscuit, for 6 days")
    expect effects_in(tab).size == 7
      and effects_in(tab)[..3] == [
        "Wed Mar 3 Canceled: Juniper, Orchard, 8am–4pm Lent: Biscuit to Orchard, 8am–4pm",
        "Thu Mar 4 Canceled: Juniper, Orchard, 8am–4pm Canceled: Juniper, Ride, 5pm–6pm Canceled: Willow, Orchard, 8am–4pm",
        "Fri Mar 5 Canceled: Biscuit, Meadow, 8am–4pm Canceled: Juniper, Orchard, 8am–4pm Lent: Biscuit to Orchard, 8am–4pm",
      ]

    // Biscuit can't cover day 3, and so stops being the choice while that's the only one.
    enter_days(tab, 3, 3)
    expect tab.is_checked("No substitute")
    enter_days(tab, 2, 8)
    expect tab.is_checked("Biscuit, for 6 days")
    tab.click("Save the rest")
    expect tab.texts(css(".period"))
      == ["On stall rest from the start of Mar 3 to the end of Mar 9 Lift"]
    expect diary(cy, biscuit, date: day(8)) == ["Orchard 8am–4pm"]
  })
}

test "a save that a booking overtakes is refused, and the form then shows what it would do" {
  play(() => {
    Stable { manager, di, .. } = month_with_pair()
    tab = manager.open_tab("/paddocks")
    tab.click("Close Orchard for a while")
    enter_days(tab, 1, 1)
    tab.type("Move the horses to", "Meadow")
    tab.set_network(:late_request(2s))
    tab.click("Close it")
    book(di, turnout(duke, meadow, 900, 1000))
    wait(20s)
    expect tab.texts(css(".form-error"))[0].contains("haven't been shown")
    expect effects_in(tab)
      == ["Tue Mar 2 Canceled: Juniper, Orchard, 8am–4pm Canceled: Willow, Orchard, 8am–4pm"]
    expect diary(di, willow) == ["Orchard 8am–4pm"]
  })
}

// ## An owner's rest

fn open_rest_form(owner: TestClient, first: Int, last: Int) -> BrowserTab {
  tab = owner.open_tab("/horses/2")
  tab.click("Put on stall rest")
  enter_days(tab, first, last)
  tab
}

test "an owner rests their own horse, after seeing what's canceled, and everyone then sees it" {
  play(() => {
    Stable { manager, ann, bo, .. } = month_with_trio()
    book(bo, ride(juniper, 1700, 1800), date: day(3))
    tab = open_rest_form(bo, 2, 8)
    tab.type("Reason", "Abscess")
    expect tab.is_visible("Saving changes 7 days, and tells the managers.")
    expect effects_in(tab) == [
      "Wed Mar 3 Canceled: Juniper, Orchard, 8am–4pm",
      "Thu Mar 4 Canceled: Juniper, Orchard, 8am–4pm Canceled: Juniper, Ride, 5pm–6pm",
      "Fri Mar 5 Canceled: Juniper, Orchard, 8am–4pm",
      "Sat Mar 6 Canceled: Juniper, Orchard, 8am–4pm",
      "Sun Mar 7 Canceled: Juniper, Orchard, 8am–4pm",
      "Mon Mar 8 Canceled: Juniper, Orchard, 8am–4pm",
      "Tue Mar 9 Canceled: Juniper, Orchard, 8am–4pm",
    ]
    tab.click("Save the rest")
    expect periods_in(ann.open_tab("/?day=2027-03-04"), "On stall rest")
      == ["Juniper all day · Abscess"]
    expect manager.open_tab("/inbox").texts(css(".news-text"))
      == ["Bo put Juniper on stall rest from the start of Mar 3 to the end of Mar 9 (Abscess)."]

    tab.visit("/horses/4")
    expect tab.is_visible("Bay · Owned by Cy") and not tab.is_visible("Put on stall rest")
  })
}

test "an owner is offered Lift only on an owner's rest, and only while the horse is theirs" {
  play(() => {
    Stable { manager, bo, cy, .. } = month_with_trio()
    _ = put(manager, rest(juniper, 2, 2))
    _ = put(bo, rest(juniper, 3, 3))
    (order, own) = ("On stall rest on Mar 3, all day", "On stall rest on Mar 4, all day")
    expect manager.open_tab("/horses/2").texts(css(".period")) == ["{order} Lift", "{own} Lift"]
    (seller, buyer) = (bo.open_tab("/horses/2"), cy.open_tab("/horses/2"))
    expect seller.texts(css(".period")) == [order, "{own} Lift"]
    expect buyer.texts(css(".period")) == [order, own]

    seller.click("Put on stall rest")
    sell(manager, juniper, "Cy")
    expect becomes_true(5s, () => seller.texts(css(".period")) == [order, own])
    expect not seller.is_visible("Put on stall rest") and seller.count(css("dialog")) == 0
    expect becomes_true(5s, () => buyer.is_visible("Put on stall rest"))
    buyer.click(css(".period button"))
    buyer.click("Lift it")
    expect buyer.texts(css(".period")) == [order]
  })
}

test "an owner's save is refused if a ride has been booked since, and works once that's listed" {
  play(() => {
    Stable { manager, bo, .. } = month_with_trio()
    tab = open_rest_form(bo, 1, 1)
    tab.set_network(:late_request(2s))
    tab.click("Save the rest")
    book(manager, ride(juniper, 1700, 1800))
    wait(20s)
    expect tab.texts(css(".form-error"))[0].contains("haven't been shown")
    expect diary(bo, juniper) == ["Orchard 8am–4pm", "Ride 5pm–6pm"] and periods_on(bo, 1) == []
    expect effects_in(tab)
      == ["Tue Mar 2 Canceled: Juniper, Orchard, 8am–4pm Canceled: Juniper, Ride, 5pm–6pm"]

    tab.set_network(:ok)
    tab.click("Save the rest")
    expect diary(bo, juniper) == [] and tab.count(css("dialog")) == 0
  })
}

test "the form names another owner's horse that would be alone, and offers only the owner's own" {
  play(() => {
    Stable { manager, bo, .. } = month_with_pair()
    tab = open_rest_form(bo, 1, 2)
    expect tab.texts(css(".substitutes")) == [
      "Willow would be left alone, on 2 days. No substitute No other horse of yours could cover a day.",
    ]
    expect tab.texts(css(".alert")) == [
      "Willow would be alone on Mar 2, 8am–4pm. Only Willow's owner or a manager can change those bookings, so ask a manager to set this rest.",
    ]
    expect tab.is_disabled("Save the rest")

    sell(manager, biscuit, "Bo")
    expect becomes_true(5s, () => tab.is_visible("Biscuit, for 2 days"))
    tab.click("Biscuit, for 2 days")
    expect effects_in(tab)[0]
      == "Tue Mar 2 Canceled: Juniper, Orchard, 8am–4pm Lent: Biscuit to Orchard, 8am–4pm"
    tab.click("Save the rest")
    expect diary(bo, juniper) == [] and diary(bo, willow) == ["Orchard 8am–4pm"]
  })
}
