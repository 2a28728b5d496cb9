// Scenes that read back what the pages show of closures and rests.
import test_tabs { BrowserTab, css }
import server/scenarios { wait }
import ../share/examples { biscuit, juniper, meadow, orchard }
import ./booking_dialog { enter_times, open_tomorrow, verdict }
import ./calendar { lanes_in, style_of }
import ./four_owners { Owners }
import ./main { play }
import ./periods { lasting, put, two_paddocks }

with scenarios, test_tabs

fn periods_in(tab: BrowserTab, card: Str) -> List<Text> {
  tab.texts(css("section[aria-label='{card}'] .period"))
}

test "everyone's calendar shades a day's closures and lists its rests, with their reasons" {
  play(() => {
    Owners { manager, cy, .. } = two_paddocks()
    _ = put(manager, lasting(:paddock(orchard), (1, 1000), (1, 1200), reason: "Mowing"))
    _ = put(manager, lasting(:paddock(meadow), (1, 1600), (3, 500)))
    _ = put(manager, lasting(:horse(biscuit), (1, 1330), (2, 2400), reason: "Lame"))
    tab = open_tomorrow(cy)
    expect periods_in(tab, "Orchard") == ["Closed 10am–12pm · Mowing"]
    expect style_of(tab, "[aria-label='Orchard'] .closure") == "left:25%;width:16.67%;"
    expect style_of(tab, "[aria-label='Meadow'] .closure") == "left:75%;width:25%;"
    expect periods_in(tab, "On stall rest") == ["Biscuit 1:30pm–12am · Lame"]

    tab.visit("/?day=2027-03-03")
    expect tab.texts(css(".period")) == ["Biscuit all day · Lame", "Closed all day"]
    expect style_of(tab, "[aria-label='Meadow'] .closure") == "left:0%;width:100%;"

    // The hours now begin at 4am, to show where it ends.
    tab.visit("/?day=2027-03-04")
    expect style_of(tab, "[aria-label='Meadow'] .closure") == "left:0%;width:6.67%;"
    tab.visit("/?day=2027-03-05")
    expect tab.count(css(".period, .backdrop .closure")) == 0
  })
}

test "the booking form says when a paddock is closed, and a suggestion gets round it" {
  play(() => {
    Owners { manager, cy, .. } = two_paddocks()
    _ = put(manager, lasting(:paddock(orchard), (1, 1000), (1, 1200)))
    tab = open_tomorrow(cy)
    tab.click("Book time in Orchard")
    enter_times(tab, "09:00", "11:00")
    expect verdict(tab) == "Orchard is closed, 10am–11am." and tab.is_disabled("Book it")
    expect tab.texts(css(".choice strong"))
      == ["Make it 8am–10am", "Make it 12pm–2pm", "Use Meadow"]
    tab.click("Use Meadow")
    tab.click("Book it")
    expect lanes_in(tab, "Meadow") == ["Biscuit 9am–11am"]
  })
}

test "the paddocks and each horse's page show what isn't over, and only a manager can lift it" {
  play(() => {
    Owners { manager, bo, .. } = two_paddocks()
    _ = put(manager, lasting(:paddock(meadow), (3, 0), (4, 1200)))
    _ = put(manager, lasting(:paddock(meadow), (1, 1000), (1, 1200), reason: "Mowing"))
    _ = put(manager, lasting(:paddock(orchard), (0, 900), (0, 1000)))
    _ = put(manager, lasting(:horse(juniper), (0, 900), (2, 2400), reason: "Lame"))
    wait(1h)
    home = bo.open_tab("/paddocks")
    expect home.texts(css(".paddocks li")) == [
      "Orchard Holds 3 horses",
      "Meadow Holds 3 horses Closed on Mar 2, 10am–12pm · Mowing Closed from the start of Mar 4 to 12pm on Mar 5",
    ]
    home.visit("/horses/1")
    expect home.count(css(".period")) == 0
    home.visit("/horses/2")
    expect home.texts(css(".period"))
      == ["On stall rest from 9am on Mar 1 to the end of Mar 3 · Lame"]

    office = manager.open_tab("/paddocks")
    office.click("Lift: Meadow is closed on Mar 2, 10am–12pm")
    office.click("Lift it")
    expect office.texts(css(".period")) == ["Closed from the start of Mar 4 to 12pm on Mar 5 Lift"]
    office.visit("/horses/2")
    office.click(css(".period button"))
    office.click("Lift it")
    expect office.count(css(".period")) == 0
    home.visit("/")
    expect home.texts(css(".period")) == ["Juniper 9am–10am · Lame", "Closed 9am–10am"]
  })
}
