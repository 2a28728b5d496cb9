// Scenes in which owners ask each other for favors, through the page.
import test_tabs { css }
import server/scenarios { becomes_true, wait }
import ../share/examples { biscuit, juniper, ride, ride_covered_by, willow }
import ./main { play }
import ./testing/booking_steps { ask, book, diary }
import ./testing/page_steps { lanes_in, open_tomorrow, verdict }
import ./testing/stables { Stable, stable_with_pair }

with scenarios, test_tabs

test "Bo asks for Biscuit, Cy says yes, and Bo's ride appears" {
  play(() => {
    Stable { ann, bo, cy, .. } = stable_with_pair()
    (asker, helper, neighbor) = (open_tomorrow(bo), open_tomorrow(cy), open_tomorrow(ann))
    asker.click("Book a ride for Juniper")
    asker.click("Biscuit comes for company")
    asker.type("A word to Cy", "It's my only free hour")
    asker.click("Ask Cy")
    expect asker.is_visible("You're waiting to hear from Cy about Biscuit.")
    expect lanes_in(asker, "Rides") == [] and asker.count(css(".count")) == 0

    expect becomes_true(5s, () => helper.texts(css(".count")) == ["1"])
    expect neighbor.count(css(".count, .pending")) == 0
    helper.click("See the request")
    expect helper.texts(css(".request :is(h3, blockquote, .terms li)")) == [
      "Bo is asking you about Biscuit",
      "It's my only free hour",
      "Biscuit goes into Orchard for company, 10am–11am.",
      "Juniper has a ride, 10am–11am.",
      "Orchard, afterward",
    ]
    helper.click("Yes, go ahead")
    expect helper.is_visible("Nothing is waiting for you.")

    expect becomes_true(5s, () => lanes_in(asker, "Rides") == ["Juniper Ride 10am–11am"])
    expect asker.texts(css(".count")) == ["1"]
    asker.visit("/inbox")
    expect asker.has_text(css(".news-text"), "Cy said yes.")
    asker.click("Dismiss all")
    expect asker.count(css(".count")) == 0
  })
}

test "a request that's no longer safe says why, and can only be turned down" {
  play(() => {
    Stable { bo, cy, .. } = stable_with_pair()
    _ = ask(bo, ride_covered_by(biscuit))
    book(cy, ride(biscuit, 1030, 1200))
    tab = cy.open_tab("/inbox")
    expect verdict(tab) == "Willow would be alone in Orchard, 10:30am–11am."
    expect tab.is_disabled("Yes, go ahead")
    tab.click("Not this time")
    expect bo.open_tab("/inbox").has_text(css(".news-text"), "Cy can't spare Biscuit")
  })
}

test "a yes that comes just after the request was withdrawn books nothing" {
  play(() => {
    Stable { bo, cy, .. } = stable_with_pair()
    _ = ask(bo, ride_covered_by(biscuit))
    (asker, helper) = (bo.open_tab("/inbox"), cy.open_tab("/inbox"))
    helper.set_network(:late_request(2s))
    helper.click("Yes, go ahead")
    asker.click("Withdraw")
    wait(10s)
    expect helper.is_visible("That request has been answered or withdrawn.")
    expect diary(bo, biscuit) == []
  })
}

test "a companion's time is canceled once the lonely horse's owner agrees to keep her in" {
  play(() => {
    Stable { ann, bo, .. } = stable_with_pair()
    asker = open_tomorrow(bo)
    asker.click("Change Juniper, Orchard, 9am–3pm")
    asker.click("Cancel this booking")
    expect verdict(asker) == "Willow would be alone in Orchard, 9am–3pm."
    asker.click("Willow waits in the barn")
    asker.click("Ask Ann")

    ann.open_tab("/inbox").click("Yes, go ahead")
    expect diary(bo, juniper) == [] and diary(bo, willow) == []
  })
}

test "a request is flagged on its own day, isn't counted for a manager, and lapses with the day" {
  play(() => {
    Stable { manager, bo, cy, .. } = stable_with_pair()
    _ = ask(bo, ride_covered_by(biscuit))
    (helper, office) = (cy.open_tab("/"), manager.open_tab("/inbox"))
    expect helper.count(css(".pending")) == 0 and helper.texts(css(".count")) == ["1"]
    expect office.is_visible("Bo is asking Cy about Biscuit") and office.count(css(".count")) == 0

    for tab in [helper, office] { tab.close() }
    wait(40h)
    expect cy.open_tab("/inbox").is_visible("Nothing is waiting for you.")
  })
}
