// Follows the example in README.md, step by step. Change them together.
import test_tabs { open_tab, role }
import server/scenarios
import ./main { play }
import ./testing/page_steps { lanes_in, sign_in_by_form, verdict }

test "a new stable's first ride would leave a horse alone, until a substitute stands in"
    with scenarios, test_tabs {
  set_time_limit(2m)
  play(() => {
    tab = open_tab("/")
    sign_in_by_form(tab, "manager", "a-password")
    tab.type("Time zone", "Sydney")
    tab.click(role(:option, "Australia/Sydney"))
    tab.click("Set the clock")

    tab.click("Paddocks")
    tab.click("Add a paddock")
    tab.type("Name", "Orchard")
    tab.click("Add")

    tab.click("Horses")
    for name in ["Biscuit", "Juniper", "Willow"] {
      tab.click("Add a horse")
      tab.type("Name", name)
      tab.type("Owner", "Manager")
      if name == "Willow" { tab.click("Panics when alone, and needs company") }
      tab.click("Add")
    }

    tab.click("Calendar")
    tab.click("A week later")
    for name in ["Juniper", "Willow"] {
      tab.click("Book time in Orchard")
      tab.type("Horse", name)
      tab.click("Book it")
    }

    tab.click("Book a ride")
    tab.type("Horse", "Juniper")
    expect verdict(tab) == "Willow would be alone in Orchard, 10am–11am."
      and tab.is_disabled("Book it")

    tab.click("Biscuit comes for company")
    expect verdict(tab) == "Nobody is left alone, and no enemies meet."
    tab.click("Book it")
    expect lanes_in(tab, "Orchard") == [
      "Juniper 9am–10am Ride 10am–11am 11am–3pm Willow's only company 9am–10am Willow's only company 11am–3pm",
      "Willow 9am–3pm",
      "Biscuit 10am–11am For company Willow's only company 10am–11am",
    ]
  })
}
