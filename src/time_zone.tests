import test_tabs { css }
import server/scenarios { wait }
import ../share/examples { biscuit, juniper, meadow, ride, turnout }
import ./account { signed_in }
import ./main { play }
import ./people { invited }
import ./stable { Stable, adding, book, diary, edit_horse, open_stable, today, try_plan }

with scenarios

test "a new stable's manager is shown what to set up, and an owner why they can't book"
    with test_tabs {
  play(() => {
    tab = signed_in("manager").open_tab("/")
    expect tab.count(css(".first-steps li")) == 3 and tab.count(css(".is-done")) == 0
    tab.type("Time zone", "Mars")
    tab.click("Set the clock")
    expect tab.is_visible("Pick a zone from the list, such as America/Chicago.")
    tab.type("Time zone", "pago pago")
    tab.click(test_tabs.role(:option, "Pacific/Pago_Pago"))
    tab.click("Set the clock")
    expect tab.count(css(".is-done")) == 1 and tab.is_visible("Sunday, Feb 28")

    ann = invited("ann").0
    expect ann.open_tab("/")
      .is_visible("Once the manager has listed your horse, you can book for it here.")
    expect ann.send(Server.time_zone.choose("Europe/Berlin")) fails e and e.kind is :forbidden
  })
}

test "what has passed goes by the stable's clock" {
  play(() => {
    Stable { manager, bo, .. } = open_stable()
    trot = adding(ride(juniper, 930, 1000), date: today)
    manager.send(Server.time_zone.choose("Europe/Berlin"))
    expect try_plan(bo, trot) == "That time has already passed."
    manager.send(Server.time_zone.choose("America/New_York"))
    expect try_plan(bo, trot) == "saved"
  })
}

test "putting the clock back can't bring round a time when a horse is alone" {
  play(() => {
    Stable { manager, cy, .. } = open_stable()
    book(cy, turnout(biscuit, meadow, 900, 1100), date: today)
    wait(2h)
    edit_horse(manager, biscuit, (edit horse) => { horse.needs_company = true })
    manager.send(Server.time_zone.choose("Atlantic/Azores"))
    expect diary(cy, biscuit, date: today) == ["Meadow 9am–10am"]
  })
}
