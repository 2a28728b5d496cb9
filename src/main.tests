// Scenes run the real main on a simulated network, disk and clock.
import test_tabs
import server/scenarios
import ./testing/account_steps { signed_in }  // so that stet eval has it
import ./testing/busy_stable { busy_stable }

// Starts the server, with a first manager and a mail relay, and runs a scene.
pub fn play(scene: fn()) {
  settings: [Str] = [
    "ADMIN_EMAIL=manager@example.com",
    "ADMIN_PASSWORD=a-password",
    "SMTP={scenarios.mail_relay_address("smtp")}",
    "MAIL_FROM=app@example.com",
    "SITE_URL=https://app.example",
  ]

  scenarios.run(main, settings: settings, scene)
}

test "the calendar fits a phone on a busy day" with scenarios, test_tabs {
  play(() => {
    tab = busy_stable().bo.open_tab("/")
    tab.resize(360, 740)
    expect tab.is_visible("7 horses turned out · 3 rides")
    expect not tab.overflows_horizontally(test_tabs.css("html"))
  })
}
