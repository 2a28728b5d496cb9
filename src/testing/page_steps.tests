// Opens the calendar, fills in its forms, and reads them back.
import test_tabs { BrowserTab, css }
import server/scenarios { TestClient }
import ../../share/examples { duke, orchard, turnout, willow }
import ./booking_steps { book }
import ./stables { Stable }

pub fn open_tomorrow(person: TestClient) -> BrowserTab { person.open_tab("/?day=2027-03-02") }

pub fn enter_times(tab: BrowserTab, from: Str, to: Str) {
  tab.type("From", from)
  tab.type("Until", to)
}

pub fn verdict(tab: BrowserTab) -> Text { tab.texts(css(".verdict")).join(" ") }

// The text of each row in a paddock's card, or in the card of rides.
pub fn lanes_in(tab: BrowserTab, card: Str) -> List<Text> {
  tab.texts(css("section[aria-label='{card}'] .lane"))
}

pub fn style_of(tab: BrowserTab, selector: Str) -> Text {
  (tab.attribute(css(selector), "style") else "").replace(" ", "")
}

pub fn sign_in_by_form(tab: BrowserTab, name: Str, password: Str) {
  tab.type("Email", "{name}@example.com")
  tab.type("Password", password)
  tab.click("Sign in")
}

// Di is booking tomorrow's ride for Duke, who is Willow's only company. Her Maple could stand in.
pub fn di_books_dukes_ride(stable: Stable) -> BrowserTab {
  book(stable.di, turnout(duke, orchard, 900, 1500))
  book(stable.ann, turnout(willow, orchard, 900, 1500))
  tab = open_tomorrow(stable.di)
  tab.click("Book a ride for Duke")
  tab
}
