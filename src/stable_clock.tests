import time
import ../share/clock { clock_text }

fn in_new_york(utc: Str) -> Text {
  shown = read("America/New_York", time.parse(utc) else panic("that isn't a time"))
  "{shown.date} {clock_text(shown.minute)}"
}

test "the stable's date isn't UTC's" {
  expect in_new_york("2027-03-02T03:30:00Z") == "2027-03-01 10:30pm"
}

test "the clock doesn't run backward when summer time ends" {
  expect in_new_york("2027-11-07T05:30:00Z") == "2027-11-07 1:30am"
  expect in_new_york("2027-11-07T06:00:00Z") == "2027-11-07 1:59am"
  expect in_new_york("2027-11-07T06:30:00Z") == "2027-11-07 1:59am"
  expect in_new_york("2027-11-07T07:00:00Z") == "2027-11-07 2am"
}
