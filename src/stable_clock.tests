import time
import ../share/clock { clock_text }

fn in_new_york(utc: Str) -> Text {
  shown = read("America/New_York", time.parse(utc) else panic("that isn't a time"))
  "{shown.date} {clock_text(shown.minute)}"
}

test "the stable's date isn't UTC's" {
  expect in_new_york("2027-03-02T03:30:00Z") == "2027-03-01 10:30pm"
}

test "the clock doesn't run backward when summer time ends" {
  expect in_new_york("2027-11-07T05:30:00Z") == "2027-11-07 1:30am"
  expect in_new_york("2027-11-07T06:00:00Z") == "2027-11-07 1:59am"
  expect in_new_york("2027-11-07T06:30:00Z") == "2027-11-07 1:59am"
  expect in_new_york("2027-11-07T07:00:00Z") == "2027-11-07 2am"
}

// The proofs take the stable's time as given, and a minute that came round again could be unsafe.
test "in no zone does the clock run backward at any of its next four changes" {
  set_time_limit(2m)
  for name in tzdata.names() {
    zone = tzdata.load(name) else panic("it's listed")
    var change = time.parse("2027-01-01T00:00:00Z") else panic("that's a time")
    for _ in 0..4 {
      change = zone.next_change(change) else break
      var last = read(name, change - 3h)
      for half_hours in -5..=5 {
        for offset in [-1ms, 0ms, 1ms] {
          shown = read(name, change + 30m * half_hours + offset)
          expect (last.date, last.minute) <= (shown.date, shown.minute)
          last = shown
        }
      }
    }
  }
}
