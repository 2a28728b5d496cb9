// Times of day, as the clock on the stable's wall shows them.
import time

pub const minutes_in_day = 1440

// Minutes since midnight. The last one is the midnight that ends the day.
pub type Minute = Int where 0 <= it <= minutes_in_day

// A span includes its first minute and not its last, so one can begin just as another ends.
pub data Span { from: Minute, to: Minute } where from < to

pub fn Span.between(from: Int, to: Int) -> Span? {
  if 0 <= from < to <= minutes_in_day { Span { from, to } } else { none }
}

pub fn Span.covers(self, minute: Int) -> Bool { @from <= minute < @to }
pub fn Span.overlaps(self, other: Span) -> Bool { @from < other.to and other.from < @to }
pub fn Span.contains(self, part: Span) -> Bool { @from <= part.from and part.to <= @to }
pub fn Span.length(self) -> Int { @to - @from }

pub fn Span.within(self, other: Span) -> Span? {
  Span.between(max(@from, other.from), min(@to, other.to))
}

// Returns what's left on each side once `hole` has been cut out.
pub fn Span.without(self, hole: Span) -> List<Span> {
  claim every minute: Int {
    result.any(side => side.covers(minute)) == (@covers(minute) and not hole.covers(minute))
  }

  sides = [Span.between(@from, min(@to, hole.from)), Span.between(max(@from, hole.to), @to)]
  sides.filter_map(side => side)
}

// The same minutes as `spans`, in order and in as few pieces as possible.
pub fn joined(spans: [Span]) -> List<Span> {
  claim every minute: Int {
    result.any(it => it.covers(minute)) == spans.any(it => it.covers(minute))
  }

  var pieces = List<Span>()
  sorted = spans.sorted_by(it => it.from)
  for done, span in sorted {
    invariant every minute: Int {
      pieces.any(it => it.covers(minute)) == sorted[..done].any(it => it.covers(minute))
    }

    invariant every piece in pieces {
      every later in sorted[done..] { piece.from <= later.from }
    }

    if edit pieces.last() is some(last) and span.from <= last.to {
      last.to = max(last.to, span.to)
    } else {
      pieces.push(span)
    }
  }

  pieces
}

// Joins the spans that have the same key. The keys are in the order that they first come.
pub fn joined_by_key<K: Key + Copy>(keyed: [(K, Span)]) -> List<(K, List<Span>)> {
  claim every one in keyed {
    every minute: Int {
      if one.1.covers(minute) {
        any group in result { group.0 == one.0 and group.1.any(it => it.covers(minute)) }
      }
    }
  }

  var groups = Map<K, List<Span>>()
  for done, one in keyed {
    invariant every earlier in keyed[..done] {
      groups.get(earlier.0) is some(spans) and spans.has(earlier.1)
    }

    groups.get_or_insert(one.0, []).push(one.1)
  }

  groups.map((key, spans) => (key, joined(spans)))
}

pub fn Span.text(self) -> Text { "{clock_text(@from)}–{clock_text(@to)}" }

pub fn clock_text(minute: Minute) -> Text {
  hour = minute / 60
  minutes = if minute % 60 == 0 { "" } else { ":{(minute % 60).zero_pad(2)}" }
  "{(hour + 11) % 12 + 1}{minutes}{if 12 <= hour < 24 { "pm" } else { "am" }}"
}

pub fn minute_of(clock: time.TimeOfDay) -> Minute { clock.hour * 60 + clock.minute }

// An end at 12am is the midnight that ends the day.
pub fn end_minute_of(clock: time.TimeOfDay) -> Minute {
  minute = minute_of(clock)
  if minute == 0 { minutes_in_day } else { minute }
}

// The date and the time at the stable.
pub data StableTime { date: time.Date, minute: Minute }

pub fn StableTime.minutes_until(self, other: StableTime) -> Int {
  time.days_between(@date, other.date) * minutes_in_day + other.minute - @minute
}

// The midnight that ends a day is the same time as the one that begins the next.
pub fn StableTime.is_before(self, other: StableTime) -> Bool { @minutes_until(other) > 0 }

// The first minute of `date` that hasn't passed.
pub fn StableTime.start_on(self, date: time.Date) -> Minute {
  // The proofs of safety begin at this minute, so no minute to come may be before it.
  claim if date > @date { result == 0 } else if date == @date { result == @minute }

  // The proof that the past is kept ends at it, so no minute that has passed may be after it.
  claim if date < @date { result == minutes_in_day }

  if date < @date { minutes_in_day } else if date == @date { @minute } else { 0 }
}

expect [0, 5, 540, 719, 720, 810, 1440].map(minute => clock_text(minute))
  == ["12am", "12:05am", "9am", "11:59am", "12pm", "1:30pm", "12am"]

test "cutting a hole leaves exactly the minutes outside it" (span: Span, hole: Span) {
  left = span.without(hole)
  for minute in 0..minutes_in_day {
    expect left.any(side => side.covers(minute))
      == (span.covers(minute) and not hole.covers(minute))
  }
}

test "joining spans keeps their minutes, and leaves gaps between the pieces" (spans: List<Span>) {
  pieces = joined(spans)
  for i in 1..pieces.size { expect pieces[i - 1].to < pieces[i].from }
  for minute in 0..minutes_in_day {
    expect pieces.any(it => it.covers(minute)) == spans.any(it => it.covers(minute))
  }
}
