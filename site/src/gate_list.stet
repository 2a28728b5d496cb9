// The day as a list of moves, for whoever leads the horses in and out.
import ../../share/booking { Activity, Booking, gate_times }
import ../../share/clock { Minute, clock_text, minutes_in_day }
import ../../share/yard { HorseId, Yard }
import ../../src/bookings { DaySheet }

data Round { key minute: Minute, moves: List<Text> }

// An end that's none is the barn.
data Move { horse: HorseId, from: Activity?, to: Activity? }

pub view GateList(sheet: DaySheet) {
  live listed = rounds(sheet)

  if @listed.is_empty() { return }
  <section class="card gates" aria-label="At the gates">
    <h2>"At the gates"</h2>
    <ol class="gate-list">
      for round in @listed {
        <li class.muted={round.minute < sheet.now.start_on(sheet.date)}>
          <strong>{clock_text(round.minute)}</strong>
          <div>
            for move in round.moves { <p>{move}</p> }
          </div>
        </li>
      }
    </ol>
  </section>
}

fn rounds(sheet: DaySheet) -> List<Round> {
  var found = List<Round>()
  for time in gate_times(sheet.bookings) {
    minute = Minute.of(time) else panic("a booking's times are within its day")
    moves = sheet.yard.horses.keys().filter_map(horse => move_at(sheet, horse, minute))
    if not moves.is_empty() {
      found.push(Round { minute, moves: lines(sheet.yard, moves) })
    }
  }

  found.sorted_by(round => round.minute)
}

fn move_at(sheet: DaySheet, horse: HorseId, minute: Int) -> Move? {
  (from, to) = (activity_at(sheet, horse, minute - 1), activity_at(sheet, horse, minute))
  if from == to { none } else { Move { horse, from, to } }
}

// A horse that has to wait for an enemy to come out is listed after the rest.
fn lines(yard: Yard, moves: [Move]) -> List<Text> {
  var first = List<Text>(), last = List<Text>()
  for move in moves.sorted_by(it => it.text(yard)) {
    awaited = moves.filter(other => move.waits_for(other, yard))
    if awaited.is_empty() {
      first.push(move.text(yard))
    } else {
      names = awaited.map(it => yard.horse_name(it.horse)).sorted()
      last.push("{move.text(yard)}, {once_out(names)}")
    }
  }

  first + last
}

fn once_out(take names: List<Text>) -> Text {
  final = names.pop() else panic("there's an enemy to wait for")
  if names.is_empty() {
    "once {final} is out"
  } else {
    "once {names.join(", ")} and {final} are out"
  }
}

fn Move.waits_for(self, other: Move, yard: Yard) -> Bool {
  @to is some(:turnout(_)) and other.from == @to and yard.are_enemies(@horse, other.horse)
}

fn Move.text(self, yard: Yard) -> Text {
  name = yard.horse_name(@horse)
  match @to {
    some(:turnout(paddock)) => "{name} to {yard.paddock_name(paddock)}"
    some(:ride) => "{name} out on a ride"
    none => "{name} to the barn"
  }
}

// This is none while the horse is in the barn.
fn activity_at(sheet: DaySheet, horse: HorseId, minute: Int) -> Activity? {
  current = booked_at(sheet, horse, minute)
  if current.any(booking => booking.is_ride()) { :ride } else { current.first()?.activity }
}

// `minute` may be one past either end of the day.
fn booked_at(sheet: DaySheet, horse: HorseId, minute: Int) -> List<Booking> {
  if minute < 0 { return sheet.last_night.filter(it => it.horse == horse) }
  if minute >= minutes_in_day { return sheet.next_morning.filter(it => it.horse == horse) }
  sheet.bookings.filter(it => it.horse == horse and it.span.covers(minute))
}
