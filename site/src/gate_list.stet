// The day as a list of moves, for whoever leads the horses in and out.
import ../../share/booking { Activity, Booking, gate_times }
import ../../share/clock { Minute, clock_text, minutes_in_day }
import ../../share/yard { HorseId }
import ../../src/bookings { DaySheet }

data Round { key minute: Minute, moves: List<Text> }

pub view GateList(sheet: DaySheet) {
  live listed = rounds(sheet)

  if @listed.is_empty() { return }
  <section class="card gates" aria-label="At the gates">
    <h2>"At the gates"</h2>
    <ol class="gate-list">
      for round in @listed {
        <li class.muted={round.minute < sheet.now.start_on(sheet.date)}>
          <strong>{clock_text(round.minute)}</strong>
          <div>
            for move in round.moves { <p>{move}</p> }
          </div>
        </li>
      }
    </ol>
  </section>
}

fn rounds(sheet: DaySheet) -> List<Round> {
  var found = List<Round>()
  for time in gate_times(sheet.bookings) {
    minute = Minute.of(time) else panic("a booking's times are within its day")
    moves = sheet.yard.horses.keys().filter_map(horse => move_at(sheet, horse, minute)).sorted()
    if not moves.is_empty() { found.push(Round { minute, moves }) }
  }

  found.sorted_by(round => round.minute)
}

fn move_at(sheet: DaySheet, horse: HorseId, minute: Int) -> Text? {
  next = activity_at(sheet, horse, minute)
  if next == activity_at(sheet, horse, minute - 1) { return none }
  name = sheet.yard.horse_name(horse)
  match next {
    some(:turnout(paddock)) => "{name} to {sheet.yard.paddock_name(paddock)}"
    some(:ride) => "{name} out on a ride"
    none => "{name} to the barn"
  }
}

// This is none while the horse is in the barn.
fn activity_at(sheet: DaySheet, horse: HorseId, minute: Int) -> Activity? {
  current = booked_at(sheet, horse, minute)
  if current.any(booking => booking.is_ride()) { :ride } else { current.first()?.activity }
}

// `minute` may be one past either end of the day.
fn booked_at(sheet: DaySheet, horse: HorseId, minute: Int) -> List<Booking> {
  if minute < 0 { return sheet.last_night.filter(it => it.horse == horse) }
  if minute >= minutes_in_day { return sheet.next_morning.filter(it => it.horse == horse) }
  sheet.bookings.filter(it => it.horse == horse and it.span.covers(minute))
}
