// The closures and rests on one day's calendar.
import icons { Icon }
import ../../share/clock { Span }
import ../../share/period { Subject }
import ../../share/wording
import ../../src/bookings { DaySheet }
import ./horse_mark { HorseMark }

// The part of a period that's on the day.
pub data DayPeriod { key id: Text, subject: Subject, span: Span, reason: Text }

pub fn on_day(sheet: DaySheet) -> List<DayPeriod> {
  var parts = List<DayPeriod>()
  for id, period in sheet.yard.periods {
    span = period.span_on(sheet.date) else continue
    parts.push(DayPeriod { id, subject: period.subject, span, reason: period.reason })
  }

  parts.sorted_by(it => it.span.from)
}

pub view Closures(closures: List<DayPeriod>) {
  for closure in closures {
    <p class="period">
      <Icon name={icons.ban}/>
      <span>
        <strong>"Closed {wording.hours_text(closure.span)}"</strong><Reason text={closure.reason}/>
      </span>
    </p>
  }
}

pub view RestsCard(sheet: DaySheet) {
  rests = on_day(sheet).filter(it => it.subject is :horse(_))

  if rests.is_empty() { return }
  <section class="card paddock" aria-label="On stall rest">
    <header><h2>"On stall rest"</h2></header>
    for rest in rests {
      if rest.subject is :horse(id) and sheet.yard.horses.get(id) is some(horse) {
        <p class="period">
          <a class="horse-link" href="/horses/{Int(id)}"><HorseMark horse={horse}/></a>
          <span>{wording.hours_text(rest.span)}<Reason text={rest.reason}/></span>
        </p>
      }
    }
  </section>
}

pub view Reason(text: Str) {
  if not text.is_blank() { " · {text}" }
}
