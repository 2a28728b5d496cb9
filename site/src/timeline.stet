// Draws lanes of bars against the hours of a day.
import ../../share/booking { Booking }
import ../../share/clock { Minute, Span, clock_text }
import ../../share/wording
import ../../share/yard { HorseId, Yard }
import ./horse_mark { HorseMark }
import ./lanes { Bar, Lane }

// `passed` is how much of the day is over, which is shaded.
pub view Timeline(hours: Span, passed: Minute, children: view()) {
  <div class="timeline" style.--hours="{hours.length() / 60}">
    <div class="axis" aria-hidden="true">
      for minute in hours.from..hours.to by 60 { <span>{clock_text(minute)}</span> }
    </div>
    children()
    if Span.between(hours.from, min(passed, hours.to)) is some(over) {
      <div class="backdrop">
        <Placed class="passed" class.is-now={passed < hours.to} span={over} hours={hours}/>
      </div>
    }
  </div>
}

// The bars of the horses in `changeable` can be pressed, until they're over. Until then, their
// paddock time that rides cover has a bar too, below those.
pub view HorseLane(
  yard: Yard,
  lane: Lane,
  hours: Span,
  passed: Minute,
  changeable: List<HorseId>,
  on.open: Booking,
) {
  horse = yard.horses.get(lane.horse) else return
  covered = lane.covered.filter(it => changeable.has(lane.horse) and it.span.to > passed)

  <div class="lane coat-{horse.coat.name}" class.is-relied-on={not lane.reliances.is_empty()}>
    <HorseMark horse={horse}/>
    <div class="track">
      for bar in lane.bars key bar.span.from {
        may_open = changeable.has(lane.horse) and bar.booking.span.to > passed
        <BookingBar
          yard={yard}
          bar={bar}
          hours={hours}
          may_open={may_open}
          on.open={on.open(bar.booking)}
        />
      }
      for booking in covered key booking.span.from {
        <BookingBar
          yard={yard}
          bar={Bar { span: booking.span, booking }}
          hours={hours}
          may_open={true}
          is_covered={true}
          on.open={on.open(booking)}
        />
      }
      for reliance in lane.reliances key reliance.span.from {
        role = "{yard.horse_name(reliance.horse)}'s only company"
        <Placed
          class="reliance"
          tabindex="0"
          span={reliance.span}
          hours={hours}
          data-tip="{horse.name} is {role}, {reliance.span.text()}"
        >
          {role}
          <span class="sr-only">" {reliance.span.text()}"</span>
        </Placed>
      }
    </div>
  </div>
}

pub view BookingBar(
  yard: Yard,
  bar: Bar,
  hours: Span,
  may_open: Bool = false,
  names_paddock: Bool = false,
  is_covered: Bool = false,
  on.open,
) {
  booking = bar.booking
  label = "{yard.horse_name(booking.horse)}, {wording.place_text(yard, booking)}, {bar.span.text()}"
  heading = if booking.is_ride() or names_paddock {
    some(wording.place_text(yard, booking))
  } else {
    none
  }

  summary = if is_covered { "{label}, all spent on a ride" } else { label }
  tip = if booking.note.is_blank() { summary } else { "{summary}. {booking.note}" }

  <Placed
    class="bar"
    class.ride={booking.is_ride()}
    class.covered={is_covered}
    span={bar.span}
    hours={hours}
  >
    if may_open {
      <button type="button" class="plain" aria-label={label} data-tip={tip} on.click={on.open()}>
        <BarText bar={bar} heading={heading}/>
      </button>
    } else {
      <div role="img" tabindex="0" aria-label={label} data-tip={tip}>
        <BarText bar={bar} heading={heading}/>
      </div>
    }
  </Placed>
}

// The styles hide each piece that doesn't fit.
view BarText(bar: Bar, heading: Text?) {
  if heading is some(place) { <span>{place}</span> }
  <span>{bar.span.text()}</span>
  if not bar.booking.note.is_blank() { <span class="bar-note">{bar.booking.note}</span> }
}

// Something that stretches over `span`, inside an element that's as wide as `hours`.
pub view Placed(span: Span, hours: Span, children: view(), ...div) {
  <div
    style.left="{percent(span.from - hours.from, hours)}%"
    style.width="{percent(span.length(), hours)}%"
    ...
  >
    children()
  </div>
}

fn percent(minutes: Int, hours: Span) -> F64 {
  (F64(minutes) * 10_000.0 / F64(hours.length())).round() / 100.0
}
