// Draws lanes of bars against the hours of a day.
import icons { Icon }
import ../../share/booking { Booking }
import ../../share/clock { Minute, Span, clock_text }
import ../../share/wording
import ../../share/yard { HorseId, Yard }
import ./horse_mark { HorseMark }
import ./lanes { Bar, Lane, Reliance }

// `passed` is how much of the day is over, which is shaded.
pub view Timeline(hours: Span, passed: Minute, children: view()) {
  <div class="timeline" style.--hours="{hours.length() / 60}">
    <div class="axis" aria-hidden="true">
      for minute in hours.from..hours.to by 60 { <span>{clock_text(minute)}</span> }
    </div>
    children()
    if Span.between(hours.from, min(passed, hours.to)) is some(over) {
      <div class="backdrop">
        <Placed class="passed" class.is-now={passed < hours.to} span={over} hours={hours}/>
      </div>
    }
  </div>
}

// The bars of the horses in `changeable` can be pressed, until they're over. Until then, their
// paddock time that rides cover has a bar too, below those.
pub view HorseLane(
  yard: Yard,
  lane: Lane,
  hours: Span,
  passed: Minute,
  changeable: List<HorseId>,
  on.open: Booking,
) {
  horse = yard.horses.get(lane.horse) else return
  covered = lane.covered.filter(it => changeable.has(lane.horse) and it.span.to > passed)

  <div class="lane coat-{horse.coat.name}">
    <HorseMark horse={horse}/>
    <div class="track">
      for bar in lane.bars key bar.span.from {
        may_open = changeable.has(lane.horse) and bar.booking.span.to > passed
        <BookingBar
          yard={yard}
          bar={bar}
          hours={hours}
          may_open={may_open}
          on.open={on.open(bar.booking)}
        />
      }
      for booking in covered key booking.span.from {
        <BookingBar
          yard={yard}
          bar={Bar { span: booking.span, booking }}
          hours={hours}
          may_open={true}
          is_covered={true}
          on.open={on.open(booking)}
        />
      }
    </div>
    for reliance in lane.reliances key reliance.span.from {
      <RelianceRow yard={yard} reliance={reliance} hours={hours}/>
    }
  </div>
  <Captions yard={yard} bars={lane.bars} covered={covered} hours={hours}/>
}

// A line marks the time. The words begin there too, or as much earlier as they need to.
view RelianceRow(yard: Yard, reliance: Reliance, hours: Span) {
  span = reliance.span

  <div class="reliance">
    <Placed class="reliance-mark" span={span} hours={hours}/>
    <span style.flex-basis="{percent(span.from - hours.from, hours)}%"></span>
    <p style.min-width="{percent(span.length(), hours)}%">
      "{yard.horse_name(reliance.horse)}'s only company {span.text()}"
    </p>
  </div>
}

// Repeats below a lane the times of each bar that's too short to hold them. A screen reader has
// them from the bars.
pub view Captions(
  yard: Yard,
  bars: List<Bar>,
  covered: List<Booking> = [],
  hours: Span,
  names_paddock: Bool = false,
) {
  // A ride that's drawn in several pieces is written once, if the shortest can't hold it.
  captioned = bars.filter(bar => {
    not bar.booking.is_ride()
      or bars.filter(it => it.booking == bar.booking).min_by(it => it.span.length()) == bar
  })

  labels = captioned.map(bar => {
    heading = heading_of(yard, bar.booking, names_paddock)
    if heading is some(place) { "{place} {bar.times()}" } else { bar.times() }
  })

  // They begin below the first bar, if that leaves room for them all.
  indent = percent((bars.first()?.span.from else hours.from) - hours.from, hours)
  row_letters = labels.sum(it => it.char_count() + 3) + covered.size * 32

  <div
    class="captions"
    aria-hidden="true"
    style.--indent="{indent}"
    style.--row-letters="{row_letters}"
  >
    for i, bar in captioned key bar.span.from {
      <Caption letters={labels[i].char_count() + 1} span={bar.span} hours={hours}>
        {labels[i]}
      </Caption>
    }
    for booking in covered key booking.span.from {
      when = booking.span.text()
      <Caption letters={when.char_count() + 4} span={booking.span} hours={hours}>
        <span class="sample covered"></span>
        "Paddock time {when}"
      </Caption>
    }
  </div>
}

// The styles hide this if `span` is drawn wide enough for that many letters.
view Caption(letters: Int, span: Span, hours: Span, children: view()) {
  <span class="caption" style.--letters="{letters}" style.--share="{percent(span.length(), hours)}">
    children()
  </span>
}

fn heading_of(yard: Yard, booking: Booking, names_paddock: Bool) -> Text? {
  if booking.is_ride() or names_paddock { wording.place_text(yard, booking) } else { none }
}

pub view BookingBar(
  yard: Yard,
  bar: Bar,
  hours: Span,
  may_open: Bool = false,
  names_paddock: Bool = false,
  is_covered: Bool = false,
  on.open,
) {
  booking = bar.booking
  label = "{yard.horse_name(booking.horse)}, {wording.place_text(yard, booking)}, {bar.times()}"
  heading = heading_of(yard, booking, names_paddock)
  summary = if is_covered { "{label}, all spent on a ride" } else { label }
  tip = if booking.note.is_blank() { summary } else { "{summary}. {booking.note}" }

  <Placed
    class="bar"
    class.ride={booking.is_ride()}
    class.covered={is_covered}
    span={bar.span}
    hours={hours}
  >
    if may_open {
      <button type="button" class="plain" aria-label={label} data-tip={tip} on.click={on.open()}>
        <BarText bar={bar} heading={heading} is_covered={is_covered}/>
      </button>
    } else {
      <div role="img" tabindex="0" aria-label={label} data-tip={tip}>
        <BarText bar={bar} heading={heading} is_covered={is_covered}/>
      </div>
    }
  </Placed>
}

// The styles hide each piece that doesn't fit.
view BarText(bar: Bar, heading: Text?, is_covered: Bool) {
  if is_covered { <span><Icon name={icons.trees}/></span> }
  if heading is some(place) { <span>{place}</span> }
  <span>{bar.times()}</span>
  if not bar.booking.note.is_blank() { <span class="bar-note">{bar.booking.note}</span> }
}

// Something that stretches over `span`, inside an element that's as wide as `hours`.
pub view Placed(span: Span, hours: Span, children: view(), ...div) {
  <div
    style.left="{percent(span.from - hours.from, hours)}%"
    style.width="{percent(span.length(), hours)}%"
    ...
  >
    children()
  </div>
}

fn percent(minutes: Int, hours: Span) -> F64 {
  (F64(minutes) * 10_000.0 / F64(hours.length())).round() / 100.0
}
