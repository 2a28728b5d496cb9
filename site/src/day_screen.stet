// The first screen, which draws each paddock's day.
import icons { Icon }
import locale
import time
import ../../share/yard { Paddock, PaddockId }
import ../../src/bookings { DaySheet }
import ./day_picker { DayPicker }
import ./lanes { Lane }
import ./layout { Shell }
import ./timeline { HorseLane, Timeline }

view DayScreen(day: time.Date? = none) at "/" in Shell {
  live sheet = await Server.bookings.on(day)

  title = locale.date(@sheet.date, :full)

  <title>{title}</title>
  <header>
    <hgroup>
      <h1>"{locale.date(@sheet.date, :weekday)}, {locale.date(@sheet.date, :month_and_day)}"</h1>
      <p>{summary(@sheet)}</p>
    </hgroup>
  </header>
  <DayPicker shown={@sheet.date} today={@sheet.now.date}/>
  <div class="board">
    for id, paddock in @sheet.yard.paddocks key id {
      <PaddockCard sheet={@sheet} id={id} paddock={paddock}/>
    }
    <RidesCard sheet={@sheet}/>
    <Legend/>
  </div>
}

fn summary(sheet: DaySheet) -> Text {
  turned_out = Set.of(sheet.bookings.filter(it => not it.is_ride()).map(it => it.horse)).size
  rides = sheet.bookings.count(it => it.is_ride())
  "{turned_out.with_noun("horse", "horses")} turned out · {rides.with_noun("ride", "rides")}"
}

view PaddockCard(sheet: DaySheet, id: PaddockId, paddock: Paddock) {
  live rows = lanes.paddock_lanes(sheet.yard, sheet.bookings, id)

  if paddock.is_closed and @rows.is_empty() { return }
  <section class="card paddock" aria-label={paddock.name}>
    <header>
      <h2>{paddock.name}</h2>
      <p class="muted">
        if paddock.is_closed { "Closed" } else { "Holds {paddock.capacity}" }
        if not paddock.note.is_blank() { " · {paddock.note}" }
      </p>
    </header>
    if @rows.is_empty() {
      <p class="muted vacant">"Empty all day."</p>
    } else {
      <Lanes sheet={sheet} rows={@rows}/>
    }
  </section>
}

view RidesCard(sheet: DaySheet) {
  live rows = lanes.ride_lanes(sheet.yard, sheet.bookings)

  if @rows.is_empty() { return }
  <section class="card paddock rides" aria-label="Rides">
    <header><h2>"Rides"</h2></header>
    <Lanes sheet={sheet} rows={@rows}/>
  </section>
}

view Lanes(sheet: DaySheet, rows: List<Lane>) {
  (hours, passed) = (lanes.drawn_hours(sheet.bookings), sheet.now.start_on(sheet.date))

  <Timeline hours={hours} passed={passed}>
    for lane in rows {
      <HorseLane yard={sheet.yard} lane={lane} hours={hours} passed={passed} changeable={[]}/>
    }
  </Timeline>
}

view Legend() {
  <ul class="legend muted" aria-label="Key">
    <li><span class="needs-company"><Icon name={icons.heart}/></span>"Needs company"</li>
    <li><span class="sample ride"></span>"Out on a ride"</li>
  </ul>
}
