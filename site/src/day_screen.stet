// The first screen, which draws each paddock's day.
import icons { Icon }
import locale
import time
import ../../share/yard { HorseId, Paddock, PaddockId }
import ../../src/account
import ../../src/bookings { DaySheet }
import ../../src/requests
import ../../src/time_zone
import ./booking_dialog { BookingDialog, Opening }
import ./booking_entry { Entry }
import ./day_periods { Closures, DayPeriod, RestsCard }
import ./day_picker { DayPicker }
import ./first_steps { FirstSteps }
import ./gate_list { GateList }
import ./lanes { Lane }
import ./layout { Shell }
import ./my_horse { MyHorse }
import ./request_card
import ./timeline { HorseLane, Placed, Timeline }

view DayScreen(day: time.Date? = none) at "/" in Shell {
  live sheet = await Server.bookings.on(day)
  live open_requests = await Server.requests.list()
  live me = await Server.account.me()
  live zone = await Server.time_zone.current()
  var opened: Opening? = none

  <title>{locale.date(@sheet.date, :full)}</title>
  <header>
    <hgroup>
      <h1>"{locale.date(@sheet.date, :weekday)}, {locale.date(@sheet.date, :month_and_day)}"</h1>
      <p>{summary(@sheet)}</p>
    </hgroup>
    if first_horse(@sheet) is some(horse) {
      <button
        class="primary"
        on.click={@opened = Opening { entry: Entry.suggested(@sheet, horse, none) }}
      >
        <Icon name={icons.plus}/>
        "Book a ride"
      </button>
    }
  </header>
  if @me.is_manager {
    <FirstSteps yard={@sheet.yard} setting={@zone}/>
  } else if @sheet.my_horses.is_empty() {
    <p class="alert pending">"Once the manager has listed your horse, you can book for it here."</p>
  }
  <DayPicker shown={@sheet.date} today={@sheet.now.date}/>
  for request in @open_requests
      if request.plan.date == @sheet.date and request.part is not :onlooker {
    <p class="alert warning pending">
      <Icon name={icons.heart_handshake}/>
      <span>"{request_card.headline(@sheet.yard, request)}."</span>
      <a href="/inbox">"See the request"</a>
    </p>
  }
  <div class="day">
    <aside class="side-cards" aria-label="Your day">
      for id in @sheet.my_horses key id {
        <MyHorse sheet={@sheet} id={id} on.open={@opened = value}/>
      }
      if @me.is_manager { <GateList sheet={@sheet}/> }
    </aside>
    <div class="board">
      <RestsCard sheet={@sheet}/>
      for id, paddock in @sheet.yard.paddocks key id {
        <PaddockCard sheet={@sheet} id={id} paddock={paddock} on.open={@opened = value}/>
      }
      <RidesCard sheet={@sheet} on.open={@opened = value}/>
      if @sheet.yard.paddocks.size == 0 {
        <p class="empty">"Each paddock's day will be drawn here."</p>
      } else {
        <Legend/>
      }
    </div>
  </div>
  if @opened is some(opening) {
    <BookingDialog
      yard={@sheet.yard}
      bookable={@sheet.bookable}
      opening={opening}
      on.close={@opened = none}
    />
  }
}

// The horse that a new booking starts out for, or none if this person can't book on this day.
fn first_horse(sheet: DaySheet) -> HorseId? {
  if sheet.date < sheet.now.date { return none }
  (sheet.my_horses + sheet.bookable).first()
}

fn summary(sheet: DaySheet) -> Text {
  turned_out = Set.of(sheet.bookings.filter(it => not it.is_ride()).map(it => it.horse)).size
  rides = sheet.bookings.count(it => it.is_ride())
  "{turned_out.with_noun("horse", "horses")} turned out · {rides.with_noun("ride", "rides")}"
}

view PaddockCard(sheet: DaySheet, id: PaddockId, paddock: Paddock, on.open: Opening) {
  live rows = lanes.paddock_lanes(sheet.yard, sheet.bookings, id)
  live closures = day_periods.on_day(sheet).filter(it => it.subject == :paddock(id))
  live is_vacant = @rows.is_empty() and @closures.is_empty()

  if paddock.is_closed and @is_vacant { return }
  <section class="card paddock" aria-label={paddock.name}>
    <header>
      <h2>{paddock.name}</h2>
      <p class="muted">
        if paddock.is_closed { "Closed" } else { "Holds {paddock.capacity}" }
        if not paddock.note.is_blank() { " · {paddock.note}" }
      </p>
      if not paddock.is_closed and first_horse(sheet) is some(horse) {
        <button
          class="ghost small"
          aria-label="Book time in {paddock.name}"
          on.click={on.open(Opening { entry: Entry.suggested(sheet, horse, id) })}
        >
          <Icon name={icons.plus}/>
          "Book"
        </button>
      }
    </header>
    <Closures closures={@closures}/>
    if @is_vacant {
      <p class="muted vacant">"Empty all day."</p>
    } else {
      <Lanes sheet={sheet} rows={@rows} closures={@closures} on.open={on.open(value)}/>
    }
  </section>
}

view RidesCard(sheet: DaySheet, on.open: Opening) {
  live rows = lanes.ride_lanes(sheet.yard, sheet.bookings)

  if @rows.is_empty() { return }
  <section class="card paddock rides" aria-label="Rides">
    <header><h2>"Rides"</h2></header>
    <Lanes sheet={sheet} rows={@rows} on.open={on.open(value)}/>
  </section>
}

view Lanes(sheet: DaySheet, rows: List<Lane>, closures: List<DayPeriod> = [], on.open: Opening) {
  // Every card has the same hours, so they all make room for any paddock's closure.
  closed = day_periods.on_day(sheet).filter(it => it.subject is :paddock(_)).map(it => it.span)
  (hours, passed) =
    (lanes.drawn_hours(sheet.bookings, closures: closed), sheet.now.start_on(sheet.date))

  <Timeline hours={hours} passed={passed}>
    for lane in rows {
      <HorseLane
        yard={sheet.yard}
        lane={lane}
        hours={hours}
        passed={passed}
        changeable={sheet.bookable}
        on.open={on.open(Opening.changing(value, sheet.date))}
      />
    }
    if rows.is_empty() {
      <div class="empty-lane"><span class="muted">"Empty"</span><div class="track"></div></div>
    }
    <div class="backdrop">
      for closure in closures {
        if closure.span.within(hours) is some(span) {
          <Placed class="closure" span={span} hours={hours}/>
        }
      }
    </div>
  </Timeline>
}

view Legend() {
  <ul class="legend muted" aria-label="Key">
    <li><span class="needs-company"><Icon name={icons.heart}/></span>"Needs company"</li>
    <li><span class="sample ride"></span>"Out on a ride"</li>
    <li><span class="sample covered"></span>"Paddock time that's all spent on a ride"</li>
    <li><span class="sample closure"></span>"Closed"</li>
  </ul>
}
