// One horse, and its next two weeks.
import ../../share/yard { HorseId, Yard }
import ../../src/bookings { HorseDay }
import ../../src/horses
import ../../src/periods
import ../../src/time_zone
import ./day_picker { short_date }
import ./horse_mark { HorseMark }
import ./lanes
import ./layout { Shell }
import ./period_dialog { PeriodDialog }
import ./period_list { PeriodList }
import ./timeline { BookingBar, Captions, Timeline }

view HorseScreen(number: Int) at "/horses/{number}" in Shell {
  live days = await Server.bookings.ahead(HorseId(number))
  live herd = await Server.horses.list()
  live yard = await Server.horses.in_yard()
  live liftable = await Server.periods.liftable()
  live zone = await Server.time_zone.current()
  var is_resting = false

  listed = @herd.first_where(it => it.id == HorseId(number)) else return
  horse = listed.horse

  <title>{horse.name}</title>
  <header>
    <hgroup>
      <h1><HorseMark horse={horse}/></h1>
      <p>"{horse.coat.label} · Owned by {listed.owner}"</p>
    </hgroup>
    if listed.may_rest and not horse.has_left {
      <button on.click={@is_resting = true}>"Put on stall rest"</button>
    }
  </header>
  <p class="row traits">
    if horse.has_left { <span class="badge">"Has left the stable"</span> }
    if horse.needs_company { <span class="badge warning">"Needs company"</span> }
    for enemy in listed.enemy_names { <span class="badge danger">"Fights with {enemy}"</span> }
    {horse.note}
  </p>
  <PeriodList yard={@yard} subject={:horse(listed.id)} liftable={@liftable}/>
  <section class="card paddock coat-{horse.coat.name}" aria-label="The next two weeks">
    <header><h2>"The next two weeks"</h2></header>
    <Fortnight yard={@yard} days={@days}/>
  </section>
  if @is_resting and listed.may_rest {
    <PeriodDialog
      yard={@yard}
      subject={:horse(listed.id)}
      today={@zone.now.date}
      on.close={@is_resting = false}
    />
  }
}

view Fortnight(yard: Yard, days: List<HorseDay>) {
  hours = lanes.drawn_hours(days.flat_map(day => day.bookings))

  <Timeline hours={hours} passed={0}>
    for day in days {
      bars = lanes.whereabouts(day.bookings)
      <div class="lane">
        <a href="/?day={day.date}">{short_date(day.date)}</a>
        <div class="track">
          for bar in bars key bar.span.from {
            <BookingBar yard={yard} bar={bar} hours={hours} names_paddock={true}/>
          }
        </div>
      </div>
      <Captions yard={yard} bars={bars} hours={hours} names_paddock={true}/>
    }
  </Timeline>
}
