// One of an owner's own horses and its day, beside the calendar.
import icons { Icon }
import ../../share/booking { Booking }
import ../../share/wording
import ../../share/yard { HorseId }
import ../../src/bookings { DaySheet }
import ./booking_dialog { Opening }
import ./booking_entry { Entry }
import ./horse_mark { HorseMark }

pub view MyHorse(sheet: DaySheet, id: HorseId, on.open: Opening) {
  horse = sheet.yard.horses.get(id) else return
  theirs = sheet.bookings.filter(it => it.horse == id).sorted_by(it => (it.span.from, it.is_ride()))

  <section class="card" aria-label="{horse.name}'s day">
    <h2><a class="horse-link" href="/horses/{Int(id)}"><HorseMark horse={horse}/></a></h2>
    if theirs.is_empty() { <p class="muted">"In the barn all day."</p> }
    for booking in theirs key (booking.span.from, booking.is_ride()) {
      <BookingRow
        sheet={sheet}
        booking={booking}
        on.open={on.open(Opening.changing(booking, sheet.date))}
      />
    }
    if sheet.date >= sheet.now.date {
      <div class="row">
        <button
          class="small"
          aria-label="Book a ride for {horse.name}"
          on.click={on.open(Opening { entry: Entry.suggested(sheet, id, none) })}
        >
          <Icon name={icons.plus}/>
          "Ride"
        </button>
        if sheet.yard.first_open_paddock() is some(paddock) {
          <button
            class="small"
            aria-label="Book paddock time for {horse.name}"
            on.click={on.open(Opening { entry: Entry.suggested(sheet, id, paddock) })}
          >
            <Icon name={icons.plus}/>
            "Paddock time"
          </button>
        }
      </div>
    }
  </section>
}

view BookingRow(sheet: DaySheet, booking: Booking, on.open) {
  (place, when) = (wording.place_text(sheet.yard, booking), booking.span.text())

  <button
    class="plain booking-row"
    aria-label="Change {sheet.yard.horse_name(booking.horse)}, {place}, {when}"
    disabled={booking.span.to <= sheet.now.start_on(sheet.date)}
    on.click={on.open()}
  >
    <span>{place}</span>
    <span class="muted">{when}</span>
    <Icon name={icons.pencil}/>
  </button>
}
