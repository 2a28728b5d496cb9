// The dialog in which a booking is made, changed or canceled.
import locale
import time
import widgets/dialog
import ../../share/booking { Booking }
import ../../share/plan { Change, Plan, Repeat }
import ../../share/wording
import ../../share/yard { HorseId, Yard }
import ./booking_entry { Entry }
import ./plan_form { PlanForm }

// `saved` is the booking that's being changed, or none for a new one.
pub data Opening { entry: Entry, saved: Booking? = none }

pub fn Opening.changing(booking: Booking, date: time.Date) -> Opening {
  Opening { entry: Entry.of(booking, date), saved: booking }
}

// This isn't given the calendar's day, since Back changes that while the dialog is open.
pub view BookingDialog(yard: Yard, bookable: List<HorseId>, opening: Opening, on.close) {
  var entry = opening.entry
  var is_canceling = false
  var repeat = Repeat.once
  live plan = plan_for(@entry, opening.saved, @is_canceling, @repeat)

  horse = yard.horse_name(@entry.horse)
  what = if @entry.is_ride { "ride" } else { "paddock time" }
  (title, verb) = match opening.saved {
    none => (if @entry.is_ride { "Book a ride" } else { "Book paddock time" }, "Book it")
    some(_) if @is_canceling => ("Cancel {horse}'s {what}", "Yes, cancel it")
    some(_) => ("Change {horse}'s {what}", "Save")
  }

  <dialog.Dialog class="booking" aria-label={title} on.close={on.close()}>
    <h2>{title}</h2>
    <PlanForm
      yard={yard}
      wanted={@plan}
      verb={verb}
      on.move={@entry = @entry.moved_to(value)}
      on.close={on.close()}
    >
      view fields() {
        if opening.saved is some(saved) and opening.entry.date is some(date) {
          <p>
            "{wording.place_text(yard, saved)}, {saved.span.text()}, on {locale.date(date, :full)}."
          </p>
        }
        if @is_canceling {
          <div class="entry-fields"><RepeatField repeat={edit @repeat}/></div>
        } else {
          <EntryFields
            yard={yard}
            bookable={bookable}
            entry={edit @entry}
            repeat={edit @repeat}
            is_new={opening.saved is none}
          />
        }
      }
      view buttons() {
        if opening.saved is not none and not @is_canceling {
          <button type="button" class="ghost danger" on.click={@is_canceling = true}>
            "Cancel this booking"
          </button>
        }
      }
    </PlanForm>
  </dialog.Dialog>
}

fn plan_for(entry: Entry, saved: Booking?, is_canceling: Bool, repeat: Repeat) -> Plan? {
  added = if is_canceling { none } else { some(try entry.booking()) }
  Plan {
    date: try entry.date,
    change: Change { horse: entry.horse, removed: saved, added },
    repeat,
  }
}

view EntryFields(
  yard: Yard,
  bookable: List<HorseId>,
  edit entry: Entry,
  edit repeat: Repeat,
  is_new: Bool,
) {
  <div class="entry-fields">
    if is_new {
      <label>
        "Horse"
        <select name="horse" value={edit @entry.horse}>
          for horse in bookable key horse {
            <option value="{Int(horse)}">{yard.horse_name(horse)}</option>
          }
        </select>
      </label>
      <label>"Date" <input type="date" value={edit @entry.date} required/></label>
    }
    <label>"From" <input type="time" value={edit @entry.from} required/></label>
    <label>"Until" <input type="time" value={edit @entry.to} required/></label>
    if not @entry.is_ride {
      <label>
        "Paddock"
        <select value={edit @entry.paddock}>
          for id, paddock in yard.paddocks if not paddock.is_closed key id {
            <option value="{Int(id)}">{paddock.name}</option>
          }
        </select>
      </label>
    }
    <RepeatField repeat={edit @repeat}/>
    <label class="note">
      "Note" <input value={edit @entry.note} maxlength="60" placeholder="Optional"/>
    </label>
  </div>
  if @entry.from is not none and @entry.to is not none and @entry.span() is none {
    <p class="alert warning" role="status">"It has to end after it starts, and on the same day."</p>
  }
}

view RepeatField(edit repeat: Repeat) {
  <label>
    "Repeat"
    <select value={edit @repeat}>
      for choice in Repeat.all { <option value={choice.name}>{choice.label}</option> }
    </select>
  </label>
}
