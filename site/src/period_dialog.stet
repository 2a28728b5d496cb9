// The dialog in which a paddock is closed, or a horse is rested, for a period.
import calls
import time
import widgets/dialog
import widgets/toasts
import ../../share/clock { StableTime, end_minute_of, minute_of }
import ../../share/period { Period, Setter, Subject }
import ../../share/wording
import ../../share/yard { HorseId, Note, PaddockId, Yard }
import ../../src/clearing { Proposal }
import ../../src/periods
import ../../src/substitutes { Need }
import ./effect_list { EffectList }

data Entry {
  first_day: time.Date?,
  from: time.TimeOfDay? = time.TimeOfDay.of(0, 0, 0),
  last_day: time.Date?,
  to: time.TimeOfDay? = time.TimeOfDay.of(0, 0, 0),
  reason: Text = "",
  move_to: PaddockId? = none,
  substitute: HorseId? = none,
}

// This is none until every field has been filled in.
fn Entry.proposal(self, subject: Subject) -> Proposal? {
  period = Period {
    subject,
    from: StableTime { date: try @first_day, minute: minute_of(try @from) },
    to: StableTime { date: try @last_day, minute: end_minute_of(try @to) },
    reason: try Note.of(@reason.trim()),
  }

  Proposal { period, move_to: @move_to, substitute: @substitute }
}

pub view PeriodDialog(yard: Yard, subject: Subject, today: time.Date, on.close) {
  var entry = Entry { first_day: today, last_day: today }
  live proposal = @entry.proposal(subject)
  live latest = Server.periods.preview(@proposal)
  live kept = calls.keep_previous(@latest)

  // Only what's on the screen for these very fields can be saved.
  live shown = if @latest is some(:possible(forecast)) and forecast.obstacle is none {
    some(forecast.days)
  } else {
    none
  }

  fn save() {
    _ = await Server.periods.set(copy (@proposal else return), copy (@shown else return))
    toasts.show("Saved.", kind: :success)
    on.close()
  }

  (title, verb) = match subject {
    :paddock(id) => ("Close {yard.paddock_name(id)} for a while", "Close it")
    :horse(id) => ("Put {yard.horse_name(id)} on stall rest", "Save the rest")
  }

  <dialog.Dialog class="booking" aria-label={title} on.close={on.close()}>
    <h2>{title}</h2>
    <form on.submit={await save()}>
      <EntryFields yard={yard} subject={subject} entry={edit @entry}/>
      <div class="stack preview" class.is-stale={@kept.is_stale}>
        match @kept.value {
          none | some(:unfinished) => {}
          some(:refused(reason)) => <p class="alert warning verdict" role="status">{reason}</p>
          some(:possible(forecast)) => {
            <p class="verdict" role="status">"It runs {wording.period_text(forecast.period)}."</p>
            set_by = forecast.period.set_by
            <SubstituteField
              yard={yard}
              need={forecast.need}
              set_by={set_by}
              chosen={edit @entry.substitute}
            />
            if forecast.obstacle is some(reason) {
              <p class="alert danger verdict" role="status">{reason}</p>
            } else {
              <EffectList yard={yard} days={forecast.days} set_by={set_by}/>
            }
          }
        }
      </div>
      <footer>
        <button type="button" on.click={on.close()}>"Cancel"</button>
        <button class="primary" disabled={@shown is none}>{verb}</button>
      </footer>
    </form>
  </dialog.Dialog>
}

view EntryFields(yard: Yard, subject: Subject, edit entry: Entry) {
  <div class="entry-fields period-fields">
    <label>"First day" <input type="date" value={edit @entry.first_day} required/></label>
    <label>"From" <input type="time" value={edit @entry.from} required/></label>
    <label>"Last day" <input type="date" value={edit @entry.last_day} required/></label>
    <label>"Until" <input type="time" value={edit @entry.to} required/></label>
    <small class="muted">"Until 12am runs to the end of the last day."</small>
    <label class="double">
      "Reason" <input value={edit @entry.reason} maxlength="300" placeholder="Optional"/>
    </label>
    if subject is :paddock(closed) {
      <label class="double">
        "Move the horses to"
        <select value={edit @entry.move_to}>
          <option value="">"Nowhere. They stay in"</option>
          for id, paddock in yard.paddocks if id != closed and not paddock.is_closed key id {
            <option value="{Int(id)}">{paddock.name}</option>
          }
        </select>
      </label>
    }
  </div>
}

// A horse that was chosen and is no longer on offer covers no day, which is as good as none.
view SubstituteField(yard: Yard, need: Need, set_by: Setter, edit chosen: HorseId?) {
  names = need.lonely.map(horse => yard.horse_name(horse)).join(" and ")

  if need.lonely.is_empty() { return }
  <fieldset class="substitutes">
    <legend>"{names} would be left alone, on {need.days.with_noun("day", "days")}."</legend>
    <label>
      <input
        type="radio"
        name="substitute"
        checked={not need.offers.any(it => it.horse == @chosen)}
        on.change={@chosen = none}
      />
      "No substitute"
    </label>
    for offer in need.offers {
      <label>
        <input
          type="radio"
          name="substitute"
          checked={offer.horse == @chosen}
          on.change={@chosen = offer.horse}
        />
        "{yard.horse_name(offer.horse)}, for {offer.days.with_noun("day", "days")}"
      </label>
    }
    if need.offers.is_empty() {
      whose = if set_by is :owner { " of yours" } else { "" }
      <small class="muted">"No other horse{whose} could cover a day."</small>
    }
  </fieldset>
}
