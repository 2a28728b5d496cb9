// Shows, by day, what a closure or a rest would cancel, move and lend.
import icons { Icon }
import ../../share/period { Setter }
import ../../share/wording
import ../../share/yard { Yard }
import ../../src/period_effects { Effects, Stretch }
import ./day_picker { short_date }

pub view EffectList(yard: Yard, days: List<Effects>, set_by: Setter) {
  if days.is_empty() {
    <p class="muted">"No booking changes."</p>
    return
  }

  told = if set_by is :owner { "managers" } else { "owners" }

  <div class="alert warning effects" role="status">
    <Icon name={icons.triangle_alert}/>
    <div>
      <p>"Saving changes {days.size.with_noun("day", "days")}, and tells the {told}."</p>
      <ul class="day-list">
        for day in days {
          <li>
            <strong>{short_date(day.date)}</strong>
            <div>
              <Lines yard={yard} label="Canceled" joint="," stretches={day.canceled}/>
              <Lines yard={yard} label="Moved" joint=" to" stretches={day.moved}/>
              <Lines yard={yard} label="Lent" joint=" to" stretches={day.lent}/>
            </div>
          </li>
        }
      </ul>
    </div>
  </div>
}

view Lines(yard: Yard, label: Str, joint: Str, stretches: List<Stretch>) {
  for i, it in stretches.sorted_by(it => yard.horse_name(it.horse)) key i {
    (horse, place) = (yard.horse_name(it.horse), wording.activity_text(yard, it.activity))
    <p>"{label}: {horse}{joint} {place}, {wording.spans_text(it.spans)}"</p>
  }
}
