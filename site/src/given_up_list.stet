// Warns of the paddock time that a favor would take from its horse.
import icons { Icon }
import ../../share/yard { HorseId, Yard }
import ../../src/favor_effects { GivenUp }
import ../../src/previews { Preview }
import ./day_picker { short_date }

pub view GivenUpList(yard: Yard, horse: HorseId, listed: List<GivenUp>) {
  <div class="alert warning given-up" role="status">
    <Icon name={icons.triangle_alert}/>
    <div>
      <p>"{yard.horse_name(horse)} would give up this paddock time."</p>
      <ul class="day-list">
        for i, it in listed key i {
          <li>
            <strong>{short_date(it.date)}</strong>
            " {yard.paddock_name(it.paddock)}, {it.span.text()}"
            if not it.note.is_blank() { " ({it.note})" }
          </li>
        }
      </ul>
    </div>
  </div>
}

pub fn given_up_in(preview: Preview?) -> List<GivenUp> {
  if preview is some(:possible(outcome)) { outcome.given_up } else { [] }
}
