// Warns a manager of the booked time that their edit would take away.
import icons { Icon }
import ../../share/wording
import ../../src/edit_effects { Recall }
import ../../src/horses
import ./day_picker { short_date }

pub view RecallList(recalls: List<Recall>) {
  live yard = Server.horses.in_yard()

  names = @yard else return

  if recalls.is_empty() { return }
  <div class="alert warning" role="status">
    <Icon name={icons.triangle_alert}/>
    <div>
      <p>"To keep every horse safe, saving will cancel this time."</p>
      <ul class="day-list recalls">
        for recall in recalls key (recall.date, recall.horse) {
          <li>
            <strong>{names.horse_name(recall.horse)}</strong>
            " {short_date(recall.date)}, {wording.spans_text(recall.spans)}"
          </li>
        }
      </ul>
    </div>
  </div>
}

pub fn save_label(recalls: List<Recall>) -> Str {
  if recalls.is_empty() { "Save" } else { "Save and tell the owners" }
}
