// The ways to make an unsafe plan safe.
import icons { Icon }
import ../../share/booking { Booking }
import ../../share/plan { Favor, Plan }
import ../../share/wording
import ../../share/yard { Yard }
import ../../src/previews { Suggestion }

// Picking a favor adds it to the plan, and picking another time or paddock changes the fields.
pub view SuggestionList(
  yard: Yard,
  wanted: Plan,
  suggestions: List<Suggestion>,
  chosen: Favor?,
  on.favor: Favor,
  on.move: Booking,
) {
  <div class="suggestions" role="group" aria-label="Ways to make it work">
    <h3>"Ways to make it work"</h3>
    for i, suggestion in suggestions key i {
      if suggestion.plan.favor is some(favor) {
        <Choice
          icon={if favor.paddock is none { icons.warehouse } else { icons.heart_handshake }}
          heading={favor_heading(yard, favor)}
          detail={favor_detail(favor, suggestion)}
          aria-pressed={favor == chosen}
          on.click={on.favor(favor)}
        />
      } else if suggestion.plan.change.added is some(booking) {
        is_same_time = wanted.change.added?.span == booking.span
        <Choice
          icon={if is_same_time { icons.trees } else { icons.clock }}
          heading={
            if is_same_time {
              "Use {wording.place_text(yard, booking)}"
            } else {
              "Make it {booking.span.text()}"
            }
          }
          detail={
            if is_same_time {
              "Another paddock, at the same time"
            } else {
              "Another time, with no help needed"
            }
          }
          on.click={on.move(booking)}
        />
      }
    }
  </div>
}

view Choice(icon: icons.Drawing, heading: Str, detail: Str, ...button) {
  <button type="button" class="plain choice" aria-label={heading} aria-description={detail} ...>
    <Icon name={icon}/>
    <span>
      <strong>{heading}</strong>
      <small>{detail}</small>
    </span>
  </button>
}

fn favor_heading(yard: Yard, favor: Favor) -> Text {
  horse = yard.horse_name(favor.horse)
  if favor.paddock is none { "{horse} waits in the barn" } else { "{horse} comes for company" }
}

fn favor_detail(favor: Favor, suggestion: Suggestion) -> Text {
  consent = if suggestion.owner_to_ask is some(owner) {
    "if {owner} agrees"
  } else {
    "booked at once"
  }

  "{wording.spans_text(favor.spans)} · {consent}"
}
