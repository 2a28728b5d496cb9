// A form that shows what its plan would do while it's being filled in, offers ways round any
// trouble, and then saves it or asks for help with it.
import calls
import router
import widgets/toasts
import ../../share/booking { Booking }
import ../../share/plan { Change, Favor, Plan }
import ../../share/yard { Note, Yard }
import ../../src/bookings
import ../../src/previews { Suggestion }
import ../../src/requests
import ./given_up_list { GivenUpList, given_up_in }
import ./plan_preview { PlanPreview, is_safe }
import ./suggestion_list { SuggestionList }

// `wanted` is none until the fields make sense.
pub view PlanForm(
  yard: Yard,
  wanted: Plan?,
  verb: Str,
  fields: view(),
  buttons: view(),
  on.move: Booking,
  on.close,
) {
  var favor: Favor? = none
  var message = ""
  live offered = Server.previews.suggestions(wanted)
  live suggestions = calls.keep_previous(@offered)

  // A favor only counts while it's on offer, so it drops out if it's no longer needed or possible.
  live chosen = (@suggestions.value else []).first_where(it => is_same_help(it.plan.favor, @favor))
  live plan = wanted.map(base => Plan { ..base, favor: @chosen?.plan.favor })
  live latest = Server.previews.of(@plan)
  live preview = calls.keep_previous(@latest)
  live given_up = given_up_in(@preview.value)

  // While a preview is on its way the button stays on, since the server checks again anyway. But
  // the server would save a favor that's no longer needed, so that has to have been offered anew,
  // and what it takes has to have been listed.
  live is_blocked = @plan is none
    or (@latest is some(outcome) and not is_safe(outcome))
    or (@chosen is not none and (@suggestions.is_stale or @latest is none))

  fn send() {
    ready = copy (@plan else return)
    if copy @chosen?.owner_to_ask is some(owner) {
      await Server.requests.ask(
        ready,
        Note.of(@message.trim()) else fail calls.invalid("Keep the message short."),
      )
      toasts.show("{owner} has been asked. Nothing changes until they agree.")
    } else {
      skipped = await Server.bookings.save(ready, shown: @given_up)
      toasts.show(done_text(ready, skipped.size), kind: :success)
    }

    router.replace("/?day={ready.date}")
    on.close()
  }

  <form on.submit={await send()}>
    fields()
    if @plan is some(shown) and @preview.value is some(outcome) {
      <div class="stack preview" class.is-stale={@preview.is_stale}>
        <PlanPreview yard={yard} plan={shown} preview={outcome}/>
      </div>
    }
    if wanted is some(unsafe_plan)
        and @suggestions.value is some(listed)
        and not listed.is_empty() {
      <SuggestionList
        yard={yard}
        wanted={unsafe_plan}
        suggestions={listed}
        chosen={@chosen?.plan.favor}
        on.favor={@favor = if is_same_help(value, @favor) { none } else { value }}
        on.move={on.move(value)}
      />
    }
    if @chosen?.plan.favor is some(asked) and not @given_up.is_empty() {
      <div class="preview" class.is-stale={@preview.is_stale}>
        <GivenUpList yard={yard} horse={asked.horse} listed={@given_up}/>
      </div>
    }
    if @chosen?.owner_to_ask is some(owner) {
      <label>
        "A word to {owner}"
        <input value={edit @message} maxlength="300" placeholder="Optional"/>
      </label>
      <small class="muted">
        "Nothing changes until {owner} agrees, and then it's all saved together."
      </small>
    }
    <footer>
      buttons()
      <button type="button" on.click={on.close()}>"Close"</button>
      <button class="primary" disabled={@is_blocked}>
        if @chosen?.owner_to_ask is some(owner) { "Ask {owner}" } else { {verb} }
      </button>
    </footer>
  </form>
}

// The times are left out, since they follow the fields and the clock.
fn is_same_help(a: Favor?, b: Favor?) -> Bool {
  a is some(one) and b is some(other) and one.horse == other.horse and one.paddock == other.paddock
}

fn done_text(plan: Plan, skipped: Int) -> Text {
  Change { removed, added, .. } = plan.change
  done = if added is none { "Canceled" } else if removed is none { "Booked" } else { "Changed" }
  if plan.repeat is :once { return "{done}." }
  "{done} on {plan.repeat.times - skipped} of {plan.repeat.times} days."
}
