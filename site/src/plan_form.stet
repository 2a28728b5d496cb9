// A form that shows what its plan would do while it's being filled in, and then saves it.
import calls
import router
import widgets/toasts
import ../../share/plan { Plan }
import ../../share/yard { Yard }
import ../../src/bookings
import ../../src/previews { Preview }
import ./plan_preview { PlanPreview }

// `plan` is none until the fields make sense.
pub view PlanForm(yard: Yard, plan: Plan?, verb: Str, fields: view(), buttons: view(), on.close) {
  live latest = Server.previews.of(plan)
  live kept = calls.keep_previous(@latest)

  // While a preview is on its way the button stays on, since the server checks again anyway.
  live is_blocked = plan is none or (@latest is some(preview) and not is_safe(preview))

  fn save() {
    ready = plan else return
    await Server.bookings.save(ready)
    toasts.show(done_text(ready), kind: :success)
    router.replace("/?day={ready.date}")
    on.close()
  }

  <form on.submit={await save()}>
    fields()
    if plan is some(ready) and @kept.value is some(preview) {
      <div class="stack preview" class.is-stale={@kept.is_stale}>
        <PlanPreview yard={yard} plan={ready} preview={preview}/>
      </div>
    }
    <footer>
      buttons()
      <button type="button" class="end" on.click={on.close()}>"Close"</button>
      <button class="primary" disabled={@is_blocked}>{verb}</button>
    </footer>
  </form>
}

fn is_safe(preview: Preview) -> Bool {
  preview is :possible(outcome) and outcome.problems.is_empty()
}

fn done_text(plan: Plan) -> Text {
  if plan.change.added is none { return "Canceled." }
  if plan.change.removed is none { "Booked." } else { "Changed." }
}
