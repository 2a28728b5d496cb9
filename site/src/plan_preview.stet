// Says whether a plan is safe, and draws the paddocks as it would leave them.
import icons { Icon }
import ../../share/clock { clock_text }
import ../../share/plan { Plan }
import ../../share/wording
import ../../share/yard { PaddockId, Yard }
import ../../src/previews { Outcome, Preview, Skip }
import ./day_picker { short_date }
import ./lanes
import ./timeline { HorseLane, Placed, Timeline }

pub fn is_safe(preview: Preview) -> Bool {
  preview is :possible(outcome) and outcome.problems.is_empty()
}

pub view PlanPreview(yard: Yard, plan: Plan, preview: Preview) {
  match preview {
    :unfinished => {}
    :refused(reason) => <p class="alert warning verdict" role="status">{reason}</p>
    :possible(outcome) => {
      <Verdict yard={yard} plan={plan} outcome={outcome}/>
      if outcome.problems.is_empty() and not outcome.skips.is_empty() {
        <Skips plan={plan} skips={outcome.skips}/>
      }
      for paddock in touched_paddocks(plan, outcome) key paddock {
        <PaddockPreview yard={yard} paddock={paddock} outcome={outcome}/>
      }
    }
  }
}

view Verdict(yard: Yard, plan: Plan, outcome: Outcome) {
  is_fine = outcome.problems.is_empty()

  <div class="alert verdict" class.success={is_fine} class.danger={not is_fine} role="status">
    <Icon name={if is_fine { icons.circle_check } else { icons.triangle_alert }}/>
    <div>
      if is_fine { <p>"Nobody is left alone, and no enemies meet."</p> }
      for i, problem in outcome.problems key i { <p>{wording.problem_text(yard, problem)}</p> }
      if is_fine and has_begun(plan, outcome) {
        <p>"It's already {clock_text(outcome.passed)}, so this counts from now on."</p>
      }
    </div>
  </div>
}

view Skips(plan: Plan, skips: List<Skip>) {
  <div class="alert warning">
    <Icon name={icons.calendar_x}/>
    <div>
      <p>"{skips.size} of the {plan.repeat.times} days will be left unchanged."</p>
      <ul class="day-list skips">
        for skip in skips {
          <li><strong>{short_date(skip.date)}</strong>" {skip.reason}"</li>
        }
      </ul>
    </div>
  </div>
}

fn has_begun(plan: Plan, outcome: Outcome) -> Bool {
  plan.change.bookings().any(booking => booking.span.from < outcome.passed)
}

// The paddocks that a horse would enter or leave, or that would have a problem.
fn touched_paddocks(plan: Plan, outcome: Outcome) -> List<PaddockId> {
  changed = plan.change.bookings()
  beside = outcome.bookings.filter(booking => {
    changed.any(it => it.horse == booking.horse and it.span.overlaps(booking.span))
  })

  paddocks = outcome.problems.map(it => it.paddock)
    + (changed + beside).filter_map(it => it.paddock())
    + favor_paddocks(plan, outcome)
  var distinct = List<PaddockId>()
  for paddock in paddocks {
    if not distinct.has(paddock) { distinct.push(paddock) }
  }

  distinct
}

// Where the favor's horse goes, and any paddock that it steps out of to do so.
fn favor_paddocks(plan: Plan, outcome: Outcome) -> List<PaddockId> {
  favor = plan.favor else return []
  adjoining = outcome.bookings.filter(it => {
    it.horse == favor.horse
      and favor.spans.any(span => span.from <= it.span.to and it.span.from <= span.to)
  })

  adjoining.filter_map(it => it.paddock())
}

view PaddockPreview(yard: Yard, paddock: PaddockId, outcome: Outcome) {
  live rows = lanes.paddock_lanes(yard, outcome.bookings, paddock)

  if @rows.is_empty() { return }

  (name, hours) = (yard.paddock_name(paddock), lanes.drawn_hours(outcome.bookings))

  <section class="paddock" aria-label="{name} afterward">
    <h3>"{name}, afterward"</h3>
    <Timeline hours={hours} passed={outcome.passed}>
      for lane in @rows {
        <HorseLane yard={yard} lane={lane} hours={hours} passed={outcome.passed} changeable={[]}/>
      }
      <div class="backdrop">
        for i, problem in outcome.problems if problem.paddock == paddock key i {
          <Placed class="trouble" span={problem.span} hours={hours}/>
        }
      </div>
    </Timeline>
  </section>
}
