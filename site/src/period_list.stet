// The periods of one paddock or horse that aren't over, with a way to lift those that the user may.
import icons { Icon }
import widgets/dialog
import ../../share/period { Period, Subject }
import ../../share/wording
import ../../share/yard { Yard }
import ../../src/periods
import ./day_periods { Reason }

pub view PeriodList(yard: Yard, subject: Subject, liftable: List<Text>) {
  theirs = yard.periods.map((id, period) => (id, period)).filter(it => it.1.subject == subject)

  for (id, period) in theirs.sorted_by(it => (it.1.from.date.day_number(), it.1.from.minute))
      key id {
    <PeriodRow yard={yard} id={id} period={period} may_lift={liftable.has(id)}/>
  }
}

view PeriodRow(yard: Yard, id: Text, period: Period, may_lift: Bool) {
  live when = wording.period_text(period)
  live whole = "{wording.subject_text(yard, period.subject)} {@when}"

  fn lift() {
    detail = "{@whole}. The bookings that it changed stay as they are."
    if await dialog.confirm("Lift this from now on?", detail: detail, accept: "Lift it") {
      await Server.periods.lift(id)
    }
  }

  is_rest = period.subject is :horse(_)

  <p class="period">
    <Icon name={if is_rest { icons.warehouse } else { icons.ban }}/>
    <span>
      if is_rest { "On stall rest {@when}" } else { "Closed {@when}" }
      <Reason text={period.reason}/>
    </span>
    if may_lift {
      <button class="small" aria-label="Lift: {@whole}" on.click={await lift()}>"Lift"</button>
    }
  </p>
}
