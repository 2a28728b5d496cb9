// Scenes in which the list that's sent back isn't just what the change would do.
import server/scenarios
import ../share/examples {
  biscuit, canceling, day, during, juniper, meadow, ride_covered_by, turnout,
}
import ./edit_effects { Recall }
import ./favor_effects { GivenUp }
import ./main { play }
import ./period_effects { Effects, Stretch }
import ./requests
import ./testing/account_steps { news_for }
import ./testing/booking_steps {
  ask, book, diary, favor_not_shown, given_up_by, try_plan, try_to_save,
}
import ./testing/period_steps { forecast, lasting, period_not_shown, try_to_set }
import ./testing/stables { Stable, month_with_pair }
import ./testing/yard_steps { edit_not_shown, foresee_closing, try_to_close }

with scenarios

const biscuits_hour = turnout(biscuit, meadow, 1000, 1100)

fn stable_with_biscuits_hour() -> Stable {
  stable = month_with_pair()
  book(stable.cy, biscuits_hour)
  stable
}

// ## Time that was listed, and has been canceled since

test "a closure may cancel less than was shown, and tells nobody of the rest" {
  play(() => {
    Stable { manager, cy, .. } = stable_with_biscuits_hour()
    closure = lasting(:paddock(meadow), (1, 0), (1, 2400))
    shown = forecast(manager, closure).days
    expect shown == [canceled_on_day_one([[biscuits_hour.span]])]
    expect try_plan(cy, canceling(biscuits_hour)) == "saved"
    expect try_to_set(manager, closure, shown: shown) == "saved" and news_for(cy) == []
  })
}

test "an edit may cancel less than was shown, and tells nobody of the rest" {
  play(() => {
    Stable { manager, cy, .. } = stable_with_biscuits_hour()
    shown = foresee_closing(manager, meadow)
    expect shown == [Recall { horse: biscuit, date: day(1), spans: [biscuits_hour.span] }]
    expect try_plan(cy, canceling(biscuits_hour)) == "saved"
    expect try_to_close(manager, meadow, shown) == "saved" and news_for(cy) == []
  })
}

test "a yes may take less than was shown" {
  play(() => {
    Stable { bo, cy, .. } = stable_with_biscuits_hour()
    id = ask(bo, ride_covered_by(biscuit))
    shown = given_up_by(cy, ride_covered_by(biscuit))
    expect shown == [GivenUp { date: day(1), paddock: meadow, span: biscuits_hour.span, note: "" }]
    expect try_plan(cy, canceling(biscuits_hour)) == "saved"
    cy.send(Server.requests.agree(id, shown: shown))
    expect diary(bo, juniper) == ["Orchard 8am–4pm", "Ride 10am–11am"]
    expect diary(cy, biscuit) == ["Orchard 10am–11am"]
  })
}

// ## Lists that no page sends

// Each of `lines` has some of Biscuit's spans in the Meadow.
fn canceled_on_day_one(lines: [List<Span>]) -> Effects {
  canceled = lines.map(spans => Stretch { horse: biscuit, activity: :turnout(meadow), spans })
  Effects { date: day(1), canceled }
}

test "a span has to be within one that's listed, and for an edit only a horse's first line counts" {
  (hour, other) = (biscuits_hour.span, during(1300, 1400))
  (lines, is_enough, is_enough_for_an_edit): (List<List<Span>>, Bool, Bool) = each(
    ([[other, during(959, 1101)]], true, true),
    ([[during(1001, 1100)]], false, false),
    ([[during(1000, 1059)]], false, false),
    ([[during(1000, 1030), during(1030, 1100)]], false, false),
    ([[hour], [other]], true, true),
    ([[other], [hour]], true, false),
  )
  change = each("edit", "period", "favor")
  play(() => {
    manager = stable_with_biscuits_hour().manager
    (reply, refusal) = match change {
      "edit" => {
        shown = lines.map(spans => Recall { horse: biscuit, date: day(1), spans })
        (try_to_close(manager, meadow, shown), edit_not_shown)
      }
      "period" => {
        closure = lasting(:paddock(meadow), (1, 0), (1, 2400))
        (try_to_set(manager, closure, shown: [canceled_on_day_one(lines)]), period_not_shown)
      }
      else => {
        shown = lines
          .flat_map(spans => spans)
          .map(span => GivenUp { date: day(1), paddock: meadow, span, note: "" })
        (try_to_save(manager, ride_covered_by(biscuit), shown), favor_not_shown)
      }
    }

    is_saved = if change == "edit" { is_enough_for_an_edit } else { is_enough }
    expect reply == if is_saved { "saved" } else { refusal }
  })
}
