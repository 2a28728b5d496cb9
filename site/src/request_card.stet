// One request, with a drawing of what a yes would do to the day as it's booked now.
import avatar { Avatar }
import locale
import widgets/toasts
import ../../share/wording
import ../../share/yard { Yard }
import ../../src/previews
import ../../src/requests { Listed }
import ./given_up_list { GivenUpList, given_up_in }
import ./plan_preview { PlanPreview, is_safe }

pub view RequestCard(yard: Yard, request: Listed) {
  live preview = Server.previews.of(request.plan)
  live given_up = given_up_in(@preview)

  fn agree() {
    await Server.requests.agree(request.id, shown: @given_up)
    toasts.show("It's saved, and {request.asker} has been told.", kind: :success)
  }

  plan = request.plan

  <article class="card stack request">
    <header>
      <Avatar name={if request.part is :asker { request.helper } else { request.asker }}/>
      <div>
        <h3>{headline(yard, request)}</h3>
        <a href="/?day={plan.date}">{locale.date(plan.date, :full)}</a>
      </div>
    </header>
    if not request.message.is_blank() { <blockquote>{request.message}</blockquote> }
    <ul class="terms">
      if plan.favor is some(favor) { <li>"{wording.favor_text(yard, favor)}."</li> }
      <li>"{wording.change_text(yard, plan.change)}."</li>
      if plan.repeat is not :once {
        <li>
          <strong>"This repeats {plan.repeat.label.lower_ascii()}"</strong>
          ", with the favor on any day that needs it."
        </li>
      }
    </ul>
    if @preview is some(outcome) {
      <div class="stack preview"><PlanPreview yard={yard} plan={plan} preview={outcome}/></div>
    }
    if plan.favor is some(favor) and not @given_up.is_empty() {
      <GivenUpList yard={yard} horse={favor.horse} listed={@given_up}/>
    }
    <div class="row">
      if request.part is :asker {
        <button on.click={await Server.requests.withdraw(request.id)}>"Withdraw"</button>
      } else {
        <button
          class="primary"
          disabled={@preview is not some(outcome) or not is_safe(outcome)}
          on.click={await agree()}
        >
          "Yes, go ahead"
        </button>
        <button on.click={await Server.requests.decline(request.id)}>"Not this time"</button>
      }
    </div>
  </article>
}

pub fn headline(yard: Yard, request: Listed) -> Text {
  horse = yard.horse_name(request.plan.favor?.horse else request.plan.change.horse)
  match request.part {
    :helper => "{request.asker} is asking you about {horse}"
    :asker => "You're waiting to hear from {request.helper} about {horse}"
    :onlooker => "{request.asker} is asking {request.helper} about {horse}"
  }
}
