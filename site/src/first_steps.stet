// What a manager still has to do before owners can book.
import icons { Icon }
import ../../share/yard { Yard }
import ../../src/time_zone { Setting }
import ./time_zone_form { TimeZoneForm }

pub view FirstSteps(yard: Yard, setting: Setting) {
  (has_zone, has_paddocks, has_horses) =
    (setting.name is not none, yard.paddocks.size > 0, yard.horses.size > 0)

  if has_zone and has_paddocks and has_horses { return }
  <section class="card stack first-steps" aria-label="Set up your stable">
    <h2>"Set up your stable"</h2>
    <ol>
      <Step is_done={has_zone}>
        "Set the stable's time zone."
        if not has_zone { <TimeZoneForm setting={setting}/> }
      </Step>
      <Step is_done={has_paddocks}><a href="/paddocks">"List the paddocks"</a>"."</Step>
      <Step is_done={has_horses}>
        <a href="/people">"Invite the owners"</a>
        ", and then "
        <a href="/horses">"add their horses"</a>
        ", noting which of them fight and which panic when alone."
      </Step>
    </ol>
  </section>
}

view Step(is_done: Bool, children: view()) {
  <li class.is-done={is_done}>
    <Icon name={if is_done { icons.circle_check } else { icons.circle }}/>
    <div>
      if is_done { <span class="sr-only">"Done: "</span> }
      children()
    </div>
  </li>
}
