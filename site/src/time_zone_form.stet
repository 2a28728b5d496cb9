// Where a manager sets the stable's clock.
import locale
import widgets/combobox
import widgets/toasts
import ../../share/clock { clock_text }
import ../../src/time_zone { Setting }

pub view TimeZoneForm(setting: Setting) {
  var typed = setting.name else ""
  live matches = Server.time_zone.matching(@typed)

  // The server draws a first screen too, so the device's zone is only read once the page is
  // running.
  task suggest_own_zone {
    if @typed.is_empty() { @typed = locale.zone_name() else "" }
  }

  <form
    class="zone-form"
    on.submit={
      await Server.time_zone.choose(@typed.trim())
      toasts.show("The stable's clock has been set.", kind: :success)
    }
  >
    <div class="row">
      <combobox.Combobox
        aria-label="Time zone"
        placeholder="Type a nearby city"
        text={@typed}
        options={@matches else []}
        on.input={@typed = value}
        on.pick={@typed = value}
      >
        view row(name) { {name} }
      </combobox.Combobox>
      <button>"Set the clock"</button>
    </div>
    <small class="muted">
      "It's now {clock_text(setting.now.minute)} at the stable ({setting.name else "UTC"}). Earlier times can't be booked or changed."
    </small>
  </form>
}
