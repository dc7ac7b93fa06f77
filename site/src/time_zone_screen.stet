// Where a shift lead says which time zone the laundry is in.
import locale
import text_search
import widgets/combobox
import widgets/toasts
import ../../src/time_zone
import ./layout { Shell }

const most_offered = 30

fn option_for(zone: Str) -> combobox.Option {
  combobox.Option { value: zone, label: zone.replace("_", " ") }
}

view TimeZoneScreen() at "/time-zone" in Shell {
  live current = await Server.time_zone.current()
  live names = await Server.time_zone.names()
  var typed = ""
  live offered = @names
    .map(name => option_for(name))
    .filter(option => text_search.contains(option.label, @typed))

  <title>"Time zone"</title>
  <hgroup>
    <h1>"Time zone"</h1>
    <p>"The laundry's clock is on {option_for(@current).label} time."</p>
  </hgroup>

  // allow(unchecked-edit): The field starts blank, so it never holds a saved value.
  <form
    class="card short-form"
    on.submit={
      await Server.time_zone.set(form)
      form.reset()
      toasts.show("The laundry's clock has been set.", kind: :success)
    }
  >
    <div>
      <label>
        "Change it to"
        <combobox.SearchableSelect
          name="zone"
          options={@offered[..min(@offered.size, most_offered)]}
          on.search={@typed = value}
          required
        />
      </label>
    </div>
    <p class="muted">
      "Everyone sees times by the laundry's clock, wherever they are. Times that have already been entered stay as they read, so change it before the day's first load is started."
    </p>
    <button class="primary">"Save"</button>
  </form>
}

// A new server goes by UTC, which is seldom right.
pub view TimeZoneHint() {
  live current = Server.time_zone.current()

  if @current == "UTC" and locale.zone_name() is some(here) and not here.ends_with("UTC") {
    <div class="row">
      <span class="badge warning">"Clock"</span>
      <span class="muted">"The laundry's clock is on UTC, but this device is on {here} time."</span>
      <button class="link" on.click={await Server.time_zone.set(here)}>
        "Use this device's zone"
      </button>
    </div>
  }
}
