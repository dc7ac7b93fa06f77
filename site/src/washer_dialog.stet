// The shift lead's form for the washer's pace and dryers, which shows the effect before it's saved.
import calls
import editing { Draft }
import widgets/dialog
import ../../share/dial { Dial }
import ../../share/minutes
import ../../src/board { Board }
import ../../src/totals { Totals }
import ../../src/washer { Settings }
import ../../src/what_if
import ./layout { Field }

pub view WasherDialog(shown: Board, on.close) {
  var draft = Draft.of(shown.settings)

  <dialog.Dialog aria-label="Washer and dryers" on.close={on.close()}>
    <form
      edits={edit @draft}
      key={"{shown.day}"}
      on.submit={
        await Server.washer.set_up(shown.day, form)
        on.close()
      }
    >
      <h2>"Washer and dryers"</h2>
      <div class="field-pairs">
        <Field label="Minutes between loads" type="number" value={edit @draft.pace} required/>
        <Field label="Dryers in service" type="number" value={edit @draft.dryers} required/>
        <Field label="Washer opens at" type="time" value={edit @draft.opens} required/>
        <Field label="Compartments" type="number" value={edit @draft.compartments} required/>
      </div>
      if @draft.value() is some(settings) { <Effect shown={shown} settings={settings}/> }
      <p class="muted">
        "Loads that are in the washer keep their pace, but go by the new number of dryers. Later days keep all this until it's changed again."
      </p>
      <footer>
        <button type="button" on.click={on.close()}>"Cancel"</button>
        <button class="primary">"Save"</button>
      </footer>
    </form>
  </dialog.Dialog>
}

view Effect(shown: Board, settings: Settings) {
  live latest = Server.what_if.try_settings(shown.day, settings)
  live tried = calls.keep_previous(@latest)

  <div class="effect stack" role="status">
    <p>
      "A wash takes {settings.pace * settings.compartments} min. The dryers keep up with loads that dry in {settings.pace * settings.dryers} min."
    </p>
    if not shown.rows.is_empty() and @tried.value is some(totals) {
      <Comparison before={shown.totals} after={totals}/>
    }
  </div>
}

// With a `dial`, it also says when the loads would all be dry.
pub view Comparison(before: Totals, after: Totals, dial: read Dial? = none) {
  <dl class="comparison">
    <Change label="Lateness" before={before.lateness} after={after.lateness}/>
    <Change label="Late loads" before={before.late_loads} after={after.late_loads} is_count/>
    <Change label="Stalled" before={before.stalled} after={after.stalled}/>
    if dial is some(clock) and before.last_ready is some(was) and after.last_ready is some(last) {
      <Change label="All dry by" before={was} after={last} dial={clock}/>
    }
  </dl>
}

// Less is better for each of these figures.
view Change(label: Str, before: Int, after: Int, is_count: Bool = false, dial: read Dial? = none) {
  fn written(amount: Int) -> Text {
    if dial is some(clock) { return clock.time(amount) }
    if is_count { "{amount}" } else { minutes.as_length(amount) }
  }

  <div>
    <dt>{label}</dt>
    <dd>
      if after != before { "{written(before)} → " }
      <strong class.success={after < before} class.danger={after > before}>{written(after)}</strong>
    </dd>
  </div>
}
