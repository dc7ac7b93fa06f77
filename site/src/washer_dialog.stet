// The shift lead's form for the washer's pace and dryers, which shows the effect before it's saved.
import calls
import editing { Draft }
import widgets/dialog
import ../../src/board { Board }
import ../../src/washer { Settings }
import ../../src/what_if
import ./comparison { Comparison }
import ./layout { Field }

pub view WasherDialog(shown: Board, on.close) {
  var draft = Draft.of(shown.settings)

  <dialog.Dialog aria-label="Washer and dryers" on.close={on.close()}>
    <form
      edits={edit @draft}
      key={"{shown.day}"}
      on.submit={
        await Server.washer.set_up(shown.day, form)
        on.close()
      }
    >
      <h2>"Washer and dryers"</h2>
      <div class="field-pairs">
        <Field label="Minutes between loads" type="number" value={edit @draft.pace} required/>
        <Field label="Dryers in service" type="number" value={edit @draft.dryers} required/>
        <Field label="Washer opens at" type="time" value={edit @draft.opens} required/>
        <Field label="Compartments" type="number" value={edit @draft.compartments} required/>
      </div>
      if @draft.value() is some(settings) { <Outlook shown={shown} settings={settings}/> }
      <p class="muted">
        "Loads that are in the washer keep their pace, but go by the new number of dryers. Later days keep all this until it's changed again."
      </p>
      <footer>
        <button type="button" on.click={on.close()}>"Cancel"</button>
        <button class="primary">"Save"</button>
      </footer>
    </form>
  </dialog.Dialog>
}

view Outlook(shown: Board, settings: Settings) {
  live latest = Server.what_if.try_settings(shown.day, settings)
  live tried = calls.keep_previous(@latest)

  <div class="effect stack" role="status">
    <p>
      "A wash takes {settings.pace * settings.compartments} min. The dryers keep up with loads that dry in {settings.pace * settings.dryers} min."
    </p>
    if not shown.rows.is_empty() and @tried.value is some(totals) {
      <Comparison before={shown.totals} after={totals}/>
    }
  </div>
}
