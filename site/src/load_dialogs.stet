// The forms that add loads and edit one.
import calls
import editing { Draft }
import time { Date }
import widgets/dialog
import widgets/toasts
import ../../share/linen { Linen }
import ../../share/minutes
import ../../src/hospitals { ListedHospital }
import ../../src/loads { BookedLoad, LoadCount, LoadDetails }
import ../../src/rows { Card }
import ../../src/what_if
import ./layout { Field }
import ./load_row { Verdict, midnight_warning }

pub view NewLoadDialog(day: Date, choices: [ListedHospital], on.close) {
  var draft = Draft<LoadDetails>.blank().preset((edit new) => {
    if choices.first() is some(hospital) { new.hospital_id.set(hospital.id) }
    new.linen.set(:sheets)
    new.drying.set(Linen.sheets.usual_drying)
    new.day.set(day)
    new.truck_day.set(day)
  })

  var count: LoadCount? = 1

  <dialog.Dialog aria-label="Add loads" on.close={on.close()}>
    <form
      edits={edit @draft}
      key={1}
      on.submit={
        await Server.loads.add(form)
        toasts.show("Added to the end of the order.", kind: :success)
        on.close()
      }
    >
      <h2>"Add loads"</h2>
      <LoadFields details={edit @draft} choices={choices}>
        <Field label="How many loads" name="count" type="number" value={edit @count} required/>
      </LoadFields>
      if @draft.value() is some(details) and @count is some(count) {
        <Outlook details={details} count={count}/>
      }
      <footer>
        <button type="button" on.click={on.close()}>"Cancel"</button>
        <button class="primary">"Add"</button>
      </footer>
    </form>
  </dialog.Dialog>
}

// What would become of these loads at the end of the order as it stands.
view Outlook(details: LoadDetails, count: LoadCount) {
  live latest = Server.what_if.try_loads(details, count)
  live tried = calls.keep_previous(@latest)

  if @tried.value is some(some(estimate)) {
    <div class="effect stack" role="status">
      <p>
        if count == 1 { "It would be ready at " } else { "The last would be ready at " }
        "{estimate.dial.time(estimate.ready)}. "
        <Verdict spare={estimate.spare}/>
      </p>
      if estimate.extra_stall > 0 {
        <p class="danger">
          "The washer would stall for {minutes.as_length(estimate.extra_stall)} more."
        </p>
      }
      if estimate.miss_midnight > 0 {
        <p class="danger">
          {midnight_warning}
          if count == 1 {
            "."
          } else if estimate.miss_midnight >= count {
            ": all of these loads."
          } else if estimate.miss_midnight == 1 {
            ": the last of these loads."
          } else {
            ": the last {estimate.miss_midnight} of these loads."
          }
        </p>
      }
    </div>
  }
}

// It follows the load among `cards`. If that goes, the form stays open, so that saving can say why.
pub view LoadEditor(opened: BookedLoad, cards: [Card], choices: [ListedHospital], on.close) {
  live load = cards.first_where(card => card.load.id == opened.id)?.load else opened
  var draft = Draft.of(@load.details)

  <dialog.Dialog aria-label="Edit a load" on.close={on.close()}>
    <form
      edits={edit @draft}
      key={@load.id}
      on.submit={
        await Server.loads.update(@load.details.day, @load.id, form)
        await on.close()
      }
    >
      <h2>"Edit a load"</h2>
      <LoadFields details={edit @draft} choices={choices} booked={@load.details}/>
      <footer>
        <button type="button" on.click={on.close()}>"Cancel"</button>
        <button class="primary">"Save"</button>
      </footer>
    </form>
  </dialog.Dialog>
}

// A default gives way to what the person has typed, or had `booked` before.
view LoadFields(
  edit details: Draft<LoadDetails>,
  choices: [ListedHospital],
  booked: LoadDetails? = none,
  children: view(),
) {
  var has_typed_drying = false
  var typed_truck_day: Date? = none

  fn suggest_drying() {
    is_unusual = booked is some(load) and load.drying != load.linen.usual_drying
    if @has_typed_drying or is_unusual { return }
    if @details.linen.value() is some(linen) { @details.drying.set(linen.usual_drying) }
  }

  // Most trucks leave on the day of washing, and none can leave before it.
  fn suggest_truck_day() {
    day = @details.day.value() else return
    given = @typed_truck_day else booked?.truck_day else day
    @details.truck_day.set(if given < day { day } else { given })
  }

  <label>
    "Hospital"
    <select value={edit @details.hospital_id}>
      for hospital in choices {
        <option value={hospital.id}>{hospital.details.name}</option>
      }
    </select>
  </label>
  <div class="field-pairs">
    <label>
      "Linen"
      <select value={edit @details.linen} on.change={suggest_drying()}>
        for linen in Linen.all { <option value={linen.name}>{linen.label}</option> }
      </select>
    </label>
    <Field
      label="Minutes to dry"
      type="number"
      value={edit @details.drying}
      on.input={@has_typed_drying = true}
      required
    />
    <Field label="Truck leaves at" type="time" value={edit @details.truck_time} required/>
    <Field
      label="Truck leaves on"
      type="date"
      value={edit @details.truck_day}
      on.change={@typed_truck_day = @details.truck_day.value()}
      required
    />
    <Field
      label="Wash on"
      type="date"
      value={edit @details.day}
      on.change={suggest_truck_day()}
      required
    />
    children()
  </div>
}
