// The hospitals and their distributors, which a shift lead can change.
import calls
import editing { Draft }
import icons { Icon }
import extra/data_table
import widgets/dialog
import ../../src/account
import ../../src/hospitals { HospitalDetails, ListedHospital }
import ../../src/people
import ./layout { Field, Shell }

view HospitalsScreen() at "/hospitals" in Shell {
  live me = await Server.account.me()
  live all = await Server.hospitals.list()
  live columns = [
    data_table.column("details.name", "Hospital"),
    data_table.column("distributor", "Distributor"),
    data_table.actions_column("Actions", width: 110),
  ]
  live table =
    data_table.table(@all, it => it.id, @columns, default_sort: "details.name", is_paged: false)
  var is_adding = false

  <title>"Hospitals"</title>
  <header>
    <hgroup>
      <h1>"Hospitals"</h1>
      <p>"Only a hospital's distributor can add and edit its loads."</p>
    </hgroup>
    if @me.is_lead {
      <button class="primary" on.click={@is_adding = true}>
        <Icon name={icons.plus}/>
        "Add a hospital"
      </button>
    }
  </header>
  <data_table.Table table={@table} label="Hospitals" empty="There are no hospitals yet.">
    view cell(hospital, field) {
      if field != "actions" {
        {@table.cell_text(hospital, field)}
      } else if @me.is_lead {
        <HospitalButtons hospital={hospital}/>
      }
    }
  </data_table.Table>
  if @is_adding { <NewHospitalDialog on.close={@is_adding = false}/> }
}

view HospitalButtons(hospital: ListedHospital) {
  live name = hospital.details.name
  live decision = calls.deciding_on(hospital)
  var is_editing = false

  <button
    class="ghost icon"
    aria-label="Edit {@name}"
    data-tip="Edit"
    on.click={@is_editing = true}
  >
    <Icon name={icons.pencil}/>
  </button>
  <button
    class="ghost icon"
    aria-label="Remove {@name}"
    data-tip="Remove"
    on.click={
      if await dialog.confirm("Remove {@name}?", accept: "Remove", is_destructive: true) {
        await Server.hospitals.remove(@decision.seen)
      }
    }
  >
    <Icon name={icons.trash}/>
  </button>
  if @is_editing {
    <HospitalEditor hospital={hospital} on.close={@is_editing = false}/>
  }
}

view NewHospitalDialog(on.close) {
  var draft = Draft<HospitalDetails>.blank()

  <dialog.Dialog aria-label="Add a hospital" on.close={on.close()}>
    <form
      edits={edit @draft}
      key={1}
      on.submit={
        _ = await Server.hospitals.add(form)
        on.close()
      }
    >
      <h2>"Add a hospital"</h2>
      <HospitalFields details={edit @draft} on.cancel={on.close()}/>
    </form>
  </dialog.Dialog>
}

view HospitalEditor(hospital: ListedHospital, on.close) {
  var draft = Draft.of(hospital.details)

  <dialog.Dialog aria-label="Edit a hospital" on.close={on.close()}>
    <form
      edits={edit @draft}
      key={hospital.id}
      on.submit={
        await Server.hospitals.update(hospital.id, form)
        on.close()
      }
    >
      <h2>"Edit a hospital"</h2>
      <HospitalFields details={edit @draft} current={hospital} on.cancel={on.close()}/>
    </form>
  </dialog.Dialog>
}

view HospitalFields(
  edit details: Draft<HospitalDetails>,
  current: ListedHospital? = none,
  on.cancel,
) {
  live everyone = Server.people.list()
  live choices = (@everyone else []).filter(person => not person.is_disabled)

  <Field label="Name" value={edit @details.name} required autofocus/>
  <div>
    <label>
      "Distributor"
      <select value={edit @details.distributor_id} required>
        if current is some(hospital) {
          <option value={hospital.details.distributor_id}>{hospital.distributor}</option>
        } else {
          <option value="">"Choose someone"</option>
        }
        // Anyone can give any name when they join, so the address says who they are.
        for person in @choices if person.id != current?.details.distributor_id {
          <option value={person.id}>"{person.name} ({person.email})"</option>
        }
      </select>
    </label>
  </div>
  <p class="muted">"They'll see the whole washing order, and look after this hospital's loads."</p>
  <footer>
    <button type="button" on.click={on.cancel()}>"Cancel"</button>
    <button class="primary">"Save"</button>
  </footer>
}
