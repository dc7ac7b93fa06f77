// A distributor's own loads on every day, to sort, search and filter.
import fields
import icons { Icon }
import locale
import time { Date }
import extra/data_table
import extra/data_table { DataTable }
import ../../src/hospitals
import ../../src/loads { BookedLoad }
import ../../src/my_loads { MyLoad, Stage }
import ./layout { Shell }
import ./load_dialogs { LoadEditor, NewLoadDialog }
import ./load_row { LoadMenu, MidnightMark, Verdict }

table stage_name(stage: Stage) -> Str {
  :waiting  => "Waiting"
  :started  => "Started"
  :dry      => "Should be dry"
  :unwashed => "Not washed"
}

// What the table sorts and filters by.
data Line {
  id: Text,
  day: Date,
  number: Int?,
  hospital: Text,
  linen: Text,
  stage: Text,
  ready: Moment?,
  truck: Moment,
  spare: Int?,
}

Line is fields.Fields

fn line_for(mine: MyLoad) -> Line {
  Line {
    id: mine.card.load.id,
    day: mine.card.load.details.day,
    number: mine.number,
    hospital: mine.card.hospital,
    linen: mine.card.load.details.linen.label,
    stage: stage_name(mine.stage),
    ready: mine.ready.map(ready => mine.dial.moment(ready)),
    truck: mine.dial.moment(mine.card.departs),
    spare: mine.ready.map(ready => mine.card.departs - ready),
  }
}

view MyLoadsScreen() at "/my-loads" in Shell {
  live listed = await Server.my_loads.list()
  live mine = @listed.loads
  live my_hospitals = await Server.hospitals.mine()
  var is_adding = false
  var editing: BookedLoad? = none

  <title>"My loads"</title>
  <header>
    <hgroup>
      <h1>"My loads"</h1>
      <p>{summary(@mine)}</p>
    </hgroup>
    if not @my_hospitals.is_empty() {
      <button class="primary" on.click={@is_adding = true}>
        <Icon name={icons.plus}/>"Add loads"
      </button>
    }
  </header>
  <LoadTable mine={@mine} on.edit={@editing = value}/>
  if @is_adding {
    <NewLoadDialog day={@listed.today} choices={@my_hospitals} on.close={@is_adding = false}/>
  }
  if @editing is some(load) {
    <LoadEditor
      opened={load}
      cards={@mine.map(it => it.card)}
      choices={@my_hospitals}
      on.close={@editing = none}
    />
  }
}

fn summary(mine: [MyLoad]) -> Text {
  unwashed = mine.count(it => it.stage is :unwashed)
  late = mine.count(it => it.ready is some(ready) and ready > it.card.departs)
  booked = "{(mine.size - unwashed).with_noun("load", "loads")} from today on, {late} late"
  if unwashed == 0 { "{booked}." } else { "{booked}. {unwashed} left unwashed on earlier days." }
}

view LoadTable(mine: [MyLoad], on.edit: BookedLoad) {
  live columns = [
    data_table.column("linen", "Linen", filter: true),
    data_table.column("hospital", "Hospital", filter: true),
    data_table.column("day", "Day"),
    data_table.column("number", "No."),
    data_table.column("stage", "Stage", filter: true),
    data_table.column("ready", "Ready", searchable: false),
    data_table.column("truck", "Truck", searchable: false),
    data_table.column("spare", "Forecast", searchable: false),
    data_table.actions_column("Actions"),
  ]
  live lines = mine.map(line_for)
  live table = data_table.table(@lines, line => line.id, @columns)

  <DataTable table={@table} label="My loads" empty="You have no loads booked.">
    view cell(line, field) {
      load = mine.first_where(it => it.card.load.id == line.id) else return
      match field {
        "day" => <a href="/?day={line.day}">{locale.date(line.day, :month_and_day)}</a>
        "stage" => {
          "{line.stage}"
          if load.misses_midnight { <MidnightMark/> }
        }
        "ready" => if load.ready is some(ready) { {load.dial.time(ready)} }
        "truck" => "{load.dial.time(load.card.departs)}"
        "spare" => if line.spare is some(spare) { <Verdict spare={spare}/> }
        "actions" => <LoadMenu
          card={load.card}
          name={name_of(line)}
          on.edit={on.edit(load.card.load)}
        />
        else => "{@table.cell_text(line, field)}"
      }
    }
  </DataTable>
}

fn name_of(line: Line) -> Text {
  day = locale.date(line.day, :month_and_day)
  if line.number is some(number) { "load {number} of {day}" } else { "the unwashed load of {day}" }
}
