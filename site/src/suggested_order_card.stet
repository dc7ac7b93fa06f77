// Asks for a whole new order, and shows what it would do before it's used.
import fields
import icons { Icon }
import locale
import time { Date }
import extra/data_table
import widgets/toasts
import ../../share/dial { Dial }
import ../../share/minutes
import ../../src/board { Board }
import ../../src/rows { Row }
import ../../src/suggested_order { SuggestedOrder, Truck }
import ./chart { Preview, PreviewSwitch }
import ./comparison { Comparison, NewMidnightMarks }
import ./load_row { MidnightMark, PinMark, Verdict, color_number, title }

data Refusal { day: Date, reason: Text }

// The suggestion isn't a live query, since it's slow and mustn't change while it's being read. It
// goes when another day is chosen, but not at midnight, so that using it can say why it's refused.
pub view SuggestedOrderCard(
  chosen_day: Date?,
  shown: Board,
  edit suggested: SuggestedOrder?,
  edit preview: Preview,
) {
  var refusal: Refusal? = none
  var searched_in_vain: Board? = none
  live may_ask = shown.is_open and not shown.rows.is_empty()
  live has_asked = (@suggested?.proposal.day else @refusal?.day) == shown.day

  fn clear() {
    (@suggested, @refusal, @searched_in_vain) = (none, none, none)
  }

  task leave_behind {
    restart on chosen_day

    ask.stop()
    clear()
  }

  action ask() {
    skip if running

    clear()
    @suggested = await Server.suggested_order.ask(shown.day)
    if @suggested is none { @searched_in_vain = shown }
  }

  action follow() {
    skip if running

    proposal = @suggested?.proposal else return
    await Server.suggested_order.follow(proposal) catch e {
      if e.kind is not :invalid { fail e }
      (@suggested, @refusal) = (none, Refusal { day: proposal.day, reason: e.message })
      Server.refresh()
      return
    }

    (@suggested, @preview) = (none, :off)
    toasts.show("The new order has been saved.", kind: :success)
  }

  if @may_ask or @suggested is not none or @refusal is not none {
    <div class="card stack finding suggested-order">
      <header class="row">
        <h2><Icon name={icons.list_ordered}/>"Suggested order"</h2>
        if @may_ask {
          <button aria-busy={ask.running} on.click={ask()}>
            if @has_asked { "Suggest again" } else { "Suggest an order" }
          </button>
        }
      </header>
      if @suggested is some(found) {
        <Effects found={found}/>
        <div class="row">
          <button class="primary" aria-busy={follow.running} on.click={follow()}>
            "Use this order"
          </button>
          <PreviewSwitch
            label="Show this order on the chart"
            shows={:order}
            preview={edit @preview}
          />
          <button class="ghost end" on.click={clear()}>"Dismiss"</button>
        </div>
        <NewOrder rows={found.rows} dial={found.dial}/>
      } else if @refusal is some(refused) {
        <p class="alert danger" role="alert">"{refused.reason} Nothing was saved."</p>
      } else {
        <p class="muted" role="status">
          if ask.running {
            "Looking for a better order…"
          } else if @searched_in_vain is some(searched) and have_same_loads(searched, shown) {
            "No better order was found."
          } else {
            "Rearranges the waiting loads around those that are pinned. You'll see the order before it's used."
          }
        </p>
      }
    </div>
  }
}

fn have_same_loads(one: Board, other: Board) -> Bool {
  one.settings == other.settings
    and one.rows.map(row => (row.card.load, row.is_pinned))
      == other.rows.map(row => (row.card.load, row.is_pinned))
}

view Effects(found: SuggestedOrder) {
  <p class="muted">
    "For {locale.date(found.proposal.day, :month_and_day)}, as things stood at {minutes.as_time(found.asked_at)}."
  </p>
  <Comparison before={found.effect.before} after={found.effect.after} dial={found.dial}/>
  if not found.trucks.is_empty() {
    <dl class="trucks">
      <dt>"Loads that make their truck"</dt>
      for i, truck in found.trucks key i {
        <dd class.danger={truck.after < truck.before}>{truck_change(truck, found.dial)}</dd>
      }
    </dl>
  }
  if found.effect.newly_late.size > 0 {
    <p class="warning">
      "{found.effect.newly_late.size.with_noun("punctual load", "punctual loads")} would become late."
    </p>
  }
  <NewMidnightMarks count={found.effect.newly_miss_midnight}/>
}

// Gives "Royal 06:50: 0 of 3 → 3 of 3".
fn truck_change(truck: Truck, dial: Dial) -> Text {
  Truck { hospital, departs, loads, before, after } = truck
  "{hospital} {dial.time(departs)}: {before} of {loads} → {after} of {loads}"
}

data Line { number: Int, name: Text, was: Int, ready: Int, truck: Int, spare: Int }

Line is fields.Fields

fn line_for(row: Row, number: Int) -> Line {
  (ready, truck) = (row.timing.ready, row.card.departs)
  Line { number, name: title(row.card), was: row.number, ready, truck, spare: truck - ready }
}

// It's all on one page, and can't be sorted, since that would hide the order.
view NewOrder(rows: [Row], dial: Dial) {
  live columns = [
    data_table.column("number", "New no.", sortable: false, width: 80),
    data_table.column("name", "Load", sortable: false),
    data_table.column("was", "Present no.", sortable: false, width: 110),
    data_table.column("ready", "Ready", sortable: false, width: 100),
    data_table.column("truck", "Truck", sortable: false, width: 100),
    data_table.column("spare", "Forecast", sortable: false, width: 150),
  ]
  live lines = List.filled_by(rows.size, i => line_for(rows[i], i + 1))
  live table = data_table.table(@lines, line => "{line.number}", @columns, data_table.Query {
    page_size: rows.size,
  })

  <data_table.Table table={@table} label="Suggested order" style.max-height="28rem">
    view cell(line, field) {
      row = rows.get(line.number - 1) else return
      match field {
        "name" => <span class="row">
          {line.name}
          if row.started_at is not none { <span class="badge started">"Started"</span> }
          if row.is_pinned { <PinMark/> }
          if row.misses_midnight { <MidnightMark/> }
        </span>
        "was" => <span class="place color-{color_number(row.card)}">"{line.was}"</span>
        "ready" => <strong>{dial.time(line.ready)}</strong>
        "truck" => "{dial.time(line.truck)}"
        "spare" => <Verdict spare={line.spare}/>
        else => "{@table.cell_text(line, field)}"
      }
    }
  </data_table.Table>
}
