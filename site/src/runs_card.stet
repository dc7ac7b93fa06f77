// Says whose slow-drying loads stall the washer, and what that does to everyone else's.
import icons { Icon }
import locale
import time { Date }
import ../../share/minutes
import ../../src/board { Board }
import ../../src/rows { Card, Row }
import ../../src/runs { Run }
import ./load_row { color_number, is_leftover, number_on }

// Later runs are folded away, so that the order below stays in reach.
const most_shown = 3

pub view RunsCard(shown: Board) {
  var is_unfolded = false
  live all_rows = shown.leftovers + shown.rows
  live culprits = shown.culprits.filter(
    culprit => not shown.runs.any(run => say_the_same(run, culprit, @all_rows))
  )
  live listed = if @is_unfolded {
    shown.runs
  } else {
    always_listed(shown.runs, @culprits, @all_rows)
  }

  live folded = shown.runs.size - @listed.size

  <div class="card stack finding runs">
    <h2><Icon name={icons.octagon_pause}/>"What stalls the washer"</h2>
    if shown.runs.is_empty() and shown.culprits.is_empty() {
      if shown.totals.stalls > 0 {
        <p class="muted">
          "No one distributor's loads are the cause. Between them, they fill the dryers."
        </p>
      } else if shown.leftovers.any(row => row.timing.leaves > row.timing.washed) {
        <p class="muted">"Only an earlier day's loads wait for a dryer."</p>
      } else {
        <p class="muted">"Nothing does. Every load finds a free dryer."</p>
      }
    }
    for i, culprit in @culprits key i {
      <CulpritNote culprit={culprit} all_rows={@all_rows}/>
    }
    for i, run in @listed key i {
      <RunNote run={run} all_rows={@all_rows} day={shown.day}/>
    }
    if @folded > 0 {
      <button class="ghost" on.click={@is_unfolded = true}>
        "Show {@folded.with_noun("more run", "more runs")}"
      </button>
    }
  </div>
}

fn whose(run: Run, all_rows: [Row]) -> Text { all_rows[run.places[0]].card.distributor_id }

// Whether they name one distributor, for as much stall, and as many of each person's loads made
// late.
fn say_the_same(run: Run, other: Run, all_rows: [Row]) -> Bool {
  whose(run, all_rows) == whose(other, all_rows)
    and max(0, run.stall) == max(0, other.stall)
    and run.made_late.map(place => all_rows[place].card.distributor_id).sorted()
      == other.made_late.map(place => all_rows[place].card.distributor_id).sorted()
}

// A run that makes a load late is only folded away if its distributor is named for that above it.
fn always_listed(runs: [Run], culprits: [Run], all_rows: [Row]) -> List<Run> {
  named = culprits.filter(it => not it.made_late.is_empty()).map(it => whose(it, all_rows))
  first = min(most_shown, runs.size)
  runs[..first].list() + runs[first..].filter(
    run => not run.made_late.is_empty() and not named.has(whose(run, all_rows))
  )
}

view CulpritNote(culprit: Run, all_rows: [Row]) {
  card = all_rows[culprit.places[0]].card
  losses = costs_by_distributor(culprit, all_rows)
    .values()
    .filter(cost => cost.made_late > 0)
    .map(cost => "{cost.made_late} of {cost.card.distributor}'s loads")

  <div class="culprit color-{color_number(card)}">
    <p>
      <strong>"{card.distributor}'s slow loads"</strong>
      if culprit.stall > 0 {
        ", taken together, stall it for {minutes.as_length(culprit.stall)}."
      } else {
        ", taken together, add nothing to this day's minutes of stall."
      }
    </p>
    if losses.is_empty() {
      <p class="muted">"That makes nobody else's load late."</p>
    } else {
      <p class="danger">"That makes {locale.list(losses)} late."</p>
    }
  </div>
}

view RunNote(run: Run, all_rows: [Row], day: Date) {
  rows = run.places.map(place => all_rows[place])
  first = rows[0]

  <div class="run color-{color_number(first.card)}">
    <p>
      <strong>"{first.card.distributor}'s {run_name(rows)}"</strong>
      " ({numbers(rows, day)})"
      if run.stall > 0 {
        " stalls it for {minutes.as_length(run.stall)}."
      } else if is_leftover(first, day) {
        " stalls it ahead of this day's loads."
      } else {
        " makes it stall sooner."
      }
    </p>
    <p class="muted">{cost_to_others(run)}</p>
    <ul class="held-up">
      for id, cost in costs_by_distributor(run, all_rows) key id {
        <li>
          <span class="swatch color-{color_number(cost.card)}"></span>
          <span>"{cost.card.distributor}: {cost.held_up.with_noun("load", "loads")} held up"</span>
          if cost.made_late > 0 {
            <span class="badge danger">"{cost.made_late} made late"</span>
          }
        </li>
      }
    </ul>
  </div>
}

// `card` is that of one of the distributor's loads.
data Cost { card: Card, held_up: Int = 0, made_late: Int = 0 }

fn costs_by_distributor(run: Run, all_rows: [Row]) -> Map<Text, Cost> {
  var costs = Map<Text, Cost>()
  for place in run.held_up {
    card = all_rows[place].card
    edit cost = costs.get_or_insert(card.distributor_id, Cost { card })
    cost.held_up += 1
    if run.made_late.has(place) { cost.made_late += 1 }
  }

  costs
}

fn numbers(rows: [Row], day: Date) -> Text {
  (first, last) = (rows[0], rows[rows.size - 1])
  if rows.size == 1 { return "no. {number_on(day, first)}" }
  "no. {number_on(last.card.load.details.day, first)} to {number_on(day, last)}"
}

fn run_name(rows: [Row]) -> Text {
  linen = rows[0].card.load.details.linen
  is_alike = rows.all(row => row.card.load.details.linen == linen)
  contents = if is_alike { linen.label.lower_ascii() } else { "slow-drying linen" }
  if rows.size == 1 { "load of {contents}" } else { "run of {rows.size} loads of {contents}" }
}

fn cost_to_others(run: Run) -> Text {
  if run.held_up.is_empty() { return "That holds up nobody else." }
  held_up = "That holds up {run.held_up.size} of other people's loads"
  if run.made_late.is_empty() {
    "{held_up}."
  } else {
    "{held_up}, and makes {run.made_late.size} late."
  }
}
