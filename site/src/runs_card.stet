// Says whose slow-drying loads stall the washer, and what that does to everyone else's.
import icons { Icon }
import locale
import time { Date }
import ../../share/minutes
import ../../src/blame { Harm }
import ../../src/board { Board }
import ../../src/culprits { Culprit }
import ../../src/rows { Card, Row }
import ../../src/runs { Run }
import ./load_row { color_number, is_leftover, number_on }

// Later runs are folded away, so that the order below stays in reach.
const most_shown = 3

pub view RunsCard(shown: Board) {
  var is_unfolded = false
  live all_rows = shown.leftovers + shown.rows
  live culprits = shown.culprits.filter(
    culprit => not shown.runs.any(run => say_the_same(run, culprit, @all_rows))
  )
  live listed = if @is_unfolded { shown.runs } else { always_listed(shown.runs, @culprits) }
  live folded = shown.runs.size - @listed.size

  <div class="card stack finding runs">
    <h2><Icon name={icons.octagon_pause}/>"What stalls the washer"</h2>
    if shown.runs.is_empty() and shown.culprits.is_empty() {
      if shown.totals.stalls > 0 {
        <p class="muted">
          "No one distributor's loads are the cause. Between them, they fill the dryers."
        </p>
      } else if shown.leftovers.any(row => row.timing.leaves > row.timing.washed) {
        <p class="muted">"Only an earlier day's loads wait for a dryer."</p>
      } else {
        <p class="muted">"Nothing does. Every load finds a free dryer."</p>
      }
    }
    for i, culprit in @culprits key i {
      <CulpritNote culprit={culprit} all_rows={@all_rows}/>
    }
    for i, run in @listed key i {
      <RunNote run={run} all_rows={@all_rows} day={shown.day}/>
    }
    if @folded > 0 {
      <button class="ghost" on.click={@is_unfolded = true}>
        "Show {@folded.with_noun("more run", "more runs")}"
      </button>
    }
  </div>
}

// Whether they name one distributor, for as much stall, and as many of each person's loads made
// late.
fn say_the_same(run: Run, culprit: Culprit, all_rows: [Row]) -> Bool {
  run.whose == culprit.whose
    and max(0, run.harm.stall) == max(0, culprit.harm.stall)
    and run.harm.made_late.map(place => all_rows[place].card.distributor_id).sorted()
      == culprit.harm.made_late.map(place => all_rows[place].card.distributor_id).sorted()
}

// A run that makes a load late is only folded away if its distributor is named for that above it.
fn always_listed(runs: [Run], culprits: [Culprit]) -> List<Run> {
  named = culprits.filter(it => not it.harm.made_late.is_empty()).map(it => it.whose)
  first = min(most_shown, runs.size)
  runs[..first].list()
    + runs[first..].filter(run => not run.harm.made_late.is_empty() and not named.has(run.whose))
}

view CulpritNote(culprit: Culprit, all_rows: [Row]) {
  card = all_rows[culprit.slow_loads[0]].card
  losses = shares_of(culprit.harm, all_rows)
    .values()
    .filter(share => share.made_late > 0)
    .map(share => "{share.made_late} of {share.card.distributor}'s loads")

  <div class="culprit color-{color_number(card)}">
    <p>
      <strong>"{card.distributor}'s slow loads"</strong>
      if culprit.harm.stall > 0 {
        ", taken together, stall it for {minutes.as_length(culprit.harm.stall)}."
      } else {
        ", taken together, add nothing to this day's minutes of stall."
      }
    </p>
    if losses.is_empty() {
      <p class="muted">"That makes nobody else's load late."</p>
    } else {
      <p class="danger">"That makes {locale.list(losses)} late."</p>
    }
  </div>
}

view RunNote(run: Run, all_rows: [Row], day: Date) {
  rows = run.places.map(place => all_rows[place])
  first = rows[0]

  <div class="run color-{color_number(first.card)}">
    <p>
      <strong>"{first.card.distributor}'s {run_name(rows)}"</strong>
      " ({numbers(rows, day)})"
      if run.harm.stall > 0 {
        " stalls it for {minutes.as_length(run.harm.stall)}."
      } else if is_leftover(first, day) {
        " stalls it ahead of this day's loads."
      } else {
        " makes it stall sooner."
      }
    </p>
    <p class="muted">{harm_to_others(run.harm)}</p>
    <ul class="held-up">
      for id, share in shares_of(run.harm, all_rows) key id {
        <li>
          <span class="swatch color-{color_number(share.card)}"></span>
          <span>
            "{share.card.distributor}: {share.held_up.with_noun("load", "loads")} held up"
          </span>
          if share.made_late > 0 {
            <span class="badge danger">"{share.made_late} made late"</span>
          }
        </li>
      }
    </ul>
  </div>
}

// What one other distributor bears of the harm. `card` is that of one of their loads.
data Share { card: Card, held_up: Int = 0, made_late: Int = 0 }

fn shares_of(harm: Harm, all_rows: [Row]) -> Map<Text, Share> {
  var shares = Map<Text, Share>()
  for place in harm.held_up {
    card = all_rows[place].card
    edit share = shares.get_or_insert(card.distributor_id, Share { card })
    share.held_up += 1
    if harm.made_late.has(place) { share.made_late += 1 }
  }

  shares
}

fn numbers(rows: [Row], day: Date) -> Text {
  (first, last) = (rows[0], rows[rows.size - 1])
  if rows.size == 1 { return "no. {number_on(day, first)}" }
  "no. {number_on(last.card.load.details.day, first)} to {number_on(day, last)}"
}

fn run_name(rows: [Row]) -> Text {
  linen = rows[0].card.load.details.linen
  is_alike = rows.all(row => row.card.load.details.linen == linen)
  contents = if is_alike { linen.label.lower_ascii() } else { "slow-drying linen" }
  if rows.size == 1 { "load of {contents}" } else { "run of {rows.size} loads of {contents}" }
}

fn harm_to_others(harm: Harm) -> Text {
  if harm.held_up.is_empty() { return "That holds up nobody else." }
  held_up = "That holds up {harm.held_up.size} of other people's loads"
  if harm.made_late.is_empty() {
    "{held_up}."
  } else {
    "{held_up}, and makes {harm.made_late.size} late."
  }
}
