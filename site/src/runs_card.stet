// Says whose slow-drying loads stall the washer, and what that does to everyone else's.
import icons { Icon }
import ../../share/minutes
import ../../src/board { Board, Row }
import ../../src/runs { Run }
import ./load_row { color_number }

const most_shown = 3

pub view RunsCard(shown: Board) {
  <div class="card stack finding runs">
    <h2><Icon name={icons.octagon_pause}/>"What stalls the washer"</h2>
    if shown.totals.stalls == 0 {
      <p class="muted">"Nothing does. Every load finds a free dryer."</p>
    } else if shown.runs.is_empty() {
      <p class="muted">
        "No one distributor's loads are the cause. Between them, they fill the dryers."
      </p>
    }
    for i, run in shown.runs if i < most_shown key i {
      <RunNote run={run} rows={run.places.map(place => shown.rows[place])}/>
    }
    if shown.runs.size > most_shown {
      <p class="muted">
        "And {(shown.runs.size - most_shown).with_noun("more run", "more runs")}."
      </p>
    }
  </div>
}

view RunNote(run: Run, rows: [Row]) {
  (first, last) = (rows[0], rows[rows.size - 1])

  <div class="run color-{color_number(first.card)}">
    <p>
      <strong>"{first.card.distributor}'s {run_name(rows)}"</strong>
      if rows.size == 1 {
        " (no. {first.number})"
      } else {
        " (no. {first.number} to {last.number})"
      }
      " stalls it for {minutes.as_length(run.stall)}."
    </p>
    <p class="muted">{cost_to_others(run)}</p>
  </div>
}

fn run_name(rows: [Row]) -> Text {
  linen = rows[0].card.load.details.linen
  is_alike = rows.all(row => row.card.load.details.linen == linen)
  contents = if is_alike { linen.label.lower_ascii() } else { "slow-drying linen" }
  if rows.size == 1 { "load of {contents}" } else { "run of {rows.size} loads of {contents}" }
}

fn cost_to_others(run: Run) -> Text {
  if run.held_up == 0 { return "That holds up nobody else." }
  held_up = "That holds up {run.held_up} of other people's loads"
  if run.made_late == 0 { "{held_up}." } else { "{held_up}, and makes {run.made_late} late." }
}
