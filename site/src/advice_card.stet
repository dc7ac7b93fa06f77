// The suggested swap, with what it gains and who would lose by it.
import calls
import icons { Icon }
import locale
import widgets/toasts
import ../../share/minutes
import ../../src/advice { Advice }
import ../../src/board { Board, Row }
import ./load_row { color_number, title }
import ./washer_dialog { Comparison }

pub view AdviceCard(shown: Board, edit shows_swap: Bool) {
  <div class="card stack finding advice">
    <h2><Icon name={icons.arrow_up_down}/>"Suggested swap"</h2>
    if shown.advice is some(suggested) {
      <Suggestion shown={shown} suggested={suggested} shows_swap={edit @shows_swap}/>
    } else if shown.totals.lateness == 0 {
      <p class="muted">"Every load makes its truck, so there's nothing to swap."</p>
    } else if shown.rows.any(row => row.is_pinned) {
      <p class="muted">"No single swap of unpinned loads would reduce the lateness."</p>
    } else {
      <p class="muted">"No single swap of waiting loads would reduce the lateness."</p>
    }
  </div>
}

view Suggestion(shown: Board, suggested: Advice, edit shows_swap: Bool) {
  live decision = calls.deciding_on(suggested.pair)
  live pair = shown.rows.filter(
    row => row.card.load == suggested.pair.first or row.card.load == suggested.pair.second
  )
  live newly_late = suggested.rows.filter(
    row => row.minutes_late > 0 and shown.rows[row.number - 1].minutes_late == 0
  )

  <ul class="pair">
    for row in @pair key row.number {
      <li>
        <span class="place color-{color_number(row.card)}">"{row.number}"</span>
        <span>{title(row.card)}</span>
      </li>
    }
  </ul>
  <Comparison before={shown.totals} after={suggested.totals}/>
  if not @newly_late.is_empty() {
    <p class="warning">"It would make {locale.list(@newly_late.map(loss))}."</p>
  }
  <div class="row">
    <button
      class="primary"
      on.click={
        await Server.advice.follow(@decision.seen)
        @shows_swap = false
        toasts.show("The loads have been swapped.", kind: :success)
      }
    >
      "Swap them"
    </button>
    <label>
      <input type="checkbox" role="switch" checked={edit @shows_swap}/>"Preview on the chart"
    </label>
  </div>
}

fn loss(row: Row) -> Text {
  "load {row.number} late by {minutes.as_length(row.minutes_late)}"
}
