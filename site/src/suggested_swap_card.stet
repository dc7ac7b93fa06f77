// The suggested swap, with what it gains and who would lose by it.
import calls
import icons { Icon }
import locale
import widgets/toasts
import ../../share/minutes
import ../../src/board { Board }
import ../../src/suggested_swap { SuggestedSwap }
import ../../src/what_if { LateLoad }
import ./chart { Preview, PreviewSwitch }
import ./comparison { Comparison, NewMidnightMarks }
import ./load_row { color_number, title }

pub view SuggestedSwapCard(shown: Board, edit preview: Preview) {
  <div class="card stack finding suggested-swap">
    <h2><Icon name={icons.arrow_up_down}/>"Suggested swap"</h2>
    if shown.swap is some(suggested) {
      <SwapDetails shown={shown} suggested={suggested} preview={edit @preview}/>
    } else if shown.totals.lateness == 0 {
      <p class="muted">{why_no_swap_is_needed(shown)}</p>
    } else if shown.rows.any(row => row.is_pinned) {
      <p class="muted">"No single swap of unpinned loads would reduce the lateness."</p>
    } else {
      <p class="muted">"No single swap of waiting loads would reduce the lateness."</p>
    }
  </div>
}

// A load that isn't washed misses its truck, though it adds no lateness.
fn why_no_swap_is_needed(shown: Board) -> Text {
  miss_midnight = shown.rows.count(row => row.misses_midnight)
  if miss_midnight > 0 {
    "There's no lateness for a swap to reduce, but {miss_midnight.with_noun("load", "loads")} won't go in before midnight."
  } else if not shown.unwashed_days.is_empty() {
    "There's no lateness today for a swap to reduce, but not all earlier loads were washed."
  } else {
    "Every load makes its truck, so there's nothing to swap."
  }
}

view SwapDetails(shown: Board, suggested: SuggestedSwap, edit preview: Preview) {
  live decision = calls.deciding_on(suggested.pair)
  live pair = shown.rows.filter(
    row => row.card.load == suggested.pair.first or row.card.load == suggested.pair.second
  )
  live effect = suggested.effect

  <ul class="pair">
    for row in @pair key row.number {
      <li>
        <span class="place color-{color_number(row.card)}">"{row.number}"</span>
        <span>{title(row.card)}</span>
      </li>
    }
  </ul>
  <Comparison before={@effect.before} after={@effect.after}/>
  if not @effect.newly_late.is_empty() {
    <p class="warning">"It would make {locale.list(@effect.newly_late.map(loss))}."</p>
  }
  <NewMidnightMarks count={@effect.newly_miss_midnight}/>
  <div class="row">
    <button
      class="primary"
      on.click={
        await Server.suggested_swap.follow(@decision.seen)
        @preview = :off
        toasts.show("The loads have been swapped.", kind: :success)
      }
    >
      "Swap them"
    </button>
    <PreviewSwitch label="Preview on the chart" shows={:swap} preview={edit @preview}/>
  </div>
}

fn loss(load: LateLoad) -> Text {
  "load {load.number} late by {minutes.as_length(load.minutes_late)}"
}
