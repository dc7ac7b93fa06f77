// Shows what a change would do to the day, before it's made.
import ../../share/dial { Dial }
import ../../share/minutes
import ../../src/totals { Totals }
import ./load_row { midnight_warning }

// With a `dial`, it also says when the loads would all be dry.
pub view Comparison(before: Totals, after: Totals, dial: read Dial? = none) {
  <dl class="comparison">
    <Change label="Lateness" before={before.lateness} after={after.lateness}/>
    <Change label="Late loads" before={before.late_loads} after={after.late_loads} is_count/>
    <Change label="Stalled" before={before.stalled} after={after.stalled}/>
    if dial is some(clock) and before.last_ready is some(was) and after.last_ready is some(last) {
      <Change label="All dry by" before={was} after={last} dial={clock}/>
    }
  </dl>
}

// Less is better for each of these figures.
view Change(label: Str, before: Int, after: Int, is_count: Bool = false, dial: read Dial? = none) {
  fn written(amount: Int) -> Text {
    if dial is some(clock) { return clock.time(amount) }
    if is_count { "{amount}" } else { minutes.as_length(amount) }
  }

  <div>
    <dt>{label}</dt>
    <dd>
      if after != before { "{written(before)} → " }
      <strong class.success={after < before} class.danger={after > before}>{written(after)}</strong>
    </dd>
  </div>
}

// For a change of order that would give `count` more loads the midnight mark.
pub view NewMidnightMarks(count: Int) {
  if count > 0 {
    <p class="warning">
      "{count.with_noun("load", "loads")} would newly be marked \"{midnight_warning}\"."
    </p>
  }
}
