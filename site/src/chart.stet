// The day as a chart, with a lane for the washer, one for each dryer, and one for the trucks.
import icons { Icon }
import ../../share/minutes
import ../../src/board { Board }
import ../../src/rows { Row }
import ./load_row { color_number, is_leftover, number_on, title }
import ./timeline
import ./timeline { Axis, Truck }

// Beyond this many minutes, a load's number no longer fits on its bar.
const longest_readable = 200

const zoomed_pixels_a_minute = 7

// Which version of the day the chart draws.
pub table Preview | heading: Str {
  off             | "Stalls and dryers"
  swap            | "Stalls and dryers, after the swap"
  order           | "Stalls and dryers, in the suggested order"
}

// `suggested` has the rows of the suggested order, if one has been asked for.
pub view Chart(shown: Board, suggested: [Row], preview: Preview) {
  var wants_zoom = false
  live own = match preview {
    :swap if shown.swap is some(swap) => swap.rows
    :order if not suggested.is_empty() => suggested.list()
    else => shown.rows
  }

  live rows = shown.leftovers + @own
  live whole = timeline.axis_for(shown, suggested, false)
  live is_long = @whole.to - @whole.from > longest_readable
  live is_zoomed = @wants_zoom and @is_long
  live axis = timeline.axis_for(shown, suggested, @is_zoomed)
  live width = if @is_zoomed {
    (@axis.to - @axis.from) * zoomed_pixels_a_minute
  } else {
    max(720, least_width(@axis))
  }

  live dryers = max(shown.settings.dryers, (@rows.map(row => row.timing.dryer).max() else 0) + 1)
  live stalled = @rows.filter(row => row.timing.leaves > row.timing.washed)

  <section class="chart">
    <header>
      <h2>
        {if @own == shown.rows { Preview.off.heading } else { preview.heading }}
      </h2>
      <Legend shown={shown}/>
      if @is_long {
        <button class="small" aria-pressed={@wants_zoom} on.click={@wants_zoom = not @wants_zoom}>
          <Icon name={icons.zoom_in}/>
          "Zoom in"
        </button>
      }
    </header>
    <div class="timeline" tabindex="0" role="group" aria-label="Chart of the washer and dryers">
      <div class="lanes" style.min-width="{@width}px">
        <Backdrop
          axis={@axis}
          stalled={@stalled}
          now={if shown.day == shown.today { shown.minute } else { none }}
        />
        <Lane name="Washer">
          <WasherBars rows={@rows} axis={@axis} pace={shown.settings.pace}/>
        </Lane>
        for dryer in 0..@dryers {
          <Lane name="Dryer {dryer + 1}">
            for row in @rows if row.timing.dryer == dryer key row.card.load.id {
              <DryerBar row={row} axis={@axis}/>
            }
          </Lane>
        }
        <TruckLane trucks={timeline.trucks(@own, @axis)} axis={@axis}/>
      </div>
    </div>
  </section>
}

// Turning one preview on turns the other off.
pub view PreviewSwitch(label: Str, shows: Preview, edit preview: Preview) {
  <label>
    <input
      type="checkbox"
      role="switch"
      checked={@preview == shows}
      on.change={@preview = if checked { shows } else { :off }}
    />
    {label}
  </label>
}

// In pixels, so that the labels don't run together. Those after midnight are longer.
fn least_width(axis: Axis) -> Int {
  (margins, label) = (144, 7 * axis.time(axis.to).size)
  margins + label * (axis.to - axis.from) / axis.step
}

view Legend(shown: Board) {
  live distributors =
    Map.of(shown.leftovers + shown.rows, row => (row.card.distributor_id, row.card))

  <ul class="legend">
    for id, card in @distributors key id {
      <li><span class="swatch color-{color_number(card)}"></span>{card.distributor}</li>
    }
    if not shown.leftovers.is_empty() {
      <li><span class="swatch leftover"></span>"From an earlier day"</li>
    }
    <li><span class="swatch stall"></span>"Stall"</li>
    <li><span class="swatch overdue"></span>"Truck has left"</li>
  </ul>
}

// What runs down through every lane: the times, the stalls and the present.
view Backdrop(axis: Axis, stalled: [Row], now: Int?) {
  <div class="backdrop" aria-hidden="true">
    for tick in axis.ticks() {
      <div class="tick" style.left="{axis.at(tick)}%"><span>{axis.time(tick)}</span></div>
    }
    for row in stalled key row.card.load.id {
      <Bar class="band" axis={axis} from={row.timing.washed} to={row.timing.leaves}/>
    }
    if now is some(minute) and axis.has(minute) {
      <div class="now" style.left="{axis.at(minute)}%"><span>"Now"</span></div>
    }
  </div>
}

view Lane(name: Str, children: view()) {
  <div class="lane" role="group" aria-label={name}>
    <span class="lane-name" aria-hidden="true">{name}</span>
    <div class="track">children()</div>
  </div>
}

// A bar that began before the chart does is cut off there.
view Bar(axis: Axis, from: Int, to: Int, children: view(), ...div) {
  live left = max(from, axis.from)

  <div style.left="{axis.at(@left)}%" style.width="{axis.percent(to - @left)}%" ...>children()</div>
}

// Each load is drawn for its time in the last compartment, followed by any wait for a dryer.
view WasherBars(rows: [Row], axis: Axis, pace: Int) {
  for i, row in rows key row.card.load.id {
    (washed, leaves, number) = (row.timing.washed, row.timing.leaves, number_on(axis.day, row))
    arrives = max(washed - pace, rows.get(i - 1)?.timing.leaves else axis.from)
    if washed > axis.from {
      <Bar
        class="bar wash color-{color_number(row.card)}"
        class.leftover={is_leftover(row, axis.day)}
        axis={axis}
        from={arrives}
        to={washed}
        data-tip="Load {number} is washed at {axis.time(washed)}"
        aria-hidden="true"
      >
        <b>"{row.number}"</b>
      </Bar>
    }
    if leaves > max(washed, axis.from) {
      tip = "Stalled {axis.span(washed, leaves)}, while load {number} waits for a dryer"
      <Bar
        class="bar stall"
        axis={axis}
        from={washed}
        to={leaves}
        role="img"
        aria-label={tip}
        data-tip={tip}
      >
        <b>{minutes.as_length(leaves - washed)}</b>
      </Bar>
    }
  }
}

view DryerBar(row: Row, axis: Axis) {
  (leaves, ready) = (row.timing.leaves, row.timing.ready)
  late = if row.minutes_late > 0 { ", {minutes.as_length(row.minutes_late)} late" } else { "" }
  tip = "Load {number_on(axis.day, row)}: {title(row.card)}, dries {axis.span(leaves, ready)}{late}"

  <Bar
    class="bar dry color-{color_number(row.card)}"
    class.leftover={is_leftover(row, axis.day)}
    axis={axis}
    from={leaves}
    to={ready}
    role="img"
    aria-label={tip}
    data-tip={tip}
  >
    <b>"{row.number}"</b>
    <span>{row.card.load.details.linen.label}</span>
    if row.minutes_late > 0 {
      drawn = ready - max(leaves, axis.from)
      <i class="overdue" style.width="{min(100, row.minutes_late * 100 / drawn)}%"></i>
    }
  </Bar>
}

view TruckLane(trucks: [Truck], axis: Axis) {
  for line in 0..=(trucks.map(truck => truck.line).max() else -1) {
    <Lane name={if line == 0 { "Trucks" } else { "" }}>
      for truck in trucks if truck.line == line key truck.card.load.id {
        <TruckMark truck={truck} axis={axis}/>
      }
    </Lane>
  }
}

// The label ends at the minute that the truck leaves.
view TruckMark(truck: Truck, axis: Axis) {
  departs = truck.card.departs
  tip = "{truck.card.hospital} leaves at {axis.time(departs)}, with {truck.loads - truck.late_loads} of {truck.loads} ready"

  <Bar
    class="truck-mark"
    class.missed={truck.late_loads > 0}
    axis={axis}
    from={departs - timeline.label_room(axis)}
    to={departs}
    role="img"
    aria-label={tip}
    data-tip={tip}
  >
    <span>{truck.card.hospital}</span>
    <Icon name={icons.truck}/>
  </Bar>
}
