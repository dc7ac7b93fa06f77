// One day's washing order, with its forecast.
import icons { Icon }
import locale
import time { Date }
import widgets/dialog
import ../../share/minutes
import ../../src/board { Board }
import ../../src/hospitals
import ../../src/loads { BookedLoad }
import ../../src/sample
import ../../src/suggested_order { SuggestedOrder }
import ../../src/unwashed { UnwashedDay }
import ./chart { Chart, Preview }
import ./layout { Shell }
import ./load_dialogs { LoadEditor, NewLoadDialog }
import ./order_list { OrderList, UnwashedList }
import ./runs_card { RunsCard }
import ./suggested_order_card { SuggestedOrderCard }
import ./suggested_swap_card { SuggestedSwapCard }
import ./time_zone_screen { TimeZoneHint }
import ./undo_notice { UndoNotice }
import ./washer_dialog { WasherDialog }

// With no day in the address, it's today at the laundry.
view DayScreen(day: Date? = none) at "/" in Shell {
  live shown = await Server.board.show(day)
  live my_hospitals = await Server.hospitals.mine()
  live cards = @shown.rows.map(row => row.card) + @shown.unwashed
  var is_adding = false
  var is_setting_up = false
  var preview = Preview.off
  var suggested: SuggestedOrder? = none
  var editing: BookedLoad? = none

  <title>"{day_name(@shown)} · Washing order"</title>
  <header>
    <DayHeading shown={@shown}/>
    <DayPicker shown={@shown}/>
    if @shown.is_open and @shown.is_lead {
      <button on.click={@is_setting_up = true}>
        <Icon name={icons.sliders_horizontal}/>"Washer and dryers"
      </button>
    }
    if @shown.is_open and not @my_hospitals.is_empty() {
      <button class.primary={not @shown.is_lead} on.click={@is_adding = true}>
        <Icon name={icons.plus}/>"Add loads"
      </button>
    }
  </header>
  if not @shown.unwashed_days.is_empty() { <UnwashedNotice days={@shown.unwashed_days}/> }
  if @shown.is_lead { <TimeZoneHint/> }
  if @shown.is_lead and @cards.any(card => card.is_sample and card.may_remove) {
    <SampleNotice day={@shown.day}/>
  }
  if @shown.overrun is some(minute) { <OverrunNotice until={@shown.dial.time(minute)}/> }
  if @cards.is_empty() { <EmptyDay shown={@shown}/> }
  if not @shown.rows.is_empty() { <Figures shown={@shown}/> }
  if not @shown.rows.is_empty() or not @shown.leftovers.is_empty() {
    <Chart
      shown={@shown}
      suggested={
        if @suggested is some(found) and found.proposal.day == @shown.day { found.rows } else { [] }
      }
      preview={@preview}
    />
  }
  if not @shown.rows.is_empty() {
    <div class="findings">
      <RunsCard shown={@shown}/>
      if @shown.is_lead and @shown.is_open {
        <SuggestedSwapCard shown={@shown} preview={edit @preview}/>
      }
    </div>
  }
  if @shown.is_lead {
    <SuggestedOrderCard
      chosen_day={day}
      shown={@shown}
      suggested={edit @suggested}
      preview={edit @preview}
    />
    <UndoNotice chosen_day={day} shown={@shown}/>
  }
  if not @shown.rows.is_empty() { <OrderList shown={@shown} on.edit={@editing = value}/> }
  if not @shown.unwashed.is_empty() {
    <UnwashedList cards={@shown.unwashed} on.edit={@editing = value}/>
  }

  if @is_setting_up {
    <WasherDialog shown={@shown} on.close={@is_setting_up = false}/>
  }
  if @is_adding {
    <NewLoadDialog day={@shown.day} choices={@my_hospitals} on.close={@is_adding = false}/>
  }

  // The editor is drawn here and not in its row, so that it stays open if the row moves.
  if @editing is some(load) {
    <LoadEditor opened={load} cards={@cards} choices={@my_hospitals} on.close={@editing = none}/>
  }
}

fn day_name(shown: Board) -> Text {
  match time.days_between(shown.today, shown.day) {
    -1 => "Yesterday"
    0 => "Today"
    1 => "Tomorrow"
    else => locale.date(shown.day, :weekday)
  }
}

view DayHeading(shown: Board) {
  <hgroup>
    <h1>{day_name(shown)}</h1>
    <p>
      {locale.date(shown.day, :full)}
      if shown.day == shown.today { " · {shown.dial.time(shown.minute)} at the laundry" }
    </p>
  </hgroup>
}

view DayPicker(shown: Board) {
  <nav class="row day-picker" aria-label="Days">
    if shown.day.plus_days(-1) is some(before) {
      <a class="button ghost icon" href="/?day={before}" aria-label="Previous day">
        <Icon name={icons.chevron_left}/>
      </a>
    }
    <a class="button ghost" href="/">"Today"</a>
    if shown.day.plus_days(1) is some(after) {
      <a class="button ghost icon" href="/?day={after}" aria-label="Next day">
        <Icon name={icons.chevron_right}/>
      </a>
    }
  </nav>
}

view EmptyDay(shown: Board) {
  <div class="empty">
    <Icon name={icons.washing_machine}/>
    if shown.day < shown.today {
      <p>
        {
          if shown.leftovers.is_empty() {
            "Nothing was washed on this day."
          } else {
            "No loads were started on this day."
          }
        }
      </p>
    } else {
      <p>"No loads are booked yet. They'll show here as distributors add them."</p>
    }
    if shown.is_lead and shown.is_open {
      <div class="row">
        <a class="button" href="/hospitals">"Set up hospitals"</a>
        <button on.click={await Server.sample.load(shown.day)}>"Try a sample day"</button>
      </div>
    }
  </div>
}

view SampleNotice(day: Date) {
  <div class="row">
    <span class="badge primary">"Sample"</span>
    <span class="muted">
      "This day has made-up loads, which you can edit as their distributors would."
    </span>
    <button
      class="link"
      on.click={
        if await dialog.confirm(
          "Clear the sample?",
          detail: "Real loads stay, and so do any that have been started.",
          accept: "Clear",
        ) {
          await Server.sample.clear(day)
        }
      }
    >
      "Clear the sample"
    </button>
  </div>
}

view UnwashedNotice(days: [UnwashedDay]) {
  total = days.sum(unwashed => unwashed.loads)

  <div class="alert danger unwashed-days" role="status">
    <p>
      <strong>
        if total == 1 {
          "1 load from the past seven days wasn't washed."
        } else {
          "{total} loads from the past seven days weren't washed."
        }
      </strong>
    </p>
    <ul>
      for unwashed in days key "{unwashed.day}" {
        <li>
          <a href="/?day={unwashed.day}">
            "{locale.date(unwashed.day, :weekday)}, {locale.date(unwashed.day, :month_and_day)}"
          </a>
          ": {unwashed.loads.with_noun("load", "loads")} for {locale.list(unwashed.hospitals)}"
        </li>
      }
    </ul>
  </div>
}

view OverrunNotice(until: Str) {
  <div class="row overrun">
    <span class="badge warning">"Overnight"</span>
    <span class="muted">
      "The day before's waiting loads would be in the washer or the dryers until {until}. This forecast doesn't allow for them, so its times may be too early."
    </span>
  </div>
}

view Figures(shown: Board) {
  live totals = shown.totals

  <dl class="stats">
    <div>
      <dt>"Loads"</dt>
      <dd>"{shown.rows.size}"</dd>
      <dd>"{shown.rows.count(row => row.started_at is not none)} started"</dd>
    </div>
    <div>
      <dt>"Washer stalled"</dt>
      <dd>{minutes.as_length(@totals.stalled)}</dd>
      <dd class={if @totals.stalls > 0 { "danger" } else { "success" }}>
        {@totals.stalls.with_noun("stall", "stalls")}
      </dd>
    </div>
    <div>
      <dt>"Lateness"</dt>
      <dd>{minutes.as_length(@totals.lateness)}</dd>
      <dd class={if @totals.late_loads > 0 { "danger" } else { "success" }}>
        {@totals.late_loads.with_noun("late load", "late loads")}
      </dd>
    </div>
    if @totals.last_ready is some(last) {
      <div>
        <dt>"All dry by"</dt>
        <dd>{shown.dial.time(last)}</dd>
        <dd>
          "{shown.settings.dryers.with_noun("dryer", "dryers")}, {shown.settings.pace} min pace"
        </dd>
      </div>
    }
  </dl>
}
