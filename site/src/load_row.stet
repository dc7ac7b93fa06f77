// One load in a list.
import calls
import icons { Icon }
import locale
import time { Date }
import widgets/dialog
import widgets/menus
import ../../share/dial { Dial }
import ../../share/minutes
import ../../src/loads
import ../../src/rows { Card, Row }

// The style sheet has this many colors for distributors.
const color_count = 8

pub fn color_number(card: Card) -> Int { card.color % color_count }

// Gives "Towels for Mercy".
pub fn title(card: Card) -> Text { "{card.load.details.linen.label} for {card.hospital}" }

pub fn is_leftover(row: Row, day: Date) -> Bool { row.card.load.details.day != day }

// Gives "3", or "3 of Mar 1" for a load from before `day`.
pub fn number_on(day: Date, row: Row) -> Text {
  if not is_leftover(row, day) { return "{row.number}" }
  "{row.number} of {locale.date(row.card.load.details.day, :month_and_day)}"
}

pub const midnight_warning = "Won't go in before midnight"

// The children are the load's buttons.
pub view LoadLine(row: Row, dial: Dial, children: view()) {
  live timing = row.timing
  live stall = @timing.leaves - @timing.washed

  <div class="load-line" class.stalled={@stall > 0}>
    <span class="place color-{color_number(row.card)}">"{row.number}"</span>
    <LoadName card={row.card} started_at={row.started_at.map(minute => dial.time(minute))}>
      if row.is_pinned { <PinMark/> }
      if row.misses_midnight { <MidnightMark/> }
    </LoadName>
    <Fact label="Leaves washer" class="leaves">
      {dial.time(@timing.leaves)}
      if @stall > 0 {
        <small class="danger">"after a stall of {minutes.as_length(@stall)}"</small>
      }
    </Fact>
    <Fact label="Drying" class="drying">
      "{row.card.load.details.drying} min"
      if row.is_slow {
        <span class="warning" data-tip="The dryers can't keep up with a run of these">
          " · slow"
        </span>
      }
      <small>"Dryer {@timing.dryer + 1}"</small>
    </Fact>
    <Fact label="Ready" class="ready"><strong>{dial.time(@timing.ready)}</strong></Fact>
    <Fact label="Truck" class="truck">{dial.time(row.card.departs)}</Fact>
    <span class="verdict"><Verdict spare={row.card.departs - @timing.ready}/></span>
    <span class="row actions">children()</span>
  </div>
}

// On a wide screen the column's heading names the fact, and only a screen reader gets its label.
view Fact(label: Str, children: view(), ...div) {
  <div class="fact" ...>
    <span class="label">{label}</span>
    <span class="value">children()</span>
  </div>
}

pub view LoadName(card: Card, started_at: Text? = none, children: view()) {
  <div class="load-name">
    <strong>{title(card)}</strong>
    <small>
      {card.distributor}
      if started_at is some(clock) { " · started {clock}" }
    </small>
    children()
  </div>
}

pub view PinMark() {
  <span class="badge primary pin" data-tip="Suggestions leave this load at its number">
    <Icon name={icons.pin}/>"Pinned"
  </span>
}

pub view MidnightMark() {
  <span class="badge danger midnight">{midnight_warning}</span>
}

// A load that has less than this to spare would be made late by one short stall.
const tight_margin = 10

// `spare` is the minutes from a load's being ready until its truck leaves.
pub view Verdict(spare: Int) {
  if spare < 0 {
    <span class="badge danger">"{minutes.as_length(-spare)} late"</span>
  } else if spare < tight_margin {
    <span class="badge warning">"{spare} min to spare"</span>
  } else {
    <span class="badge success">"On time"</span>
  }
}

// `name` tells this load from others that are alike. The children are more items for the menu.
pub view LoadMenu(card: Card, name: Str, on.edit, children: view()) {
  live decision = calls.deciding_on(card.load)

  action remove() {
    skip if running

    if await dialog.confirm(
      "Remove {name}?",
      detail: title(card),
      accept: "Remove",
      is_destructive: true,
    ) {
      await Server.loads.remove(@decision.seen)
    }
  }

  if card.may_edit or card.may_remove {
    <menus.Menu class="ghost icon" aria-label="Change {name}">
      view label() { <Icon name={icons.ellipsis}/> }
      children()
      if card.may_edit {
        <menus.MenuItem on.click={on.edit()}>"Edit…"</menus.MenuItem>
      }
      if card.may_remove {
        <menus.MenuItem on.click={remove()}>"Remove…"</menus.MenuItem>
      }
    </menus.Menu>
  }
}
