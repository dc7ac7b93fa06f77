// The loads in the order that they go through the washer. A shift lead can drag those that wait.
import calls
import icons { Icon }
import extra/sortable { Sortable }
import widgets/dialog
import widgets/menus
import ../../share/dial { Dial }
import ../../share/reorder
import ../../src/board { Board }
import ../../src/loads { BookedLoad }
import ../../src/order
import ../../src/rows { Card, Row }
import ./load_row { LoadLine, LoadMenu, LoadName, title }

// Earlier ones are folded away while there's a queue, so that it stays in reach all day.
const started_shown = 3

pub view OrderList(shown: Board, on.edit: BookedLoad) {
  live started = shown.rows.filter(row => row.started_at is not none)
  live waiting = shown.rows.filter(row => row.started_at is none)
  live may_order = shown.is_lead and shown.is_open
  var is_unfolded = false
  live folded = if @is_unfolded or @waiting.is_empty() {
    0
  } else {
    max(0, @started.size - started_shown)
  }

  <section class="order">
    <hgroup>
      <h2>"Washing order"</h2>
      if @may_order {
        <p>
          "Drag a load to move it, or pin it so that suggestions don't. Once it's started, its place is fixed."
        </p>
      }
    </hgroup>
    <div class="load-line column-names" aria-hidden="true">
      <span>"No."</span>
      <span>"Load"</span>
      <span>"Leaves washer"</span>
      <span>"Drying"</span>
      <span>"Ready"</span>
      <span>"Truck"</span>
    </div>
    if @folded > 0 {
      <button class="ghost unfold" on.click={@is_unfolded = true}>
        "Show {@folded.with_noun("earlier load", "earlier loads")}"
      </button>
    }
    <FixedList
      rows={@started[@folded..]}
      dial={shown.dial}
      class="started"
      aria-label="Started loads"
      on.edit={on.edit(value)}
    />
    if @may_order {
      <Queue shown={shown} waiting={@waiting} on.edit={on.edit(value)}/>
    } else {
      <FixedList
        rows={@waiting}
        dial={shown.dial}
        aria-label="Waiting loads"
        on.edit={on.edit(value)}
      />
    }
  </section>
}

view FixedList(rows: [Row], dial: Dial, on.edit: BookedLoad, ...ol) {
  if not rows.is_empty() {
    <ol class="loads" ...>
      for row in rows key row.card.load.id {
        <li>
          if row.started_at is not none { <Icon name={icons.lock} class="lock"/> }
          <LoadLine row={row} dial={dial}>
            <LoadMenu card={row.card} name="load {row.number}" on.edit={on.edit(row.card.load)}/>
          </LoadLine>
        </li>
      }
    </ol>
  }
}

view Queue(shown: Board, waiting: [Row], on.edit: BookedLoad) {
  // A dropped load stays where it was put while the move is being saved.
  live rows = {
    var ids = waiting.map(row => row.card.load.id)
    for call in Server.order.move.pending {
      ids = reorder.moved(ids, call.args.id, call.args.before)
    }

    ids.filter_map(id => waiting.first_where(row => row.card.load.id == id))
  }

  live first_id = @rows.first()?.card.load.id

  fn move(id: Str, before: Text?) { Server.order.move(shown.day, id, before) }

  <Sortable
    class="loads"
    items={@rows}
    id={row => row.card.load.id}
    name={row => "load {row.number}"}
    label="Waiting loads"
    on.move={move(value.id, value.before)}
  >
    view row(item) {
      id = item.card.load.id
      <LoadLine row={item} dial={shown.dial}>
        if id == @first_id and shown.day == shown.today { <StartButton row={item}/> }
        <LoadMenu card={item.card} name="load {item.number}" on.edit={on.edit(item.card.load)}>
          <menus.MenuItem on.click={move(id, @first_id)}>"Wash next"</menus.MenuItem>
          <menus.MenuItem on.click={move(id, none)}>"Wash last"</menus.MenuItem>
          <menus.MenuItem on.click={Server.order.set_pinned(shown.day, id, not item.is_pinned)}>
            if item.is_pinned { "Unpin" } else { "Pin" }
          </menus.MenuItem>
        </LoadMenu>
      </LoadLine>
    }
  </Sortable>
}

view StartButton(row: Row) {
  live decision = calls.deciding_on(row.card.load)

  <button
    class="primary small"
    aria-label="Start load {row.number}"
    on.click={
      if await dialog.confirm(
        "Has load {row.number} gone into the washer?",
        detail: "{title(row.card)}. Once it's marked as started, nobody can move or change it.",
        accept: "Mark as started",
      ) {
        await Server.order.start(@decision.seen)
      }
    }
  >
    "Start"
  </button>
}

pub view UnwashedList(cards: [Card], on.edit: BookedLoad) {
  <section class="unwashed">
    <h2>"Not washed"</h2>
    <p class="muted">
      "These were still waiting when the day ended. Their distributors can edit them to book another day."
    </p>
    <ul class="list">
      for i, card in cards key card.load.id {
        <li>
          <LoadName card={card}/>
          <LoadMenu card={card} name="unwashed load {i + 1}" on.edit={on.edit(card.load)}/>
        </li>
      }
    </ul>
  </section>
}
