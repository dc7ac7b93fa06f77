// The loads in the order that they go through the washer.
import ../../src/board { Board, Card }
import ./load_row { LoadLine, LoadMenu, LoadName }

pub view OrderList(shown: Board, on.edit: Text) {
  live started = shown.rows.filter(row => row.started_at is not none)
  live waiting = shown.rows.filter(row => row.started_at is none)

  <section class="order">
    <h2>"Washing order"</h2>
    <div class="load-line column-names wide-only" aria-hidden="true">
      <span>"No."</span>
      <span>"Load"</span>
      <span>"Leaves washer"</span>
      <span>"Drying"</span>
      <span>"Ready"</span>
      <span>"Truck"</span>
    </div>
    if not @started.is_empty() {
      <ol class="loads started" aria-label="Started loads">
        for row in @started key row.card.load.id {
          <li><LoadLine row={row} on.edit={on.edit(row.card.load.id)}/></li>
        }
      </ol>
    }
    <ol class="loads" aria-label="Waiting loads">
      for row in @waiting key row.card.load.id {
        <li><LoadLine row={row} on.edit={on.edit(row.card.load.id)}/></li>
      }
    </ol>
  </section>
}

pub view UnwashedList(cards: [Card], on.edit: Text) {
  <section class="unwashed">
    <h2>"Not washed"</h2>
    <p class="muted">
      "These were still waiting when the day ended. Their distributors can edit them to book another day."
    </p>
    <ul class="list">
      for i, card in cards key card.load.id {
        <li>
          <LoadName card={card}/>
          <LoadMenu card={card} name="unwashed load {i + 1}" on.edit={on.edit(card.load.id)}/>
        </li>
      }
    </ul>
  </section>
}
