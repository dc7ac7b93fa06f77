// Plays generated shifts on the real server, and compares each board with the plant's.
import calls { Seen }
import server/scenarios { wait }
import ../share/minutes
import ./board { Board }
import ./forecast { DryerChange, Job, Washer }
import ./laundry { Laundry, monday, open_laundry, usual_washer }
import ./loads { BookedLoad }
import ./main { play }
import ./models/blaming { drying_to_keep_up, watch_for_culprits, watch_for_runs }
import ./models/plant { Batch, Day, Exit, Few, Minutes }
import ./models/undoing { put_back_by_swaps }
import ./order
import ./suggested_order
import ./suggested_swap
import ./totals { Totals }
import ./undo
import ./washer { Settings }
import ./what_if

with scenarios

// A load is picked by how far it is from the front of the queue.
type Step =
  | book(Batch)
  | start(Few)
  | pause(Minutes)
  | set_up(pace: Few, dryers: Few, compartments: Few)
  | wash_next(Few)
  | remove(Few)
  | pin_or_unpin(Few)
  | follow_swap
  | follow_order
  | undo_order

type Steps = List<Step> where 20 <= it.size <= 30

// What someone would have written down. `day` has the loads that have been started, and
// `replaced` those that were waiting before the last suggested order, until that's undone.
data Logbook {
  distributor_ids: Map<Text, Text>,  // by hospital
  minute: Int = 540,
  washer: Washer = usual_washer,
  day: Day = Day { dryers: 4 },
  started: List<BookedLoad> = [],
  waiting: List<BookedLoad> = [],
  pinned: List<BookedLoad> = [],
  replaced: List<BookedLoad>? = none,
}

fn Logbook.start_next(edit self) {
  load = @waiting.remove(0)
  departs = load.details.truck_time.hour * 60 + load.details.truck_time.minute
  @day.jobs.push(Job { wash_from: @minute, washer: @washer, drying: load.details.drying, departs })
  @day.distributors.push(@distributor_ids.get(load.details.hospital_id) else never)
  @started.push(load)
}

// The forecast is for a day on which the waiting loads queue from now.
fn Logbook.whole_day(self) -> Day {
  var rest = copy self
  while not rest.waiting.is_empty() { rest.start_next() }
  Day { ..rest.day, waiting: @waiting.size }
}

fn Logbook.totals(self) -> Totals {
  day = @whole_day()
  var totals = Totals { stalls: 0, stalled: 0, late_loads: 0, lateness: 0, last_ready: none }
  for i, Exit { timing, .. } in day.watch() {
    if timing.leaves > timing.washed {
      totals.stalls += 1
      totals.stalled += timing.leaves - timing.washed
    }

    if timing.ready > day.jobs[i].departs {
      totals.late_loads += 1
      totals.lateness += timing.ready - day.jobs[i].departs
    }

    totals.last_ready = max(timing.ready, totals.last_ready else 0)
  }

  totals
}

fn Logbook.undone(self) -> Logbook? {
  Logbook { ..self, waiting: put_back_by_swaps(@waiting, @pinned, try @replaced), replaced: none }
}

// Tries every swap of two waiting loads that aren't pinned, the closest first.
fn Logbook.best_swap(self) -> (Int, Int)? {
  var least = @totals().lateness, best: (Int, Int)? = none
  for gap in 1..@waiting.size {
    for first in 0..@waiting.size - gap {
      if @pinned.has(@waiting[first]) or @pinned.has(@waiting[first + gap]) { continue }
      var tried = copy self
      tried.waiting.swap(first, first + gap)
      lateness = tried.totals().lateness
      if lateness < least { (least, best) = (lateness, (first, first + gap)) }
    }
  }

  best
}

fn take_step(laundry: Laundry, edit log: Logbook, shown: Board, step: Step) {
  lead = laundry.lead
  match step {
    :book(batch) => if log.waiting.size < 6 {
      distributor = if batch.whose is :ann { laundry.ann } else { laundry.bo }
      truck = minutes.as_time(min(log.minute + 3 * batch.truck_in, 1439))
      for _ in 0..batch.count {
        log.waiting.push(distributor.book(:towels, batch.drying, truck))
      }
    }
    :start(count) => for _ in 0..min(count, log.waiting.size) {
      lead.send(Server.order.start(Seen.of(log.waiting[0])))
      log.start_next()
    }
    :pause(length) => {
      wait(1m * length)
      log.minute += length
    }
    :set_up(pace, dryers, compartments) => {
      settings = Settings { ..shown.settings, pace, dryers, compartments }
      tried = lead.send(Server.what_if.try_settings(monday, settings))
      laundry.set_up(monday, pace: pace, dryers: dryers, compartments: compartments)
      if dryers != log.washer.dryers {
        log.day.changes.retain(change => change.minute != log.minute)
        log.day.changes.push(DryerChange { minute: log.minute, dryers })
      }

      log.washer = Washer { pace, dryers, compartments }
      expect tried == log.totals()
    }
    :wash_next(place) => if place < log.waiting.size {
      lead.send(Server.order.move(monday, log.waiting[place].id, log.waiting[0].id))
      moved = log.waiting.remove(place)
      log.waiting.insert(0, moved)
    }
    :remove(place) => if place < log.waiting.size {
      lead.send(Server.loads.remove(Seen.of(log.waiting.remove(place))))
    }
    :pin_or_unpin(number) => if log.waiting.get(number - 1) is some(load) {
      was_pinned = log.pinned.has(load)
      laundry.pin(load, not was_pinned)
      if was_pinned { log.pinned.retain(other => other != load) } else { log.pinned.push(load) }
    }
    :follow_swap => {
      best = log.best_swap()
      expect (shown.swap is none) == (best is none)
      if shown.swap is some(swap) and best is some((first, second)) {
        expect [swap.pair.first, swap.pair.second] == [log.waiting[first], log.waiting[second]]
        lead.send(Server.suggested_swap.follow(Seen.of(swap.pair)))
        log.waiting.swap(first, second)
        expect swap.effect.after == log.totals()
        expect swap.rows.map(row => (row.card, row.timing))
          == laundry.board().rows.map(row => (row.card, row.timing))
      }
    }
    :follow_order => {
      found = lead.send(Server.suggested_order.ask(monday)) else {
        expect log.best_swap() is none
        return
      }

      lead.send(Server.suggested_order.follow(found.proposal))
      reordered = found.rows[log.started.size..].map(row => row.card.load)
      expect reordered.sorted_by(load => load.id[..]) == log.waiting.sorted_by(load => load.id[..])
      for i, load in log.waiting { expect reordered[i] == load or not log.pinned.has(load) }
      expect found.effect.before == log.totals()
      log.replaced = log.waiting
      log.waiting = reordered
      expect found.effect.after == log.totals()
      expect (found.effect.after.lateness, found.effect.after.stalled)
        < (found.effect.before.lateness, found.effect.before.stalled)
      expect found.effect.after.lateness <= (shown.swap?.effect.after else shown.totals).lateness
    }
    :undo_order => if shown.undo is some(offer) and log.undone() is some(undone) {
      lead.send(Server.undo.apply(monday, offer.id))
      log = undone
    }
  }
}

test "through any shift, the board shows what the plant will do" (steps: Steps) {
  set_time_limit(2m)
  play(() => {
    laundry = open_laundry()
    distributor_ids = Map.of([copy laundry.ann, copy laundry.bo], it => (it.hospital_id, it.id))
    var log = Logbook { distributor_ids }, shown = laundry.board()
    for step in steps {
      take_step(laundry, edit log, shown, step)
      shown = laundry.board()
      day = log.whole_day()
      expect shown.rows.map(row => row.card.load) == log.started + log.waiting
      seen = day.watch()
      expect shown.rows.map(row => row.timing) == seen.map(exit => exit.timing)
      for i, row in shown.rows {
        expect row.is_slow == (day.jobs[i].drying > drying_to_keep_up(day, seen, i))
      }

      expect shown.rows.filter(row => row.is_pinned).map(row => row.card.load)
        == log.waiting.filter(load => log.pinned.has(load))
      expect shown.totals == log.totals()
      expect shown.undo?.effect.after == log.undone().map(undone => undone.totals())
      expect shown.runs.sorted_by(run => run.places[0]) == watch_for_runs(day)
      expect shown.culprits.sorted_by(culprit => culprit.slow_loads[0]) == watch_for_culprits(day)
    }
  })
}
