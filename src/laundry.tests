// What the scenes share: the people, what they do, some days to begin from, and how to read the
// page. A scene begins on Monday just after 09:00.
import calls { Edit, Seen }
import test_tabs { BrowserTab, css }
import time { Date, TimeOfDay }
import server/scenarios { TestClient, wait }
import ../share/linen { Linen }
import ./board
import ./board { Board }
import ./forecast { Compartments, DryerCount, DryingTime, Pace, Washer }
import ./hospitals
import ./hospitals { HospitalDetails }
import ./loads
import ./loads { BookedLoad, LoadCount, LoadDetails }
import ./order
import ./people { invited }
import ./suggested_order
import ./suggested_order { SuggestedOrder }
import ./time_zone
import ./totals { Totals }
import ./undo
import ./undo { Offer }
import ./washer { Settings }

pub const monday = Date { year: 2027, month: 3, day: 1 }
pub const tuesday = Date { year: 2027, month: 3, day: 2 }

pub const monday_page = "/?day=2027-03-01"
pub const tuesday_page = "/?day=2027-03-02"

// What a new laundry has. It opens at 06:00.
pub const usual_washer = Washer { pace: 4, dryers: 4, compartments: 8 }

// ## The people

pub type Distributor { pub client: TestClient, pub id: Text, pub hospital_id: Text }

// Lee leads the shift. Ann looks after Mercy, and Bo after Royal.
pub type Laundry { pub lead: TestClient, pub ann: Distributor, pub bo: Distributor }

pub fn open_laundry() -> Laundry {
  (lead, _) = invited("Lee", :lead)
  Laundry { ann: distributor(lead, "Ann", "Mercy"), bo: distributor(lead, "Bo", "Royal"), lead }
}

// The scene skips ahead to a time such as "2027-03-28T01:50:00+01:00".
pub fn open_laundry_at(zone: Str, when: Str) -> Laundry {
  wait((time.parse(when) else panic("that isn't a time")) - Clock.now() + 1s)
  laundry = open_laundry()
  laundry.lead.send(Server.time_zone.set(zone))
  laundry
}

pub fn distributor(lead: TestClient, name: Str, hospital: Str) -> Distributor {
  (client, id) = invited(name)
  details = HospitalDetails { name: hospital, distributor_id: id }
  Distributor { client, id, hospital_id: lead.send(Server.hospitals.add(details)) }
}

// ## What they do

pub fn at(clock: Str) -> TimeOfDay { TimeOfDay.parse(clock) else panic("that isn't a time") }

pub fn Distributor.details(
  self,
  linen: Linen,
  drying: DryingTime,
  truck: Str,
  day: Date = monday,
) -> LoadDetails {
  LoadDetails {
    hospital_id: @hospital_id,
    linen,
    drying,
    day,
    truck_day: day,
    truck_time: at(truck),
  }
}

// Adds a load, and returns it.
pub fn Distributor.book(
  self,
  linen: Linen,
  drying: DryingTime,
  truck: Str,
  day: Date = monday,
) -> BookedLoad {
  @client.send(Server.loads.add(@details(linen, drying, truck, day), 1))
  copy (@client.send(Server.board.show(day)).rows.last() else panic("it was just added")).card.load
}

// The truck leaves on the day after the wash.
pub fn Distributor.book_for_tomorrows_truck(
  self,
  linen: Linen,
  drying: DryingTime,
  truck: Str,
  count: LoadCount = 1,
  day: Date = monday,
) {
  details = LoadDetails {
    ..@details(linen, drying, truck, day),
    truck_day: day.plus_days(1) else never,
  }

  @client.send(Server.loads.add(details, count))
}

pub fn Laundry.board(self, day: Date = monday) -> Board { @lead.send(Server.board.show(day)) }

pub fn Laundry.order(self, day: Date = monday) -> List<BookedLoad> {
  @board(day).rows.map(row => row.card.load)
}

pub fn Laundry.start(self, load: BookedLoad) { @lead.send(Server.order.start(Seen.of(load))) }

pub fn Laundry.pin(self, load: BookedLoad, is_pinned: Bool = true) {
  @lead.send(Server.order.set_pinned(load.details.day, load.id, is_pinned))
}

// Changes just the settings that are given.
pub fn Laundry.set_up(
  self,
  day: Date,
  pace: Pace? = none,
  dryers: DryerCount? = none,
  compartments: Compartments? = none,
  opens: Str? = none,
) {
  seen = @board(day).settings
  settings = Settings {
    pace: pace else seen.pace,
    dryers: dryers else seen.dryers,
    compartments: compartments else seen.compartments,
    opens: opens.map(at) else seen.opens,
  }

  _ = @lead.send(Server.washer.set_up(day, Edit.of(seen, settings)))
}

pub fn Laundry.suggested_order(self, day: Date = tuesday) -> SuggestedOrder {
  @lead.send(Server.suggested_order.ask(day)) else panic("no order was suggested")
}

pub fn Laundry.use_order(self, found: SuggestedOrder) {
  @lead.send(Server.suggested_order.follow(found.proposal))
}

pub fn Laundry.undo_offer(self) -> Offer { @board(tuesday).undo else panic("no undo is offered") }

// Returns Tuesday's figures, which have to be those that were offered.
pub fn Laundry.undo_order(self) -> Totals {
  taken = @undo_offer()
  @lead.send(Server.undo.apply(tuesday, taken.id))
  shown = @board(tuesday)
  expect shown.totals == taken.effect.after and shown.undo is none
  taken.effect.after
}

// ## Days to begin from

// The washer takes 32 minutes, passes a load every 4, and has 4 dryers. From 06:00, the towels
// leave it at 06:32, 06:36, 06:40 and 06:44, and are ready 36 minutes later. The sheets are washed
// at 06:48, wait until 07:08 and are ready at 07:16. The gowns leave at 07:12, ready at 07:24.
pub fn towel_morning() -> Laundry {
  laundry = open_laundry()
  for _ in 0..4 { _ = laundry.ann.book(:towels, 36, "07:25", tuesday) }
  _ = laundry.bo.book(:sheets, 8, "07:00", tuesday)
  _ = laundry.bo.book(:gowns, 12, "07:15", tuesday)
  laundry
}

// Four loads of Ann's towels, and then three of Bo's sheets, for tomorrow.
pub fn usual_day(mercy_truck: Str = "08:00", royal_truck: Str = "06:50") -> Laundry {
  laundry = open_laundry()
  laundry.ann.client.send(
    Server.loads.add(laundry.ann.details(:towels, 36, mercy_truck, tuesday), 4)
  )
  laundry.bo.client.send(Server.loads.add(laundry.bo.details(:sheets, 8, royal_truck, tuesday), 3))
  laundry
}

// The usual day, once its suggested order has been used, and its loads as they were booked.
pub fn rearranged_day() -> (Laundry, List<BookedLoad>) {
  laundry = usual_day()
  booked = laundry.order(tuesday)
  laundry.use_order(laundry.suggested_order())
  expect laundry.load_names(booked) == "S1 S2 S3 T1 T2 T3 T4"
  (laundry, booked)
}

// Gives the usual day's order as "T1 T2 S1". The loads were `booked` as T1 to T4, and then S1
// onward.
pub fn Laundry.load_names(self, booked: [BookedLoad]) -> Text {
  @order(tuesday)
    .map(load => {
      place = booked.find_where(other => other.id == load.id) else return "new"
      if place < 4 { "T{place + 1}" } else { "S{place - 3}" }
    })
    .join(" ")
}

// It's 23:40 on Monday, with five loads of towels waiting, and then one of sheets.
pub fn late_evening() -> Laundry {
  laundry = open_laundry()
  wait(14h + 40m)
  laundry.ann.book_for_tomorrows_truck(:towels, 36, "08:00", count: 5)
  laundry.bo.book_for_tomorrows_truck(:sheets, 8, "00:20")
  laundry
}

// Four loads of towels go in at 23:50, and have every dryer from 00:34 to 00:58. The last is ready
// at 01:10. It's then 00:06 on Tuesday.
pub fn late_towels(count: Int = 4) -> Laundry {
  laundry = open_laundry()
  wait(14h + 50m)
  for _ in 0..count { laundry.start(laundry.ann.book(:towels, 36, "23:59")) }

  wait(16m)
  laundry
}

// Behind the late towels and one more load that has just gone in, two are waiting, and then two of
// sheets.
pub fn night_shift() -> Laundry {
  laundry = late_towels()
  laundry.set_up(tuesday, opens: "00:00")
  laundry.start(laundry.ann.book(:towels, 36, "02:00", tuesday))
  for _ in 0..2 { _ = laundry.ann.book(:towels, 36, "02:00", tuesday) }
  for _ in 0..2 { _ = laundry.bo.book(:sheets, 8, "01:10", tuesday) }
  laundry
}

// ## Reading the page

// One fact about each load in the washing order.
pub fn column(tab: BrowserTab, name: Literal) -> List<Text> {
  tab.texts(css(".loads .{name} .value"))
}

// The day's figures, at the top of its board.
pub fn figures(tab: BrowserTab) -> List<Text> { tab.texts(css(".stats dd")) }

// The lateness, late loads and stall before and after a change, in this part of the page.
pub fn comparison(tab: BrowserTab, part: Str) -> List<Text> {
  tab.texts(css("{part} .comparison dd"))
}
