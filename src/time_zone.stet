// The time zone that the laundry's clock goes by.
import calls
import tzdata
import server/backend { Staff }
import ./state { State }

export query current(_: Staff, db: State) -> Text { db.zone }

export query names(_: Staff) -> List<Text> { tzdata.names() }

export mutation set(_: Staff, edit db: State, zone: Text) {
  if tzdata.load(zone) is none { fail calls.invalid("That isn't a time zone that we know.") }
  db.zone = zone
}
