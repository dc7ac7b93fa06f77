// These scenes call the server directly, as anyone could.
import tasks
import server/scenarios { anonymous, kill, start, wait }
import ./account { joined }
import ./hospitals { HospitalDetails }
import ./laundry { at, monday, open_laundry, tuesday }
import ./main { play }
import ./board

with scenarios

fn changing(load: BookedLoad, details: LoadDetails) -> calls.ExportCall<LoadDetails> {
  Server.loads.update(load.details.day, load.id, Edit.of(load.details, details))
}

test "a new load joins the end, an edited one keeps its place, and a moved one joins the end of its new day" {
  play(() => {
    laundry = open_laundry()
    (ann, bo) = (laundry.ann, laundry.bo)
    (towels, sheets) = (ann.book(:towels, 36, "12:00"), bo.book(:sheets, 8, "11:00"))
    _ = bo.book(:gowns, 12, "11:00", tuesday)
    quicker = ann.client.send(changing(towels, LoadDetails { ..towels.details, drying: 30 }))
    edited = BookedLoad { id: towels.id, details: quicker }
    expect quicker.drying == 30 and laundry.order() == [edited, sheets]

    _ = ann.client.send(changing(edited, ann.details(:towels, 30, "12:00", tuesday)))
    expect laundry.order() == [sheets]
    expect laundry.order(tuesday).map(load => load.details.linen) == [:gowns, :towels]
  })
}

test "nobody books, edits or takes over another distributor's load, and only a lead removes it" {
  play(() => {
    laundry = open_laundry()
    (ann, bo) = (laundry.ann, laundry.bo)
    towels = ann.book(:towels, 36, "12:00")
    for other in [copy bo.client, copy laundry.lead] {
      expect other.send(Server.loads.add(towels.details, 1)) fails e
        and e.message == "You can only book loads for your own hospitals."
      expect other.send(changing(towels, bo.details(:towels, 5, "12:00"))) fails e
        and e.message == "Only its own distributor can change that load."
    }

    expect ann.client.send(changing(towels, bo.details(:towels, 36, "12:00"))) fails e
      and e.kind is :forbidden
    expect bo.client.send(Server.loads.remove(Seen.of(towels))) fails e and e.kind is :forbidden
    expect laundry.order() == [towels]
    laundry.lead.send(Server.loads.remove(Seen.of(towels)))
    expect laundry.order().is_empty()
  })
}

test "a hospital's loads go with it to a new distributor" {
  play(() => {
    laundry = open_laundry()
    towels = laundry.ann.book(:towels, 36, "12:00")
    mercy = copy laundry.lead.send(Server.hospitals.list())[0]
    handed_over = HospitalDetails { name: "Mercy", distributor_id: laundry.bo.id }
    _ = laundry.lead.send(Server.hospitals.update(mercy.id, Edit.of(mercy.details, handed_over)))
    removing = Server.loads.remove(Seen.of(towels))
    expect laundry.ann.client.send(removing) fails e and e.kind is :forbidden
    laundry.bo.client.send(removing)
  })
}

test "a visitor and a newcomer can't see or change a load" {
  play(() => {
    towels = open_laundry().ann.book(:towels, 36, "12:00")
    for (stranger, kind) in [
      (anonymous(), calls.CallErrorKind.signed_out),
      (joined("mal"), calls.CallErrorKind.forbidden),
    ] {
      expect stranger.send(Server.board.show(none)) fails e and e.kind == kind
      expect stranger.send(Server.loads.add(towels.details, 1)) fails e and e.kind == kind
      expect stranger.send(changing(towels, towels.details)) fails e and e.kind == kind
      expect stranger.send(Server.loads.remove(Seen.of(towels))) fails e and e.kind == kind
    }
  })
}

test "a load that has changed since it was seen isn't overwritten or removed" {
  play(() => {
    laundry = open_laundry()
    (ann, towels) = (laundry.ann.client, laundry.ann.book(:towels, 36, "12:00"))
    _ = ann.send(changing(towels, LoadDetails { ..towels.details, drying: 30 }))
    expect ann.send(changing(towels, LoadDetails { ..towels.details, drying: 20 })) fails e
      and e.code == "changed_elsewhere"
    expect laundry.lead.send(Server.loads.remove(Seen.of(towels))) fails e
      and e.code == "changed_elsewhere"
  })
}

test "dates that have passed, or are too far off, are refused with a reason" {
  play(() => {
    ann = open_laundry().ann
    for (wash_in, truck_in, truck, reason) in [
      (0, 0, "08:59", "That truck has left. It's 09:00 at the laundry."),
      (-1, 0, "12:00", "That day is over."),
      (1, 0, "12:00", "The truck can't leave before the day of washing."),
      (0, 8, "12:00", "Choose a truck that leaves within a week of washing."),
      (29, 29, "12:00", "Days can only be planned up to 28 days ahead."),
    ] {
      var details = ann.details(:sheets, 8, truck, monday.plus_days(wash_in) else never)
      details.truck_day = monday.plus_days(truck_in) else never
      expect ann.client.send(Server.loads.add(details, 1)) fails e and e.message == reason
    }

    _ = ann.book(:sheets, 8, "09:00")
    _ = ann.book(:sheets, 8, "00:00", monday.plus_days(28) else never)
  })
}

test "a load that has missed its truck can be corrected, but not given another that has left" {
  play(() => {
    laundry = open_laundry()
    (ann, towels) = (laundry.ann.client, laundry.ann.book(:towels, 36, "09:30"))
    wait(1h)
    expect ann.send(changing(towels, LoadDetails {
      ..towels.details,
      truck_time: at("09:45"),
    })) fails e and e.field == "truck_time"

    expect ann.send(changing(towels, LoadDetails { ..towels.details, drying: 30 })).drying == 30
  })
}

test "a full day takes no more loads, and none of a batch that doesn't fit" {
  play(() => {
    laundry = open_laundry()
    (ann, sheets) = (laundry.ann.client, laundry.ann.details(:sheets, 8, "23:00"))
    for _ in 0..14 { ann.send(Server.loads.add(sheets, 20)) }
    ann.send(Server.loads.add(sheets, 15))
    expect ann.send(Server.loads.add(sheets, 6)) fails e and e.message.contains("room for 300")
    ann.send(Server.loads.add(sheets, 5))
    expect laundry.order().size == 300
  })
}

test "batches that are added at once all get in, each in one piece" {
  play(() => {
    laundry = open_laundry()
    simulate(only: [], () => {
      _ = tasks.map_index(4, i => {
        distributor = if i % 2 == 0 { laundry.ann } else { laundry.bo }
        distributor.client.post_call(
          Server.loads.add(distributor.details(:sheets, 10 + i, "12:00"), 3)
        )
      })
    })

    dryings = laundry.order().map(load => load.details.drying)
    expect dryings.size == 12 and dryings.chunks(3).all(batch => batch.min() == batch.max())
  })
}

test "loads are added once, even if the server crashes and the call is sent again" {
  play(() => {
    laundry = open_laundry()
    same_call = laundry.ann.client.with_header("idempotency-key", "first")
    adding = Server.loads.add(laundry.ann.details(:towels, 36, "23:00"), 2)
    _ = simulate(() => same_call.post_call(adding))
    same_call.send(adding)
    kill()
    start([])
    expect laundry.order().size == 2
  })
}
