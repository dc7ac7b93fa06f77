import calls { Edit, Seen }
import server/access_test { Customer }
import server/scenarios { TestClient, anonymous }
import server/two_worlds
import ./account { joined, signed_in }
import ./board
import ./hospitals { HospitalDetails }
import ./laundry { Laundry, distributor, monday, open_laundry, tuesday }
import ./loads
import ./loads { LoadDetails }
import ./main { play }
import ./order
import ./people { invited }
import ./suggested_order
import ./suggested_order { Proposal }
import ./suggested_swap { Pair }
import ./time_zone
import ./undo
import ./washer { Settings }
import ./what_if

// This fails if a distributor can change what's another's, or use what's only for shift leads. It
// finds each export by itself. The board and the days are meant to be shared among them.
test "each route keeps users apart" with scenarios {
  set_time_limit(5m)
  access_test.run(play, set_up_users, [
    :shared("/_calls/account/join"),
    :shared("/_calls/reset/*"),
    :shared_reply("/_calls/board/* /_calls/what_if/* /_calls/hospitals/list"),
    :shared_input("/_calls/board/* /_calls/what_if/* /_calls/loads/*", "day"),
    :shared_input("/_calls/board/* /_calls/what_if/* /_calls/loads/*", "truck_day"),
  ])
}

// The next tests play a scene twice, changing only a secret, and fail if any route then sends an
// outsider something different.
test "someone who has no hospital can't tell what's been booked" with scenarios {
  set_time_limit(5m)
  two_worlds.run(play, worlds => {
    (ann, newcomer) = (open_laundry().ann, joined("mal"))
    _ = worlds.secretly(
      owner: ann.client,
      outsiders: [newcomer, anonymous()],
      () => ann.client.post_call(Server.loads.add(ann.details(:towels, 36, "12:00"), 1)),
    )
  })
}

type Secret = start | order | pin | setup | hospitals

// Cy's only hospital has been handed to Ann, so Cy knows all that a request about its load needs.
test "someone who has no hospital can't tell what the shift lead has done" with scenarios {
  set_time_limit(5m)
  secret = each(Secret.all)
  two_worlds.run(play, worlds => {
    Laundry { lead, ann, bo } = open_laundry()
    cy = distributor(lead, "Cy", "Hope")
    (towels, sheets) = (cy.book(:towels, 36, "12:00"), bo.book(:sheets, 8, "09:40"))
    hand_over(lead, "Hope", ann.id)
    usual = lead.send(Server.board.show(monday)).settings
    starting = Server.order.start(Seen.of(towels))
    moving = Server.order.move(monday, towels.id, none)
    proposal =
      lead.send(Server.suggested_order.ask(monday))?.proposal else panic("the sheets are late")
    pinning = Server.order.set_pinned(monday, towels.id, true)
    setting_up =
      Server.washer.set_up(monday, Edit.of(usual, Settings { ..usual, pace: 5, dryers: 1 }))
    outsiders = [copy cy.client, anonymous()]
    _ = worlds.secretly(owner: lead, outsiders: outsiders, () => match secret {
      :start => lead.post_call(starting)
      :order => lead.post_call(moving)
      :pin => lead.post_call(pinning)
      :setup => {
        lead.send(Server.time_zone.set("Europe/Berlin"))
        lead.post_call(setting_up)
      }
      :hospitals => {
        hand_over(lead, "Hope", bo.id)
        lead.post_call(Server.hospitals.add(HospitalDetails {
          name: "Grace",
          distributor_id: bo.id,
        }))
      }
    })

    // Several of each call's inputs have to agree, so the test couldn't make these up.
    quicker = Edit.of(towels.details, LoadDetails { ..towels.details, drying: 30 })
    pair = Pair { first: towels, second: sheets }
    for outsider in outsiders {
      _ = outsider.post_call(Server.loads.update(monday, towels.id, quicker))
      _ = outsider.post_call(Server.loads.remove(Seen.of(towels)))
      _ = outsider.post_call(Server.loads.add(towels.details, 1))
      _ = outsider.post_call(Server.what_if.try_loads(towels.details, 1))
      _ = outsider.post_call(Server.suggested_swap.follow(Seen.of(pair)))
      _ = outsider.post_call(Server.suggested_order.ask(monday))
      _ = outsider.post_call(Server.suggested_order.follow(proposal))
      _ = outsider.post_call(Server.undo.apply(monday, "any order"))
      _ = outsider.post_call(starting)
      _ = outsider.post_call(moving)
      _ = outsider.post_call(pinning)
      _ = outsider.post_call(setting_up)
    }
  })
}

fn hand_over(lead: TestClient, name: Str, distributor_id: Str) {
  listed = lead.send(Server.hospitals.list())
  hospital = listed.first_where(other => other.details.name == name) else panic("it isn't listed")
  change = Edit.of(hospital.details, HospitalDetails { name, distributor_id })
  _ = lead.send(Server.hospitals.update(hospital.id, change))
}

test "only shift leads can tell what a member's email address is" with scenarios {
  set_time_limit(5m)
  two_worlds.run(play, worlds => {
    admin = signed_in("admin")
    bo = distributor(admin, "bo", "Royal")
    _ = bo.book(:sheets, 8, "12:00")
    _ = worlds.secretly_either(
      owner: admin,
      outsiders: [bo.client, anonymous()],
      () => admin.post_call(Server.people.invite("Ann", "ann@example.com", :distributor)),
      () => admin.post_call(Server.people.invite("Ann", "amy@example.com", :distributor)),
    )

    proposal = Proposal { day: monday, queue: [], ids: [] }
    for outsider in [copy bo.client, anonymous()] {
      _ = outsider.post_call(Server.suggested_order.follow(proposal))
      _ = outsider.post_call(Server.undo.apply(monday, "any order"))
    }
  })
}

// List what a lower role may use after `except`, so that a route that's added later is refused too.
const only_for_admins = """
  /_calls/people/* except /_calls/people/list /_calls/people/invite /_calls/people/withdraw
  /_calls/people/set_disabled
  """

const only_for_members = "/_calls/* except /_calls/account/join /_calls/account/sign_in /_calls/reset/* /_calls/live /_calls/sign_out"

// This is called for each of two users, on one server. If the test can't make an export work, it
// prints a line to add here, and a release waits for that.
fn set_up_users(name: Str) -> Customer {
  (signed_out, admin) = (joined("old-{name}"), signed_in("admin"))
  user = distributor(admin, name, "{name}'s hospital")
  expect signed_out.post("/_calls/sign_out", "").status() == 204
  ((clerk, _), (leaver, leaver_id)) =
    (invited("clerk-{name}", :lead), invited("left-{name}", :lead))
  (disabled, disabled_id) = invited("gone-{name}", :lead)
  admin.send(Server.people.set_disabled(disabled_id, true))

  // Each has a day to themselves, so that the test doesn't take the other's load off the board.
  day = tuesday.plus_days(10 + name.size) else never
  (kept, removed) = (user.book(:towels, 36, "23:00", day), user.book(:sheets, 8, "23:00", day))
  quicker = Edit.of(kept.details, LoadDetails { ..kept.details, drying: 30 })
  _ = user.client.send(Server.loads.update(day, kept.id, quicker))
  user.client.send(Server.loads.remove(Seen.of(removed)))

  // The test copies these requests, and a late load gives it a swap to try.
  urgent = user.book(:sheets, 8, "06:40", day)
  admin.send(Server.order.move(day, kept.id, urgent.id))
  admin.send(Server.order.set_pinned(day, kept.id, false))
  Customer {
    people: [user.client],
    staff: [copy admin, copy clerk],  // They may see every user's data.
    staff_only: [
      "/_calls/people/*",
      "/_calls/order/* /_calls/sample/* /_calls/time_zone/* /_calls/washer/* /_calls/what_if/try_settings",
      "/_calls/suggested_order/* /_calls/suggested_swap/* /_calls/undo/*",
      "/_calls/hospitals/* except /_calls/hospitals/list /_calls/hospitals/mine",
    ],
    refused: [
      (signed_out, "/_calls/account/me"),
      (disabled, only_for_members),
      (clerk, only_for_admins),
    ],
    leavers: [(leaver, admin.new_call(Server.people.set_disabled(leaver_id, true)))],
  }
}

test "a distributor who's disabled, and a shift lead who's demoted, are shut out at once"
    with scenarios {
  play(() => {
    (ann, admin, (kim, kim_id)) = (open_laundry().ann, signed_in("admin"), invited("Kim", :lead))
    towels = ann.book(:towels, 36, "12:00")
    expect kim.send(Server.board.show(monday)).rows.size == 1
    admin.send(Server.people.set_disabled(ann.id, true))
    admin.send(Server.people.set_role(kim_id, :distributor))

    for (former, kind) in [
      (copy ann.client, calls.CallErrorKind.signed_out),
      (copy kim, calls.CallErrorKind.forbidden),
    ] {
      expect former.send(Server.board.show(monday)) fails e and e.kind == kind
      expect former.send(Server.loads.remove(Seen.of(towels))) fails e and e.kind == kind
      expect former.send(Server.order.start(Seen.of(towels))) fails e and e.kind == kind
    }
  })
}

// For tests that call the server's functions directly.
pub fn any_lead() -> Viewer { Viewer { id: "lee", is_lead: true } }
