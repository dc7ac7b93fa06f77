// Shows that what a day begins with doesn't depend on its own order.
part of leftovers

spec fn are_the_orders_between(
  rows: [(Date, Order)],
  table: OrderTable,
  since: Date,
  until: Date,
) -> Bool {
  rows.strictly_sorted((a, b) => a.0 < b.0)
    and (every row in rows { since <= row.0 < until and table.row(row.0) == row.1 })
    and every day: Date {
      if since <= day < until and table.row(day) is some(order) { rows.has((day, order)) }
    }
}

pub proof fn ignore_the_days_own_order(
  one: State,
  other: State,
  viewer: Viewer,
  clock: WallClock,
  day: Date,
) {
  require identical(other, State { ..one, orders: other.orders })
  require other.orders.differs_only_at(one.orders, day)

  claim if on(one, viewer, clock, day) returns left and on(other, viewer, clock, day) returns same {
    left == same
  }

  since = last_saved(one.leftovers, day).0
  (these, those) =
    (orders_between(one.orders, since, day), orders_between(other.orders, since, day))
  same_members_sorted(these, those, (a, b) => a.0 < b.0)
}
