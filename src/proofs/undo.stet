// Proves what happens when a shift lead uses an order and then undoes it. Nothing calls this code.
part of undo

// `later` is the laundry at any time while the day is still open. Anything may have changed by
// then, except the day's order, its pins and which order was used last.
pub fn undoing_gives_back_what_was_replaced(
  staff: Staff,
  now: Now,
  edit db: State,
  edit tx: Tx,
  proposal: Proposal,
  then: Now,
  edit later: State,
) -> ProofOnly<Bool> {
  claim succeeds and result

  (day, replaced) = (proposal.day, db.order_on(proposal.day))
  suggested_order.follow(staff, now, edit db, edit tx, proposal) catch _ { return proof_only(true) }
  used = db.used_orders.get(day) else return proof_only(false)
  is_untouched = later.order_on(day) == db.order_on(day) and later.used_orders.get(day) == used
  if not is_untouched or not wall_clock.read(later, then).is_open(day) { return proof_only(true) }

  prove restoring.is_only_rearranged(later.order_on(day).waiting, replaced.pinned, replaced.waiting)
  apply(staff, then, edit later, day, used.id)
  proof_only(later.order_on(day) == replaced)
}
