// The excuse for a small-load fee. A builder doesn't pay for a small load that the plant brought
// about, so while an order is excused, none of its new tickets has the fee.
// - It starts when the plant is blamed for a load, holds some back from a load, leaves a small
//   one to follow, or partly fills the order with a diverted one.
// - It ends with the ticket that leaves nothing to batch.
// - Cancelling a ticket leaves it as it would have been without that ticket.
// Nothing else starts or ends it, not even a new quantity.
part of pour

// Whether the next load has to be small, through no fault of the plant's.
fn Pour.is_fee_due(self) -> Bool {
  spec minimum = @order.tariff.minimum_load
  claim result
    == (not @progress.is_excused
      and @remaining() > 0
      and (@remaining() < minimum or @order.largest_load() < minimum))

  not @progress.is_excused and 0 < @called_for() < @order.tariff.minimum_load
}

// Where a new ticket's load comes from.
type Origin = batched(Truck) | diverted

// Whether the order is excused once it has been sent this load.
fn Pour.is_excused_after(self, load: Load, origin: Origin) -> Bool {
  left = @remaining() - load.volume
  if left <= 0 { return false }
  if @progress.is_excused { return true }

  match origin {
    // Even a full truck's leftover wasn't sized for this order, so what it leaves is the plant's
    // doing.
    :diverted => true
    :batched(truck) => {
      holds_back = load.volume < min(truck.capacity, @called_for())

      // If this load has a fee, it's the builder's slow rate that keeps them both small.
      holds_back or (left < @order.tariff.minimum_load and not load.has_small_load_fee)
    }
  }
}

// The plant has just been blamed for the load at this position. A top-up may have been called for
// to cover it before it was recorded, so the later tickets lose their fees.
fn excuse_fault(edit progress: Progress, edit tickets: List<Ticket>, at: Size) {
  progress.is_excused = true
  for later in at + 1..tickets.size {
    edit ticket = tickets[later]
    ticket.load.has_small_load_fee = false
    ticket.keeps_excuse = ticket.keeps_excuse or ticket.is_on_the_road()
  }
}

// A new ticket keeps the excuse that its order had, in case it's cancelled.
fn keeping_excuse(ticket: Ticket, progress: Progress) -> Ticket {
  Ticket { ..ticket, keeps_excuse: progress.is_excused }
}

fn restore_excuse(edit progress: Progress, cancelled: Ticket) {
  progress.is_excused = cancelled.keeps_excuse
}
