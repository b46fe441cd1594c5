// Shows that a slot's names lead back to it, and that a flight that has left keeps its times.

part of step

pub proof fn is_found_by_name(routing: Routing, tail: Str, flight: Text?, slot: Slot) {
  require is_slot_of(routing, tail, flight, slot)

  spec ids = assigned_to(routing, tail)
  claim ids == routing.rotations[slot.aircraft].map(each => routing.network.legs[each].id)
  claim slot.position == if flight is some(id) { position_of(id, ids) } else { ids.size }
}

pub proof fn is_found_by_tail(routing: Routing, aircraft: Int) {
  require 0 <= aircraft < routing.rotations.size
  claim assigned_to(routing, routing.network.airframes[aircraft].tail)
    == routing.rotations[aircraft].map(each => routing.network.legs[each].id)
}

// The plans differ only in their open flights.
spec fn has_same_start(before: Plan, after: Plan) -> Bool {
  identical(after.routing.network, before.routing.network)
    and identical(after.progress, before.progress)
    and keeps_flights_that_left(before, after.routing.rotations)
}

proof fn same_start_keeps_history(before: Plan, after: Plan) {
  require has_same_start(before, after)
  claim keeps_history(before, after)

  prove every flight in 0..before.times.size {
    if has_left(before.routing, before.progress, flight) { is_settled(before, after, flight) }
  } by {
    stays_settled(before, after, flight)
  }
}

// Apart from its own reports, only its aircraft's previous flight holds it, and that has left too.
proof fn stays_settled(before: Plan, after: Plan, flight: Int) {
  require has_same_start(before, after), 0 <= flight < before.times.size
  require has_left(before.routing, before.progress, flight)
  decreases before.ranks[flight]
  claim is_settled(before, after, flight)

  prove after.routing.slots[flight] == before.routing.slots[flight]
  prove has_later_actual_time(after.routing, after.progress, flight)
    == has_later_actual_time(before.routing, before.progress, flight)

  if before.routing.slots[flight] is some(slot) and before.routing.inbound(slot) is some(inbound) {
    stays_settled(before, after, inbound)
  }
}
