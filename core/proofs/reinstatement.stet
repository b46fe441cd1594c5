// The steps from the same names on each aircraft to the same plan.

part of reinstatement

proof fn restores_assignments(
  before: Routing,
  cancellation: Cancellation,
  cut: Routing,
  reinstatement: Reinstatement,
  back: Routing,
) {
  require is_straight_back(before, cancellation, reinstatement)
  require makes_cancellation(before, cancellation, cut),
    makes_reinstatement(cut, reinstatement, back)
  claim every tail: Text { assigned_to(back, tail) == assigned_to(before, tail) }

  has_no_name_twice(cut, cancellation.aircraft)
}

proof fn has_no_name_twice(routing: Routing, tail: Str) {
  spec ids = assigned_to(routing, tail)
  claim every i, id in ids { position_of(id, ids) == i }
}

proof fn same_names_same_slots(one: Routing, other: Routing) {
  require identical(one.network, other.network)
  require every tail: Text { assigned_to(one, tail) == assigned_to(other, tail) }
  claim one.rotations == other.rotations and one.slots == other.slots

  prove every aircraft, rotation in one.rotations { rotation == other.rotations[aircraft] } by {
    // In both routings, the tail leads back to this aircraft.
    is_found_by_tail(one, aircraft)
    is_found_by_tail(other, aircraft)
  }
}

// The rules leave a flight only one time, once those that it waits for have theirs.
proof fn same_slots_same_times(one: Plan, other: Plan, flight: Int) {
  require identical(one.routing.network, other.routing.network),
    identical(one.progress, other.progress)
  require one.routing.rotations == other.routing.rotations, one.routing.slots == other.routing.slots
  require 0 <= flight < one.times.size
  decreases one.ranks[flight]
  claim one.times[flight].arrival == other.times[flight].arrival
  claim one.times_of(flight) == other.times_of(flight)

  prove every crew in one.routing.network.legs[flight].crews {
    one.times[crew.flight].arrival == other.times[crew.flight].arrival
  } by {
    same_slots_same_times(one, other, crew.flight)
  }

  if one.routing.slots[flight] is some(slot) and one.routing.inbound(slot) is some(inbound) {
    same_slots_same_times(one, other, inbound)
  }
}
