// The steps from a cut, which uses indexes, to a swap, which uses names.

part of swap

proof fn exchange_makes_swap(before: Routing, swap: Swap, cut: Cut, after: Routing) {
  require identical(after.network, before.network)
  require is_cut_of(before, swap, cut), exchanges_at(before, cut, after)
  claim makes_swap(before, swap, after)

  first = assigned_to(before, swap.aircraft)
  second = assigned_to(before, swap.other_aircraft)
  (i, j) = (cut.first.position, cut.second.position)
  is_found_by_name(before, swap.aircraft, swap.flight, cut.first)
  is_found_by_name(before, swap.other_aircraft, swap.other_flight, cut.second)
  is_found_by_tail(after, cut.first.aircraft)
  is_found_by_tail(after, cut.second.aircraft)
  prove assigned_to(after, swap.aircraft) == first[..i] + second[j..]
  prove assigned_to(after, swap.other_aircraft) == second[..j] + first[i..]
  prove every tail: Text {
    if tail != swap.aircraft and tail != swap.other_aircraft {
      assigned_to(after, tail) == assigned_to(before, tail)
    }
  }
}

pub proof fn is_found_by_name(routing: Routing, tail: Str, flight: Text?, slot: Slot) {
  require is_slot_of(routing, tail, flight, slot)

  spec ids = assigned_to(routing, tail)
  claim ids == routing.rotations[slot.aircraft].map(each => routing.network.legs[each].id)
  claim slot.position == if flight is some(id) { position_of(id, ids) } else { ids.size }
}

pub proof fn is_found_by_tail(routing: Routing, aircraft: Int) {
  require 0 <= aircraft < routing.rotations.size
  claim assigned_to(routing, routing.network.airframes[aircraft].tail)
    == routing.rotations[aircraft].map(each => routing.network.legs[each].id)
}

pub proof fn moves_flights_from_cut(routing: Routing, swap: Swap, cut: Cut) {
  require is_cut_of(routing, swap, cut)
  claim count_moved(routing, swap)
    == routing.rotations[cut.first.aircraft].size
      - cut.first.position
      + routing.rotations[cut.second.aircraft].size
      - cut.second.position

  // On both aircraft, the names lead back to the cut.
  is_found_by_name(routing, swap.aircraft, swap.flight, cut.first)
  is_found_by_name(routing, swap.other_aircraft, swap.other_flight, cut.second)
}

proof fn exchange_keeps_slots(plan: Plan, cut: Cut, after: Routing) {
  require identical(after.network, plan.routing.network), exchanges_at(plan.routing, cut, after)
  require has_none_departed(plan, cut.first), has_none_departed(plan, cut.second)
  claim keeps_settled_slots(plan, after)
  claim every flight, slot in plan.routing.slots { (slot is none) == (after.slots[flight] is none) }

  before = plan.routing
  prove every flight, found in before.slots {
    if found is some(slot) { is_exchanged(after.rotations, cut, slot, flight) }
  }

  prove every flight, found in after.slots {
    if found is some(slot) { is_exchanged(before.rotations, cut, slot, flight) }
  }
}

spec fn is_from(start: Slot, slot: Slot) -> Bool {
  slot.aircraft == start.aircraft and slot.position >= start.position
}

// The flight is where the exchange takes this slot. That works in either direction.
spec fn is_exchanged(rotations: [Rotation], cut: Cut, slot: Slot, flight: Int) -> Bool {
  (first, second) = (cut.first, cut.second)
  if is_from(first, slot) {
    return is_at(
      rotations,
      second.aircraft,
      slot.position - first.position + second.position,
      flight,
    )
  }

  if is_from(second, slot) {
    return is_at(
      rotations,
      first.aircraft,
      slot.position - second.position + first.position,
      flight,
    )
  }

  is_at(rotations, slot.aircraft, slot.position, flight)
}

spec fn is_at(rotations: [Rotation], aircraft: Int, position: Int, flight: Int) -> Bool {
  0 <= aircraft < rotations.size
    and 0 <= position < rotations[aircraft].size
    and rotations[aircraft][position] == flight
}
