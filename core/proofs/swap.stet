// The steps from a cut, which uses indexes, to a swap, which uses names, and those that show
// that a flight that has left keeps its times.

part of swap

proof fn exchange_makes_swap(before: Routing, swap: Swap, cut: Cut, after: Routing) {
  require identical(after.network, before.network)
  require is_cut_of(before, swap, cut), exchanges_at(before, cut, after)
  claim makes_swap(before, swap, after)

  first = assigned_to(before, swap.aircraft)
  second = assigned_to(before, swap.other_aircraft)
  (i, j) = (cut.first.position, cut.second.position)
  is_found_by_name(before, swap.aircraft, swap.flight, cut.first)
  is_found_by_name(before, swap.other_aircraft, swap.other_flight, cut.second)
  is_found_by_tail(after, cut.first.aircraft)
  is_found_by_tail(after, cut.second.aircraft)
  prove assigned_to(after, swap.aircraft) == first[..i] + second[j..]
  prove assigned_to(after, swap.other_aircraft) == second[..j] + first[i..]
}

pub proof fn is_found_by_name(routing: Routing, tail: Str, flight: Text?, slot: Slot) {
  require is_slot_of(routing, tail, flight, slot)

  spec ids = assigned_to(routing, tail)
  claim ids == routing.rotations[slot.aircraft].map(each => routing.network.legs[each].id)
  claim slot.position == if flight is some(id) { position_of(id, ids) } else { ids.size }
}

pub proof fn is_found_by_tail(routing: Routing, aircraft: Int) {
  require 0 <= aircraft < routing.rotations.size
  claim assigned_to(routing, routing.network.airframes[aircraft].tail)
    == routing.rotations[aircraft].map(each => routing.network.legs[each].id)
}

pub proof fn moves_flights_from_cut(routing: Routing, swap: Swap, cut: Cut) {
  require is_cut_of(routing, swap, cut)
  claim count_moved(routing, swap)
    == routing.rotations[cut.first.aircraft].size
      - cut.first.position
      + routing.rotations[cut.second.aircraft].size
      - cut.second.position

  // On both aircraft, the names lead back to the cut.
  is_found_by_name(routing, swap.aircraft, swap.flight, cut.first)
  is_found_by_name(routing, swap.other_aircraft, swap.other_flight, cut.second)
}

// Each aircraft's day still starts with the flights that it has left on.
pub spec fn has_same_start(before: Plan, after: Plan) -> Bool {
  identical(after.routing.network, before.routing.network)
    and identical(after.progress, before.progress)
    and every aircraft, open in before.first_open {
      open <= after.routing.rotations[aircraft].size and every i in 0..open {
        after.routing.rotations[aircraft][i] == before.routing.rotations[aircraft][i]
      }
    }
}

pub proof fn same_start_keeps_history(before: Plan, after: Plan) {
  require has_same_start(before, after)
  claim keeps_history(before, after)

  prove every flight in 0..before.times.size {
    if has_left(before.routing, before.progress, flight) { is_settled(before, after, flight) }
  } by {
    stays_settled(before, after, flight)
  }
}

// Apart from its own reports, only its aircraft's previous flight holds it, and that has left too.
proof fn stays_settled(before: Plan, after: Plan, flight: Int) {
  require has_same_start(before, after), 0 <= flight < before.times.size
  require has_left(before.routing, before.progress, flight)
  decreases before.ranks[flight]
  claim is_settled(before, after, flight)

  prove after.routing.slots[flight] == before.routing.slots[flight]
  prove has_later_actual_time(after.routing, after.progress, flight)
    == has_later_actual_time(before.routing, before.progress, flight)

  if before.routing.slots[flight] is some(slot) and before.routing.inbound(slot) is some(inbound) {
    stays_settled(before, after, inbound)
  }
}
