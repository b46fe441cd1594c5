// The steps from a cut, which uses indexes, to a swap, which uses names.

part of swap

proof fn exchange_makes_swap(before: Routing, swap: Swap, cut: Cut, after: Routing) {
  require identical(after.network, before.network)
  require is_cut_of(before, swap, cut), exchanges_at(before, cut, after)
  claim makes_swap(before, swap, after)

  first = assigned_to(before, swap.aircraft)
  second = assigned_to(before, swap.other_aircraft)
  (i, j) = (cut.first.position, cut.second.position)
  is_found_by_name(before, swap.aircraft, swap.flight, cut.first)
  is_found_by_name(before, swap.other_aircraft, swap.other_flight, cut.second)
  is_found_by_tail(after, cut.first.aircraft)
  is_found_by_tail(after, cut.second.aircraft)
  prove assigned_to(after, swap.aircraft) == first[..i] + second[j..]
  prove assigned_to(after, swap.other_aircraft) == second[..j] + first[i..]
}

pub proof fn moves_flights_from_cut(routing: Routing, swap: Swap, cut: Cut) {
  require is_cut_of(routing, swap, cut)
  claim count_moved(routing, swap)
    == routing.rotations[cut.first.aircraft].size
      - cut.first.position
      + routing.rotations[cut.second.aircraft].size
      - cut.second.position

  // On both aircraft, the names lead back to the cut.
  is_found_by_name(routing, swap.aircraft, swap.flight, cut.first)
  is_found_by_name(routing, swap.other_aircraft, swap.other_flight, cut.second)
}
