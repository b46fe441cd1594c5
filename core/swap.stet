// Two aircraft exchange the rest of their flights.

part proofs/swap

import ./plan { Plan }
import ./problem { Problem }
import ./routing { Rotation, Routing, Slot, assigned_to }
import ./step {
  check_not_left, find_slot, find_slot_or_end, flights_from, is_found_by_name, is_found_by_tail,
  is_slot_of, keeps_history, position_of, with_rotations,
}

// `other_aircraft` takes over `flight` and all that `aircraft` had after it. In return, `aircraft`
// takes over from `other_flight` on. If that's none, it gets nothing, and `other_aircraft` flies
// all of its own flights first, if it has any.
pub data Swap { aircraft: Text, flight: Text, other_aircraft: Text, other_flight: Text? }

// Where a swap cuts the two rotations. `second` may be just past its aircraft's last flight.
pub data Cut { first: Slot, second: Slot }

// What an aircraft flies after a swap, given what it flew before, and what the swap's two did.
pub spec fn after_swap(
  swap: Swap,
  tail: Str,
  own: [Text],
  first: [Text],
  second: [Text],
) -> [Text] {
  i = position_of(swap.flight, first)
  j = if swap.other_flight is some(id) { position_of(id, second) } else { second.size }
  if tail == swap.aircraft { return first[..i] + second[j..] }
  if tail == swap.other_aircraft { return second[..j] + first[i..] }
  own
}

// How many flights get another aircraft.
pub spec fn count_moved(routing: Routing, swap: Swap) -> Int {
  first = assigned_to(routing, swap.aircraft)
  second = assigned_to(routing, swap.other_aircraft)
  first.size
    - position_of(swap.flight, first)
    + if swap.other_flight is some(id) { second.size - position_of(id, second) } else { 0 }
}

// Returns the plan as it would be after the swap.
pub fn with_swap(plan: Plan, swap: Swap) -> Plan fails Problem {
  claim if succeeds {
    keeps_history(plan, result) and makes_swap(plan.routing, swap, result.routing)
  }

  // A swap cancels nothing, and puts nothing back.
  claim if succeeds {
    every flight, slot in plan.routing.slots {
      (slot is none) == (result.routing.slots[flight] is none)
    }
  }

  cut = find_cut(plan, swap)
  after = swapped(plan, cut)
  proof exchange_makes_swap(plan.routing, swap, cut, after.routing)
  after
}

pub spec fn makes_swap(before: Routing, swap: Swap, after: Routing) -> Bool {
  first = assigned_to(before, swap.aircraft)
  second = assigned_to(before, swap.other_aircraft)
  every tail: Text {
    assigned_to(after, tail) == after_swap(swap, tail, assigned_to(before, tail), first, second)
  }
}

fn find_cut(plan: Plan, swap: Swap) -> Cut fails Problem {
  claim if succeeds { is_cut_of(plan.routing, swap, result) }

  plan.routing.check_not_cancelled(swap.flight)
  if swap.other_flight is some(flight) { plan.routing.check_not_cancelled(flight) }

  first = find_slot(plan, swap.aircraft, swap.flight)
  Cut { first, second: find_slot_or_end(plan, swap.other_aircraft, swap.other_flight) }
}

pub spec fn is_cut_of(routing: Routing, swap: Swap, cut: Cut) -> Bool {
  is_slot_of(routing, swap.aircraft, swap.flight, cut.first)
    and is_slot_of(routing, swap.other_aircraft, swap.other_flight, cut.second)
}

// Returns the plan as it would be if the rotations were exchanged at this cut.
pub fn swapped(plan: Plan, cut: Cut) -> Plan fails Problem {
  claim if succeeds { keeps_history(plan, result) }
  claim if succeeds { exchanges_at(plan.routing, cut, result.routing) }

  routing = plan.routing
  if cut.first.aircraft == cut.second.aircraft {
    fail Problem(:same_aircraft, routing.network.airframes[cut.first.aircraft].tail)
  }

  check_not_left(plan, cut.first)
  check_not_left(plan, cut.second)

  var rotations = copy routing.rotations
  rotations[cut.first.aircraft] = spliced(plan, cut.first, cut.second)
  rotations[cut.second.aircraft] = spliced(plan, cut.second, cut.first)
  with_rotations(plan, rotations)
}

// Each aircraft keeps its flights before the cut, and gets the other's from there on.
spec fn exchanges_at(before: Routing, cut: Cut, after: Routing) -> Bool {
  first = before.rotations.get(cut.first.aircraft) else return false
  second = before.rotations.get(cut.second.aircraft) else return false
  (i, j) = (cut.first.position, cut.second.position)
  cut.first.aircraft != cut.second.aircraft
    and i <= first.size
    and j <= second.size
    and after.rotations.size == before.rotations.size
    and every aircraft, rotation in after.rotations {
      rotation
        == if aircraft == cut.first.aircraft {
          first[..i] + second[j..]
        } else if aircraft == cut.second.aircraft {
          second[..j] + first[i..]
        } else {
          before.rotations[aircraft]
        }
    }
}

fn spliced(plan: Plan, until: Slot, from: Slot) -> Rotation {
  plan.routing.rotations[until.aircraft][..until.position] + flights_from(plan, from)
}
