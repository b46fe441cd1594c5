// Two aircraft exchange the rest of their flights.

part proofs/swap

import ./history { has_later_actual_time, has_left, has_left_at }
import ./network { FlightIndex }
import ./plan { Plan, keeps_recorded_times }
import ./problem { Problem }
import ./routing { Rotation, Routing, Slot, assigned_to }

// `other_aircraft` takes over `flight` and all that `aircraft` had after it. In return, `aircraft`
// takes over from `other_flight` on. If that's none, it gets nothing, and `other_aircraft` flies
// all of its own flights first, if it has any.
pub data Swap { aircraft: Text, flight: Text, other_aircraft: Text, other_flight: Text? }

// Where a swap cuts the two rotations. `second` may be just past its aircraft's last flight.
pub data Cut { first: Slot, second: Slot }

// What an aircraft flies after a swap, given what it flew before, and what the swap's two did.
pub spec fn after_swap(
  swap: Swap,
  tail: Str,
  own: [Text],
  first: [Text],
  second: [Text],
) -> [Text] {
  i = position_of(swap.flight, first)
  j = if swap.other_flight is some(id) { position_of(id, second) } else { second.size }
  if tail == swap.aircraft { return first[..i] + second[j..] }
  if tail == swap.other_aircraft { return second[..j] + first[i..] }
  own
}

// How many flights get another aircraft.
pub spec fn count_moved(routing: Routing, swap: Swap) -> Int {
  first = assigned_to(routing, swap.aircraft)
  second = assigned_to(routing, swap.other_aircraft)
  first.size
    - position_of(swap.flight, first)
    + if swap.other_flight is some(id) { second.size - position_of(id, second) } else { 0 }
}

pub spec fn position_of(id: Str, ids: [Text]) -> Int {
  ids.find_where(each => each == id) else ids.size
}

// Returns the plan as it would be after the swap.
pub fn with_swap(plan: Plan, swap: Swap) -> Plan fails Problem {
  claim if succeeds {
    keeps_history(plan, result) and makes_swap(plan.routing, swap, result.routing)
  }

  // A swap cancels nothing, and puts nothing back.
  claim if succeeds {
    every flight, slot in plan.routing.slots {
      (slot is none) == (result.routing.slots[flight] is none)
    }
  }

  cut = find_cut(plan, swap)
  after = swapped(plan, cut)
  proof exchange_makes_swap(plan.routing, swap, cut, after.routing)
  after
}

pub spec fn makes_swap(before: Routing, swap: Swap, after: Routing) -> Bool {
  first = assigned_to(before, swap.aircraft)
  second = assigned_to(before, swap.other_aircraft)
  every tail: Text {
    assigned_to(after, tail) == after_swap(swap, tail, assigned_to(before, tail), first, second)
  }
}

fn find_cut(plan: Plan, swap: Swap) -> Cut fails Problem {
  claim if succeeds { is_cut_of(plan.routing, swap, result) }

  plan.routing.check_not_cancelled(swap.flight)
  if swap.other_flight is some(flight) { plan.routing.check_not_cancelled(flight) }

  first = find_slot(plan, swap.aircraft, swap.flight)
  Cut { first, second: find_slot_or_end(plan, swap.other_aircraft, swap.other_flight) }
}

pub spec fn is_cut_of(routing: Routing, swap: Swap, cut: Cut) -> Bool {
  is_slot_of(routing, swap.aircraft, swap.flight, cut.first)
    and is_slot_of(routing, swap.other_aircraft, swap.other_flight, cut.second)
}

// The slot is this aircraft's, and has this flight. Without one, it's just past the last flight.
pub spec fn is_slot_of(routing: Routing, tail: Str, flight: Text?, slot: Slot) -> Bool {
  rotation = routing.rotations.get(slot.aircraft) else return false
  routing.network.airframes[slot.aircraft].tail == tail and match flight {
    some(id) =>
      slot.position < rotation.size and routing.network.legs[rotation[slot.position]].id == id
    none => slot.position == rotation.size
  }
}

pub fn find_slot(plan: Plan, tail: Str, flight: Str) -> Slot fails Problem {
  aircraft = plan.routing.network.find_aircraft(tail)
  found = plan.routing.slots[plan.routing.network.find_flight(flight)]
  if found is some(slot) and slot.aircraft == aircraft { return slot }
  fail Problem(:not_on_aircraft, flight)
}

// Without a flight, returns the slot just past the aircraft's last.
pub fn find_slot_or_end(plan: Plan, tail: Str, flight: Text?) -> Slot fails Problem {
  claim if succeeds { is_slot_of(plan.routing, tail, flight, result) }

  if flight is some(id) { return find_slot(plan, tail, id) }
  aircraft = plan.routing.network.find_aircraft(tail)
  Slot { aircraft, position: plan.routing.rotations[aircraft].size }
}

// Returns the flights in this slot and all those after it.
pub fn flights_from(plan: Plan, slot: Slot) -> [FlightIndex] {
  plan.routing.rotations[slot.aircraft][slot.position..]
}

// Returns the plan as it would be if the rotations were exchanged at this cut.
pub fn swapped(plan: Plan, cut: Cut) -> Plan fails Problem {
  claim if succeeds { keeps_history(plan, result) }
  claim if succeeds { exchanges_at(plan.routing, cut, result.routing) }

  routing = plan.routing
  if cut.first.aircraft == cut.second.aircraft {
    fail Problem(:same_aircraft, routing.network.airframes[cut.first.aircraft].tail)
  }

  check_not_left(plan, cut.first)
  check_not_left(plan, cut.second)

  var rotations = copy routing.rotations
  rotations[cut.first.aircraft] = spliced(plan, cut.first, cut.second)
  rotations[cut.second.aircraft] = spliced(plan, cut.second, cut.first)
  after = Plan(Routing(routing.network, rotations), copy plan.progress)
  proof same_start_keeps_history(plan, after)
  after
}

// Each aircraft keeps its flights before the cut, and gets the other's from there on.
spec fn exchanges_at(before: Routing, cut: Cut, after: Routing) -> Bool {
  first = before.rotations.get(cut.first.aircraft) else return false
  second = before.rotations.get(cut.second.aircraft) else return false
  (i, j) = (cut.first.position, cut.second.position)
  cut.first.aircraft != cut.second.aircraft
    and i <= first.size
    and j <= second.size
    and after.rotations.size == before.rotations.size
    and every aircraft, rotation in after.rotations {
      rotation
        == if aircraft == cut.first.aircraft {
          first[..i] + second[j..]
        } else if aircraft == cut.second.aircraft {
          second[..j] + first[i..]
        } else {
          before.rotations[aircraft]
        }
    }
}

// Nothing that has already happened differs: not a report, an actual time, or the slot or the
// times of a flight that has left.
pub spec fn keeps_history(before: Plan, after: Plan) -> Bool {
  identical(after.routing.network, before.routing.network)
    and identical(after.progress, before.progress)
    and keeps_recorded_times(before, after)
    and every flight in 0..before.times.size {
      if has_left(before.routing, before.progress, flight) { is_settled(before, after, flight) }
    }
}

// It has still left afterwards, in the same slot and at the same times.
spec fn is_settled(before: Plan, after: Plan, flight: Int) -> Bool {
  require 0 <= flight < before.times.size, after.times.size == before.times.size

  has_left(after.routing, after.progress, flight)
    and after.routing.slots[flight] == before.routing.slots[flight]
    and after.times[flight] == before.times[flight]
}

// Refuses a slot whose flight has left, and names the first flight whose actual time shows that.
pub fn check_not_left(plan: Plan, from: Slot) fails Problem {
  claim fails == has_left_at(plan.first_open, from)
  claim if succeeds { none_has_left(plan, from) }

  for flight in flights_from(plan, from) {
    if plan.progress.flights[flight].has_actual_time() {
      fail Problem(:already_departed, plan.routing.network.legs[flight].id)
    }
  }
}

spec fn none_has_left(plan: Plan, from: Slot) -> Bool {
  every flight, found in plan.routing.slots {
    if found is some(slot) and slot.aircraft == from.aircraft and slot.position >= from.position {
      not has_left(plan.routing, plan.progress, flight)
    }
  }
}

fn spliced(plan: Plan, until: Slot, from: Slot) -> Rotation {
  plan.routing.rotations[until.aircraft][..until.position] + flights_from(plan, from)
}
