// What swaps, cancellations and reinstatements share. Each looks up the slots that it names, checks
// that their flights haven't left, and makes a new plan from its changed rotations.

part proofs/step

import ./history { has_later_actual_time, has_left, has_left_at }
import ./network { FlightIndex }
import ./plan { Plan, keeps_recorded_times }
import ./problem { Problem }
import ./routing { Rotation, Routing, Slot, assigned_to }

pub fn find_slot(plan: Plan, tail: Str, flight: Str) -> Slot fails Problem {
  aircraft = plan.routing.network.find_aircraft(tail)
  found = plan.routing.slots[plan.routing.network.find_flight(flight)]
  if found is some(slot) and slot.aircraft == aircraft { return slot }
  fail Problem(:not_on_aircraft, flight)
}

// Without a flight, returns the slot just past the aircraft's last.
pub fn find_slot_or_end(plan: Plan, tail: Str, flight: Text?) -> Slot fails Problem {
  claim if succeeds { is_slot_of(plan.routing, tail, flight, result) }

  if flight is some(id) { return find_slot(plan, tail, id) }
  aircraft = plan.routing.network.find_aircraft(tail)
  Slot { aircraft, position: plan.routing.rotations[aircraft].size }
}

// The slot is this aircraft's, and has this flight. Without one, it's just past the last flight.
pub spec fn is_slot_of(routing: Routing, tail: Str, flight: Text?, slot: Slot) -> Bool {
  rotation = routing.rotations.get(slot.aircraft) else return false
  routing.network.airframes[slot.aircraft].tail == tail and match flight {
    some(id) =>
      slot.position < rotation.size and routing.network.legs[rotation[slot.position]].id == id
    none => slot.position == rotation.size
  }
}

pub spec fn position_of(id: Str, ids: [Text]) -> Int {
  ids.find_where(each => each == id) else ids.size
}

// Returns the flights in this slot and all those after it.
pub fn flights_from(plan: Plan, slot: Slot) -> [FlightIndex] {
  plan.routing.rotations[slot.aircraft][slot.position..]
}

// Refuses a slot whose flight has left, and names the first flight whose actual time shows that.
pub fn check_not_left(plan: Plan, from: Slot) fails Problem {
  claim fails == has_left_at(plan.first_open, from)
  claim if succeeds { none_has_left(plan, from) }

  for flight in flights_from(plan, from) {
    if plan.progress.flights[flight].has_actual_time() {
      fail Problem(:already_departed, plan.routing.network.legs[flight].id)
    }
  }
}

spec fn none_has_left(plan: Plan, from: Slot) -> Bool {
  every flight, found in plan.routing.slots {
    if found is some(slot) and slot.aircraft == from.aircraft and slot.position >= from.position {
      not has_left(plan.routing, plan.progress, flight)
    }
  }
}

// Returns the plan with these rotations in place of its own, or refuses if they can't be flown.
pub fn with_rotations(plan: Plan, take rotations: List<Rotation>) -> Plan fails Problem {
  proved require keeps_flights_that_left(plan, rotations)
  claim if succeeds {
    keeps_history(plan, result) and result.routing.rotations == rotations
  }

  after = Plan(Routing(plan.routing.network, rotations), copy plan.progress)
  proof same_start_keeps_history(plan, after)
  after
}

// Each aircraft's day still starts with the flights that it has left on.
pub spec fn keeps_flights_that_left(plan: Plan, rotations: [Rotation]) -> Bool {
  rotations.size == plan.first_open.size and every aircraft, open in plan.first_open {
    open <= rotations[aircraft].size and every i in 0..open {
      rotations[aircraft][i] == plan.routing.rotations[aircraft][i]
    }
  }
}

// Nothing that has already happened differs: not a report, an actual time, or the slot or the
// times of a flight that has left.
pub spec fn keeps_history(before: Plan, after: Plan) -> Bool {
  identical(after.routing.network, before.routing.network)
    and identical(after.progress, before.progress)
    and keeps_recorded_times(before, after)
    and every flight in 0..before.times.size {
      if has_left(before.routing, before.progress, flight) { is_settled(before, after, flight) }
    }
}

// It has still left afterwards, in the same slot and at the same times.
spec fn is_settled(before: Plan, after: Plan, flight: Int) -> Bool {
  require 0 <= flight < before.times.size, after.times.size == before.times.size

  has_left(after.routing, after.progress, flight)
    and after.routing.slots[flight] == before.routing.slots[flight]
    and after.times[flight] == before.times[flight]
}
