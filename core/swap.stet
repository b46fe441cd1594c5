// Two aircraft exchange the rest of their flights.

import ./network { FlightIndex }
import ./plan { Plan, keeps_recorded_times }
import ./problem { Problem }
import ./routing { Rotation, Routing, Slot }

// `other_aircraft` takes over `flight` and all that `aircraft` had after it. In return, `aircraft`
// takes over from `other_flight` on. If that's none, it gets nothing, and `other_aircraft` flies
// all of its own flights first, if it has any.
pub data Swap { aircraft: Text, flight: Text, other_aircraft: Text, other_flight: Text? }

// Where a swap cuts the two rotations. `second` may be just past its aircraft's last flight.
pub data Cut { first: Slot, second: Slot }

pub fn find_cut(plan: Plan, swap: Swap) -> Cut fails Problem {
  first = find_slot(plan, swap.aircraft, swap.flight)
  if swap.other_flight is some(flight) {
    return Cut { first, second: find_slot(plan, swap.other_aircraft, flight) }
  }

  other = plan.routing.network.find_aircraft(swap.other_aircraft)
  Cut { first, second: Slot { aircraft: other, position: plan.routing.rotations[other].size } }
}

fn find_slot(plan: Plan, tail: Str, flight: Str) -> Slot fails Problem {
  aircraft = plan.routing.network.find_aircraft(tail)
  slot = plan.routing.slots[plan.routing.network.find_flight(flight)]
  if slot.aircraft != aircraft { fail Problem(:not_on_aircraft, flight) }
  slot
}

// Returns the flights in this slot and all those after it.
pub fn flights_from(plan: Plan, slot: Slot) -> [FlightIndex] {
  plan.routing.rotations[slot.aircraft][slot.position..]
}

// Returns the plan as it would be after the swap.
pub fn swapped(plan: Plan, cut: Cut) -> Plan fails Problem {
  claim if succeeds { keeps_history(plan, result) }

  // Each aircraft keeps its flights before the cut, and gets the other's from there on.
  claim if succeeds {
    every aircraft in 0..plan.routing.rotations.size {
      rotation = plan.routing.rotations[aircraft]
      result.routing.rotations[aircraft]
        == if aircraft == cut.first.aircraft {
          rotation[..cut.first.position] + flights_from(plan, cut.second)
        } else if aircraft == cut.second.aircraft {
          rotation[..cut.second.position] + flights_from(plan, cut.first)
        } else {
          rotation
        }
    }
  }

  routing = plan.routing
  if cut.first.aircraft == cut.second.aircraft {
    fail Problem(:same_aircraft, routing.network.airframes[cut.first.aircraft].tail)
  }

  check_none_departed(plan, cut.first)
  check_none_departed(plan, cut.second)

  var rotations = copy routing.rotations
  rotations[cut.first.aircraft] = spliced(plan, cut.first, cut.second)
  rotations[cut.second.aircraft] = spliced(plan, cut.second, cut.first)
  Plan(Routing(routing.network, rotations), copy plan.progress)
}

// Nothing that has already happened differs: not a report, an actual time, or the aircraft of a
// flight that has left.
pub spec fn keeps_history(before: Plan, after: Plan) -> Bool {
  identical(after.routing.network, before.routing.network)
    and identical(after.progress, before.progress)
    and keeps_recorded_times(before, after)
    and every flight in 0..before.times.size {
      before.progress.flights[flight].departed is none
        or after.routing.slots[flight].aircraft == before.routing.slots[flight].aircraft
    }
}

fn check_none_departed(plan: Plan, from: Slot) fails Problem {
  for flight in flights_from(plan, from) {
    if plan.progress.flights[flight].departed is not none {
      fail Problem(:already_departed, plan.routing.network.legs[flight].id)
    }
  }
}

fn spliced(plan: Plan, until: Slot, from: Slot) -> Rotation {
  plan.routing.rotations[until.aircraft][..until.position] + flights_from(plan, from)
}
