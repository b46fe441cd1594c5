// An aircraft takes on some cancelled flights.

part proofs/reinstatement

import ./cancellation { Cancellation, makes_cancellation, with_cancellation }
import ./network { FlightIndex }
import ./plan { Plan }
import ./problem { Problem }
import ./routing { Routing, Slot, assigned_to, cancelled_in }
import ./step {
  check_not_left, find_slot_or_end, is_found_by_tail, keeps_history, position_of, with_rotations,
}

// The aircraft flies `flights`, in this order, just before its own `before_flight`. If that's none,
// they go at the end of its day.
pub data Reinstatement { aircraft: Text, flights: List<Text>, before_flight: Text? }

// What an aircraft flies after a reinstatement, given what it flew before.
pub spec fn after_reinstatement(reinstatement: Reinstatement, tail: Str, own: [Text]) -> [Text] {
  if tail != reinstatement.aircraft { return own }

  at = if reinstatement.before_flight is some(id) { position_of(id, own) } else { own.size }
  own[..at] + reinstatement.flights + own[at..]
}

// There are some flights, all cancelled, and the aircraft has the one that they go before. It gains
// just those flights, in that place.
pub spec fn makes_reinstatement(
  before: Routing,
  reinstatement: Reinstatement,
  after: Routing,
) -> Bool {
  own = assigned_to(before, reinstatement.aircraft)
  not reinstatement.flights.is_empty()
    and (every id in reinstatement.flights { cancelled_in(before).has(id) })
    and (if reinstatement.before_flight is some(id) { position_of(id, own) < own.size })
    and every tail: Text {
      assigned_to(after, tail)
        == after_reinstatement(reinstatement, tail, assigned_to(before, tail))
    }
}

// Returns the plan as it would be after the reinstatement.
pub fn with_reinstatement(plan: Plan, reinstatement: Reinstatement) -> Plan fails Problem {
  claim if succeeds {
    keeps_history(plan, result) and makes_reinstatement(plan.routing, reinstatement, result.routing)
  }

  if reinstatement.before_flight is some(id) { plan.routing.check_not_cancelled(id) }
  slot = find_slot_or_end(plan, reinstatement.aircraft, reinstatement.before_flight)
  if reinstatement.flights.is_empty() { fail Problem(:no_flights, reinstatement.aircraft) }
  flights = reinstatement.flights.map(id => find_cancelled(plan.routing, id))
  check_not_left(plan, slot)

  // A new routing refuses a flight that's there twice, as it does one that can't be flown.
  own = plan.routing.rotations[slot.aircraft]
  var rotations = copy plan.routing.rotations
  rotations[slot.aircraft] = own[..slot.position] + flights + own[slot.position..]
  with_rotations(plan, rotations)
}

fn find_cancelled(routing: Routing, id: Str) -> FlightIndex fails Problem {
  flight = routing.network.find_flight(id)
  if not routing.is_cancelled(flight) { fail Problem(:not_cancelled, id) }
  flight
}

// The reinstatement puts the cancellation's run back on its aircraft, where it was in `routing`.
pub spec fn is_straight_back(
  routing: Routing,
  cancellation: Cancellation,
  reinstatement: Reinstatement,
) -> Bool {
  own = assigned_to(routing, cancellation.aircraft)
  first = position_of(cancellation.first_flight, own)
  last = position_of(cancellation.last_flight, own)
  first <= last < own.size
    and reinstatement.aircraft == cancellation.aircraft
    and reinstatement.flights == own[first..last + 1]
    and reinstatement.before_flight == own.get(last + 1)
}

// Cancelling a run, and putting it straight back where it was, gives the plan that there was.
pub proof fn putting_back_undoes_cancelling(
  plan: Plan,
  cancellation: Cancellation,
  reinstatement: Reinstatement,
) {
  require is_straight_back(plan.routing, cancellation, reinstatement)
  claim if with_cancellation(plan, cancellation) returns cut
      and with_reinstatement(cut, reinstatement) returns back {
    is_same_plan(plan, back)
  }

  if with_cancellation(plan, cancellation) returns cut
      and with_reinstatement(cut, reinstatement) returns back {
    restores_assignments(plan.routing, cancellation, cut.routing, reinstatement, back.routing)
    same_names_same_slots(plan.routing, back.routing)
    prove every flight in 0..plan.times.size { back.times_of(flight) == plan.times_of(flight) } by {
      same_slots_same_times(plan, back, flight)
    }
  }
}

// They have the same schedule and reports, and each flight has the same aircraft, place and times.
pub spec fn is_same_plan(one: Plan, other: Plan) -> Bool {
  identical(one.routing.network, other.routing.network)
    and identical(one.progress, other.progress)
    and one.routing.rotations == other.routing.rotations
    and one.routing.slots == other.routing.slots
    and every flight in 0..one.times.size { one.times_of(flight) == other.times_of(flight) }
}
