// An aircraft gives up a run of its flights, and nothing flies them.

part proofs/cancellation

import ./network { AircraftIndex, FlightIndex }
import ./plan { Plan }
import ./problem { Problem }
import ./routing { Routing, Slot, assigned_to }
import ./step {
  check_not_left, find_slot, is_found_by_name, is_slot_of, keeps_history, position_of,
  with_rotations,
}

// The aircraft's flights from `first_flight` to `last_flight`, which may be the same.
pub data Cancellation { aircraft: Text, first_flight: Text, last_flight: Text }

// The positions of those two flights in the aircraft's rotation.
pub data Run { aircraft: AircraftIndex, first: Size, last: Size }

// What an aircraft flies after a cancellation, given what it flew before.
pub spec fn after_cancellation(cancellation: Cancellation, tail: Str, own: [Text]) -> [Text] {
  if tail != cancellation.aircraft { return own }

  first = position_of(cancellation.first_flight, own)
  last = position_of(cancellation.last_flight, own)
  own[..first] + own[min(last + 1, own.size)..]
}

// The aircraft has both flights, in this order, and loses just the run from one to the other.
pub spec fn makes_cancellation(
  before: Routing,
  cancellation: Cancellation,
  after: Routing,
) -> Bool {
  own = assigned_to(before, cancellation.aircraft)
  position_of(cancellation.first_flight, own)
      <= position_of(cancellation.last_flight, own)
      < own.size
    and every tail: Text {
      assigned_to(after, tail) == after_cancellation(cancellation, tail, assigned_to(before, tail))
    }
}

// How many flights it cancels.
pub spec fn count_cancelled(routing: Routing, cancellation: Cancellation) -> Int {
  own = assigned_to(routing, cancellation.aircraft)
  position_of(cancellation.last_flight, own) + 1 - position_of(cancellation.first_flight, own)
}

// Returns the plan as it would be after the cancellation.
pub fn with_cancellation(plan: Plan, cancellation: Cancellation) -> Plan fails Problem {
  claim if succeeds {
    keeps_history(plan, result) and makes_cancellation(plan.routing, cancellation, result.routing)
  }

  // A cancellation puts nothing back.
  claim if succeeds {
    every flight, slot in plan.routing.slots {
      if slot is none { result.routing.slots[flight] is none }
    }
  }

  run = find_run(plan, cancellation)
  check_not_left(plan, Slot { aircraft: run.aircraft, position: run.first })

  var rotations = copy plan.routing.rotations
  rotations[run.aircraft].remove_range(run.first, run.last + 1)
  after = with_rotations(plan, rotations)
  proof removal_makes_cancellation(plan.routing, cancellation, run, after.routing)
  after
}

fn find_run(plan: Plan, cancellation: Cancellation) -> Run fails Problem {
  claim if succeeds {
    is_run_of(plan.routing, cancellation, result) and result.first <= result.last
  }

  plan.routing.check_not_cancelled(cancellation.first_flight)
  plan.routing.check_not_cancelled(cancellation.last_flight)

  first = find_slot(plan, cancellation.aircraft, cancellation.first_flight)
  last = find_slot(plan, cancellation.aircraft, cancellation.last_flight)
  if last.position < first.position { fail Problem(:last_before_first, cancellation.last_flight) }
  Run { aircraft: first.aircraft, first: first.position, last: last.position }
}

pub spec fn is_run_of(routing: Routing, cancellation: Cancellation, run: Run) -> Bool {
  first = Slot { aircraft: run.aircraft, position: run.first }
  last = Slot { aircraft: run.aircraft, position: run.last }
  is_slot_of(routing, cancellation.aircraft, cancellation.first_flight, first)
    and is_slot_of(routing, cancellation.aircraft, cancellation.last_flight, last)
}

pub fn flights_in(plan: Plan, run: Run) -> [FlightIndex] {
  plan.routing.rotations[run.aircraft][run.first..run.last + 1]
}
