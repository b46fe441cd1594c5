// What differs between two plans for the same flights. This finds the changed flights and the
// saving, and asks curfew_changes.stet and crew_warnings.stet for the rest.

import ./crew_warnings {
  cancels_the_same, crews_at_risk, find_crews_at_risk, same_cancellations_risk_no_crew,
}
import ./curfew_changes { CurfewChanges, are_curfew_changes, moved_curfews, new_curfews }
import ./plan { Plan, is_newly_cancelled, is_reinstated }
import ./timeline { FlightTimes, flight_times, minutes_counted, shows_flight }

pub data Change { before: FlightTimes, after: FlightTimes }

pub data Comparison {
  // How far the total of all flights' `minutes_late` falls, with a cancelled flight's cost in place
  // of its own. It's negative if that rises.
  minutes_saved: Int,
  // Each flight whose times or aircraft differ, in the schedule's order. None is cancelled, before
  // or after.
  changes: List<Change>,
  curfews: CurfewChanges,
  // The ids of the newly cancelled flights, in the schedule's order.
  cancelled: List<Text> = [],
  // Those of the uncancelled flights whose crew was to come on one of them, directly or by way of
  // other cancelled ones, in the same order. It also has each flight that's put back, if its crew
  // was to arrive on one that's still cancelled, or connects onward to one that has left, directly
  // or by way of flights that are cancelled or put back.
  may_lack_crew: List<Text> = [],
  // The flights that are put back, in the same order.
  reinstated: List<FlightTimes> = [],
}

pub fn compare(before: Plan, after: Plan) -> Comparison {
  require before.times.size == after.times.size
  proved require identical(before.routing.network, after.routing.network)
  claim is_comparison(result, before, after)

  network = before.routing.network
  var minutes_saved = 0, changes = List<Change>(), curfews = CurfewChanges {}
  var cancelled = List<Text>(), reinstated = List<FlightTimes>()
  for flight in 0..before.times.size {
    invariant shows_changes(changes, before, after, changed_flights(before, after, flight))
    invariant cancelled == newly_cancelled(before, after, flight)
    invariant shows_flights(reinstated, after, reinstated_flights(before, after, flight))
    invariant if cancelled.is_empty() and reinstated.is_empty() {
      cancels_the_same(before, after, flight)
    }

    invariant curfews.broken == new_curfews(before, after, flight)
    invariant curfews.cleared == new_curfews(after, before, flight)
    invariant curfews.moved == moved_curfews(before, after, flight)

    leg = network.legs[flight]
    (old_times, new_times) = (before.times_of(flight), after.times_of(flight))
    minutes_saved += minutes_counted(leg, old_times) - minutes_counted(leg, new_times)
    keeps_aircraft = before.routing.slots[flight]?.aircraft == after.routing.slots[flight]?.aircraft
    if keeps_aircraft and old_times == new_times { continue }

    curfews.add(network, flight, old_times, new_times)
    if new_times is none {
      cancelled.push(leg.id)
    } else if old_times is none {
      reinstated.push(flight_times(after, flight))
    } else {
      changes.push(Change {
        before: flight_times(before, flight),
        after: flight_times(after, flight),
      })
    }
  }

  proof same_cancellations_risk_no_crew(before, after, before.times.size)
  risks_no_crew = cancelled.is_empty() and reinstated.is_empty()
  may_lack_crew = if risks_no_crew { [] } else { find_crews_at_risk(before, after) }
  Comparison { minutes_saved, changes, curfews, cancelled, may_lack_crew, reinstated }
}

// The comparison has all that differs between the plans, once each, and nothing else.
pub spec fn is_comparison(comparison: Comparison, before: Plan, after: Plan) -> Bool {
  changed = changed_flights(before, after, before.times.size)
  comparison.minutes_saved == minutes_saved_by(before, after)
    and shows_changes(comparison.changes, before, after, changed)
    and are_curfew_changes(comparison.curfews, before, after)
    and comparison.cancelled == newly_cancelled(before, after, before.times.size)
    and comparison.may_lack_crew == crews_at_risk(before, after, before.times.size)
    and shows_flights(
      comparison.reinstated,
      after,
      reinstated_flights(before, after, before.times.size),
    )
}

pub spec fn minutes_saved_by(before: Plan, after: Plan) -> Int {
  total_delay(before, before.times.size) - total_delay(after, after.times.size)
}

// The minutes by which the first `count` flights arrive late, or cost if they're cancelled.
spec fn total_delay(plan: Plan, count: Int) -> Int {
  if not 0 < count <= plan.times.size { return 0 }

  leg = plan.routing.network.legs[count - 1]
  scheduled_arrival = leg.departure + leg.block_time
  total_delay(plan, count - 1) + match plan.routing.slots[count - 1] {
    some(_) => max(plan.times[count - 1].arrival - scheduled_arrival, 0)
    none => Int(leg.cancellation_cost)
  }
}

// Those of the first `count` flights that fly in both, with another aircraft, departure or arrival.
spec fn changed_flights(before: Plan, after: Plan, count: Int) -> [Int] {
  if not 0 < count <= min(before.times.size, after.times.size) { return [] }

  flight = count - 1
  earlier = changed_flights(before, after, flight)
  is_same = before.routing.slots[flight]?.aircraft == after.routing.slots[flight]?.aircraft
    and before.times[flight].departure == after.times[flight].departure
    and before.times[flight].arrival == after.times[flight].arrival
  is_in_both = before.routing.slots[flight] is not none and after.routing.slots[flight] is not none
  if is_in_both and not is_same { earlier + [flight] } else { earlier }
}

// The ids of those of the first `count` flights that only `after` cancels.
spec fn newly_cancelled(before: Plan, after: Plan, count: Int) -> [Text] {
  if not 0 < count <= after.times.size { return [] }

  earlier = newly_cancelled(before, after, count - 1)
  id = after.routing.network.legs[count - 1].id
  if is_newly_cancelled(before, after, count - 1) { earlier + [id] } else { earlier }
}

// Those of the first `count` flights that only `before` cancels.
spec fn reinstated_flights(before: Plan, after: Plan, count: Int) -> [Int] {
  if not 0 < count <= after.times.size { return [] }

  earlier = reinstated_flights(before, after, count - 1)
  if is_reinstated(before, after, count - 1) { earlier + [count - 1] } else { earlier }
}

spec fn shows_changes(changes: [Change], before: Plan, after: Plan, flights: [Int]) -> Bool {
  changes.size == flights.size and every i, change in changes {
    shows_flight(change.before, before, flights[i])
      and shows_flight(change.after, after, flights[i])
  }
}

spec fn shows_flights(shown: [FlightTimes], plan: Plan, flights: [Int]) -> Bool {
  shown.size == flights.size and every i, each in shown { shows_flight(each, plan, flights[i]) }
}
