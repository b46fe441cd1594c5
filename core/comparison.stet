// What differs between two plans for the same flights.

import ./curfew_changes { CurfewChanges, are_curfew_changes, moved_curfews, new_curfews }
import ./history { has_left }
import ./network { FlightIndex, Network }
import ./plan { Plan, Times }
import ./timeline { FlightTimes, flight_times, minutes_counted, shows_flight }

pub data Change { before: FlightTimes, after: FlightTimes }

pub data Comparison {
  // How far the total of all flights' `minutes_late` falls, with a cancelled flight's cost in place
  // of its own. It's negative if that rises.
  minutes_saved: Int,
  // Each flight whose times or aircraft differ, in the schedule's order. None is cancelled, before
  // or after.
  changes: List<Change>,
  curfews: CurfewChanges,
  // The ids of the newly cancelled flights, in the schedule's order.
  cancelled: List<Text> = [],
  // Those of the uncancelled flights whose crew was to come on one of them, directly or by way of
  // other cancelled ones, in the same order. It also has each flight that's put back, if its crew
  // was to arrive on one that's still cancelled, or connects onward to one that has left, directly
  // or by way of flights that are cancelled or put back.
  may_lack_crew: List<Text> = [],
  // The flights that are put back, in the same order.
  reinstated: List<FlightTimes> = [],
}

pub fn compare(before: Plan, after: Plan) -> Comparison {
  require before.times.size == after.times.size
  proved require identical(before.routing.network, after.routing.network)
  claim is_comparison(result, before, after)

  network = before.routing.network
  var minutes_saved = 0, changes = List<Change>(), curfews = CurfewChanges {}
  var cancelled = List<Text>(), reinstated = List<FlightTimes>()
  for flight in 0..before.times.size {
    invariant shows_changes(changes, before, after, changed_flights(before, after, flight))
    invariant cancelled == newly_cancelled(before, after, flight)
    invariant shows_flights(reinstated, after, reinstated_flights(before, after, flight))
    invariant if cancelled.is_empty() and reinstated.is_empty() {
      cancels_the_same(before, after, flight)
    }

    invariant curfews.broken == new_curfews(before, after, flight)
    invariant curfews.cleared == new_curfews(after, before, flight)
    invariant curfews.moved == moved_curfews(before, after, flight)

    leg = network.legs[flight]
    (old_times, new_times) = (before.times_of(flight), after.times_of(flight))
    minutes_saved += minutes_counted(leg, old_times) - minutes_counted(leg, new_times)
    keeps_aircraft = before.routing.slots[flight]?.aircraft == after.routing.slots[flight]?.aircraft
    if keeps_aircraft and old_times == new_times { continue }

    curfews.add(network, flight, old_times, new_times)
    if new_times is none {
      cancelled.push(leg.id)
    } else if old_times is none {
      reinstated.push(flight_times(after, flight))
    } else {
      changes.push(Change {
        before: flight_times(before, flight),
        after: flight_times(after, flight),
      })
    }
  }

  proof same_cancellations_risk_no_crew(before, after, before.times.size)
  risks_no_crew = cancelled.is_empty() and reinstated.is_empty()
  may_lack_crew = if risks_no_crew { [] } else { find_crews_at_risk(before, after) }
  Comparison { minutes_saved, changes, curfews, cancelled, may_lack_crew, reinstated }
}

fn find_crews_at_risk(before: Plan, after: Plan) -> List<Text> {
  require before.times.size == after.times.size
  claim result == crews_at_risk(before, after, before.times.size)

  strands = find_stranding_flights(before, after)
  gone_on = find_crews_gone_on(before, after)
  var ids = List<Text>()
  for flight, leg in after.routing.network.legs {
    if after.routing.is_cancelled(flight) { continue }

    is_back = before.routing.is_cancelled(flight)
    loses_inbound = leg.crews.any(crew => {
      strands[crew.flight] or (is_back and after.routing.is_cancelled(crew.flight))
    })

    if loses_inbound or (is_back and gone_on[flight]) { ids.push(leg.id) }
  }

  ids
}

// The routing's order has each flight after those that bring its crews, so one pass is enough.
fn find_stranding_flights(before: Plan, after: Plan) -> List<Bool> {
  require before.times.size == after.times.size
  claim result.size == after.times.size
    and every flight in 0..result.size { result[flight] == strands_crew(before, after, flight) }

  var strands = List.filled(after.times.size, false)
  for rank, flight in after.routing.order {
    invariant every each in 0..strands.size {
      strands[each] == (after.ranks[each] < rank and strands_crew(before, after, each))
    }

    if not after.routing.is_cancelled(flight) { continue }
    strands[flight] = not before.routing.is_cancelled(flight)
      or after.routing.network.legs[flight].crews.any(crew => strands[crew.flight])
  }

  strands
}

// This follows crews the other way, so it goes through that order backward.
fn find_crews_gone_on(before: Plan, after: Plan) -> List<Bool> {
  require before.times.size == after.times.size
  claim result.size == after.times.size
    and every flight in 0..result.size { result[flight] == has_crew_gone_on(before, after, flight) }

  routing = after.routing
  var gone_on = List.filled(after.times.size, false)
  for rank, next in reverse routing.order {
    invariant every flight in 0..gone_on.size {
      gone_on[flight] == any each in 0..gone_on.size {
        after.ranks[each] >= rank
          and connects(routing.network, flight, each)
          and takes_crew_away(before, after, each)
      }
    }

    is_passed_through = before.routing.is_cancelled(next) or routing.is_cancelled(next)
    is_gone = after.has_left(next) or (is_passed_through and gone_on[next])
    prove is_gone == takes_crew_away(before, after, next)
    if not is_gone { continue }

    spec known = gone_on
    crews = routing.network.legs[next].crews
    for at, crew in crews {
      invariant gone_on.size == known.size and every flight in 0..known.size {
        gone_on[flight] == (known[flight] or any each in crews[..at] { each.flight == flight })
      }

      gone_on[crew.flight] = true
    }
  }

  gone_on
}

// The comparison has all that differs between the plans, once each, and nothing else.
pub spec fn is_comparison(comparison: Comparison, before: Plan, after: Plan) -> Bool {
  changed = changed_flights(before, after, before.times.size)
  comparison.minutes_saved == minutes_saved_by(before, after)
    and shows_changes(comparison.changes, before, after, changed)
    and are_curfew_changes(comparison.curfews, before, after)
    and comparison.cancelled == newly_cancelled(before, after, before.times.size)
    and comparison.may_lack_crew == crews_at_risk(before, after, before.times.size)
    and shows_flights(
      comparison.reinstated,
      after,
      reinstated_flights(before, after, before.times.size),
    )
}

pub spec fn minutes_saved_by(before: Plan, after: Plan) -> Int {
  total_delay(before, before.times.size) - total_delay(after, after.times.size)
}

// The minutes by which the first `count` flights arrive late, or cost if they're cancelled.
spec fn total_delay(plan: Plan, count: Int) -> Int {
  if not 0 < count <= plan.times.size { return 0 }

  leg = plan.routing.network.legs[count - 1]
  scheduled_arrival = leg.departure + leg.block_time
  total_delay(plan, count - 1) + match plan.routing.slots[count - 1] {
    some(_) => max(plan.times[count - 1].arrival - scheduled_arrival, 0)
    none => Int(leg.cancellation_cost)
  }
}

// Those of the first `count` flights that fly in both, with another aircraft, departure or arrival.
spec fn changed_flights(before: Plan, after: Plan, count: Int) -> [Int] {
  if not 0 < count <= min(before.times.size, after.times.size) { return [] }

  flight = count - 1
  earlier = changed_flights(before, after, flight)
  is_same = before.routing.slots[flight]?.aircraft == after.routing.slots[flight]?.aircraft
    and before.times[flight].departure == after.times[flight].departure
    and before.times[flight].arrival == after.times[flight].arrival
  is_in_both = before.routing.slots[flight] is not none and after.routing.slots[flight] is not none
  if is_in_both and not is_same { earlier + [flight] } else { earlier }
}

spec fn is_newly_cancelled(before: Plan, after: Plan, flight: Int) -> Bool {
  0 <= flight < min(before.times.size, after.times.size)
    and before.routing.slots[flight] is not none
    and after.routing.slots[flight] is none
}

// The ids of those of the first `count` flights that only `after` cancels.
spec fn newly_cancelled(before: Plan, after: Plan, count: Int) -> [Text] {
  if not 0 < count <= after.times.size { return [] }

  earlier = newly_cancelled(before, after, count - 1)
  id = after.routing.network.legs[count - 1].id
  if is_newly_cancelled(before, after, count - 1) { earlier + [id] } else { earlier }
}

// A flight is put back if going back to `before` would cancel it.
spec fn is_reinstated(before: Plan, after: Plan, flight: Int) -> Bool {
  is_newly_cancelled(after, before, flight)
}

// Those of the first `count` flights that only `before` cancels.
spec fn reinstated_flights(before: Plan, after: Plan, count: Int) -> [Int] {
  if not 0 < count <= after.times.size { return [] }

  earlier = reinstated_flights(before, after, count - 1)
  if is_reinstated(before, after, count - 1) { earlier + [count - 1] } else { earlier }
}

// The flight is newly cancelled, or it's cancelled and its crew was to come on such a flight, and
// so on back.
spec fn strands_crew(before: Plan, after: Plan, flight: Int) -> Bool {
  require 0 <= flight < after.times.size
  decreases after.ranks[flight]
  claim if result { not cancels_the_same(before, after, after.times.size) }

  is_newly_cancelled(before, after, flight)
    or (after.routing.slots[flight] is none
      and any crew in after.routing.network.legs[flight].crews {
        strands_crew(before, after, crew.flight)
      })
}

// A crew connects from the flight to one that has left, directly or by way of flights that are
// cancelled or put back.
spec fn has_crew_gone_on(before: Plan, after: Plan, flight: Int) -> Bool {
  any next in 0..after.times.size {
    connects(after.routing.network, flight, next) and takes_crew_away(before, after, next)
  }
}

// The flight has left, or it's cancelled or put back and its crew connects to such a flight.
spec fn takes_crew_away(before: Plan, after: Plan, flight: Int) -> Bool {
  require 0 <= flight < after.times.size
  decreases after.times.size - after.ranks[flight]

  has_left(after.routing, after.progress, flight)
    or ((after.routing.slots[flight] is none or is_reinstated(before, after, flight))
      and any next in 0..after.times.size {
        connects(after.routing.network, flight, next) and takes_crew_away(before, after, next)
      })
}

spec fn connects(network: Network, inbound: Int, outbound: Int) -> Bool {
  require 0 <= outbound < network.legs.size

  any crew in network.legs[outbound].crews { crew.flight == inbound }
}

// The ids of those of the first `count` flights that fly with a stranded crew, or are put back with
// a crew that was to come on any cancelled flight, or has gone on.
spec fn crews_at_risk(before: Plan, after: Plan, count: Int) -> [Text] {
  if not 0 < count <= after.times.size { return [] }

  earlier = crews_at_risk(before, after, count - 1)
  leg = after.routing.network.legs[count - 1]
  is_back = is_reinstated(before, after, count - 1)
  loses_inbound = after.routing.slots[count - 1] is not none and any crew in leg.crews {
    strands_crew(before, after, crew.flight)
      or (is_back and after.routing.slots[crew.flight] is none)
  }

  is_at_risk = loses_inbound or (is_back and has_crew_gone_on(before, after, count - 1))
  if is_at_risk { earlier + [leg.id] } else { earlier }
}

spec fn cancels_the_same(before: Plan, after: Plan, count: Int) -> Bool {
  every flight in 0..count {
    not is_newly_cancelled(before, after, flight) and not is_reinstated(before, after, flight)
  }
}

proof fn same_cancellations_risk_no_crew(before: Plan, after: Plan, count: Int) {
  require before.times.size == after.times.size
  decreases count
  claim if cancels_the_same(before, after, before.times.size) {
    crews_at_risk(before, after, count).is_empty()
  }

  if count > 0 { same_cancellations_risk_no_crew(before, after, count - 1) }
}

spec fn shows_changes(changes: [Change], before: Plan, after: Plan, flights: [Int]) -> Bool {
  changes.size == flights.size and every i, change in changes {
    shows_flight(change.before, before, flights[i])
      and shows_flight(change.after, after, flights[i])
  }
}

spec fn shows_flights(shown: [FlightTimes], plan: Plan, flights: [Int]) -> Bool {
  shown.size == flights.size and every i, each in shown { shows_flight(each, plan, flights[i]) }
}
