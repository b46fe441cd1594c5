// What differs between two plans for the same flights.

import ./curfew { BrokenCurfew, Movement, broken_curfew, broken_curfews, is_closed, is_real }
import ./network { FlightIndex, Network }
import ./plan { Plan, Times }
import ./timeline { FlightTimes, flight_times, minutes_late, shows_flight }

pub data Change { before: FlightTimes, after: FlightTimes }

// A curfew that's broken both before and after, even at another minute, is in neither list.
pub data CurfewChanges { broken: List<BrokenCurfew> = [], cleared: List<BrokenCurfew> = [] }

pub data Comparison {
  // How far the total of all flights' `minutes_late` falls. It's negative if that rises.
  minutes_saved: Int,
  // Each flight whose times or aircraft differ, in the schedule's order.
  changes: List<Change>,
  curfews: CurfewChanges,
}

pub fn compare(before: Plan, after: Plan) -> Comparison {
  require before.times.size == after.times.size
  proved require identical(before.routing.network, after.routing.network)
  claim is_comparison(result, before, after)

  network = before.routing.network
  var minutes_saved = 0, changes = List<Change>(), curfews = CurfewChanges {}
  for flight in 0..before.times.size {
    invariant shows_changes(changes, before, after, changed_flights(before, after, flight))
    invariant curfews.broken == new_curfews(before, after, flight)
    invariant curfews.cleared == new_curfews(after, before, flight)

    minutes_saved += minutes_late(network.legs[flight], before.times[flight])
      - minutes_late(after.routing.network.legs[flight], after.times[flight])
    is_moved = before.routing.slots[flight]?.aircraft != after.routing.slots[flight]?.aircraft
    if is_moved or before.times[flight] != after.times[flight] {
      changes.push(Change {
        before: flight_times(before, flight),
        after: flight_times(after, flight),
      })

      curfews.add(network, flight, before.times[flight], after.times[flight])
    }
  }

  Comparison { minutes_saved, changes, curfews }
}

// The comparison has all that differs between the plans, once each, and nothing else.
pub spec fn is_comparison(comparison: Comparison, before: Plan, after: Plan) -> Bool {
  changed = changed_flights(before, after, before.times.size)
  comparison.minutes_saved == minutes_saved_by(before, after)
    and shows_changes(comparison.changes, before, after, changed)
    and are_curfew_changes(comparison.curfews, before, after)
}

pub spec fn minutes_saved_by(before: Plan, after: Plan) -> Int {
  total_delay(before, before.times.size) - total_delay(after, after.times.size)
}

// The minutes by which the first `count` flights arrive late.
spec fn total_delay(plan: Plan, count: Int) -> Int {
  if not 0 < count <= plan.times.size { return 0 }

  leg = plan.routing.network.legs[count - 1]
  scheduled_arrival = leg.departure + leg.block_time
  total_delay(plan, count - 1) + max(plan.times[count - 1].arrival - scheduled_arrival, 0)
}

// Those of the first `count` flights that have another aircraft, departure or arrival.
spec fn changed_flights(before: Plan, after: Plan, count: Int) -> [Int] {
  if not 0 < count <= min(before.times.size, after.times.size) { return [] }

  flight = count - 1
  earlier = changed_flights(before, after, flight)
  is_same = before.routing.slots[flight]?.aircraft == after.routing.slots[flight]?.aircraft
    and before.times[flight].departure == after.times[flight].departure
    and before.times[flight].arrival == after.times[flight].arrival
  if is_same { earlier } else { earlier + [flight] }
}

spec fn shows_changes(changes: [Change], before: Plan, after: Plan, flights: [Int]) -> Bool {
  changes.size == flights.size and every i, change in changes {
    shows_flight(change.before, before, flights[i])
      and shows_flight(change.after, after, flights[i])
  }
}

// A curfew is cleared if going back to `before` would break it.
pub spec fn are_curfew_changes(curfews: CurfewChanges, before: Plan, after: Plan) -> Bool {
  curfews.broken == new_curfews(before, after, before.times.size)
    and curfews.cleared == new_curfews(after, before, before.times.size)
}

// The curfews that the first `count` flights break in `after`, and didn't in `before`.
spec fn new_curfews(before: Plan, after: Plan, count: Int) -> [BrokenCurfew] {
  if not 0 < count <= min(before.times.size, after.times.size) { return [] }

  flight = count - 1
  new_curfews(before, after, flight)
    + new_curfews_of(after.routing.network, flight, before.times[flight], after.times[flight])
}

spec fn new_curfews_of(
  network: Network,
  flight: Int,
  before: Times,
  after: Times,
) -> [BrokenCurfew] {
  leg = network.legs.get(flight) else return []
  takeoff = BrokenCurfew {
    flight: leg.id,
    airport: leg.origin,
    movement: :departure,
    minute: after.departure,
  }

  landing = BrokenCurfew {
    flight: leg.id,
    airport: leg.destination,
    movement: :arrival,
    minute: after.arrival,
  }

  if_new(network, takeoff, before.departure) + if_new(network, landing, before.arrival)
}

spec fn if_new(network: Network, curfew: BrokenCurfew, old_minute: Int) -> [BrokenCurfew] {
  was_open = not is_closed(network, curfew.airport, old_minute)
  if was_open and is_closed(network, curfew.airport, curfew.minute) { [curfew] } else { [] }
}

// A controller whose plan breaks no curfew, and who is warned of none, ends up breaking none.
pub proof fn no_curfew_comes_unannounced(curfews: CurfewChanges, before: Plan, after: Plan) {
  require identical(before.routing.network, after.routing.network)
  require are_curfew_changes(curfews, before, after)
  claim if broken_curfews(before).is_empty() and curfews.broken.is_empty() {
    broken_curfews(after).is_empty()
  }

  if curfews.broken.is_empty() { no_flight_has_new_curfews(before, after, before.times.size) }
  if broken_curfews(after).first() is some(broken) { prove is_real(broken, after) }
}

proof fn no_flight_has_new_curfews(before: Plan, after: Plan, count: Int) {
  require 0 <= count <= min(before.times.size, after.times.size)
  require new_curfews(before, after, count).is_empty()
  decreases count
  claim every flight in 0..count {
    new_curfews_of(after.routing.network, flight, before.times[flight], after.times[flight])
      .is_empty()
  }

  if count > 0 { no_flight_has_new_curfews(before, after, count - 1) }
}

// Adds the curfews that a flight breaks or clears when its times change.
pub fn CurfewChanges.add(
  edit self,
  network: Network,
  flight: FlightIndex,
  before: Times,
  after: Times,
) {
  claim @broken == old @broken + new_curfews_of(network, flight, before, after)
  claim @cleared == old @cleared + new_curfews_of(network, flight, after, before)

  for movement in Movement.all {
    match (
      broken_curfew(network, flight, before, movement),
      broken_curfew(network, flight, after, movement),
    ) {
      (none, some(broken)) => @broken.push(broken)
      (some(cleared), none) => @cleared.push(cleared)
      (none, none) | (some(_), some(_)) => {}
    }
  }
}
