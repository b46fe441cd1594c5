// What differs between two plans for the same flights.

import ./curfew { BrokenCurfew, Movement, broken_curfew }
import ./network { FlightIndex, Network }
import ./plan { Plan, Times }
import ./timeline { FlightTimes, flight_times, minutes_late }

pub data Change { before: FlightTimes, after: FlightTimes }

// A curfew that's broken both before and after, even at another minute, is in neither list.
pub data CurfewChanges { broken: List<BrokenCurfew> = [], cleared: List<BrokenCurfew> = [] }

pub data Comparison {
  // How far the total of all flights' `minutes_late` falls. It's negative if that rises.
  minutes_saved: Int,
  // Each flight whose times or aircraft differ, in the schedule's order.
  changes: List<Change>,
  curfews: CurfewChanges,
}

pub fn compare(before: Plan, after: Plan) -> Comparison {
  require before.times.size == after.times.size
  claim result.minutes_saved == minutes_saved_by(before, after)

  network = before.routing.network
  var minutes_saved = 0, changes = List<Change>(), curfews = CurfewChanges {}
  for flight in 0..before.times.size {
    minutes_saved += minutes_late(network.legs[flight], before.times[flight])
      - minutes_late(after.routing.network.legs[flight], after.times[flight])
    is_moved = before.routing.slots[flight].aircraft != after.routing.slots[flight].aircraft
    if is_moved or before.times[flight] != after.times[flight] {
      changes.push(Change {
        before: flight_times(before, flight),
        after: flight_times(after, flight),
      })

      curfews.add(network, flight, before.times[flight], after.times[flight])
    }
  }

  Comparison { minutes_saved, changes, curfews }
}

pub spec fn minutes_saved_by(before: Plan, after: Plan) -> Int {
  total_delay(before, before.times.size) - total_delay(after, after.times.size)
}

// The minutes by which the first `count` flights arrive late.
spec fn total_delay(plan: Plan, count: Int) -> Int {
  if not 0 < count <= plan.times.size { return 0 }

  leg = plan.routing.network.legs[count - 1]
  scheduled_arrival = leg.departure + leg.block_time
  total_delay(plan, count - 1) + max(plan.times[count - 1].arrival - scheduled_arrival, 0)
}

// Adds the curfews that a flight breaks or clears when its times change.
pub fn CurfewChanges.add(
  edit self,
  network: Network,
  flight: FlightIndex,
  before: Times,
  after: Times,
) {
  for movement in Movement.all {
    match (
      broken_curfew(network, flight, before, movement),
      broken_curfew(network, flight, after, movement),
    ) {
      (none, some(broken)) => @broken.push(broken)
      (some(cleared), none) => @cleared.push(cleared)
      (none, none) | (some(_), some(_)) => {}
    }
  }
}
