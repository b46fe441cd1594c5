// The curfews that are broken, cleared or moved from one plan to another.

import ./curfew { BrokenCurfew, Movement, broken_curfew, is_closed, is_real }
import ./network { FlightIndex, Network }
import ./plan { Plan, Times }

// A takeoff or landing that's at a closed airport both before and after, but at another minute.
pub data MovedCurfew {
  flight: Text,
  airport: Text,
  movement: Movement,
  minute_before: Int,
  minute_after: Int,
}

// Each list is in the schedule's order, and no takeoff or landing is in two of them.
pub data CurfewChanges {
  broken: List<BrokenCurfew> = [],
  cleared: List<BrokenCurfew> = [],
  moved: List<MovedCurfew> = [],
}

// Adds the curfews that a flight breaks, clears or moves when its times change, or it's cancelled
// or put back.
pub fn CurfewChanges.add(
  edit self,
  network: Network,
  flight: FlightIndex,
  before: Times?,
  after: Times?,
) {
  claim @broken == old @broken + new_curfews_of(network, flight, before, after)
  claim @cleared == old @cleared + new_curfews_of(network, flight, after, before)
  claim @moved == old @moved + moved_curfews_of(network, flight, before, after)

  for movement in Movement.all {
    match (
      broken_curfew(network, flight, before, movement),
      broken_curfew(network, flight, after, movement),
    ) {
      (none, some(broken)) => @broken.push(broken)
      (some(cleared), none) => @cleared.push(cleared)
      (some(from), some(to)) if from.minute != to.minute => @moved.push(MovedCurfew {
        flight: to.flight,
        airport: to.airport,
        movement,
        minute_before: from.minute,
        minute_after: to.minute,
      })
      (none, none) | (some(_), some(_)) => {}
    }
  }
}

// A curfew is cleared if going back to `before` would break it.
pub spec fn are_curfew_changes(curfews: CurfewChanges, before: Plan, after: Plan) -> Bool {
  curfews.broken == new_curfews(before, after, before.times.size)
    and curfews.cleared == new_curfews(after, before, before.times.size)
    and curfews.moved == moved_curfews(before, after, before.times.size)
}

// The curfews that the first `count` flights break in `after`, and didn't in `before`.
pub spec fn new_curfews(before: Plan, after: Plan, count: Int) -> [BrokenCurfew] {
  if not 0 < count <= min(before.times.size, after.times.size) { return [] }

  flight = count - 1
  new_curfews(before, after, flight)
    + new_curfews_of(after.routing.network, flight, before.times_of(flight), after.times_of(flight))
}

spec fn new_curfews_of(
  network: Network,
  flight: Int,
  before: Times?,
  flown: Times?,
) -> [BrokenCurfew] {
  after = flown else return []
  leg = network.legs.get(flight) else return []
  takeoff = BrokenCurfew {
    flight: leg.id,
    airport: leg.origin,
    movement: :departure,
    minute: after.departure,
  }

  landing = BrokenCurfew {
    flight: leg.id,
    airport: leg.destination,
    movement: :arrival,
    minute: after.arrival,
  }

  if_new(network, takeoff, before?.departure) + if_new(network, landing, before?.arrival)
}

spec fn if_new(network: Network, curfew: BrokenCurfew, old_minute: Int?) -> [BrokenCurfew] {
  was_open = not (old_minute is some(minute) and is_closed(network, curfew.airport, minute))
  if was_open and is_closed(network, curfew.airport, curfew.minute) { [curfew] } else { [] }
}

// The curfews that the first `count` flights break in both plans, at different minutes.
pub spec fn moved_curfews(before: Plan, after: Plan, count: Int) -> [MovedCurfew] {
  if not 0 < count <= min(before.times.size, after.times.size) { return [] }

  flight = count - 1
  network = after.routing.network
  moved_curfews(before, after, flight)
    + moved_curfews_of(network, flight, before.times_of(flight), after.times_of(flight))
}

spec fn moved_curfews_of(
  network: Network,
  flight: Int,
  before: Times?,
  after: Times?,
) -> [MovedCurfew] {
  (some(from), some(to)) = (before, after) else return []
  leg = network.legs.get(flight) else return []
  takeoff = MovedCurfew {
    flight: leg.id,
    airport: leg.origin,
    movement: :departure,
    minute_before: from.departure,
    minute_after: to.departure,
  }

  landing = MovedCurfew {
    flight: leg.id,
    airport: leg.destination,
    movement: :arrival,
    minute_before: from.arrival,
    minute_after: to.arrival,
  }

  if_moved(network, takeoff) + if_moved(network, landing)
}

spec fn if_moved(network: Network, curfew: MovedCurfew) -> [MovedCurfew] {
  stays_closed = is_closed(network, curfew.airport, curfew.minute_before)
    and is_closed(network, curfew.airport, curfew.minute_after)
  if stays_closed and curfew.minute_before != curfew.minute_after { [curfew] } else { [] }
}

// Whatever the plan broke before, a controller ends up with no takeoff or landing at a closed
// minute that they neither knew of nor were warned of. A warning that one has moved only counts if
// it was broken before, so a controller whose plan breaks no curfew need only look at `broken`.
pub proof fn no_closed_minute_comes_unannounced(curfews: CurfewChanges, before: Plan, after: Plan) {
  require identical(before.routing.network, after.routing.network)
  require are_curfew_changes(curfews, before, after)
  claim every broken: BrokenCurfew {
    if is_real(broken, after) {
      is_real(broken, before)
        or curfews.broken.has(broken)
        or any moved in curfews.moved { is_move_to(moved, broken, before) }
    }
  }

  lists_each_flights_curfews(before, after, before.times.size)
}

// It's the same takeoff or landing, moved from a closed minute that it had in `before`.
spec fn is_move_to(moved: MovedCurfew, broken: BrokenCurfew, before: Plan) -> Bool {
  moved.flight == broken.flight
    and moved.airport == broken.airport
    and moved.movement == broken.movement
    and moved.minute_after == broken.minute
    and is_real(BrokenCurfew { ..broken, minute: moved.minute_before }, before)
}

proof fn lists_each_flights_curfews(before: Plan, after: Plan, count: Int) {
  require 0 <= count <= min(before.times.size, after.times.size)
  decreases count

  spec network = after.routing.network
  claim every flight in 0..count {
    (from, to) = (before.times_of(flight), after.times_of(flight))
    (every broken in new_curfews_of(network, flight, from, to) {
      new_curfews(before, after, count).has(broken)
    })
      and every moved in moved_curfews_of(network, flight, from, to) {
        moved_curfews(before, after, count).has(moved)
      }
  }

  if count > 0 { lists_each_flights_curfews(before, after, count - 1) }
}
