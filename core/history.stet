// Keeps out actual times that no aircraft could have flown. A feed may have lost some of an
// aircraft's times, but those that are recorded have to be in the order of its flights.

import ./minutes { Minute }
import ./problem { Problem }
import ./progress { Progress, Status }
import ./routing { Rotation, Routing }

pub spec fn is_possible_history(routing: Routing, progress: Progress) -> Bool {
  require progress.flights.size == routing.slots.size

  every earlier in 0..routing.slots.size {
    every later in 0..routing.slots.size {
      if routing.slots[earlier] is some(first)
          and routing.slots[later] is some(second)
          and first.aircraft == second.aircraft
          and first.position < second.position {
        can_follow(progress.flights[earlier], progress.flights[later])
      }
    }
  }
}

spec fn can_follow(earlier: Status, later: Status) -> Bool {
  left = later.departed else return true
  (if earlier.departed is some(actual) { actual <= left })
    and if earlier.landed is some(actual) { actual <= left }
}

// Of two flights whose times conflict, this blames one that was reported since `before`, so that
// the console can tell which report to leave out.
pub fn check_history(routing: Routing, before: Progress, after: Progress) fails Problem {
  require after.flights.size == routing.slots.size
  claim succeeds == is_possible_history(routing, after)

  for rotation in routing.rotations {
    (i, j) = find_conflict(rotation, after) else continue
    (earlier, later) = (rotation[i], rotation[j])
    reported = if before.flights[later].departed is none { later } else { earlier }
    fail Problem(:out_of_order, routing.network.legs[reported].id)
  }
}

// Returns the positions of a flight, and of a later one that left before one of its actual times.
fn find_conflict(rotation: Rotation, progress: Progress) -> (Size, Size)? {
  proved require every flight in rotation { flight < progress.flights.size }
  claim match result {
    some((i, j)) => i < j < rotation.size
      and not can_follow(progress.flights[rotation[i]], progress.flights[rotation[j]])
    none => are_in_order(rotation, progress, rotation.size)
  }

  // The aircraft's last actual time so far, and the position of its flight.
  var last: (Minute, Size)? = none
  for position, flight in rotation {
    invariant if last is some((minute, at)) {
      at < position and minute == last_actual(progress.flights[rotation[at]])
    }

    invariant every i in 0..position {
      if last_actual(progress.flights[rotation[i]]) is some(actual) {
        last is some((minute, _)) and actual <= minute
      }
    }

    status = progress.flights[flight]
    left = status.departed else continue
    if last is some((minute, at)) and left < minute { return (at, position) }
    last = (status.landed else left, position)
  }

  none
}

spec fn last_actual(status: Status) -> Minute? { status.landed else status.departed }

// None of the first `count` flights left before an actual time of an earlier one.
spec fn are_in_order(rotation: Rotation, progress: Progress, count: Int) -> Bool {
  require count <= rotation.size, every flight in rotation { flight < progress.flights.size }

  every j in 0..count {
    every i in 0..j {
      can_follow(progress.flights[rotation[i]], progress.flights[rotation[j]])
    }
  }
}

// Its aircraft has left on a later flight, so this one was flown, even if its messages were lost.
pub spec fn has_later_departure(routing: Routing, progress: Progress, flight: Int) -> Bool {
  require progress.flights.size == routing.slots.size, 0 <= flight < routing.slots.size

  slot = routing.slots[flight] else return false
  any position, later in routing.rotations[slot.aircraft] {
    position > slot.position and progress.flights[later].departed is not none
  }
}

// Returns, for each aircraft, the position just past its last recorded departure.
pub fn first_open_positions(routing: Routing, progress: Progress) -> List<Size> {
  require progress.flights.size == routing.slots.size
  claim are_first_open(routing, progress, result)

  routing.rotations.map(rotation => {
    last = rotation.find_last_where(flight => progress.flights[flight].departed is not none)
    if last is some(position) { position + 1 } else { 0 }
  })
}

// The flight before each aircraft's position has left, and none has from there on.
pub spec fn are_first_open(routing: Routing, progress: Progress, positions: [Size]) -> Bool {
  require progress.flights.size == routing.slots.size

  positions.size == routing.rotations.size and every aircraft, rotation in routing.rotations {
    open = positions[aircraft]
    open <= rotation.size
      and (open == 0 or progress.flights[rotation[open - 1]].departed is not none)
      and every i in open..rotation.size { progress.flights[rotation[i]].departed is none }
  }
}
