// What an aircraft's actual times show: which of its flights have left, and whether it could have
// flown them at those times.
//
// A feed may lose messages, so a flight has *left* once it, or a later flight of its aircraft, has
// any actual time, whether a departure or a landing. A rotation therefore starts with the flights
// that have left. The rest of it is *open*, and only that part can change.

import ./minutes { Minute }
import ./problem { Problem }
import ./progress { Progress, Status }
import ./routing { Rotation, Routing, Slot }

pub spec fn has_left(routing: Routing, progress: Progress, flight: Int) -> Bool {
  require progress.flights.size == routing.slots.size, 0 <= flight < routing.slots.size

  progress.flights[flight].has_actual_time() or has_later_actual_time(routing, progress, flight)
}

// Its aircraft has left on a later flight, so this one was flown, even if its messages were lost.
pub spec fn has_later_actual_time(routing: Routing, progress: Progress, flight: Int) -> Bool {
  require progress.flights.size == routing.slots.size, 0 <= flight < routing.slots.size

  slot = routing.slots[flight] else return false
  any position, later in routing.rotations[slot.aircraft] {
    position > slot.position and progress.flights[later].has_actual_time()
  }
}

// Returns each aircraft's first open position, which is just past its last flight with an actual
// time. A plan keeps these, so that it needn't search a rotation to tell what has left.
pub fn first_open_positions(routing: Routing, progress: Progress) -> List<Size> {
  require progress.flights.size == routing.slots.size
  claim are_first_open(routing, progress, result)

  routing.rotations.map(rotation => {
    last = rotation.find_last_where(flight => progress.flights[flight].has_actual_time())
    if last is some(position) { position + 1 } else { 0 }
  })
}

// The flight before each aircraft's position has an actual time, and none has from there on.
pub spec fn are_first_open(routing: Routing, progress: Progress, positions: [Size]) -> Bool {
  require progress.flights.size == routing.slots.size

  positions.size == routing.rotations.size and every aircraft, rotation in routing.rotations {
    open = positions[aircraft]
    open <= rotation.size
      and (open == 0 or progress.flights[rotation[open - 1]].has_actual_time())
      and every i in open..rotation.size { not progress.flights[rotation[i]].has_actual_time() }
  }
}

// Whether the slot has a flight that has left. Code asks this, where a claim asks `has_left`.
pub fn has_left_at(first_open: [Size], slot: Slot) -> Bool {
  slot.position < first_open[slot.aircraft]
}

// Whichever of an aircraft's actual times are recorded, they're in the order of its flights.
pub spec fn is_possible_history(routing: Routing, progress: Progress) -> Bool {
  require progress.flights.size == routing.slots.size

  every earlier in 0..routing.slots.size {
    every later in 0..routing.slots.size {
      if routing.slots[earlier] is some(first)
          and routing.slots[later] is some(second)
          and first.aircraft == second.aircraft
          and first.position < second.position {
        can_follow(progress.flights[earlier], progress.flights[later])
      }
    }
  }
}

spec fn can_follow(earlier: Status, later: Status) -> Bool {
  (if later.departed is some(actual) { has_no_time_after(earlier, actual) })
    and if later.landed is some(actual) { has_no_time_after(earlier, actual) }
}

spec fn has_no_time_after(status: Status, minute: Minute) -> Bool {
  (if status.departed is some(actual) { actual <= minute })
    and if status.landed is some(actual) { actual <= minute }
}

// Of two flights whose times conflict, this blames one that was reported since `before`, so that
// the console can tell which report to leave out.
pub fn check_history(routing: Routing, before: Progress, after: Progress) fails Problem {
  require after.flights.size == routing.slots.size
  claim succeeds == is_possible_history(routing, after)

  for rotation in routing.rotations {
    (i, j) = find_conflict(rotation, after) else continue
    (earlier, later) = (rotation[i], rotation[j])
    conflicts_with_record = first_actual(before.flights[later]) is some(recorded)
      and last_actual(after.flights[earlier]) is some(minute)
      and recorded < minute
    reported = if conflicts_with_record { earlier } else { later }
    fail Problem(:out_of_order, routing.network.legs[reported].id)
  }
}

// Returns the positions of a flight, and of a later one with an actual time before one of its own.
fn find_conflict(rotation: Rotation, progress: Progress) -> (Size, Size)? {
  proved require every flight in rotation { flight < progress.flights.size }
  claim match result {
    some((i, j)) => i < j < rotation.size
      and not can_follow(progress.flights[rotation[i]], progress.flights[rotation[j]])
    none => are_in_order(rotation, progress, rotation.size)
  }

  // The aircraft's last actual time so far, and the position of its flight.
  var last: (Minute, Size)? = none
  for position, flight in rotation {
    invariant if last is some((minute, at)) {
      at < position and minute == last_actual(progress.flights[rotation[at]])
    }

    invariant every i in 0..position {
      if last_actual(progress.flights[rotation[i]]) is some(actual) {
        last is some((minute, _)) and actual <= minute
      }
    }

    status = progress.flights[flight]
    first = first_actual(status) else continue
    if last is some((minute, at)) and first < minute { return (at, position) }
    last = (status.landed else first, position)
  }

  none
}

fn first_actual(status: Status) -> Minute? { status.departed else status.landed }
fn last_actual(status: Status) -> Minute? { status.landed else status.departed }

// None of the first `count` flights has an actual time before one of an earlier flight's.
spec fn are_in_order(rotation: Rotation, progress: Progress, count: Int) -> Bool {
  require count <= rotation.size, every flight in rotation { flight < progress.flights.size }

  every j in 0..count {
    every i in 0..j {
      can_follow(progress.flights[rotation[i]], progress.flights[rotation[j]])
    }
  }
}
