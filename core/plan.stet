// Carries delays forward, to give every flight its times.

import ./history {
  are_first_open, check_history, first_open_positions, has_later_actual_time, has_left, has_left_at,
  is_possible_history,
}
import ./network { AircraftIndex, FlightIndex }
import ./problem { Problem }
import ./progress { Progress, Report, is_recorded, keeps_actual_times, no_cancelled_flight_left }
import ./routing { Routing, is_routing_of }
import ./schedule { Schedule }

// A flight's actual times where they're recorded, and otherwise its estimates.
pub data Times { departure: Int, arrival: Int }

// This is so early that even the longest crew connection from it holds no flight.
pub const long_ago = -2_147_483_648 - 65_535

// The live plan and every draft are Plans, so these claims cover both.
pub type Plan {
  pub readonly routing: Routing,
  pub readonly progress: Progress,
  // One for each flight. A cancelled flight has no times of its own, so its entry only passes its
  // crews on (see `crews_passed_on`). To show or count a flight's times, use `times_of`.
  pub readonly times: List<Times>,
  // For each aircraft, the position just past the flights that have left.
  pub readonly first_open: List<Size>,
  // How many flights were timed before each. Only proofs read it, to follow waits back.
  pub readonly ranks: ProofOnly<List<Int>>,
}
  claim fits(@routing, @progress, @times)
  claim no_cancelled_flight_left(@routing, @progress.flights)
  claim are_first_open(@routing, @progress, @first_open)
  claim every flight in 0..@times.size {
    are_right_times(@routing, @progress, @times, flight, @times[flight])
  }

  claim @ranks.size == @times.size and every flight in 0..@times.size {
    follows_its_waits(@routing, @ranks, flight) and @ranks[flight] < @times.size
  }

  // A flight's rank is its position in the routing's order.
  claim @routing.order.size == @times.size
    and every flight in 0..@times.size { @routing.order[@ranks[flight]] == flight }

  claim every rank, flight in @routing.order { flight < @ranks.size and @ranks[flight] == rank }

spec fn follows_its_waits(routing: Routing, ranks: [Int], flight: Int) -> Bool {
  require ranks.size == routing.slots.size, 0 <= flight < ranks.size

  ranks[flight] >= 0
    and (if routing.slots[flight] is some(slot) and routing.inbound(slot) is some(inbound) {
      ranks[inbound] < ranks[flight]
    })
    and every crew in routing.network.legs[flight].crews { ranks[crew.flight] < ranks[flight] }
}

pub spec fn fits(routing: Routing, progress: Progress, times: [Times]) -> Bool {
  times.size == routing.slots.size
    and progress.flights.size == routing.slots.size
    and progress.aircraft_ready.size == routing.rotations.size
}

// An actual time is shown as it was recorded. An estimated departure is allowed, and the minute
// before it isn't, but it's never after the flight's landing. An estimated arrival that's overdue
// is at the current minute.
pub spec fn are_right_times(
  routing: Routing,
  progress: Progress,
  times: [Times],
  flight: Int,
  own: Times,
) -> Bool {
  require fits(routing, progress, times), 0 <= flight < times.size

  if routing.slots[flight] is none { return is_last_crew(routing, times, flight, own.arrival) }

  status = progress.flights[flight]
  departs_right = match status.departed {
    some(actual) => own.departure == actual
    none => own.departure <= own.arrival
      and (may_depart(routing, progress, times, flight, own.departure)
        or (status.landed is some(actual) and own.departure == actual))
      and not may_depart(routing, progress, times, flight, own.departure - 1)
  }

  due = match status.expected {
    some(expected) => Int(expected)
    none => own.departure + routing.network.legs[flight].block_time
  }

  departs_right
    and own.arrival == match (status.landed, progress.now) {
      (some(actual), _) => Int(actual)
      (none, some(now)) if due < now and not has_later_actual_time(routing, progress, flight) =>
        Int(now)
      else => due
    }
}

// The last of the flight's crews arrives at this minute, or it's `long_ago` if none is coming.
spec fn is_last_crew(routing: Routing, times: [Times], flight: Int, minute: Int) -> Bool {
  require times.size == routing.slots.size, 0 <= flight < times.size

  crews = routing.network.legs[flight].crews
  minute >= long_ago
    and (every crew in crews { times[crew.flight].arrival <= minute })
    and (minute == long_ago or any crew in crews { times[crew.flight].arrival == minute })
}

// Whether the flight's schedule, aircraft and crews, and the current minute, all allow it to depart
// at this minute. Once it has left, only its schedule, own delay and previous flight count.
pub spec fn may_depart(
  routing: Routing,
  progress: Progress,
  times: [Times],
  flight: Int,
  minute: Int,
) -> Bool {
  require fits(routing, progress, times), 0 <= flight < times.size

  leg = routing.network.legs[flight]
  slot = routing.slots[flight] else return false
  minute >= leg.departure
    and (if progress.flights[flight].not_before is some(delay) { minute >= delay })
    and (if routing.inbound(slot) is some(inbound) {
      minute >= times[inbound].arrival + leg.ground_time
    })
    and if not has_left(routing, progress, flight) {
      (if progress.now is some(now) { minute >= now })
        and (if progress.aircraft_ready[slot.aircraft] is some(ready) { minute >= ready })
        and every crew in leg.crews { minute >= times[crew.flight].arrival + crew.minutes }
    }
}

pub fn Plan.new(take routing: Routing, take progress: Progress) -> Plan {
  require progress.flights.size == routing.slots.size
  require progress.aircraft_ready.size == routing.rotations.size
  proved require no_cancelled_flight_left(routing, progress.flights)
  claim identical(result.routing, routing) and identical(result.progress, progress)

  count = routing.slots.size
  first_open = first_open_positions(routing, progress)
  var times = List.filled(count, Times { departure: 0, arrival: 0 })
  var is_timed = List.filled(count, false)
  spec var ranks = List.filled(count, 0)
  for rank, flight in routing.order {
    // A flight is timed after all that it waits for, so no later flight can make its times wrong.
    invariant every done in 0..count {
      if is_timed[done] { waits_only_for(routing, is_timed, done) }
    }

    invariant every done in 0..count {
      if is_timed[done] { are_right_times(routing, progress, times, done, times[done]) }
    }

    invariant ranks.size == count and every done in 0..count {
      if is_timed[done] {
        follows_its_waits(routing, ranks, done)
          and ranks[done] < rank
          and routing.order[ranks[done]] == done
      }
    }

    invariant every at, done in routing.order[..rank] {
      done < count and is_timed[done] and ranks[done] == at
    }

    if is_timed[flight] or not is_ready_to_time(routing, is_timed, flight) {
      panic("a routing's order has each flight once, after those that it waits for")
    }

    times[flight] = match routing.slots[flight] {
      some(slot) =>
        times_on(routing, progress, first_open, times, flight, slot.aircraft, routing.inbound(slot))
      none => crews_passed_on(routing, times, flight)
    }

    is_timed[flight] = true
    spec ranks = ranks.with_item_at(flight, rank)
  }

  if is_timed.has(false) or routing.order.size != count {
    panic("a routing's order has every flight")
  }

  Plan { routing, progress, times, first_open, ranks: proof_only(ranks) }
}

// Returns a schedule's plan, before anything has been reported.
pub fn Plan.of(schedule: Schedule) -> Plan fails Problem {
  claim if succeeds { is_routing_of(result.routing, schedule) }

  routing = Routing.of(schedule)
  Plan(routing, Progress(routing.network))
}

// Returns none if the flight is cancelled.
pub fn Plan.times_of(self, flight: FlightIndex) -> Times? {
  claim match result {
    some(times) => @routing.slots[flight] is not none and times == @times[flight]
    none => @routing.slots[flight] is none
  }

  if @routing.is_cancelled(flight) { none } else { @times[flight] }
}

pub fn Plan.has_left(self, flight: FlightIndex) -> Bool {
  claim result == has_left(@routing, @progress, flight)

  @routing.slots[flight] is some(slot) and has_left_at(@first_open, slot)
}

// Returns the plan as it is after these reports.
pub fn Plan.after(self, reports: [Report]) -> Plan fails Problem {
  claim if succeeds {
    identical(result.routing, @routing) and keeps_recorded_times(self, result)
  }

  claim if succeeds {
    every report in reports {
      is_recorded(@routing.network, result.progress.flights, report)
    }
  }

  claim if succeeds { is_possible_history(result.routing, result.progress) }

  revised = @progress.after(@routing, reports)
  check_history(@routing, @progress, revised)
  Plan(copy @routing, revised)
}

// Whatever was recorded in `before` is still recorded in `after`, and is shown at the same minute.
pub spec fn keeps_recorded_times(before: Plan, after: Plan) -> Bool {
  before.times.size == after.times.size and every flight in 0..before.times.size {
    status = before.progress.flights[flight]
    keeps_actual_times(status, after.progress.flights[flight])
      and (status.departed is none
        or after.times[flight].departure == before.times[flight].departure)
      and (status.landed is none or after.times[flight].arrival == before.times[flight].arrival)
  }
}

pub spec fn is_newly_cancelled(before: Plan, after: Plan, flight: Int) -> Bool {
  0 <= flight < min(before.times.size, after.times.size)
    and before.routing.slots[flight] is not none
    and after.routing.slots[flight] is none
}

// A flight is put back if going back to `before` would cancel it.
pub spec fn is_reinstated(before: Plan, after: Plan, flight: Int) -> Bool {
  is_newly_cancelled(after, before, flight)
}

// Returns the times that a flight would have on this aircraft, if `inbound` brought it. `times` has
// those of the flights that it waits for. It's inline because a ranking spends its time here.
pub inline fn times_on(
  routing: Routing,
  progress: Progress,
  first_open: [Size],
  times: [Times],
  flight: FlightIndex,
  aircraft: AircraftIndex,
  inbound: FlightIndex?,
) -> Times {
  claim if fits(routing, progress, times)
      and are_first_open(routing, progress, first_open)
      and flight < times.size
      and routing.slots[flight] is some(slot)
      and aircraft == slot.aircraft
      and inbound == routing.inbound(slot) {
    are_right_times(routing, progress, times, flight, result)
  }

  leg = routing.network.legs[flight]
  status = progress.flights[flight]
  if status.departed is some(actual) {
    if status.landed is some(landed) { return Times { departure: actual, arrival: landed } }

    due = status.expected.map(minute => Int(minute)) else (Int(actual) + leg.block_time)
    return Times {
      departure: actual,
      arrival: held_until_now(routing, progress, first_open, flight, due),
    }
  }

  var departure: Int = leg.departure
  if status.not_before is some(delay) { departure = max(departure, delay) }
  if inbound is some(previous) {
    departure = max(departure, times[previous].arrival + leg.ground_time)
  }

  // The feed lost this flight's departure, so it's only a guess, and nothing else holds it.
  if routing.slots[flight] is some(slot) and has_left_at(first_open, slot) {
    landed = status.landed else return Times { departure, arrival: departure + leg.block_time }
    return Times { departure: min(departure, landed), arrival: landed }
  }

  if progress.now is some(now) { departure = max(departure, now) }
  if progress.aircraft_ready[aircraft] is some(ready) { departure = max(departure, ready) }

  spec without_crews = departure
  for at, crew in leg.crews {
    invariant departure >= without_crews
      and every each in leg.crews[..at] { departure >= times[each.flight].arrival + each.minutes }
    invariant departure == without_crews
      or any each in leg.crews[..at] { departure == times[each.flight].arrival + each.minutes }

    departure = max(departure, times[crew.flight].arrival + crew.minutes)
  }

  Times { departure, arrival: departure + leg.block_time }
}

// Returns a cancelled flight's entry in `times`. It "arrives" with the last flight that was to
// bring it a crew, so a connection from it waits for all of those, by its own minutes.
pub fn crews_passed_on(routing: Routing, times: [Times], flight: FlightIndex) -> Times {
  claim if times.size == routing.slots.size { is_last_crew(routing, times, flight, result.arrival) }

  var last: Int = long_ago
  for crew in routing.network.legs[flight].crews { last = max(last, times[crew.flight].arrival) }
  Times { departure: last, arrival: last }
}

// Moves an overdue landing to the current minute, since the flight is still in the air. But once
// its aircraft's next flight has left, this one is over, and its landing was lost. That's the same
// after any step, since a step only touches open flights.
fn held_until_now(
  routing: Routing,
  progress: Progress,
  first_open: [Size],
  flight: FlightIndex,
  estimate: Int,
) -> Int {
  now = progress.now else return estimate
  if estimate >= now { return estimate }

  is_over = routing.slots[flight] is some(slot) and has_left_at(first_open, slot.next())
  if is_over { estimate } else { now }
}

fn is_ready_to_time(routing: Routing, is_timed: [Bool], flight: FlightIndex) -> Bool {
  require is_timed.size == routing.slots.size, flight < is_timed.size
  claim result == waits_only_for(routing, is_timed, flight)

  if routing.slots[flight] is some(slot)
      and routing.inbound(slot) is some(inbound)
      and not is_timed[inbound] {
    return false
  }

  routing.network.legs[flight].crews.all(crew => is_timed[crew.flight])
}

spec fn waits_only_for(routing: Routing, is_timed: [Bool], flight: Int) -> Bool {
  require is_timed.size == routing.slots.size, 0 <= flight < is_timed.size

  (if routing.slots[flight] is some(slot) and routing.inbound(slot) is some(inbound) {
    is_timed[inbound]
  }) and every crew in routing.network.legs[flight].crews { is_timed[crew.flight] }
}
