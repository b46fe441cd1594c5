// The rules, in terms of only what the console gives and what it gets back. They use none of the
// library's indexes or lookups, so a slip in one of those can't hide behind them. No code is here.

part proofs/rules

import ./curfew { is_closed, is_during }
import ./history { is_possible_history }
import ./network { Network, is_network_of }
import ./plan { Plan, long_ago, may_depart }
import ./progress { Report, current_minute, is_progress_of, latest }
import ./routing { cancelled_in }
import ./schedule { Aircraft, Flight, Schedule, ground_time_before }
import ./timeline { FlightTimes, TimelineRow, shows_plan }

// The timeline is right for this schedule and these reports, given the aircraft that it shows.
pub spec fn obeys_rules(rows: [TimelineRow], schedule: Schedule, reports: [Report]) -> Bool {
  has_no_flight_twice(rows, schedule)
    and rows.size == schedule.aircraft.size
    and every aircraft, row in rows {
      row.aircraft == schedule.aircraft[aircraft].tail and every position, shown in row.flights {
        every flight in schedule.flights {
          if flight.id == shown.flight {
            can_fly(schedule.aircraft[aircraft], row, position, flight)
              and departs_right(rows, schedule, reports, row, position, flight)
              and arrives_right(reports, row, position, flight)
          }
        }
      }
    }
}

// Each of the schedule's flights is either in the timeline or in the list of cancelled ones, and
// not in both. No flight that has left is cancelled.
pub spec fn accounts_for_each_flight(
  rows: [TimelineRow],
  cancelled: [Text],
  schedule: Schedule,
  reports: [Report],
) -> Bool {
  every flight in schedule.flights {
    is_shown(rows, flight.id) != cancelled.has(flight.id)
      and (if latest(reports, flight.id, :departed) is not none { is_shown(rows, flight.id) })
      and if latest(reports, flight.id, :landed) is not none { is_shown(rows, flight.id) }
  }
}

spec fn is_shown(rows: [TimelineRow], id: Str) -> Bool {
  any row in rows {
    any shown in row.flights { shown.flight == id }
  }
}

spec fn has_no_flight_twice(rows: [TimelineRow], schedule: Schedule) -> Bool {
  every a, row in rows {
    every p, shown in row.flights {
      (any flight in schedule.flights { flight.id == shown.flight })
        and every b, other_row in rows {
          every q, other in other_row.flights {
            if other.flight == shown.flight { a == b and p == q }
          }
        }
    }
  }
}

// An aircraft departs from the airport where it last landed, on a flight of its own fleet.
spec fn can_fly(aircraft: Aircraft, row: TimelineRow, position: Int, flight: Flight) -> Bool {
  require 0 <= position < row.flights.size

  shown = row.flights[position]
  shown.aircraft == aircraft.tail
    and flight.fleet == aircraft.fleet
    and shown.origin == flight.origin
    and shown.destination == flight.destination
    and if position == 0 {
      shown.origin == aircraft.airport
    } else {
      shown.origin == row.flights[position - 1].destination
    }
}

// `can_fly` goes by the order of a row, and this says that the clock agrees. No aircraft is
// recorded as leaving or landing on a flight before an actual time of one that it had to fly first.
pub spec fn shows_possible_history(rows: [TimelineRow]) -> Bool {
  every row in rows {
    every j, later in row.flights {
      every i, earlier in row.flights {
        if i < j {
          (if later.has_departed { has_no_actual_time_after(earlier, later.departure) })
            and if later.has_landed { has_no_actual_time_after(earlier, later.arrival) }
        }
      }
    }
  }
}

spec fn has_no_actual_time_after(shown: FlightTimes, minute: Int) -> Bool {
  (if shown.has_departed { shown.departure <= minute })
    and if shown.has_landed { shown.arrival <= minute }
}

// Nothing that's still to happen is shown in the past, where no controller could bring it about.
pub spec fn shows_no_past_estimate(rows: [TimelineRow], reports: [Report]) -> Bool {
  now = current_minute(reports) else return true
  every row in rows {
    every position, shown in row.flights {
      has_moved_on(row, position)
        or shown.has_landed
        or ((shown.has_departed or shown.departure >= now) and shown.arrival >= now)
    }
  }
}

// A departure is the actual one, or else the earliest minute that's allowed. If the flight had
// landed before then, it's the minute of that landing.
spec fn departs_right(
  rows: [TimelineRow],
  schedule: Schedule,
  reports: [Report],
  row: TimelineRow,
  position: Int,
  flight: Flight,
) -> Bool {
  require 0 <= position < row.flights.size

  shown = row.flights[position]
  match latest(reports, flight.id, :departed) {
    some(actual) => shown.has_departed and shown.departure == actual
    none => not shown.has_departed
      and shown.departure <= shown.arrival
      and (is_allowed(rows, schedule, reports, row, position, flight, shown.departure)
        or (shown.has_landed and shown.departure == shown.arrival))
      and not is_allowed(rows, schedule, reports, row, position, flight, shown.departure - 1)
  }
}

spec fn is_allowed(
  rows: [TimelineRow],
  schedule: Schedule,
  reports: [Report],
  row: TimelineRow,
  position: Int,
  flight: Flight,
  minute: Int,
) -> Bool {
  require 0 <= position < row.flights.size

  minute >= flight.departure
    and (if latest(reports, flight.id, :flight_delayed) is some(delay) { minute >= delay })
    and (if position > 0 {
      minute >= row.flights[position - 1].arrival + ground_time_before(flight, schedule.airports)
    })
    and if not has_left(row, position) {
      (if current_minute(reports) is some(now) { minute >= now })
        and (if latest(reports, row.aircraft, :aircraft_delayed) is some(ready) { minute >= ready })
        and every crew in schedule.crew_connections {
          if crew.outbound == flight.id {
            is_crew_free(rows, schedule, crew.inbound, minute - crew.minutes, schedule.flights.size)
          }
        }
    }
}

// The aircraft has left on a later flight, whether before the current minute or after it.
spec fn has_moved_on(row: TimelineRow, position: Int) -> Bool {
  any j, later in row.flights { j > position and (later.has_departed or later.has_landed) }
}

// The flight, or a later one of its aircraft, has an actual time.
spec fn has_left(row: TimelineRow, position: Int) -> Bool {
  require 0 <= position < row.flights.size

  shown = row.flights[position]
  shown.has_departed or shown.has_landed or has_moved_on(row, position)
}

// By this minute, the flight has arrived. If it's cancelled, so have all those that were to bring
// it a crew, and so on back. This looks back through `depth` flights, and no chain of them is
// longer than the schedule.
spec fn is_crew_free(
  rows: [TimelineRow],
  schedule: Schedule,
  id: Str,
  minute: Int,
  depth: Int,
) -> Bool {
  decreases depth

  if is_shown(rows, id) { return has_arrived(rows, id, minute) }
  depth > 0 and every crew in schedule.crew_connections {
    if crew.outbound == id {
      is_crew_free(rows, schedule, crew.inbound, minute, depth - 1)
    }
  }
}

spec fn has_arrived(rows: [TimelineRow], id: Str, minute: Int) -> Bool {
  every row in rows {
    every shown in row.flights {
      if shown.flight == id { shown.arrival <= minute }
    }
  }
}

// An arrival is the actual one, or the expected one, or else the flight takes its scheduled length.
// But a flight that's still in the air after that arrives at the current minute.
spec fn arrives_right(reports: [Report], row: TimelineRow, position: Int, flight: Flight) -> Bool {
  require 0 <= position < row.flights.size

  shown = row.flights[position]
  actual = latest(reports, flight.id, :landed)
  reported = actual else latest(reports, flight.id, :arrival_expected)
  due = reported else (shown.departure + flight.arrival - flight.departure)
  is_in_the_air = shown.has_departed and not shown.has_landed and not has_moved_on(row, position)
  arrival = if is_in_the_air and current_minute(reports) is some(now) { max(due, now) } else { due }
  shown.arrival == arrival
    and shown.has_landed == (actual is not none)
    and shown.minutes_late == max(shown.arrival - flight.arrival, 0)
}

pub proof fn timeline_obeys_rules(
  rows: [TimelineRow],
  plan: Plan,
  schedule: Schedule,
  reports: [Report],
) {
  require is_network_of(plan.routing.network, schedule)
  require is_progress_of(plan.progress, plan.routing.network, reports)
  require shows_plan(rows, plan)
  claim obeys_rules(rows, schedule, reports)

  shows_no_flight_twice(rows, plan, schedule)
  prove every aircraft, row in rows {
    every position in 0..row.flights.size {
      flight = schedule.flights[plan.routing.rotations[aircraft][position]]
      departs_right(rows, schedule, reports, row, position, flight)
    }
  } by {
    shows_right_departure(rows, plan, schedule, reports, aircraft, position)
  }
}

pub proof fn timeline_accounts_for_each_flight(
  rows: [TimelineRow],
  plan: Plan,
  schedule: Schedule,
  reports: [Report],
) {
  require is_network_of(plan.routing.network, schedule), shows_plan(rows, plan)
  require is_progress_of(plan.progress, plan.routing.network, reports)
  claim accounts_for_each_flight(rows, cancelled_in(plan.routing), schedule, reports)
}

pub proof fn timeline_shows_history(rows: [TimelineRow], plan: Plan) {
  require shows_plan(rows, plan), is_possible_history(plan.routing, plan.progress)
  claim shows_possible_history(rows)
}

pub proof fn timeline_shows_no_past(rows: [TimelineRow], plan: Plan, reports: [Report]) {
  require shows_plan(rows, plan), is_progress_of(plan.progress, plan.routing.network, reports)
  claim shows_no_past_estimate(rows, reports)
}

// The curfew claims ask `is_closed`, and it gives just the closing hours that the console did.
pub proof fn closed_as_scheduled(network: Network, schedule: Schedule, code: Str, minute: Int) {
  require is_network_of(network, schedule)
  claim is_closed(network, code, minute) == any airport in schedule.airports {
    airport.code == code and any closure in airport.closures {
      is_during(closure.from, closure.until, closure.is_daily, minute)
    }
  }
}
