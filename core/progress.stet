// What the feeds have reported so far.

import ./minutes { Minute, checked_minute }
import ./network { Network }
import ./problem { Problem, Reason }

pub type Event =
  // The flight can't leave before the minute, whichever aircraft flies it.
  | flight_delayed
  // The aircraft can't leave before the minute, whichever flight it has next.
  | aircraft_delayed
  // The flight's actual departure.
  | departed
  // A flight that has departed is now expected to arrive at the minute.
  | arrival_expected
  // The flight's actual arrival.
  | landed

// `subject` is a tail for `aircraft_delayed`, and otherwise a flight's id. A delay or an expected
// arrival replaces the last one, so an earlier minute takes a delay back.
pub data Report { subject: Text, event: Event, minute: Int }

pub data Status {
  not_before: Minute? = none,
  departed: Minute? = none,
  expected: Minute? = none,
  landed: Minute? = none,
}

pub type Progress {
  // One for each flight.
  pub readonly flights: List<Status>,
  // For each aircraft, the minute that it's delayed until.
  pub readonly aircraft_ready: List<Minute?>,
}
  claim every status in @flights { arrives_after_departing(status) }

pub spec fn arrives_after_departing(status: Status) -> Bool {
  (if status.expected is some(arrival) { status.departed is some(left) and left <= arrival })
    and if status.landed is some(arrival) { status.departed is some(left) and left <= arrival }
}

pub spec fn keeps_actual_times(before: Status, after: Status) -> Bool {
  (before.departed is none or after.departed == before.departed)
    and (before.landed is none or after.landed == before.landed)
}

// If the report gives an actual time, its flight has that time.
pub spec fn is_recorded(network: Network, flights: [Status], report: Report) -> Bool {
  if report.event is not :departed | :landed { return true }

  flight = network.find_flight(report.subject) catch _ { return false }
  flight < flights.size
    and (if report.event is :departed { flights[flight].departed } else { flights[flight].landed })
      is some(actual)
    and actual == report.minute
}

pub fn Progress.new(network: Network) -> Progress {
  Progress {
    flights: List.filled(network.legs.size, Status {}),
    aircraft_ready: List<Minute?>.filled(network.airframes.size, none),
  }
}

// Returns the progress after these reports, which are taken in order.
pub fn Progress.after(self, network: Network, reports: [Report]) -> Progress fails Problem {
  claim if succeeds {
    result.flights.size == @flights.size
      and result.aircraft_ready.size == @aircraft_ready.size
      and every flight in 0..@flights.size {
        keeps_actual_times(@flights[flight], result.flights[flight])
      }
  }

  claim if succeeds {
    every report in reports { is_recorded(network, result.flights, report) }
  }

  var flights = copy @flights, aircraft_ready = copy @aircraft_ready
  for at, report in reports {
    invariant every done in 0..at { is_recorded(network, flights, reports[done]) }

    minute = checked_minute(report.minute, report.subject)
    if report.event is :aircraft_delayed {
      aircraft_ready[network.find_aircraft(report.subject)] = minute
    } else {
      flight = network.find_flight(report.subject)
      flights[flight] = flights[flight].after(report.event, minute) catch reason {
        fail Problem(reason, report.subject)
      }
    }
  }

  Progress { flights, aircraft_ready }
}

// A feed may repeat itself, so the same actual time is accepted again.
fn Status.after(self, event: Event, minute: Minute) -> Status fails Reason {
  match event {
    :flight_delayed => Status { ..self, not_before: minute }
    :aircraft_delayed => panic("an aircraft's delay is no part of a flight's status")
    :departed => Status { ..self, departed: recorded_once(@departed, minute) }
    :arrival_expected => Status { ..self, expected: @checked_arrival(minute) }
    :landed => Status { ..self, landed: recorded_once(@landed, @checked_arrival(minute)) }
  }
}

fn recorded_once(recorded: Minute?, minute: Minute) -> Minute fails Reason {
  if recorded is some(earlier) and earlier != minute { fail :already_recorded }
  minute
}

fn Status.checked_arrival(self, minute: Minute) -> Minute fails Reason {
  departed = @departed else fail :not_departed
  if minute < departed { fail :arrives_too_early }
  minute
}
