// What the feeds have reported so far.

import ./minutes { Minute, checked_minute }
import ./network { Network }
import ./problem { Problem, Reason }
import ./routing { Routing }

pub type Event =
  // The flight can't leave before the minute, whichever aircraft flies it.
  | flight_delayed
  // The aircraft can't leave before the minute, whichever flight it has next.
  | aircraft_delayed
  // The flight's actual departure.
  | departed
  // A flight with a recorded departure is now expected to arrive at the minute.
  | arrival_expected
  // The flight's actual arrival. Its departure needn't have been reported.
  | landed
  // What time it is.
  | current_minute

// `subject` is a tail for `aircraft_delayed`, ignored for `current_minute`, and otherwise a
// flight's id. A delay, an expected arrival or a current minute replaces the last one, so an
// earlier minute takes it back.
pub data Report { subject: Text, event: Event, minute: Int }

pub data Status {
  not_before: Minute? = none,
  departed: Minute? = none,
  expected: Minute? = none,
  landed: Minute? = none,
}

pub fn Status.has_actual_time(self) -> Bool { @departed is not none or @landed is not none }

pub type Progress {
  // One for each flight.
  pub readonly flights: List<Status>,
  // For each aircraft, the minute that it's delayed until.
  pub readonly aircraft_ready: List<Minute?>,
  // The current minute, once one has been reported.
  pub readonly now: Minute? = none,
}
  claim every status in @flights { arrives_after_departing(status) }

pub spec fn arrives_after_departing(status: Status) -> Bool {
  (if status.expected is some(arrival) { status.departed is some(left) and left <= arrival })
    and if status.landed is some(arrival) and status.departed is some(left) { left <= arrival }
}

pub spec fn keeps_actual_times(before: Status, after: Status) -> Bool {
  (before.departed is none or after.departed == before.departed)
    and (before.landed is none or after.landed == before.landed)
}

pub spec fn no_cancelled_flight_left(routing: Routing, flights: [Status]) -> Bool {
  flights.size == routing.slots.size and every flight, status in flights {
    if routing.slots[flight] is none { not status.has_actual_time() }
  }
}

// If the report gives an actual time, its flight has that time.
pub spec fn is_recorded(network: Network, flights: [Status], report: Report) -> Bool {
  if report.event is not :departed | :landed { return true }

  flight = network.find_flight(report.subject) catch _ { return false }
  flight < flights.size
    and (if report.event is :departed { flights[flight].departed } else { flights[flight].landed })
      is some(actual)
    and actual == report.minute
}

// The minute in the last of these reports that has this subject and event.
pub spec fn latest(reports: [Report], subject: Str, event: Event) -> Int? {
  last = reports.last() else return none
  if last.subject == subject and last.event == event { return last.minute }
  latest(reports[..reports.size - 1], subject, event)
}

// The last current minute in these reports, whatever its subject.
pub spec fn current_minute(reports: [Report]) -> Int? {
  last = reports.last() else return none
  if last.event is :current_minute { return last.minute }
  current_minute(reports[..reports.size - 1])
}

// It has the latest current minute, each flight's and aircraft's latest report of each kind, and
// nothing else.
pub spec fn is_progress_of(progress: Progress, network: Network, reports: [Report]) -> Bool {
  progress.flights.size == network.legs.size
    and progress.aircraft_ready.size == network.airframes.size
    and is_updated(none, progress.now, current_minute(reports))
    and (every flight, status in progress.flights {
      is_updated_status(Status {}, status, reports, network.legs[flight].id)
    })
    and every aircraft, ready in progress.aircraft_ready {
      is_updated(none, ready, latest(reports, network.airframes[aircraft].tail, :aircraft_delayed))
    }
}

// Each report has replaced what `before` had for its subject and event, and the rest is as it was.
pub spec fn adds_reports(
  before: Progress,
  flights: [Status],
  aircraft_ready: [Minute?],
  now: Minute?,
  network: Network,
  reports: [Report],
) -> Bool {
  flights.size == before.flights.size
    and aircraft_ready.size == before.aircraft_ready.size
    and is_updated(before.now, now, current_minute(reports))
    and (every flight in 0..min(flights.size, network.legs.size) {
      is_updated_status(before.flights[flight], flights[flight], reports, network.legs[flight].id)
    })
    and every aircraft in 0..min(aircraft_ready.size, network.airframes.size) {
      delay = latest(reports, network.airframes[aircraft].tail, :aircraft_delayed)
      is_updated(before.aircraft_ready[aircraft], aircraft_ready[aircraft], delay)
    }
}

spec fn is_updated_status(before: Status, after: Status, reports: [Report], id: Str) -> Bool {
  is_updated(before.not_before, after.not_before, latest(reports, id, :flight_delayed))
    and is_updated(before.departed, after.departed, latest(reports, id, :departed))
    and is_updated(before.expected, after.expected, latest(reports, id, :arrival_expected))
    and is_updated(before.landed, after.landed, latest(reports, id, :landed))
}

spec fn is_updated(before: Minute?, after: Minute?, reported: Int?) -> Bool {
  minute = reported else return after == before
  after is some(kept) and kept == minute
}

proof fn latest_of_both(earlier: [Report], later: [Report], subject: Str, event: Event) {
  about latest(earlier + later, subject, event)
  claim latest(earlier + later, subject, event)
    == (latest(later, subject, event) else latest(earlier, subject, event))
}

proof fn current_minute_of_both(earlier: [Report], later: [Report]) {
  about current_minute(earlier + later)
  claim current_minute(earlier + later) == (current_minute(later) else current_minute(earlier))
}

pub fn Progress.new(network: Network) -> Progress {
  claim is_progress_of(result, network, [])

  Progress {
    flights: List.filled(network.legs.size, Status {}),
    aircraft_ready: List<Minute?>.filled(network.airframes.size, none),
  }
}

// Returns the progress after these reports, which are taken in order.
pub fn Progress.after(self, routing: Routing, reports: [Report]) -> Progress fails Problem {
  claim if succeeds {
    adds_reports(self, result.flights, result.aircraft_ready, result.now, routing.network, reports)
  }

  claim if succeeds and no_cancelled_flight_left(routing, @flights) {
    no_cancelled_flight_left(routing, result.flights)
  }

  claim if succeeds {
    result.flights.size == @flights.size
      and result.aircraft_ready.size == @aircraft_ready.size
      and every flight in 0..@flights.size {
        keeps_actual_times(@flights[flight], result.flights[flight])
      }
  }

  claim if succeeds {
    every report in reports { is_recorded(routing.network, result.flights, report) }
  }

  network = routing.network
  var flights = copy @flights, aircraft_ready = copy @aircraft_ready, now = @now
  for at, report in reports {
    invariant adds_reports(self, flights, aircraft_ready, now, network, reports[..at])

    if report.event is :current_minute {
      now = checked_minute(report.minute, "the clock")
      continue
    }

    minute = checked_minute(report.minute, report.subject)
    if report.event is :aircraft_delayed {
      aircraft_ready[network.find_aircraft(report.subject)] = minute
    } else {
      flight = network.find_flight(report.subject)
      if routing.is_cancelled(flight) and report.event is not :flight_delayed {
        fail Problem(:cancelled, report.subject)
      }

      flights[flight] = flights[flight].after(report.event, minute) catch reason {
        fail Problem(reason, report.subject)
      }
    }
  }

  Progress { flights, aircraft_ready, now }
}

// A feed may repeat itself, so the same actual time is accepted again.
fn Status.after(self, event: Event, minute: Minute) -> Status fails Reason {
  match event {
    :flight_delayed => Status { ..self, not_before: minute }
    :aircraft_delayed | :current_minute => panic("only a flight's own events reach its status")
    :departed => Status { ..self, departed: @checked_departure(recorded_once(@departed, minute)) }
    :arrival_expected if @departed is none => fail :not_departed
    :arrival_expected => Status { ..self, expected: @checked_arrival(minute) }
    :landed => Status { ..self, landed: recorded_once(@landed, @checked_arrival(minute)) }
  }
}

fn recorded_once(recorded: Minute?, minute: Minute) -> Minute fails Reason {
  if recorded is some(earlier) and earlier != minute { fail :already_recorded }
  minute
}

fn Status.checked_departure(self, minute: Minute) -> Minute fails Reason {
  if @landed is some(landed) and landed < minute { fail :arrives_too_early }
  minute
}

fn Status.checked_arrival(self, minute: Minute) -> Minute fails Reason {
  if @departed is some(departed) and minute < departed { fail :arrives_too_early }
  minute
}
