// A small day that many tests share.

import ./cancellation { Cancellation, with_cancellation }
import ./plan { Plan }
import ./progress { Event, Report }
import ./reinstatement { Reinstatement }
import ./schedule { Aircraft, Airport, Closure, CrewConnection, Flight, Schedule }
import ./swap { Swap }
import ./timeline { TimelineRow }

pub fn flight(id: Str, origin: Str, destination: Str, departure: Int, arrival: Int) -> Flight {
  Flight { id, origin, destination, departure, arrival }
}

pub fn report(subject: Str, event: Event, minute: Int) -> Report {
  Report { subject, event, minute }
}

pub fn now(minute: Int) -> Report { report("", :current_minute, minute) }

pub fn swap_of(aircraft: Str, flight: Str, other_aircraft: Str, other_flight: Str?) -> Swap {
  Swap { aircraft, flight, other_aircraft, other_flight }
}

pub fn cancellation_of(aircraft: Str, first_flight: Str, last_flight: Str) -> Cancellation {
  Cancellation { aircraft, first_flight, last_flight }
}

pub fn reinstatement_of(
  aircraft: Str,
  flights: [Text],
  before_flight: Str? = none,
) -> Reinstatement {
  Reinstatement { aircraft, flights, before_flight }
}

// Each aircraft's flights and departures, as in "A: A1@100 A2@200".
pub fn rows(timeline: [TimelineRow]) -> List<Text> {
  timeline.map(row => {
    flights = row.flights.map(each => " {each.flight}@{each.departure}")
    "{row.aircraft}:{flights.join("")}"
  })
}

// Three aircraft start at HUB, and SPARE has nothing to fly. Every turnaround takes 30 minutes, and
// the crew of A2 needs 45 to get to B3.
pub fn day() -> Schedule {
  Schedule {
    airports: ["HUB", "EAST", "WEST"].map(code => Airport { code, ground_time: 30 }),
    flights: [
      flight("A1", "HUB", "EAST", 100, 160),
      flight("A2", "EAST", "HUB", 200, 260),
      flight("A3", "HUB", "EAST", 300, 360),
      flight("B1", "HUB", "WEST", 100, 150),
      flight("B2", "WEST", "HUB", 190, 240),
      flight("B3", "HUB", "WEST", 400, 450),
    ],
    aircraft: [
      Aircraft { tail: "A", airport: "HUB", flights: ["A1", "A2", "A3"] },
      Aircraft { tail: "B", airport: "HUB", flights: ["B1", "B2", "B3"] },
      Aircraft { tail: "SPARE", airport: "HUB", flights: [] },
    ],
    crew_connections: [CrewConnection { inbound: "A2", outbound: "B3", minutes: 45 }],
  }
}

// The sample day, with one thing changed.
pub fn day_with(change: fn(edit Schedule)) -> Schedule {
  var changed = day()
  change(edit changed)
  changed
}

// The plan once A's first round trip is cancelled.
pub fn without_a1_and_a2(schedule: Schedule = day()) -> Plan {
  with_cancellation(Plan.of(schedule), cancellation_of("A", "A1", "A2"))
}

// The sample day after these reports, with EAST closed each day from 380 until 900.
pub fn curfew_plan(reports: [Report] = []) -> Plan {
  night = Closure { from: 380, until: 900, is_daily: true }
  Plan.of(day_with((edit s) => s.airports[1].closures.push(night))).after(reports)
}

// The same, with A1 delayed until this minute.
pub fn late_curfew_plan(minute: Int) -> Plan {
  curfew_plan([report("A1", :flight_delayed, minute)])
}
