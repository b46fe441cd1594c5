// A small day that many tests share.

import ./progress { Event, Report }
import ./schedule { Aircraft, Airport, CrewConnection, Flight, Schedule }

pub fn flight(id: Str, origin: Str, destination: Str, departure: Int, arrival: Int) -> Flight {
  Flight { id, origin, destination, departure, arrival }
}

pub fn report(subject: Str, event: Event, minute: Int) -> Report {
  Report { subject, event, minute }
}

// Three aircraft start at HUB, and SPARE has nothing to fly. Every turnaround takes 30 minutes, and
// the crew of A2 needs 45 to get to B3.
pub fn day() -> Schedule {
  Schedule {
    airports: ["HUB", "EAST", "WEST"].map(code => Airport { code, ground_time: 30 }),
    flights: [
      flight("A1", "HUB", "EAST", 100, 160),
      flight("A2", "EAST", "HUB", 200, 260),
      flight("A3", "HUB", "EAST", 300, 360),
      flight("B1", "HUB", "WEST", 100, 150),
      flight("B2", "WEST", "HUB", 190, 240),
      flight("B3", "HUB", "WEST", 400, 450),
    ],
    aircraft: [
      Aircraft { tail: "A", airport: "HUB", flights: ["A1", "A2", "A3"] },
      Aircraft { tail: "B", airport: "HUB", flights: ["B1", "B2", "B3"] },
      Aircraft { tail: "SPARE", airport: "HUB", flights: [] },
    ],
    crew_connections: [CrewConnection { inbound: "A2", outbound: "B3", minutes: 45 }],
  }
}

// The sample day, with one thing changed.
pub fn day_with(change: fn(edit Schedule)) -> Schedule {
  var changed = day()
  change(edit changed)
  changed
}
