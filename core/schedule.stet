// What the console gives the library. A time is a count of minutes from any start that the console
// chooses, on one clock for all airports. Nothing here has been checked yet.

pub data Schedule {
  airports: List<Airport>,
  flights: List<Flight>,
  aircraft: List<Aircraft>,
  crew_connections: List<CrewConnection> = [],
}

pub data Airport {
  code: Text,
  // The fewest minutes between an aircraft's landing here and its next departure.
  ground_time: Int,
  // These replace `ground_time` for the fleets that they name.
  fleet_ground_times: List<FleetGroundTime> = [],
  closures: List<Closure> = [],
}

// The airport is closed at `from`, and open again at `until`. A daily closure repeats every 1,440
// minutes, so if minute 0 is a midnight, 23:00 to 06:00 is from 1380 until 1800.
pub data Closure { from: Int, until: Int, is_daily: Bool }

pub data FleetGroundTime { fleet: Text, minutes: Int }

// One flight, with its scheduled times. Only an aircraft of its fleet may fly it.
pub data Flight {
  id: Text,
  origin: Text,
  destination: Text,
  departure: Int,
  arrival: Int,
  fleet: Text = "",
  // The minutes late that it counts as if it's cancelled. Without one, that's 180.
  cancellation_cost: Int? = none,
}

pub data Aircraft {
  tail: Text,
  // Where it stands before its first flight.
  airport: Text,
  // The ids of its flights, in the order that it flies them. A spare has none.
  flights: List<Text>,
  fleet: Text = "",
}

// A crew arrives on `inbound`, and needs `minutes` before it can leave on `outbound`.
pub data CrewConnection { inbound: Text, outbound: Text, minutes: Int }

// The minutes that a flight's aircraft needs on the ground, once it has landed at the flight's
// origin. It's 0 for an unknown airport, which no board accepts.
pub spec fn ground_time_before(flight: Flight, airports: [Airport]) -> Int {
  at = airports.find_where(airport => airport.code == flight.origin) else return 0
  by_fleet = airports[at].fleet_ground_times
  own = by_fleet.find_where(each => each.fleet == flight.fleet) else return airports[at].ground_time
  by_fleet[own].minutes
}
