// The part of a schedule that no report or swap changes, checked and with its names looked up.

import ./minutes { Minute, Span, checked_minute, checked_span }
import ./problem { Problem, Reason }
import ./schedule { Airport, Closure, CrewConnection, Flight, Schedule, ground_time_before }

const default_cancellation_cost = 180

// Positions in the schedule's lists of flights and of aircraft.
pub type FlightIndex = Size
pub type AircraftIndex = Size

pub data InboundCrew { flight: FlightIndex, minutes: Span }

// A flight, with all that it has to wait for apart from its aircraft.
pub data Leg {
  id: Text,
  fleet: Text,
  origin: Text,
  destination: Text,
  departure: Minute,
  // The minutes from departure to arrival.
  block_time: Span,
  // The minutes that its fleet needs on the ground at its origin.
  ground_time: Span,
  cancellation_cost: Span,
  crews: List<InboundCrew> = [],
}

pub data Airframe { tail: Text, fleet: Text, airport: Text }

pub data ClosedHours { from: Minute, until: Minute, is_daily: Bool }

pub type Network {
  pub readonly legs: List<Leg>,
  pub readonly airframes: List<Airframe>,
  // By airport.
  pub readonly closed_hours: Map<Text, List<ClosedHours>>,
  flights_by_id: Map<Text, FlightIndex>,
  aircraft_by_tail: Map<Text, AircraftIndex>,
}
  claim every leg in @legs {
    every crew in leg.crews { crew.flight < @legs.size }
  }

  // A name leads to its own flight or aircraft, so no two share one.
  claim every flight, leg in @legs { @flights_by_id.get(leg.id) == flight }
  claim every id, flight in @flights_by_id { flight < @legs.size and @legs[flight].id == id }
  claim every aircraft, airframe in @airframes { @aircraft_by_tail.get(airframe.tail) == aircraft }
  claim every tail, aircraft in @aircraft_by_tail {
    aircraft < @airframes.size and @airframes[aircraft].tail == tail
  }

pub fn Network.new(schedule: Schedule) -> Network fails Problem {
  claim if succeeds { is_network_of(result, schedule) }

  airports_by_code = index_names(schedule.airports.map(airport => airport.code))
  flights_by_id = index_names(schedule.flights.map(flight => flight.id))
  aircraft_by_tail = index_names(schedule.aircraft.map(aircraft => aircraft.tail))

  var closed_hours = Map<Text, List<ClosedHours>>()
  for at, airport in schedule.airports {
    invariant has_closures(closed_hours, schedule.airports[..at])

    check_ground_times(airport)
    closed_hours[airport.code] = airport.closures.map(closure => hours_of(closure, airport.code))
  }

  var legs = List<Leg>()
  for at, flight in schedule.flights {
    invariant are_legs_of(legs, schedule.flights[..at], schedule.airports)
    invariant every leg in legs { leg.crews.is_empty() }

    origin = look_up(airports_by_code, flight.origin, :unknown_airport)
    _ = look_up(airports_by_code, flight.destination, :unknown_airport)
    legs.push(leg_of(flight, schedule.airports[origin]))
  }

  for at, connection in schedule.crew_connections {
    invariant are_legs_of(legs, schedule.flights, schedule.airports)
    invariant has_crews(legs, schedule.crew_connections[..at])

    inbound = look_up(flights_by_id, connection.inbound, :unknown_flight)
    outbound = look_up(flights_by_id, connection.outbound, :unknown_flight)
    minutes = checked_span(connection.minutes, connection.outbound)
    legs[outbound].crews.push(InboundCrew { flight: inbound, minutes })
  }

  var airframes = List<Airframe>()
  for aircraft in schedule.aircraft {
    _ = look_up(airports_by_code, aircraft.airport, :unknown_airport)
    airframes.push(Airframe {
      tail: aircraft.tail,
      fleet: aircraft.fleet,
      airport: aircraft.airport,
    })
  }

  Network { legs, airframes, closed_hours, flights_by_id, aircraft_by_tail }
}

// The network has all that the schedule says, apart from its assignments, and nothing else.
pub spec fn is_network_of(network: Network, schedule: Schedule) -> Bool {
  are_legs_of(network.legs, schedule.flights, schedule.airports)
    and has_crews(network.legs, schedule.crew_connections)
    and has_closures(network.closed_hours, schedule.airports)
    and network.airframes.size == schedule.aircraft.size
    and every i, airframe in network.airframes {
      aircraft = schedule.aircraft[i]
      airframe.tail == aircraft.tail
        and airframe.fleet == aircraft.fleet
        and airframe.airport == aircraft.airport
    }
}

spec fn are_legs_of(legs: [Leg], flights: [Flight], airports: [Airport]) -> Bool {
  legs.size == flights.size and every i, leg in legs {
    flight = flights[i]
    leg.id == flight.id
      and leg.fleet == flight.fleet
      and leg.origin == flight.origin
      and leg.destination == flight.destination
      and leg.departure == flight.departure
      and leg.block_time == flight.arrival - flight.departure
      and leg.ground_time == ground_time_before(flight, airports)
      and leg.cancellation_cost == (flight.cancellation_cost else 180)
  }
}

spec fn has_crews(legs: [Leg], connections: [CrewConnection]) -> Bool {
  (every connection in connections {
    every leg in legs {
      if leg.id == connection.outbound {
        any crew in leg.crews { is_crew(legs, crew, connection) }
      }
    }
  })
    and every leg in legs {
      every crew in leg.crews {
        any connection in connections {
          leg.id == connection.outbound and is_crew(legs, crew, connection)
        }
      }
    }
}

spec fn is_crew(legs: [Leg], crew: InboundCrew, connection: CrewConnection) -> Bool {
  crew.flight < legs.size
    and legs[crew.flight].id == connection.inbound
    and crew.minutes == connection.minutes
}

spec fn has_closures(closed_hours: Map<Text, List<ClosedHours>>, airports: [Airport]) -> Bool {
  (every code, _ in closed_hours {
    any airport in airports { airport.code == code }
  })
    and every airport in airports {
      closed_hours.get(airport.code) is some(all_hours)
        and all_hours.size == airport.closures.size
        and every i, hours in all_hours {
          closure = airport.closures[i]
          hours.from == closure.from
            and hours.until == closure.until
            and hours.is_daily == closure.is_daily
        }
    }
}

pub fn Network.find_flight(self, id: Str) -> FlightIndex fails Problem {
  claim if succeeds { result < @legs.size and @legs[result].id == id }
  claim every flight, leg in @legs {
    if leg.id == id { succeeds and result == flight }
  }

  look_up(@flights_by_id, id, :unknown_flight)
}

pub fn Network.find_aircraft(self, tail: Str) -> AircraftIndex fails Problem {
  claim if succeeds { result < @airframes.size and @airframes[result].tail == tail }
  claim every aircraft, airframe in @airframes {
    if airframe.tail == tail { succeeds and result == aircraft }
  }

  look_up(@aircraft_by_tail, tail, :unknown_aircraft)
}

fn index_names(names: [Text]) -> Map<Text, Size> fails Problem {
  claim if succeeds {
    (every name, index in result { index < names.size and names[index] == name })
      and every index, name in names { result.get(name) == index }
  }

  var indexes = Map<Text, Size>()
  for index, name in names {
    if indexes.has(name) { fail Problem(:duplicate_name, name) }
    indexes[name] = index
  }

  indexes
}

fn look_up(indexes: Map<Text, Size>, name: Str, if_missing: Reason) -> Size fails Problem {
  indexes.get(name) else fail Problem(if_missing, name)
}

fn check_ground_times(airport: Airport) fails Problem {
  _ = checked_span(airport.ground_time, airport.code)
  for each in airport.fleet_ground_times { _ = checked_span(each.minutes, airport.code) }
  _ = index_names(airport.fleet_ground_times.map(each => "{each.fleet} at {airport.code}"))
}

fn hours_of(closure: Closure, airport: Str) -> ClosedHours fails Problem {
  claim succeeds == (i32.min_value() <= closure.from < closure.until <= i32.max_value())

  from = checked_minute(closure.from, airport)
  until = checked_minute(closure.until, airport)
  if until <= from { fail Problem(:empty_closure, airport) }
  ClosedHours { from, until, is_daily: closure.is_daily }
}

fn leg_of(flight: Flight, origin: Airport) -> Leg fails Problem {
  departure = checked_minute(flight.departure, flight.id)
  arrival = checked_minute(flight.arrival, flight.id)
  if arrival < departure { fail Problem(:arrives_too_early, flight.id) }

  for_fleet = origin.fleet_ground_times.first_where(each => each.fleet == flight.fleet)
  cost = flight.cancellation_cost else default_cancellation_cost
  Leg {
    id: flight.id,
    fleet: flight.fleet,
    origin: flight.origin,
    destination: flight.destination,
    departure,
    block_time: checked_span(Int(arrival) - departure, flight.id),
    ground_time: checked_span(for_fleet?.minutes else origin.ground_time, origin.code),
    cancellation_cost: checked_span(cost, flight.id),
  }
}
