// The part of a schedule that no report or swap changes, checked and with its names looked up.

import ./minutes { Minute, Span, checked_minute, checked_span }
import ./problem { Problem, Reason }
import ./schedule { Airport, Closure, Flight, Schedule }

// Positions in the schedule's lists of flights and of aircraft.
pub type FlightIndex = Size
pub type AircraftIndex = Size

pub data InboundCrew { flight: FlightIndex, minutes: Span }

// A flight, with all that it has to wait for apart from its aircraft.
pub data Leg {
  id: Text,
  fleet: Text,
  origin: Text,
  destination: Text,
  departure: Minute,
  // The minutes from departure to arrival.
  block_time: Span,
  // The minutes that its fleet needs on the ground at its origin.
  ground_time: Span,
  crews: List<InboundCrew> = [],
}

pub data Airframe { tail: Text, fleet: Text, airport: Text }

pub data ClosedHours { from: Minute, until: Minute, is_daily: Bool }

pub type Network {
  pub readonly legs: List<Leg>,
  pub readonly airframes: List<Airframe>,
  // By airport.
  pub readonly closed_hours: Map<Text, List<ClosedHours>>,
  flights_by_id: Map<Text, FlightIndex>,
  aircraft_by_tail: Map<Text, AircraftIndex>,
}
  claim every leg in @legs {
    every crew in leg.crews { crew.flight < @legs.size }
  }

pub fn Network.new(schedule: Schedule) -> Network fails Problem {
  airports_by_code = index_names(schedule.airports.map(airport => airport.code))
  flights_by_id = index_names(schedule.flights.map(flight => flight.id))
  aircraft_by_tail = index_names(schedule.aircraft.map(aircraft => aircraft.tail))

  var closed_hours = Map<Text, List<ClosedHours>>()
  for airport in schedule.airports {
    check_ground_times(airport)
    closed_hours[airport.code] = airport.closures.map(closure => hours_of(closure, airport.code))
  }

  var legs = List<Leg>()
  for flight in schedule.flights {
    origin = look_up(airports_by_code, flight.origin, :unknown_airport)
    _ = look_up(airports_by_code, flight.destination, :unknown_airport)
    legs.push(leg_of(flight, schedule.airports[origin]))
  }

  for connection in schedule.crew_connections {
    inbound = look_up(flights_by_id, connection.inbound, :unknown_flight)
    outbound = look_up(flights_by_id, connection.outbound, :unknown_flight)
    minutes = checked_span(connection.minutes, connection.outbound)
    legs[outbound].crews.push(InboundCrew { flight: inbound, minutes })
  }

  var airframes = List<Airframe>()
  for aircraft in schedule.aircraft {
    _ = look_up(airports_by_code, aircraft.airport, :unknown_airport)
    airframes.push(Airframe {
      tail: aircraft.tail,
      fleet: aircraft.fleet,
      airport: aircraft.airport,
    })
  }

  Network { legs, airframes, closed_hours, flights_by_id, aircraft_by_tail }
}

pub fn Network.find_flight(self, id: Str) -> FlightIndex fails Problem {
  look_up(@flights_by_id, id, :unknown_flight)
}

pub fn Network.find_aircraft(self, tail: Str) -> AircraftIndex fails Problem {
  look_up(@aircraft_by_tail, tail, :unknown_aircraft)
}

fn index_names(names: [Text]) -> Map<Text, Size> fails Problem {
  claim if succeeds {
    every _, index in result { index < names.size }
  }

  var indexes = Map<Text, Size>()
  for index, name in names {
    if indexes.has(name) { fail Problem(:duplicate_name, name) }
    indexes[name] = index
  }

  indexes
}

fn look_up(indexes: Map<Text, Size>, name: Str, if_missing: Reason) -> Size fails Problem {
  indexes.get(name) else fail Problem(if_missing, name)
}

fn check_ground_times(airport: Airport) fails Problem {
  _ = checked_span(airport.ground_time, airport.code)
  for each in airport.fleet_ground_times { _ = checked_span(each.minutes, airport.code) }
  _ = index_names(airport.fleet_ground_times.map(each => "{each.fleet} at {airport.code}"))
}

fn hours_of(closure: Closure, airport: Str) -> ClosedHours fails Problem {
  from = checked_minute(closure.from, airport)
  until = checked_minute(closure.until, airport)
  if until <= from { fail Problem(:empty_closure, airport) }
  ClosedHours { from, until, is_daily: closure.is_daily }
}

fn leg_of(flight: Flight, origin: Airport) -> Leg fails Problem {
  departure = checked_minute(flight.departure, flight.id)
  arrival = checked_minute(flight.arrival, flight.id)
  if arrival < departure { fail Problem(:arrives_too_early, flight.id) }

  for_fleet = origin.fleet_ground_times.first_where(each => each.fleet == flight.fleet)
  Leg {
    id: flight.id,
    fleet: flight.fleet,
    origin: flight.origin,
    destination: flight.destination,
    departure,
    block_time: checked_span(Int(arrival) - departure, flight.id),
    ground_time: checked_span(for_fleet?.minutes else origin.ground_time, origin.code),
  }
}
