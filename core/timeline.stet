// A plan as the console shows it, with names in place of indexes.

import ./network { FlightIndex, Leg }
import ./plan { Plan, Times }

pub data FlightTimes {
  flight: Text,
  aircraft: Text,
  origin: Text,
  destination: Text,
  // This is the actual time if `has_departed`, and otherwise an estimate.
  departure: Int,
  // This is the actual time if `has_landed`, and otherwise an estimate.
  arrival: Int,
  // How long after its scheduled arrival it arrives, or 0 if it's on time or early.
  minutes_late: Int,
  has_departed: Bool,
  has_landed: Bool,
}

// An aircraft's flights, in the order that it flies them.
pub data TimelineRow { aircraft: Text, flights: List<FlightTimes> }

pub fn timeline_of(plan: Plan) -> List<TimelineRow> {
  claim shows_plan(result, plan)

  // An aircraft always departs from the airport where it last landed.
  claim every row in result {
    every i in 1..row.flights.size { row.flights[i].origin == row.flights[i - 1].destination }
  }

  routing = plan.routing
  List.filled_by(routing.rotations.size, aircraft => TimelineRow {
    aircraft: routing.network.airframes[aircraft].tail,
    flights: routing.rotations[aircraft].map(flight => flight_times(plan, flight)),
  })
}

pub spec fn shows_plan(rows: [TimelineRow], plan: Plan) -> Bool {
  rotations = plan.routing.rotations
  rows.size == rotations.size and every aircraft in 0..rows.size {
    row = rows[aircraft]
    row.aircraft == plan.routing.network.airframes[aircraft].tail
      and row.flights.size == rotations[aircraft].size
      and every i in 0..row.flights.size {
        shows_flight(row.flights[i], plan, rotations[aircraft][i])
      }
  }
}

pub spec fn shows_flight(shown: FlightTimes, plan: Plan, flight: Int) -> Bool {
  if not 0 <= flight < plan.times.size { return false }

  slot = plan.routing.slots[flight] else return false
  network = plan.routing.network
  leg = network.legs[flight]
  scheduled_arrival = leg.departure + leg.block_time
  status = plan.progress.flights[flight]
  shown.flight == leg.id
    and shown.aircraft == network.airframes[slot.aircraft].tail
    and shown.origin == leg.origin
    and shown.destination == leg.destination
    and shown.departure == plan.times[flight].departure
    and shown.arrival == plan.times[flight].arrival
    and shown.minutes_late == max(shown.arrival - scheduled_arrival, 0)
    and shown.has_departed == (status.departed is not none)
    and shown.has_landed == (status.landed is not none)
}

pub fn flight_times(plan: Plan, flight: FlightIndex) -> FlightTimes {
  claim shows_flight(result, plan, flight)

  // No flight is shown as arriving before it leaves.
  claim result.departure <= result.arrival

  network = plan.routing.network
  leg = network.legs[flight]
  slot = plan.routing.slots[flight] else panic("a cancelled flight is never shown")
  times = plan.times[flight]
  status = plan.progress.flights[flight]
  FlightTimes {
    flight: leg.id,
    aircraft: network.airframes[slot.aircraft].tail,
    origin: leg.origin,
    destination: leg.destination,
    departure: times.departure,
    arrival: times.arrival,
    minutes_late: minutes_late(leg, times),
    has_departed: status.departed is not none,
    has_landed: status.landed is not none,
  }
}

pub fn minutes_late(leg: Leg, times: Times) -> Int {
  max(times.arrival - leg.departure - leg.block_time, 0)
}

// What a flight adds to the day's total. If it's cancelled, it has no times, and adds its cost.
pub fn minutes_counted(leg: Leg, flown: Times?) -> Int {
  if flown is some(times) { minutes_late(leg, times) } else { leg.cancellation_cost }
}
