// Finds the takeoffs and landings that fall in an airport's closing hours.

import ./network { ClosedHours, FlightIndex, Network }
import ./plan { Plan, Times }

const minutes_per_day = 1440

pub type Movement = departure | arrival

pub data BrokenCurfew { flight: Text, airport: Text, movement: Movement, minute: Int }

// Returns them in the schedule's order, whether their times are actual or estimated.
pub fn broken_curfews(plan: Plan) -> List<BrokenCurfew> {
  // None is missed.
  claim every flight in 0..plan.times.size { lists_curfews_of(result, plan, flight) }

  // None is made up.
  claim every broken in result { is_real(broken, plan) }

  var found = List<BrokenCurfew>()
  for flight in 0..plan.times.size {
    times = plan.times_of(flight)
    if broken_curfew(plan.routing.network, flight, times, :departure) is some(broken) {
      found.push(broken)
    }

    if broken_curfew(plan.routing.network, flight, times, :arrival) is some(broken) {
      found.push(broken)
    }
  }

  found
}

pub spec fn lists_curfews_of(listed: [BrokenCurfew], plan: Plan, flight: Int) -> Bool {
  require 0 <= flight < plan.times.size

  network = plan.routing.network
  leg = network.legs[flight]
  times = plan.times_of(flight) else return true
  (if is_closed(network, leg.origin, times.departure) {
    listed.has(BrokenCurfew {
      flight: leg.id,
      airport: leg.origin,
      movement: :departure,
      minute: times.departure,
    })
  })
    and if is_closed(network, leg.destination, times.arrival) {
      listed.has(BrokenCurfew {
        flight: leg.id,
        airport: leg.destination,
        movement: :arrival,
        minute: times.arrival,
      })
    }
}

// The airport is closed at that minute, and the flight does leave it or reach it then.
pub spec fn is_real(broken: BrokenCurfew, plan: Plan) -> Bool {
  is_closed(plan.routing.network, broken.airport, broken.minute)
    and any flight in 0..plan.times.size {
      leg = plan.routing.network.legs[flight]
      broken.flight == leg.id and plan.routing.slots[flight] is not none and match broken.movement {
        :departure => broken.airport == leg.origin and broken.minute == plan.times[flight].departure
        :arrival =>
          broken.airport == leg.destination and broken.minute == plan.times[flight].arrival
      }
    }
}

// Returns the curfew that one end of a flight would break at these times. A cancelled flight has
// no times, and breaks none.
pub fn broken_curfew(
  network: Network,
  flight: FlightIndex,
  flown: Times?,
  movement: Movement,
) -> BrokenCurfew? {
  times = try flown
  leg = network.legs[flight]
  (airport, minute) = match movement {
    :departure => (leg.origin[..], times.departure)
    :arrival => (leg.destination[..], times.arrival)
  }

  if not is_closed(network, airport, minute) { return none }
  BrokenCurfew { flight: leg.id, airport, movement, minute }
}

// Whether the flight breaks a curfew at its old times that it doesn't at its new ones.
pub fn clears_curfew(network: Network, flight: FlightIndex, before: Times?, after: Times?) -> Bool {
  Movement.all.any(movement => {
    broken_curfew(network, flight, before, movement) is not none
      and broken_curfew(network, flight, after, movement) is none
  })
}

pub fn is_closed(network: Network, airport: Str, minute: Int) -> Bool {
  network.closed_hours.get(airport) is some(all_hours)
    and all_hours.any(hours => covers(hours, minute))
}

// Daily hours cover the same minutes on every day, before and after the one that they give.
pub spec fn is_during(from: Int, until: Int, is_daily: Bool, minute: Int) -> Bool {
  any day: Int {
    (is_daily or day == 0) and is_during_on(day, from, until, minute)
  }
}

spec fn is_during_on(day: Int, from: Int, until: Int, minute: Int) -> Bool {
  opaque
  from <= minute - day * 1440 < until
}

fn covers(hours: ClosedHours, minute: Int) -> Bool {
  claim result == is_during(hours.from, hours.until, hours.is_daily, minute) by {
    day = if hours.is_daily { (minute - hours.from).floor_div(1440) } else { 0 }
    prove result == is_during_on(day, hours.from, hours.until, minute)
  }

  if not hours.is_daily { return hours.from <= minute < hours.until }
  (minute - hours.from).floor_mod(minutes_per_day) < Int(hours.until) - hours.from
}
