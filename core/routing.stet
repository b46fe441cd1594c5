// Which aircraft flies which flights, and in what order. A Routing can always be flown.

import graph { Graph }
import ./network { AircraftIndex, FlightIndex, Network, is_network_of }
import ./problem { Problem }
import ./schedule { Schedule }

// An aircraft's flights, in the order that it flies them.
pub type Rotation = List<FlightIndex>

// A place in an aircraft's rotation.
pub data Slot { aircraft: AircraftIndex, position: Size }

pub fn Slot.next(self) -> Slot { Slot { ..self, position: @position + 1 } }

pub type Routing {
  pub readonly network: Frozen<Network>,
  // One for each aircraft.
  pub readonly rotations: List<Rotation>,
  // One for each flight. A cancelled flight has none.
  pub readonly slots: List<Slot?>,
  // Every flight, after all those that it waits for.
  pub readonly order: List<u32>,
}
  claim @rotations.size == @network.airframes.size and @slots.size == @network.legs.size
  // Every flight is either cancelled or on exactly one aircraft.
  claim is_each_flown_once(@rotations, @slots)
  // An aircraft always departs from the airport where it last landed.
  claim every aircraft in 0..@rotations.size {
    is_flyable(@network, aircraft, @rotations[aircraft])
  }

// Each flight is in the slot that `slots` gives it, and in no other.
pub spec fn is_each_flown_once(rotations: [Rotation], slots: [Slot?]) -> Bool {
  (every flight in 0..slots.size {
    if slots[flight] is some(slot) { is_in_slot(rotations, slot, flight) }
  })
    and every aircraft in 0..rotations.size {
      every position in 0..rotations[aircraft].size {
        flight = rotations[aircraft][position]
        flight < slots.size
          and slots[flight] is some(slot)
          and slot.aircraft == aircraft
          and slot.position == position
      }
    }
}

pub spec fn is_in_slot(rotations: [Rotation], slot: Slot, flight: Int) -> Bool {
  slot.aircraft < rotations.size
    and slot.position < rotations[slot.aircraft].size
    and rotations[slot.aircraft][slot.position] == flight
}

// The flights are of the aircraft's fleet, and each begins where the aircraft then is.
pub spec fn is_flyable(network: Network, aircraft: Int, rotation: [FlightIndex]) -> Bool {
  0 <= aircraft < network.airframes.size
    and (every flight in rotation { flight < network.legs.size })
    and every position in 0..rotation.size {
      leg = network.legs[rotation[position]]
      leg.fleet == network.airframes[aircraft].fleet
        and if position == 0 {
          leg.origin == network.airframes[aircraft].airport
        } else {
          leg.origin == network.legs[rotation[position - 1]].destination
        }
    }
}

// A flight that's in no rotation is cancelled.
pub fn Routing.new(take network: Frozen<Network>, take rotations: List<Rotation>) -> Routing
    fails Problem {
  require rotations.size == network.airframes.size
  claim if succeeds {
    identical(result.network, network) and result.rotations == rotations
  }

  slots = find_slots(network, rotations)
  for aircraft, rotation in rotations { check_flyable(network, aircraft, rotation) }

  order = waiting_graph(network, rotations, slots).reverse_toposort() catch cycle {
    flown = cycle.nodes.first_where(flight => slots[flight] is not none)
      else panic("a schedule is refused if its crews alone wait in a circle")
    fail Problem(:circular_wait, network.legs[flown].id)
  }

  Routing { network, rotations, slots, order }
}

// Returns the routing that a schedule's aircraft are given.
pub fn Routing.of(schedule: Schedule) -> Routing fails Problem {
  claim if succeeds { is_routing_of(result, schedule) }

  network = Network(schedule)
  rotations = schedule.aircraft.map(aircraft => aircraft.flights.map(id => network.find_flight(id)))
  if find_slots(network, rotations).find_where(slot => slot is none) is some(flight) {
    fail Problem(:no_aircraft, network.legs[flight].id)
  }

  Routing(Frozen.of(network), rotations)
}

pub spec fn is_routing_of(routing: Routing, schedule: Schedule) -> Bool {
  is_network_of(routing.network, schedule)
    and (every slot in routing.slots { slot is not none })
    and every aircraft in schedule.aircraft {
      assigned_to(routing, aircraft.tail) == aircraft.flights
    }
}

// The ids of an aircraft's flights, in the order that it flies them.
pub spec fn assigned_to(routing: Routing, tail: Str) -> [Text] {
  network = routing.network
  aircraft = network.airframes.find_where(airframe => airframe.tail == tail) else return []
  routing.rotations[aircraft].map(flight => network.legs[flight].id)
}

pub fn Routing.is_cancelled(self, flight: FlightIndex) -> Bool { @slots[flight] is none }

// Returns their ids, in the schedule's order.
pub fn Routing.cancelled_flights(self) -> List<Text> {
  claim result == cancelled_in(self)

  var ids = List<Text>()
  for flight, leg in @network.legs {
    if @is_cancelled(flight) { ids.push(leg.id) }
  }

  ids
}

pub spec fn cancelled_in(routing: Routing) -> [Text] {
  cancelled_among(routing, routing.slots.size)
}

// The ids of those of the first `count` flights that are cancelled.
spec fn cancelled_among(routing: Routing, count: Int) -> [Text] {
  claim every flight, leg in routing.network.legs {
    result.has(leg.id) == (flight < count <= routing.slots.size and routing.slots[flight] is none)
  }

  if not 0 < count <= routing.slots.size { return [] }

  earlier = cancelled_among(routing, count - 1)
  if routing.slots[count - 1] is none {
    earlier + [routing.network.legs[count - 1].id]
  } else {
    earlier
  }
}

// An unknown id passes, so that this can come before a call's other checks.
pub fn Routing.check_not_cancelled(self, id: Str) fails Problem {
  flight = @network.find_flight(id) catch _ { return }
  if @is_cancelled(flight) { fail Problem(:cancelled, id) }
}

// Returns the flight that brings the aircraft to this slot, or none if it's the aircraft's first.
pub fn Routing.inbound(self, slot: Slot) -> FlightIndex? {
  if slot.position == 0 { none } else { @rotations[slot.aircraft][slot.position - 1] }
}

// Links each flight to those that bring its aircraft and its crews. A cancelled flight keeps the
// links to its crews, so whatever waits for it goes on to wait for them.
pub fn Routing.waits_for(self) -> Graph { waiting_graph(@network, @rotations, @slots) }

fn find_slots(network: Network, rotations: [Rotation]) -> List<Slot?> fails Problem {
  claim if succeeds {
    result.size == network.legs.size and is_each_flown_once(rotations, result)
  }

  var found = List<Slot?>.filled(network.legs.size, none)
  for aircraft, rotation in rotations {
    for position, flight in rotation {
      invariant is_found_up_to(rotations, found, aircraft, position)

      if found[flight] is not none { fail Problem(:assigned_twice, network.legs[flight].id) }
      found[flight] = Slot { aircraft, position }
    }
  }

  found
}

// `found` has the flights of all the slots before this one, and is right about all that it has.
spec fn is_found_up_to(
  rotations: [Rotation],
  found: [Slot?],
  aircraft: Int,
  position: Int,
) -> Bool {
  (every flight in 0..found.size {
    if found[flight] is some(slot) { is_in_slot(rotations, slot, flight) }
  })
    and every a in 0..rotations.size {
      every p in 0..rotations[a].size {
        if a < aircraft or (a == aircraft and p < position) {
          rotations[a][p] < found.size
            and found[rotations[a][p]] is some(slot)
            and slot.aircraft == a
            and slot.position == p
        }
      }
    }
}

fn check_flyable(network: Network, aircraft: AircraftIndex, rotation: [FlightIndex]) fails Problem {
  claim succeeds == is_flyable(network, aircraft, rotation)

  airframe = network.airframes[aircraft]
  var airport: Str = airframe.airport
  for flight in rotation {
    leg = network.legs[flight]
    if leg.fleet != airframe.fleet { fail Problem(:wrong_fleet, leg.id) }
    if leg.origin != airport { fail Problem(:wrong_airport, leg.id) }
    airport = leg.destination
  }
}

fn waiting_graph(network: Network, rotations: [Rotation], slots: [Slot?]) -> Graph {
  Graph.filled_by(slots.size, (edit edges, flight) => {
    if slots[flight] is some(slot) and slot.position > 0 {
      edges.add(rotations[slot.aircraft][slot.position - 1])
    }

    for crew in network.legs[flight].crews { edges.add(crew.flight) }
  })
}
