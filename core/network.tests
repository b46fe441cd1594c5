import ./sample { day, day_with }
import ./schedule { FleetGroundTime }

fn refusal(change: fn(edit Schedule)) -> Text {
  _ = Network(day_with(change)) catch problem { return problem.message() }
  "accepted"
}

test "flights and aircraft are found by name" {
  network = Network(day())
  expect network.find_flight("B1") == 3 and network.find_aircraft("SPARE") == 2
  expect network.find_flight("A") fails Problem { reason: :unknown_flight, subject: "A" }
  expect network.find_aircraft("A1") fails Problem { reason: :unknown_aircraft, subject: "A1" }
}

test "a leg knows its block time and the crews that it waits for" {
  leg = Network(day()).legs[5]
  expect leg.block_time == 50 and leg.crews == [InboundCrew { flight: 1, minutes: 45 }]
}

test "a fleet's own ground time replaces the airport's, there alone" {
  network = Network(day_with((edit s) => {
    s.airports[0].fleet_ground_times = [FleetGroundTime { fleet: "small", minutes: 20 }]
    for edit flight in s.flights[..3] { flight.fleet = "small" }
  }))

  expect network.legs.map(leg => Int(leg.ground_time)) == [20, 30, 20, 30, 30, 30]
}

test "an airport may have ground times for several fleets" {
  network = Network(day_with((edit s) => {
    s.airports[0].fleet_ground_times = [
      FleetGroundTime { fleet: "small", minutes: 20 },
      FleetGroundTime { fleet: "wide", minutes: 90 },
    ]

    s.flights[0].fleet = "small"
    s.flights[2].fleet = "wide"
  }))

  expect network.legs.map(leg => Int(leg.ground_time)) == [20, 30, 90, 30, 30, 30]
}

test "a name can't be used twice" {
  expect refusal((edit s) => { s.flights[1].id = "A1" }) == "A1 is listed twice"
  expect refusal((edit s) => { s.aircraft[1].tail = "A" }) == "A is listed twice"
  expect refusal((edit s) => { s.airports[1].code = "HUB" }) == "HUB is listed twice"

  small = FleetGroundTime { fleet: "small", minutes: 20 }
  expect refusal((edit s) => { s.airports[0].fleet_ground_times = [small, small] })
    == "small at HUB is listed twice"
}

test "every name has to be known" {
  expect refusal((edit s) => { s.flights[0].origin = "X" }) == "X isn't a known airport"
  expect refusal((edit s) => { s.flights[0].destination = "X" }) == "X isn't a known airport"
  expect refusal((edit s) => { s.aircraft[2].airport = "X" }) == "X isn't a known airport"
  expect refusal((edit s) => { s.crew_connections[0].inbound = "X" }) == "X isn't a known flight"
  expect refusal((edit s) => { s.crew_connections[0].outbound = "X" }) == "X isn't a known flight"
}

test "times are checked as they come in" {
  expect refusal((edit s) => { s.flights[0].arrival = 99 }) == "A1 would arrive before it departs"
  expect refusal((edit s) => { s.flights[0].departure = Int.min_value() })
    == "A1 has a time that doesn't fit in 32 bits"

  bad_span = "has a length of time that isn't from 0 to 65,535 minutes"
  expect refusal((edit s) => { s.flights[0].arrival = 100 + 65_535 }) == "accepted"
  expect refusal((edit s) => { s.flights[0].arrival = 100 + 65_536 }) == "A1 {bad_span}"
  expect refusal((edit s) => { s.airports[1].ground_time = -1 }) == "EAST {bad_span}"
  expect refusal((edit s) => { s.crew_connections[0].minutes = -1 }) == "B3 {bad_span}"
}

test "cancelling a flight costs 180 minutes, unless the schedule gives from 0 to 65,535" {
  network = Network(day_with((edit s) => {
    s.flights[0].cancellation_cost = 0
    s.flights[1].cancellation_cost = 65_535
  }))

  expect network.legs[..3].map(leg => Int(leg.cancellation_cost)) == [0, 65_535, 180]
  cost = each(-1, 65_536)
  expect Network(day_with((edit s) => { s.flights[1].cancellation_cost = cost })) fails problem
    and problem == Problem(:span_out_of_range, "A2")
}
