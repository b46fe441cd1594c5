import ./sample { day, day_with }
import ./schedule { CrewConnection }

fn refusal(change: fn(edit Schedule)) -> Problem? {
  _ = Routing.of(day_with(change)) catch problem { return problem }
  none
}

test "each flight knows its slot, and the flight that brings its aircraft" {
  routing = Routing.of(day())
  expect routing.slots[4] == Slot { aircraft: 1, position: 1 }
  expect routing.slots[4] is some(second) and routing.inbound(second) == 3
  expect routing.slots[3] is some(first) and routing.inbound(first) is none
}

test "a flight is ordered after those that it waits for, however the schedule lists them" {
  routing = Routing.of(day_with((edit s) => s.flights.reverse()))
  ids = routing.order.map(flight => routing.network.legs[flight].id)
  for (first, second) in [("A1", "A2"), ("A2", "A3"), ("B1", "B2"), ("B2", "B3"), ("A2", "B3")] {
    expect ids.find(first) is some(i) and ids.find(second) is some(j) and i < j
  }
}

test "every flight needs exactly one aircraft" {
  expect refusal((edit s) => s.aircraft[0].flights.truncate(2)) == Problem(:no_aircraft, "A3")
  expect refusal((edit s) => s.aircraft[2].flights.push("A3")) == Problem(:assigned_twice, "A3")
  expect refusal((edit s) => s.aircraft[0].flights.push("A2")) == Problem(:assigned_twice, "A2")
  expect refusal((edit s) => s.aircraft[2].flights.push("X")) == Problem(:unknown_flight, "X")
}

test "an aircraft can't depart from an airport where it isn't" {
  expect refusal((edit s) => { s.aircraft[0].airport = "EAST" }) == Problem(:wrong_airport, "A1")
  expect refusal((edit s) => { s.flights[1].origin = "WEST" }) == Problem(:wrong_airport, "A2")
}

test "an aircraft only flies its own fleet's flights" {
  expect refusal((edit s) => { s.flights[2].fleet = "wide" }) == Problem(:wrong_fleet, "A3")
}

test "flights can't wait for each other in a circle" {
  (inbound, on_circle) = each(("A1", "A1"), ("B3", "A1 A2 B3"))
  back = CrewConnection { inbound, outbound: "A1", minutes: 0 }
  expect refusal((edit s) => s.crew_connections.push(back)) is some(problem)
    and problem.reason is :circular_wait
    and on_circle.contains(problem.subject)
}

test "an empty schedule is allowed" {
  expect Routing.of(Schedule { airports: [], flights: [], aircraft: [] }).order.is_empty()
}
