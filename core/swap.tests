import ./progress { Report }
import ./sample { day, day_with, report, rows, swap_of }
import ./schedule { CrewConnection, Schedule }
import ./timeline { timeline_of }

fn after(swap: Swap, reports: [Report] = [], schedule: Schedule = day()) -> List<Text> {
  plan = Plan.of(schedule).after(reports)
  rows(timeline_of(with_swap(plan, swap)))
}

test "two aircraft exchange all the flights from the cut on" {
  expect after(swap_of("A", "A1", "B", "B3"))
    == ["A: B3@465", "B: B1@100 B2@190 A1@270 A2@360 A3@450", "SPARE:"]
}

test "a swap moves a flight off a late aircraft" {
  expect after(swap_of("A", "A3", "B", "B3"), [report("A1", :flight_delayed, 160)])
    == ["A: A1@160 A2@250 B3@400", "B: B1@100 B2@190 A3@300", "SPARE:"]
}

test "an aircraft's delay stays with it, and a flight's goes with the flight" {
  to_spare = swap_of("B", "B1", "SPARE", none)
  expect after(to_spare, [report("B", :aircraft_delayed, 900)])[1..]
    == ["B:", "SPARE: B1@100 B2@190 B3@400"]
  expect after(to_spare, [report("B1", :flight_delayed, 120)])[1..]
    == ["B:", "SPARE: B1@120 B2@200 B3@400"]
}

test "the aircraft have to meet at one airport" {
  expect after(swap_of("A", "A2", "B", "B2")) fails Problem {
    reason: :wrong_airport,
    subject: "B2",
  }

  expect after(swap_of("A", "A2", "SPARE", none)) fails Problem { reason: :wrong_airport, .. }
  expect after(swap_of("A", "A3", "B", none)) fails Problem { reason: :wrong_airport, .. }
}

test "the aircraft have to be of one fleet" {
  mixed = day_with((edit s) => { s.aircraft[2].fleet = "wide" })
  expect after(swap_of("A", "A3", "SPARE", none), schedule: mixed) fails Problem {
    reason: :wrong_fleet,
    subject: "A3",
  }
}

test "a flight that has left can't be moved, wherever it is after the cut" {
  left = each("A1", "A2", "B1", "B3")
  expect after(swap_of("A", "A1", "B", "B1"), [report(left, :departed, 100)]) fails Problem {
    reason: :already_departed,
    ..,
  }
}

test "a flight can't be given the aircraft of one that waits for its crew" {
  expect after(swap_of("A", "A1", "B", "B3")) succeeds

  crew = CrewConnection { inbound: "A1", outbound: "B2", minutes: 0 }
  linked = day_with((edit s) => s.crew_connections.push(crew))
  expect after(swap_of("A", "A1", "B", "B3"), schedule: linked) fails Problem {
    reason: :circular_wait,
    ..,
  }
}

test "a swap has to name two aircraft, and flights that they have" {
  expect after(swap_of("A", "A1", "A", "A3")) fails Problem { reason: :same_aircraft, subject: "A" }
  expect after(swap_of("A", "B1", "B", "B3")) fails Problem {
    reason: :not_on_aircraft,
    subject: "B1",
  }

  expect after(swap_of("A", "A1", "SPARE", "B3")) fails Problem { reason: :not_on_aircraft, .. }
  expect after(swap_of("A", "A1", "X", none)) fails Problem { reason: :unknown_aircraft, .. }
  expect after(swap_of("A", "X", "B", none)) fails Problem { reason: :unknown_flight, .. }
}
