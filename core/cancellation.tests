import ./progress { Report }
import ./sample { cancellation_of, day, day_with, report, rows, swap_of, without_a1_and_a2 }
import ./schedule { CrewConnection, Schedule }
import ./swap { with_swap }
import ./timeline { timeline_of }

fn rows_of(plan: Plan) -> List<Text> { rows(timeline_of(plan)) }

fn after(cancellation: Cancellation, reports: [Report] = []) -> List<Text> {
  rows_of(with_cancellation(Plan.of(day()).after(reports), cancellation))
}

fn crew(inbound: Str, outbound: Str, minutes: Int) -> CrewConnection {
  CrewConnection { inbound, outbound, minutes }
}

fn day_with_crews(crews: [CrewConnection]) -> Schedule {
  day_with((edit s) => { s.crew_connections = crews })
}

test "a cancelled round trip holds neither its aircraft nor a crew that began with it" {
  expect after(cancellation_of("A", "A1", "A2"), [report("A1", :flight_delayed, 900)])
    == ["A: A3@300", "B: B1@100 B2@190 B3@400", "SPARE:"]
}

test "only a run that ends the day may leave its aircraft elsewhere" {
  expect after(cancellation_of("A", "A2", "A3"))[0] == "A: A1@100"
  expect after(cancellation_of("A", "A1", "A3"))[0] == "A:"
  expect after(cancellation_of("A", "A1", "A1")) fails problem
    and problem == Problem(:wrong_airport, "A2")
}

test "a cancellation has to name an aircraft, and a run of its flights" {
  (cancellation, expected) = each(
    (cancellation_of("X", "A1", "A2"), Problem(:unknown_aircraft, "X")),
    (cancellation_of("A", "A1", "X"), Problem(:unknown_flight, "X")),
    (cancellation_of("A", "B1", "A2"), Problem(:not_on_aircraft, "B1")),
    (cancellation_of("A", "A1", "B2"), Problem(:not_on_aircraft, "B2")),
    (cancellation_of("A", "A2", "A1"), Problem(:last_before_first, "A1")),
  )

  expect after(cancellation) fails problem and problem == expected
}

test "a run can't be cancelled once its aircraft has left on it, or on a later flight" {
  left = each("A1", "A2", "A3")
  expect after(cancellation_of("A", "A1", "A2"), [report(left, :departed, 100)]) fails problem
    and problem == Problem(:already_departed, left)
}

test "whatever names a cancelled flight is refused for that" {
  plan = without_a1_and_a2(day_with_crews([]))
  (first, second) = each(("A2", "A3"), ("A3", "A2"), ("B1", "A2"))
  expect with_cancellation(plan, cancellation_of("A", first, second)) fails problem
    and problem == Problem(:cancelled, "A2")
  expect with_swap(plan, swap_of("A", first, "B", second)) fails problem
    and problem == Problem(:cancelled, "A2")
}

test "a flight waits, by its own minutes, for all that were to bring a cancelled one a crew" {
  plan = without_a1_and_a2(day_with_crews([
    crew("B1", "A1", 500),
    crew("A1", "A2", 500),
    crew("B2", "A2", 500),
    crew("A2", "A3", 70),
  ]))

  expect rows_of(plan)[0] == "A: A3@{240 + 70}"

  // B2 has left without waiting for B1, so now B1 is the last to arrive.
  overtaken = plan.after([report("B1", :flight_delayed, 300), report("B2", :departed, 190)])
  expect rows_of(overtaken)[0] == "A: A3@{350 + 70}"
}

test "a connection from a cancelled flight that had no crew coming holds nothing, however early" {
  start = Int(i32.min_value())
  plan = Plan.of(day_with((edit s) => {
    for edit flight in s.flights { (flight.departure, flight.arrival) = (start, start) }
    s.crew_connections = [crew("A3", "B1", 65_535)]
  }))

  expect with_cancellation(plan, cancellation_of("A", "A3", "A3")).times[3].departure == start
}

test "a wait for a crew through a cancelled flight counts towards a circle, and no other does" {
  has_crew_coming = each(true, false)
  schedule = day_with((edit s) => {
    s.flights.swap(0, 2)  // The search for a circle begins at A3.
    s.crew_connections = [crew("A3", "B2", 0)]
    if has_crew_coming { s.crew_connections.push(crew("A1", "A3", 0)) }
  })

  plan = with_cancellation(Plan.of(schedule), cancellation_of("A", "A3", "A3"))
  behind_b2 = swap_of("A", "A1", "B", "B3")
  if has_crew_coming {
    expect with_swap(plan, behind_b2) fails Problem { reason: :circular_wait, subject: "A1" | "B2" }
  } else {
    expect with_swap(plan, behind_b2) succeeds
  }
}

test "a cancelled flight's delay changes nothing, and its other reports are refused" {
  plan = without_a1_and_a2(day_with_crews([crew("A2", "B3", 45)]))
  expect plan.after([report("A2", :flight_delayed, 2000)]).times == plan.times
  expect plan.after([report("A2", each(:departed, :arrival_expected, :landed), 200)]) fails problem
    and problem.message() == "A2 is cancelled"
}
