import ./sample { day_with, now, reinstatement_of, report, rows, without_a1_and_a2 }
import ./schedule { CrewConnection }
import ./timeline { timeline_of }

fn rows_after(plan: Plan, reinstatement: Reinstatement) -> List<Text> {
  rows(timeline_of(with_reinstatement(plan, reinstatement)))
}

const on_spare: Reinstatement = reinstatement_of("SPARE", ["A1", "A2"])

test "flights go just before the one that's named, or else at the end of the day" {
  plan = without_a1_and_a2()
  expect rows_after(plan, on_spare)
    == ["A: A3@300", "B: B1@100 B2@190 B3@400", "SPARE: A1@100 A2@200"]
  expect rows_after(plan, reinstatement_of("B", ["A1", "A2"], "B3"))[1]
    == "B: B1@100 B2@190 A1@270 A2@360 B3@465"
  expect rows_after(plan, reinstatement_of("A", ["A2", "A1"]))[0] == "A: A3@300 A2@390 A1@480"
}

test "a reinstatement has to name an aircraft, cancelled flights and a place that suits them" {
  (reinstatement, expected) = each(
    (reinstatement_of("X", ["A1"]), Problem(:unknown_aircraft, "X")),
    (reinstatement_of("SPARE", []), Problem(:no_flights, "SPARE")),
    (reinstatement_of("SPARE", ["A1", "X"]), Problem(:unknown_flight, "X")),
    (reinstatement_of("SPARE", ["A1", "A2", "A1"]), Problem(:assigned_twice, "A1")),
    (reinstatement_of("SPARE", ["A1", "A2", "A3"]), Problem(:not_cancelled, "A3")),
    (reinstatement_of("SPARE", ["A2"]), Problem(:wrong_airport, "A2")),
    (reinstatement_of("A", ["A1"], "A3"), Problem(:wrong_airport, "A3")),
    (reinstatement_of("A", ["A1", "A2"], "X"), Problem(:unknown_flight, "X")),
    (reinstatement_of("A", ["A1", "A2"], "B3"), Problem(:not_on_aircraft, "B3")),
    (reinstatement_of("A", ["A1"], "A2"), Problem(:cancelled, "A2")),
  )

  expect with_reinstatement(without_a1_and_a2(), reinstatement) fails problem
    and problem == expected
}

test "a flight can't be put back on another fleet" {
  plan = without_a1_and_a2(day_with((edit s) => { s.aircraft[2].fleet = "wide" }))
  expect with_reinstatement(plan, on_spare) fails problem and problem == Problem(:wrong_fleet, "A1")
}

test "flights can go after one that has left, but not anywhere before it" {
  plan = without_a1_and_a2().after([report("B2", :departed, 190)])
  expect with_reinstatement(plan, reinstatement_of("B", ["A1", "A2"], "B3")) succeeds
  expect with_reinstatement(plan, reinstatement_of("B", ["A1", "A2"], "B1")) fails problem
    and problem == Problem(:already_departed, "B2")
}

test "a flight can't go before one that brings its crew" {
  plan = without_a1_and_a2(day_with((edit s) => {
    s.crew_connections = [CrewConnection { inbound: "B2", outbound: "A1", minutes: 0 }]
  }))

  expect with_reinstatement(plan, reinstatement_of("B", ["A1", "A2"], "B1")) fails Problem {
    reason: :circular_wait,
    ..,
  }
}

test "a flight that's put back is held by its latest delay, its new aircraft and the clock" {
  hold = each(report("A1", :flight_delayed, 250), report("SPARE", :aircraft_delayed, 250), now(250))

  plan = without_a1_and_a2()
    .after([report("A1", :flight_delayed, 900), report("A1", :flight_delayed, 0), hold])
  after = rows_after(plan, on_spare)
  expect after[2] == "SPARE: A1@250 A2@340" and after[1].ends_with("B3@445")
}
