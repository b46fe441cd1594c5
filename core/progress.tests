import ./sample { day, report }

fn after(reports: [Report]) -> Progress {
  routing = Routing.of(day())
  Progress(routing.network).after(routing, reports)
}

test "each report is kept for its own flight or aircraft" {
  progress = after([
    report("A2", :flight_delayed, 210),
    report("A2", :departed, 215),
    report("A2", :arrival_expected, 280),
    report("A2", :landed, 275),
    report("B", :aircraft_delayed, 130),
  ])

  expect progress.flights[1]
    == Status { not_before: 210, departed: 215, expected: 280, landed: 275 }
  expect progress.flights.count(status => status == Status {}) == 5
  expect progress.aircraft_ready == [none, some(130), none]
}

test "a later delay replaces an earlier one" {
  progress = after([report("A1", :flight_delayed, 150), report("A1", :flight_delayed, 120)])
  expect progress.flights[0].not_before == 120
}

test "an actual time can be repeated, but not changed" {
  flown: List<Report> = [report("A1", :departed, 105), report("A1", :landed, 165)]
  expect after(flown + flown).flights[0] == Status { departed: 105, landed: 165 }
  expect after(flown + [report("A1", each(:departed, :landed), 150)]) fails Problem {
    reason: :already_recorded,
    subject: "A1",
  }
}

test "an expected arrival needs a recorded departure, even once the flight has landed" {
  expected = report("A1", :arrival_expected, 104)
  expect after([expected]) fails Problem { reason: :not_departed, .. }
  expect after([report("A1", :landed, 104), expected]) fails Problem { reason: :not_departed, .. }
}

test "a departure may be reported after its landing, but not be later than it" {
  landed = report("A1", :landed, 104)
  expect after([landed, report("A1", :departed, 104)]) succeeds
  expect after([landed, report("A1", :departed, 105)]) fails problem
    and problem == Problem(:arrives_too_early, "A1")
}

test "an arrival can't be before its departure" {
  arrival = report("A1", each(:arrival_expected, :landed), 104)
  expect after([report("A1", :departed, 105), arrival]) fails Problem {
    reason: :arrives_too_early,
    ..,
  }

  expect after([report("A1", :departed, 104), arrival]) succeeds
}

test "a report's name and minute are checked" {
  expect after([report("A", :departed, 0)]) fails Problem { reason: :unknown_flight, .. }
  expect after([report("A1", :aircraft_delayed, 0)]) fails Problem { reason: :unknown_aircraft, .. }
  expect after([report("A1", :departed, 1 << 31)]) fails Problem { reason: :time_out_of_range, .. }
}
