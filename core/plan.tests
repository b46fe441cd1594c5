import ./sample { day, day_with, report }

// The departures of A1, A2, A3, B1, B2 and B3.
fn departures(reports: [Report]) -> List<Int> {
  Plan.of(day()).after(reports).times.map(times => times.departure)
}

test "a day with no delays runs to its schedule" {
  expect departures([]) == [100, 200, 300, 100, 190, 400]
}

test "each turnaround's slack absorbs some of a delay" {
  expect departures([report("A1", :flight_delayed, 110)]) == [110, 200, 300, 100, 190, 400]
  expect departures([report("A1", :flight_delayed, 125)]) == [125, 215, 305, 100, 190, 400]
}

test "a delay crosses to another aircraft with the crew" {
  expect departures([report("A1", :flight_delayed, 220)]) == [220, 310, 400, 100, 190, 415]
}

test "a delay that's taken back leaves no trace" {
  reports = [report("A1", :flight_delayed, 220), report("A1", :flight_delayed, 0)]
  expect departures(reports) == departures([])
}

test "an aircraft's delay holds the flights that haven't left" {
  reports = [report("B1", :departed, 100), report("B", :aircraft_delayed, 350)]
  expect departures(reports) == [100, 200, 300, 100, 350, 430]
}

test "an aircraft's delay doesn't hold a flight that it had already flown" {
  // The feed lost the messages about A1 and A2, but A3 has left, so they were flown.
  reports = [report("A3", :departed, 300), report("A", :aircraft_delayed, 900)]
  expect departures(reports) == [100, 200, 300, 100, 190, 400]
}

test "a delay from before an aircraft's next recorded departure doesn't hold the flights between" {
  reports = [report("A", :aircraft_delayed, 150), report("A3", :departed, 330)]
  expect departures(reports)[..3] == [100, 200, 330]
}

test "an arrival is as expected until the flight lands" {
  late: List<Report> = [report("A1", :departed, 100), report("A1", :arrival_expected, 190)]
  expect departures(late)[1] == 220
  expect departures(late + [report("A1", :landed, 180)])[1] == 210
}

test "a late message about a flight that has landed is accepted, and changes no time" {
  landed = Plan.of(day()).after([report("A1", :departed, 100), report("A1", :landed, 180)])
  expect landed.after([report("A1", each(:flight_delayed, :arrival_expected), 500)]).times
    == landed.times
}

test "an early arrival doesn't make the next flight leave before its schedule" {
  expect departures([report("A1", :departed, 80), report("A1", :landed, 120)])[..2] == [80, 200]
}

test "an actual departure stays, even if its aircraft seems not to have arrived" {
  reports = [report("A2", :departed, 205), report("A1", :flight_delayed, 500)]
  expect departures(reports) == [500, 205, 300, 100, 190, 400]
}

test "a turnaround that's scheduled too tight is late from the start" {
  plan = Plan.of(day_with((edit s) => { s.airports[2].ground_time = 55 }))
  expect plan.times[4] == Times { departure: 205, arrival: 255 }
}

test "estimates can run past the last minute that a report could give" {
  last = Int(i32.max_value())
  expect departures([report("A1", :departed, last)])[..3] == [last, last + 90, last + 180]
}
