import ./core/sample { day, report, rows }
import ./core/timeline { FlightTimes }

test "the timeline has a row for each aircraft" {
  expect rows(Board(day()).timeline())
    == ["A: A1@100 A2@200 A3@300", "B: B1@100 B2@190 B3@400", "SPARE:"]
}

test "the timeline tells actual times from estimates" {
  var board = Board(day())
  _ = board.report([
    report("A1", :departed, 125),
    report("B1", :departed, 95),
    report("B1", :landed, 140),
  ])
  timeline = board.timeline()
  expect timeline[0].flights[0] == FlightTimes {
    flight: "A1",
    aircraft: "A",
    origin: "HUB",
    destination: "EAST",
    departure: 125,
    arrival: 185,
    minutes_late: 25,
    has_departed: true,
    has_landed: false,
  }

  expect timeline[1].flights[0]
    is FlightTimes { arrival: 140, minutes_late: 0, has_landed: true, .. }
  expect timeline[0].flights[1] is FlightTimes { minutes_late: 15, has_departed: false, .. }
}

test "a report returns the times that it revised" {
  var board = Board(day())
  revised = board.report([report("B1", :departed, 115)])
  expect revised.minutes_saved == -20
  expect revised.changes.map(change => change.after) == board.timeline()[1].flights[..2]
}

test "one bad report refuses those that came with it" {
  var board = Board(day())
  expect board.report([report("A1", :departed, 125), report("A1", :landed, 120)]) fails Problem {
    reason: :arrives_too_early,
    subject: "A1",
  }

  expect board.timeline() == Board(day()).timeline()
}
