// Flights that have left, though the feed lost some of their messages.

import /core/cancellation { Cancellation }
import /core/curfew { BrokenCurfew }
import /core/curfew_changes { CurfewChanges }
import /core/draft { Draft }
import /core/problem { Problem }
import /core/progress { Report }
import /core/sample { cancellation_of, flight, reinstatement_of, report, swap_of }
import /core/schedule { Aircraft, Airport, Closure, CrewConnection, Schedule }
import /core/timeline { FlightTimes }
import /rotation { Board }

pub fn amsterdam_day() -> Schedule {
  night = Closure { from: 1020, until: 1400, is_daily: false }
  Schedule {
    airports: [
      Airport { code: "AMS", ground_time: 40 },
      Airport { code: "OSL", ground_time: 35, closures: [night] },
      Airport { code: "CPH", ground_time: 30 },
    ],
    flights: [
      flight("101", "OSL", "AMS", 420, 530),
      flight("102", "AMS", "CPH", 580, 660),
      flight("103", "CPH", "AMS", 700, 780),
      flight("104", "AMS", "OSL", 830, 940),
      flight("201", "AMS", "CPH", 840, 920),
    ],
    aircraft: [
      Aircraft { tail: "PH-ANA", airport: "OSL", flights: ["101", "102", "103", "104"] },
      Aircraft { tail: "PH-BOB", airport: "AMS", flights: ["201"] },
      Aircraft { tail: "PH-CAS", airport: "AMS", flights: [] },
    ],
    crew_connections: [
      CrewConnection { inbound: "101", outbound: "102", minutes: 30 },
      CrewConnection { inbound: "102", outbound: "103", minutes: 20 },
      CrewConnection { inbound: "103", outbound: "201", minutes: 45 },
    ],
  }
}

// A new board, with both scheduled times of each of these flights reported as actual.
pub fn flown_on_time(ids: [Text], schedule: Schedule = amsterdam_day()) -> Board {
  var board = Board(schedule)
  for flown in schedule.flights.filter(each => ids.has(each.id)) {
    _ = board.report([
      report(flown.id, :departed, flown.departure),
      report(flown.id, :landed, flown.arrival),
    ])
  }

  board
}

fn now(minute: Int) -> Report { report("", :current_minute, minute) }

// Each flight's departure and arrival, an aircraft at a time.
fn times(board: Board) -> List<(Int, Int)> {
  board.timeline().flat_map(row => row.flights.map(each => (each.departure, each.arrival)))
}

fn of_ana(first: Str, last: Str) -> Cancellation { cancellation_of("PH-ANA", first, last) }

test "a flight that has landed can't be cancelled or moved, though its departure was lost" {
  var board = flown_on_time(["101", "102", "103", "201"]), draft = Draft()
  expect board.report([report("104", :landed, 945)]).minutes_saved == -5
  expect board.timeline()[0].flights[3]
    is FlightTimes { departure: 830, arrival: 945, has_departed: false, has_landed: true, .. }

  expect board.report([now(1030)]).changes.is_empty() and board.broken_curfews().is_empty()
  expect board.best_cancellations(draft, 9).is_empty()
  expect board.try_cancellation(edit draft, of_ana("104", "104")) fails problem
    and problem == Problem(:already_departed, "104")
  expect board.try_swap(edit draft, swap_of("PH-ANA", "104", "PH-CAS", none)) fails problem
    and problem == Problem(:already_departed, "104")

  expect board.report([report("104", :departed, 946)]) fails problem
    and problem == Problem(:arrives_too_early, "104")
  _ = board.report([report("104", :departed, 835)])
  expect board.timeline()[0].flights[3]
    is FlightTimes { departure: 835, arrival: 945, has_departed: true, has_landed: true, .. }
}

test "a landing alone ends a flight's slipping, and a draft that would move it" {
  var board = flown_on_time(["101"]), draft = Draft()
  _ = board.report([now(700)])
  expect times(board)[1] == (700, 780)
  _ = board.try_swap(edit draft, swap_of("PH-ANA", "102", "PH-CAS", none))
  expect board.report([report("102", :landed, 529)]) fails problem
    and problem == Problem(:out_of_order, "102")

  landed = board.report([report("102", :landed, 660)])
  at_oslo = BrokenCurfew { flight: "104", airport: "OSL", movement: :arrival, minute: 1040 }
  expect landed.minutes_saved == 425 and landed.curfews == CurfewChanges { cleared: [at_oslo] }
  expect times(board) == times(flown_on_time([]))
  expect board.accept(draft) fails problem and problem == Problem(:already_departed, "102")
}

test "a landing alone shows that earlier flights were flown, and is never before its departure" {
  var board = flown_on_time([]), draft = Draft()
  _ = board.report([report("102", :landed, 570), now(700)])
  expect times(board) == [(420, 530), (570, 570), (700, 780), (830, 940), (840, 920)]
  expect board.try_cancellation(edit draft, of_ana("101", "104")) fails problem
    and problem == Problem(:already_departed, "102")
  expect board.report([report("103", :departed, 569)]) fails problem
    and problem == Problem(:out_of_order, "103")
}

test "flights can't be put back before one that has only landed" {
  var board = flown_on_time([]), cuts = Draft(), draft = Draft()
  _ = board.try_cancellation(edit cuts, of_ana("102", "103"))
  _ = board.accept(cuts)
  _ = board.report([report("104", :landed, 940)])

  back = reinstatement_of("PH-ANA", ["102", "103"], "104")
  expect board.try_reinstatement(edit draft, back) fails problem
    and problem == Problem(:already_departed, "104")
}

test "a ranking counts no minutes on a flight that's over, however late its crew seems to be" {
  var schedule = amsterdam_day(), draft = Draft()
  schedule.flights.push(flight("202", "CPH", "AMS", 960, 1040))
  schedule.aircraft[1].flights.push("202")

  var board = flown_on_time(["101", "102"], schedule)
  _ = board.report([
    report("PH-ANA", :aircraft_delayed, 1000),
    report("202", :departed, 960),
    now(965),
  ])
  best = board.best_cancellations(draft, 1)[0]
  expect (best.cancellation, best.minutes_saved) == (of_ana("103", "104"), 230)
  expect times(board)[4] == (840, 920)
  expect board.try_cancellation(edit draft, best.cancellation).changes.is_empty()
}

test "a flight that's over is held by its own delay, and not by its aircraft's" {
  var schedule = amsterdam_day()
  schedule.flights.push(flight("301", "AMS", "CPH", 620, 700))
  schedule.aircraft[2].flights.push("301")
  schedule.crew_connections.push(CrewConnection { inbound: "101", outbound: "301", minutes: 30 })

  var board = Board(schedule)
  _ = board.report([
    report("PH-ANA", :aircraft_delayed, 600),
    report("102", :departed, 600),
    now(605),
  ])
  expect times(board)[0] == (420, 530) and times(board)[5] == (620, 700)
  _ = board.report([report("101", :flight_delayed, 490)])
  expect times(board)[0] == (490, 600) and times(board)[5] == (630, 710)
}

test "a guessed departure follows its flight's delay, as far as its landing" {
  var board = flown_on_time(["101", "102", "103"])
  _ = board.report([report("104", :landed, 945)])
  delayed = board.report([report("104", :flight_delayed, 850)])
  expect delayed.minutes_saved == 0
  expect delayed.changes.map(each => each.after)
    is [FlightTimes { flight: "104", departure: 850, arrival: 945, .. }]

  _ = board.report([report("104", :flight_delayed, 1000)])
  expect times(board)[3] == (945, 945)
  _ = board.report([report("104", :departed, 835)])
  expect times(board)[3] == (835, 945)
}

test "a guessed landing breaks a curfew, until the real one is reported" {
  var schedule = amsterdam_day()
  schedule.airports[0].closures.push(Closure { from: 520, until: 540, is_daily: false })

  var board = Board(schedule)
  _ = board.report([now(560)])
  expect times(board)[0] == (560, 670)

  left = board.report([report("102", :departed, 580)])
  guessed = BrokenCurfew { flight: "101", airport: "AMS", movement: :arrival, minute: 530 }
  at_oslo = BrokenCurfew { flight: "104", airport: "OSL", movement: :arrival, minute: 1050 }
  expect left.minutes_saved == 605 and times(board) == times(flown_on_time([]))
  expect left.curfews == CurfewChanges { broken: [guessed], cleared: [at_oslo] }

  landed = board.report([report("101", :landed, 540)])
  expect landed.minutes_saved == -10 and landed.curfews == CurfewChanges { cleared: [guessed] }
}
