// Flights that have left, though the feed lost some of their messages.

import /core/curfew { BrokenCurfew }
import /core/curfew_changes { CurfewChanges }
import /core/draft { Draft }
import /core/problem { Problem }
import /core/sample { flight, now, reinstatement_of, report, swap_of }
import /core/schedule { Closure, CrewConnection }
import /core/timeline { FlightTimes }
import /rotation { Board }
import ./amsterdam { amsterdam_day, at_oslo, flown_on_time, of_ana, round_trip }
import ./helpers { cancelling, times }

fn on_schedule() -> List<(Int, Int)> { times(Board(amsterdam_day()).timeline()) }

test "a flight that has landed can't be cancelled or moved, though its departure was lost" {
  var board = flown_on_time(["101", "102", "103", "201"]), draft = Draft()
  expect board.report([report("104", :landed, 945)]).minutes_saved == -5
  expect board.timeline()[0].flights[3]
    is FlightTimes { departure: 830, arrival: 945, has_departed: false, has_landed: true, .. }

  expect board.report([now(1030)]).changes.is_empty() and board.broken_curfews().is_empty()
  expect board.best_cancellations(draft, 9).is_empty()
  expect board.try_cancellation(edit draft, of_ana("104", "104")) fails problem
    and problem == Problem(:already_departed, "104")
  expect board.try_swap(edit draft, swap_of("PH-ANA", "104", "PH-CAS", none)) fails problem
    and problem == Problem(:already_departed, "104")

  expect board.report([report("104", :departed, 946)]) fails problem
    and problem == Problem(:arrives_too_early, "104")
  _ = board.report([report("104", :departed, 835)])
  expect board.timeline()[0].flights[3]
    is FlightTimes { departure: 835, arrival: 945, has_departed: true, has_landed: true, .. }
}

test "a landing alone ends a flight's slipping, and a draft that would move it" {
  var board = flown_on_time(["101"]), draft = Draft()
  _ = board.report([now(700)])
  expect times(board.timeline())[1] == (700, 780)
  _ = board.try_swap(edit draft, swap_of("PH-ANA", "102", "PH-CAS", none))
  expect board.report([report("102", :landed, 529)]) fails problem
    and problem == Problem(:out_of_order, "102")

  landed = board.report([report("102", :landed, 660)])
  expect landed.minutes_saved == 425
    and landed.curfews == CurfewChanges { cleared: [at_oslo(1040)] }
  expect times(board.timeline()) == on_schedule()
  expect board.accept(draft) fails problem and problem == Problem(:already_departed, "102")
}

test "a landing alone shows that earlier flights were flown, and is never before its departure" {
  var board = Board(amsterdam_day()), draft = Draft()
  _ = board.report([report("102", :landed, 570), now(700)])
  expect times(board.timeline()) == [(420, 530), (570, 570), (700, 780), (830, 940), (840, 920)]
  expect board.try_cancellation(edit draft, of_ana("101", "104")) fails problem
    and problem == Problem(:already_departed, "102")
  expect board.report([report("103", :departed, 569)]) fails problem
    and problem == Problem(:out_of_order, "103")
}

test "flights can't be put back before one that has only landed" {
  var board = Board(amsterdam_day()), draft = Draft()
  _ = board.accept(cancelling(board, round_trip))
  _ = board.report([report("104", :landed, 940)])

  back = reinstatement_of("PH-ANA", ["102", "103"], "104")
  expect board.try_reinstatement(edit draft, back) fails problem
    and problem == Problem(:already_departed, "104")
}

test "a ranking counts no minutes on a flight that's over, however late its crew seems to be" {
  var schedule = amsterdam_day(), draft = Draft()
  schedule.flights.push(flight("202", "CPH", "AMS", 960, 1040))
  schedule.aircraft[1].flights.push("202")

  var board = flown_on_time(["101", "102"], schedule)
  _ = board.report([
    report("PH-ANA", :aircraft_delayed, 1000),
    report("202", :departed, 960),
    now(965),
  ])
  best = board.best_cancellations(draft, 1)[0]
  expect (best.cancellation, best.minutes_saved) == (of_ana("103", "104"), 230)
  expect times(board.timeline())[4] == (840, 920)
  expect board.try_cancellation(edit draft, best.cancellation).changes.is_empty()
}

test "a flight that's over is held by its own delay, and not by its aircraft's" {
  var schedule = amsterdam_day()
  schedule.flights.push(flight("301", "AMS", "CPH", 620, 700))
  schedule.aircraft[2].flights.push("301")
  schedule.crew_connections.push(CrewConnection { inbound: "101", outbound: "301", minutes: 30 })

  var board = Board(schedule)
  _ = board.report([
    report("PH-ANA", :aircraft_delayed, 600),
    report("102", :departed, 600),
    now(605),
  ])
  expect times(board.timeline())[0] == (420, 530) and times(board.timeline())[5] == (620, 700)
  _ = board.report([report("101", :flight_delayed, 490)])
  expect times(board.timeline())[0] == (490, 600) and times(board.timeline())[5] == (630, 710)
}

test "a guessed departure follows its flight's delay, as far as its landing" {
  var board = flown_on_time(["101", "102", "103"])
  _ = board.report([report("104", :landed, 945)])
  delayed = board.report([report("104", :flight_delayed, 850)])
  expect delayed.minutes_saved == 0
  expect delayed.changes.map(each => each.after)
    is [FlightTimes { flight: "104", departure: 850, arrival: 945, .. }]

  _ = board.report([report("104", :flight_delayed, 1000)])
  expect times(board.timeline())[3] == (945, 945)
  _ = board.report([report("104", :departed, 835)])
  expect times(board.timeline())[3] == (835, 945)
}

test "a guessed landing breaks a curfew, until the real one is reported" {
  var schedule = amsterdam_day()
  schedule.airports[0].closures.push(Closure { from: 520, until: 540, is_daily: false })

  var board = Board(schedule)
  _ = board.report([now(560)])
  expect times(board.timeline())[0] == (560, 670)

  left = board.report([report("102", :departed, 580)])
  guessed = BrokenCurfew { flight: "101", airport: "AMS", movement: :arrival, minute: 530 }
  expect left.minutes_saved == 605 and times(board.timeline()) == on_schedule()
  expect left.curfews == CurfewChanges { broken: [guessed], cleared: [at_oslo(1050)] }

  landed = board.report([report("101", :landed, 540)])
  expect landed.minutes_saved == -10 and landed.curfews == CurfewChanges { cleared: [guessed] }
}
