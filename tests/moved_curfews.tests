// A landing that's after closing both before and after a change, but at another minute.

import /core/curfew_changes { CurfewChanges, MovedCurfew }
import /core/draft { Draft }
import /core/sample { report, swap_of }
import /rotation { Board }
import ./amsterdam { amsterdam_day, at_oslo, flown_on_time, of_ana, round_trip }

fn moved_landing(minute_before: Int, minute_after: Int) -> CurfewChanges {
  CurfewChanges {
    moved: [
      MovedCurfew {
        flight: "104",
        airport: "OSL",
        movement: :arrival,
        minute_before,
        minute_after,
      },
    ],
  }
}

test "a curfew that gets worse or better is listed, and doesn't change the ranking" {
  var board = flown_on_time(["101"]), draft = Draft()
  _ = board.report([report("104", :flight_delayed, 912), report("PH-BOB", :aircraft_delayed, 1100)])

  best = board.best_swaps(draft, 2)
  expect best.map(each => (each.swap, each.minutes_saved)) == [
    (swap_of("PH-BOB", "201", "PH-CAS", none), 260),
    (swap_of("PH-BOB", "201", "PH-ANA", "104"), 72),
  ]

  expect best[0].curfews == CurfewChanges {}
  expect best[1].curfews == moved_landing(1022, 1210)
  expect board.try_swap(edit draft, best[1].swap).curfews == best[1].curfews
  expect board.report([report("104", :flight_delayed, 911)]).curfews == moved_landing(1022, 1021)
}

test "a landing that goes from one night's closure to the next is only listed as moved" {
  var schedule = amsterdam_day()
  schedule.airports[1].closures[0].is_daily = true

  var board = Board(schedule)
  expect board.report([report("104", :flight_delayed, 920)]).curfews
    == CurfewChanges { broken: [at_oslo(1030)] }

  next_night = board.report([report("104", :flight_delayed, 2360)])
  expect next_night.minutes_saved == -1440 and next_night.curfews == moved_landing(1030, 2470)

  morning = board.report([report("104", :flight_delayed, 1290)])
  expect morning.minutes_saved == 1070
  expect morning.curfews == CurfewChanges { cleared: [at_oslo(2470)] }
}

test "a ranked cancellation lists a curfew as moved if it only brings the landing forward" {
  var board = flown_on_time(["101"])
  _ = board.report([report("PH-ANA", :aircraft_delayed, 920)])

  best = board.best_cancellations(Draft(), 2)
  expect best.map(each => (each.cancellation, each.minutes_saved))
    == [(round_trip, 855), (of_ana("102", "104"), 765)]

  expect best[0].curfews == moved_landing(1260, 1030)
  expect best[1].curfews == CurfewChanges { cleared: [at_oslo(1260)] }
}
