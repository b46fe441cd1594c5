// A landing that's after closing both before and after a change, but at another minute.

import /core/comparison { CurfewChanges, MovedCurfew }
import /core/draft { Draft }
import /core/sample { report, swap_of }
import ./flown_flights { flown_on_time }

fn moved_landing(minute_before: Int, minute_after: Int) -> CurfewChanges {
  CurfewChanges {
    moved: [
      MovedCurfew {
        flight: "104",
        airport: "OSL",
        movement: :arrival,
        minute_before,
        minute_after,
      },
    ],
  }
}

test "a curfew that gets worse or better is listed, and doesn't change the ranking" {
  var board = flown_on_time(["101"]), draft = Draft()
  _ = board.report([report("104", :flight_delayed, 912), report("PH-BOB", :aircraft_delayed, 1100)])

  best = board.best_swaps(draft, 2)
  expect best.map(each => (each.swap, each.minutes_saved)) == [
    (swap_of("PH-BOB", "201", "PH-CAS", none), 260),
    (swap_of("PH-BOB", "201", "PH-ANA", "104"), 72),
  ]

  expect best[0].curfews == CurfewChanges {}
  expect best[1].curfews == moved_landing(1022, 1210)
  expect board.try_swap(edit draft, best[1].swap).curfews == best[1].curfews
  expect board.report([report("104", :flight_delayed, 911)]).curfews == moved_landing(1022, 1021)
}
