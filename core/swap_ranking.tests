import ./curfew { BrokenCurfew }
import ./progress { Report }
import ./sample { day, day_with, report, swap_of }
import ./schedule { Closure, CrewConnection }

fn summary(ranking: [RankedSwap]) -> List<(Swap, Int)> {
  ranking.map(each => (each.swap, each.minutes_saved))
}

const late_start: List<Report> = [report("A1", :departed, 160), report("B1", :departed, 155)]

test "no swap saves anything on a day that's on time" {
  expect best_swaps(Plan.of(day()), 10).is_empty()
}

test "the swap that saves most comes first" {
  plan = Plan.of(day()).after(late_start)
  expected = [(swap_of("A", "A3", "SPARE", none), 40), (swap_of("A", "A3", "B", "B3"), 25)]
  expect summary(best_swaps(plan, 10)) == expected
  expect summary(best_swaps(plan, 1)) == expected[..1] and best_swaps(plan, 0).is_empty()
}

test "of two swaps that save the same, the one that moves fewer flights comes first" {
  plan = Plan.of(day()).after([report("A1", :departed, 160)])
  expect summary(best_swaps(plan, 10))
    == [(swap_of("A", "A3", "SPARE", none), 40), (swap_of("A", "A3", "B", "B3"), 40)]
}

test "a tie counts the flights that the late aircraft gives up" {
  // A is ten minutes late for its three flights, and B for its only one.
  plan = Plan.of(day_with((edit s) => {
    s.flights.truncate(4)
    s.aircraft[1].flights.truncate(1)
    s.crew_connections = []
  })).after([report("A", :aircraft_delayed, 110), report("B", :aircraft_delayed, 110)])

  expect summary(best_swaps(plan, 10))
    == [(swap_of("B", "B1", "SPARE", none), 10), (swap_of("A", "A1", "SPARE", none), 10)]
}

test "a saving counts the flights that wait for a crew" {
  plan = Plan.of(day()).after([report("A", :aircraft_delayed, 220)])
  expect summary(best_swaps(plan, 1)) == [(swap_of("A", "A1", "SPARE", none), 120 + 110 + 100 + 15)]
}

test "a swap is listed with the curfews that it clears" {
  night = Closure { from: 390, until: 900, is_daily: true }
  plan = Plan.of(day_with((edit s) => s.airports[1].closures.push(night))).after(late_start)
  curfews = best_swaps(plan, 1)[0].curfews
  expect curfews.broken.is_empty() and curfews.cleared.map(each => each.flight) == ["A3"]
}

test "a swap that saves minutes is listed with the curfew that it breaks" {
  works = Closure { from: 290, until: 310, is_daily: false }
  plan = Plan.of(day_with((edit s) => s.airports[0].closures.push(works))).after(late_start)
  broken = BrokenCurfew { flight: "A3", airport: "HUB", movement: :departure, minute: 300 }
  expect best_swaps(plan, 10).map(each => each.curfews)
    == [CurfewChanges { broken: [broken] }, CurfewChanges {}]
}

test "another fleet's aircraft isn't offered" {
  plan = Plan.of(day_with((edit s) => { s.aircraft[2].fleet = "wide" })).after(late_start)
  expect summary(best_swaps(plan, 10)) == [(swap_of("A", "A3", "B", "B3"), 25)]
}

test "one flight's swaps include those that save nothing or cost minutes" {
  expect summary(swaps_for(Plan.of(day()), 0, 10)) == [
    (swap_of("A", "A1", "SPARE", none), 0),
    (swap_of("A", "A1", "B", "B1"), 0),
    (swap_of("A", "A1", "B", "B3"), -(170 + 160 + 150 + 65)),
  ]
}

test "a swap that would make flights wait in a circle isn't offered" {
  crew = CrewConnection { inbound: "A1", outbound: "B2", minutes: 0 }
  plan = Plan.of(day_with((edit s) => s.crew_connections.push(crew)))
  expect swaps_for(plan, 0, 10).map(each => each.swap.other_flight) == [none, some("B1")]
}

test "a flight has no swaps once it, or one after it, has left" {
  plan = Plan.of(day()).after([report(each("A1", "A3"), :departed, 100)])
  expect swaps_for(plan, 0, 10).is_empty()
}
