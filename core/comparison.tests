import ./progress { Report }
import ./sample { day_with, report }
import ./schedule { Closure }

fn plan_after(reports: [Report]) -> Plan {
  night = Closure { from: 380, until: 900, is_daily: true }
  Plan.of(day_with((edit s) => s.airports[1].closures.push(night))).after(reports)
}

fn delayed_until(minute: Int) -> Plan { plan_after([report("A1", :flight_delayed, minute)]) }

test "only the flights that moved are listed" {
  comparison = compare(plan_after([]), delayed_until(125))
  expect comparison.minutes_saved == -(25 + 15 + 5)
  expect comparison.changes.map(
    each => (each.after.flight, each.before.departure, each.after.departure)
  ) == [("A1", 100, 125), ("A2", 200, 215), ("A3", 300, 305)]
}

test "an early arrival saves no minutes" {
  early = plan_after([report("A1", :departed, 100), report("A1", :landed, 140)])
  comparison = compare(plan_after([]), early)
  expect comparison.minutes_saved == 0 and comparison.changes.size == 1
}

test "a curfew is listed when it's first broken, and when it's cleared" {
  broken = BrokenCurfew { flight: "A3", airport: "EAST", movement: :arrival, minute: 390 }
  expect compare(plan_after([]), delayed_until(150)).curfews == CurfewChanges { broken: [broken] }
  expect compare(delayed_until(150), delayed_until(160)).curfews == CurfewChanges {}
  expect compare(delayed_until(150), plan_after([])).curfews == CurfewChanges { cleared: [broken] }
}
