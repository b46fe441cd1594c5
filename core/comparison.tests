import ./progress { Report }
import ./sample { day_with, report }
import ./schedule { Closure }

fn plan_after(reports: [Report]) -> Plan {
  night = Closure { from: 380, until: 900, is_daily: true }
  Plan.of(day_with((edit s) => s.airports[1].closures.push(night))).after(reports)
}

fn delayed_until(minute: Int) -> Plan { plan_after([report("A1", :flight_delayed, minute)]) }

test "only the flights that moved are listed" {
  comparison = compare(plan_after([]), delayed_until(125))
  expect comparison.minutes_saved == -(25 + 15 + 5)
  expect comparison.changes.map(
    each => (each.after.flight, each.before.departure, each.after.departure)
  ) == [("A1", 100, 125), ("A2", 200, 215), ("A3", 300, 305)]
}

test "an early arrival saves no minutes" {
  early = plan_after([report("A1", :departed, 100), report("A1", :landed, 140)])
  comparison = compare(plan_after([]), early)
  expect comparison.minutes_saved == 0 and comparison.changes.size == 1
}

test "a curfew is listed when it's first broken, and when it's cleared" {
  broken = BrokenCurfew { flight: "A3", airport: "EAST", movement: :arrival, minute: 390 }
  expect compare(plan_after([]), delayed_until(150)).curfews == CurfewChanges { broken: [broken] }
  expect compare(delayed_until(150), delayed_until(160)).curfews == CurfewChanges {}
  expect compare(delayed_until(150), plan_after([])).curfews == CurfewChanges { cleared: [broken] }
}

test "a departure breaks and clears a curfew as an arrival does" {
  held = plan_after([report("A2", :flight_delayed, 380)])
  broken: List<BrokenCurfew> = [
    BrokenCurfew { flight: "A2", airport: "EAST", movement: :departure, minute: 380 },
    BrokenCurfew { flight: "A3", airport: "EAST", movement: :arrival, minute: 530 },
  ]

  expect compare(plan_after([]), held).curfews == CurfewChanges { broken }
  expect compare(held, plan_after([])).curfews == CurfewChanges { cleared: broken }
}

test "a flight that leaves late and makes up the time is listed, with its curfew" {
  before = plan_after([report("A2", :flight_delayed, 370)])
  after = plan_after([report("A2", :departed, 385), report("A2", :arrival_expected, 430)])
  comparison = compare(before, after)
  expect comparison.changes.map(each => (each.before.departure, each.after.departure))
    == [(370, 385)]
  expect comparison.curfews.broken.map(each => (each.flight, each.minute)) == [("A2", 385)]
}
