import ./cancellation { with_cancellation }
import ./curfew { BrokenCurfew, broken_curfews }
import ./reinstatement { with_reinstatement }
import ./sample {
  cancellation_of, curfew_plan, day_with, late_curfew_plan, reinstatement_of, report,
}
import ./schedule { CrewConnection }

test "only the flights that moved are listed" {
  comparison = compare(curfew_plan(), late_curfew_plan(125))
  expect comparison.minutes_saved == -(25 + 15 + 5)
  expect comparison.changes.map(
    each => (each.after.flight, each.before.departure, each.after.departure)
  ) == [("A1", 100, 125), ("A2", 200, 215), ("A3", 300, 305)]
}

test "an early arrival saves no minutes" {
  early = curfew_plan([report("A1", :departed, 100), report("A1", :landed, 140)])
  comparison = compare(curfew_plan(), early)
  expect comparison.minutes_saved == 0 and comparison.changes.size == 1
}

test "a flight that leaves late and makes up the time is listed, with its curfew" {
  before = curfew_plan([report("A2", :flight_delayed, 370)])
  after = curfew_plan([report("A2", :departed, 385), report("A2", :arrival_expected, 430)])
  comparison = compare(before, after)
  expect comparison.changes.map(each => (each.before.departure, each.after.departure))
    == [(370, 385)]
  expect comparison.curfews.broken.map(each => (each.flight, each.minute)) == [("A2", 385)]
}

test "a cancelled flight counts its cost in place of its delay, and its curfew is cleared" {
  before = late_curfew_plan(150)
  after = with_cancellation(before, cancellation_of("A", "A3", "A3"))
  cleared = BrokenCurfew { flight: "A3", airport: "EAST", movement: :arrival, minute: 390 }
  expect broken_curfews(after).is_empty()
    and compare(before, after) == Comparison {
      minutes_saved: 30 - 180,
      changes: [],
      curfews: CurfewChanges { cleared: [cleared] },
      cancelled: ["A3"],
    }
}

test "a flight that's already cancelled isn't listed or counted, whatever its crew does" {
  before = with_cancellation(curfew_plan(), cancellation_of("B", "B3", "B3"))
  after = before.after([report("A2", :flight_delayed, 500)])
  comparison = compare(before, after)
  expect comparison.minutes_saved == -(300 + 290) and comparison.cancelled.is_empty()
  expect comparison.changes.map(each => each.after.flight) == ["A2", "A3"]
}

test "cancelled flights and those that may lack a crew are listed once, in the schedule's order" {
  before = Plan.of(day_with((edit s) => {
    s.flights.reverse()
    for (inbound, outbound) in [("A1", "A2"), ("A1", "A3"), ("A1", "B3")] {
      s.crew_connections.push(CrewConnection { inbound, outbound, minutes: 0 })
    }
  }))

  after = with_cancellation(before, cancellation_of("A", "A1", "A2"))
  expect compare(before, after).cancelled == ["A2", "A1"]
  expect compare(before, after).may_lack_crew == ["B3", "A3"]

  later = with_cancellation(after, cancellation_of("A", "A3", "A3"))
  expect compare(after, later).may_lack_crew.is_empty()
}

test "a flight that's put back counts its delay in place of its cost, and breaks its curfew" {
  before = with_cancellation(late_curfew_plan(150), cancellation_of("A", "A3", "A3"))
  after = with_reinstatement(before, reinstatement_of("A", ["A3"]))
  comparison = compare(before, after)
  expect comparison.minutes_saved == 180 - 30 and comparison.changes.is_empty()
  expect comparison.reinstated is [FlightTimes { flight: "A3", aircraft: "A", departure: 330, .. }]
  expect comparison.curfews.broken.map(each => (each.flight, each.minute)) == [("A3", 390)]
}

test "flights that are put back are listed in the schedule's order, and for a crew left behind" {
  start = Plan.of(day_with((edit s) => {
    s.flights.reverse()
    s.crew_connections = [("B3", "A1"), ("A1", "A2"), ("B3", "A3")].map(
      ((inbound, outbound)) => CrewConnection { inbound, outbound, minutes: 0 }
    )
  }))

  without_b3 = with_cancellation(start, cancellation_of("B", "B3", "B3"))
  before = with_cancellation(without_b3, cancellation_of("A", "A1", "A2"))
  comparison = compare(before, with_reinstatement(before, reinstatement_of("SPARE", ["A1", "A2"])))
  expect comparison.reinstated.map(each => each.flight) == ["A2", "A1"]

  // A3's crew was to arrive on B3 too, but nothing has changed for it.
  expect comparison.may_lack_crew == ["A1"]
}
