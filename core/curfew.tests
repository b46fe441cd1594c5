import ./problem { Problem }
import ./progress { Report }
import ./sample { day_with, report }
import ./schedule { Closure }

const nightly = ClosedHours { from: 23 * 60, until: 30 * 60, is_daily: true }
const runway_works = ClosedHours { from: 600, until: 660, is_daily: false }

test covers {
  nightly, 1379             => false
  nightly, 1380             => true
  nightly, 1799             => true
  nightly, 1800             => false
  nightly, 359              => true
  nightly, 360              => false
  nightly, -1               => true
  nightly, 9000 * 1440 + 10 => true
  runway_works, 599         => false
  runway_works, 600         => true
  runway_works, 660         => false
  runway_works, 600 + 1440  => false
}

fn plan_with_east_closed(from: Int, until: Int, reports: [Report]) -> Plan {
  schedule = day_with((edit s) => {
    s.airports[1].closures = [
      Closure { from: 0, until: 10, is_daily: true },
      Closure { from, until, is_daily: false },
    ]
  })

  Plan.of(schedule).after(reports)
}

test "a morning delay breaks an evening curfew, and the flight keeps its time" {
  expect broken_curfews(plan_with_east_closed(380, 900, [])).is_empty()

  plan = plan_with_east_closed(380, 900, [report("A1", :flight_delayed, 140)])
  expect broken_curfews(plan)
    == [BrokenCurfew { flight: "A3", airport: "EAST", movement: :arrival, minute: 380 }]
}

test "departures and actual times break curfews too" {
  plan = plan_with_east_closed(150, 201, [report("A1", :departed, 100), report("A1", :landed, 155)])
  expect broken_curfews(plan) == [
    BrokenCurfew { flight: "A1", airport: "EAST", movement: :arrival, minute: 155 },
    BrokenCurfew { flight: "A2", airport: "EAST", movement: :departure, minute: 200 },
  ]
}

test "a closure has to end after it begins" {
  expect plan_with_east_closed(1380, each(360, 1380), []) fails Problem {
    reason: :empty_closure,
    subject: "EAST",
  }

  expect plan_with_east_closed(0, 1 << 31, []) fails Problem { reason: :time_out_of_range, .. }
}
