// The steps from a Plan's claims, which use indexes, to the rules, which use names.

part of rules

proof fn shows_no_flight_twice(rows: [TimelineRow], plan: Plan, schedule: Schedule) {
  require is_network_of(plan.routing.network, schedule), shows_plan(rows, plan)
  claim has_no_flight_twice(rows, schedule)
}

proof fn shows_right_departure(
  rows: [TimelineRow],
  plan: Plan,
  schedule: Schedule,
  reports: [Report],
  aircraft: Int,
  position: Int,
) {
  require is_network_of(plan.routing.network, schedule), shows_plan(rows, plan)
  require is_progress_of(plan.progress, plan.routing.network, reports)
  require 0 <= aircraft < rows.size, 0 <= position < rows[aircraft].flights.size

  spec flight = plan.routing.rotations[aircraft][position]
  claim departs_right(rows, schedule, reports, rows[aircraft], position, schedule.flights[flight])

  // The departure is allowed, and the minute before it isn't.
  departure = plan.times[flight].departure
  allows_the_same(rows, plan, schedule, reports, aircraft, position, departure)
  allows_the_same(rows, plan, schedule, reports, aircraft, position, departure - 1)
}

proof fn allows_the_same(
  rows: [TimelineRow],
  plan: Plan,
  schedule: Schedule,
  reports: [Report],
  aircraft: Int,
  position: Int,
  minute: Int,
) {
  require is_network_of(plan.routing.network, schedule), shows_plan(rows, plan)
  require is_progress_of(plan.progress, plan.routing.network, reports)
  require 0 <= aircraft < rows.size, 0 <= position < rows[aircraft].flights.size

  spec flight = plan.routing.rotations[aircraft][position]
  claim is_allowed(
    rows,
    schedule,
    reports,
    rows[aircraft],
    position,
    schedule.flights[flight],
    minute,
  ) == may_depart(plan.routing, plan.progress, plan.times, flight, minute)

  if minute >= i32.min_value() {
    waits_for_the_same_crews(rows, plan, schedule, flight, minute)
  }
}

proof fn waits_for_the_same_crews(
  rows: [TimelineRow],
  plan: Plan,
  schedule: Schedule,
  flight: Int,
  minute: Int,
) {
  require is_network_of(plan.routing.network, schedule), shows_plan(rows, plan)
  require 0 <= flight < plan.times.size, minute >= i32.min_value()

  spec leg = plan.routing.network.legs[flight]
  claim (every crew in leg.crews { minute >= plan.times[crew.flight].arrival + crew.minutes })
    == every crew in schedule.crew_connections {
      if crew.outbound == leg.id {
        is_crew_free(rows, schedule, crew.inbound, minute - crew.minutes, schedule.flights.size)
      }
    }

  prove every crew in leg.crews {
    is_crew_free(
      rows,
      schedule,
      plan.routing.network.legs[crew.flight].id,
      minute - crew.minutes,
      schedule.flights.size,
    ) == (plan.times[crew.flight].arrival <= minute - crew.minutes)
  } by {
    frees_crew_on_arrival(
      rows,
      plan,
      schedule,
      crew.flight,
      minute - crew.minutes,
      schedule.flights.size,
    )
  }
}

// A cancelled flight's entry in `times` stands for all the flights that its crews may still be on.
proof fn frees_crew_on_arrival(
  rows: [TimelineRow],
  plan: Plan,
  schedule: Schedule,
  flight: Int,
  minute: Int,
  depth: Int,
) {
  require is_network_of(plan.routing.network, schedule), shows_plan(rows, plan)
  require 0 <= flight < plan.times.size, minute >= long_ago, plan.ranks[flight] < depth
  decreases depth

  spec legs = plan.routing.network.legs
  claim is_crew_free(rows, schedule, legs[flight].id, minute, depth)
    == (plan.times[flight].arrival <= minute)

  if plan.routing.slots[flight] is none {
    prove every crew in legs[flight].crews {
      is_crew_free(rows, schedule, legs[crew.flight].id, minute, depth - 1)
        == (plan.times[crew.flight].arrival <= minute)
    } by {
      frees_crew_on_arrival(rows, plan, schedule, crew.flight, minute, depth - 1)
    }
  }
}
