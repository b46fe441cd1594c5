// The steps from a Plan's claims, which use indexes, to the rules, which use names.

part of rules

proof fn shows_each_flight_once(rows: [TimelineRow], plan: Plan, schedule: Schedule) {
  require is_network_of(plan.routing.network, schedule), shows_plan(rows, plan)
  claim has_each_flight_once(rows, schedule)
}

proof fn shows_right_departure(
  rows: [TimelineRow],
  plan: Plan,
  schedule: Schedule,
  reports: [Report],
  aircraft: Int,
  position: Int,
) {
  require is_network_of(plan.routing.network, schedule), shows_plan(rows, plan)
  require is_progress_of(plan.progress, plan.routing.network, reports)
  require 0 <= aircraft < rows.size, 0 <= position < rows[aircraft].flights.size

  spec flight = plan.routing.rotations[aircraft][position]
  claim departs_right(rows, schedule, reports, rows[aircraft], position, schedule.flights[flight])

  // The departure is allowed, and the minute before it isn't.
  departure = plan.times[flight].departure
  allows_the_same(rows, plan, schedule, reports, aircraft, position, departure)
  allows_the_same(rows, plan, schedule, reports, aircraft, position, departure - 1)
}

proof fn allows_the_same(
  rows: [TimelineRow],
  plan: Plan,
  schedule: Schedule,
  reports: [Report],
  aircraft: Int,
  position: Int,
  minute: Int,
) {
  require is_network_of(plan.routing.network, schedule), shows_plan(rows, plan)
  require is_progress_of(plan.progress, plan.routing.network, reports)
  require 0 <= aircraft < rows.size, 0 <= position < rows[aircraft].flights.size

  spec flight = plan.routing.rotations[aircraft][position]
  claim is_allowed(
    rows,
    schedule,
    reports,
    rows[aircraft],
    position,
    schedule.flights[flight],
    minute,
  ) == may_depart(plan.routing, plan.progress, plan.times, flight, minute)

  waits_for_the_same_crews(rows, plan, schedule, flight, minute)
}

proof fn waits_for_the_same_crews(
  rows: [TimelineRow],
  plan: Plan,
  schedule: Schedule,
  flight: Int,
  minute: Int,
) {
  require is_network_of(plan.routing.network, schedule), shows_plan(rows, plan)
  require 0 <= flight < plan.times.size

  spec leg = plan.routing.network.legs[flight]
  claim (every crew in leg.crews { minute >= plan.times[crew.flight].arrival + crew.minutes })
    == every crew in schedule.crew_connections {
      if crew.outbound == leg.id { has_arrived(rows, crew.inbound, minute - crew.minutes) }
    }

  prove every crew in leg.crews {
    has_arrived(rows, plan.routing.network.legs[crew.flight].id, minute - crew.minutes)
      == (plan.times[crew.flight].arrival <= minute - crew.minutes)
  } by {
    shows_arrival(rows, plan, crew.flight, minute - crew.minutes)
  }
}

proof fn shows_arrival(rows: [TimelineRow], plan: Plan, flight: Int, minute: Int) {
  require shows_plan(rows, plan), 0 <= flight < plan.times.size

  spec id = plan.routing.network.legs[flight].id
  claim has_arrived(rows, id, minute) == (plan.times[flight].arrival <= minute)

  if plan.routing.slots[flight] is some(slot) {
    prove rows[slot.aircraft].flights[slot.position].flight == id
  }
}
