// Draws random days, and the reports and steps that happen on them.

import random { Rng }
import /core/draft { DraftStep }
import /core/problem { Problem }
import /core/progress { Event, Report }
import /core/schedule {
  Aircraft, Airport, Closure, CrewConnection, FleetGroundTime, Flight, Schedule,
}
import /core/timeline { TimelineRow }
import /rotation { Board }
import ./model { Model }

const codes: List<Text> = ["HUB", "HUB", "EAST", "WEST"]

fn pick<T: Copy + Owned>(edit rng: Rng, items: [T]) -> T { items[rng.below(items.size)] }

// Times are in tens, so that there are many ties, and a length of time may be 0.
pub fn tens(edit rng: Rng, count: Size) -> Int { 10 * rng.below(count) }

fn random_airport(edit rng: Rng, code: Str) -> Airport {
  from = tens(edit rng, 200) - 1440
  Airport {
    code,
    ground_time: tens(edit rng, 5),
    fleet_ground_times: [FleetGroundTime { fleet: "wide", minutes: tens(edit rng, 7) }],
    closures: [
      Closure { from, until: from + 10 + tens(edit rng, 50), is_daily: true },
      Closure { from: 200, until: 210 + tens(edit rng, 10), is_daily: false },
    ],
  }
}

pub fn random_day(edit rng: Rng) -> Model {
  var schedule = Schedule {
    airports: codes[1..].map(code => random_airport(edit rng, code)),
    flights: [],
    aircraft: [],
  }

  for number in 0..4 {
    fleet = if rng.below(6) == 0 { "wide" } else { "" }
    var aircraft = Aircraft {
      tail: "T{number}",
      airport: pick(edit rng, codes),
      flights: [],
      fleet,
    }

    var origin = copy aircraft.airport, departure = tens(edit rng, 10)
    for _ in 0..rng.below(5) + Int(number == 0) {
      id = "F{schedule.flights.size}"
      destination = pick(edit rng, codes)
      arrival = departure + tens(edit rng, 8)
      cancellation_cost = if rng.below(4) == 0 { none } else { some(tens(edit rng, 8)) }
      schedule.flights.push(Flight {
        id,
        origin,
        destination,
        departure,
        arrival,
        fleet,
        cancellation_cost,
      })

      aircraft.flights.push(id)
      (origin, departure) = (destination, arrival + tens(edit rng, 10))
    }

    schedule.aircraft.push(aircraft)
  }

  rng.shuffle(edit schedule.flights)
  var model = Model { schedule }
  for _ in 0..rng.below(8) {
    inbound = pick(edit rng, model.schedule.flights).id
    outbound = pick(edit rng, model.schedule.flights).id
    model.schedule.crew_connections.push(CrewConnection {
      inbound,
      outbound,
      minutes: tens(edit rng, 5),
    })

    if model.times() is none {
      expect Board(model.schedule) fails Problem { reason: :circular_wait, .. }
      _ = model.schedule.crew_connections.pop()
    }
  }

  model
}

pub fn random_report(edit rng: Rng, model: Model) -> Report {
  event = pick(edit rng, Event.all)
  flight = pick(edit rng, model.schedule.flights)
  tail = pick(edit rng, model.schedule.aircraft).tail
  subject = if event is :aircraft_delayed { tail } else { flight.id }
  Report { subject, event, minute: flight.departure - 20 + tens(edit rng, 20) }
}

// Reports of the timeline's takeoffs and landings up to a minute, apart from those that are lost.
pub fn lossy_feed(
  edit rng: Rng,
  timeline: [TimelineRow],
  until: Int,
  loses_one_in: Size,
) -> List<Report> {
  var reports = List<Report>()
  for shown in timeline.flat_map(row => row.flights) {
    for (event, minute) in [(Event.departed, shown.departure), (Event.landed, shown.arrival)] {
      if minute <= until and rng.below(loses_one_in) != 0 {
        reports.push(Report { subject: shown.flight, event, minute })
      }
    }
  }

  reports
}

// Half of those up to some minute, in any order.
pub fn shuffled_feed(edit rng: Rng, timeline: [TimelineRow]) -> List<Report> {
  until = tens(edit rng, 40)
  var reports = lossy_feed(edit rng, timeline, until, 2)
  rng.shuffle(edit reports)
  reports
}

// Draws from all the swaps, or one time in four from the cancellations. Once a flight is cancelled,
// one step in three is a reinstatement. Most that aren't possible are left out, or all of them.
pub fn random_step(edit rng: Rng, model: Model, may_be_refused: Bool = false) -> DraftStep? {
  steps = if not model.cancelled.is_empty() and rng.below(3) == 0 {
    model.all_reinstatements(flights_to_put_back(edit rng, model))
      .map(each => DraftStep.reinstatement(each))
  } else if rng.below(4) == 0 {
    model.all_cancellations().map(each => DraftStep.cancellation(each))
  } else {
    model.all_swaps().map(each => DraftStep.swap(each))
  }

  kept =
    steps.filter(step => (may_be_refused and rng.below(8) == 0) or model.after(step) is not none)
  rng.choice(kept)
}

// Usually a stretch of the cancelled flights in the order that they were cancelled, which one
// aircraft may well be able to fly. Now and then it's shuffled, has any other flight, or is empty.
fn flights_to_put_back(edit rng: Rng, model: Model) -> List<Text> {
  first = rng.below(model.cancelled.size)
  var ids = copy model.cancelled[first..].first_items(1 + rng.below(3))
  match rng.below(10) {
    0 | 1 => rng.shuffle(edit ids)
    2 => ids.push(pick(edit rng, model.schedule.flights).id)
    3 => _ = ids.pop()
    else => {}
  }

  ids
}
