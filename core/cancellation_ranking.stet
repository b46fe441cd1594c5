// Finds the cancellations that would help, and ranks them by the minutes that they'd save.

import ./cancellation {
  Cancellation, Run, count_cancelled, flights_in, has_size_of_run, is_run_of, with_cancellation,
}
import ./comparison { compare, minutes_saved_by }
import ./curfew_changes { CurfewChanges, are_curfew_changes }
import ./plan { Plan }
import ./trial { Trial }

pub data RankedCancellation {
  cancellation: Cancellation,
  minutes_saved: Int,
  curfews: CurfewChanges,
}

data Candidate { run: Run, minutes_saved: Int }

// Returns the best of all the cancellations that save any minutes or clear a curfew.
pub fn best_cancellations(plan: Plan, limit: Size) -> List<RankedCancellation> {
  claim every each in result { cancellation_helps_as_it_says(plan, each) }
  claim result.size <= limit and are_cancellations_best_first(plan, result)

  var trial = Trial(plan), candidates = List<Candidate>()
  for aircraft, rotation in plan.routing.rotations {
    for first in plan.first_open[aircraft]..rotation.size {
      for last in first..rotation.size {
        run = Run { aircraft, first, last }
        if strands_aircraft(plan, run) { continue }

        minutes_saved = trial.saving_of_helpful_cancellation(run) else continue
        candidates.push(Candidate { run, minutes_saved })
      }
    }
  }

  ranked(plan, candidates, limit)
}

// The cancellation can be made, and has just the saving and the curfews that it's listed with. It
// saves minutes, or else it clears a curfew.
pub spec fn cancellation_helps_as_it_says(plan: Plan, listed: RankedCancellation) -> Bool {
  after = with_cancellation(plan, listed.cancellation) catch _ { return false }
  listed.minutes_saved == minutes_saved_by(plan, after)
    and are_curfew_changes(listed.curfews, plan, after)
    and (listed.minutes_saved > 0 or not listed.curfews.cleared.is_empty())
}

// Of two that save the same, the one that cancels fewer flights comes first, and then the one whose
// first flight the schedule lists first.
pub spec fn are_cancellations_best_first(plan: Plan, ranking: [RankedCancellation]) -> Bool {
  every i in 1..ranking.size {
    (earlier, later) = (ranking[i - 1], ranking[i])
    more_flights = count_cancelled(plan.routing, later.cancellation)
      - count_cancelled(plan.routing, earlier.cancellation)
    earlier.minutes_saved > later.minutes_saved
      or (earlier.minutes_saved == later.minutes_saved
        and (more_flights > 0
          or (more_flights == 0
            and place_in_schedule(plan, earlier) <= place_in_schedule(plan, later))))
  }
}

spec fn place_in_schedule(plan: Plan, listed: RankedCancellation) -> Int {
  legs = plan.routing.network.legs
  legs.find_where(leg => leg.id == listed.cancellation.first_flight) else legs.size
}

// Without the run, the aircraft would stay at its first airport, and miss a flight from another.
fn strands_aircraft(plan: Plan, run: Run) -> Bool {
  legs = plan.routing.network.legs
  rotation = plan.routing.rotations[run.aircraft]
  rotation.get(run.last + 1) is some(next) and legs[next].origin != legs[rotation[run.first]].origin
}

fn ranked(plan: Plan, take candidates: List<Candidate>, limit: Size) -> List<RankedCancellation> {
  claim every each in result { cancellation_helps_as_it_says(plan, each) }
  claim result.size <= limit and are_cancellations_best_first(plan, result)

  candidates.sort_by(each => {
    flights = flights_in(plan, each.run)
    (-each.minutes_saved, flights.size, flights[0])
  })

  var best = List<RankedCancellation>()
  for at, candidate in candidates.first_items(limit) {
    invariant best.size == at and are_cancellations_best_first(plan, best)
    invariant every i, each in best { is_listed_as(plan, candidates[i], each) }

    listed = tried(plan, named(plan, candidate.run))
    helps = listed.minutes_saved > 0 or not listed.curfews.cleared.is_empty()
    if not helps or listed.minutes_saved != candidate.minutes_saved {
      panic("a trial does what the full cancellation does, or the ranking would be wrong")
    }

    proof has_size_of_run(plan.routing, listed.cancellation, candidate.run)
    best.push(listed)
  }

  best
}

spec fn is_listed_as(plan: Plan, candidate: Candidate, listed: RankedCancellation) -> Bool {
  flights = flights_in(plan, candidate.run)
  listed.minutes_saved == candidate.minutes_saved
    and count_cancelled(plan.routing, listed.cancellation) == flights.size
    and place_in_schedule(plan, listed) == flights.first()
}

// Makes the cancellation just as a draft would, so that the two can't disagree.
fn tried(plan: Plan, cancellation: Cancellation) -> RankedCancellation {
  after = with_cancellation(plan, cancellation) catch _ {
    panic("a run of open flights can be cancelled unless that strands its aircraft")
  }

  comparison = compare(plan, after)
  RankedCancellation {
    cancellation,
    minutes_saved: comparison.minutes_saved,
    curfews: comparison.curfews,
  }
}

fn named(plan: Plan, run: Run) -> Cancellation {
  claim is_run_of(plan.routing, result, run)

  network = plan.routing.network
  rotation = plan.routing.rotations[run.aircraft]
  Cancellation {
    aircraft: network.airframes[run.aircraft].tail,
    first_flight: network.legs[rotation[run.first]].id,
    last_flight: network.legs[rotation[run.last]].id,
  }
}
