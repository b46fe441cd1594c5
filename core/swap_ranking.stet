// Finds the swaps that could be made, and ranks them by the minutes that they'd save.

import ./comparison { compare, minutes_saved_by }
import ./curfew_changes { CurfewChanges, are_curfew_changes }
import ./network { AircraftIndex, FlightIndex }
import ./plan { Plan, times_on }
import ./problem { Problem }
import ./routing { Slot }
import ./step { flights_from }
import ./swap { Cut, Swap, count_moved, is_cut_of, moves_flights_from_cut, with_swap }
import ./timeline { minutes_late }
import ./trial { Trial }

pub data RankedSwap { swap: Swap, minutes_saved: Int, curfews: CurfewChanges }

data Candidate { cut: Cut, minutes_saved: Int }

// An airport and a fleet. Two aircraft can only swap where both of these are the same.
type Stand = (Str, Str)

// Returns the best of all the swaps that save any minutes.
pub fn best_swaps(plan: Plan, limit: Size) -> List<RankedSwap> {
  claim every each in result {
    swap_does_what_it_says(plan, each) and each.minutes_saved > 0
  }

  claim result.size <= limit and are_swaps_best_first(plan, result)

  var trial = Trial(plan), candidates = List<Candidate>()
  for _, slots in open_slots(plan) {
    for first in slots {
      flight = flights_from(plan, first).first() else continue
      if minutes_late(plan.routing.network.legs[flight], plan.times[flight]) == 0 { continue }

      for second in slots {
        // A swap saves nothing unless one of the two flights at its cut leaves earlier. They can't
        // both, so this also meets each pair just once.
        if second.aircraft == first.aircraft or not leaves_earlier(plan, flight, second) {
          continue
        }

        cut = Cut { first, second }
        minutes_saved = trial.saving_of_swap(cut)
        if minutes_saved > 0 { candidates.push(Candidate { cut, minutes_saved }) }
      }
    }
  }

  ranked(plan, candidates, limit)
}

// Returns the best swaps that give this flight to another aircraft, even if they cost minutes.
pub fn swaps_for(plan: Plan, flight: FlightIndex, limit: Size) -> List<RankedSwap> fails Problem {
  claim fails == plan.routing.is_cancelled(flight)
  claim if succeeds {
    result.size <= limit and are_swaps_best_first(plan, result) and every each in result {
      swap_does_what_it_says(plan, each)
        and each.swap.flight == plan.routing.network.legs[flight].id
    }
  }

  first =
    plan.routing.slots[flight] else fail Problem(:cancelled, plan.routing.network.legs[flight].id)
  if plan.has_left(flight) { return [] }

  var trial = Trial(plan), candidates = List<Candidate>()
  for second in open_slots(plan)[stand_of(plan, first)] {
    invariant every each in candidates { each.cut.first == first }

    if second.aircraft == first.aircraft { continue }
    cut = Cut { first, second }
    candidates.push(Candidate { cut, minutes_saved: trial.saving_of_swap(cut) })
  }

  ranked(plan, candidates, limit)
}

// The swap can be made, and then the day's total delay falls by just the minutes that it's listed
// with. It breaks, clears and moves just the curfews that it's listed with.
pub spec fn swap_does_what_it_says(plan: Plan, listed: RankedSwap) -> Bool {
  after = with_swap(plan, listed.swap) catch _ { return false }
  listed.minutes_saved == minutes_saved_by(plan, after)
    and are_curfew_changes(listed.curfews, plan, after)
}

// Of two swaps that save the same, the one that moves fewer flights comes first.
pub spec fn are_swaps_best_first(plan: Plan, ranking: [RankedSwap]) -> Bool {
  every i in 1..ranking.size {
    (earlier, later) = (ranking[i - 1], ranking[i])
    earlier.minutes_saved > later.minutes_saved
      or (earlier.minutes_saved == later.minutes_saved
        and count_moved(plan.routing, earlier.swap) <= count_moved(plan.routing, later.swap))
  }
}

// Returns each place where a rotation could be cut, including its end.
fn open_slots(plan: Plan) -> Map<Stand, List<Slot>> {
  var slots = Map<Stand, List<Slot>>()
  for aircraft, rotation in plan.routing.rotations {
    for position in plan.first_open[aircraft]..=rotation.size {
      slot = Slot { aircraft, position }
      slots.get_or_insert(stand_of(plan, slot), []).push(slot)
    }
  }

  slots
}

fn stand_of(plan: Plan, slot: Slot) -> Stand {
  network = plan.routing.network
  airframe = network.airframes[slot.aircraft]
  inbound = plan.routing.inbound(slot) else return (airframe.airport, airframe.fleet)
  (network.legs[inbound].destination, airframe.fleet)
}

fn leaves_earlier(plan: Plan, flight: FlightIndex, slot: Slot) -> Bool {
  inbound = plan.routing.inbound(slot)
  times = times_on(
    plan.routing, plan.progress, plan.first_open, plan.times, flight, slot.aircraft, inbound,
  )
  times.departure < plan.times[flight].departure
}

fn ranked(plan: Plan, take candidates: List<Candidate>, limit: Size) -> List<RankedSwap> {
  claim result.size <= limit and are_swaps_best_first(plan, result)
  claim every each in result {
    swap_does_what_it_says(plan, each)
      and any candidate in old candidates { is_listed_as(plan, candidate, each) }
  }

  candidates.sort_by(each => (-each.minutes_saved, flights_moved(plan, each.cut)))

  var best = List<RankedSwap>()
  for at, candidate in candidates {
    invariant are_swaps_best_first(plan, best)
    invariant every each in best {
      any i in 0..at { is_listed_as(plan, candidates[i], each) }
    }

    if best.size == limit { break }
    listed = tried(plan, swap_at(plan, candidate.cut)) else continue
    if listed.minutes_saved != candidate.minutes_saved {
      panic("a trial saves what the full swap does, or the ranking would be out of order")
    }

    proof moves_flights_from_cut(plan.routing, listed.swap, candidate.cut)
    best.push(listed)
  }

  best
}

spec fn is_listed_as(plan: Plan, candidate: Candidate, listed: RankedSwap) -> Bool {
  is_cut_of(plan.routing, listed.swap, candidate.cut)
    and listed.minutes_saved == candidate.minutes_saved
    and count_moved(plan.routing, listed.swap) == flights_moved(plan, candidate.cut)
}

fn flights_moved(plan: Plan, cut: Cut) -> Int {
  flights_from(plan, cut.first).size + flights_from(plan, cut.second).size
}

// Makes the swap just as a draft would, so that the two can't disagree.
fn tried(plan: Plan, swap: Swap) -> RankedSwap? {
  after = with_swap(plan, swap) catch problem {
    if problem.reason is :circular_wait { return none }
    panic("only a circular wait can rule out a swap between open slots at one stand")
  }

  comparison = compare(plan, after)
  RankedSwap { swap, minutes_saved: comparison.minutes_saved, curfews: comparison.curfews }
}

fn swap_at(plan: Plan, cut: Cut) -> Swap {
  claim is_cut_of(plan.routing, result, cut)

  network = plan.routing.network
  Swap {
    aircraft: network.airframes[cut.first.aircraft].tail,
    flight: network.legs[flights_from(plan, cut.first)[0]].id,
    other_aircraft: network.airframes[cut.second.aircraft].tail,
    other_flight: flights_from(plan, cut.second).first().map(flight => network.legs[flight].id),
  }
}
