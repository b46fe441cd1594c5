// An aircraft rotation board, which carries delays forward through turnarounds and crew
// connections, and compares trial swaps, cancellations and reinstatements with the live plan.

import ./core/cancellation { Cancellation }
import ./core/cancellation_ranking {
  RankedCancellation, are_cancellations_best_first, cancellation_helps_as_it_says,
}
import ./core/comparison { Comparison, is_comparison }
import ./core/curfew { BrokenCurfew, is_real, lists_curfews_of }
import ./core/draft { Draft }
import ./core/history { is_possible_history }
import ./core/network { is_network_of }
import ./core/plan { Plan, keeps_recorded_times }
import ./core/problem { Problem }
import ./core/progress { Report, is_progress_of, is_recorded }
import ./core/reinstatement { Reinstatement }
import ./core/routing { cancelled_in, is_routing_of }
import ./core/rules {
  accounts_for_each_flight, obeys_rules, shows_no_past_estimate, shows_possible_history,
  timeline_accounts_for_each_flight, timeline_obeys_rules, timeline_shows_history,
  timeline_shows_no_past,
}
import ./core/schedule { Schedule }
import ./core/step { keeps_history }
import ./core/swap { Swap }
import ./core/swap_ranking { RankedSwap, are_swaps_best_first, swap_does_what_it_says }
import ./core/timeline { TimelineRow, shows_plan, timeline_of }

// The live plan. Use a board from one thread at a time.
pub type Board {
  live: Plan,

  // What the console gave: its schedule, and every report that was accepted, in order. Only proofs
  // read these, and they take no memory.
  schedule: ProofOnly<Schedule>,
  reports: ProofOnly<List<Report>>,
}
  claim is_network_of(@live.routing.network, @schedule)
  claim is_progress_of(@live.progress, @live.routing.network, @reports)
  claim is_possible_history(@live.routing, @live.progress)
  claim every method { identical(@schedule, (old self).schedule) }
  claim every method except [report] { identical(@reports, (old self).reports) }
  // A recorded actual time never moves.
  claim every method { keeps_recorded_times((old self).live, @live) }
  // Only accepting a draft changes an assignment. The calls that try one only read the board.
  claim every method except [accept] { identical(@live.routing, (old self).live.routing) }

export fn Board.new(schedule: Schedule) -> Board fails Problem {
  claim if succeeds {
    identical(result.schedule, schedule) and result.reports.is_empty()
  }

  claim if succeeds { is_routing_of(result.live.routing, schedule) }

  Board { live: Plan.of(schedule), schedule: proof_only(schedule), reports: proof_only([]) }
}

// Returns a row for each aircraft, in the schedule's order.
export fn Board.timeline(self) -> List<TimelineRow> {
  claim shows_plan(result, @live)
  claim shows_possible_history(result) by { timeline_shows_history(result, @live) }
  claim obeys_rules(result, @schedule, @reports) by {
    timeline_obeys_rules(result, @live, @schedule, @reports)
  }

  claim accounts_for_each_flight(result, cancelled_in(@live.routing), @schedule, @reports)

  claim shows_no_past_estimate(result, @reports) by {
    timeline_shows_no_past(result, @live, @reports)
  }

  timeline_of(@live)
}

// Returns every departure and arrival at a closed airport, in the schedule's order.
export fn Board.broken_curfews(self) -> List<BrokenCurfew> {
  claim every flight in 0..@live.times.size { lists_curfews_of(result, @live, flight) }
  claim every broken in result { is_real(broken, @live) }

  curfew.broken_curfews(@live)
}

// Takes in reports from the feeds, in order, and returns what they changed. If one is refused, none
// of them is kept.
export fn Board.report(edit self, reports: [Report]) -> Comparison fails Problem {
  claim if fails { identical(self, old self) }
  claim if succeeds { is_comparison(result, (old self).live, @live) }
  claim if succeeds { @reports == (old self).reports + reports }
  claim if succeeds {
    every report in reports {
      is_recorded(@live.routing.network, @live.progress.flights, report)
    }
  }

  // Whatever the board holds, the time is refused only if it's out of range.
  claim if reports is [only] and only.event is :current_minute {
    succeeds == (-2_147_483_648 <= only.minute <= 2_147_483_647)
  }

  revised = @live.after(reports)
  changed = comparison.compare(@live, revised)
  @live = revised
  @reports = proof_only(@reports + reports)
  changed
}

// Adds a swap to the draft, and compares the whole draft with the live plan.
export fn Board.try_swap(self, edit draft: Draft, swap: Swap) -> Comparison fails Problem {
  claim if fails { identical(draft, old draft) }
  claim if succeeds { draft.swaps() == (old draft).swaps() + [swap] }
  claim if succeeds { draft.steps() == (old draft).steps() + [:swap(swap)] }

  // Until the board changes, `compare` takes the new draft, and gives the same answer.
  claim if succeeds { draft.replayed_on(@live) is not none }
  claim if succeeds and @compare(draft) returns compared { result == compared }

  comparison.compare(@live, draft.add(@live, :swap(swap)))
}

// Adds a cancellation to the draft, and compares the whole draft with the live plan.
export fn Board.try_cancellation(self, edit draft: Draft, cancellation: Cancellation) -> Comparison
    fails Problem {
  claim if fails { identical(draft, old draft) }
  claim if succeeds {
    draft.steps() == (old draft).steps() + [:cancellation(cancellation)]
  }

  // Until the board changes, `compare` takes the new draft, and gives the same answer.
  claim if succeeds { draft.replayed_on(@live) is not none }
  claim if succeeds and @compare(draft) returns compared { result == compared }

  comparison.compare(@live, draft.add(@live, :cancellation(cancellation)))
}

// Adds a reinstatement to the draft, and compares the whole draft with the live plan.
export fn Board.try_reinstatement(
  self,
  edit draft: Draft,
  reinstatement: Reinstatement,
) -> Comparison fails Problem {
  claim if fails { identical(draft, old draft) }
  claim if succeeds {
    draft.steps() == (old draft).steps() + [:reinstatement(reinstatement)]
  }

  // Until the board changes, `compare` takes the new draft, and gives the same answer.
  claim if succeeds { draft.replayed_on(@live) is not none }
  claim if succeeds and @compare(draft) returns compared { result == compared }

  comparison.compare(@live, draft.add(@live, :reinstatement(reinstatement)))
}

// Compares a draft with the live plan as it is now. This and the other calls that take a draft
// refuse one whose steps can no longer be made.
export fn Board.compare(self, draft: Draft) -> Comparison fails Problem {
  claim succeeds == (draft.replayed_on(@live) is not none)
  claim if succeeds { is_comparison(result, @live, draft.applied_to(@live)) }

  comparison.compare(@live, draft.applied_to(@live))
}

// Returns the timeline that accepting the draft now would give.
export fn Board.preview(self, draft: Draft) -> List<TimelineRow> fails Problem {
  claim succeeds == (draft.replayed_on(@live) is not none)
  claim if succeeds { shows_plan(result, draft.applied_to(@live)) }
  claim if succeeds { shows_possible_history(result) } by {
    timeline_shows_history(result, draft.applied_to(@live))
  }

  claim if succeeds { obeys_rules(result, @schedule, @reports) } by {
    timeline_obeys_rules(result, draft.applied_to(@live), @schedule, @reports)
  }

  claim if succeeds {
    accounts_for_each_flight(
      result,
      cancelled_in(draft.applied_to(@live).routing),
      @schedule,
      @reports,
    )
  } by {
    timeline_accounts_for_each_flight(result, draft.applied_to(@live), @schedule, @reports)
  }

  claim if succeeds { shows_no_past_estimate(result, @reports) } by {
    timeline_shows_no_past(result, draft.applied_to(@live), @reports)
  }

  timeline_of(draft.applied_to(@live))
}

// Returns the ids of the flights that would be cancelled with this draft, in the schedule's order.
// Pass an empty draft for those of the live plan.
export fn Board.cancelled_flights(self, draft: Draft) -> List<Text> fails Problem {
  claim succeeds == (draft.replayed_on(@live) is not none)
  claim if succeeds { result == cancelled_in(draft.applied_to(@live).routing) }

  draft.applied_to(@live).routing.cancelled_flights()
}

// Returns up to `limit` swaps that would save minutes if they were added to the draft, best first.
// Each is measured by itself, against the draft. Pass an empty draft to start from the live plan.
export fn Board.best_swaps(self, draft: Draft, limit: u32) -> List<RankedSwap> fails Problem {
  claim succeeds == (draft.replayed_on(@live) is not none)
  claim if succeeds {
    drafted = draft.applied_to(@live)
    result.size <= limit and are_swaps_best_first(drafted, result) and every each in result {
      swap_does_what_it_says(drafted, each) and each.minutes_saved > 0
    }
  }

  swap_ranking.best_swaps(draft.applied_to(@live), limit)
}

// Like `best_swaps`, for the swaps that begin at one flight. It includes those that save nothing or
// cost minutes, since one of them may clear a curfew.
export fn Board.swaps_for(self, draft: Draft, flight: Str, limit: u32) -> List<RankedSwap>
    fails Problem {
  claim succeeds
    == (draft.replayed_on(@live) is some(plan)
      and @schedule.flights.any(each => each.id == flight)
      and not cancelled_in(plan.routing).has(flight))
  claim if succeeds {
    drafted = draft.applied_to(@live)
    result.size <= limit and are_swaps_best_first(drafted, result) and every each in result {
      swap_does_what_it_says(drafted, each) and each.swap.flight == flight
    }
  }

  swap_ranking.swaps_for(draft.applied_to(@live), @live.routing.network.find_flight(flight), limit)
}

// Returns up to `limit` cancellations that would save minutes or clear a curfew if they were added
// to the draft, with the most minutes saved first. Each is measured by itself, against the draft.
export fn Board.best_cancellations(self, draft: Draft, limit: u32) -> List<RankedCancellation>
    fails Problem {
  claim succeeds == (draft.replayed_on(@live) is not none)
  claim if succeeds {
    drafted = draft.applied_to(@live)
    result.size <= limit
      and are_cancellations_best_first(drafted, result)
      and every each in result { cancellation_helps_as_it_says(drafted, each) }
  }

  cancellation_ranking.best_cancellations(draft.applied_to(@live), limit)
}

// Makes all of a draft's steps live, or none of them, and returns what they changed.
export fn Board.accept(edit self, draft: Draft) -> Comparison fails Problem {
  claim if fails { identical(self, old self) }
  claim succeeds == (draft.replayed_on((old self).live) is not none)
  claim if succeeds { identical(@live, draft.applied_to((old self).live)) }
  claim if succeeds { draft.leads_to((old self).live.routing, @live.routing) }
  claim if not draft.is_up_to_date((old self).live.routing) { fails }
  claim if succeeds { is_comparison(result, (old self).live, @live) }
  claim keeps_history((old self).live, @live)

  accepted = draft.applied_to(@live)
  changed = comparison.compare(@live, accepted)
  @live = accepted
  changed
}

// A name that isn't UTF-8 stops the call that it's passed to, so test outside names with this.
export fn is_valid_name(name: [u8]) -> Bool { name.utf8() is not none }
