// Checks that take several of a board's calls.

import /core/cancellation_ranking { RankedCancellation }
import /core/draft { Draft }
import /core/problem { Problem, Reason }
import /core/sample { cancellation_of, reinstatement_of, swap_of }
import /core/swap { Swap }
import /core/swap_ranking { RankedSwap }
import /rotation { Board }
import ./model { Model }

// Every call that takes the draft refuses it for this reason.
pub fn expect_refused(edit board: Board, edit draft: Draft, reason: Reason) {
  swap = swap_of("T0", "F0", "T1", none)
  cancellation = cancellation_of("T0", "F0", "F0")
  expect board.try_swap(edit draft, swap) fails problem and problem.reason == reason
  expect board.try_cancellation(edit draft, cancellation) fails problem and problem.reason == reason
  expect board.try_reinstatement(edit draft, reinstatement_of("T0", ["F0"])) fails problem
    and problem.reason == reason
  expect board.cancelled_flights(draft) fails problem and problem.reason == reason
  expect board.compare(draft) fails problem and problem.reason == reason
  expect board.preview(draft) fails problem and problem.reason == reason
  expect board.best_swaps(draft, 1) fails problem and problem.reason == reason
  expect board.swaps_for(draft, swap.flight, 1) fails problem and problem.reason == reason
  expect board.best_cancellations(draft, 1) fails problem and problem.reason == reason
  expect board.accept(draft) fails problem and problem.reason == reason
}

// All three rankings have just what trying every step would find. `model` has the draft's steps.
pub fn expect_rankings(board: Board, draft: Draft, model: Model) {
  helpful = helpful_cancellations(model)
  expect board.best_cancellations(draft, 1000) == helpful
  expect board.best_cancellations(draft, 2) == helpful.first_items(2)

  possible = swap_savings(model)
  best = board.best_swaps(draft, 1000)
  expect_ranked_swaps(best, model, possible.filter(((_, saved)) => saved > 0))
  expect board.best_swaps(draft, 2) == best.first_items(2)
  for flight in model.schedule.flights {
    if model.cancelled.has(flight.id) {
      expect board.swaps_for(draft, flight.id, 1) fails Problem { reason: :cancelled, .. }
      continue
    }

    own = board.swaps_for(draft, flight.id, 1000)
    expect_ranked_swaps(own, model, possible.filter(((swap, _)) => swap.flight == flight.id))
    expect board.swaps_for(draft, flight.id, 2) == own.first_items(2)
  }
}

// Every possible cancellation that helps, in the order that they should be ranked.
fn helpful_cancellations(model: Model) -> List<RankedCancellation> {
  model.all_cancellations()
    .filter_map(each => (each, model.compared_with(try model.without(each))))
    .filter(((_, made)) => made.minutes_saved > 0 or not made.curfews.cleared.is_empty())
    .sorted_by(((each, made)) => {
      place = model.schedule.flights.find_where(flight => flight.id == each.first_flight)
      (-made.minutes_saved, made.cancelled.size, place else panic("a known flight"))
    })
    .map(((cancellation, made)) => RankedCancellation {
      cancellation,
      minutes_saved: made.minutes_saved,
      curfews: made.curfews,
    })
}

// Every possible swap, with the minutes that it saves.
fn swap_savings(model: Model) -> List<(Swap, Int)> {
  model.all_swaps().filter_map(swap => {
    (swap, model.compared_with(try model.swapped(swap)).minutes_saved)
  })
}

fn expect_ranked_swaps(ranking: [RankedSwap], model: Model, expected: [(Swap, Int)]) {
  expect ranking.map(each => (-each.minutes_saved, model.moved_by(each.swap).size)).is_sorted()
  for each in ranking {
    expect model.swapped(each.swap) is some(after)
      and each.curfews == model.compared_with(after).curfews
  }

  expect ranking.map(each => (either_way(each.swap), each.minutes_saved)).sorted()
    == Set.of(expected.map(((swap, saved)) => (either_way(swap), saved))).keys().sorted()
}

// A swap of two flights can be named from either side.
fn either_way(swap: Swap) -> (Text, Text) {
  other = swap.other_flight else return (swap.flight, swap.other_aircraft)
  if swap.flight < other { (swap.flight, other) } else { (other, swap.flight) }
}
