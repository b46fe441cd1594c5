// Short ways to make a draft, and to read a board's answers.

import /core/cancellation { Cancellation }
import /core/comparison { Comparison }
import /core/draft { Draft, DraftStep }
import /core/reinstatement { Reinstatement }
import /core/timeline { FlightTimes, TimelineRow }
import /rotation { Board }

pub fn cancelling(board: Board, cancellation: Cancellation) -> Draft {
  var draft = Draft()
  _ = board.try_cancellation(edit draft, cancellation)
  draft
}

pub fn reinstating(board: Board, reinstatement: Reinstatement) -> Draft {
  var draft = Draft()
  _ = board.try_reinstatement(edit draft, reinstatement)
  draft
}

pub fn try_step(board: Board, edit draft: Draft, step: DraftStep) -> Comparison {
  match step {
    :swap(swap) => board.try_swap(edit draft, swap)
    :cancellation(cancellation) => board.try_cancellation(edit draft, cancellation)
    :reinstatement(reinstatement) => board.try_reinstatement(edit draft, reinstatement)
  }
}

// Each flight's departure and arrival, an aircraft at a time.
pub fn times(timeline: [TimelineRow]) -> List<(Int, Int)> {
  timeline.flat_map(row => row.flights.map(each => (each.departure, each.arrival)))
}

// Each changed flight, with its new aircraft and times.
pub fn revised(comparison: Comparison) -> List<Text> {
  comparison.changes.map(each => shown(each.after))
}

pub fn put_back(comparison: Comparison) -> List<Text> { comparison.reinstated.map(shown) }

fn shown(times: FlightTimes) -> Text {
  "{times.flight} on {times.aircraft}: {times.departure}-{times.arrival}"
}
