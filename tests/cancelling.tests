// Cancelling flights in a draft, on a day when the first flight has left three hours late.

import /core/cancellation { Cancellation }
import /core/comparison { Comparison }
import /core/curfew_changes { CurfewChanges }
import /core/draft { Draft }
import /core/problem { Problem }
import /core/sample { cancellation_of, now, report, rows, swap_of }
import /core/swap { Swap }
import /rotation { Board }
import ./amsterdam { amsterdam_day, at_oslo, of_ana, round_trip }
import ./helpers { cancelling, revised }

// There's no spare to swap with.
fn late_board(cost_of_102: Int? = none) -> Board {
  var schedule = amsterdam_day()
  schedule.aircraft.retain(each => each.tail != "PH-CAS")
  schedule.flights[1].cancellation_cost = cost_of_102

  var board = Board(schedule)
  _ = board.report([report("101", :departed, 600)])
  board
}

const evening_swap: Swap = swap_of("PH-ANA", "104", "PH-BOB", "201")

fn cancelled_for_late_start() -> Board {
  var board = late_board()
  _ = board.accept(cancelling(board, round_trip))
  board
}

test "a cancellation is compared with the live plan, and changes it only when it's accepted" {
  var board = late_board(), draft = Draft()
  tried = board.try_cancellation(edit draft, round_trip)
  expect tried.minutes_saved == 265
    and revised(tried) == ["104 on PH-ANA: 830-940", "201 on PH-BOB: 840-920"]
  expect tried.cancelled == ["102", "103"] and tried.may_lack_crew == ["201"]
  expect tried.curfews == CurfewChanges { cleared: [at_oslo(1090)] }
  expect board.cancelled_flights(draft) == ["102", "103"]
  expect board.timeline() == late_board().timeline() and board.cancelled_flights(Draft()).is_empty()

  expect board.accept(draft) == tried
  expect rows(board.timeline()) == ["PH-ANA: 101@600 104@830", "PH-BOB: 201@840"]
  expect board.cancelled_flights(Draft()) == ["102", "103"] and board.broken_curfews().is_empty()
  expect board.accept(draft) fails Problem { reason: :draft_out_of_date, subject: "PH-ANA" }
}

test "a refused cancellation leaves the draft as it was" {
  (cancellation, expected) = each(
    (of_ana("102", "102"), Problem(:wrong_airport, "103")),
    (of_ana("103", "102"), Problem(:last_before_first, "102")),
    (of_ana("101", "104"), Problem(:already_departed, "101")),
    (of_ana("102", "201"), Problem(:not_on_aircraft, "201")),
  )

  var draft = Draft()
  expect late_board().try_cancellation(edit draft, cancellation) fails problem
    and problem == expected
  expect draft.steps().is_empty()
}

test "flights whose messages were lost can't be cancelled, even by a draft that's already open" {
  var board = late_board()
  open = cancelling(board, round_trip)
  _ = board.report([report("104", :departed, 980)])
  expect cancelling(board, round_trip) fails Problem { reason: :already_departed, subject: "104" }
  expect board.accept(open) fails Problem { reason: :already_departed, subject: "104" }
}

test "a crew that's still on an earlier flight holds its next one" {
  var board = cancelled_for_late_start()
  later = board.report([report("101", :arrival_expected, 830)])
  expect later.minutes_saved == -195
  expect revised(later)
    == ["101 on PH-ANA: 600-830", "104 on PH-ANA: 870-980", "201 on PH-BOB: 875-955"]
  expect board.best_swaps(Draft(), 9).map(each => (each.swap, each.minutes_saved))
    == [(evening_swap, 40)]
}

test "neither a delay nor the clock holds anything through a cancelled flight" {
  var board = cancelled_for_late_start()
  expect board.report([report("103", :flight_delayed, 2000)])
    == Comparison { minutes_saved: 0, changes: [], curfews: CurfewChanges {} }
  expect board.report([report("102", :departed, 750)]) fails problem
    and problem == Problem(:cancelled, "102")

  later = board.report([report("101", :landed, 710), now(835)])
  expect revised(later) == ["104 on PH-ANA: 835-945"] and later.minutes_saved == -5
}

test "swaps and cancellations build on each other, and either can be undone" {
  board = late_board()
  var draft = Draft()
  expect board.try_swap(edit draft, evening_swap).minutes_saved == 150
  expect board.try_cancellation(edit draft, of_ana("201", "201")).minutes_saved == 115
  expect draft.undo() and board.try_cancellation(edit draft, round_trip).minutes_saved == 265
  expect rows(board.preview(draft)) == ["PH-ANA: 101@600 201@840", "PH-BOB: 104@830"]
  expect draft.steps() == [:swap(evening_swap), :cancellation(round_trip)]
  expect draft.swaps() == [evening_swap]
}

test "a cancellation follows the feeds, and goes out of date as a swap does" {
  var board = late_board(), swapping = Draft()
  draft = cancelling(board, round_trip)
  _ = board.try_swap(edit swapping, evening_swap)
  _ = board.report([report("101", :arrival_expected, 830)])
  expect board.compare(draft).minutes_saved == 670

  (first, second) = if each(true, false) { (draft, swapping) } else { (swapping, draft) }
  _ = board.accept(first)
  expect board.accept(second) fails Problem { reason: :draft_out_of_date, subject: "PH-ANA" }
}

test "a flight's swaps aren't ranked once it's cancelled, live or in the draft" {
  board = late_board()
  expect board.swaps_for(cancelling(board, round_trip), "102", 9) fails problem
    and problem == Problem(:cancelled, "102")
  expect cancelled_for_late_start().swaps_for(Draft(), "103", 9) fails problem
    and problem == Problem(:cancelled, "103")
}

fn ranking(board: Board) -> List<(Cancellation, Int)> {
  board.best_cancellations(Draft(), 9).map(each => (each.cancellation, each.minutes_saved))
}

test "the ranking has the cancellations that save minutes or clear a curfew, even at a cost" {
  board = late_board()
  expect ranking(board) == [
    (round_trip, 265),
    (of_ana("102", "104"), 85),
    (of_ana("103", "104"), 60),
    (of_ana("104", "104"), -30),
  ]

  for each in board.best_cancellations(Draft(), 9) {
    expect each.curfews == CurfewChanges { cleared: [at_oslo(1090)] }
  }

  expect board.compare(cancelling(board, cancellation_of("PH-BOB", "201", "201"))).minutes_saved
    == -35
  expect board.best_cancellations(cancelling(board, round_trip), 9).is_empty()
}

test "a flight's own cost changes the ranking, and has to be in range" {
  expect ranking(late_board(600)) == [
    (of_ana("103", "104"), 60),
    (of_ana("104", "104"), -30),
    (round_trip, -155),
    (of_ana("102", "104"), -335),
  ]

  cost = each(65_536, -1)
  expect late_board(cost) fails Problem { reason: :span_out_of_range, subject: "102" }
}
