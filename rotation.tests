import ./core/sample { day, day_with, report, rows, swap_of }
import ./core/schedule { Aircraft }
import ./core/timeline { FlightTimes }

test "the timeline has a row for each aircraft" {
  expect rows(Board(day()).timeline())
    == ["A: A1@100 A2@200 A3@300", "B: B1@100 B2@190 B3@400", "SPARE:"]
}

test "the timeline tells actual times from estimates" {
  var board = Board(day())
  _ = board.report([
    report("A1", :departed, 125),
    report("B1", :departed, 95),
    report("B1", :landed, 140),
  ])
  timeline = board.timeline()
  expect timeline[0].flights[0] == FlightTimes {
    flight: "A1",
    aircraft: "A",
    origin: "HUB",
    destination: "EAST",
    departure: 125,
    arrival: 185,
    minutes_late: 25,
    has_departed: true,
    has_landed: false,
  }

  expect timeline[1].flights[0]
    is FlightTimes { arrival: 140, minutes_late: 0, has_landed: true, .. }
  expect timeline[0].flights[1] is FlightTimes { minutes_late: 15, has_departed: false, .. }
}

test "a report returns the times that it revised" {
  var board = Board(day())
  revised = board.report([report("B1", :departed, 115)])
  expect revised.minutes_saved == -20
  expect revised.changes.map(change => change.after) == board.timeline()[1].flights[..2]
}

test "one bad report refuses those that came with it" {
  var board = Board(day())
  expect board.report([report("A1", :departed, 125), report("A1", :landed, 120)]) fails Problem {
    reason: :arrives_too_early,
    subject: "A1",
  }

  expect board.timeline() == Board(day()).timeline()
}

test "an aircraft can't be recorded as leaving an airport before it landed there" {
  var board = Board(day())
  _ = board.report([report("A1", :departed, 100), report("A1", :landed, 250)])
  expect board.report([report("A2", :departed, 249)]) fails Problem { subject: "A2", .. }
  expect board.report([report("A2", :departed, 250)]) succeeds
}

// A1 is an hour late, which makes A2 50 minutes late, and A3 40.
fn late_board() -> Board {
  var board = Board(day())
  _ = board.report([report("A1", :departed, 160)])
  board
}

fn draft_of(board: Board, swaps: [Swap]) -> Draft {
  var draft = Draft()
  for swap in swaps { _ = board.try_swap(edit draft, swap) }
  draft
}

test "a draft is compared with the live plan, and changes it only when it's accepted" {
  var board = late_board(), draft = Draft()
  tried = board.try_swap(edit draft, swap_of("A", "A3", "B", "B3"))
  expect tried.minutes_saved == 40
  expect tried.changes.map(change => (change.after.flight, change.after.aircraft))
    == [("A3", "B"), ("B3", "A")]
  expect board.compare(draft) == tried and board.timeline() == late_board().timeline()

  preview = board.preview(draft)
  expect rows(preview) == ["A: A1@160 A2@250 B3@400", "B: B1@100 B2@190 A3@300", "SPARE:"]
  expect board.accept(draft) == tried and board.timeline() == preview
}

test "a draft's swaps build on each other, and can be undone" {
  board = late_board()
  swaps = [swap_of("A", "A3", "SPARE", none), swap_of("B", "B3", "A", none)]
  var draft = draft_of(board, swaps)
  expect draft.swaps() == swaps
  expect rows(board.preview(draft))
    == ["A: A1@160 A2@250 B3@400", "B: B1@100 B2@190", "SPARE: A3@300"]

  expect draft.undo() and draft.swaps() == swaps[..1]
  expect draft.undo() and not draft.undo() and board.preview(draft) == board.timeline()
}

test "a refused swap isn't added" {
  var draft = Draft()
  expect late_board().try_swap(edit draft, swap_of("A", "A1", "B", "B1")) fails Problem {
    reason: :already_departed,
    subject: "A1",
  }

  expect draft.swaps().is_empty()
}

test "a draft follows the reports that come in while it's open" {
  var board = late_board()
  draft = draft_of(board, [swap_of("A", "A3", "B", "B3")])
  _ = board.report([report("B1", :departed, 155)])
  expect board.accept(draft).minutes_saved == 340 - 315
  expect rows(board.timeline())[1] == "B: B1@155 B2@235 A3@315"
}

test "no part of a draft is accepted once one of its flights has left" {
  var board = late_board()
  draft = draft_of(board, [swap_of("A", "A3", "SPARE", none), swap_of("B", "B3", "A", none)])
  _ = board.report([report("B3", :departed, 400)])
  before = board.timeline()
  expect board.accept(draft) fails Problem { reason: :already_departed, subject: "B3" }
  expect board.timeline() == before
}

test "two controllers can't both take the spare, and a draft can't be accepted twice" {
  var board = Board(day_with((edit s) => { s.flights[2].destination = "HUB" }))
  first = draft_of(board, [swap_of("A", "A3", "SPARE", none)])
  second = draft_of(board, [swap_of("B", "B3", "SPARE", none)])
  _ = board.accept(first)
  expect board.accept(second) fails Problem { reason: :draft_out_of_date, subject: "SPARE" }
  expect board.accept(first) fails Problem { reason: :draft_out_of_date, subject: "A" }
}

test "a draft is out of date when either aircraft has as many flights as before, but others" {
  var board =
    Board(day_with((edit s) => s.aircraft.push(Aircraft { ..s.aircraft[2], tail: "OTHER" })))
  _ = board.accept(draft_of(board, [swap_of("B", "B3", "SPARE", none)]))
  swap = each(
    swap_of("A", "A1", "B", "B1"),
    swap_of("B", "B1", "A", "A1"),
    swap_of("A", "A1", "OTHER", none),
  )

  draft = draft_of(board, [swap])

  // A gives up A3 for B3. The draft's swap could still be made, but it would move B3.
  _ = board.accept(draft_of(board, [swap_of("A", "A3", "SPARE", "B3")]))
  expect board.compare(draft_of(board, [swap])) succeeds
  expect board.accept(draft) fails Problem { reason: :draft_out_of_date, subject: "A" }
}

test "drafts on different aircraft can both be accepted" {
  var board =
    Board(day_with((edit s) => s.aircraft.push(Aircraft { ..s.aircraft[2], tail: "OTHER" })))
  first = draft_of(board, [swap_of("A", "A3", "SPARE", none)])
  second = draft_of(board, [swap_of("B", "B3", "OTHER", none)])
  _ = board.accept(first)
  _ = board.accept(second)
  expect rows(board.timeline())[2..] == ["SPARE: A3@300", "OTHER: B3@400"]
}

test "swaps are ranked by what they add to the draft" {
  board = late_board()
  best = board.best_swaps(Draft(), 1)[0]
  draft = draft_of(board, [best.swap])
  expect best.minutes_saved == 40 and board.compare(draft).minutes_saved == 40
  expect board.best_swaps(draft, 10).is_empty()
  expect board.swaps_for(draft, "A3", 10)
    .any(each => each.swap.other_aircraft == "A" and each.minutes_saved == -40)
  expect board.swaps_for(draft, "X", 10) fails Problem { reason: :unknown_flight, .. }
}
