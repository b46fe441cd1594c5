// What the board does once it knows the time, mostly on README.md's example.

import /core/curfew { BrokenCurfew }
import /core/draft { Draft }
import /core/problem { Problem }
import /core/sample { day, flight, now, report, rows, swap_of }
import /core/schedule { Aircraft, Airport, Closure, Schedule }
import /core/swap { Swap }
import /rotation { Board }
import ./helpers { times }

fn example(oslo_closures: [Closure] = []) -> Board {
  Board(Schedule {
    airports: [
      Airport { code: "AMS", ground_time: 40 },
      Airport { code: "OSL", ground_time: 35, closures: oslo_closures },
    ],
    flights: [flight("101", "OSL", "AMS", 420, 530), flight("102", "AMS", "OSL", 580, 690)],
    aircraft: [
      Aircraft { tail: "PH-ANA", airport: "OSL", flights: ["101", "102"] },
      Aircraft { tail: "PH-BOB", airport: "AMS", flights: [] },
    ],
  })
}

const to_spare: Swap = swap_of("PH-ANA", "102", "PH-BOB", none)

test "a swap doesn't count on a departure that's already past" {
  var board = example(), draft = Draft()
  _ = board.report([report("101", :departed, 540)])
  expect board.best_swaps(draft, 9).map(each => each.minutes_saved) == [110]
  expect board.report([now(620)]).changes.is_empty()

  for ranking in [board.best_swaps(draft, 9), board.swaps_for(draft, "102", 9)] {
    expect ranking.map(each => (each.swap, each.minutes_saved)) == [(to_spare, 70)]
  }

  expect board.try_swap(edit draft, to_spare).minutes_saved == 70
  expect times(board.preview(draft)) == [(540, 650), (620, 730)]
  expect board.accept(draft).minutes_saved == 70
}

test "an open draft follows the clock, and stays up to date" {
  var board = example(), draft = Draft()
  _ = board.report([report("101", :departed, 540), now(620)])
  _ = board.try_swap(edit draft, to_spare)
  expect board.report([now(645)]).changes.is_empty() and board.compare(draft).minutes_saved == 45

  slipped = board.report([now(660)])
  expect times(board.timeline()) == [(540, 660), (700, 810)] and slipped.minutes_saved == -20
  expect slipped.changes.map(change => change.after) == board.timeline()[0].flights

  expect board.accept(draft).minutes_saved == 40
  expect times(board.timeline()) == [(540, 660), (660, 770)]
}

test "an earlier current minute takes a later one back" {
  var board = example()
  expect board.report([now(450)]).minutes_saved == -50
  expect times(board.timeline()) == [(450, 560), (600, 710)]
  expect board.timeline()[0].flights.all(each => not each.has_departed and not each.has_landed)
  expect board.report([now(420)]).minutes_saved == 50 and board.timeline() == example().timeline()
}

test "an actual time may be before or after the current minute, and doesn't move with it" {
  var board = example()
  _ = board.report([now(450)])
  _ = board.report([report("101", :departed, 430), report("101", :landed, 535)])
  expect times(board.timeline()) == [(430, 535), (580, 690)]
  _ = board.report([now(600)])
  expect times(board.timeline()) == [(430, 535), (600, 710)]
}

test "an actual time doesn't set the current minute" {
  var board = Board(day())
  _ = board.report([now(105), report("B1", :departed, 150)])
  expect rows(board.timeline())[0] == "A: A1@105 A2@200 A3@300"
}

test "a flight whose messages are lost slips until a later flight of its aircraft leaves" {
  var board = example()
  _ = board.report([now(600)])
  expect times(board.timeline()) == [(600, 710), (750, 860)]

  left = each(585, 600, 615)
  _ = board.report([report("102", :departed, left)])
  expect times(board.timeline()) == [(420, 530), (left, left + 110)]
  flown = board.timeline()[0].flights[0]
  expect not flown.has_departed and not flown.has_landed
}

test "a lost landing slips until a later flight of its aircraft leaves" {
  var board = example()
  _ = board.report([report("101", :departed, 420), now(600)])
  expect times(board.timeline()) == [(420, 600), (640, 750)]
  _ = board.report([report("102", :departed, 585)])
  expect times(board.timeline()) == [(420, 530), (585, 695)]
}

test "the passing of time can break a curfew" {
  var board = example([Closure { from: 720, until: 900, is_daily: false }])
  _ = board.report([report("101", :departed, 420), report("101", :landed, 530), now(609)])
  expect board.broken_curfews().is_empty()
  expect board.report([now(610)]).curfews.broken
    == [BrokenCurfew { flight: "102", airport: "OSL", movement: :arrival, minute: 720 }]
}

test "an expected arrival slips until the flight lands" {
  var board = example()
  _ = board.report([report("101", :departed, 420), report("101", :arrival_expected, 520), now(545)])
  expect times(board.timeline()) == [(420, 545), (585, 695)]
  _ = board.report([report("101", :landed, 525)])
  expect times(board.timeline()) == [(420, 525), (580, 690)]
}

test "an overdue flight holds its crew's next one" {
  var board = Board(day())
  _ = board.report([report("A2", :departed, 200), report("B2", :departed, 190), now(365)])
  expect rows(board.timeline())[..2] == ["A: A1@100 A2@200 A3@395", "B: B1@100 B2@190 B3@410"]
}

test "a current minute is refused with its batch" {
  var board = example()
  expect board.report([now(450), report("999", :departed, 450)]) fails Problem {
    subject: "999",
    ..,
  }

  expect board.report([]).changes.is_empty() and board.timeline() == example().timeline()
}

test "a current minute has the range of any other time" {
  var board = example()
  expect board.report([now(each(2_147_483_648, -2_147_483_649))]) fails problem
    and problem == Problem(:time_out_of_range, "the clock")
  expect board.report([now(-2_147_483_648)]).changes.is_empty()
  expect board.report([now(2_147_483_647)]).changes[1].after.departure == 2_147_483_647 + 150
}

test "a current minute's subject is ignored" {
  var board = example()
  _ = board.report([now(500), report(each("101", "102", "PH-BOB", "999"), :current_minute, 450)])
  expect times(board.timeline()) == [(450, 560), (600, 710)]
}
