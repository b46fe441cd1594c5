// Drafts that have several steps, or stay open while the board changes.

import /core/draft { Draft }
import /core/problem { Problem }
import /core/sample { reinstatement_of, report, rows, swap_of }
import /core/timeline { FlightTimes }
import /rotation { Board }
import ./amsterdam { amsterdam_day, at_oslo, flown_on_time, round_trip }
import ./helpers { cancelling, reinstating }

test "two swaps lend a round trip to the spare, and its landing is then recorded there" {
  var board = flown_on_time(["101"]), draft = Draft()
  _ = board.report([report("PH-ANA", :aircraft_delayed, 700)])
  expect board.try_swap(edit draft, swap_of("PH-ANA", "102", "PH-CAS", none)).minutes_saved == 425
  expect board.try_swap(edit draft, swap_of("PH-CAS", "104", "PH-ANA", none)).minutes_saved == 425
  expect board.accept(draft).minutes_saved == 425

  _ = board.report([report("102", :landed, 660)])
  timeline = board.timeline()
  expect rows(timeline) == ["PH-ANA: 101@420 104@830", "PH-BOB: 201@840", "PH-CAS: 102@580 103@700"]
  expect timeline.all(row => row.flights.all(each => each.minutes_late == 0))
  expect timeline[2].flights[0] is FlightTimes { has_departed: false, has_landed: true, .. }
}

test "a cancellation can be accepted again once its flights are back where they were" {
  var board = Board(amsterdam_day())
  cuts = cancelling(board, round_trip)
  expect board.accept(cuts).minutes_saved == -360
  expect board.accept(cuts) fails Problem { reason: :draft_out_of_date, subject: "PH-ANA" }

  back = reinstating(board, reinstatement_of("PH-ANA", ["102", "103"], "104"))
  expect board.accept(back).minutes_saved == 360

  again = board.accept(cuts)
  expect again.minutes_saved == -360 and again.may_lack_crew == ["201"]
}

test "a draft is still accepted after a report that makes only the draft worse" {
  var board = flown_on_time(["101"]), draft = Draft()
  _ = board.report([report("PH-ANA", :aircraft_delayed, 600)])
  expect board.try_swap(edit draft, swap_of("PH-ANA", "102", "PH-CAS", none)).minutes_saved == 30
  expect board.report([report("PH-CAS", :aircraft_delayed, 700)]).changes.is_empty()

  accepted = board.accept(draft)
  expect accepted.minutes_saved == -395 and accepted.curfews.broken == [at_oslo(1040)]
  expect rows(board.timeline())[1] == "PH-BOB: 201@935"
}
