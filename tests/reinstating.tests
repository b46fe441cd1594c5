// Putting a round trip back, on a day when it was cancelled because its aircraft broke down.

import /core/comparison { Comparison }
import /core/curfew_changes { CurfewChanges }
import /core/draft { Draft }
import /core/problem { Problem }
import /core/reinstatement { Reinstatement }
import /core/sample { cancellation_of, now, reinstatement_of, report, rows, swap_of }
import /core/schedule { Aircraft }
import /core/timeline { FlightTimes }
import /rotation { Board }
import ./amsterdam { amsterdam_day, at_oslo, of_ana, round_trip }
import ./helpers { cancelling, put_back, reinstating, revised }

// There's a second spare, at CPH.
fn new_board() -> Board {
  var schedule = amsterdam_day()
  schedule.aircraft.push(Aircraft { tail: "PH-DAN", airport: "CPH", flights: [] })
  Board(schedule)
}

const on_ana: Reinstatement = reinstatement_of("PH-ANA", ["102", "103"], "104")
const on_cas: Reinstatement = reinstatement_of("PH-CAS", ["102", "103"])

const no_change: Comparison = Comparison {
  minutes_saved: 0,
  changes: [],
  curfews: CurfewChanges {},
}

fn cancelled_for_breakdown() -> Board {
  var board = new_board()
  _ = board.report([
    report("101", :departed, 420),
    report("101", :landed, 530),
    report("PH-ANA", :aircraft_delayed, 820),
    now(560),
  ])

  _ = board.accept(cancelling(board, round_trip))
  board
}

test "a reinstatement is compared with the live plan, and changes it only when it's accepted" {
  var board = cancelled_for_breakdown(), draft = Draft()
  _ = board.report([report("PH-ANA", :aircraft_delayed, 600)])
  tried = board.try_reinstatement(edit draft, on_ana)
  expect tried.minutes_saved == 330 and tried.changes.is_empty() and tried.may_lack_crew.is_empty()
  expect put_back(tried) == ["102 on PH-ANA: 600-680", "103 on PH-ANA: 710-790"]
  expect board.cancelled_flights(Draft()) == ["102", "103"]
  expect board.report([report("102", :departed, 600)]) fails Problem { reason: :cancelled, .. }

  expect board.accept(draft) == tried and board.cancelled_flights(Draft()).is_empty()
  expect board.report([report("102", :departed, 600)]) succeeds
}

test "a reinstatement that costs minutes and breaks a curfew can be undone" {
  board = cancelled_for_breakdown()
  var draft = Draft()
  tried = board.try_reinstatement(edit draft, on_ana)
  expect tried.minutes_saved == -545
  expect put_back(tried) == ["102 on PH-ANA: 820-900", "103 on PH-ANA: 930-1010"]
  expect revised(tried) == ["104 on PH-ANA: 1050-1160", "201 on PH-BOB: 1055-1135"]
  expect tried.curfews == CurfewChanges { broken: [at_oslo(1160)] }

  expect draft.undo() and board.try_reinstatement(edit draft, on_cas).minutes_saved == 360
  expect draft.steps() == [:reinstatement(on_cas)] and draft.swaps().is_empty()
}

test "a delay that was reported while a flight was cancelled holds it once it's back" {
  var board = cancelled_for_breakdown()
  expect board.report([report("103", :flight_delayed, 800)]) == no_change

  tried = board.compare(reinstating(board, on_cas))
  expect tried.minutes_saved == 175 and revised(tried) == ["201 on PH-BOB: 925-1005"]
  expect put_back(tried) == ["102 on PH-CAS: 580-660", "103 on PH-CAS: 800-880"]
}

test "a refused reinstatement leaves the draft as it was" {
  (reinstatement, message) = each(
    (reinstatement_of("PH-CAS", []), "PH-CAS is given no flights to put back"),
    (reinstatement_of("PH-CAS", ["102", "103", "102", "103"]), "102 is assigned twice"),
    (reinstatement_of("PH-CAS", ["104"]), "104 isn't cancelled"),
    (reinstatement_of("PH-CAS", ["102", "103"], "104"), "104 isn't assigned to that aircraft"),
  )

  var draft = Draft()
  expect cancelled_for_breakdown().try_reinstatement(edit draft, reinstatement) fails problem
    and problem.message() == message
  expect draft.steps().is_empty()
}

test "a flight that's put back may lack the crew of one that stays cancelled" {
  board = cancelled_for_breakdown()
  draft = reinstating(board, reinstatement_of("PH-DAN", ["103"]))
  tried = board.compare(draft)
  expect tried.minutes_saved == 180 and put_back(tried) == ["103 on PH-DAN: 700-780"]
  expect tried.may_lack_crew == ["103"] and board.cancelled_flights(draft) == ["102"]
}

test "once one of two drafts has put a flight back, both are out of date" {
  (first, second) = each((on_cas, on_ana), (on_ana, on_cas))
  var board = cancelled_for_breakdown()
  drafts = [reinstating(board, first), reinstating(board, second)]
  _ = board.accept(drafts[0])
  for draft in drafts {
    expect board.accept(draft) fails problem
      and problem == Problem(:draft_out_of_date, first.aircraft)
  }
}

test "a flight that one draft cancels and puts back is only a change, if that" {
  board = new_board()
  var draft = cancelling(board, round_trip)
  tried = board.try_reinstatement(edit draft, on_cas)
  expect tried == Comparison { ..no_change, changes: tried.changes }
  expect revised(tried) == ["102 on PH-CAS: 580-660", "103 on PH-CAS: 700-780"]
  for change in tried.changes {
    expect change.before == FlightTimes { ..change.after, aircraft: "PH-ANA" }
  }

  expect draft.undo() and board.try_reinstatement(edit draft, on_ana) == no_change
}

test "a crew is warned of again when an earlier flight of its day is cancelled too" {
  var board = new_board()
  _ = board.accept(cancelling(board, round_trip))
  expect board.compare(cancelling(board, of_ana("101", "104"))) == Comparison {
    ..no_change,
    minutes_saved: -360,
    cancelled: ["101", "104"],
    may_lack_crew: ["201"],
  }
}

test "a flight that a draft puts back can be ranked, swapped and cancelled again in it" {
  board = cancelled_for_breakdown()
  var draft = reinstating(board, on_ana)
  to_spare = swap_of("PH-ANA", "102", "PH-CAS", none)
  expect board.swaps_for(draft, "102", 1)[0].swap == to_spare
  expect board.try_swap(edit draft, to_spare).minutes_saved == 360
  expect rows(board.preview(draft))[2] == "PH-CAS: 102@580 103@700 104@830"

  again = board.try_cancellation(edit draft, cancellation_of("PH-CAS", "102", "103"))
  expect again == Comparison { ..no_change, changes: again.changes }
  expect revised(again) == ["104 on PH-CAS: 830-940"]
}

test "a reinstatement follows the feeds, until the flight that it goes before has left" {
  var board = cancelled_for_breakdown()
  draft = reinstating(board, on_ana)
  _ = board.report([report("PH-ANA", :aircraft_delayed, 600)])
  expect board.compare(draft).minutes_saved == 330

  _ = board.report([report("104", :departed, 830)])
  expect board.accept(draft) fails Problem { reason: :already_departed, subject: "104" }
}

test "a flight that's put back may lack a crew that has gone on without it" {
  var board = cancelled_for_breakdown(), draft = Draft()
  _ = board.report([report("104", :departed, 830), now(835)])
  waiting = board.try_reinstatement(edit draft, on_cas)
  expect waiting.minutes_saved == -370 and waiting.may_lack_crew.is_empty()

  _ = board.report([report("201", :departed, 840), now(845)])
  gone = board.compare(draft)
  expect gone.minutes_saved == -160 and gone.may_lack_crew == ["102", "103"]
  expect board.compare(reinstating(board, reinstatement_of("PH-CAS", ["102"]))).may_lack_crew
    == ["102"]
}

test "a flight can't be put back behind its crew's next one, even once that has left" {
  var board = cancelled_for_breakdown()
  _ = board.report([report("201", each(:departed, :landed), 840)])
  expect reinstating(board, reinstatement_of("PH-BOB", ["103"])) fails problem
    and problem.reason is :circular_wait
}
