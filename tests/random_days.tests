// Runs random days through both the library and the model.

import random { Rng }
import /core/draft { Draft, DraftStep }
import /core/problem { Problem }
import /core/progress { Event, Report }
import /core/sample { reinstatement_of }
import /core/timeline { FlightTimes, TimelineRow }
import /rotation { Board }
import ./checks { expect_rankings, expect_refused }
import ./drawing { lossy_feed, random_day, random_report, random_step, tens }
import ./helpers { try_step }
import ./model { Model, Tried }

// Draws this many reports, and sends those that should be accepted in one call.
fn send_reports(edit rng: Rng, edit board: Board, edit model: Model, count: Size) {
  before = model
  for _ in 0..count {
    report = random_report(edit rng, model)
    if model.accepts(report) { model.reports.push(report) }
  }

  expect board.report(model.reports[before.reports.size..]) == before.compared_with(model)
}

test "reports, drafts and curfews agree with the model" (seed: u64) {
  var rng = random.new(seed)
  var live = random_day(edit rng)
  var board = Board(live.schedule), draft = Draft(), drafted = List<DraftStep>()
  for _ in 0..25 {
    match rng.below(4) {
      0 => {
        report = random_report(edit rng, live)
        if live.accepts(report) {
          before = live
          live.reports.push(report)
          expect board.report([report]) == before.compared_with(live)
        } else {
          expect board.report([report]) fails Problem { .. }
        }
      }
      1 | 2 => if with_steps(live, drafted) is some(model) {
        step = random_step(edit rng, model, may_be_refused: true) else continue
        if model.after(step) is some(after) {
          expect try_step(board, edit draft, step) == live.compared_with(after)
          expect board.compare(draft) == live.compared_with(after)
          expect board.preview(draft) == after.timeline()
          expect board.cancelled_flights(draft) == after.cancelled_flights()
          drafted.push(step)
        } else {
          expect try_step(board, edit draft, step) fails Problem { .. }
        }
      }
      else => {
        if with_steps(live, drafted) is some(after) {
          expect board.accept(draft) == live.compared_with(after)
          live = after
        } else {
          expect board.accept(draft) fails Problem { reason: :already_departed, .. }
        }

        (draft, drafted) = (Draft(), [])
      }
    }

    expect board.timeline() == live.timeline()
    expect board.broken_curfews() == live.broken_curfews()
  }
}

fn with_steps(live: Model, steps: [DraftStep]) -> Model? {
  var model = copy live
  for step in steps { model = try model.after(step) }
  model
}

// One controller's draft, and the model's.
data Desk { draft: Draft = Draft(), tried: List<Tried> = [] }

test "three controllers' drafts agree with the model while all are open" (seed: u64) {
  var rng = random.new(seed)
  var live = random_day(edit rng)
  var board = Board(live.schedule), desks = List.filled(3, Desk {})
  for _ in 0..40 {
    if rng.below(8) == 0 { send_reports(edit rng, edit board, edit live, 1) }

    edit desk = desks[rng.below(desks.size)]
    drafted = live.with_draft(desk.tried) catch reason {
      expect_refused(edit board, edit desk.draft, reason)
      expect desk.draft.undo() and desk.tried.pop() is not none
      continue
    }

    expect board.timeline() == live.timeline() and board.preview(desk.draft) == drafted.timeline()
    expect desk.draft.steps() == desk.tried.map(each => each.step)
    expect desk.draft.swaps()
      == desk.tried.filter_map(each => if each.step is :swap(swap) { some(swap) } else { none })
    if rng.below(3) == 0 {
      // The draft stays open, so it may be offered again.
      expect board.accept(desk.draft) == live.compared_with(drafted)
      live = drafted
    } else if random_step(edit rng, drafted) is some(step) {
      _ = try_step(board, edit desk.draft, step)
      desk.tried.push(Tried { step, seen: drafted.schedule.aircraft })
    }
  }

  expect board.timeline() == live.timeline()
}

test "the rankings have just the steps that trying them all would find" (seed: u64) {
  var rng = random.new(seed)
  var model = random_day(edit rng)
  var board = Board(model.schedule)
  count = rng.below(10)
  send_reports(edit rng, edit board, edit model, count)

  var draft = Draft()
  for _ in 0..rng.below(5) {
    step = random_step(edit rng, model) else continue
    _ = try_step(board, edit draft, step)
    model = model.after(step) else panic("a possible step")
  }

  expect_rankings(board, draft, model)
}

test "a breakdown makes none of the flights that the aircraft has behind it later" (seed: u64) {
  var rng = random.new(seed)
  var model = random_day(edit rng)
  var board = Board(model.schedule)
  send_reports(edit rng, edit board, edit model, 15)

  for aircraft in 0..model.schedule.aircraft.size {
    row = board.timeline()[aircraft]
    last = row.flights.find_last_where(each => each.has_departed) else continue
    minute = row.flights[last].departure + 1 + tens(edit rng, 30)
    _ = board.report([Report { subject: row.aircraft, event: :aircraft_delayed, minute }])
    for i, after in board.timeline()[aircraft].flights[..last] {
      expect after.departure <= row.flights[i].departure
    }
  }
}

test "a cancellation makes no flight later, and moves none to another aircraft" (seed: u64) {
  var rng = random.new(seed)
  var model = random_day(edit rng)
  var board = Board(model.schedule)
  send_reports(edit rng, edit board, edit model, 5)

  for _ in 0..4 {
    possible = model.all_cancellations().filter(each => model.without(each) is not none)
    cancellation = rng.choice(possible) else break
    var draft = Draft()
    _ = board.try_cancellation(edit draft, cancellation)
    model = model.without(cancellation) else panic("a possible cancellation")
    for change in board.accept(draft).changes {
      expect change.after.departure < change.before.departure
      expect change.after.aircraft == change.before.aircraft
    }
  }
}

test "a run that's cancelled and put straight back gives the plan that there was" (seed: u64) {
  var rng = random.new(seed)
  var model = random_day(edit rng)
  var board = Board(model.schedule)
  send_reports(edit rng, edit board, edit model, 5)

  for _ in 0..4 {
    for cancellation in model.all_cancellations().filter(each => model.without(each) is not none) {
      own = model.aircraft_of(cancellation.first_flight).flights
      first = own.find(cancellation.first_flight) else panic("its own flight")
      last = own.find(cancellation.last_flight) else panic("its own flight")
      back = reinstatement_of(cancellation.aircraft, own[first..last + 1], own.get(last + 1))

      // In one draft, nothing is listed.
      var draft = Draft()
      _ = board.try_cancellation(edit draft, cancellation)
      expect board.try_reinstatement(edit draft, back) == model.compared_with(model)

      // In two, the second gives up what the first saved.
      _ = draft.undo()
      cut = board.accept(draft)
      draft = Draft()
      _ = board.try_reinstatement(edit draft, back)
      expect board.accept(draft).minutes_saved == -cut.minutes_saved
      expect board.timeline() == model.timeline()
      expect board.cancelled_flights(Draft()) == model.cancelled_flights()
    }

    step = random_step(edit rng, model) else continue
    var draft = Draft()
    _ = try_step(board, edit draft, step)
    _ = board.accept(draft)
    model = model.after(step) else panic("a possible step")
  }
}

// Reports the time, with the takeoffs and landings that were due by then. A third of those are
// lost.
fn pass_time(edit rng: Rng, edit board: Board, edit model: Model, now: Int) {
  before = model
  for shown in before.timeline().flat_map(row => row.flights) {
    for (event, minute) in [(Event.departed, shown.departure), (Event.landed, shown.arrival)] {
      report = Report { subject: shown.flight, event, minute }
      is_due = minute <= now and model.latest(shown.flight, event) is none
      if is_due and rng.below(3) != 0 and model.accepts(report) { model.reports.push(report) }
    }
  }

  model.reports.push(Report { subject: "", event: :current_minute, minute: now })
  expect board.report(model.reports[before.reports.size..]) == before.compared_with(model)
}

test "times and rankings agree with the model as a day goes by with lost messages" (seed: u64) {
  var rng = random.new(seed)
  var model = random_day(edit rng)
  var board = Board(model.schedule), now = 0
  for _ in 0..4 {
    now += tens(edit rng, 15)
    send_reports(edit rng, edit board, edit model, 1)
    pass_time(edit rng, edit board, edit model, now)

    var draft = Draft()
    expect_rankings(board, draft, model)
    best = if rng.below(4) == 0 {
      board.best_cancellations(draft, 1)
        .map(each => (DraftStep.cancellation(each.cancellation), each.minutes_saved))
    } else {
      board.best_swaps(draft, 1).map(each => (DraftStep.swap(each.swap), each.minutes_saved))
    }

    (step, minutes_saved) = best.first() else continue
    _ = try_step(board, edit draft, step)
    expect board.accept(draft).minutes_saved == minutes_saved
    model = model.after(step) else panic("a possible step")
  }

  expect board.timeline() == model.timeline()
}

// Each aircraft's flights, as far as its last with an actual time.
fn flights_that_left(timeline: [TimelineRow]) -> List<FlightTimes> {
  timeline.flat_map(row => {
    last = row.flights.find_last_where(each => each.has_departed or each.has_landed)
    copy row.flights[..if last is some(position) { position + 1 } else { 0 }]
  })
}

test "no true time is refused for a lost one, and no step touches a flight that left" (seed: u64) {
  var rng = random.new(seed)
  model = random_day(edit rng)
  var board = Board(model.schedule)
  for report in lossy_feed(edit rng, board.timeline()) {
    expect board.report([report]) succeeds
    expect flights_that_left(board.timeline()).any(each => each.flight == report.subject)
  }

  _ = board.report([Report { subject: "", event: :current_minute, minute: tens(edit rng, 60) }])
  left = flights_that_left(board.timeline())
  steps = model.all_swaps().map(each => DraftStep.swap(each))
    + model.all_cancellations().map(each => DraftStep.cancellation(each))
  for step in steps {
    var draft = Draft()
    _ = try_step(board, edit draft, step) catch _ { continue }
    expect flights_that_left(board.preview(draft)) == left
  }
}

test "only its own aircraft's flights decide when a flight that has left departed" (seed: u64) {
  var rng = random.new(seed)
  model = random_day(edit rng)
  var board = Board(model.schedule)
  _ = board.report(lossy_feed(edit rng, board.timeline()))

  for _ in 0..20 {
    before = flights_that_left(board.timeline())
    report = random_report(edit rng, model)
    revised = board.report([report]) catch _ { continue }
    for change in revised.changes.filter(each => before.has(each.before)) {
      if change.after.departure == change.before.departure { continue }
      expect report.event is not :aircraft_delayed | :current_minute
      expect model.aircraft_of(report.subject).tail == change.after.aircraft
    }
  }
}

test "crew warnings agree with the model when flights are put back later in the day" (seed: u64) {
  var rng = random.new(seed)
  var live = random_day(edit rng)
  var board = Board(live.schedule), cuts = Draft(), draft = Draft()
  for _ in 0..3 {
    possible = live.all_cancellations().filter_map(each => (each, try live.without(each)))
    (cancellation, after) = rng.choice(possible) else break
    _ = board.try_cancellation(edit cuts, cancellation)
    live = after
  }

  _ = board.accept(cuts)
  live.reports = lossy_feed(edit rng, board.timeline())
  _ = board.report(live.reports)

  var drafted = copy live
  for _ in 0..12 {
    step = random_step(edit rng, drafted) else continue
    drafted = drafted.after(step) else panic("a possible step")
    expect try_step(board, edit draft, step) == live.compared_with(drafted)
  }
}
