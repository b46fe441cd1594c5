// Runs random days through both the library and the model.

import /core/draft { Draft, DraftStep }
import /core/problem { Problem }
import /core/progress { Report }
import /core/sample { now, reinstatement_of }
import /core/timeline { FlightTimes, TimelineRow }
import ./checks { expect_rankings, expect_refused }
import ./drawing { lossy_feed, random_report, random_step, shuffled_feed, tens }
import ./helpers { cancelling, reinstating, try_step }
import ./paired_day { Desk, PairedDay }

test "reports, drafts and curfews agree with the model" (seed: u64) {
  var day = PairedDay(seed), desk = Desk {}
  for _ in 0..25 {
    match day.rng.below(4) {
      0 => {
        report = random_report(edit day.rng, day.model)
        if day.model.accepts(report) {
          day.send([report])
        } else {
          expect day.board.report([report]) fails Problem { .. }
        }
      }
      1 | 2 => {
        drafted = day.drafted(desk) catch _ { continue }
        step = random_step(edit day.rng, drafted, may_be_refused: true) else continue
        if drafted.after(step) is some(after) {
          day.add(edit desk, step)
          expect day.board.compare(desk.draft) == day.model.compared_with(after)
          expect day.board.preview(desk.draft) == after.timeline()
          expect day.board.cancelled_flights(desk.draft) == after.cancelled_flights()
        } else {
          expect try_step(day.board, edit desk.draft, step) fails Problem { .. }
        }
      }
      else => {
        if day.drafted(desk) succeeds {
          _ = day.accept(desk)
        } else {
          expect day.board.accept(desk.draft) fails Problem { reason: :already_departed, .. }
        }

        desk = Desk {}
      }
    }

    expect day.board.timeline() == day.model.timeline()
    expect day.board.broken_curfews() == day.model.broken_curfews()
  }
}

test "three controllers' drafts agree with the model while all are open" (seed: u64) {
  var day = PairedDay(seed), desks = List.filled(3, Desk {})
  for _ in 0..40 {
    if day.rng.below(8) == 0 { day.send_random(1) }

    edit desk = desks[day.rng.below(desks.size)]
    drafted = day.drafted(desk) catch reason {
      expect_refused(edit day.board, edit desk.draft, reason)
      expect desk.draft.undo() and desk.tried.pop() is not none
      continue
    }

    expect day.board.timeline() == day.model.timeline()
    expect day.board.preview(desk.draft) == drafted.timeline()
    expect desk.draft.steps() == desk.tried.map(each => each.step)
    expect desk.draft.swaps()
      == desk.tried.filter_map(each => if each.step is :swap(swap) { some(swap) } else { none })
    if day.rng.below(3) == 0 {
      // The draft stays open, so it may be offered again.
      _ = day.accept(desk)
    } else {
      day.add_random(edit desk, 1)
    }
  }

  expect day.board.timeline() == day.model.timeline()
}

test "the rankings have just the steps that trying them all would find" (seed: u64) {
  var day = PairedDay(seed), desk = Desk {}
  (report_count, step_count) = (day.rng.below(10), day.rng.below(5))
  day.send_random(report_count)
  day.add_random(edit desk, step_count)
  expect_rankings(day.board, desk.draft, day.drafted(desk))
}

test "a cancellation makes no flight later, and moves none to another aircraft" (seed: u64) {
  var day = PairedDay(seed)
  day.send_random(5)
  for _ in 0..4 {
    possible = day.model.possible_cancellations()
    cancellation = day.rng.choice(possible) else break
    for change in day.make(:cancellation(cancellation)).changes {
      expect change.after.departure < change.before.departure
      expect change.after.aircraft == change.before.aircraft
    }
  }
}

test "a run that's cancelled and put straight back gives the plan that there was" (seed: u64) {
  var day = PairedDay(seed)
  day.send_random(5)
  for _ in 0..4 {
    for cancellation in day.model.possible_cancellations() {
      own = day.model.aircraft_of(cancellation.first_flight).flights
      first = own.find(cancellation.first_flight) else panic("its own flight")
      last = own.find(cancellation.last_flight) else panic("its own flight")
      back = reinstatement_of(cancellation.aircraft, own[first..last + 1], own.get(last + 1))

      // In one draft, nothing is listed.
      var draft = cancelling(day.board, cancellation)
      expect day.board.try_reinstatement(edit draft, back) == day.model.compared_with(day.model)

      // In two, the second gives up what the first saved. The model is told of neither.
      _ = draft.undo()
      cut = day.board.accept(draft)
      expect day.board.accept(reinstating(day.board, back)).minutes_saved == -cut.minutes_saved
      expect day.board.timeline() == day.model.timeline()
      expect day.board.cancelled_flights(Draft()) == day.model.cancelled_flights()
    }

    if random_step(edit day.rng, day.model) is some(step) { _ = day.make(step) }
  }
}

test "times and rankings agree with the model as a day goes by with lost messages" (seed: u64) {
  var day = PairedDay(seed), minute = 0
  for _ in 0..4 {
    minute += tens(edit day.rng, 15)
    day.send_random(1)
    feed = lossy_feed(edit day.rng, day.model.timeline(), minute, 3)
    news = feed.filter(each => day.model.latest(each.subject, each.event) is none)
    day.send_acceptable(news + [now(minute)])
    expect_rankings(day.board, Draft(), day.model)

    best = if day.rng.below(4) == 0 {
      day.board.best_cancellations(Draft(), 1)
        .map(each => (DraftStep.cancellation(each.cancellation), each.minutes_saved))
    } else {
      day.board.best_swaps(Draft(), 1).map(each => (DraftStep.swap(each.swap), each.minutes_saved))
    }

    (step, minutes_saved) = best.first() else continue
    expect day.make(step).minutes_saved == minutes_saved
  }

  expect day.board.timeline() == day.model.timeline()
}

// Each aircraft's flights, as far as its last with an actual time.
fn flights_that_left(timeline: [TimelineRow]) -> List<FlightTimes> {
  timeline.flat_map(row => {
    last = row.flights.find_last_where(each => each.has_departed or each.has_landed)
    copy row.flights[..if last is some(position) { position + 1 } else { 0 }]
  })
}

test "no true time is refused for a lost one, and no step touches a flight that left" (seed: u64) {
  var day = PairedDay(seed)
  for report in shuffled_feed(edit day.rng, day.board.timeline()) {
    day.send([report])
    expect flights_that_left(day.board.timeline()).any(each => each.flight == report.subject)
  }

  minute = tens(edit day.rng, 60)
  day.send([now(minute)])
  left = flights_that_left(day.board.timeline())
  steps = day.model.all_swaps().map(each => DraftStep.swap(each))
    + day.model.all_cancellations().map(each => DraftStep.cancellation(each))
  for step in steps {
    var draft = Draft()
    _ = try_step(day.board, edit draft, step) catch _ { continue }
    expect flights_that_left(day.board.preview(draft)) == left
  }
}

// If the report changes the departure of a flight that has left, it's about a flight of the same
// aircraft. Only the board gets it, since this asks the model nothing but who flies what.
fn send_and_watch_departures(edit day: PairedDay, report: Report) {
  before = Map.of(flights_that_left(day.board.timeline()), each => (each.flight, each.departure))
  _ = day.board.report([report]) catch _ { return }
  for after in day.board.timeline().flat_map(row => row.flights) {
    if before.get(after.flight) is some(departure) and departure != after.departure {
      expect report.event is not :aircraft_delayed | :current_minute
      expect day.model.aircraft_of(report.subject).tail == after.aircraft
    }
  }
}

test "only its own aircraft's flights decide when a flight that has left departed" (seed: u64) {
  var day = PairedDay(seed)
  feed = shuffled_feed(edit day.rng, day.board.timeline())
  day.send(feed)
  for _ in 0..20 {
    report = random_report(edit day.rng, day.model)
    send_and_watch_departures(edit day, report)
  }

  // Each aircraft then breaks down, some time after its last recorded departure.
  timeline = day.board.timeline()
  for row in timeline {
    last = row.flights.last_where(each => each.has_departed) else continue
    minute = last.departure + 1 + tens(edit day.rng, 30)
    breakdown = Report { subject: row.aircraft, event: :aircraft_delayed, minute }
    send_and_watch_departures(edit day, breakdown)
  }
}

test "crew warnings agree with the model when flights are put back later in the day" (seed: u64) {
  var day = PairedDay(seed), cuts = Desk {}, desk = Desk {}
  for _ in 0..3 {
    possible = day.drafted(cuts).possible_cancellations()
    cancellation = day.rng.choice(possible) else break
    day.add(edit cuts, :cancellation(cancellation))
  }

  _ = day.accept(cuts)
  feed = shuffled_feed(edit day.rng, day.board.timeline())
  day.send(feed)
  day.add_random(edit desk, 12)
}
