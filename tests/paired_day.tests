// Keeps a board and the model in step. Each method does one thing to both, and expects them to give
// the same comparison.

import random { Rng }
import /core/comparison { Comparison }
import /core/draft { Draft, DraftStep }
import /core/problem { Reason }
import /core/progress { Report }
import /rotation { Board }
import ./drawing { random_day, random_report, random_step }
import ./helpers { try_step }
import ./model { Model, Tried }

// A random day's live plan, and the generator for whatever happens next.
pub data PairedDay { rng: Rng, board: Board, model: Model }

// One controller's draft, and the model's.
pub data Desk { draft: Draft = Draft(), tried: List<Tried> = [] }

pub fn PairedDay.new(seed: u64) -> PairedDay {
  var rng = random.new(seed)
  model = random_day(edit rng)
  PairedDay { rng, board: Board(model.schedule), model }
}

// Sends these reports in one call, which has to be accepted.
pub fn PairedDay.send(edit self, reports: [Report]) {
  before = @model
  @model.reports.extend(reports)
  expect @board.report(reports) == before.compared_with(@model)
}

// Like `send`, but leaves out each report that the model would refuse.
pub fn PairedDay.send_acceptable(edit self, reports: [Report]) {
  var after = copy @model
  for report in reports {
    if after.accepts(report) { after.reports.push(report) }
  }

  @send(after.reports[@model.reports.size..])
}

pub fn PairedDay.send_random(edit self, count: Size) {
  reports = List.filled_by(count, _ => random_report(edit @rng, @model))
  @send_acceptable(reports)
}

// The model with the desk's steps made, or the reason that its draft should be refused.
pub fn PairedDay.drafted(self, desk: Desk) -> Model fails Reason { @model.with_draft(desk.tried) }

// Adds a step that's possible to the desk's draft.
pub fn PairedDay.add(self, edit desk: Desk, step: DraftStep) {
  _ = @add_after(edit desk, @drafted(desk), step)
}

// Draws this many times, and adds each step that's found.
pub fn PairedDay.add_random(edit self, edit desk: Desk, count: Size) {
  var drafted = @drafted(desk)
  for _ in 0..count {
    step = random_step(edit @rng, drafted) else continue
    drafted = @add_after(edit desk, drafted, step)
  }
}

// This takes and returns the drafted model, since a test that replays less gets through more seeds.
fn PairedDay.add_after(self, edit desk: Desk, drafted: Model, step: DraftStep) -> Model {
  after = drafted.after(step) else panic("a possible step")
  expect try_step(@board, edit desk.draft, step) == @model.compared_with(after)
  desk.tried.push(Tried { step, seen: drafted.schedule.aircraft })
  after
}

pub fn PairedDay.accept(edit self, desk: Desk) -> Comparison {
  after = @drafted(desk)
  accepted = @board.accept(desk.draft)
  expect accepted == @model.compared_with(after)
  @model = after
  accepted
}

// Accepts a draft that has just this step.
pub fn PairedDay.make(edit self, step: DraftStep) -> Comparison {
  var desk = Desk {}
  @add(edit desk, step)
  @accept(desk)
}
