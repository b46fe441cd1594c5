// A draft keeps its steps, and no times. They're applied afresh to the live plan whenever the draft
// is looked at, so it follows the feeds, and accepting it can't undo a report.

import ./cancellation { Cancellation, after_cancellation, with_cancellation }
import ./plan { Plan }
import ./problem { Problem }
import ./reinstatement { Reinstatement, after_reinstatement, with_reinstatement }
import ./routing { Routing, assigned_to, cancelled_in }
import ./step { keeps_history }
import ./swap { Swap, after_swap, with_swap }

pub type DraftStep = swap(Swap) | cancellation(Cancellation) | reinstatement(Reinstatement)

type Tried {
  step: DraftStep,
  // For each of `step.tails()`, the ids of the flights that it had when the step was tried.
  assignments: List<List<Text>>,
}
  claim @assignments.size == @step.tails().size

// Swaps, cancellations and reinstatements that a controller is trying, in order.
pub type Draft { tried: List<Tried> }

export fn Draft.new() -> Draft {
  claim result.tried.is_empty()

  Draft { tried: [] }
}

export fn Draft.steps(self) -> List<DraftStep> {
  claim result.size == @tried.size and every i, step in result { step == @tried[i].step }

  @tried.map(each => each.step)
}

// Like `steps`, with only the swaps.
export fn Draft.swaps(self) -> List<Swap> {
  claim result == swaps_in(@tried)

  var swaps = List<Swap>()
  for each in @tried {
    if each.step is :swap(swap) { swaps.push(swap) }
  }

  swaps
}

spec fn swaps_in(steps: [Tried]) -> [Swap] {
  last = steps.last() else return []
  earlier = swaps_in(steps[..steps.size - 1])
  if last.step is :swap(swap) { earlier + [swap] } else { earlier }
}

// Removes the latest step, of any kind. Returns false if there was none.
export fn Draft.undo(edit self) -> Bool {
  claim result == not (old @tried).is_empty()
  claim @tried == (old @tried)[..(old @tried).size - Int(result)]

  @tried.pop() is not none
}

// Adds a step, and returns the plan that the whole draft then gives.
pub fn Draft.add(edit self, live: Plan, step: DraftStep) -> Plan fails Problem {
  claim if fails { identical(self, old self) }
  claim if succeeds { keeps_history(live, result) }
  claim if succeeds { @steps() == (old self).steps() + [step] }
  claim if succeeds and step is :swap(swap) { @swaps() == (old self).swaps() + [swap] }
  claim (old @tried).is_prefix_of(@tried)
  claim if succeeds { @replayed_on(live) is some(plan) and identical(result, plan) }

  before = @applied_to(live)
  after = with_step(before, step)
  @tried.push(Tried { step, assignments: step.tails().map(tail => flights_of(before, tail)) })

  // Applying the new step afresh gives the same plan.
  spec added = @tried[@tried.size - 1]
  prove if added.applied_to(before) returns plan { identical(plan, after) }
  after
}

// Returns what the live plan would be if the draft were accepted now.
pub fn Draft.applied_to(self, live: Plan) -> Plan fails Problem {
  claim if succeeds { keeps_history(live, result) }
  claim if succeeds {
    @is_up_to_date(live.routing) and @leads_to(live.routing, result.routing)
  }

  claim succeeds == (@replayed_on(live) is not none)
  claim if succeeds { @replayed_on(live) is some(plan) and identical(result, plan) }

  var plan = copy live
  for at, step in @tried {
    // The plan so far is the one that the earlier steps give.
    invariant replayed(@tried[..at], live) is some(so_far) and identical(plan, so_far)
    invariant every tail: Text {
      assigned_to(plan.routing, tail) == assigned_after(@tried[..at], live.routing, tail)
    }

    // The whole draft gets no further than this step does.
    proof stays_refused(@tried, live, at + 1)
    plan = step.applied_to(plan)
  }

  plan
}

fn Tried.applied_to(self, plan: Plan) -> Plan fails Problem {
  for i, tail in @step.tails() { check_unchanged(plan, tail, @assignments[i]) }
  if @step is :reinstatement(reinstatement) { check_still_cancelled(plan, reinstatement.flights) }
  with_step(plan, @step)
}

fn with_step(plan: Plan, step: DraftStep) -> Plan fails Problem {
  match step {
    :swap(swap) => with_swap(plan, swap)
    :cancellation(cancellation) => with_cancellation(plan, cancellation)
    :reinstatement(reinstatement) => with_reinstatement(plan, reinstatement)
  }
}

// Returns the aircraft whose flights the step changes.
fn DraftStep.tails(self) -> List<Str> {
  match self {
    :swap(swap) => [swap.aircraft, swap.other_aircraft]
    :cancellation(cancellation) => [cancellation.aircraft]
    :reinstatement(reinstatement) => [reinstatement.aircraft]
  }
}

// Once another draft has changed an aircraft's flights, a step with it may still be possible, but
// it isn't the one that the controller tried. Two drafts could both count on the same spare.
fn check_unchanged(plan: Plan, tail: Str, flights: [Text]) fails Problem {
  if flights_of(plan, tail) != flights { fail Problem(:draft_out_of_date, tail) }
}

// Two drafts could also both put back the same flight. The aircraft that got it is what has
// changed.
fn check_still_cancelled(plan: Plan, ids: [Text]) fails Problem {
  claim succeeds == every id in ids { cancelled_in(plan.routing).has(id) }
  claim if succeeds {
    every tail: Text {
      every id in ids { not assigned_to(plan.routing, tail).has(id) }
    }
  }

  network = plan.routing.network
  for id in ids {
    if plan.routing.slots[network.find_flight(id)] is some(slot) {
      fail Problem(:draft_out_of_date, network.airframes[slot.aircraft].tail)
    }
  }
}

fn flights_of(plan: Plan, tail: Str) -> List<Text> fails Problem {
  claim if succeeds { result == assigned_to(plan.routing, tail) }

  network = plan.routing.network
  plan.routing.rotations[network.find_aircraft(tail)].map(flight => network.legs[flight].id)
}

// `after` has each of the draft's steps made, in order, and no other change.
pub spec fn Draft.leads_to(self, live: Routing, after: Routing) -> Bool {
  every tail: Text {
    assigned_to(after, tail) == assigned_after(@tried, live, tail)
  }
}

// At each step, the aircraft that it names have just the flights that they had when it was tried,
// and no aircraft has a flight that it puts back.
pub spec fn Draft.is_up_to_date(self, live: Routing) -> Bool { are_up_to_date(@tried, live) }

spec fn are_up_to_date(steps: [Tried], live: Routing) -> Bool {
  last = steps.last() else return true
  earlier = steps[..steps.size - 1]
  are_up_to_date(earlier, live) and match last.step {
    :swap(swap) => last.assignments[0] == assigned_after(earlier, live, swap.aircraft)
      and last.assignments[1] == assigned_after(earlier, live, swap.other_aircraft)
    :cancellation(cancellation) =>
      last.assignments[0] == assigned_after(earlier, live, cancellation.aircraft)
    :reinstatement(reinstatement) => last.assignments[0]
        == assigned_after(earlier, live, reinstatement.aircraft)
      and are_unassigned_after(earlier, live, reinstatement.flights)
  }
}

spec fn are_unassigned_after(steps: [Tried], live: Routing, ids: [Text]) -> Bool {
  every tail: Text {
    every id in ids { not assigned_after(steps, live, tail).has(id) }
  }
}

// The ids of an aircraft's flights once these steps are made.
spec fn assigned_after(steps: [Tried], live: Routing, tail: Str) -> [Text] {
  last = steps.last() else return assigned_to(live, tail)
  earlier = steps[..steps.size - 1]
  own = assigned_after(earlier, live, tail)
  match last.step {
    :swap(swap) => {
      first = assigned_after(earlier, live, swap.aircraft)
      second = assigned_after(earlier, live, swap.other_aircraft)
      after_swap(swap, tail, own, first, second)
    }
    :cancellation(cancellation) => after_cancellation(cancellation, tail, own)
    :reinstatement(reinstatement) => after_reinstatement(reinstatement, tail, own)
  }
}

// What `applied_to` returns, or none if it refuses. It lets a proof follow a draft as it grows.
pub spec fn Draft.replayed_on(self, live: Plan) -> Plan? { replayed(@tried, live) }

spec fn replayed(steps: [Tried], live: Plan) -> Plan? {
  step = steps.last() else return live
  before = try replayed(steps[..steps.size - 1], live)
  step.applied_to(before) catch _ { return none }
}

proof fn stays_refused(steps: [Tried], live: Plan, count: Int) {
  require 0 <= count <= steps.size
  decreases steps.size
  claim if replayed(steps[..count], live) is none { replayed(steps, live) is none }

  if count < steps.size { stays_refused(steps[..steps.size - 1], live, count) }
}
