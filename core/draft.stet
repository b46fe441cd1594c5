// A draft keeps swaps, and no times. They're applied afresh to the live plan whenever the draft is
// looked at, so it follows the feeds, and accepting it can't undo a report.

import ./plan { Plan }
import ./problem { Problem }
import ./routing { Routing, assigned_to }
import ./swap { Swap, after_swap, keeps_history, with_swap }

// A swap, and the flights that its two aircraft had when it was tried.
type Step { swap: Swap, flights: List<Text>, other_flights: List<Text> }

// Swaps that a controller is trying, in order.
pub type Draft { steps: List<Step> }

export fn Draft.new() -> Draft {
  claim result.steps.is_empty()

  Draft { steps: [] }
}

export fn Draft.swaps(self) -> List<Swap> {
  claim result.size == @steps.size and every i, swap in result { swap == @steps[i].swap }

  @steps.map(step => step.swap)
}

// Removes the latest swap. Returns false if there was none.
export fn Draft.undo(edit self) -> Bool {
  claim result == not (old @steps).is_empty()
  claim @steps == (old @steps)[..(old @steps).size - Int(result)]

  @steps.pop() is not none
}

// Adds a swap, and returns the plan that the whole draft then gives.
pub fn Draft.add(edit self, live: Plan, swap: Swap) -> Plan fails Problem {
  claim if fails { identical(self, old self) }
  claim if succeeds { keeps_history(live, result) }
  claim if succeeds { @swaps() == (old self).swaps() + [swap] }
  claim (old @steps).is_prefix_of(@steps)
  claim if succeeds { @replayed_on(live) is some(plan) and identical(result, plan) }

  before = @applied_to(live)
  after = with_swap(before, swap)
  @steps.push(Step {
    swap,
    flights: flights_of(before, swap.aircraft),
    other_flights: flights_of(before, swap.other_aircraft),
  })

  // Applying the new step afresh gives the same plan.
  spec step = @steps[@steps.size - 1]
  prove if step.applied_to(before) returns plan { identical(plan, after) }
  after
}

// Returns what the live plan would be if the draft were accepted now.
pub fn Draft.applied_to(self, live: Plan) -> Plan fails Problem {
  claim if succeeds { keeps_history(live, result) }
  claim if succeeds {
    @is_up_to_date(live.routing) and @leads_to(live.routing, result.routing)
  }

  claim succeeds == (@replayed_on(live) is not none)
  claim if succeeds { @replayed_on(live) is some(plan) and identical(result, plan) }

  var plan = copy live
  for at, step in @steps {
    invariant replayed(@steps[..at], live) is some(so_far) and identical(plan, so_far)
    invariant every tail: Text {
      assigned_to(plan.routing, tail) == assigned_after(@steps[..at], live.routing, tail)
    }

    // The whole draft gets no further than this step does.
    proof stays_refused(@steps, live, at + 1)
    plan = step.applied_to(plan)
  }

  plan
}

fn Step.applied_to(self, plan: Plan) -> Plan fails Problem {
  check_unchanged(plan, @swap.aircraft, @flights)
  check_unchanged(plan, @swap.other_aircraft, @other_flights)
  with_swap(plan, @swap)
}

// Once another draft has changed an aircraft's flights, a swap with it may still be possible, but
// it isn't the one that the controller tried. Two drafts could both count on the same spare.
fn check_unchanged(plan: Plan, tail: Str, flights: [Text]) fails Problem {
  if flights_of(plan, tail) != flights { fail Problem(:draft_out_of_date, tail) }
}

fn flights_of(plan: Plan, tail: Str) -> List<Text> fails Problem {
  claim if succeeds { result == assigned_to(plan.routing, tail) }

  network = plan.routing.network
  plan.routing.rotations[network.find_aircraft(tail)].map(flight => network.legs[flight].id)
}

// `after` has each of the draft's swaps made, in order, and no other change.
pub spec fn Draft.leads_to(self, live: Routing, after: Routing) -> Bool {
  every tail: Text {
    assigned_to(after, tail) == assigned_after(@steps, live, tail)
  }
}

// At each swap, both aircraft have just the flights that they had when it was tried.
pub spec fn Draft.is_up_to_date(self, live: Routing) -> Bool { are_up_to_date(@steps, live) }

spec fn are_up_to_date(steps: [Step], live: Routing) -> Bool {
  step = steps.last() else return true
  earlier = steps[..steps.size - 1]
  are_up_to_date(earlier, live)
    and step.flights == assigned_after(earlier, live, step.swap.aircraft)
    and step.other_flights == assigned_after(earlier, live, step.swap.other_aircraft)
}

// The ids of an aircraft's flights once these steps' swaps are made.
spec fn assigned_after(steps: [Step], live: Routing, tail: Str) -> [Text] {
  step = steps.last() else return assigned_to(live, tail)
  earlier = steps[..steps.size - 1]
  first = assigned_after(earlier, live, step.swap.aircraft)
  second = assigned_after(earlier, live, step.swap.other_aircraft)
  after_swap(step.swap, tail, assigned_after(earlier, live, tail), first, second)
}

// What `applied_to` returns, or none if it refuses. It lets a proof follow a draft as it grows.
pub spec fn Draft.replayed_on(self, live: Plan) -> Plan? { replayed(@steps, live) }

spec fn replayed(steps: [Step], live: Plan) -> Plan? {
  step = steps.last() else return live
  before = try replayed(steps[..steps.size - 1], live)
  step.applied_to(before) catch _ { return none }
}

proof fn stays_refused(steps: [Step], live: Plan, count: Int) {
  require 0 <= count <= steps.size
  decreases steps.size
  claim if replayed(steps[..count], live) is none { replayed(steps, live) is none }

  if count < steps.size { stays_refused(steps[..steps.size - 1], live, count) }
}
