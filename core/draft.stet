// A draft keeps swaps, and no times. They're applied afresh to the live plan whenever the draft is
// looked at, so it follows the feeds, and accepting it can't undo a report.

import ./plan { Plan }
import ./problem { Problem }
import ./swap { Swap, keeps_history, with_swap }

// A swap, and the flights that its two aircraft had when it was tried.
type Step { swap: Swap, flights: List<Text>, other_flights: List<Text> }

// Swaps that a controller is trying, in order.
pub type Draft { steps: List<Step> }

export fn Draft.new() -> Draft { Draft { steps: [] } }

export fn Draft.swaps(self) -> List<Swap> { @steps.map(step => step.swap) }

// Removes the latest swap. Returns false if there was none.
export fn Draft.undo(edit self) -> Bool { @steps.pop() is not none }

// Adds a swap, and returns the plan that the whole draft then gives.
pub fn Draft.add(edit self, live: Plan, swap: Swap) -> Plan fails Problem {
  claim if fails { identical(self, old self) }
  claim if succeeds { keeps_history(live, result) }

  before = @applied_to(live)
  after = with_swap(before, swap)
  @steps.push(Step {
    swap,
    flights: flights_of(before, swap.aircraft),
    other_flights: flights_of(before, swap.other_aircraft),
  })

  after
}

// Returns what the live plan would be if the draft were accepted now.
pub fn Draft.applied_to(self, live: Plan) -> Plan fails Problem {
  claim if succeeds { keeps_history(live, result) }

  var plan = copy live
  for step in @steps {
    check_unchanged(plan, step.swap.aircraft, step.flights)
    check_unchanged(plan, step.swap.other_aircraft, step.other_flights)
    plan = with_swap(plan, step.swap)
  }

  plan
}

// Once another draft has changed an aircraft's flights, a swap with it may still be possible, but
// it isn't the one that the controller tried. Two drafts could both count on the same spare.
fn check_unchanged(plan: Plan, tail: Str, flights: [Text]) fails Problem {
  if flights_of(plan, tail) != flights { fail Problem(:draft_out_of_date, tail) }
}

fn flights_of(plan: Plan, tail: Str) -> List<Text> fails Problem {
  network = plan.routing.network
  plan.routing.rotations[network.find_aircraft(tail)].map(flight => network.legs[flight].id)
}
