// Works out quickly how many minutes a swap or a cancellation would save, by timing only the
// flights that it reaches. A ranking uses this to choose among many, and makes those that it
// chooses in full.

import graph { Graph }
import ./cancellation { Run, flights_in }
import ./curfew { clears_curfew }
import ./network { AircraftIndex, FlightIndex }
import ./plan { Plan, Times, crews_passed_on, times_on }
import ./routing { Slot }
import ./step { flights_from }
import ./swap { Cut }
import ./timeline { minutes_late }

pub type Trial {
  plan: read Plan,
  // Links each flight to those that wait for it.
  followers: Graph,
  // Each flight's position in the routing's order.
  ranks: List<u32>,

  // The rest is scratch space. Between trials the times are the plan's, and nothing is queued.
  times: List<Times>,
  retimed: List<FlightIndex> = [],
  queued_ranks: Heap<u32> = Heap(),
  is_queued: List<Bool>,
}

pub fn Trial.new(plan: read Plan) -> Trial {
  var ranks = List.filled(plan.times.size, u32(0))
  for rank, flight in plan.routing.order { ranks[flight] = u32(rank) }

  Trial {
    plan,
    followers: plan.routing.waits_for().reversed(),
    ranks,
    times: copy plan.times,
    is_queued: List.filled(plan.times.size, false),
  }
}

// The answer means nothing for a swap that would make flights wait in a circle.
//
// In any other swap, the two flights that bring the aircraft to the cut keep their times, or one of
// them would be waiting for a flight that now waits for it. Those are the only links that change,
// so the old order still serves for the flights that have to be timed again.
pub fn Trial.saving_of_swap(edit self, cut: Cut) -> Int {
  plan = @plan
  for slot in [cut.first, cut.second] {
    if flights_from(plan, slot).first() is some(flight) { @enqueue(flight) }
  }

  @retime(flight => aircraft_after(plan, cut, flight))
  @restore()
}

// Returns none unless cancelling the run would save minutes or clear a curfew. The old order serves
// here too, since every flight that's waited for afterwards was waited for before, if not directly.
pub fn Trial.saving_of_helpful_cancellation(edit self, run: Run) -> Int? {
  plan = @plan
  network = plan.routing.network
  for flight in flights_in(plan, run) { @enqueue(flight) }
  if plan.routing.rotations[run.aircraft].get(run.last + 1) is some(next) { @enqueue(next) }
  @retime(flight => aircraft_without(plan, run, flight))

  // The run's own entries are put back first, so that they aren't counted as new times.
  var saved = 0, clears = false
  for flight in flights_in(plan, run) {
    leg = network.legs[flight]
    @times[flight] = plan.times[flight]
    saved += minutes_late(leg, plan.times[flight]) - leg.cancellation_cost
    clears = clears or clears_curfew(network, flight, plan.times[flight], none)
  }

  clears = clears
    or @retimed.any(flight => clears_curfew(network, flight, plan.times_of(flight), @times[flight]))
  saved += @restore()
  if saved > 0 or clears { saved } else { none }
}

// Times the queued flights again, and those that wait for any whose times change.
fn Trial.retime(edit self, aircraft_of: fn(FlightIndex) -> (AircraftIndex, FlightIndex?)?) {
  plan = @plan
  while @queued_ranks.pop((a, b) => a < b) is some(rank) {
    flight: FlightIndex = plan.routing.order[rank]
    @is_queued[flight] = false

    times = match aircraft_of(flight) {
      some((aircraft, inbound)) =>
        times_on(plan.routing, plan.progress, plan.first_open, @times, flight, aircraft, inbound)
      none => crews_passed_on(plan.routing, @times, flight)
    }

    if times == @times[flight] { continue }

    @times[flight] = times
    @retimed.push(flight)
    for edge in @followers.first_edge(flight)..@followers.first_edge(flight + 1) {
      @enqueue(@followers.targets[edge])
    }
  }
}

// Puts the plan's times back, and returns the minutes that the new ones saved.
fn Trial.restore(edit self) -> Int {
  plan = @plan
  var saved = 0
  while @retimed.pop() is some(flight) {
    leg = plan.routing.network.legs[flight]
    if not plan.routing.is_cancelled(flight) {
      saved += minutes_late(leg, plan.times[flight]) - minutes_late(leg, @times[flight])
    }

    @times[flight] = plan.times[flight]
  }

  saved
}

fn Trial.enqueue(edit self, flight: FlightIndex) {
  if @is_queued[flight] { return }
  @is_queued[flight] = true
  @queued_ranks.push(@ranks[flight], (a, b) => a < b)
}

// Returns a flight's aircraft after the swap, and the flight that brings it, or none if it's
// cancelled.
fn aircraft_after(plan: Plan, cut: Cut, flight: FlightIndex) -> (AircraftIndex, FlightIndex?)? {
  slot = try plan.routing.slots[flight]
  for (from, to) in [(cut.first, cut.second), (cut.second, cut.first)] {
    if slot.aircraft == from.aircraft and slot.position >= from.position {
      return (to.aircraft, plan.routing.inbound(if slot == from { to } else { slot }))
    }
  }

  (slot.aircraft, plan.routing.inbound(slot))
}

// The same, once the run is cancelled.
fn aircraft_without(plan: Plan, run: Run, flight: FlightIndex) -> (AircraftIndex, FlightIndex?)? {
  var slot = try plan.routing.slots[flight]
  if slot.aircraft == run.aircraft {
    if run.first <= slot.position <= run.last { return none }
    if slot.position == run.last + 1 { slot.position = run.first }
  }

  (slot.aircraft, plan.routing.inbound(slot))
}
