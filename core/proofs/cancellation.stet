// The steps from a run, which uses indexes, to a cancellation, which uses names.

part of cancellation

proof fn removal_makes_cancellation(
  before: Routing,
  cancellation: Cancellation,
  run: Run,
  after: Routing,
) {
  require identical(after.network, before.network)
  require is_run_of(before, cancellation, run), run.first <= run.last
  require every aircraft, own in before.rotations {
    after.rotations[aircraft]
      == if aircraft == run.aircraft { own[..run.first] + own[run.last + 1..] } else { own }
  }

  claim makes_cancellation(before, cancellation, after)

  ids = assigned_to(before, cancellation.aircraft)
  is_found_by_name(before, cancellation.aircraft, cancellation.first_flight, Slot {
    aircraft: run.aircraft,
    position: run.first,
  })

  is_found_by_name(before, cancellation.aircraft, cancellation.last_flight, Slot {
    aircraft: run.aircraft,
    position: run.last,
  })

  prove assigned_to(after, cancellation.aircraft) == ids[..run.first] + ids[run.last + 1..]
}

pub proof fn has_size_of_run(routing: Routing, cancellation: Cancellation, run: Run) {
  require is_run_of(routing, cancellation, run)
  claim count_cancelled(routing, cancellation) == run.last + 1 - run.first
}
