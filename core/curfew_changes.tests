import ./comparison { compare }
import ./sample { curfew_plan, late_curfew_plan, report }

fn moved_at_east(flight: Str, movement: Movement, from: Int, to: Int) -> MovedCurfew {
  MovedCurfew { flight, airport: "EAST", movement, minute_before: from, minute_after: to }
}

test "a curfew is listed when it's first broken, when it moves, and when it's cleared" {
  broken = BrokenCurfew { flight: "A3", airport: "EAST", movement: :arrival, minute: 390 }
  expect compare(curfew_plan(), late_curfew_plan(150)).curfews == CurfewChanges { broken: [broken] }
  expect compare(late_curfew_plan(150), late_curfew_plan(150)).curfews == CurfewChanges {}
  expect compare(late_curfew_plan(150), late_curfew_plan(160)).curfews
    == CurfewChanges { moved: [moved_at_east("A3", :arrival, 390, 400)] }
  expect compare(late_curfew_plan(150), curfew_plan()).curfews
    == CurfewChanges { cleared: [broken] }
}

test "a departure breaks and clears a curfew as an arrival does" {
  held = curfew_plan([report("A2", :flight_delayed, 380)])
  broken: List<BrokenCurfew> = [
    BrokenCurfew { flight: "A2", airport: "EAST", movement: :departure, minute: 380 },
    BrokenCurfew { flight: "A3", airport: "EAST", movement: :arrival, minute: 530 },
  ]

  expect compare(curfew_plan(), held).curfews == CurfewChanges { broken }
  expect compare(held, curfew_plan()).curfews == CurfewChanges { cleared: broken }
}

test "a curfew is listed as moved only if its own minute changes" {
  held = curfew_plan([report("A2", :flight_delayed, 390)])
  left = held.after([report("A2", :departed, 380)])
  expect compare(held, left).curfews.moved
    == [moved_at_east("A2", :departure, 390, 380), moved_at_east("A3", :arrival, 540, 530)]
  expect compare(left, left.after([report("A2", :landed, 445)])).curfews.moved
    == [moved_at_east("A3", :arrival, 530, 535)]
}
