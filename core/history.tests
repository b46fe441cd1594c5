import ./plan { Plan }
import ./progress { Report }
import ./sample { day, report }

fn after_both(first: Report, second: Report) -> Plan {
  Plan.of(day()).after([report("A1", :departed, 100), first]).after([second])
}

test "of two actual times that conflict, the one that comes second is refused" {
  (a, b) = each(
    (report("A1", :landed, 250), report("A2", :departed, 249)),
    (report("A1", :landed, 250), report("A3", :departed, 249)),
    (report("A2", :departed, 250), report("A3", :departed, 249)),
    (report("A2", :departed, 250), report("A3", :landed, 249)),
    (report("A2", :landed, 250), report("A3", :departed, 249)),
    (report("A2", :landed, 250), report("A3", :landed, 249)),
  )

  (first, second) = each((a, b), (b, a))
  expect after_both(first, second) fails problem
    and problem == Problem(:out_of_order, second.subject)
}

test "a departure that comes after its landing is blamed, unless that landing conflicts too" {
  plan = Plan.of(day()).after([report("A2", :landed, 260)])
  (minute, blamed) = each((201, "A2"), (260, "A2"), (261, "A1"))
  expect plan.after([report("A1", :landed, minute), report("A2", :departed, 200)]) fails problem
    and problem == Problem(:out_of_order, blamed)
}

test "an actual time doesn't conflict with an equal one, an estimate, or another aircraft's" {
  other = each(
    report("A1", :landed, 249),
    report("A1", :arrival_expected, 250),
    report("B1", :departed, 250),
  )

  expect after_both(other, report("A2", :departed, 249)) succeeds
}

test "a rotation is open after its last actual time, even if earlier ones were lost" {
  plan = Plan.of(day()).after([report("A1", :departed, 100), report("A3", :departed, 300)])
  expect plan.first_open == [3, 0, 0]
  expect plan.after([report("B2", each(:departed, :landed), 190)]).first_open == [3, 2, 0]
}
