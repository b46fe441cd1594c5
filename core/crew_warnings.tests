import ./cancellation { with_cancellation }
import ./comparison { compare }
import ./reinstatement { with_reinstatement }
import ./sample { cancellation_of, day_with, reinstatement_of, report }
import ./schedule { CrewConnection }

test "a crew is followed through cancelled flights, but not through one that's flown" {
  start = Plan.of(day_with((edit s) => {
    s.flights.reverse()
    s.crew_connections = [("B2", "A1"), ("A1", "A2"), ("A2", "A3")].map(
      ((inbound, outbound)) => CrewConnection { inbound, outbound, minutes: 0 }
    )
  }))

  first_trip = cancellation_of("B", "B1", "B2")
  expect compare(start, with_cancellation(start, first_trip)).may_lack_crew == ["A1"]

  before = with_cancellation(start, cancellation_of("A", "A1", "A2"))
  expect compare(before, with_cancellation(before, first_trip)).may_lack_crew == ["A3"]
}

test "a crew is followed onward to a flight that has left, but not through one that's yet to" {
  start = Plan.of(day_with((edit s) => {
    s.flights.reverse()
    s.crew_connections = [("A1", "A2"), ("A2", "B2"), ("B2", "A3")].map(
      ((inbound, outbound)) => CrewConnection { inbound, outbound, minutes: 0 }
    )
  }))

  (reported, has_gone) = each(("B1", false), ("B2", true), ("B3", true), ("A3", false))
  before = with_cancellation(start, cancellation_of("A", "A1", "A2"))
    .after([report(reported, each(:departed, :landed), 300)])
  after = with_reinstatement(before, reinstatement_of("SPARE", ["A1"]))
  expect compare(before, after).may_lack_crew.join(" ") == if has_gone { "A1" } else { "" }
}
