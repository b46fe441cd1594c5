import ./sample { cancellation_of, day, day_with, report }
import ./schedule { Closure }

fn summary(plan: Plan) -> List<Text> {
  best_cancellations(plan, 99).map(each => {
    "{each.cancellation.first_flight}-{each.cancellation.last_flight}: {each.minutes_saved}"
  })
}

test "a cancellation that saves nothing isn't listed, even if it's free" {
  expect summary(Plan.of(day())).is_empty()
  expect summary(Plan.of(day_with((edit s) => { s.flights[2].cancellation_cost = 0 }))).is_empty()
}

test "a tie goes to fewer flights, and then to the first flight in the schedule" {
  plan = Plan.of(day_with((edit s) => {
    for edit flight in s.flights { flight.cancellation_cost = 0 }
    s.flights.reverse()
  })).after([report("A3", :flight_delayed, 310), report("B3", :flight_delayed, 410)])

  expect summary(plan)
    == ["B3-B3: 10", "A3-A3: 10", "B2-B3: 10", "A2-A3: 10", "B1-B3: 10", "A1-A3: 10"]
}

test "a cancellation is listed if it only clears another aircraft's curfew, through a crew" {
  works = Closure { from: 460, until: 470, is_daily: false }
  plan = Plan.of(day_with((edit s) => s.airports[2].closures.push(works)))
    .after([report("A1", :departed, 220)])
  expect summary(plan) == ["A2-A3: -135", "B3-B3: -165", "B2-B3: -345", "B1-B3: -525"]
}

test "a cancellation is listed with the curfew that it breaks, by bringing a flight forward" {
  works = Closure { from: 290, until: 310, is_daily: false }
  plan = Plan.of(day_with((edit s) => s.airports[0].closures.push(works)))
    .after([report("A1", :flight_delayed, 400)])
  best = best_cancellations(plan, 1)[0]
  expect best.cancellation == cancellation_of("A", "A1", "A2")
  expect best.curfews.broken.map(each => (each.flight, each.minute)) == [("A3", 300)]
}
