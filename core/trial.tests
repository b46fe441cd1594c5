import ./comparison { compare }
import ./sample { day, report }
import ./swap { swapped }

test "a trial saves what the full swap does, however many came before it" (delays: [u8; 4]) {
  plan = Plan.of(day()).after([
    report("A1", :flight_delayed, 100 + delays[0]),
    report("B2", :flight_delayed, 190 + delays[1]),
    report("A", :aircraft_delayed, 3 * Int(delays[2])),
    report("SPARE", :aircraft_delayed, 2 * Int(delays[3])),
  ])

  at_hub = [(0, 0), (0, 2), (1, 0), (1, 2), (2, 0)].map(((aircraft, position)) => Slot {
    aircraft,
    position,
  })

  var trial = Trial(plan)
  for first in at_hub {
    for second in at_hub.filter(slot => slot.aircraft != first.aircraft) {
      cut = Cut { first, second }
      expect trial.saving_of_swap(cut) == compare(plan, swapped(plan, cut)).minutes_saved
    }
  }
}
