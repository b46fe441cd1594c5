# Notes

## Open questions
None.

## Rules that always hold
1. An aircraft always departs from the airport where it last landed.
2. Every flight is either cancelled or on exactly one aircraft, so no step loses a flight or doubles one.
3. No flight that has left is cancelled, and no step moves one or changes its times.
4. Every flight that hasn't left departs at the earliest minute that its schedule, aircraft, crew and the current minute allow. A cancelled flight holds nothing by its own times, and never frees a crew that's still on an earlier flight.
5. A recorded actual time never moves.
6. A draft changes nothing live until it's accepted, and whatever is refused changes nothing at all.
7. Every takeoff or landing at a closed airport is listed, and no other. A comparison or ranked step lists every one that it moves to a closed minute.
8. A swap or a cancellation saves the minutes that its ranking says, and no better one is left out.
9. No estimate, live or in a draft, is before the current minute, except on a flight that has landed, or whose aircraft has left on a later one.
10. Cancelling a run, and putting it straight back where it was, gives the plan that there was before.

## Other rules
These are the ones that neither SPEC.md nor README.md gives.

### Schedules
- A time has to fit in a signed 32-bit number, though estimates may run past the last such time. A flight's length, a ground time, a crew connection and a cancellation cost are each from 0 to 65,535 minutes.
- An aircraft needs no ground time before its first flight on the board. To hold it, report it as delayed.
- A crew connection may join two airports, as when a crew travels by road. Its minutes have to cover that.
- A console that doesn't care about fleets leaves every fleet's name empty.

### Reports
- An aircraft's delay doesn't end at takeoff. The console reports its release, as a delay until an earlier minute.
- Of two actual times that conflict, the one that's already recorded stays, so a wrong one needs a new board. The same actual time may be reported again.
- An actual time is accepted even if it's before the aircraft or the crew seems to have arrived, since a feed may have lost a message. It may be before or after the current minute, and doesn't set it.
- An expected or actual arrival is refused if it's before a recorded departure.
- A delay for a flight with a recorded departure, or an expected arrival for one with both actual times, is accepted and changes no time.
- Until a board has had a current minute, the time holds no flight. That report's subject is ignored, so its refusal names "the clock".

### Flights that have left
- A step is refused if a flight that it would move, cancel or put others before has left. So is a draft with such a step, even if the flight left after it was tried. The refusal names the first flight, from the step's place on, that has an actual time.
- A flight that's only overdue hasn't left, so a step can still change it.
- A flight that has left breaks a curfew as any other does, even at a time that's only a guess.

### Swaps
- In a swap, a flight keeps its crews and its own delay, and an aircraft's delay stays with the aircraft.

### Cancelled flights
- A cancellation's first and last flights may be the same. It's refused if either isn't that aircraft's, or if the last comes before the first. A run that ends the aircraft's day may leave it anywhere.
- A flight that waits for a crew by way of cancelled flights uses its own connection's minutes. If no flight was to bring that crew, the connection holds nothing.
- A cancelled flight breaks no curfew, so a comparison lists those that it broke as cleared. Any that it breaks when it's put back are listed as broken.
- A cancelled flight's departure, expected arrival or landing is refused as cancelled. So is a swap, cancellation or ranking that names it, or a reinstatement that's to go before it.
- Reports go by the live plan. A flight that's only cancelled in a draft still takes them, and one that's only put back in a draft is still cancelled.
- A reinstatement is refused if it has no flights, or has one that isn't cancelled, or if the flight to go before isn't that aircraft's. Its flights needn't have been cancelled together.
- A flight that one draft puts back and then cancels isn't listed in its comparison.
- `may_lack_crew` lists a flight even if it has left, or an earlier comparison listed it.
- A schedule can't have a flight that's already cancelled.

### Circles
- A schedule or a step is refused if flights would wait for each other in a circle. That counts flights that have left, and waits for a crew by way of cancelled flights. The refusal names a flight that isn't cancelled.

### Drafts that are out of date
- A draft is out of date only while an aircraft of one of its steps has other flights than when that step was tried, or a flight that it puts back is no longer cancelled. So it can't be accepted twice in a row, unless its steps undo each other. But an accepted cancellation can be accepted again once its flights are back where they were.
- The refusal names the aircraft that has the other flights, or the flight that's already back. A draft that names a flight that has since been cancelled is refused as out of date, and not as cancelled.
- A draft holds only names, so it can be used with a board that was loaded again, even if its flights have other times or airports there.

### Curfews
- A closed airport holds no flight. The flight keeps its time, and the curfew is listed as broken. That's shown beside a step's minutes, and doesn't change its rank.
- A curfew is listed as moved whether its new minute is earlier or later, and even if that's in another closure.
