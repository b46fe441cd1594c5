# Notes

## Open questions
None.

## Rules that always hold
1. An aircraft always departs from the airport where it last landed.
2. Every flight has exactly one aircraft. No swap loses a flight, doubles one, or moves one that has left.
3. Each estimated departure is the earliest minute that its schedule, aircraft, crew and the current minute allow.
4. A recorded actual time never moves.
5. A draft changes nothing live until it's accepted, and whatever is refused changes nothing at all.
6. Every takeoff or landing at a closed airport is listed, and no other.
7. A swap saves the minutes that the ranking says, and no better swap is left out.
8. No estimate, live or in a draft, is before the current minute, except on a flight whose aircraft has left on a later one.

## The current minute
- It comes as a report, with the range of any other time, and is kept or refused with its batch. Its subject is ignored, so a refusal names "the clock".
- The latest one replaces the last, even if it's earlier. Until a board has had one, the time holds no flight.
- A flight with no recorded departure leaves at the current minute or later. One that has left, and has no recorded landing, arrives at it or later, even if it was expected earlier. These delays carry through turnarounds and crews as any other does.
- The current minute doesn't hold a flight once a later flight of its aircraft has a recorded departure, at whatever minute. Such a flight still waits for its crews, whose flights may be slipping.
- An actual time may be before or after the current minute, and doesn't set it. The passing of time never makes an estimate actual.
- Every call that takes a draft uses the board's current minute as it is at that call. The passing of time doesn't put a draft out of date, and an overdue flight can still be swapped.

## Other rules
- A time has to fit in a signed 32-bit number. A flight's length, a ground time and a crew connection are each from 0 to 65,535 minutes. Estimates may run past the last such time.
- A flight takes its scheduled length, unless an expected or actual arrival says otherwise. No estimate is earlier than the scheduled departure.
- A closed airport holds no flight. The flight keeps its time, and the curfew is listed as broken.
- A delay is a report that a flight or an aircraft can't leave before some minute. A flight's delay counts as part of its schedule, and stays with it in a swap. An aircraft's delay stays with the aircraft.
- An aircraft's delay doesn't end at takeoff. The console reports its release, as a delay until an earlier minute.
- An aircraft needs no ground time before its first flight on the board. To hold it, report it as delayed.
- An aircraft's delay holds each of its flights that has no recorded departure, unless a later one of them left before the delay's minute. Such a flight was flown, and the feed lost its message.
- A crew connection may join two airports, as when a crew travels by road. Its minutes have to cover that.
- An aircraft flies only flights of its own fleet, so swaps stay within a fleet. A console that doesn't care leaves every fleet's name empty.
- Crews stay with their flights in a swap.
- A schedule or a swap is refused if flights would wait for each other in a circle, even if some have left.
- An actual time is refused if it would put its aircraft's actual times out of the order of its flights. Of two that conflict, the one that's already recorded stays.
- A wrong actual time needs a new board.
- Otherwise an actual departure is accepted even if it's before the aircraft or the crew seems to have arrived, since a feed may have lost a message. The current minute stops holding the aircraft's earlier flights, but nothing else pulls their estimates back, and they still hold their crews.
- An expected or actual arrival is refused until the departure is recorded, or if it's before that. The same actual time may be reported again.
- A delay for a flight that has left, or an expected arrival for one that has landed, is accepted and changes no time.
- A flight that has left breaks a curfew as an estimated one does. A flight that leaves and arrives in closing hours is listed twice.
- A swap is refused if any flight that it would move has left.
- A draft is refused once one of its aircraft has other flights than when its swap was tried. So it can't be accepted twice in a row, unless its swaps cancel out and change nothing. Reports of delays don't make it out of date.
- A draft that has got worse may be accepted. `accept` returns what it saved or cost in the end.
- A draft holds only names, so it can be used with a board that was loaded again, even if its flights have other times or airports there.
- Minutes saved are minutes of late arrival, with every flight counting the same. A broken curfew is shown beside the minutes, and doesn't change the rank.
- A large board is for one day, and rankings look at every swap.
- Of two swaps that save the same, the one that moves fewer flights ranks first.
