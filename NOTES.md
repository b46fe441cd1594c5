# Notes

## Open questions
SPEC.md is silent on these. Each says what the library does for now.

- **Does a closed airport hold a flight?** No. SPEC.md names only the schedule, the aircraft and the crew as limits on a departure, so the flight keeps its time and is listed as a broken curfew.
- **How does a delay come in?** As a report that a flight or an aircraft can't leave before some minute. A flight's delay counts as part of its schedule, and stays with it in a swap. An aircraft's delay stays with the aircraft.
- **Can a wrong actual time be corrected?** Not on the same board, since actual times never move. The console loads a new board and sends its reports again.
- **Should a departure wait for its aircraft's last landing to be recorded?** It doesn't, since a feed may have lost that message. But the earlier flight keeps its estimates. If it was delayed until 08:20 and the next one left at 03:25, it's still shown at 08:20, and still holds its crew. Refusing the departure would rule that out, but one lost message would then block the aircraft's later actual times.
- **Does an aircraft's delay end when it takes off?** No, only when the console reports an earlier minute. An aircraft that's delayed until 10:00, and is mended and leaves at 07:00, still has its next flight held until 10:00. Ending it at takeoff would mend that, but would also drop a delay that's meant for after the landing, if the departure's message came late.
- **Should the library know the time?** It has no clock, so an overdue flight keeps its estimate until a report moves it. A swap that's ranked at noon may count on a flight leaving at 07:00, and so overstate its saving, unless the console reports each overdue flight as delayed until now. The alternative is a report of the current minute, which no estimate could be before.
- **Should `accept` refuse a draft that has got worse?** It doesn't. Reports that come in after a swap is tried can make it cost minutes or break a curfew, and `accept` only says so afterward. A console can call `compare` just before.
- **Will a board hold more than one day?** It may, but ranking a large one then takes up to minutes (see README.md). Only pairing flights within some hours of each other would limit that, and could miss a better swap.
- **Which minutes does a swap save?** Minutes of late arrival, added up over all flights. Every flight counts the same, and a broken curfew is shown beside the minutes and doesn't change the rank.
- **May any aircraft fly any flight?** Only a flight of its own fleet. A console that doesn't care leaves every fleet's name empty.

## Rules that always hold
1. An aircraft always departs from the airport where it last landed.
2. Every flight has exactly one aircraft. No swap loses a flight, doubles one, or moves one that has left.
3. Each estimated departure is the earliest minute that its schedule, aircraft and crew allow.
4. A recorded actual time never moves.
5. A draft changes nothing live until it's accepted, and whatever is refused changes nothing at all.
6. Every takeoff or landing at a closed airport is listed, and no other.
7. A swap saves the minutes that the ranking says, and no better swap is left out.

## Other rules
- A time has to fit in a signed 32-bit number. A flight's length, a ground time and a crew connection are each from 0 to 65,535 minutes. Estimates may run past the last such time.
- A flight takes its scheduled length, unless an expected or actual arrival says otherwise. No estimate is earlier than the scheduled departure.
- An aircraft needs no ground time before its first flight on the board. To hold it, report it as delayed.
- An aircraft's delay holds each of its flights that has no recorded departure, unless a later one of them left before the delay's minute. Such a flight was flown, and the feed lost its message.
- A crew connection may join two airports, as when a crew travels by road. Its minutes have to cover that.
- Crews stay with their flights in a swap.
- A schedule or a swap is refused if flights would wait for each other in a circle, even if some have left.
- An actual time is refused if it would put its aircraft's actual times out of the order of its flights. Of two that conflict, the one that's already recorded stays.
- Otherwise an actual departure is accepted even if it's before the aircraft or the crew seems to have arrived, since a feed may have lost a message. It doesn't pull earlier flights' estimates back.
- An expected or actual arrival is refused until the departure is recorded, or if it's before that. The same actual time may be reported again.
- A delay for a flight that has left, or an expected arrival for one that has landed, is accepted and changes no time.
- A flight that has left breaks a curfew as an estimated one does. A flight that leaves and arrives in closing hours is listed twice.
- A swap is refused if any flight that it would move has left.
- A draft is refused once one of its aircraft has other flights than when its swap was tried. So it can't be accepted twice in a row, unless its swaps cancel out and change nothing. Reports of delays don't make it out of date, and `accept` returns what it saved in the end, which may be less than when it was tried.
- A draft holds only names, so it can be used with a board that was loaded again, even if its flights have other times or airports there.
- Of two swaps that save the same, the one that moves fewer flights ranks first.
