# Notes

## Open questions
SPEC.md is silent on these. Each says what the library does for now.

- **Does a closed airport hold a flight?** No. SPEC.md names only the schedule, the aircraft and the crew as limits on a departure, so the flight keeps its time and is listed as a broken curfew.
- **How does a delay come in?** As a report that a flight or an aircraft can't leave before some minute. A flight's delay counts as part of its schedule, and stays with it in a swap. An aircraft's delay stays with the aircraft.
- **Can a wrong actual time be corrected?** Not on the same board, since actual times never move. The console loads a new board and sends its reports again.
- **Which minutes does a swap save?** Minutes of late arrival, added up over all flights. Every flight counts the same, and a broken curfew is shown beside the minutes and doesn't change the rank.
- **May any aircraft fly any flight?** Only a flight of its own fleet. A console that doesn't care leaves every fleet's name empty.

## Rules that always hold
1. An aircraft always departs from the airport where it last landed.
2. Every flight has exactly one aircraft. No swap loses a flight, doubles one, or moves one that has left.
3. Each estimated departure is the earliest minute that its schedule, aircraft and crew allow.
4. A recorded actual time never moves.
5. A draft changes nothing live until it's accepted, and whatever is refused changes nothing at all.
6. Every takeoff or landing at a closed airport is listed, and no other.
7. A swap saves the minutes that the ranking says, and no better swap is left out.
