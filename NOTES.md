# Notes

## Open questions
None.

## Rules that always hold
1. An aircraft always departs from the airport where it last landed.
2. Every flight is either cancelled or on exactly one aircraft. No flight that has left is cancelled. No step loses a flight or doubles one, or moves or changes the times of one that has left.
3. Every flight that hasn't left departs at the earliest minute that its schedule, aircraft, crew and the current minute allow. A cancelled flight holds nothing by its own times, and never frees a crew that's still on an earlier flight.
4. A recorded actual time never moves.
5. A draft changes nothing live until it's accepted, and whatever is refused changes nothing at all.
6. Every takeoff or landing at a closed airport is listed, and no other. A comparison or ranked step lists every one that it moves to a closed minute.
7. A swap or a cancellation saves the minutes that its ranking says, and no better one is left out.
8. No estimate, live or in a draft, is before the current minute, except on a flight that has landed, or whose aircraft has left on a later one.
9. Cancelling a run, and putting it straight back where it was, gives the plan that there was before.

## Flights that have left
- A flight has left once it, or a later flight of its aircraft, has any actual time. A refusal for that names the first flight, from the step's place on, that has one.
- A landing needs no recorded departure. The departure may be reported afterwards, and is refused if it's later than the landing.
- If a flight has left and its departure is unreported, that's estimated as early as its schedule, its own delay and its aircraft's previous flight allow, but never after its recorded landing. No aircraft's delay, crew or current minute holds it.
- Such a flight still holds those that wait for it, even if it's estimated to land after its aircraft's next actual time, and it counts towards a circle.

## The current minute
- It comes as a report, with the range of any other time, and is kept or refused with its batch. Its subject is ignored, so a refusal names "the clock".
- The latest one replaces the last, even if it's earlier. Until a board has had one, the time holds no flight.
- A flight that hasn't left departs at the current minute or later. One with a recorded departure, and no recorded landing, arrives at it or later, even if it was expected earlier. These delays carry through turnarounds and crews as any other does.
- The current minute doesn't hold a flight once it has landed, or a later flight of its aircraft has any actual time, at whatever minute.
- An actual time may be before or after the current minute, and doesn't set it. The passing of time never makes an estimate actual.
- Every call that takes a draft uses the board's current minute as it is at that call. The passing of time doesn't put a draft out of date, and an overdue flight can still be swapped.

## Cancelling
- A cancellation names an aircraft, and the first and last of a run of its flights, which may be the same. The whole run is cancelled.
- It's refused if either flight isn't that aircraft's, if the last comes before the first, if the aircraft has left on the first or any later flight, or if its next flight would leave from an airport where it isn't. A run that ends its day may leave it anywhere.
- A draft's swaps, cancellations and reinstatements mix in any order, and each applies to what the earlier ones left. Undo removes the latest of any kind.
- A cancelled flight has no aircraft or times, isn't in the timeline, and breaks no curfew. It counts as its cost in minutes late, in place of its delay. That's 180, unless the schedule gives it one from 0 to 65,535.
- A flight whose crew was to arrive on a cancelled one waits instead for every flight that was to bring that one a crew, and so on back through other cancelled flights. It uses its own connection's minutes. If there's no such flight, that connection holds nothing. These waits count towards a circle, whose refusal names a flight that isn't cancelled.
- A delay for a cancelled flight is accepted, and changes nothing until the flight is put back. A departure, expected arrival or landing is refused as cancelled, as is a swap, cancellation or ranking that names it, or a reinstatement that's to go before it. But a draft that already named it is refused as out of date.
- A flight that's only cancelled in a draft still takes reports. Once it or a later flight of its aircraft has left, the draft is refused.
- A comparison lists newly cancelled flights apart from changed ones, and the curfews that they broke as cleared. It also lists each uncancelled flight whose crew was to come on a newly cancelled one, directly or by way of other cancelled ones, even if it has left or was listed before. Both lists are in the schedule's order, with no flight twice.
- The ranking of cancellations has those that save minutes or clear a curfew, even at a cost. Most minutes saved comes first, then fewest flights cancelled, then the one whose first flight the schedule lists first.
- A schedule can't have a flight that's already cancelled.

## Putting flights back
- A reinstatement names any aircraft, some cancelled flights in the order that they're to be flown, and which of that aircraft's flights they go just before. Without that one, they go at the end of its day. They needn't have been cancelled together.
- It's refused if it has no flights, has one twice or one that isn't cancelled, if the flight to go before isn't that aircraft's, or if the aircraft has left on that flight or a later one. It's also refused for another fleet's flight, if any flight would leave from an airport where the aircraft isn't, or if flights would wait in a circle.
- A flight that's put back is an ordinary flight again, and counts its minutes late in place of its cost. Its latest delay holds it, even one reported while it was cancelled. Its crew connections hold as the schedule gave them.
- A flight that's only put back in a draft is still cancelled live, so its departure or landing is refused.
- A draft is out of date while a flight that it puts back is no longer cancelled. The refusal names the aircraft that has it.
- A comparison lists these flights apart from changed ones, with their aircraft and times, in the schedule's order, and the curfews that they break as broken. It lists one for its crew too, if that crew was to arrive on a flight that's still cancelled, or connects onward to one that has left, directly or by way of flights that are cancelled or put back.
- A comparison goes by where the whole draft ends up. A flight that it cancels and then puts back is only a change, and only if its times or aircraft differ. One that it puts back and then cancels isn't listed.
- Reinstatements aren't ranked.

## Other rules
- A time has to fit in a signed 32-bit number. A flight's length, a ground time and a crew connection are each from 0 to 65,535 minutes. Estimates may run past the last such time.
- A flight takes its scheduled length, unless an expected or actual arrival says otherwise. No estimate is earlier than the scheduled departure, unless the flight's recorded landing is.
- A closed airport holds no flight. The flight keeps its time, and the curfew is listed as broken.
- A takeoff or landing that's at a closed airport both before and after, but at another minute, earlier or later, is listed as moved, with both minutes. That's so even if they're in different closures, and it doesn't change what's ranked, or in what order.
- A delay is a report that a flight or an aircraft can't leave before some minute. A flight's delay counts as part of its schedule, and stays with it in a swap. An aircraft's delay stays with the aircraft.
- An aircraft's delay doesn't end at takeoff. The console reports its release, as a delay until an earlier minute.
- An aircraft needs no ground time before its first flight on the board. To hold it, report it as delayed.
- An aircraft's delay holds each of its flights that hasn't left.
- A crew connection may join two airports, as when a crew travels by road. Its minutes have to cover that.
- An aircraft flies only flights of its own fleet, so swaps stay within a fleet. A console that doesn't care leaves every fleet's name empty.
- Crews stay with their flights in a swap.
- A schedule or a step is refused if flights would wait for each other in a circle, even if some have left.
- An actual time is refused if it would put its aircraft's actual times out of the order of its flights. Of two that conflict, the one that's already recorded stays.
- A wrong actual time needs a new board.
- Otherwise an actual time is accepted even if it's before the aircraft or the crew seems to have arrived, since a feed may have lost a message.
- An expected arrival is refused until the departure is recorded, even if the flight has landed. An expected or actual arrival is refused if it's before a recorded departure. The same actual time may be reported again.
- A delay for a flight with a recorded departure, or an expected arrival for one with both actual times, is accepted and changes no time.
- A flight that has left breaks a curfew as any other does, even at a time that's only a guess. A flight that leaves and arrives in closing hours is listed twice.
- A swap is refused if any flight that it would move has left.
- A draft is refused while one of its aircraft has other flights than when that step was tried. So it can't be accepted twice in a row, unless its steps undo each other. But an accepted cancellation can be accepted again once its flights are back where they were. Reports of delays don't make it out of date.
- A draft that has got worse may be accepted. `accept` returns what it saved or cost in the end.
- A draft holds only names, so it can be used with a board that was loaded again, even if its flights have other times or airports there.
- Minutes saved are minutes of late arrival, with every flight counting the same, and the costs of cancelled flights. A broken curfew is shown beside the minutes, and doesn't change the rank.
- A large board is for one day, and rankings look at every swap or cancellation.
- Of two swaps that save the same, the one that moves fewer flights ranks first.
