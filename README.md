# Aircraft Rotation Board

When one morning flight runs late, an airline's controllers need to see what it does to the evening, and what they could do about it. This library works that out for their C++ console. The console loads the day's schedule into a *board*, and sends it *reports* of delays, takeoffs and landings. The board carries each delay forward to the flights that need the same aircraft or crew, and returns their revised times. It also lists each *broken curfew*, which is a takeoff or landing at an airport that's closed.

A controller can change the plan by three kinds of *step*:

- In a *swap*, two aircraft at one airport exchange the rest of their flights.
- In a *cancellation*, an aircraft gives up a run of its flights.
- In a *reinstatement*, an aircraft takes on flights that were cancelled.

Steps are tried in a *draft*, which is a list of them that changes nothing live until it's accepted. The board shows what a draft would do, and ranks the possible swaps and cancellations by the minutes of delay that they'd save.

## Build it, and run the demo
You need Stet, make, and a C++20 compiler. It has been tried with GCC 12.

```sh
stet release rotation.stet --lib c -o dist/c
make -f hosts/cpp/Makefile dist/console
dist/console
```

## Use it
In this example, PH-ANA leaves an hour late on flight 101, so the best swap gives its next flight to a spare aircraft. Times are minutes from any start that you choose, on one clock for all airports.

```cpp
#include <iostream>
#include "rotation.hpp"

int main() {
  rotation::Board board({
      .airports = {{"AMS", 40}, {"OSL", 35}},  // With their minimum ground times.
      .flights = {{"101", "OSL", "AMS", 420, 530}, {"102", "AMS", "OSL", 580, 690}},
      .aircraft = {{"PH-ANA", "OSL", {"101", "102"}}, {"PH-BOB", "AMS", {}}},
      .crew_connections = {},
  });

  auto revised = board.report({{"101", rotation::Event::departed, 480},
                               {"", rotation::Event::current_minute, 485}});
  for (const auto &change : revised.changes) {
    std::cout << change.after.flight << " is " << change.after.minutes_late << " minutes late\n";
  }

  rotation::Draft draft;
  for (const auto &best : board.best_swaps(draft, 1)) {
    board.try_swap(draft, best.swap);
    std::cout << best.swap.other_aircraft << " saves " << board.accept(draft).minutes_saved << "\n";
  }
}
```

Save that as example.cpp in the project's top folder. After the build above, these commands compile and run it:

```sh
c++ -std=c++20 -Ihosts/cpp -Idist/c example.cpp hosts/cpp/rotation.cpp \
  dist/rotation_rt.o dist/rotation_try.o dist/c/librotation.a -pthread -o dist/example
dist/example
```

It prints this:

```text
101 is 60 minutes late
102 is 50 minutes late
PH-BOB saves 50
```

A call that's refused throws `rotation::Refused`, and changes nothing. Use each board and draft from one thread at a time. [hosts/cpp/rotation.hpp](hosts/cpp/rotation.hpp) documents every call, and [NOTES.md](NOTES.md) has the finer rules.

### Keep the board up to date
`report` takes a batch of reports, and keeps all of them or none. A report gives an actual takeoff or landing, an expected arrival, the current minute or a delay. A delay says that a flight or an aircraft can't leave before some minute.

**Send `current_minute` every minute,** alone or with other reports. The board has no clock of its own, so without it a swap's saving can count on a departure that's already past. To take back a wrong one, send the right one, even if it's earlier.

An estimate that's overdue slips with the clock. A departure slips until that flight, or a later flight of its aircraft, has any actual time. A flight in the air keeps its departure, but its estimated landing still slips, until that landing is reported or a later flight of its aircraft has any actual time. So a lost message delays the flights that wait for that one, and can break a curfew.

### Flights that have left
A flight has *left* once it, or a later flight of its aircraft, has any actual time. No step then moves it, cancels it or changes its times.

Send a landing even if its departure was lost. That flight has `has_landed` without `has_departed`. Its departure may follow, if it isn't later than the landing. An expected arrival does need a recorded departure.

**If a flight has left and its departure wasn't reported, that time is a guess.** It's as early as the flight's schedule, its own delay and its aircraft's previous flight allow, but never after its recorded landing. No aircraft's delay, crew or current minute holds that departure. An unreported landing is a guess too, once the aircraft has left on a later flight. Such a flight still holds those that wait for it, so send its real times if you learn them.

### Show what changed
Reports and drafts give a *comparison* of the plan before and after. Its `changes` has the flights whose times or aircraft differ, so it leaves out one that leaves or lands just when it was estimated to. `timeline` shows which times are actual.

**Show `curfews.moved` beside `curfews.broken` and `curfews.cleared`.** Every comparison and ranked step has all three. `moved` has each takeoff or landing that's at a closed airport both before and after, but at another minute. It gives both minutes, and doesn't change a ranking.

### Work in a draft
A draft's steps mix in any order, and each applies to what the earlier ones left. So to exchange just a round trip, add a second swap that changes the aircraft back. `Draft::steps` lists the steps in order, and `Draft::undo` removes the latest.

Call `compare` just before `accept`. A draft always goes by the board's latest reports and current minute, so it can be worse than when it was tried, and it's still accepted.

### Cancel a round trip
A cancellation names an aircraft, and the first and last of a run of its flights. It goes in a draft as a swap does, and the two can be mixed. Add this to the end of the example's `main`:

```cpp
  rotation::Board stopped({
      .airports = {{"AMS", 40}, {"CPH", 30}},
      .flights = {{"102", "AMS", "CPH", 580, 660},
                  {"103", "CPH", "AMS", 700, 780},
                  {"104", "AMS", "CPH", 830, 910}},
      .aircraft = {{"PH-ANA", "AMS", {"102", "103", "104"}}},
      .crew_connections = {{"103", "104", 30}},
  });
  stopped.report({{"PH-ANA", rotation::Event::aircraft_delayed, 820}});

  rotation::Draft cuts;
  auto tried = stopped.try_cancellation(cuts, {"PH-ANA", "102", "103"});
  std::cout << "Cancelling saves " << tried.minutes_saved << "\n";
  for (const auto &flight : tried.may_lack_crew) std::cout << flight << " may lack its crew\n";

  stopped.accept(cuts);
  for (const auto &flight : stopped.cancelled_flights()) std::cout << flight << " is cancelled\n";
```

It prints that cancelling saves 330, that 104 may lack its crew, and that 102 and 103 are cancelled.

- A cancelled flight counts as 180 minutes late, unless the schedule gives it a `cancellation_cost`.
- `best_cancellations` ranks those that would save minutes or clear a curfew. One that clears a curfew may cost minutes.
- **Show `may_lack_crew` to the controller.** The board waits for a crew that's still on an earlier flight, but doesn't know whether it can then get to the right airport.

### Put a round trip back
A reinstatement names an aircraft, some cancelled flights in the order that they're to be flown, and which of that aircraft's flights they go just before. It's a step in a draft, like the other two. Add this after the cancellation:

```cpp
  stopped.report({{"PH-ANA", rotation::Event::aircraft_delayed, 600}});  // It's repaired early.

  rotation::Draft repaired;
  auto back = stopped.try_reinstatement(repaired, {"PH-ANA", {"102", "103"}, "104"});
  std::cout << "Putting back saves " << back.minutes_saved << "\n";
  for (const auto &times : back.reinstated) {
    std::cout << times.flight << " leaves at " << times.departure << "\n";
  }

  stopped.accept(repaired);
```

It prints that putting back saves 330, that 102 leaves at 600, and that 103 leaves at 710.

- Any aircraft of their fleet can take them, if it's at the right airport. Leave out the flight to go before, as in `{"PH-CAS", {"102", "103"}}`, for a spare or the end of an aircraft's day.
- A comparison lists them in `reinstated`, and not in `changes`. But a flight that one draft cancels and then puts back is only a change, if its times or aircraft differ.
- `may_lack_crew` has a flight that's put back if its crew was to arrive on one that's still cancelled, or has gone on to one that has left.
- A flight that's put back is an ordinary flight again. Keep sending its delays while it's cancelled, since the latest one holds it once it's back.
- Reinstatements aren't ranked.

### Change the schedule
To add or reschedule a flight, load a new board and send it the reports again, with the latest current minute. Take its assignments from `timeline`, or the swaps that were accepted are lost. Leave out the cancelled flights, with their reports, and join up the crew connections that ran through them. They can't then be put back.

### Limits
- A departure that's reported after a swap goes on the flight's new aircraft, even if the old one flew it. So does a landing. Only a new board mends that.
- A ranked cancellation shows who may lack a crew only once it's tried.
- A call that runs out of memory may have made its change.
- Ranking swaps on a busy shuttle can take seconds. With 1,960 flights between two airports and one aircraft grounded, it has taken from 1 to 13 s.

### Speed
On a bad day with 5,880 flights and five hubs, a report takes under a millisecond, a draft about as long for each of its steps, `best_cancellations` about 15 ms for the best 20, and `best_swaps` about 0.3 s, or 2 s if all those flights share one hub. hosts/cpp/large_day.cpp measures this. A current minute costs what any report does that moves as many flights. If the feeds fall silent and every flight slips, it takes about 5 ms, and `best_swaps` about twice as long as usual.

Keep a board of that size to one day. `best_swaps` pairs each late flight with its airport's others, and follows each pair's delays to the end of the board, so it can grow with the cube of the flights. With three such days and one aircraft grounded overnight, it takes nearly three minutes. `best_cancellations` tries every run of each aircraft's flights, so it can grow with the cube of those. It takes about 10 ms if one aircraft has 100, and 12 s if it has 1,000.

## What's proved
The Stet compiler proves these rules for every input. They hold for every call that returns an answer or a refusal.

### Timelines and previews
core/rules.stet states these against the schedule and the reports that the console gave.

- A flight that hasn't left departs at the earliest minute that its schedule, latest reported delays, aircraft, crews and the current minute allow.
- One that has left, with no recorded departure, departs at the earliest minute that its schedule, its own delay and its aircraft's previous flight allow, or at its recorded landing if that's earlier.
- A flight that hasn't left, and whose crew was to arrive on a cancelled flight, waits instead for those that were to bring the cancelled one its crews, and so on back. A cancelled flight holds nothing else.
- No estimate is before the latest current minute, except on a flight that has landed, or whose aircraft has left on a later one.
- An actual time that's accepted is shown, and marked as actual. No other time is.
- Any other arrival is the latest one expected, or else the flight takes its scheduled length. If that's already past, it arrives at the current minute, unless its aircraft has left on a later flight. Minutes late count from the scheduled arrival.
- Every flight is either shown or in `cancelled_flights`, and never both. No flight that has left is cancelled.
- No flight is shown twice. Each is on an aircraft of its own fleet, and departs from where that aircraft's previous flight arrives. An aircraft's actual times are in the order of its flights. But if a flight's landing isn't recorded, its estimates may be later than its aircraft's next actual time.

### Reports and curfews
- No report or step of a draft moves an actual time.
- A current minute that's sent alone is accepted if it fits in a signed 32-bit number, and refused if not.
- `broken_curfews` lists every departure and arrival in the schedule's closing hours, and no other.

### Drafts
- A new board has the schedule's assignments, with nothing cancelled, and only accepting a draft changes that. Trying a draft can't change the board.
- A refused report or draft leaves the board as it was, and a refused step leaves the draft as it was.
- Accepting a draft makes each of its steps, in order, and gives the plan that `preview` shows at that moment.
- No step moves, cancels or changes the times of a flight that has left.
- A swap exchanges just the rest of its two aircraft's flights, from those that it names.
- A cancellation takes away just the run that it names.
- A reinstatement adds just the cancelled flights that it names, in its order and at its place, and nothing else brings a flight back.
- If a run is cancelled, and a reinstatement that puts it straight back where it was is accepted, every flight has the aircraft, place and times that it had before. That it's accepted is only tested.
- A draft is refused if an aircraft of one of its steps has other flights than when that step was tried, or a flight that it puts back is no longer cancelled. `compare`, `preview`, `cancelled_flights`, `accept` and the rankings all refuse the same drafts.

### Comparisons
`report`, `compare`, `accept` and the three `try_` calls each return one.

- Its saving is the true fall in minutes of late arrival, with each cancelled flight counting as its cost.
- It lists just the flights that are newly cancelled, those that are put back, and the others whose times or aircraft differ. The times and aircraft that it shows are right.
- `may_lack_crew` has just two kinds of flight. One is an uncancelled flight whose crew was to come on a newly cancelled one, directly or by way of other cancelled ones. The other is a flight that's put back, whose crew was to arrive on a cancelled one, or connects onward to one that has left, directly or by way of flights that are cancelled or put back. **A flight can lack its crew and not be listed,** as when a flight that's put back takes that crew to another airport.
- Those lists are in the schedule's order, and none has a flight twice.
- It lists just the curfews that are newly broken, cleared, or moved to another closed minute, with a flight's departure and arrival counted separately. So it lists every takeoff or landing that it moves to a closed minute.
- Until the board changes, `compare` and `accept` take a draft that one of the `try_` calls has just added to, and give the same comparison.

### Rankings
- Each ranked swap or cancellation can be added to the draft. Measured against that draft, it saves just the minutes that it says, and breaks, clears and moves just the curfews that it lists.
- Those from `best_swaps` all save minutes, those from `swaps_for` all begin at its flight, and those from `best_cancellations` all save minutes or clear a curfew.
- A ranking keeps to its limit, and is in order of minutes saved, and then of fewest flights moved or cancelled. Cancellations that still tie go by their first flight's place in the schedule.

## What's checked on every call
Some of those proofs rest on a check that the library makes as it runs.

- A schedule or a step is refused if it would assign a flight twice, or give one to an aircraft that's of another fleet or at another airport. It's proved that this check misses none of those.
- Reports are checked for actual times that are out of their aircraft's order. It's proved that this check refuses all of those, and nothing else.
- Flights are timed in an order that comes from a graph library. If that order were wrong, the call would throw `rotation::Stopped`.
- Swaps and cancellations are sorted by a quick trial, and those that are listed are then made in full. If the two savings differed, or a cancellation turned out not to help, the call would throw `rotation::Stopped`.

## What's only tested
Tests check these rules, but no proof covers them.

- A ranking leaves out no better swap or cancellation, and has none twice. The proofs would allow an empty one.
- Schedules, steps and other reports that should be accepted are, such as a landing with no departure. Reports and the passing of time don't put a draft out of date.
- A cancellation makes no flight later.
- A schedule, a swap or a reinstatement is refused if flights would wait in a circle. Each refusal gives the right reason.
- `broken_curfews` is in the schedule's order, and has none twice.
- No call panics, and the C++ wrapper passes every value and error across.

Beside the examples, tests/ compares the board with a slow, plain model on random days, where it tries every possible swap and cancellation, where cancelled flights are put back, where time passes and messages are lost, and where three controllers have drafts open at once.

test/hosts.sh runs the C++ tests and the demo, and three larger programs in hosts/cpp. large_day.cpp times each call, and checks that cancellations rank no slower than swaps. busy_hub.cpp compares a hub's rankings with trying everything, before and after some flights are cancelled. long_chain.cpp cancels and puts back a chain of nearly 200,000 flights.

To check a change, run `stet prove --thorough`, and then `stet test --thorough --scripts`.
