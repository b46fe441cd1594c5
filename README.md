# Aircraft Rotation Board

A library for an airline's C++ console. It carries delays forward through turnarounds and crew connections, and returns revised times, broken curfews and aircraft swaps ranked by minutes saved. Controllers try swaps in a draft, which changes nothing live until it's accepted.

## Build it, and run the demo
You need Stet, make, and a C++20 compiler. It has been tried with GCC 12.

```sh
stet release rotation.stet --lib c -o dist/c
make -f hosts/cpp/Makefile dist/console
dist/console
```

## Use it
Times are minutes from any start that you choose, on one clock for all airports.

```cpp
#include <iostream>
#include "rotation.hpp"

int main() {
  rotation::Board board({
      .airports = {{"AMS", 40}, {"OSL", 35}},  // With their minimum ground times.
      .flights = {{"101", "OSL", "AMS", 420, 530}, {"102", "AMS", "OSL", 580, 690}},
      .aircraft = {{"PH-ANA", "OSL", {"101", "102"}}, {"PH-BOB", "AMS", {}}},
      .crew_connections = {},
  });

  for (const auto &change : board.report({{"101", rotation::Event::departed, 480}}).changes) {
    std::cout << change.after.flight << " is " << change.after.minutes_late << " minutes late\n";
  }

  rotation::Draft draft;
  for (const auto &best : board.best_swaps(draft, 1)) {
    board.try_swap(draft, best.swap);
    std::cout << best.swap.other_aircraft << " saves " << board.accept(draft).minutes_saved << "\n";
  }
}
```

Save that as example.cpp. After the build above:

```sh
c++ -std=c++20 -Ihosts/cpp -Idist/c example.cpp hosts/cpp/rotation.cpp \
  dist/rotation_rt.o dist/rotation_try.o dist/c/librotation.a -pthread -o dist/example
dist/example
```

It prints that 101 is 60 minutes late, that 102 is 50, and that PH-BOB saves 50.

- [hosts/cpp/rotation.hpp](hosts/cpp/rotation.hpp) documents every call, and [NOTES.md](NOTES.md) has the finer rules.
- A *swap* has two aircraft at one airport exchange the rest of their flights. To exchange just a round trip, add a second swap that changes them back.
- A call that's refused throws `rotation::Refused`, and changes nothing.
- To add, cancel or reschedule a flight, load a new board and send it the reports again.
- Use each board and draft from one thread at a time.

On a bad day with 5,880 flights and five hubs, a report or a tried swap takes under a millisecond, and `best_swaps` about 0.3 s. That search grows with the square of a hub's flights for one fleet, and takes 1.6 s if all those flights share one hub. hosts/cpp/large_day.cpp measures this.

## What's proved
These hold for the live plan and for every draft, on calls that return.

- Each estimated departure is the earliest minute that its schedule, reported delays, aircraft and crews allow. The order that flights are timed in is checked on every call.
- An actual time that's accepted is recorded and shown, and no later report or swap moves it.
- Every flight has exactly one aircraft, of its own fleet, which departs from where it last landed. The library checks each schedule and swap for this, and it's proved that the check lets nothing else through.
- A swap exchanges just the rest of its two aircraft's flights, and never moves one that has left.
- Only accepting a draft changes a live assignment, and the plan that it gives is the one that `preview` shows at that moment. Trying a draft can't change the board, since those calls only read it. A refused report or draft leaves the board as it was.
- `broken_curfews` lists every departure and arrival in closing hours, and no other.
- `compare` and `accept` give the true fall in minutes of late arrival. Each ranked swap saves just the minutes that it says, because it's made in full before it's listed.

## What's only tested
- That the ranking is in order, and leaves out no better swap.
- That schedules, reports and swaps that should be accepted are, and that a draft that's out of date isn't.
- Reading a schedule's names, times, ground times and closing hours, keeping reported delays and expected arrivals, and finding where a swap begins from its names.
- Two lookups that the proofs share with the code: an aircraft's previous flight, and an airport's list of closing hours.
- The lists of changed flights and curfews in a comparison or a ranked swap.
- That no call panics, and the C++ wrapper.

Beside the examples, tests/ compares the board with a slow, plain model on random days, where it tries every possible swap. test/hosts.sh runs the C++ tests, the demo and the large day.
