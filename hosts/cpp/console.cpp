// A small caller. One morning flight runs late, the evening breaks a curfew, and a swap mends it.
// Then an aircraft breaks down, and a round trip is cancelled, until it's repaired early.
#include <cstdio>

#include "rotation.hpp"

using namespace rotation;

namespace {

// This console counts minutes from midnight, UTC.
constexpr Minutes at(int hour, int minute) { return hour * 60 + minute; }

std::string clock_time(Minutes minute) {
  char text[16];
  std::snprintf(text, sizeof text, "%02d:%02d", int(minute / 60 % 24), int(minute % 60));
  return text;
}

Schedule todays_schedule() {
  Closure night{at(22, 0), at(24 + 4, 0), /* is_daily */ true};
  return {
      .airports = {{"AMS", 40}, {"LIS", 35}, {"OSL", 35}, {"FCO", 35}, {"ZRH", 35, {}, {night}}},
      .flights = {{"101", "AMS", "LIS", at(7, 0), at(10, 0)},
                  {"102", "LIS", "AMS", at(10, 40), at(13, 40)},
                  {"103", "AMS", "OSL", at(14, 25), at(16, 15)},
                  {"104", "OSL", "AMS", at(16, 55), at(18, 45)},
                  {"105", "AMS", "ZRH", at(19, 30), at(21, 0)},
                  {"201", "AMS", "FCO", at(8, 0), at(10, 15)},
                  {"202", "FCO", "AMS", at(11, 0), at(13, 20)},
                  {"203", "AMS", "LIS", at(15, 50), at(18, 50)},
                  {"301", "OSL", "AMS", at(15, 0), at(16, 50)},
                  {"302", "AMS", "FCO", at(20, 15), at(22, 30)}},
      .aircraft = {{"PH-ANA", "AMS", {"101", "102", "103", "104", "105"}},
                   {"PH-BOB", "AMS", {"201", "202", "203"}},
                   {"PH-CAS", "OSL", {"301", "302"}}},
      .crew_connections = {{"104", "302", 45}},
  };
}

void show(const char *title, const Board &board) {
  std::printf("%s\n", title);
  for (const TimelineRow &row : board.timeline()) {
    std::printf("  %s", row.aircraft.c_str());
    for (const FlightTimes &times : row.flights) {
      std::printf("  %s %s", times.flight.c_str(), clock_time(times.departure).c_str());
      if (times.minutes_late > 0) std::printf(" (+%d)", int(times.minutes_late));
    }

    std::printf("\n");
  }

  for (const std::string &flight : board.cancelled_flights()) {
    std::printf("  Cancelled: %s\n", flight.c_str());
  }

  for (const BrokenCurfew &broken : board.broken_curfews()) {
    std::printf("  Curfew: %s %s %s at %s\n", broken.flight.c_str(),
                broken.movement == Movement::arrival ? "reaches" : "leaves", broken.airport.c_str(),
                clock_time(broken.minute).c_str());
  }
}

void show_effect(Minutes minutes_saved, const CurfewChanges &curfews) {
  std::printf(": saves %d minutes", int(minutes_saved));
  for (const BrokenCurfew &each : curfews.cleared) {
    std::printf(", clears the curfew at %s", each.airport.c_str());
  }

  for (const BrokenCurfew &each : curfews.broken) {
    std::printf(", breaks the curfew at %s", each.airport.c_str());
  }

  std::printf("\n");
}

void show(const RankedSwap &ranked) {
  const Swap &swap = ranked.swap;
  std::printf("  %s takes over from %s", swap.other_aircraft.c_str(), swap.flight.c_str());
  if (swap.other_flight) {
    std::printf(", and %s from %s", swap.aircraft.c_str(), swap.other_flight->c_str());
  }

  show_effect(ranked.minutes_saved, ranked.curfews);
}

void show(const RankedCancellation &ranked) {
  const Cancellation &run = ranked.cancellation;
  std::printf("  %s drops %s to %s", run.aircraft.c_str(), run.first_flight.c_str(),
              run.last_flight.c_str());
  show_effect(ranked.minutes_saved, ranked.curfews);
}

}  // namespace

int main() try {
  Board board(todays_schedule());
  show("The plan", board);

  // A real console sends the time every minute, with whatever its feeds have brought.
  board.report({{"201", Event::departed, at(8, 0)},
                {"101", Event::departed, at(8, 45)},
                {"", Event::current_minute, at(8, 45)}});
  show("After 101 leaves at 08:45", board);

  board.report({{"201", Event::landed, at(10, 15)},
                {"202", Event::departed, at(11, 0)},
                {"", Event::current_minute, at(11, 55)}});
  show("At 11:55, with 101 ten minutes overdue", board);

  Draft draft;
  std::vector<RankedSwap> best = board.best_swaps(draft, 3);
  std::printf("The best swaps\n");
  for (const RankedSwap &ranked : best) show(ranked);
  if (best.empty()) return 0;

  board.try_swap(draft, best[0].swap);
  board.accept(draft);
  show("After the first is accepted", board);

  board.report({{"101", Event::landed, at(11, 55)},
                {"102", Event::departed, at(12, 30)},
                {"202", Event::landed, at(13, 20)},
                {"PH-BOB", Event::aircraft_delayed, at(18, 30)},
                {"", Event::current_minute, at(13, 30)}});
  show("At 13:30, with PH-BOB grounded until 18:30", board);

  Draft cuts;
  std::printf("The best cancellations\n");
  for (const RankedCancellation &ranked : board.best_cancellations(cuts, 3)) show(ranked);

  Comparison tried = board.try_cancellation(cuts, {"PH-BOB", "103", "104"});
  for (const std::string &flight : tried.may_lack_crew) {
    std::printf("Without the round trip to OSL, %s may lack its crew\n", flight.c_str());
  }

  board.accept(cuts);
  show("After that round trip is cancelled", board);

  board.report({{"PH-BOB", Event::aircraft_delayed, at(14, 40)},
                {"", Event::current_minute, at(14, 10)}});
  Draft repaired;
  Comparison back = board.try_reinstatement(repaired, {"PH-BOB", {"103", "104"}, "105"});
  std::printf("At 14:10, with PH-BOB ready at 14:40, putting it back");
  show_effect(back.minutes_saved, back.curfews);
  for (const FlightTimes &times : back.reinstated) {
    std::printf("  %s would leave at %s\n", times.flight.c_str(),
                clock_time(times.departure).c_str());
  }

  board.accept(repaired);
  show("After it's put back", board);
} catch (const Refused &refused) {
  std::fprintf(stderr, "Refused: %s\n", refused.what());
  return 1;
}
