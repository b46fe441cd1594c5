// Times each call on a large airline's bad day, and checks that the answers hang together.
//
//     dist/large_day [AIRCRAFT] [HUBS]
#include <algorithm>
#include <chrono>
#include <ctime>

#include "check.hpp"
#include "random_day.hpp"
#include "rotation.hpp"

using namespace rotation;

namespace {

Minutes total_delay(const Board &board) {
  Minutes total = 0;
  for (const TimelineRow &row : board.timeline()) {
    for (const FlightTimes &times : row.flights) total += times.minutes_late;
  }

  return total;
}

template <class Call>
auto timed(const char *name, Call call) {
  auto start = std::chrono::steady_clock::now();
  auto result = call();
  std::chrono::duration<double, std::milli> taken = std::chrono::steady_clock::now() - start;
  std::printf("%-16s %9.1f ms\n", name, taken.count());
  return result;
}

// This goes by processor time, so that a busy machine can't fail it.
void check_cancellations_rank_no_slower(const Board &board) {
  std::clock_t start = std::clock();
  board.best_swaps(Draft(), 20);
  std::clock_t middle = std::clock();
  auto best = timed("cancellations", [&] { return board.best_cancellations(Draft(), 20); });
  CHECK(best.size() == 20 && std::clock() - middle <= middle - start);
}

// Cancels the best run, and puts it straight back.
void check_putting_back(Board &board) {
  Minutes delay = total_delay(board);
  Cancellation run = board.best_cancellations(Draft(), 1).at(0).cancellation;
  auto rows = board.timeline();
  auto own = std::ranges::find(rows, run.aircraft, &TimelineRow::aircraft)->flights;
  auto next = std::ranges::find(own, run.last_flight, &FlightTimes::flight) + 1;

  Draft cuts, draft;
  board.try_cancellation(cuts, run);
  Comparison cut = board.accept(cuts);

  // The schedule lists each aircraft's flights in the order that it flies them.
  Reinstatement back{run.aircraft, cut.cancelled};
  if (next != own.end()) back.before_flight = next->flight;
  auto tried = timed("putting back", [&] { return board.try_reinstatement(draft, back); });
  CHECK(tried.minutes_saved == -cut.minutes_saved);

  board.accept(draft);
  CHECK(total_delay(board) == delay && board.cancelled_flights().empty());
}

// One aircraft with the longest flights and turnarounds allowed, and all of them due at once.
void check_long_chain() {
  const Minutes count = 200'000, longest = 65'535;
  Schedule schedule{{{"P", longest}}, {}, {{"T", "P", {}}}, {}};
  for (int i = 0; i < count; i++) {
    schedule.flights.push_back({std::to_string(i), "P", "P", INT32_MIN, INT32_MIN + longest});
    schedule.aircraft[0].flights.push_back(std::to_string(i));
  }

  std::ranges::reverse(schedule.flights);
  Comparison late = Board(schedule).report({{"0", Event::departed, INT32_MAX}});
  CHECK(late.minutes_saved == -count * UINT32_MAX);
  CHECK(late.changes[0].after.departure == INT32_MAX + (count - 1) * 2 * longest);

  // The first half lost their messages. Searching on from each for a departure would be quadratic.
  const Minutes middle = count / 2;
  Schedule instant = schedule;
  instant.airports[0].ground_time = 0;
  for (Flight &flight : instant.flights) flight.arrival = flight.departure;
  Board board(instant);
  board.report({{std::to_string(middle), Event::departed, INT32_MIN}});
  Report last_minute{"", Event::current_minute, INT32_MAX};
  Comparison slipped = timed("a chain's minute", [&] { return board.report({last_minute}); });
  CHECK(slipped.minutes_saved == -(count - middle) * UINT32_MAX);

  // One crew was to fly them all. Only the ends are kept, so it's passed on through all the rest.
  for (int i = 1; i < count; i++) {
    instant.crew_connections.push_back({std::to_string(i - 1), std::to_string(i), longest});
  }

  instant.aircraft.push_back({"SPARE", "P", {}});
  Board crewed(instant);
  Draft draft;
  Cancellation all_between{"T", "1", std::to_string(count - 2)};
  auto cut = timed("a chain's cut", [&] { return crewed.try_cancellation(draft, all_between); });
  CHECK(std::ssize(cut.cancelled) == count - 2 && cut.may_lack_crew.size() == 1);
  CHECK(cut.changes.size() == 1 && cut.changes[0].after.departure == INT32_MIN + longest);

  // Cancelling the first warns of that crew again, by way of all the rest.
  crewed.accept(draft);
  Draft first, back;
  auto warned = timed("a chain's crew", [&] {
    return crewed.try_cancellation(first, {"T", "0", "0"});
  });
  CHECK(warned.may_lack_crew == cut.may_lack_crew);

  Reinstatement all_back{"T", {}, std::to_string(count - 1)};
  for (int i = 1; i < count - 1; i++) all_back.flights.push_back(std::to_string(i));
  auto whole = timed("a chain put back", [&] { return crewed.try_reinstatement(back, all_back); });
  CHECK(std::ssize(whole.reinstated) == count - 2 && whole.minutes_saved == -cut.minutes_saved);
  CHECK(crewed.accept(back).may_lack_crew.empty() && crewed.cancelled_flights().empty());

  // If the last has landed by then, each of them is warned that its crew has gone.
  crewed.accept(draft);
  crewed.report({{std::to_string(count - 1), Event::landed, INT32_MAX}});
  Draft too_late;
  auto crewless = timed("a chain too late", [&] {
    return crewed.try_reinstatement(too_late, {"SPARE", all_back.flights});
  });
  CHECK(std::ssize(crewless.may_lack_crew) == count - 2);
}

}  // namespace

int main(int argc, char **argv) {
  int aircraft_count = argc > 1 ? std::atoi(argv[1]) : 1000;
  int hub_count = argc > 2 ? std::atoi(argv[2]) : 5;
  CHECK(aircraft_count >= 100 && hub_count >= 1);

  RandomDay random_day;
  Schedule schedule = random_day.schedule(aircraft_count, hub_count);
  std::printf("%zu flights, %zu crew connections\n", schedule.flights.size(),
              schedule.crew_connections.size());

  Board board = timed("load", [&] { return Board(schedule); });
  CHECK(total_delay(board) == 0);
  timed("many reports", [&] { return board.report(random_day.bad_morning(schedule)); });
  timed("one report", [&] { return board.report({{"F0", Event::departed, 600}}); });
  Minutes delay = timed("timeline", [&] { return total_delay(board); });
  CHECK(!timed("broken_curfews", [&] { return board.broken_curfews(); }).empty());

  check_cancellations_rank_no_slower(board);

  Draft draft;
  auto best = timed("best_swaps", [&] { return board.best_swaps(draft, 20); });
  CHECK(best.size() == 20);
  CHECK(std::ranges::is_sorted(best, std::greater(), &RankedSwap::minutes_saved));

  auto own = timed("swaps_for", [&] { return board.swaps_for(draft, best[0].swap.flight, 20); });
  CHECK(own[0].minutes_saved == best[0].minutes_saved);

  auto tried = timed("try_swap", [&] { return board.try_swap(draft, best[0].swap); });
  CHECK(tried.minutes_saved == best[0].minutes_saved && total_delay(board) == delay);

  timed("accept", [&] { return board.accept(draft); });
  CHECK(total_delay(board) == delay - tried.minutes_saved);

  board.report(random_day.feed_until(board, 9 * 60));
  auto tick = timed("one minute", [&] { return board.report({{"", Event::current_minute, 541}}); });
  CHECK(tick.minutes_saved < 0 && tick.minutes_saved == -std::ssize(tick.changes));
  CHECK(timed("best_swaps then", [&] { return board.best_swaps(Draft(), 20); }).size() == 20);
  check_cancellations_rank_no_slower(board);
  check_putting_back(board);

  check_long_chain();
}
