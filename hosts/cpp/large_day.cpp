// Times each call on a large airline's bad day, and checks that the answers hang together.
//
//     dist/large_day [AIRCRAFT] [HUBS]
#include <algorithm>
#include <ctime>

#include "check.hpp"
#include "random_day.hpp"
#include "rotation.hpp"

using namespace rotation;

namespace {

Minutes total_delay(const Board &board) {
  Minutes total = 0;
  for (const TimelineRow &row : board.timeline()) {
    for (const FlightTimes &times : row.flights) total += times.minutes_late;
  }

  return total;
}

// This goes by processor time, so that a busy machine can't fail it.
void check_cancellations_rank_no_slower(const Board &board) {
  std::clock_t start = std::clock();
  board.best_swaps(Draft(), 20);
  std::clock_t middle = std::clock();
  auto best = timed("cancellations", [&] { return board.best_cancellations(Draft(), 20); });
  CHECK(best.size() == 20 && std::clock() - middle <= middle - start);
}

// Cancels the best run, and puts it straight back.
void check_putting_back(Board &board) {
  Minutes delay = total_delay(board);
  Cancellation run = board.best_cancellations(Draft(), 1).at(0).cancellation;
  auto rows = board.timeline();
  auto own = std::ranges::find(rows, run.aircraft, &TimelineRow::aircraft)->flights;
  auto next = std::ranges::find(own, run.last_flight, &FlightTimes::flight) + 1;

  Draft cuts, draft;
  board.try_cancellation(cuts, run);
  Comparison cut = board.accept(cuts);

  // The schedule lists each aircraft's flights in the order that it flies them.
  Reinstatement back{run.aircraft, cut.cancelled};
  if (next != own.end()) back.before_flight = next->flight;
  auto tried = timed("putting back", [&] { return board.try_reinstatement(draft, back); });
  CHECK(tried.minutes_saved == -cut.minutes_saved);

  board.accept(draft);
  CHECK(total_delay(board) == delay && board.cancelled_flights().empty());
}

}  // namespace

int main(int argc, char **argv) {
  int aircraft_count = argc > 1 ? std::atoi(argv[1]) : 1000;
  int hub_count = argc > 2 ? std::atoi(argv[2]) : 5;
  CHECK(aircraft_count >= 100 && hub_count >= 1);

  RandomDay random_day;
  Schedule schedule = random_day.schedule(aircraft_count, hub_count);
  std::printf("%zu flights, %zu crew connections\n", schedule.flights.size(),
              schedule.crew_connections.size());

  Board board = timed("load", [&] { return Board(schedule); });
  CHECK(total_delay(board) == 0);
  timed("many reports", [&] { return board.report(random_day.bad_morning(schedule)); });
  timed("one report", [&] { return board.report({{"F0", Event::departed, 600}}); });
  Minutes delay = timed("timeline", [&] { return total_delay(board); });
  CHECK(!timed("broken_curfews", [&] { return board.broken_curfews(); }).empty());

  check_cancellations_rank_no_slower(board);

  Draft draft;
  auto best = timed("best_swaps", [&] { return board.best_swaps(draft, 20); });
  CHECK(best.size() == 20);
  CHECK(std::ranges::is_sorted(best, std::greater(), &RankedSwap::minutes_saved));

  auto own = timed("swaps_for", [&] { return board.swaps_for(draft, best[0].swap.flight, 20); });
  CHECK(own[0].minutes_saved == best[0].minutes_saved);

  auto tried = timed("try_swap", [&] { return board.try_swap(draft, best[0].swap); });
  CHECK(tried.minutes_saved == best[0].minutes_saved && total_delay(board) == delay);

  timed("accept", [&] { return board.accept(draft); });
  CHECK(total_delay(board) == delay - tried.minutes_saved);

  board.report(random_day.feed_until(board, 9 * 60));
  auto tick = timed("one minute", [&] { return board.report({{"", Event::current_minute, 541}}); });
  CHECK(tick.minutes_saved < 0 && tick.minutes_saved == -std::ssize(tick.changes));
  CHECK(timed("best_swaps then", [&] { return board.best_swaps(Draft(), 20); }).size() == 20);
  check_cancellations_rank_no_slower(board);
  check_putting_back(board);
}
