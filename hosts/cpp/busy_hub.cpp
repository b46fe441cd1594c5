// Compares a busy hub's rankings with trying every step. The model's random days have four
// aircraft, so they'd miss a search that gives up at such a hub.
#include <algorithm>

#include "check.hpp"
#include "random_day.hpp"
#include "rotation.hpp"

using namespace rotation;

namespace {

// Returns what each swap that helps would save, most first, by trying every one in a draft.
std::vector<Minutes> savings_by_swapping_all(const Board &board) {
  std::vector<Minutes> savings;
  auto try_one = [&](const Swap &swap) {
    Draft draft;
    thrown<Refused>([&] {
      Minutes saved = board.try_swap(draft, swap).minutes_saved;
      if (saved > 0) savings.push_back(saved);
    });
  };

  auto rows = board.timeline();
  for (const TimelineRow &row : rows) {
    for (const TimelineRow &other : rows) {
      for (const FlightTimes &own : row.flights) {
        try_one({row.aircraft, own.flight, other.aircraft});
        for (const FlightTimes &theirs : other.flights) {
          // A swap of two flights can be named from either side, and counts once.
          if (own.origin != theirs.origin || own.flight > theirs.flight) continue;
          try_one({row.aircraft, own.flight, other.aircraft, theirs.flight});
        }
      }
    }
  }

  std::ranges::sort(savings, std::greater());
  return savings;
}

void check_swap_ranking(const Board &board) {
  auto expected = savings_by_swapping_all(board);
  auto ranking = board.best_swaps(Draft(), UINT32_MAX);
  std::printf("%zu swaps save minutes at a busy hub\n", expected.size());
  CHECK(expected.size() > 1000);
  CHECK(std::ranges::equal(ranking, expected, {}, &RankedSwap::minutes_saved));
}

// Like `savings_by_swapping_all`, for the cancellations that save minutes or clear a curfew.
std::vector<Minutes> savings_by_cancelling_all(const Board &board) {
  std::vector<Minutes> savings;
  for (const TimelineRow &row : board.timeline()) {
    for (const FlightTimes &first : row.flights) {
      for (const FlightTimes &last : row.flights) {
        Draft draft;
        thrown<Refused>([&] {
          auto tried = board.try_cancellation(draft, {row.aircraft, first.flight, last.flight});
          if (tried.minutes_saved <= 0 && tried.curfews.cleared.empty()) return;
          savings.push_back(tried.minutes_saved);
        });
      }
    }
  }

  std::ranges::sort(savings, std::greater());
  return savings;
}

void check_cancellation_ranking(const Board &board) {
  auto expected = savings_by_cancelling_all(board);
  auto ranking = board.best_cancellations(Draft(), UINT32_MAX);
  std::printf("%zu cancellations help at a busy hub\n", expected.size());
  CHECK(expected.size() > 10 && expected.front() > 0 && expected.back() < 0);
  CHECK(std::ranges::equal(ranking, expected, {}, &RankedCancellation::minutes_saved));
}

}  // namespace

int main() {
  RandomDay random_day;
  Schedule schedule = random_day.schedule(105, 1);
  Board board(schedule);
  board.report(random_day.bad_morning(schedule));
  check_swap_ranking(board);

  board.report(random_day.feed_until(board, 9 * 60));
  check_swap_ranking(board);
  check_cancellation_ranking(board);

  Draft draft;
  for (int i = 0; i < 4; i++) {
    board.try_cancellation(draft, board.best_cancellations(draft, 1).at(0).cancellation);
  }

  board.accept(draft);
  check_swap_ranking(board);
  check_cancellation_ranking(board);
}
