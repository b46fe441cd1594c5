// Times one aircraft's chain of 200,000 flights, where a quadratic search, a deep recursion or an
// overflow would show. Each scenario loads its own board.
#include <algorithm>

#include "check.hpp"
#include "rotation.hpp"

using namespace rotation;

namespace {

const Minutes count = 200'000, longest = 65'535;

std::string id(int position) { return std::to_string(position); }

const std::string first = id(0), last = id(count - 1);
const Cancellation all_between{"T", id(1), id(count - 2)};

// All the flights are due at once, and the schedule lists them backward. Each takes this many
// minutes, and so does each turnaround.
Schedule chain(Minutes length) {
  Schedule schedule{{{"P", length}}, {}, {{"T", "P", {}}}, {}};
  for (int i = 0; i < count; i++) {
    schedule.flights.push_back({id(i), "P", "P", INT32_MIN, INT32_MIN + length});
    schedule.aircraft[0].flights.push_back(id(i));
  }

  std::ranges::reverse(schedule.flights);
  return schedule;
}

// The flights take no time, but one crew is to fly them all, with the longest connections allowed.
Board crewed_chain() {
  Schedule schedule = chain(0);
  for (int i = 1; i < count; i++) schedule.crew_connections.push_back({id(i - 1), id(i), longest});
  schedule.aircraft.push_back({"SPARE", "P", {}});
  return Board(schedule);
}

Comparison cancel_all_between(Board &board) {
  Draft draft;
  board.try_cancellation(draft, all_between);
  return board.accept(draft);
}

std::vector<std::string> ids_between() {
  std::vector<std::string> ids;
  for (int i = 1; i < count - 1; i++) ids.push_back(id(i));
  return ids;
}

void the_longest_delay_reaches_the_end() {
  Comparison late = Board(chain(longest)).report({{first, Event::departed, INT32_MAX}});
  CHECK(late.minutes_saved == -count * UINT32_MAX);
  CHECK(late.changes[0].after.departure == INT32_MAX + (count - 1) * 2 * longest);
}

// The first half lost their messages. Searching on from each for an actual time would be quadratic.
void only_the_second_half_slips() {
  const Minutes middle = count / 2;
  Board board(chain(0));
  board.report({{id(middle), Event::departed, INT32_MIN}});

  Report last_minute{"", Event::current_minute, INT32_MAX};
  Comparison slipped = timed("a chain's minute", [&] { return board.report({last_minute}); });
  CHECK(slipped.minutes_saved == -(count - middle) * UINT32_MAX);
}

void a_crew_is_passed_on_through_the_cancelled_flights() {
  Board board = crewed_chain();
  Draft draft;
  auto cut = timed("a chain's cut", [&] { return board.try_cancellation(draft, all_between); });
  CHECK(std::ssize(cut.cancelled) == count - 2 && cut.may_lack_crew == std::vector{last});
  CHECK(cut.changes.size() == 1 && cut.changes[0].after.departure == INT32_MIN + longest);
}

void cancelling_the_first_warns_of_that_crew_again() {
  Board board = crewed_chain();
  cancel_all_between(board);

  Draft draft;
  Cancellation only_first{"T", first, first};
  auto warned = timed("a chain's crew", [&] { return board.try_cancellation(draft, only_first); });
  CHECK(warned.may_lack_crew == std::vector{last});
}

void the_cancelled_flights_are_put_back() {
  Board board = crewed_chain();
  Comparison cut = cancel_all_between(board);

  Draft draft;
  Reinstatement back{"T", ids_between(), last};
  auto whole = timed("a chain put back", [&] { return board.try_reinstatement(draft, back); });
  CHECK(std::ssize(whole.reinstated) == count - 2 && whole.minutes_saved == -cut.minutes_saved);
  CHECK(board.accept(draft).may_lack_crew.empty() && board.cancelled_flights().empty());
}

void each_may_lack_its_crew_once_the_last_has_landed() {
  Board board = crewed_chain();
  cancel_all_between(board);
  board.report({{last, Event::landed, INT32_MAX}});

  Draft draft;
  Reinstatement back{"SPARE", ids_between()};
  auto crewless = timed("a chain too late", [&] { return board.try_reinstatement(draft, back); });
  CHECK(std::ssize(crewless.may_lack_crew) == count - 2);
}

}  // namespace

int main() {
  the_longest_delay_reaches_the_end();
  only_the_second_half_slips();
  a_crew_is_passed_on_through_the_cancelled_flights();
  cancelling_the_first_warns_of_that_crew_again();
  the_cancelled_flights_are_put_back();
  each_may_lack_its_crew_once_the_last_has_landed();
}
