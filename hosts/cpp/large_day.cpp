// Times each call on a large airline's bad day, and checks that the answers hang together.
//
//     dist/large_day [AIRCRAFT] [HUBS]
#include <algorithm>
#include <chrono>
#include <ctime>
#include <map>
#include <random>

#include "check.hpp"
#include "rotation.hpp"

using namespace rotation;

namespace {

std::mt19937 generator(1);
int below(int count) { return generator() % count; }

// Each aircraft makes three round trips from its hub. All are of one fleet, which gives the most
// swaps.
Schedule large_day(int aircraft_count, int hub_count) {
  const int outstation_count = 200;
  auto code = [](int number) { return "P" + std::to_string(number); };

  Schedule schedule;
  for (int i = 0; i < hub_count + outstation_count; i++) {
    schedule.airports.push_back({code(i), 35, {}, {{23 * 60, 29 * 60, true}}});
  }

  for (int i = 0; i < aircraft_count; i++) {
    std::string hub = code(i % hub_count);
    Aircraft aircraft{"T" + std::to_string(i), hub, {}};
    Minutes minute = 5 * 60 + below(120);
    for (int trip = 0; trip < 3 && i % 50 != 49; trip++) {  // One in 50 is a spare.
      std::string away = code(hub_count + below(outstation_count));
      Minutes block_time = 50 + below(90);
      for (auto [from, to] : {std::pair{hub, away}, std::pair{away, hub}}) {
        std::string id = "F" + std::to_string(schedule.flights.size());
        aircraft.flights.push_back(id);
        schedule.flights.push_back({id, from, to, minute, minute + block_time});
        minute += block_time + 35 + below(40);
      }
    }

    schedule.aircraft.push_back(aircraft);
  }

  return schedule;
}

// Gives each arrival's crew to one of the next few departures that it has time for.
void connect_crews(Schedule &schedule) {
  std::map<std::string, std::multimap<Minutes, std::string>> departures;
  for (const Flight &flight : schedule.flights) {
    departures[flight.origin].emplace(flight.departure, flight.id);
  }

  for (const Flight &flight : schedule.flights) {
    auto &open = departures[flight.destination];
    auto next = open.lower_bound(flight.arrival + 40 + below(60));
    if (next == open.end()) continue;
    schedule.crew_connections.push_back({flight.id, next->second, 40});
    open.erase(next);
  }
}

// A third of the aircraft start up to three hours late.
std::vector<Report> bad_morning(const Schedule &schedule) {
  std::vector<Report> reports;
  for (const Aircraft &aircraft : schedule.aircraft) {
    if (below(3) != 0) continue;
    reports.push_back({aircraft.tail, Event::aircraft_delayed, 360 + below(180)});
  }

  return reports;
}

// The time, and the takeoffs and landings that were due by then. One in ten of those is lost.
std::vector<Report> feed_until(const Board &board, Minutes now) {
  std::vector<Report> reports{{"", Event::current_minute, now}};
  for (const TimelineRow &row : board.timeline()) {
    for (const FlightTimes &times : row.flights) {
      if (times.departure > now) continue;
      if (below(10) != 0) reports.push_back({times.flight, Event::departed, times.departure});
      if (times.arrival > now || below(10) == 0) continue;
      reports.push_back({times.flight, Event::landed, times.arrival});
    }
  }

  return reports;
}

Minutes total_delay(const Board &board) {
  Minutes total = 0;
  for (const TimelineRow &row : board.timeline()) {
    for (const FlightTimes &times : row.flights) total += times.minutes_late;
  }

  return total;
}

template <class Call>
auto timed(const char *name, Call call) {
  auto start = std::chrono::steady_clock::now();
  auto result = call();
  std::chrono::duration<double, std::milli> taken = std::chrono::steady_clock::now() - start;
  std::printf("%-16s %9.1f ms\n", name, taken.count());
  return result;
}

// Returns what each swap that helps would save, most first, by trying every one in a draft.
std::vector<Minutes> savings_by_trying_all(const Board &board) {
  std::vector<Minutes> savings;
  auto try_one = [&](const Swap &swap) {
    Draft draft;
    thrown<Refused>([&] {
      Minutes saved = board.try_swap(draft, swap).minutes_saved;
      if (saved > 0) savings.push_back(saved);
    });
  };

  auto rows = board.timeline();
  for (const TimelineRow &row : rows) {
    for (const TimelineRow &other : rows) {
      for (const FlightTimes &own : row.flights) {
        try_one({row.aircraft, own.flight, other.aircraft});
        for (const FlightTimes &theirs : other.flights) {
          // A swap of two flights can be named from either side, and counts once.
          if (own.origin != theirs.origin || own.flight > theirs.flight) continue;
          try_one({row.aircraft, own.flight, other.aircraft, theirs.flight});
        }
      }
    }
  }

  std::ranges::sort(savings, std::greater());
  return savings;
}

void check_ranking(const Board &board) {
  auto expected = savings_by_trying_all(board);
  auto ranking = board.best_swaps(Draft(), UINT32_MAX);
  std::printf("%zu swaps save minutes at a busy hub\n", expected.size());
  CHECK(expected.size() > 1000);
  CHECK(std::ranges::equal(ranking, expected, {}, &RankedSwap::minutes_saved));
}

// Like `savings_by_trying_all`, for the cancellations that save minutes or clear a curfew.
std::vector<Minutes> savings_by_cancelling_all(const Board &board) {
  std::vector<Minutes> savings;
  for (const TimelineRow &row : board.timeline()) {
    for (const FlightTimes &first : row.flights) {
      for (const FlightTimes &last : row.flights) {
        Draft draft;
        thrown<Refused>([&] {
          auto tried = board.try_cancellation(draft, {row.aircraft, first.flight, last.flight});
          if (tried.minutes_saved <= 0 && tried.curfews.cleared.empty()) return;
          savings.push_back(tried.minutes_saved);
        });
      }
    }
  }

  std::ranges::sort(savings, std::greater());
  return savings;
}

void check_cancellation_ranking(const Board &board) {
  auto expected = savings_by_cancelling_all(board);
  auto ranking = board.best_cancellations(Draft(), UINT32_MAX);
  std::printf("%zu cancellations help at a busy hub\n", expected.size());
  CHECK(expected.size() > 10 && expected.front() > 0 && expected.back() < 0);
  CHECK(std::ranges::equal(ranking, expected, {}, &RankedCancellation::minutes_saved));
}

// The model's random days have four aircraft, so they'd miss a search that gives up at a busy hub.
void check_busy_hub() {
  Schedule schedule = large_day(100, 1);
  connect_crews(schedule);
  Board board(schedule);
  board.report(bad_morning(schedule));
  check_ranking(board);

  board.report(feed_until(board, 9 * 60));
  check_ranking(board);
  check_cancellation_ranking(board);

  Draft draft;
  for (int i = 0; i < 4; i++) {
    board.try_cancellation(draft, board.best_cancellations(draft, 1).at(0).cancellation);
  }

  board.accept(draft);
  check_ranking(board);
  check_cancellation_ranking(board);
}

// This goes by processor time, so that a busy machine can't fail it.
void check_cancellations_rank_no_slower(const Board &board) {
  std::clock_t start = std::clock();
  board.best_swaps(Draft(), 20);
  std::clock_t middle = std::clock();
  auto best = timed("cancellations", [&] { return board.best_cancellations(Draft(), 20); });
  CHECK(best.size() == 20 && std::clock() - middle <= middle - start);
}

// Cancels the best run, and puts it straight back.
void check_putting_back(Board &board) {
  Minutes delay = total_delay(board);
  Cancellation run = board.best_cancellations(Draft(), 1).at(0).cancellation;
  auto rows = board.timeline();
  auto own = std::ranges::find(rows, run.aircraft, &TimelineRow::aircraft)->flights;
  auto next = std::ranges::find(own, run.last_flight, &FlightTimes::flight) + 1;

  Draft cuts, draft;
  board.try_cancellation(cuts, run);
  Comparison cut = board.accept(cuts);

  // The schedule lists each aircraft's flights in the order that it flies them.
  Reinstatement back{run.aircraft, cut.cancelled};
  if (next != own.end()) back.before_flight = next->flight;
  auto tried = timed("putting back", [&] { return board.try_reinstatement(draft, back); });
  CHECK(tried.minutes_saved == -cut.minutes_saved);

  board.accept(draft);
  CHECK(total_delay(board) == delay && board.cancelled_flights().empty());
}

// One aircraft with the longest flights and turnarounds allowed, and all of them due at once.
void check_long_chain() {
  const Minutes count = 200'000, longest = 65'535;
  Schedule schedule{{{"P", longest}}, {}, {{"T", "P", {}}}, {}};
  for (int i = 0; i < count; i++) {
    schedule.flights.push_back({std::to_string(i), "P", "P", INT32_MIN, INT32_MIN + longest});
    schedule.aircraft[0].flights.push_back(std::to_string(i));
  }

  std::ranges::reverse(schedule.flights);
  Comparison late = Board(schedule).report({{"0", Event::departed, INT32_MAX}});
  CHECK(late.minutes_saved == -count * UINT32_MAX);
  CHECK(late.changes[0].after.departure == INT32_MAX + (count - 1) * 2 * longest);

  // The first half lost their messages. Searching on from each for a departure would be quadratic.
  const Minutes middle = count / 2;
  Schedule instant = schedule;
  instant.airports[0].ground_time = 0;
  for (Flight &flight : instant.flights) flight.arrival = flight.departure;
  Board board(instant);
  board.report({{std::to_string(middle), Event::departed, INT32_MIN}});
  Report last_minute{"", Event::current_minute, INT32_MAX};
  Comparison slipped = timed("a chain's minute", [&] { return board.report({last_minute}); });
  CHECK(slipped.minutes_saved == -(count - middle) * UINT32_MAX);

  // One crew was to fly them all. Only the ends are kept, so it's passed on through all the rest.
  for (int i = 1; i < count; i++) {
    instant.crew_connections.push_back({std::to_string(i - 1), std::to_string(i), longest});
  }

  instant.aircraft.push_back({"SPARE", "P", {}});
  Board crewed(instant);
  Draft draft;
  Cancellation all_between{"T", "1", std::to_string(count - 2)};
  auto cut = timed("a chain's cut", [&] { return crewed.try_cancellation(draft, all_between); });
  CHECK(std::ssize(cut.cancelled) == count - 2 && cut.may_lack_crew.size() == 1);
  CHECK(cut.changes.size() == 1 && cut.changes[0].after.departure == INT32_MIN + longest);

  // Cancelling the first warns of that crew again, by way of all the rest.
  crewed.accept(draft);
  Draft first, back;
  auto warned = timed("a chain's crew", [&] {
    return crewed.try_cancellation(first, {"T", "0", "0"});
  });
  CHECK(warned.may_lack_crew == cut.may_lack_crew);

  Reinstatement all_back{"T", {}, std::to_string(count - 1)};
  for (int i = 1; i < count - 1; i++) all_back.flights.push_back(std::to_string(i));
  auto whole = timed("a chain put back", [&] { return crewed.try_reinstatement(back, all_back); });
  CHECK(std::ssize(whole.reinstated) == count - 2 && whole.minutes_saved == -cut.minutes_saved);
  CHECK(crewed.accept(back).may_lack_crew.empty() && crewed.cancelled_flights().empty());

  // If the last has landed by then, each of them is warned that its crew has gone.
  crewed.accept(draft);
  crewed.report({{std::to_string(count - 1), Event::landed, INT32_MAX}});
  Draft too_late;
  auto crewless = timed("a chain too late", [&] {
    return crewed.try_reinstatement(too_late, {"SPARE", all_back.flights});
  });
  CHECK(std::ssize(crewless.may_lack_crew) == count - 2);
}

}  // namespace

int main(int argc, char **argv) {
  int aircraft_count = argc > 1 ? std::atoi(argv[1]) : 1000;
  int hub_count = argc > 2 ? std::atoi(argv[2]) : 5;
  CHECK(aircraft_count >= 100 && hub_count >= 1);

  Schedule schedule = large_day(aircraft_count, hub_count);
  connect_crews(schedule);
  std::printf("%zu flights, %zu crew connections\n", schedule.flights.size(),
              schedule.crew_connections.size());

  Board board = timed("load", [&] { return Board(schedule); });
  CHECK(total_delay(board) == 0);
  timed("many reports", [&] { return board.report(bad_morning(schedule)); });
  timed("one report", [&] { return board.report({{"F0", Event::departed, 600}}); });
  Minutes delay = timed("timeline", [&] { return total_delay(board); });
  CHECK(!timed("broken_curfews", [&] { return board.broken_curfews(); }).empty());

  check_cancellations_rank_no_slower(board);

  Draft draft;
  auto best = timed("best_swaps", [&] { return board.best_swaps(draft, 20); });
  CHECK(best.size() == 20);
  CHECK(std::ranges::is_sorted(best, std::greater(), &RankedSwap::minutes_saved));

  auto own = timed("swaps_for", [&] { return board.swaps_for(draft, best[0].swap.flight, 20); });
  CHECK(own[0].minutes_saved == best[0].minutes_saved);

  auto tried = timed("try_swap", [&] { return board.try_swap(draft, best[0].swap); });
  CHECK(tried.minutes_saved == best[0].minutes_saved && total_delay(board) == delay);

  timed("accept", [&] { return board.accept(draft); });
  CHECK(total_delay(board) == delay - tried.minutes_saved);

  check_busy_hub();

  board.report(feed_until(board, 9 * 60));
  auto tick = timed("one minute", [&] { return board.report({{"", Event::current_minute, 541}}); });
  CHECK(tick.minutes_saved < 0 && tick.minutes_saved == -std::ssize(tick.changes));
  CHECK(timed("best_swaps then", [&] { return board.best_swaps(Draft(), 20); }).size() == 20);
  check_cancellations_rank_no_slower(board);
  check_putting_back(board);

  check_long_chain();
}
