// Tests that every value and every kind of error gets across. The rules have their own tests.
#include "check.hpp"
#include "rotation.hpp"

using namespace rotation;

namespace {

bool is_out_of_memory = false;

const rotation_Allocator allocator{
    .allocate = [](size_t size) { return is_out_of_memory ? nullptr : std::malloc(size); },
    .allocate_zeros = [](size_t size) { return std::calloc(size, 1); },
    .resize = std::realloc,
    .release = std::free,
};

Schedule day() {
  return {
      .airports = {{"HUB", 50, {{"jet", 30}}}, {"ÖST", 30, {}, {{1440 + 420, 1440 + 900, true}}}, {"WEST", 30}},
      .flights = {{"A1", "HUB", "ÖST", 100, 160, "jet"},
                  {"A2", "ÖST", "HUB", 200, 260, "jet"},
                  {"A3", "HUB", "ÖST", 300, 360, "jet"},
                  {"B1", "HUB", "WEST", 400, 450, "jet"}},
      .aircraft = {{"A", "HUB", {"A1", "A2", "A3"}, "jet"},
                   {"B", "HUB", {"B1"}, "jet"},
                   {"SPARE", "HUB", {}, "jet"}},
      .crew_connections = {{"A2", "B1", 45}},
  };
}

void a_delay_reaches_later_flights() {
  Board board(day());
  board.report({{"A1", Event::departed, 220}});

  auto rows = board.timeline();
  CHECK(rows.size() == 3 && rows[2].aircraft == "SPARE" && rows[2].flights.empty());
  const FlightTimes &first = rows[0].flights[0];
  CHECK(first.flight == "A1" && first.aircraft == "A");
  CHECK(first.origin == "HUB" && first.destination == "ÖST");
  CHECK(first.departure == 220 && first.arrival == 280 && first.minutes_late == 120);
  CHECK(first.has_departed && !first.has_landed);
  CHECK(rows[0].flights[2].departure == 400 && rows[1].flights[0].departure == 415);
}

void each_event_has_its_own_effect() {
  Board board(day());
  board.report({{"A1", Event::departed, 100},
                {"A1", Event::landed, 165},
                {"A2", Event::departed, 200},
                {"A2", Event::arrival_expected, 265},
                {"A3", Event::flight_delayed, 310},
                {"B", Event::aircraft_delayed, 420}});

  auto rows = board.timeline();
  CHECK(rows[0].flights[0].arrival == 165 && rows[0].flights[0].has_landed);
  CHECK(rows[0].flights[1].arrival == 265 && !rows[0].flights[1].has_landed);
  CHECK(rows[0].flights[2].departure == 310 && rows[1].flights[0].departure == 420);
}

void the_current_minute_holds_overdue_flights_whatever_its_subject() {
  for (std::string subject : {"", "B1", "unknown", "\xff"}) {
    Board board(day());
    CHECK(board.report({{subject, Event::current_minute, 115}}).minutes_saved == -(15 + 5));

    auto refused = thrown<Refused>([&] {
      board.report({{subject, Event::current_minute, Minutes{INT32_MAX} + 1}});
    });

    CHECK(refused && refused->reason == rotation_Reason_time_out_of_range);
    CHECK(refused->subject == "the clock" && board.timeline()[0].flights[0].departure == 115);
  }
}

void a_delay_breaks_a_curfew() {
  Board board(day());
  CHECK(board.broken_curfews().empty());
  board.report({{"A1", Event::departed, 220}});

  auto broken = board.broken_curfews();
  CHECK(broken.size() == 1 && broken[0].flight == "A3" && broken[0].airport == "ÖST");
  CHECK(broken[0].movement == Movement::arrival && broken[0].minute == 460);
}

void a_report_returns_what_it_changed() {
  Board board(day());
  Comparison late = board.report({{"A1", Event::flight_delayed, 220}});
  CHECK(late.minutes_saved == -(120 + 110 + 100 + 15) && late.changes.size() == 4);
  CHECK(late.changes[3].before.departure == 400 && late.changes[3].after.departure == 415);
  CHECK(late.curfews.broken.size() == 1 && late.curfews.cleared.empty());
  CHECK(board.report({{"A1", Event::flight_delayed, 100}}).curfews.cleared.size() == 1);
}

void the_best_swap_is_tried_and_accepted() {
  Board board(day());
  board.report({{"A1", Event::departed, 220}});

  Draft draft;
  auto best = board.best_swaps(draft, 5);
  CHECK(best.size() == 2 && best[0].minutes_saved == 100 && best[0].curfews.cleared.size() == 1);
  CHECK(best[0].swap == Swap{"A", "A3", "SPARE"} && best[1].swap == Swap{"A", "A3", "B", "B1"});
  CHECK(board.best_swaps(draft, 1).size() == 1 && board.swaps_for(draft, "B1", 5).size() == 2);

  CHECK(board.try_swap(draft, best[1].swap).changes.size() == 2);
  CHECK(draft.swaps() == std::vector{best[1].swap} && draft.undo() && !draft.undo());

  CHECK(board.try_swap(draft, best[0].swap).minutes_saved == 100);
  CHECK(board.compare(draft).changes[0].after.aircraft == "SPARE");
  CHECK(board.preview(draft)[2].flights.size() == 1 && board.timeline()[2].flights.empty());

  CHECK(board.accept(draft).minutes_saved == 100);
  CHECK(board.timeline()[2].flights[0].departure == 300 && board.broken_curfews().empty());
}

void a_swap_warns_of_a_departure_in_closing_hours() {
  Schedule schedule = day();
  // If the second closure were taken as daily, A1 would leave during it.
  schedule.airports[0].closures = {{290, 310, false}, {1440 + 210, 1440 + 230, false}};
  Board board(schedule);
  board.report({{"A1", Event::departed, 220}});
  CHECK(board.broken_curfews().size() == 1 && board.broken_curfews()[0].airport == "ÖST");

  Draft draft;
  RankedSwap best = board.best_swaps(draft, 1).at(0);
  auto tried = board.try_swap(draft, best.swap).curfews;
  for (const CurfewChanges &curfews : {best.curfews, tried, board.accept(draft).curfews}) {
    CHECK(curfews.broken.size() == 1 && curfews.broken[0].movement == Movement::departure);
    CHECK(curfews.broken[0].airport == "HUB" && curfews.broken[0].minute == 300);
  }
}

void a_curfew_that_moves_has_both_minutes() {
  Board board(day());
  board.report({{"A1", Event::flight_delayed, 220}});

  auto moved = board.report({{"A1", Event::landed, 290}}).curfews.moved;
  CHECK(moved.size() == 1 && moved[0].flight == "A3" && moved[0].airport == "ÖST");
  CHECK(moved[0].movement == Movement::arrival);
  CHECK(moved[0].minute_before == 460 && moved[0].minute_after == 470);
}

void a_console_may_know_only_two_lists_of_curfews() {
  auto [broken, cleared] = Board(day()).report({{"A1", Event::flight_delayed, 220}}).curfews;
  CHECK(broken.size() == 1 && cleared.empty());

  const CurfewChanges undone{cleared, broken};
  const auto &[first, second] = undone;
  CHECK(&first == &undone.broken && &second == &undone.cleared);
}

void the_best_cancellation_is_tried_and_accepted() {
  using Ids = std::vector<std::string>;
  Board board(day());
  board.report({{"A1", Event::flight_delayed, 400}});

  Draft draft;
  RankedCancellation best = board.best_cancellations(draft, 1).at(0);
  CHECK(best.cancellation == Cancellation{"A", "A1", "A2"} && best.curfews.cleared.size() == 3);
  CHECK(best.minutes_saved == 300 + 290 + 280 + 195 - 2 * 180);

  Swap swap{"B", "B1", "SPARE"};
  board.try_swap(draft, swap);
  Comparison tried = board.try_cancellation(draft, best.cancellation);
  CHECK(tried.minutes_saved == best.minutes_saved && tried.changes.size() == 2);
  CHECK(tried.cancelled == Ids{"A1", "A2"} && tried.may_lack_crew == Ids{"B1"});
  CHECK(draft.steps() == std::vector<DraftStep>{swap, best.cancellation});
  CHECK(draft.swaps() == std::vector{swap});
  CHECK(board.cancelled_flights(draft) == tried.cancelled && board.cancelled_flights().empty());

  board.accept(draft);
  CHECK(board.cancelled_flights() == tried.cancelled && board.timeline()[0].flights.size() == 1);
  auto refused = thrown<Refused>([&] { board.report({{"A2", Event::departed, 200}}); });
  CHECK(refused && refused->reason == rotation_Reason_cancelled);
  CHECK(std::string(refused->what()) == "A2 is cancelled");
}

void cancelled_flights_are_put_back() {
  Board board(day());
  Draft cuts;
  board.try_cancellation(cuts, {"A", "A1", "A3"});
  board.accept(cuts);

  Draft draft;
  auto refused = thrown<Refused>([&] { board.try_reinstatement(draft, {"SPARE", {}}); });
  CHECK(refused && refused->reason == rotation_Reason_no_flights && refused->subject == "SPARE");
  refused = thrown<Refused>([&] { board.try_reinstatement(draft, {"SPARE", {"B1"}}); });
  CHECK(refused && refused->reason == rotation_Reason_not_cancelled && refused->subject == "B1");

  Reinstatement at_end{"SPARE", {"A3"}}, ahead{"SPARE", {"A1", "A2"}, "A3"};
  CHECK(board.try_reinstatement(draft, at_end).minutes_saved == 180);
  Comparison tried = board.try_reinstatement(draft, ahead);
  CHECK(tried.minutes_saved == 3 * 180 && tried.changes.empty() && tried.reinstated.size() == 3);
  const FlightTimes &second = tried.reinstated[1];
  CHECK(second.flight == "A2" && second.aircraft == "SPARE" && second.departure == 200);
  CHECK(draft.steps() == std::vector<DraftStep>{at_end, ahead} && draft.swaps().empty());
  CHECK(board.cancelled_flights(draft).empty() && board.cancelled_flights().size() == 3);

  CHECK(board.accept(draft).reinstated.size() == 3 && board.cancelled_flights().empty());
  CHECK(board.timeline()[2].flights[0].flight == "A1");
}

void a_flight_has_its_own_cost_or_the_usual_one() {
  auto saving = [](std::optional<Minutes> cost) {
    Schedule schedule = day();
    schedule.flights[2].cancellation_cost = cost;
    Draft draft;
    return Board(schedule).try_cancellation(draft, {"A", "A3", "A3"}).minutes_saved;
  };

  CHECK(saving(std::nullopt) == -180 && saving(0) == 0 && saving(65'535) == -65'535);
  CHECK(thrown<Refused>([&] { saving(-1); }) && thrown<Refused>([&] { saving(65'536); }));
}

void every_call_refuses_a_draft_that_is_out_of_date() {
  Board board(day());
  Draft draft;
  board.try_swap(draft, {"A", "A3", "SPARE"});
  board.accept(draft);

  CHECK(thrown<Refused>([&] { board.try_swap(draft, {"A", "A1", "B", "B1"}); }));
  CHECK(thrown<Refused>([&] { board.try_cancellation(draft, {"B", "B1", "B1"}); }));
  CHECK(thrown<Refused>([&] { board.try_reinstatement(draft, {"B", {"A3"}}); }));
  CHECK(thrown<Refused>([&] { board.cancelled_flights(draft); }));
  CHECK(thrown<Refused>([&] { board.best_cancellations(draft, 1); }));
  CHECK(thrown<Refused>([&] { board.compare(draft); }));
  CHECK(thrown<Refused>([&] { board.preview(draft); }));
  CHECK(thrown<Refused>([&] { board.best_swaps(draft, 1); }));
  CHECK(thrown<Refused>([&] { board.swaps_for(draft, "B1", 1); }));
  auto refused = thrown<Refused>([&] { board.accept(draft); });
  CHECK(refused && refused->reason == rotation_Reason_draft_out_of_date);
}

void a_draft_outlives_its_board() {
  Draft draft;
  Board(day()).try_swap(draft, {"A", "A3", "SPARE"});

  Schedule reordered = day();
  std::swap(reordered.flights[0], reordered.flights[2]);
  CHECK(Board(reordered).preview(draft)[2].flights[0].flight == "A3");
  CHECK(thrown<Refused>([&] { Board(Schedule{}).accept(draft); }));
}

void a_refusal_says_why() {
  Schedule schedule = day();
  schedule.aircraft[1].airport = "WEST";

  auto refused = thrown<Refused>([&] { Board board(schedule); });
  CHECK(refused && refused->reason == rotation_Reason_wrong_airport && refused->subject == "B1");
  CHECK(std::string(refused->what()) == "B1 would depart from an airport where its aircraft isn't");
}

void a_bad_report_leaves_the_board_as_it_was() {
  Board board(day());
  Report good{"A1", Event::departed, 220};
  CHECK(thrown<Refused>([&] { board.report({good, {"A1", Event::landed, INT64_MAX}}); }));
  CHECK(thrown<std::invalid_argument>([&] { board.report({good, {"\xff", Event::landed, 0}}); }));
  CHECK(thrown<std::invalid_argument>([&] { board.report({good, {"A1", Event(6), 280}}); }));
  CHECK(board.timeline()[0].flights[0].departure == 100);
}

// Whatever the C++ types can hold is either taken or turned away.
void no_argument_loses_a_board_or_a_draft() {
  Board board(day());
  Draft draft;
  auto survives = [&](auto call) {
    thrown<std::exception>(call);
    return !thrown<std::logic_error>([&] {
      board.timeline();
      draft.undo();
    });
  };

  for (std::string name : {"A1", "A", "", "\xff", "\xed\xa0\x80"}) {
    for (const Swap &swap : {Swap{name, "A3", "B", "B1"}, Swap{"A", name, "B", "B1"},
                             Swap{"A", "A3", name, "B1"}, Swap{"A", "A3", "B", name}}) {
      CHECK(survives([&] { board.try_swap(draft, swap); }));
    }

    for (const Cancellation &each : {Cancellation{name, "A1", "A2"}, Cancellation{"A", name, "A2"},
                                     Cancellation{"A", "A1", name}}) {
      CHECK(survives([&] { board.try_cancellation(draft, each); }));
    }

    for (const Reinstatement &each : {Reinstatement{name, {"A1"}}, Reinstatement{"A", {"A1", name}},
                                      Reinstatement{"A", {}, name}}) {
      CHECK(survives([&] { board.try_reinstatement(draft, each); }));
    }

    for (int event = 0; event <= UINT8_MAX; event++) {
      for (Minutes minute : {INT64_MIN, Minutes{INT32_MIN}, Minutes{INT32_MAX}, INT64_MAX}) {
        CHECK(survives([&] { board.report({{name, Event(event), minute}}); }));
      }
    }
  }
}

void a_stopped_call_throws_and_loses_the_board() {
  CHECK(Board(Schedule{}).timeline().empty());

  Board board(day());
  is_out_of_memory = true;
  CHECK(thrown<Stopped>([&] { board.timeline(); }));  // This only reads, so the board is kept.
  CHECK(thrown<Stopped>([&] { board.report({{"A1", Event::departed, 100}}); }));
  is_out_of_memory = false;
  CHECK(thrown<std::logic_error>([&] { board.timeline(); }));
}

void a_board_can_be_moved() {
  Board first(day());
  Board second = std::move(first);
  CHECK(second.timeline().size() == 3);
  CHECK(thrown<std::logic_error>([&] { first.timeline(); }));
}

}  // namespace

int main() {
  rotation_use_allocator(&allocator);

  a_delay_reaches_later_flights();
  each_event_has_its_own_effect();
  the_current_minute_holds_overdue_flights_whatever_its_subject();
  a_delay_breaks_a_curfew();
  a_report_returns_what_it_changed();
  the_best_swap_is_tried_and_accepted();
  a_swap_warns_of_a_departure_in_closing_hours();
  a_curfew_that_moves_has_both_minutes();
  a_console_may_know_only_two_lists_of_curfews();
  the_best_cancellation_is_tried_and_accepted();
  cancelled_flights_are_put_back();
  a_flight_has_its_own_cost_or_the_usual_one();
  every_call_refuses_a_draft_that_is_out_of_date();
  a_draft_outlives_its_board();
  a_refusal_says_why();
  a_bad_report_leaves_the_board_as_it_was();
  no_argument_loses_a_board_or_a_draft();
  a_stopped_call_throws_and_loses_the_board();
  a_board_can_be_moved();
}
