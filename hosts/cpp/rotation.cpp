// Converts between the types of rotation.hpp and those of the generated C header. None of the
// board's rules are here.
#include "rotation.hpp"

namespace rotation {
namespace {

// ---- Arguments ----

// Lends C++ values to one call. It keeps the arrays that their lists need, and the strings are read
// where they lie.
//
// A value with no list, such as a swap, points only into the caller's strings, so its `lend` is
// static. One with a list, such as a reinstatement, also points into the Lender, which has to
// outlive the call. Those methods are marked `&`, so that a temporary Lender doesn't compile.
class Lender {
 public:
  static rotation_Text lend(const std::string &name) {
    if (!rotation_is_valid_name({reinterpret_cast<const uint8_t *>(name.data()), name.size()})) {
      throw std::invalid_argument("a name isn't UTF-8");
    }

    return {name.data(), name.size(), 0};
  }

  static rotation_TextOrNone lend(const std::optional<std::string> &name) {
    if (!name) return {};
    return {.is_some = true, .value = lend(*name)};
  }

  static rotation_FleetGroundTime lend(const FleetGroundTime &ground_time) {
    return {.fleet = lend(ground_time.fleet), .minutes = ground_time.minutes};
  }

  static rotation_Closure lend(const Closure &closure) {
    return {.from = closure.from, .until = closure.until, .is_daily = closure.is_daily};
  }

  rotation_Airport lend(const Airport &airport) & {
    return {
        .code = lend(airport.code),
        .ground_time = airport.ground_time,
        .fleet_ground_times = list<rotation_FleetGroundTimeList>(airport.fleet_ground_times),
        .closures = list<rotation_ClosureList>(airport.closures),
    };
  }

  static rotation_Flight lend(const Flight &flight) {
    return {
        .id = lend(flight.id),
        .origin = lend(flight.origin),
        .destination = lend(flight.destination),
        .departure = flight.departure,
        .arrival = flight.arrival,
        .fleet = lend(flight.fleet),
        .cancellation_cost = {.is_some = flight.cancellation_cost.has_value(),
                              .value = flight.cancellation_cost.value_or(0)},
    };
  }

  rotation_Aircraft lend(const Aircraft &aircraft) & {
    return {
        .tail = lend(aircraft.tail),
        .airport = lend(aircraft.airport),
        .flights = list<rotation_TextList>(aircraft.flights),
        .fleet = lend(aircraft.fleet),
    };
  }

  static rotation_CrewConnection lend(const CrewConnection &crew) {
    return {
        .inbound = lend(crew.inbound),
        .outbound = lend(crew.outbound),
        .minutes = crew.minutes,
    };
  }

  rotation_Schedule lend(const Schedule &schedule) & {
    return {
        .airports = list<rotation_AirportList>(schedule.airports),
        .flights = list<rotation_FlightList>(schedule.flights),
        .aircraft = list<rotation_AircraftList>(schedule.aircraft),
        .crew_connections = list<rotation_CrewConnectionList>(schedule.crew_connections),
    };
  }

  // The library would stop at any other number, and that would lose the board.
  static rotation_Event lend(Event event) {
    switch (event) {
      case Event::flight_delayed:
      case Event::aircraft_delayed:
      case Event::departed:
      case Event::arrival_expected:
      case Event::landed:
      case Event::current_minute:
        return static_cast<rotation_Event>(event);
    }

    throw std::invalid_argument("a report's event isn't an Event");
  }

  static rotation_Report lend(const Report &report) {
    // A subject that's ignored needn't be UTF-8.
    bool has_subject = report.event != Event::current_minute;
    return {
        .subject = has_subject ? lend(report.subject) : rotation_Text{"", 0, 0},
        .event = lend(report.event),
        .minute = report.minute,
    };
  }

  static rotation_Swap lend(const Swap &swap) {
    return {
        .aircraft = lend(swap.aircraft),
        .flight = lend(swap.flight),
        .other_aircraft = lend(swap.other_aircraft),
        .other_flight = lend(swap.other_flight),
    };
  }

  static rotation_Cancellation lend(const Cancellation &cancellation) {
    return {
        .aircraft = lend(cancellation.aircraft),
        .first_flight = lend(cancellation.first_flight),
        .last_flight = lend(cancellation.last_flight),
    };
  }

  rotation_Reinstatement lend(const Reinstatement &reinstatement) & {
    return {
        .aircraft = lend(reinstatement.aircraft),
        .flights = list<rotation_TextList>(reinstatement.flights),
        .before_flight = lend(reinstatement.before_flight),
    };
  }

  // The list's capacity is left at 0, which tells the library that it's only lent.
  template <class List, class Item>
  List list(const std::vector<Item> &items) & {
    auto array = std::make_shared<std::vector<decltype(lend(items[0]))>>();
    for (const Item &item : items) array->push_back(lend(item));
    arrays_.push_back(array);

    List lent{};
    lent.data = array->data();
    lent.size = array->size();
    return lent;
  }

 private:
  std::vector<std::shared_ptr<void>> arrays_;
};

// ---- Results ----

std::string copy(const rotation_Text &text) { return {text.data, text.size}; }

std::optional<std::string> copy(const rotation_TextOrNone &text) {
  if (!text.is_some) return std::nullopt;
  return copy(text.value);
}

FlightTimes copy(const rotation_FlightTimes &times) {
  return {
      .flight = copy(times.flight),
      .aircraft = copy(times.aircraft),
      .origin = copy(times.origin),
      .destination = copy(times.destination),
      .departure = times.departure,
      .arrival = times.arrival,
      .minutes_late = times.minutes_late,
      .has_departed = times.has_departed,
      .has_landed = times.has_landed,
  };
}

Change copy(const rotation_Change &change) {
  return {.before = copy(change.before), .after = copy(change.after)};
}

BrokenCurfew copy(const rotation_BrokenCurfew &broken) {
  return {
      .flight = copy(broken.flight),
      .airport = copy(broken.airport),
      .movement = static_cast<Movement>(broken.movement),
      .minute = broken.minute,
  };
}

MovedCurfew copy(const rotation_MovedCurfew &moved) {
  return {
      .flight = copy(moved.flight),
      .airport = copy(moved.airport),
      .movement = static_cast<Movement>(moved.movement),
      .minute_before = moved.minute_before,
      .minute_after = moved.minute_after,
  };
}

Swap copy(const rotation_Swap &swap) {
  return {
      .aircraft = copy(swap.aircraft),
      .flight = copy(swap.flight),
      .other_aircraft = copy(swap.other_aircraft),
      .other_flight = copy(swap.other_flight),
  };
}

Cancellation copy(const rotation_Cancellation &cancellation) {
  return {
      .aircraft = copy(cancellation.aircraft),
      .first_flight = copy(cancellation.first_flight),
      .last_flight = copy(cancellation.last_flight),
  };
}

DraftStep copy(const rotation_DraftStep &step);
TimelineRow copy(const rotation_TimelineRow &row);
RankedSwap copy(const rotation_RankedSwap &ranked);
RankedCancellation copy(const rotation_RankedCancellation &ranked);

template <class List>
auto copy_all(const List &list) {
  std::vector<decltype(copy(*list.data))> items;
  items.reserve(list.size);
  for (size_t i = 0; i < list.size; i++) items.push_back(copy(list.data[i]));
  return items;
}

Reinstatement copy(const rotation_Reinstatement &reinstatement) {
  return {
      .aircraft = copy(reinstatement.aircraft),
      .flights = copy_all(reinstatement.flights),
      .before_flight = copy(reinstatement.before_flight),
  };
}

DraftStep copy(const rotation_DraftStep &step) {
  if (step.kind == rotation_DraftStep_swap) return copy(step.swap);
  if (step.kind == rotation_DraftStep_cancellation) return copy(step.cancellation);
  return copy(step.reinstatement);
}

TimelineRow copy(const rotation_TimelineRow &row) {
  return {.aircraft = copy(row.aircraft), .flights = copy_all(row.flights)};
}

CurfewChanges copy(const rotation_CurfewChanges &curfews) {
  return {
      .broken = copy_all(curfews.broken),
      .cleared = copy_all(curfews.cleared),
      .moved = copy_all(curfews.moved),
  };
}

Comparison copy(const rotation_Comparison &comparison) {
  return {
      .minutes_saved = comparison.minutes_saved,
      .changes = copy_all(comparison.changes),
      .curfews = copy(comparison.curfews),
      .cancelled = copy_all(comparison.cancelled),
      .may_lack_crew = copy_all(comparison.may_lack_crew),
      .reinstated = copy_all(comparison.reinstated),
  };
}

RankedSwap copy(const rotation_RankedSwap &ranked) {
  return {
      .swap = copy(ranked.swap),
      .minutes_saved = ranked.minutes_saved,
      .curfews = copy(ranked.curfews),
  };
}

RankedCancellation copy(const rotation_RankedCancellation &ranked) {
  return {
      .cancellation = copy(ranked.cancellation),
      .minutes_saved = ranked.minutes_saved,
      .curfews = copy(ranked.curfews),
  };
}

// Frees one of the library's values when it goes out of scope.
template <class Value>
using Owner = std::unique_ptr<Value, void (*)(Value *)>;

template <class Value>
auto take(Value &value, void (*drop)(Value *)) {
  return copy(*Owner<Value>(&value, drop));
}

template <class List>
auto take_all(List &list, void (*drop)(List *)) {
  return copy_all(*Owner<List>(&list, drop));
}

// ---- How a call ends ----

void check_returned(rotation_TryStatus status) {
  if (status != rotation_RETURNED) throw Stopped(rotation_stopped());
}

// A handle can't be used or freed once a call that was changing it has stopped.
template <class Handle>
void check_returned(rotation_TryStatus status, Owner<Handle> &changed) {
  if (status != rotation_RETURNED) delete changed.release();
  check_returned(status);
}

// Every result that can fail numbers its cases in the same way.
template <class Result>
Result &check_accepted(Result &result) {
  if (result.kind == rotation_BoardOrProblem_ok) return result;
  throw Refused(*Owner<rotation_Problem>(&result.failed, rotation_drop_Problem));
}

template <class Handle>
Handle *usable(const Owner<Handle> &handle) {
  if (!handle) throw std::logic_error("this object was moved from, or lost by a call that stopped");
  return handle.get();
}

template <class Handle, void (*drop)(Handle *)>
void destroy(Handle *handle) {
  drop(handle);
  delete handle;
}

std::string message_of(const rotation_Problem &problem) {
  rotation_Text message;
  check_returned(rotation_try_Problem_message(nullptr, &problem, &message));
  return take(message, rotation_drop_Text);
}

}  // namespace

Refused::Refused(const rotation_Problem &problem)
    : std::runtime_error(message_of(problem)),
      reason(problem.reason),
      subject(copy(problem.subject)) {}

Draft::Draft() : handle_(nullptr, destroy<rotation_Draft, rotation_drop_Draft>) {
  rotation_Draft draft;
  check_returned(rotation_try_Draft_new(nullptr, &draft));
  handle_.reset(new rotation_Draft(draft));
}

std::vector<DraftStep> Draft::steps() const {
  rotation_DraftStepList steps;
  check_returned(rotation_try_Draft_steps(nullptr, usable(handle_), &steps));
  return take_all(steps, rotation_drop_DraftStepList);
}

std::vector<Swap> Draft::swaps() const {
  rotation_SwapList swaps;
  check_returned(rotation_try_Draft_swaps(nullptr, usable(handle_), &swaps));
  return take_all(swaps, rotation_drop_SwapList);
}

bool Draft::undo() {
  bool was_undone;
  check_returned(rotation_try_Draft_undo(nullptr, usable(handle_), &was_undone), handle_);
  return was_undone;
}

Board::Board(const Schedule &schedule)
    : handle_(nullptr, destroy<rotation_Board, rotation_drop_Board>) {
  Lender lender;
  rotation_Schedule lent = lender.lend(schedule);
  rotation_BoardOrProblem result;
  check_returned(rotation_try_Board_new(nullptr, &lent, &result));
  handle_.reset(new rotation_Board(check_accepted(result).ok));
}

std::vector<TimelineRow> Board::timeline() const {
  rotation_TimelineRowList rows;
  check_returned(rotation_try_Board_timeline(nullptr, usable(handle_), &rows));
  return take_all(rows, rotation_drop_TimelineRowList);
}

std::vector<BrokenCurfew> Board::broken_curfews() const {
  rotation_BrokenCurfewList broken;
  check_returned(rotation_try_Board_broken_curfews(nullptr, usable(handle_), &broken));
  return take_all(broken, rotation_drop_BrokenCurfewList);
}

Comparison Board::report(const std::vector<Report> &reports) {
  Lender lender;
  auto lent = lender.list<rotation_ReportSlice>(reports);
  rotation_ComparisonOrProblem result;
  check_returned(rotation_try_Board_report(nullptr, usable(handle_), lent, &result), handle_);
  return take(check_accepted(result).ok, rotation_drop_Comparison);
}

Comparison Board::try_swap(Draft &draft, const Swap &swap) const {
  rotation_Swap lent = Lender::lend(swap);
  rotation_ComparisonOrProblem result;
  check_returned(
      rotation_try_Board_try_swap(nullptr, usable(handle_), usable(draft.handle_), &lent, &result),
      draft.handle_);
  return take(check_accepted(result).ok, rotation_drop_Comparison);
}

Comparison Board::try_cancellation(Draft &draft, const Cancellation &cancellation) const {
  rotation_Cancellation lent = Lender::lend(cancellation);
  rotation_ComparisonOrProblem result;
  check_returned(rotation_try_Board_try_cancellation(nullptr, usable(handle_),
                                                     usable(draft.handle_), &lent, &result),
                 draft.handle_);
  return take(check_accepted(result).ok, rotation_drop_Comparison);
}

Comparison Board::try_reinstatement(Draft &draft, const Reinstatement &reinstatement) const {
  Lender lender;
  rotation_Reinstatement lent = lender.lend(reinstatement);
  rotation_ComparisonOrProblem result;
  check_returned(rotation_try_Board_try_reinstatement(nullptr, usable(handle_),
                                                      usable(draft.handle_), &lent, &result),
                 draft.handle_);
  return take(check_accepted(result).ok, rotation_drop_Comparison);
}

Comparison Board::compare(const Draft &draft) const {
  rotation_ComparisonOrProblem result;
  check_returned(
      rotation_try_Board_compare(nullptr, usable(handle_), usable(draft.handle_), &result));
  return take(check_accepted(result).ok, rotation_drop_Comparison);
}

std::vector<TimelineRow> Board::preview(const Draft &draft) const {
  rotation_TimelineRowListOrProblem result;
  check_returned(
      rotation_try_Board_preview(nullptr, usable(handle_), usable(draft.handle_), &result));
  return take_all(check_accepted(result).ok, rotation_drop_TimelineRowList);
}

std::vector<std::string> Board::cancelled_flights(const Draft &draft) const {
  rotation_TextListOrProblem result;
  check_returned(rotation_try_Board_cancelled_flights(nullptr, usable(handle_),
                                                      usable(draft.handle_), &result));
  return take_all(check_accepted(result).ok, rotation_drop_TextList);
}

std::vector<RankedSwap> Board::best_swaps(const Draft &draft, std::uint32_t limit) const {
  rotation_RankedSwapListOrProblem result;
  check_returned(rotation_try_Board_best_swaps(nullptr, usable(handle_), usable(draft.handle_),
                                               limit, &result));
  return take_all(check_accepted(result).ok, rotation_drop_RankedSwapList);
}

std::vector<RankedSwap> Board::swaps_for(const Draft &draft, const std::string &flight,
                                         std::uint32_t limit) const {
  rotation_Text id = Lender::lend(flight);
  rotation_RankedSwapListOrProblem result;
  check_returned(rotation_try_Board_swaps_for(nullptr, usable(handle_), usable(draft.handle_),
                                              {id.data, id.size}, limit, &result));
  return take_all(check_accepted(result).ok, rotation_drop_RankedSwapList);
}

std::vector<RankedCancellation> Board::best_cancellations(const Draft &draft,
                                                          std::uint32_t limit) const {
  rotation_RankedCancellationListOrProblem result;
  check_returned(rotation_try_Board_best_cancellations(nullptr, usable(handle_),
                                                       usable(draft.handle_), limit, &result));
  return take_all(check_accepted(result).ok, rotation_drop_RankedCancellationList);
}

Comparison Board::accept(const Draft &draft) {
  rotation_ComparisonOrProblem result;
  check_returned(
      rotation_try_Board_accept(nullptr, usable(handle_), usable(draft.handle_), &result), handle_);
  return take(check_accepted(result).ok, rotation_drop_Comparison);
}

}  // namespace rotation
