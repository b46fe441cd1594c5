// The rotation board, in C++20 types that free themselves.
//
// A time is a count of minutes from any start that you choose, on one clock for all airports. Use
// each object from one thread at a time.
#pragma once

#include <concepts>
#include <cstdint>
#include <memory>
#include <optional>
#include <stdexcept>
#include <string>
#include <utility>
#include <variant>
#include <vector>

// Otherwise GCC warns about each class that holds one of the C header's hidden types.
#define STET_HIDES_NOTHING
#include "rotation.h"

namespace rotation {

using Minutes = std::int64_t;

struct FleetGroundTime {
  std::string fleet;
  Minutes minutes;
};

// The airport is closed at `from`, and open again at `until`. A daily closure repeats every 1,440
// minutes, so if minute 0 is a midnight, 23:00 to 06:00 is from 1380 until 1800.
struct Closure {
  Minutes from, until;
  bool is_daily;
};

struct Airport {
  std::string code;
  Minutes ground_time;  // The fewest minutes between an aircraft's landing and its next departure.
  std::vector<FleetGroundTime> fleet_ground_times = {};  // These replace `ground_time`.
  std::vector<Closure> closures = {};
};

struct Flight {
  std::string id, origin, destination;
  Minutes departure, arrival;
  std::string fleet = "";  // Only an aircraft of this fleet may fly it.
  // The minutes late that it counts as if it's cancelled, from 0 to 65,535. Without one, it's 180.
  std::optional<Minutes> cancellation_cost = std::nullopt;
};

struct Aircraft {
  std::string tail;
  std::string airport;               // Where it stands before its first flight.
  std::vector<std::string> flights;  // In the order that it flies them. A spare has none.
  std::string fleet = "";
};

// A crew arrives on `inbound`, and needs `minutes` before it can leave on `outbound`.
struct CrewConnection {
  std::string inbound, outbound;
  Minutes minutes;
};

struct Schedule {
  std::vector<Airport> airports;
  std::vector<Flight> flights;
  std::vector<Aircraft> aircraft;
  std::vector<CrewConnection> crew_connections;
};

enum class Event : rotation_Event {
  flight_delayed = rotation_Event_flight_delayed,      // The flight can't leave before the minute.
  aircraft_delayed = rotation_Event_aircraft_delayed,  // The aircraft can't leave before it.
  departed = rotation_Event_departed,
  arrival_expected = rotation_Event_arrival_expected,  // This needs a recorded departure.
  landed = rotation_Event_landed,                      // This doesn't.
  current_minute = rotation_Event_current_minute,  // What time it is. Send it every minute.
};

// A delay or an expected arrival replaces the last one, so an earlier minute takes a delay back.
// Nothing else ends an aircraft's delay, not even its departure. An actual time is refused if it
// conflicts with one that's recorded, for its own flight or for another of its aircraft's.
//
// A flight has left once it, or a later flight of its aircraft, has any actual time. No step then
// changes it. Its unreported times are a guess, which no aircraft's delay or crew holds.
//
// A current minute also replaces the last one, even if it's earlier. No estimate, live or in a
// draft, is before it, except on a flight that has landed, or whose aircraft has left on a later
// one. So the overdue landing of a flight in the air slips with it.
//
// A cancelled flight's delay is accepted, and changes nothing until the flight is put back. Its
// other reports are refused.
struct Report {
  // A tail for `aircraft_delayed`, ignored for `current_minute`, and otherwise a flight's id.
  std::string subject;
  Event event;
  Minutes minute;
};

struct FlightTimes {
  std::string flight, aircraft, origin, destination;
  Minutes departure, arrival;
  Minutes minutes_late;           // On arrival. It's 0 for a flight that's early.
  bool has_departed, has_landed;  // Whether each time is an actual one, and not an estimate.
};

struct TimelineRow {
  std::string aircraft;
  std::vector<FlightTimes> flights;
};

enum class Movement : rotation_Movement {
  departure = rotation_Movement_departure,
  arrival = rotation_Movement_arrival,
};

struct BrokenCurfew {
  std::string flight, airport;
  Movement movement;
  Minutes minute;
};

struct Change {
  FlightTimes before, after;
};

// A takeoff or landing that's at a closed airport both before and after, but at another minute.
struct MovedCurfew {
  std::string flight, airport;
  Movement movement;
  Minutes minute_before, minute_after;
};

// Each list is in the schedule's order, and no takeoff or landing is in two of them.
struct CurfewChanges {
  std::vector<BrokenCurfew> broken, cleared;
  std::vector<MovedCurfew> moved = {};

  // A console may write `auto [broken, cleared] = curfews`, so `moved` is only reached by name.
  template <std::size_t index>
  friend auto &get(std::convertible_to<CurfewChanges> auto &&curfews) {
    return index == 0 ? curfews.broken : curfews.cleared;
  }
};

struct Comparison {
  // The fall in the total of `minutes_late`, in which a cancelled flight counts as its cost. A rise
  // is negative.
  Minutes minutes_saved;
  std::vector<Change> changes;  // Each flight that's in both plans, with other times or aircraft.
  CurfewChanges curfews;
  // The newly cancelled flights, and the uncancelled ones whose crew was to come on one of those,
  // directly or by way of other cancelled ones. `may_lack_crew` also has each flight that's put
  // back, if its crew was to arrive on one that's still cancelled, or connects onward to one that
  // has left, directly or by way of flights that are cancelled or put back. Both are in the
  // schedule's order.
  std::vector<std::string> cancelled = {}, may_lack_crew = {};
  std::vector<FlightTimes> reinstated = {};  // The flights that are put back, in the same order.
};

// `other_aircraft` takes over `flight` and all that `aircraft` had after it. In return, `aircraft`
// takes over from `other_flight` on. Without one, it gets nothing, and `other_aircraft` flies all
// of its own flights first, if it has any.
struct Swap {
  std::string aircraft, flight, other_aircraft;
  std::optional<std::string> other_flight = std::nullopt;

  bool operator==(const Swap &) const = default;
};

struct RankedSwap {
  Swap swap;
  Minutes minutes_saved;
  CurfewChanges curfews;
};

// Cancels the aircraft's flights from `first_flight` to `last_flight`, which may be the same. It
// can't have left on the first or any later one, and its next has to leave from where it then is.
// A flight whose crew was to arrive on a cancelled one waits for that one's inbound crews.
struct Cancellation {
  std::string aircraft, first_flight, last_flight;

  bool operator==(const Cancellation &) const = default;
};

struct RankedCancellation {
  Cancellation cancellation;
  Minutes minutes_saved;
  CurfewChanges curfews;
};

// Puts cancelled flights back on any aircraft of their fleet. It flies them in this order, just
// before its own `before_flight`, or without one, at the end of its day. It can't have left on that
// flight or any later one, and each of its flights has to leave from where it then is.
struct Reinstatement {
  std::string aircraft;
  std::vector<std::string> flights;
  std::optional<std::string> before_flight = std::nullopt;

  bool operator==(const Reinstatement &) const = default;
};

using DraftStep = std::variant<Swap, Cancellation, Reinstatement>;

// The call was refused, and changed nothing. Nor does one that throws std::invalid_argument, which
// means that a name isn't UTF-8, or that an event isn't one of Event's.
struct Refused : std::runtime_error {
  explicit Refused(const rotation_Problem &problem);

  rotation_Reason reason;  // Such as rotation_Reason_unknown_flight.
  std::string subject;     // The flight, aircraft or airport that's at fault.
};

// The library ran out of memory, or met a bug. An object that the call was changing is lost, and
// throws std::logic_error from then on, as one does after it has been moved from. A call that
// throws std::bad_alloc may have made its change.
struct Stopped : std::runtime_error {
  using std::runtime_error::runtime_error;
};

// The steps that a controller is trying, each on what the earlier ones left. They're applied afresh
// to the live plan whenever the draft is used, so it follows the feeds. It's refused once they can
// no longer be made as they were.
class Draft {
 public:
  Draft();

  // Returns the swaps, cancellations and reinstatements, in order.
  std::vector<DraftStep> steps() const;

  // Like `steps`, with only the swaps.
  std::vector<Swap> swaps() const;

  // Removes the latest step, of any kind. Returns false if there was none.
  bool undo();

 private:
  friend class Board;
  std::unique_ptr<rotation_Draft, void (*)(rotation_Draft *)> handle_;
};

// The live plan.
class Board {
 public:
  explicit Board(const Schedule &schedule);

  // Returns a row for each aircraft, in the schedule's order.
  std::vector<TimelineRow> timeline() const;

  // Returns every departure and arrival at a closed airport, in the schedule's order.
  std::vector<BrokenCurfew> broken_curfews() const;

  // Takes in reports from the feeds, in order, and returns what they changed. If one is refused,
  // none of them is kept.
  Comparison report(const std::vector<Report> &reports);

  // Adds a swap to the draft, and compares the whole draft with the live plan.
  Comparison try_swap(Draft &draft, const Swap &swap) const;

  // The same, for a cancellation.
  Comparison try_cancellation(Draft &draft, const Cancellation &cancellation) const;

  // The same, for a reinstatement.
  Comparison try_reinstatement(Draft &draft, const Reinstatement &reinstatement) const;

  // Compares a draft with the live plan as it is now.
  Comparison compare(const Draft &draft) const;

  // Returns the timeline that accepting the draft now would give.
  std::vector<TimelineRow> preview(const Draft &draft) const;

  // Returns the cancelled flights, live or with a draft, in the schedule's order. They aren't in
  // the timeline.
  std::vector<std::string> cancelled_flights(const Draft &draft = Draft()) const;

  // Returns up to `limit` swaps that would save minutes if they were added to the draft, best
  // first. Each is measured by itself, and takes about as long to list as a call of `try_swap`.
  std::vector<RankedSwap> best_swaps(const Draft &draft, std::uint32_t limit) const;

  // Like `best_swaps`, for the swaps that begin at one flight, even those that cost minutes.
  std::vector<RankedSwap> swaps_for(const Draft &draft, const std::string &flight,
                                    std::uint32_t limit) const;

  // Like `best_swaps`, for the cancellations that would save minutes or clear a curfew, even at a
  // cost. Of two that save the same, the one that cancels fewer flights comes first, and then the
  // one whose first flight the schedule lists first.
  std::vector<RankedCancellation> best_cancellations(const Draft &draft, std::uint32_t limit) const;

  // Makes all of a draft's steps live, or none of them, and returns what they changed. It takes a
  // draft that has got worse since it was tried, so call `compare` just before.
  Comparison accept(const Draft &draft);

 private:
  std::unique_ptr<rotation_Board, void (*)(rotation_Board *)> handle_;
};

}  // namespace rotation

// These go with CurfewChanges's `get`.
template <>
struct std::tuple_size<rotation::CurfewChanges> : std::integral_constant<std::size_t, 2> {};

template <std::size_t index>
struct std::tuple_element<index, rotation::CurfewChanges> {
  using type = std::vector<rotation::BrokenCurfew>;
};
