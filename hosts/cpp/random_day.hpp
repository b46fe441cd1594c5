// Draws a large airline's day, and the reports that come in on it.
#pragma once

#include <map>
#include <random>

#include "rotation.hpp"

namespace rotation {

// Each has its own generator, with a fixed seed, so what one draws doesn't depend on any other.
class RandomDay {
 public:
  // Each aircraft makes three round trips from its hub. All are of one fleet, which gives the
  // most swaps.
  Schedule schedule(int aircraft_count, int hub_count) {
    const int outstation_count = 200;
    auto code = [](int number) { return "P" + std::to_string(number); };

    Schedule schedule;
    for (int i = 0; i < hub_count + outstation_count; i++) {
      schedule.airports.push_back({code(i), 35, {}, {{23 * 60, 29 * 60, true}}});
    }

    for (int i = 0; i < aircraft_count; i++) {
      std::string hub = code(i % hub_count);
      Aircraft aircraft{"T" + std::to_string(i), hub, {}};
      Minutes minute = 5 * 60 + below(120);
      for (int trip = 0; trip < 3 && i % 50 != 49; trip++) {  // One in 50 is a spare.
        std::string away = code(hub_count + below(outstation_count));
        Minutes block_time = 50 + below(90);
        for (auto [from, to] : {std::pair{hub, away}, std::pair{away, hub}}) {
          std::string id = "F" + std::to_string(schedule.flights.size());
          aircraft.flights.push_back(id);
          schedule.flights.push_back({id, from, to, minute, minute + block_time});
          minute += block_time + 35 + below(40);
        }
      }

      schedule.aircraft.push_back(aircraft);
    }

    connect_crews(schedule);
    return schedule;
  }

  // A third of the aircraft start up to three hours late.
  std::vector<Report> bad_morning(const Schedule &schedule) {
    std::vector<Report> reports;
    for (const Aircraft &aircraft : schedule.aircraft) {
      if (below(3) != 0) continue;
      reports.push_back({aircraft.tail, Event::aircraft_delayed, 360 + below(180)});
    }

    return reports;
  }

  // The time, and the takeoffs and landings that were due by then. One in ten of those is lost.
  std::vector<Report> feed_until(const Board &board, Minutes now) {
    std::vector<Report> reports{{"", Event::current_minute, now}};
    for (const TimelineRow &row : board.timeline()) {
      for (const FlightTimes &times : row.flights) {
        if (times.departure > now) continue;
        if (below(10) != 0) reports.push_back({times.flight, Event::departed, times.departure});
        if (times.arrival > now || below(10) == 0) continue;
        reports.push_back({times.flight, Event::landed, times.arrival});
      }
    }

    return reports;
  }

 private:
  int below(int count) { return generator_() % count; }

  // Gives each arrival's crew to one of the next few departures that it has time for.
  void connect_crews(Schedule &schedule) {
    std::map<std::string, std::multimap<Minutes, std::string>> departures;
    for (const Flight &flight : schedule.flights) {
      departures[flight.origin].emplace(flight.departure, flight.id);
    }

    for (const Flight &flight : schedule.flights) {
      auto &open = departures[flight.destination];
      auto next = open.lower_bound(flight.arrival + 40 + below(60));
      if (next == open.end()) continue;
      schedule.crew_connections.push_back({flight.id, next->second, 40});
      open.erase(next);
    }
  }

  std::mt19937 generator_{1};
};

}  // namespace rotation
