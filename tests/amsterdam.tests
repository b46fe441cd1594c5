// A day at Amsterdam that the board's tests share. One crew works 101, 102, 103 and then 201.

import /core/cancellation { Cancellation }
import /core/curfew { BrokenCurfew }
import /core/sample { cancellation_of, flight, report }
import /core/schedule { Aircraft, Airport, Closure, CrewConnection, Schedule }
import /rotation { Board }

pub fn amsterdam_day() -> Schedule {
  night = Closure { from: 1020, until: 1400, is_daily: false }
  Schedule {
    airports: [
      Airport { code: "AMS", ground_time: 40 },
      Airport { code: "OSL", ground_time: 35, closures: [night] },
      Airport { code: "CPH", ground_time: 30 },
    ],
    flights: [
      flight("101", "OSL", "AMS", 420, 530),
      flight("102", "AMS", "CPH", 580, 660),
      flight("103", "CPH", "AMS", 700, 780),
      flight("104", "AMS", "OSL", 830, 940),
      flight("201", "AMS", "CPH", 840, 920),
    ],
    aircraft: [
      Aircraft { tail: "PH-ANA", airport: "OSL", flights: ["101", "102", "103", "104"] },
      Aircraft { tail: "PH-BOB", airport: "AMS", flights: ["201"] },
      Aircraft { tail: "PH-CAS", airport: "AMS", flights: [] },
    ],
    crew_connections: [
      CrewConnection { inbound: "101", outbound: "102", minutes: 30 },
      CrewConnection { inbound: "102", outbound: "103", minutes: 20 },
      CrewConnection { inbound: "103", outbound: "201", minutes: 45 },
    ],
  }
}

// A new board, with both scheduled times of each of these flights reported as actual.
pub fn flown_on_time(ids: [Text], schedule: Schedule = amsterdam_day()) -> Board {
  var board = Board(schedule)
  for flown in schedule.flights.filter(each => ids.has(each.id)) {
    _ = board.report([
      report(flown.id, :departed, flown.departure),
      report(flown.id, :landed, flown.arrival),
    ])
  }

  board
}

pub fn of_ana(first: Str, last: Str) -> Cancellation { cancellation_of("PH-ANA", first, last) }

pub const round_trip: Cancellation = of_ana("102", "103")

// 104's landing, at a minute when OSL is closed.
pub fn at_oslo(minute: Int) -> BrokenCurfew {
  BrokenCurfew { flight: "104", airport: "OSL", movement: :arrival, minute }
}
