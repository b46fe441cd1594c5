// A slow, plain board, written from SPEC.md and NOTES.md. It shares only data types with the
// library.

import /core/cancellation { Cancellation }
import /core/comparison { Change, Comparison }
import /core/curfew { BrokenCurfew }
import /core/curfew_changes { CurfewChanges, MovedCurfew }
import /core/draft { DraftStep }
import /core/problem { Reason }
import /core/progress { Event, Report }
import /core/reinstatement { Reinstatement }
import /core/schedule { Aircraft, Flight, Schedule }
import /core/swap { Swap }
import /core/timeline { FlightTimes, TimelineRow }

pub data Model { schedule: Schedule, reports: List<Report> = [], cancelled: List<Text> = [] }

pub fn Model.flight(self, id: Str) -> Flight {
  @schedule.flights.first_where(flight => flight.id == id) else panic("a known flight")
}

// The flights that aren't cancelled.
fn Model.flown(self) -> List<Flight> {
  @schedule.flights.filter(each => not @cancelled.has(each.id))
}

pub fn Model.cancelled_flights(self) -> List<Text> {
  @schedule.flights.map(each => each.id).filter(id => @cancelled.has(id))
}

pub fn Model.aircraft_of(self, id: Str) -> Aircraft {
  @schedule.aircraft.first_where(aircraft => aircraft.flights.has(id)) else panic("a known flight")
}

pub fn Model.latest(self, subject: Str, event: Event) -> Int? {
  @reports.last_where(report => report.subject == subject and report.event == event)?.minute
}

pub fn Model.accepts(self, report: Report) -> Bool {
  is_new_or_same = (@latest(report.subject, report.event) else report.minute) == report.minute
  match report.event {
    :flight_delayed | :aircraft_delayed | :current_minute => true
    _ if @cancelled.has(report.subject) => false
    :departed | :landed => is_new_or_same and @stays_in_order(report)
    :arrival_expected => @latest(report.subject, :departed) is some(left) and left <= report.minute
  }
}

// Whether the aircraft's actual times would be in the order of its flights, with this one.
fn Model.stays_in_order(self, report: Report) -> Bool {
  after = Model { ..self, reports: @reports + [report] }
  @aircraft_of(report.subject).flights
    .flat_map(id => [Event.departed, Event.landed].filter_map(event => after.latest(id, event)))
    .is_sorted()
}

fn Model.has_actual_time(self, id: Str) -> Bool {
  @reports.any(report => report.event is :departed | :landed and report.subject == id)
}

// Whether the flight, or a later one of its aircraft, has any actual time.
fn Model.has_left(self, id: Str) -> Bool {
  @schedule.aircraft.any(aircraft => {
    aircraft.flights.find_where(each => each == id) is some(at)
      and aircraft.flights[at..].any(each => @has_actual_time(each))
  })
}

// The flights that a crew may still be on, if it was to arrive on this one.
fn Model.carriers(self, id: Str) -> List<Text> {
  if not @cancelled.has(id) { return [id] }
  @schedule.crew_connections
    .filter(crew => crew.outbound == id)
    .flat_map(crew => @carriers(crew.inbound))
}

// The flights that this one waits for, each with the minutes that it needs after that one's
// arrival.
fn Model.waits(self, id: Str) -> List<(Text, Int)> {
  var waits = List<(Text, Int)>()
  for crew in @schedule.crew_connections {
    if crew.outbound != id { continue }
    for inbound in @carriers(crew.inbound) { waits.push((inbound, crew.minutes)) }
  }

  if @turnaround(id) is some(wait) { waits.push(wait) }
  waits
}

// The one of those waits that's for its aircraft's previous flight.
fn Model.turnaround(self, id: Str) -> (Text, Int)? {
  flight = @flight(id)
  aircraft = @aircraft_of(id)
  for i in 1..aircraft.flights.size {
    if aircraft.flights[i] != id { continue }
    airport = @schedule.airports.first_where(each => each.code == flight.origin) else panic("known")
    own = airport.fleet_ground_times.first_where(each => each.fleet == aircraft.fleet)
    return (aircraft.flights[i - 1], own?.minutes else airport.ground_time)
  }

  none
}

// The current minute, unless a later flight of this one's aircraft has an actual time.
fn Model.now_for(self, id: Str) -> Int? {
  clock = try @reports.last_where(report => report.event is :current_minute)
  for later in reverse @aircraft_of(id).flights {
    if later == id { break }
    if @has_actual_time(later) { return none }
  }

  clock.minute
}

// Each flight's departure and arrival. Returns none if some flights wait for each other.
pub fn Model.times(self) -> Map<Text, (Int, Int)>? {
  var times = Map<Text, (Int, Int)>()
  flown = @flown()
  while times.size < flown.size {
    flight = try flown.first_where(each => {
      not times.has(each.id) and @waits(each.id).all(wait => times.has(wait.0))
    })

    now = @now_for(flight.id)
    var limits: List<Int> = [flight.departure]
    if @latest(flight.id, :flight_delayed) is some(minute) { limits.push(minute) }
    if not @has_left(flight.id) {
      tail = @aircraft_of(flight.id).tail
      if @latest(tail, :aircraft_delayed) is some(minute) { limits.push(minute) }
      if now is some(minute) { limits.push(minute) }
      for (inbound, minutes) in @waits(flight.id) { limits.push(times[inbound].1 + minutes) }
    } else if @turnaround(flight.id) is some((inbound, minutes)) {
      limits.push(times[inbound].1 + minutes)
    }

    var earliest = try limits.max()
    if @latest(flight.id, :landed) is some(landed) and landed < earliest { earliest = landed }

    departure = @latest(flight.id, :departed) else earliest
    length = flight.arrival - flight.departure
    var estimate = @latest(flight.id, :arrival_expected) else (departure + length)
    if now is some(minute) and estimate < minute { estimate = minute }
    times[flight.id] = (departure, @latest(flight.id, :landed) else estimate)
  }

  times
}

// Every flight as the console should show it, in the schedule's order.
fn Model.shown(self) -> List<FlightTimes> {
  times = @times() else panic("no circle")
  @flown().map(flight => FlightTimes {
    flight: flight.id,
    aircraft: @aircraft_of(flight.id).tail,
    origin: flight.origin,
    destination: flight.destination,
    departure: times[flight.id].0,
    arrival: times[flight.id].1,
    minutes_late: max(times[flight.id].1 - flight.arrival, 0),
    has_departed: @latest(flight.id, :departed) is not none,
    has_landed: @latest(flight.id, :landed) is not none,
  })
}

pub fn Model.timeline(self) -> List<TimelineRow> {
  shown = Map.of(@shown(), each => (each.flight, each))
  @schedule.aircraft.map(aircraft => TimelineRow {
    aircraft: aircraft.tail,
    flights: aircraft.flights.map(id => shown[id]),
  })
}

pub fn Model.broken_curfews(self) -> List<BrokenCurfew> { @curfews_in(@shown()) }

pub fn Model.compared_with(self, other: Model) -> Comparison {
  (ours, theirs) = (@shown(), other.shown())
  var changes = List<Change>()
  for before in ours {
    after = theirs.first_where(each => each.flight == before.flight) else continue
    if (before.aircraft, before.departure, before.arrival)
        != (after.aircraft, after.departure, after.arrival) {
      changes.push(Change { before, after })
    }
  }

  (our_curfews, their_curfews) = (@curfews_in(ours), @curfews_in(theirs))
  cancelled = other.cancelled_flights().filter(id => not @cancelled.has(id))
  lost_crews = @schedule.crew_connections.filter(crew => {
    other.comes_on(cancelled, crew.inbound)
      or (@cancelled.has(crew.outbound) and other.cancelled.has(crew.inbound))
  })

  Comparison {
    minutes_saved: @total_with(ours) - other.total_with(theirs),
    changes,
    curfews: CurfewChanges {
      broken: not_in(our_curfews, their_curfews),
      cleared: not_in(their_curfews, our_curfews),
      moved: at_other_minutes(our_curfews, their_curfews),
    },
    cancelled,
    may_lack_crew: theirs.map(each => each.flight).filter(id => {
      lost_crews.any(crew => crew.outbound == id)
        or (@cancelled.has(id) and other.has_crew_gone(id, @cancelled + other.cancelled))
    }),
    reinstated: theirs.filter(each => @cancelled.has(each.flight)),
  }
}

// Whether a crew that was to arrive on this flight was to come on one of `lost`, directly or by way
// of other cancelled flights.
fn Model.comes_on(self, lost: [Text], id: Str) -> Bool {
  if lost.has(id) { return true }
  @cancelled.has(id)
    and @schedule.crew_connections.any(
      crew => crew.outbound == id and @comes_on(lost, crew.inbound)
    )
}

// Whether this flight's crew connects onward to one that has left, directly or through some of
// `by_way_of`.
fn Model.has_crew_gone(self, id: Str, by_way_of: [Text]) -> Bool {
  @schedule.crew_connections.filter(crew => crew.inbound == id).any(crew => {
    @has_left(crew.outbound)
      or (by_way_of.has(crew.outbound) and @has_crew_gone(crew.outbound, by_way_of))
  })
}

fn Model.total_with(self, shown: [FlightTimes]) -> Int {
  shown.sum(each => each.minutes_late)
    + @cancelled.sum(id => @flight(id).cancellation_cost else 180)
}

// The curfews that `known` doesn't have, at any minute.
fn not_in(known: [BrokenCurfew], curfews: [BrokenCurfew]) -> List<BrokenCurfew> {
  curfews.filter(
    each => not known.any(k => k.flight == each.flight and k.movement == each.movement)
  )
}

// The curfews that `known` has too, but at another minute.
fn at_other_minutes(known: [BrokenCurfew], curfews: [BrokenCurfew]) -> List<MovedCurfew> {
  curfews.filter_map(each => {
    earlier = try known.first_where(
      k => k.flight == each.flight and k.movement == each.movement and k.minute != each.minute
    )

    MovedCurfew {
      flight: each.flight,
      airport: each.airport,
      movement: each.movement,
      minute_before: earlier.minute,
      minute_after: each.minute,
    }
  })
}

fn Model.curfews_in(self, shown: [FlightTimes]) -> List<BrokenCurfew> {
  var all = List<BrokenCurfew>()
  for each in shown {
    flight = each.flight
    all.extend([
      BrokenCurfew { flight, airport: each.origin, movement: :departure, minute: each.departure },
      BrokenCurfew { flight, airport: each.destination, movement: :arrival, minute: each.arrival },
    ])
  }

  all.filter(each => @is_closed(each.airport, each.minute))
}

fn Model.is_closed(self, code: Str, minute: Int) -> Bool {
  airport = @schedule.airports.first_where(each => each.code == code) else panic("a known airport")
  for closure in airport.closures {
    for day in -20..20 {
      if day != 0 and not closure.is_daily { continue }
      if closure.from + day * 1440 <= minute < closure.until + day * 1440 { return true }
    }
  }

  false
}

// Every way to name a flight and a place in another aircraft's rotation, possible or not.
pub fn Model.all_swaps(self) -> List<Swap> {
  var swaps = List<Swap>()
  for flight in @flown() {
    aircraft = @aircraft_of(flight.id).tail
    for other in @schedule.aircraft.filter(each => each.tail != aircraft) {
      for i in 0..=other.flights.size {
        swaps.push(Swap {
          aircraft,
          flight: flight.id,
          other_aircraft: other.tail,
          other_flight: other.flights.get(i),
        })
      }
    }
  }

  swaps
}

// The flights that a swap takes from each of its aircraft.
pub fn Model.moved_by(self, swap: Swap) -> List<Text> {
  var moved = List<Text>()
  for aircraft in @schedule.aircraft {
    if aircraft.flights.find_where(id => id == swap.flight or id == swap.other_flight) is some(i) {
      moved.extend(aircraft.flights[i..])
    }
  }

  moved
}

fn Model.moves_flight_that_left(self, swap: Swap) -> Bool {
  @moved_by(swap).any(id => @has_left(id))
}

// Returns none if the swap isn't possible.
pub fn Model.swapped(self, swap: Swap) -> Model? {
  first = try @schedule.aircraft.find_where(each => each.tail == swap.aircraft)
  second = try @schedule.aircraft.find_where(each => each.tail == swap.other_aircraft)
  ours = @schedule.aircraft[first].flights
  theirs = @schedule.aircraft[second].flights
  i = try ours.find(swap.flight)
  j = if swap.other_flight is some(id) { try theirs.find(id) } else { theirs.size }
  if @moves_flight_that_left(swap) { return none }

  var after = copy self
  after.schedule.aircraft[first].flights = ours[..i] + theirs[j..]
  after.schedule.aircraft[second].flights = theirs[..j] + ours[i..]
  if after.can_be_flown() { after } else { none }
}

fn Model.can_be_flown(self) -> Bool {
  for aircraft in @schedule.aircraft {
    var airport = copy aircraft.airport
    for flight in aircraft.flights.map(id => @flight(id)) {
      if flight.origin != airport or flight.fleet != aircraft.fleet { return false }
      airport = flight.destination
    }
  }

  @times() is not none
}

// Every way to name two flights of one aircraft, possible or not.
pub fn Model.all_cancellations(self) -> List<Cancellation> {
  @schedule.aircraft.flat_map(aircraft => aircraft.flights.flat_map(first_flight => {
    aircraft.flights.map(last_flight => Cancellation {
      aircraft: aircraft.tail,
      first_flight,
      last_flight,
    })
  }))
}

pub fn Model.possible_cancellations(self) -> List<Cancellation> {
  @all_cancellations().filter(each => @without(each) is not none)
}

// Returns none if the cancellation isn't possible.
pub fn Model.without(self, cancellation: Cancellation) -> Model? {
  aircraft = try @schedule.aircraft.find_where(each => each.tail == cancellation.aircraft)
  own = @schedule.aircraft[aircraft].flights
  first = try own.find(cancellation.first_flight)
  last = try own.find(cancellation.last_flight)
  if last < first or @has_left(cancellation.first_flight) { return none }

  var after = copy self
  after.cancelled.extend(own[first..last + 1])
  after.schedule.aircraft[aircraft].flights = own.filter(id => not after.cancelled.has(id))
  if after.can_be_flown() { after } else { none }
}

// Every place to put these flights, possible or not.
pub fn Model.all_reinstatements(self, flights: [Text]) -> List<Reinstatement> {
  @schedule.aircraft.flat_map(
    aircraft => List.filled_by(aircraft.flights.size + 1, at => Reinstatement {
      aircraft: aircraft.tail,
      flights,
      before_flight: aircraft.flights.get(at),
    })
  )
}

// Returns none if the reinstatement isn't possible.
fn Model.with_back(self, reinstatement: Reinstatement) -> Model? {
  aircraft = try @schedule.aircraft.find_where(each => each.tail == reinstatement.aircraft)
  own = @schedule.aircraft[aircraft].flights
  at = if reinstatement.before_flight is some(id) { try own.find(id) } else { own.size }
  if reinstatement.flights.is_empty() or @goes_before_flight_that_left(reinstatement) {
    return none
  }

  var after = copy self
  for id in reinstatement.flights { _ = after.cancelled.remove(try after.cancelled.find(id)) }
  after.schedule.aircraft[aircraft].flights = own[..at] + reinstatement.flights + own[at..]
  if after.can_be_flown() { after } else { none }
}

fn Model.goes_before_flight_that_left(self, reinstatement: Reinstatement) -> Bool {
  reinstatement.before_flight is some(id) and @has_left(id)
}

pub fn Model.after(self, step: DraftStep) -> Model? {
  match step {
    :swap(swap) => @swapped(swap)
    :cancellation(cancellation) => @without(cancellation)
    :reinstatement(reinstatement) => @with_back(reinstatement)
  }
}

// A step in a draft, and all the aircraft as the controller saw them when trying it.
pub data Tried { step: DraftStep, seen: List<Aircraft> }

pub fn Model.with_draft(self, draft: [Tried]) -> Model fails Reason {
  var model = copy self
  for tried in draft {
    for i, aircraft in model.schedule.aircraft {
      is_named = match tried.step {
        :swap(swap) => aircraft.tail == swap.aircraft or aircraft.tail == swap.other_aircraft
        :cancellation(cancellation) => aircraft.tail == cancellation.aircraft
        :reinstatement(reinstatement) => aircraft.tail == reinstatement.aircraft
      }

      if is_named and aircraft != tried.seen[i] { fail :draft_out_of_date }
    }

    if tried.step is :reinstatement(reinstatement)
        and not reinstatement.flights.all(id => model.cancelled.has(id)) {
      fail :draft_out_of_date
    }

    is_too_late = match tried.step {
      :swap(swap) => model.moves_flight_that_left(swap)
      :cancellation(_) => true
      :reinstatement(reinstatement) => model.goes_before_flight_that_left(reinstatement)
    }

    model = model.after(tried.step)
      else fail if is_too_late { :already_departed } else { :circular_wait }
  }

  model
}
