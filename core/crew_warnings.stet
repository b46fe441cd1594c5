// The flights that may lack a crew once others are cancelled or put back.

import ./history { has_left }
import ./network { Network }
import ./plan { Plan, is_newly_cancelled, is_reinstated }

// Returns a comparison's `may_lack_crew`.
pub fn find_crews_at_risk(before: Plan, after: Plan) -> List<Text> {
  require before.times.size == after.times.size
  claim result == crews_at_risk(before, after, before.times.size)

  strands = find_stranding_flights(before, after)
  gone_on = find_crews_gone_on(before, after)
  var ids = List<Text>()
  for flight, leg in after.routing.network.legs {
    if after.routing.is_cancelled(flight) { continue }

    is_back = before.routing.is_cancelled(flight)
    loses_inbound = leg.crews.any(crew => {
      strands[crew.flight] or (is_back and after.routing.is_cancelled(crew.flight))
    })

    if loses_inbound or (is_back and gone_on[flight]) { ids.push(leg.id) }
  }

  ids
}

// The routing's order has each flight after those that bring its crews, so one pass is enough.
fn find_stranding_flights(before: Plan, after: Plan) -> List<Bool> {
  require before.times.size == after.times.size
  claim result.size == after.times.size
    and every flight in 0..result.size { result[flight] == strands_crew(before, after, flight) }

  var strands = List.filled(after.times.size, false)
  for rank, flight in after.routing.order {
    invariant every each in 0..strands.size {
      strands[each] == (after.ranks[each] < rank and strands_crew(before, after, each))
    }

    if not after.routing.is_cancelled(flight) { continue }
    strands[flight] = not before.routing.is_cancelled(flight)
      or after.routing.network.legs[flight].crews.any(crew => strands[crew.flight])
  }

  strands
}

// This follows crews the other way, so it goes through that order backward.
fn find_crews_gone_on(before: Plan, after: Plan) -> List<Bool> {
  require before.times.size == after.times.size
  claim result.size == after.times.size
    and every flight in 0..result.size { result[flight] == has_crew_gone_on(before, after, flight) }

  routing = after.routing
  var gone_on = List.filled(after.times.size, false)
  for rank, next in reverse routing.order {
    invariant every flight in 0..gone_on.size {
      gone_on[flight] == any each in 0..gone_on.size {
        after.ranks[each] >= rank
          and connects(routing.network, flight, each)
          and takes_crew_away(before, after, each)
      }
    }

    is_passed_through = before.routing.is_cancelled(next) or routing.is_cancelled(next)
    is_gone = after.has_left(next) or (is_passed_through and gone_on[next])
    prove is_gone == takes_crew_away(before, after, next)
    if not is_gone { continue }

    spec known = gone_on
    crews = routing.network.legs[next].crews
    for at, crew in crews {
      invariant gone_on.size == known.size and every flight in 0..known.size {
        gone_on[flight] == (known[flight] or any each in crews[..at] { each.flight == flight })
      }

      gone_on[crew.flight] = true
    }
  }

  gone_on
}

// The ids of those of the first `count` flights that fly with a stranded crew, or are put back with
// a crew that was to come on any cancelled flight, or has gone on.
pub spec fn crews_at_risk(before: Plan, after: Plan, count: Int) -> [Text] {
  if not 0 < count <= after.times.size { return [] }

  earlier = crews_at_risk(before, after, count - 1)
  leg = after.routing.network.legs[count - 1]
  is_back = is_reinstated(before, after, count - 1)
  loses_inbound = after.routing.slots[count - 1] is not none and any crew in leg.crews {
    strands_crew(before, after, crew.flight)
      or (is_back and after.routing.slots[crew.flight] is none)
  }

  is_at_risk = loses_inbound or (is_back and has_crew_gone_on(before, after, count - 1))
  if is_at_risk { earlier + [leg.id] } else { earlier }
}

// The flight is newly cancelled, or it's cancelled and its crew was to come on such a flight, and
// so on back.
spec fn strands_crew(before: Plan, after: Plan, flight: Int) -> Bool {
  require 0 <= flight < after.times.size
  decreases after.ranks[flight]
  claim if result { not cancels_the_same(before, after, after.times.size) }

  is_newly_cancelled(before, after, flight)
    or (after.routing.slots[flight] is none
      and any crew in after.routing.network.legs[flight].crews {
        strands_crew(before, after, crew.flight)
      })
}

// A crew connects from the flight to one that has left, directly or by way of flights that are
// cancelled or put back.
spec fn has_crew_gone_on(before: Plan, after: Plan, flight: Int) -> Bool {
  any next in 0..after.times.size {
    connects(after.routing.network, flight, next) and takes_crew_away(before, after, next)
  }
}

// The flight has left, or it's cancelled or put back and its crew connects to such a flight.
spec fn takes_crew_away(before: Plan, after: Plan, flight: Int) -> Bool {
  require 0 <= flight < after.times.size
  decreases after.times.size - after.ranks[flight]

  has_left(after.routing, after.progress, flight)
    or ((after.routing.slots[flight] is none or is_reinstated(before, after, flight))
      and any next in 0..after.times.size {
        connects(after.routing.network, flight, next) and takes_crew_away(before, after, next)
      })
}

spec fn connects(network: Network, inbound: Int, outbound: Int) -> Bool {
  require 0 <= outbound < network.legs.size

  any crew in network.legs[outbound].crews { crew.flight == inbound }
}

pub spec fn cancels_the_same(before: Plan, after: Plan, count: Int) -> Bool {
  every flight in 0..count {
    not is_newly_cancelled(before, after, flight) and not is_reinstated(before, after, flight)
  }
}

// This lets a comparison skip the search, as it does for every report and swap.
pub proof fn same_cancellations_risk_no_crew(before: Plan, after: Plan, count: Int) {
  require before.times.size == after.times.size
  decreases count
  claim if cancels_the_same(before, after, before.times.size) {
    crews_at_risk(before, after, count).is_empty()
  }

  if count > 0 { same_cancellations_risk_no_crew(before, after, count - 1) }
}
