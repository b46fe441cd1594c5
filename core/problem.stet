// Why a call was refused.

pub table Reason    | wording: Str {
  duplicate_name    | "is listed twice"
  unknown_airport   | "isn't a known airport"
  unknown_flight    | "isn't a known flight"
  unknown_aircraft  | "isn't a known aircraft"
  time_out_of_range | "has a time that doesn't fit in 32 bits"
  span_out_of_range | "has a length of time that isn't from 0 to 65,535 minutes"
  arrives_too_early | "would arrive before it departs"
  empty_closure     | "has a closure that doesn't end after it begins"
  no_aircraft       | "has no aircraft"
  assigned_twice    | "is assigned twice"
  wrong_fleet       | "would be flown by an aircraft of another fleet"
  wrong_airport     | "would depart from an airport where its aircraft isn't"
  circular_wait     | "would wait for itself, through its aircraft and crews"
  already_recorded  | "already has a different actual time"
  not_departed      | "has no recorded departure"
  same_aircraft     | "can't swap with itself"
  not_on_aircraft   | "isn't assigned to that aircraft"
  already_departed  | "has already departed"
  draft_out_of_date | "has other flights than when the draft was made"
  out_of_order      | "has an actual time that conflicts with another flight of its aircraft"
  cancelled         | "is cancelled"
  last_before_first | "comes before the first flight to cancel"
  no_flights        | "is given no flights to put back"
  not_cancelled     | "isn't cancelled"
}

// `subject` is the flight, aircraft or airport that's at fault.
pub data Problem { reason: Reason, subject: Text }

pub fn Problem.new(reason: Reason, subject: Str) -> Problem { Problem { reason, subject } }

// Returns a sentence to show a controller.
export fn Problem.message(self) -> Text { "{@subject} {@reason.wording}" }
