// The ranges that times are checked against as they come in. They're far wider than any real plan
// needs, and narrow enough that a chain of delays can be added up in an Int.

import ./problem { Problem }

pub type Minute = i32
pub type Span = u16

pub fn checked_minute(minute: Int, subject: Str) -> Minute fails Problem {
  Minute.of(minute) else fail Problem(:time_out_of_range, subject)
}

pub fn checked_span(minutes: Int, subject: Str) -> Span fails Problem {
  Span.of(minutes) else fail Problem(:span_out_of_range, subject)
}
