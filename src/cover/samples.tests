// Values that the library's tests share.
import time
import ./spans { Span }

// A time on Monday 11 January 2027.
pub fn at(hour: Int, minute: Int = 0) -> Moment {
  time.Date { year: 2027, month: 1, day: 11 }.start_of_day() + 1h * hour + 1m * minute
}

pub fn hours(start: Int, end: Int) -> Span { Span { start: at(start), end: at(end) } }
