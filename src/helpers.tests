// Short ways for tests to write records.
import ./timing { Span, Time }

// Makes a span from two times in tenths of a second.
pub fn tenths(start: Int, end: Int) -> Span {
  Span { start: Time(start * timing.second / 10), end: Time(end * timing.second / 10) }
}
