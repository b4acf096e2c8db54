// Positions in a recording, and how stretches of it overlap.

// Nanoseconds from the start of the recording. Whole numbers make ties exact, as floats wouldn't.
pub type Time = Int where 0 <= it < Int.max_value()

pub const second = 1_000_000_000
pub const microsecond = second / 1_000_000

// A stretch of the recording. Two spans that only touch don't overlap.
pub data Span { start: Time, end: Time } where start <= end

pub fn Span.length(self) -> Int { @end - @start }

// Returns how much time the two spans share.
pub fn Span.overlap(self, other: Span) -> Time {
  max(min(@end, other.end) - max(@start, other.start), 0)
}

// Returns how much of a word this span holds. Recognizers give some words no length, and those
// would overlap nothing. So such a word counts as one nanosecond in a span that it's in or touches.
pub fn Span.share_of(self, word: Span) -> Time {
  if word.start < word.end { return @overlap(word) }
  if @start <= word.start <= @end { 1 } else { 0 }
}

// Reads seconds (83.25), minutes and seconds (1:23.25), or all three (0:01:23.25).
pub fn parse(text: Str) -> Time? {
  (clock, decimals) = text.cut('.')
  seconds = try parse_clock(clock)
  nanoseconds = if decimals is some(digits) { try parse_decimals(digits) } else { 0 }
  whole = try seconds.checked_mul(second)
  Time.of(try whole.checked_add(nanoseconds))
}

fn parse_clock(text: Str) -> Int? {
  fields = text.split(':').list()
  if fields.size > 3 { return none }

  var seconds = 0
  for index, field in fields {
    number = try field.parse_digits(10)
    if index > 0 and (field.size != 2 or number > 59) { return none }
    carried = try seconds.checked_mul(60)
    seconds = try carried.checked_add(number)
  }

  seconds
}

// Rounds to the nearest nanosecond, which removes the noise in a float like 1.2000000000000002.
fn parse_decimals(digits: Str) -> Int? {
  if digits.is_empty() or not digits.bytes.all(digit => digit.is_digit()) { return none }
  tenths_of_nanoseconds = try digits.first_bytes(10).pad_end(10, '0').parse_digits(10)
  (tenths_of_nanoseconds + 5) / 10
}

// Writes a time to the second, as in 00:01:23.
pub fn clock(time: Time) -> Text {
  seconds = time / second
  "{(seconds / 3600).zero_pad(2)}:{(seconds / 60 % 60).zero_pad(2)}:{(seconds % 60).zero_pad(2)}"
}

// Writes a time in full, with at least three decimals, as in 00:01:23.250.
pub fn exact(time: Time) -> Text {
  var decimals = (time % second).zero_pad(9)
  while decimals.size > 3 and decimals.ends_with("0") { _ = decimals.pop() }
  "{clock(time)}.{decimals}"
}
