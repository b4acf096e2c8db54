test "a time is seconds, or a clock reading" {
  expect parse("0") == 0
  expect parse(each("83.25", "1:23.25", "01:23.250", "0:01:23.25")) == 83_250_000_000
  expect parse(each("5400", "90:00", "1:30:00")) == 5400 * second
}

test "the noise in a float is rounded away" {
  expect parse(each("1.2000000000000002", "1.1999999999999997")) == 1_200_000_000
  expect parse("0.99999999999") == second
  expect parse("0.000000001") == 1
}

test "anything else isn't a time" {
  expect parse(each("", ".", "1.", ".5", "-1", "+1", "1e3", "NaN", "1,5", "1.5s", "1.2.3")) is none
  expect parse(each("1:60", "1:5", "1:", ":05", "1:60:00", "0:00:00:12", "1.5:00")) is none
  expect parse(each("1.00000000000x", "9223372037", "153722867280912931:00")) is none
}

test "times are written as clock readings" {
  expect clock(3_723_999_000_000) == "01:02:03"
  expect exact(3_723_500_000_000) == "01:02:03.500"
  expect exact(1) == "00:00:00.000000001"
}

test "an exact time reads back" (time: Time) { expect parse(exact(time)) == time }

test "an overlap counts the instants that both spans hold" {
  for start in 0..5 {
    for end in start..5 {
      shared = Span { start, end }.overlap(Span { start: 1, end: 3 })
      expect shared == [1, 2].count(instant => start <= instant < end)
    }
  }
}
