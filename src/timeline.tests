import ./helpers { tenths }

test "records that repeat, nest or touch are merged" {
  spans = [tenths(7, 9), tenths(0, 4), tenths(1, 2), tenths(0, 4), tenths(4, 5)]
  expect Timeline.new(spans).spans == [tenths(0, 5), tenths(7, 9)]
}

test "a word's share adds up across a gap" {
  timeline = Timeline.new([tenths(0, 10), tenths(20, 30), tenths(40, 50), tenths(60, 70)])
  expect timeline.share_of(tenths(25, 45)) == timing.second
  expect timeline.share_of(tenths(30, 40)) == 0
}
