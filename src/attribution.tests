import ./helpers { tenths }

// Returns the voice of a word from `start` to `end`, given who spoke when, all in tenths.
fn voice_of(start: Int, end: Int, speaking: [(Str, Int, Int)]) -> Voice {
  segments = speaking.map(((speaker, from, to)) => Segment { span: tenths(from, to), speaker })
  attribute([Word { span: tenths(start, end), text: "word", line: 2 }], segments)[0].voice
}

test "the largest overlap wins" {
  expect voice_of(8, 13, [("Ann", 0, 10), ("Bob", 10, 20)]) == :certain("Bob")
  expect voice_of(0, 10, [("Ann", 0, 3), ("Bob", 3, 7), ("Ann", 7, 10)]) == :certain("Ann")
}

test "speakers who fit equally well make a word uncertain" {
  expect voice_of(1, 3, [("Bob", 0, 2), ("Ann", 2, 9)]) == :uncertain(["Ann", "Bob"])
  expect voice_of(4, 6, [("Ann", 0, 99), ("Bob", 4, 6), ("Cy", 5, 6)]) == :uncertain(["Ann", "Bob"])
}

test "a tie for second place doesn't matter" {
  expect voice_of(0, 4, [("Ann", 0, 1), ("Bob", 3, 4), ("Cy", 0, 2)]) == :certain("Cy")
}

test "a repeated record doesn't break a tie" {
  expect voice_of(1, 3, [("Ann", 0, 2), ("Ann", 0, 2), ("Bob", 2, 4)]) == :uncertain(["Ann", "Bob"])
}

test "a word that nobody overlaps is uncertain" {
  expect voice_of(2, 3, [("Ann", 0, 2)]) == :uncertain([])
  expect voice_of(2, 3, []) == :uncertain([])
}

test "a word with no length goes to whoever is speaking at that instant" {
  speaking = [("Ann", 0, 2), ("Bob", 2, 4)]
  expect voice_of(1, 1, speaking) == :certain("Ann")
  expect voice_of(2, 2, speaking) == :uncertain(["Ann", "Bob"])
}

test "words are sorted by their starts, and otherwise keep their order" {
  words = [
    Word { span: tenths(5, 9), text: "b", line: 2 },
    Word { span: tenths(5, 6), text: "c", line: 3 },
    Word { span: tenths(0, 1), text: "a", line: 4 },
  ]
  expect attribute(words, []).map(spoken => spoken.word.text) == ["a", "b", "c"]
}

test "a tie names everyone in it, in order, and nobody else" {
  tied: List<(Str, Int, Int)> = [
    ("Dee", 0, 4),
    ("Bob", 6, 99),
    ("Cy", 0, 2),
    ("Cy", 8, 10),
    ("Ann", 3, 7),
  ]
  expect voice_of(0, 10, tied + [("Al", 0, 3), ("Al", 0, 3), ("Eli", 10, 20)])
    == :uncertain(["Ann", "Bob", "Cy", "Dee"])
}
