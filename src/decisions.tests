import ./attribution { Voice }
import ./helpers { script }

// Returns the voices of three words, on lines 2 to 4, when the one on `line` is decided.
fn voices_with(line: Int, decision: Decision) -> List<Voice> {
  words = apply(script("A: We | ?: left | B: Why?"), Map.of_pairs([(line, decision)]))
  words.map(spoken => spoken.voice)
}

test "a name gives the word to that speaker, whatever the overlap says" {
  expect voices_with(2, :speaker("B")) == [:certain("B"), :uncertain(["A", "B"]), :certain("B")]
  expect voices_with(3, :speaker("C")) == [:certain("A"), :certain("C"), :certain("B")]
}

test "a ? leaves an uncertain word as it is, and makes a certain one unclear" {
  expect voices_with(3, :cannot_tell) == [:certain("A"), :uncertain(["A", "B"]), :certain("B")]
  expect voices_with(4, :cannot_tell) == [:certain("A"), :uncertain(["A", "B"]), :unclear]
}
