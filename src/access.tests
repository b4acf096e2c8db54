import ./helpers { tenths }
import ./murmurs

fn date(text: Str) -> time.Date { time.Date.parse(text) else panic("that's a date") }

fn passage(start: Int, end: Int, until: Str = "2040-06-30") -> Passage {
  Passage { span: tenths(start, end), until: date(until), line: 2 }
}

// Shows what's public of five words, which take half a second each.
fn shown(passages: [Passage], day: Str = "2030-01-01") -> Text {
  rules = Rules { brief: 0, murmurs: murmurs.Vocabulary.new([]) }
  blocks = public_blocks(helpers.script("A: a b c d e"), passages, date(day), rules)
  texts = blocks.map(block => match block {
    :turn(turn) => turn.words.map(spoken => spoken.word.text).join("")
    :gap(_) => "_"
  })

  texts.join("")
}

test "a word that overlaps a closed passage at all is left out" {
  expect shown([passage(9, 16)]) == "a_e"
  expect shown([passage(11, 12)]) == "ab_de"
  nanosecond_more = Span { start: timing.second - 1, end: timing.second * 3 / 2 }
  expect shown([Passage { ..passage(10, 15), span: nanosecond_more }]) == "a_de"
}

test "a word that only touches one is kept" { expect shown([passage(10, 15)]) == "ab_de" }

test "a word with no length is hidden even at a passage's edge" {
  instant = each(10, 12, 15)
  expect is_hidden(tenths(instant, instant), [passage(10, 15)])
  expect not is_hidden(tenths(16, 16), [passage(10, 15)])
}

test "a passage opens the day after its date" {
  expect shown([passage(0, 25)], each("2039-12-31", "2040-05-31", "2040-06-30")) == "_"
  expect shown([passage(0, 25)], each("2040-07-01", "2041-01-01")) == "abcde"
  expect shown([passage(0, 25, "9999-12-31")], "9999-12-31") == "_"
}

test "a passage that has opened doesn't open another that it overlaps" {
  expect shown([passage(0, 25, "2020-01-01"), passage(10, 15)]) == "ab_de"
}

test "passages may come in any order, and overlap" {
  expect shown([passage(20, 99), passage(5, 15), passage(7, 8)]) == "a__d_"
}

test "every closed passage has a gap, even if it's repeated or holds no words" {
  expect shown(List.filled(100, passage(10, 15))) == "ab{"_".repeat(100)}de"
  expect shown([passage(50, 60), passage(30, 40)]) == "abcde__"
}
