import ./attribution { Voice }
import ./helpers { script, tenths }

// Returns the voices of three words, on lines 2 to 4, when the one on `line` is decided.
fn voices_with(line: Int, decision: Decision) -> List<Voice> {
  words = apply(script("A: We | ?: left | B: Why?"), Map.of_pairs([(line, decision)]))
  words.map(spoken => spoken.voice)
}

test "a name gives the word to that speaker, whatever the overlap says" {
  expect voices_with(2, :speaker("B")) == [:certain("B"), :uncertain(["A", "B"]), :certain("B")]
  expect voices_with(3, :speaker("C")) == [:certain("A"), :certain("C"), :certain("B")]
}

test "a ? leaves an uncertain word as it is, and makes a certain one unclear" {
  expect voices_with(3, :cannot_tell) == [:certain("A"), :uncertain(["A", "B"]), :certain("B")]
  expect voices_with(4, :cannot_tell) == [:certain("A"), :uncertain(["A", "B"]), :unclear]
}

// Reads a decisions file, for three words on lines 2, 4 and 5.
fn read_file(text: Str) -> Decisions {
  words = records.read_words("start,end,word\n0,1,We\n\n1,2,\"left,\"\n2,3,-ish\n")
  names: List<Text> = ["Ann", "Thérèse", "@bob", "@cy", "'@cy", "?"]
  read(text, words, names.map(speaker => Segment { span: tenths(0, 1), speaker }))
}

fn read_rows(rows: Str) -> Decisions { read_file("line,word,decision\n{rows}") }

test "the file is read like the other inputs, and its times are ignored" {
  text = each(
    "\u{feff}line,start,word,Decision\r\n4,00:01.0,\"left,\",Ann\r\n\r\n,,,\r\n2,###,We,?\r\n",
    "decision;word;line\n Ann ; left, ; 4 \n?;We;2",
  )
  expect read_file(text) == Map.of_pairs([(4, :speaker("Ann")), (2, :cannot_tell)])
  expect read_file(each("", "line,word\n2,We\n", "line,decision\n2,Ann\n")) fails Invalid {
    line: 1,
    message: "the header must name the columns line, word and decision",
  }
}

test "a row with a blank decision is passed over, whatever else it holds" {
  expect read_rows("{each("2,We,", "99,gone, ", "total,,\u{a0}", ",a\tb,")}\n").is_empty()
}

test "a word fits as the words file or the list writes it, or masked" {
  expect read_rows("5,{each("-ish", "'-ish", "[closed]")},?") == Map.of_pairs([(5, :cannot_tell)])
}

test "a name is compared as in the speakers file, or as the list writes it" {
  (cell, name) = each(
    ("The\u{301}re\u{300}se", "Thérèse"),
    ("@bob", "@bob"),
    ("'@bob", "@bob"),
    ("'@cy", "@cy"),
    ("''@cy", "'@cy"),
  )
  expect read_rows("2,We,{cell}") == Map.of_pairs([(2, :speaker(name))])
}

test "rows that agree count once" {
  expect read_rows("5,-ish,@bob\n5,-ish,\n5,[closed],'@bob").size == 1
}

test "the first row that doesn't fit is refused, and no cell is quoted" {
  no_word = "line isn't the line of a word"
  other_word = "word isn't what the words file has on that line"
  no_name = "decision must be ? or a name in the speakers file"
  (row, message) = each(
    ("1,word,Ann", no_word),
    ("3,[closed],Ann", no_word),
    ("6,[closed],?", no_word),
    ("-2,We,Ann", no_word),
    ("two,We,Ann", no_word),
    ("99999999999999999999,We,Ann", no_word),
    (",We,Ann", "line is blank"),
    ("4,We,Ann", other_word),
    ("4,left,Ann", other_word),
    ("2,we,Ann", other_word),
    ("2,'We,Ann", other_word),
    ("2,,Ann", "word is blank"),
    ("5,-ish,ann", no_name),
    ("5,-ish,??", no_name),
    ("5,-ish,Ann or Thérèse", no_name),
    ("2,We,?", "line 2 decides this word differently"),
    ("2,[closed],Thérèse", "line 2 decides this word differently"),
    ("5,-ish", "a row has a different number of cells than the header"),
  )
  expect read_rows("2,We,Ann\n2,We,Ann\n{row}\n9,We,Ann\n\"") fails Invalid { line: 4, message }
}
