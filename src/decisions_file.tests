import ./helpers { segments_of }

// Reads a decisions file, for three words on lines 2, 4 and 5.
fn read_file(text: Str, renamed: [Text] = []) -> Decisions {
  words = records.read_words("start,end,word\n0,1,We\n\n1,2,\"left,\"\n2,3,-ish\n")
  segments = segments_of(["Ann", "Thérèse", "@bob", "@cy", "'@cy", "?"])
  read(text, words, segments, Names.new(naming.read(renamed), segments))
}

fn read_rows(rows: Str, renamed: [Text] = []) -> Decisions {
  read_file("line,word,decision\n{rows}", renamed)
}

test "the file is read like the other inputs, and its times are ignored" {
  text = each(
    "\u{feff}line,start,word,Decision\r\n4,00:01.0,\"left,\",Ann\r\n\r\n,,,\r\n2,###,We,?\r\n",
    "decision;word;line\n Ann ; left, ; 4 \n?;We;2",
  )
  expect read_file(text) == Map.of_pairs([(4, :speaker("Ann")), (2, :cannot_tell)])
  expect read_file(each("", "line,word\n2,We\n", "line,decision\n2,Ann\n")) fails Invalid {
    line: 1,
    message: "the header must name the columns line, word and decision",
  }
}

test "a row with a blank decision is passed over, whatever else it holds" {
  expect read_rows("{each("2,We,", "99,gone, ", "total,,\u{a0}", ",a\tb,")}\n").is_empty()
}

test "a word fits as the words file or the list writes it, or masked" {
  expect read_rows("5,{each("-ish", "'-ish", "[closed]")},?") == Map.of_pairs([(5, :cannot_tell)])
}

test "a name is compared as in the speakers file, or as the list writes it" {
  (cell, name) = each(
    ("The\u{301}re\u{300}se", "Thérèse"),
    ("@bob", "@bob"),
    ("'@bob", "@bob"),
    ("'@cy", "@cy"),
    ("''@cy", "'@cy"),
  )
  expect read_rows("2,We,{cell}") == Map.of_pairs([(2, :speaker(name))])
}

test "a speaker may be given by either name, and the speakers file's meaning comes first" {
  (cell, speaker) = each(
    ("Ann", "Ann"),
    ("Thérèse", "Thérèse"),
    ("Thérèse (was Ann)", "Ann"),
    ("Zoe\u{301}", "Thérèse"),
    ("'@bob", "@bob"),
    ("-dee", "?"),
    ("'-dee", "?"),
  )
  expect read_rows("2,We,{cell}", ["Ann=Thérèse", "Thérèse=Zoé", "?=-dee", "@cy='@bob"])
    == Map.of_pairs([(2, :speaker(speaker))])
}

test "a ? still means can't tell when it's a speaker's new name" {
  expect read_rows("2,We,?", ["Ann=?", "?=Dee"]) == Map.of_pairs([(2, :cannot_tell)])
}

test "rows that agree count once" {
  expect read_rows("5,-ish,@bob\n5,-ish,\n5,[closed],'@bob").size == 1
}

test "the first row that doesn't fit is refused, and no cell is quoted" {
  no_word = "line isn't the line of a word"
  other_word = "word isn't what the words file has on that line"
  no_name = "decision must be ? or a name that's in the speakers file or given by --name"
  (row, message) = each(
    ("1,word,Ann", no_word),
    ("3,[closed],Ann", no_word),
    ("6,[closed],?", no_word),
    ("-2,We,Ann", no_word),
    ("two,We,Ann", no_word),
    ("99999999999999999999,We,Ann", no_word),
    (",We,Ann", "line is blank"),
    ("4,We,Ann", other_word),
    ("4,left,Ann", other_word),
    ("2,we,Ann", other_word),
    ("2,'We,Ann", other_word),
    ("2,,Ann", "word is blank"),
    ("5,-ish,ann", no_name),
    ("5,-ish,??", no_name),
    ("5,-ish,？", no_name),
    ("5,-ish,؟", no_name),
    ("5,-ish,Ann or Thérèse", no_name),
    ("2,We,?", "line 2 decides this word differently"),
    ("2,[closed],Thérèse", "line 2 decides this word differently"),
    ("5,-ish", "a row has a different number of cells than the header"),
  )
  expect read_rows("2,We,Ann\n2,We,Ann\n{row}\n9,We,Ann\n\"") fails Invalid { line: 4, message }
}
