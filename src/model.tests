// Compares the command's files with a slow model of the spec, on small and crowded interviews.
import csv
import server/scenarios { read_file, run_command, write_file }
import ./main

// Times are whole numbers of half seconds, so that ties and shared edges are common.
type Start = Int where 0 <= it <= 14
type Length = Int where 0 <= it <= 4
data Stretch { start: Start, length: Length }

table Person | label: Str {
  ann        | "Ann"
  bob        | "Bob"
  cy         | "Cy"
}

table Until | date: Str    | is_closed: Bool {
  yesterday | "2019-12-31" | false
  today     | "2020-01-01" | true
  later     | "2090-01-01" | true
}

data ModelWord { at: Stretch, is_murmur: Bool }

data Interview {
  words: List<ModelWord>,
  speaking: List<(Stretch, Person)>,
  closed: List<(Stretch, Until)>,
}

// A word as a reader of a transcript sees it.
data Seen { text: Text, label: Text, is_closed: Bool }

fn Stretch.cells(self) -> Text { "{F64(@start) / 2.0},{F64(@start + @length) / 2.0}" }

// Says whether the stretch holds one tick of a word, or the instant of a word with no length.
fn Stretch.holds(self, tick: Int, word: Stretch) -> Bool {
  @start <= tick < @start + @length or (word.length == 0 and tick == @start + @length)
}

fn ticks(word: Stretch) -> List<Int> { List.filled_by(max(word.length, 1), i => word.start + i) }

// A closed passage must have a length.
fn Interview.passages(self) -> List<(Stretch, Until)> { @closed.filter(((at, _)) => at.length > 0) }

fn Interview.text_of(self, index: Int) -> Text {
  if @words[index].is_murmur { "m".repeat(index + 1) } else { "word{index}" }
}

fn Interview.label_of(self, word: Stretch) -> Text {
  fits = Person.all.map(person => ticks(word).count(tick => {
    @speaking.any(((at, who)) => who == person and at.holds(tick, word))
  }))

  best = Person.all.filter(person => fits[Int(person)] == fits.max()).map(person => person.label)
  if fits.sum() == 0 { return "Uncertain (no speaker)" }
  if best.size == 1 { best[0] } else { "Uncertain ({best.join(" or ")})" }
}

fn Interview.expected(self) -> List<Seen> {
  var seen = List<Seen>()
  for start in 0..=14 {
    for index, word in @words {
      if word.at.start != start { continue }
      is_closed = @passages().any(((at, until)) => {
        until.is_closed and ticks(word.at).any(tick => at.holds(tick, word.at))
      })

      seen.push(Seen { text: @text_of(index), label: @label_of(word.at), is_closed })
    }
  }

  seen
}

fn Interview.write_files(self) {
  var words = "start,end,word\n", speakers = "start,end,speaker\n", closed = "start,end,until\n"
  for index, word in @words { words.add("{word.at.cells()},{@text_of(index)}\n") }
  for (at, who) in @speaking { speakers.add("{at.cells()},{who.label}\n") }
  for (at, until) in @passages() { closed.add("{at.cells()},{until.date}\n") }
  write_file("words", words)
  write_file("speakers", speakers)
  write_file("closed", closed)
}

// Reads the words back out of a transcript's paragraphs, with the label that a reader would give.
fn read_back(transcript: Str) -> List<Seen> {
  var seen = List<Seen>()
  for line in transcript.lines().filter(each => each.starts_with("[00:")) {
    (speaker, some(body)) =
      line["[00:00:00] ".size..].cut(':') else panic("a paragraph has a label")
    for piece in body.replace("]", "[").split('[') {
      (label, said) = if piece.cut(':') is (aside, some(rest)) {
        (aside, rest)
      } else {
        (speaker, piece)
      }

      var is_closed = false
      for token in said.words() {
        if token.starts_with("\{") { is_closed = true }
        seen.push(Seen { text: token.replace("\{", "").replace("}", ""), label, is_closed })
        if token.ends_with("}") { is_closed = false }
      }
    }
  }

  seen
}

fn transcribe() {
  expect run_command("words speakers closed --out out --as-of 2020-01-01").exit_code == 0
}

fn output(name: Str) -> Text { read_file("out/{name}") else panic("the file was written") }

test "the three documents match the model" (interview: Interview) with scenarios {
  scenarios.run(main.main, autostart: false, () => {
    interview.write_files()
    transcribe()
    expected = interview.expected()
    expect read_back(output("archival.txt")) == expected
    expect read_back(output("public.txt")) == expected.filter(word => not word.is_closed)

    listed = csv.rows(output("uncertain.csv"), ',')[1..].map(row => row[3])
    uncertain = expected.filter(word => word.label.starts_with("Uncertain"))
    expect listed == uncertain.map(word => if word.is_closed { "[closed]" } else { "{word.text}" })
  })
}

test "the public transcript is the same as if closed words were never said" (interview: Interview)
    with scenarios {
  scenarios.run(main.main, autostart: false, () => {
    interview.write_files()
    transcribe()
    before = output("public.txt")

    closed = interview.expected().filter(word => word.is_closed)
    rows = (read_file("words") else panic("the file was written"))
    kept = rows.lines().filter(row => not closed.any(word => row.ends_with(",{word.text}")))
    write_file("words", kept.join("\n"))
    transcribe()
    expect output("public.txt") == before
  })
}
