// Short ways for tests to write records.
import ./attribution { Spoken, Voice }
import ./records { Segment, Word }
import ./timing { Span, Time }

// Makes a span from two times in tenths of a second.
pub fn tenths(start: Int, end: Int) -> Span {
  Span { start: Time(start * timing.second / 10), end: Time(end * timing.second / 10) }
}

// Turns "A: we left | ?: at | B: mm" into words of half a second each. The voice ? is uncertain.
pub fn script(text: Str) -> List<Spoken> {
  var words = List<Spoken>()
  for run in text.split('|') {
    (label, some(said)) = run.trim().cut(':') else panic("each run has a label")
    voice: Voice = if label == "?" { :uncertain(["A", "B"]) } else { :certain(label) }
    for each in said.words() {
      span = tenths(words.size * 5, words.size * 5 + 5)
      words.push(Spoken { word: Word { span, text: each, line: words.size + 2 }, voice })
    }
  }

  words
}

// Makes a speakers file that has one record for each name.
pub fn segments_of(speakers: [Text]) -> List<Segment> {
  speakers.map(speaker => Segment { span: tenths(0, 1), speaker })
}
