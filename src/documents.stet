// Lays out the two transcripts and the list of uncertain words.
import time
import ./access { Block }
import ./attribution { Spoken, Voice }
import ./decisions { Decisions }
import ./list_form
import ./naming { Names }
import ./records { Passage }
import ./spellings { Spellings }
import ./timing
import ./turns { Turn }

// A silence this long starts a new paragraph within a turn.
const paragraph_pause = 3 * timing.second

pub fn archival(all_turns: [Turn], closed: [Passage], day: time.Date, names: Names) -> Text {
  var page = "ARCHIVAL TRANSCRIPT, as of {day}\n"
  if not closed.is_empty() {
    page.add("Not for the public. Words in \{braces} are closed.\n")
  }

  for passage in closed { page.add("{notice(passage)}\n") }
  for turn in all_turns { add_turn(edit page, turn, closed, names) }
  page
}

pub fn public(blocks: [Block], day: time.Date, names: Names) -> Text {
  var page = "PUBLIC TRANSCRIPT, as of {day}\n"
  for block in blocks {
    match block {
      :turn(turn) => add_turn(edit page, turn, [], names)
      :gap(passage) => page.add("\n{notice(passage)}\n")
    }
  }

  page
}

// `by_overlap` has the words before any decision is applied. Closed words are masked here too, so
// that the archival transcript is the only file to hold them.
pub fn uncertain_list(
  by_overlap: [Spoken],
  decided: Decisions,
  closed: [Passage],
  names: Names,
  spellings: Spellings,
) -> Text {
  var writer = list_form.new_writer()
  writer.write_row(list_form.columns)
  for spoken in by_overlap {
    word = spoken.word
    if spoken.voice is :certain(_) and not decided.has(word.line) { continue }
    (reason, speakers): (Text, Text) = match spoken.voice {
      :certain(speaker) => ("overlap", names.of(speaker))
      :uncertain(tied) => (if tied.is_empty() { "no speaker" } else { "tie" }, names.of_tie(tied))
      :unclear => panic("only a decision makes a word unclear")
    }

    writer.write_row([
      "{word.line}",
      timing.exact(word.span.start),
      timing.exact(word.span.end),
      if access.is_hidden(word.span, closed) { list_form.masked_word } else { word.text },
      reason,
      speakers,
      if decided.get(word.line) is some(decision) { spellings.cell_for(decision) } else { "" },
    ])
  }

  // Without the byte-order mark, Excel garbles accents and syllabics.
  "\u{feff}{writer.take_text()}"
}

fn notice(passage: Passage) -> Text {
  times = "{timing.exact(passage.span.start)} to {timing.exact(passage.span.end)}"
  "[Passage from {times} closed through {passage.until}]"
}

fn label(voice: Voice, names: Names) -> Text {
  match voice {
    :certain(speaker) => names.of(speaker)
    :uncertain(tied) if tied.is_empty() => "Uncertain (no speaker)"
    :uncertain(tied) => "Uncertain ({names.of_tie(tied)})"
    :unclear => "Uncertain (unclear)"
  }
}

fn add_turn(edit page: Text, turn: Turn, closed: [Passage], names: Names) {
  for paragraph in paragraphs(turn) {
    page.add("\n[{timing.clock(paragraph[0].word.span.start)}] {label(turn.voice, names)}:")
    for run in paragraph.chunks_by(spoken => spoken.voice) {
      voice = run[0].voice
      text = with_braces(run, closed)
      page.add(if voice == turn.voice { " {text}" } else { " [{label(voice, names)}: {text}]" })
    }

    page.add("\n")
  }
}

// A paragraph never begins with an aside, so a silence waits for the speaker's next word.
fn paragraphs(turn: Turn) -> List<[Spoken]> {
  var found = List<[Spoken]>(), start = 0, quiet_since = 0, has_paused = false
  for index, spoken in turn.words {
    silence = spoken.word.span.start - quiet_since
    if index > 0 and silence >= paragraph_pause { has_paused = true }
    if has_paused and spoken.voice == turn.voice {
      found.push(turn.words[start..index])
      start = index
      has_paused = false
    }

    quiet_since = max(quiet_since, spoken.word.span.end)
  }

  found.push(turn.words[start..])
  found
}

fn with_braces(words: [Spoken], closed: [Passage]) -> Text {
  pieces = words.chunks_by(spoken => access.is_hidden(spoken.word.span, closed)).map(piece => {
    text = piece.map(spoken => spoken.word.text).join(" ")
    if access.is_hidden(piece[0].word.span, closed) { "\{{text}}" } else { text }
  })

  pieces.join(" ")
}
