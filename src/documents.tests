import ./helpers { script, segments_of, tenths }
import ./murmurs
import ./records { Word }

const day = time.Date { year: 2030, month: 1, day: 2 }

fn rules() -> turns.Rules {
  turns.Rules { brief: 2 * timing.second, murmurs: murmurs.Vocabulary.new([]) }
}

fn own_names() -> Names { Names.new(naming.Given(), segments_of(["A", "B", "C"])) }

fn story() -> List<Spoken> {
  script("A: We left | B: mm | A: with | ?: Rose | A: at dawn. | B: Why?")
}

fn closed() -> List<Passage> { [Passage { span: tenths(15, 25), until: day, line: 2 }] }

test "the archival transcript marks asides, uncertain words and closed words" {
  expect archival(turns.assemble(story(), rules()), closed(), day, own_names()) == """
    ARCHIVAL TRANSCRIPT, as of 2030-01-02
    Not for the public. Words in \{braces} are closed.
    [Passage from 00:00:01.500 to 00:00:02.500 closed through 2030-01-02]

    [00:00:00] A: We left [B: mm] \{with} [Uncertain (A or B): \{Rose}] at dawn.

    [00:00:03] B: Why?

    """
}

test "the public transcript marks the gap" {
  expect public(access.public_blocks(story(), closed(), day, rules()), day, own_names()) == """
    PUBLIC TRANSCRIPT, as of 2030-01-02

    [00:00:00] A: We left

    [00:00:01] B: mm

    [Passage from 00:00:01.500 to 00:00:02.500 closed through 2030-01-02]

    [00:00:02] A: at dawn.

    [00:00:03] B: Why?

    """
}

test "three seconds of silence start a paragraph" {
  var words = script("A: one two three")
  words[1].word.span = tenths(34, 40)
  words[2].word.span = tenths(70, 75)
  expect archival(turns.assemble(words, rules()), [], day, own_names())
    == "ARCHIVAL TRANSCRIPT, as of 2030-01-02\n\n[00:00:00] A: one two\n\n[00:00:07] A: three\n"
}

test "a silence among bracketed words starts one paragraph, at the speaker's next word" {
  (starts, rest) = each(
    ([35, 40, 45, 50], "\n\n[00:00:04] A: two"),
    ([5, 40, 45, 50], "\n\n[00:00:04] A: two"),
    ([5, 10, 45, 50], "\n\n[00:00:04] A: two"),
    ([35, 70, 105, 110], "\n\n[00:00:10] A: two"),
    ([34, 68, 102, 107], " two"),
  )
  var words = script("A: one | B: mm | C: oui | A: two three")
  for index, start in starts { words[index + 1].word.span = tenths(start, start + 5) }
  expect archival(turns.assemble(words, rules()), [], day, own_names())
    == "ARCHIVAL TRANSCRIPT, as of 2030-01-02\n\n[00:00:00] A: one [B: mm] [C: oui]{rest} three\n"
}

test "the list has each uncertain word, but no closed word and no formula" {
  stray = Spoken {
    word: Word { span: tenths(50, 51), text: "=a,b", line: 10 },
    voice: :uncertain([]),
  }

  spellings = Spellings.new(segments_of(["A", "B", "C"]), own_names())
  expect uncertain_list(story() + [stray], Decisions(), closed(), own_names(), spellings) == """
    \u{feff}line,start,end,word,reason,speakers,decision
    "6","00:00:02.000","00:00:02.500","[closed]","tie","A or B",""
    "10","00:00:05.000","00:00:05.100","'=a,b","no speaker","",""

    """
}

test "unclear words are an uncertain stretch like any other" {
  (said, shown) = each(
    ("A: We | B: left | A: at | A: dawn.", "A: We [Uncertain (unclear): left at] dawn."),
    ("A: We | B: left | A: at", "A: We\n\n[00:00:00] Uncertain (unclear): left at"),
  )
  words = decisions.apply(script(said), Map.of_pairs([(3, :cannot_tell), (4, :cannot_tell)]))
  expect archival(turns.assemble(words, rules()), [], day, own_names())
    == "ARCHIVAL TRANSCRIPT, as of 2030-01-02\n\n[00:00:00] {shown}\n"
}
