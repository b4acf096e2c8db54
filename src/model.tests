// Compares the command's files with a slow model of the spec, on generated interviews.
import csv
import random
import server/scenarios { read_file, run_command, write_file }
import ./runs { nothing_was_written, output, outputs, with_machine, write_interview }

// Times are whole numbers of half seconds, so that ties and shared edges are common.
data Stretch { start: Int, length: Int }

table Person | label: Str {
  ann        | "Ann"
  bob        | "Bob"
  cy         | "Cy"
  dee        | "Dee"
  eli        | "Eli"
  flo        | "Flo"
}

table Until | date: Str    | is_closed: Bool {
  yesterday | "2019-12-31" | false
  today     | "2020-01-01" | true
  later     | "2090-01-01" | true
}

// A word's text is its stem with the last letter repeated, so that no two words are spelled alike.
table Kind | stem: Str | ending: Str | is_murmur: Bool | asks: Bool {
  plain    | "so"      | ""          | false           | false
  murmur   | "m"       | ""          | true            | false
  question | "who"     | "?"         | false           | true
  surprise | "really"  | "?"         | true            | true
  tag      | "eh"      | "?"         | false           | false
  wide     | "why"     | "？"        | false           | true
  arabic   | "oh"      | "؟"         | true            | true
  wide_tag | "hein"    | "？"        | false           | false
}

data ModelWord { at: Stretch, kind: Kind }

data Interview {
  words: List<ModelWord>,
  speaking: List<(Stretch, Person)>,
  closed: List<(Stretch, Until)>,
  brief: Int,
  listened: List<(Int, Person?)> = [],  // a word's position, and who staff heard say it
  renamed: List<(Person, Text)> = [],
}

// A word with all that the spec says of it. `fits` are the speakers who fit it best, and `names`
// are those who may have said it, once its decision is made.
data Said {
  at: Stretch,
  kind: Kind,
  text: Text,
  line: Int,
  fits: List<Text>,
  decision: Text,
  names: List<Text>,
  is_closed: Bool,
}

// The names of a certain word that staff couldn't tell. Like any uncertain word's, it isn't one
// name.
const unclear: List<Text> = ["?", "?"]

// A word as a reader of a transcript sees it.
data Seen { text: Text, label: Text, is_closed: Bool }

fn Stretch.end(self) -> Int { @start + @length }

fn Stretch.cells(self) -> Text { "{F64(@start) / 2.0},{F64(@start + @length) / 2.0}" }

// Says whether the stretch holds one tick of a word, or the instant of a word with no length.
fn Stretch.holds(self, tick: Int, word: Stretch) -> Bool {
  @start <= tick < @start + @length or (word.length == 0 and tick == @start + @length)
}

fn ticks(word: Stretch) -> List<Int> { List.filled_by(max(word.length, 1), i => word.start + i) }

// A closed passage must have a length.
fn Interview.passages(self) -> List<(Stretch, Until)> { @closed.filter(((at, _)) => at.length > 0) }

fn Interview.text_of(self, index: Int) -> Text {
  kind = @words[index].kind
  "{kind.stem}{kind.stem.last_bytes(1).repeat(index)}{kind.ending}"
}

fn Interview.has_speaker(self, label: Str) -> Bool {
  @speaking.any(((_, who)) => who.label == label)
}

fn Interview.shown(self, label: Str) -> Text {
  (_, name) = @renamed.first_where(((who, _)) => who.label == label) else return label
  name
}

fn Interview.best_fits(self, word: Stretch) -> List<Text> {
  fits = Person.all.map(person => ticks(word).count(tick => {
    @speaking.any(((at, who)) => who == person and at.holds(tick, word))
  }))

  if fits.sum() == 0 { return [] }
  Person.all
    .filter(person => fits[Int(person)] == fits.max())
    .map(person => @shown(person.label))
    .sorted()
}

// Returns a word's decision cell. Staff can name only someone who's in the speakers file.
fn Interview.decision_on(self, index: Int) -> Text {
  (_, heard) = @listened.first_where(((at, _)) => at == index) else return ""
  if heard is some(person) and @speaking.any(((_, who)) => who == person) {
    person.label
  } else {
    "?"
  }
}

// Returns a decision as the list has it. A bare name in the speakers file means that file's
// speaker.
fn Interview.listed(self, decision: Str) -> Text {
  name = @shown(decision)
  if name != decision and @has_speaker(name) { "{name} (was {decision})" } else { name }
}

fn names_after(decision: Text, fits: List<Text>) -> List<Text> {
  if decision == "?" and fits.size == 1 { return unclear }
  if decision == "?" or decision == "" { fits } else { [decision] }
}

fn Interview.said(self) -> List<Said> {
  passages = @passages()
  said = List.filled_by(@words.size, index => {
    word = @words[index]
    fits = @best_fits(word.at)
    decision = @decision_on(index)
    Said {
      at: word.at,
      kind: word.kind,
      text: @text_of(index),
      line: index + 2,
      fits,
      decision: @listed(decision),
      names: names_after(@shown(decision), fits),
      is_closed: passages.any(((at, until)) => {
        until.is_closed and ticks(word.at).any(tick => at.holds(tick, word.at))
      }),
    }
  })

  said.sorted_by(word => (word.at.start, word.line))
}

fn label(names: [Text]) -> Text {
  if names.is_empty() { return "Uncertain (no speaker)" }
  if names == unclear { return "Uncertain (unclear)" }
  if names.size == 1 { names[0] } else { "Uncertain ({names.join(" or ")})" }
}

// Says whether a word is part of a brief murmur, or of a brief stretch of uncertain words.
fn is_slight(words: [Said], index: Int, brief: Int) -> Bool {
  names = words[index].names
  var first = index, past = index
  while first > 0 and words[first - 1].names == names { first -= 1 }
  while past < words.size and words[past].names == names { past += 1 }

  is_answer = first > 0 and words[first - 1].kind.asks
  is_murmur = not is_answer and words[first..past].all(word => word.kind.is_murmur)
  words[first..past].sum(word => word.at.length) <= brief and (names.size != 1 or is_murmur)
}

// Returns the label of the turn that each word is in.
fn floors(words: [Said], brief: Int) -> List<Text> {
  weighty = List.filled_by(words.size, i => i).filter(i => not is_slight(words, i, brief))
  List.filled_by(words.size, index => {
    before = weighty.last_where(i => i <= index) else 0
    after = weighty.first_where(i => i >= index) else return label(words[index].names)
    teller = words[after].names
    has_begun = words[before..index + 1].any(word => word.names == teller)
    label(if teller.size == 1 and has_begun { teller } else { words[index].names })
  })
}

fn clock(tick: Int) -> Text {
  "00:{(tick / 120).zero_pad(2)}:{(tick / 2 % 60).zero_pad(2)}"
}

fn exact(tick: Int) -> Text { "{clock(tick)}.{tick % 2 * 5}00" }

// Says whether three seconds went by in silence since the last word that has this word's speaker.
fn follows_silence(turn: [Said], index: Int) -> Bool {
  previous =
    turn[..index].find_last_where(word => word.names == turn[index].names) else return false
  List.filled_by(index - previous, i => previous + 1 + i).any(next => {
    turn[..next].all(word => word.at.end() + 6 <= turn[next].at.start)
  })
}

// Lays out words that have no gap among them, one word at a time.
fn paragraphs(words: [Said], brief: Int) -> Text {
  floor = floors(words, brief)
  var text = "", turn_start = 0
  for index, word in words {
    is_new_turn = index == 0 or floor[index - 1] != floor[index]
    if is_new_turn { turn_start = index }
    is_aside = label(word.names) != floor[index]
    if is_new_turn or (not is_aside and follows_silence(words[turn_start..], index - turn_start)) {
      text.add("{if index > 0 { "\n" } else { "" }}\n[{clock(word.at.start)}] {floor[index]}:")
    }

    opens_aside = is_aside and words[index - 1].names != word.names
    closes_aside = is_aside and words[index + 1].names != word.names
    if opens_aside { text.add(" [{label(word.names)}:") }
    text.add(if word.is_closed { " \{{word.text}}" } else { " {word.text}" })
    if closes_aside { text.add("]") }
  }

  // Closed words that are side by side share one pair of braces.
  if words.is_empty() { "" } else { "{text.replace("} \{", " ")}\n" }
}

// Returns where each closed passage starts, and its notice, in order of time.
fn Interview.notices(self) -> List<(Int, Text)> {
  closed = @passages().filter(((_, until)) => until.is_closed).sorted_by(((at, _)) => at.start)
  closed.map(((at, until)) => {
    times = "{exact(at.start)} to {exact(at.end())}"
    (at.start, "[Passage from {times} closed through {until.date}]\n")
  })
}

fn Interview.archival(self, said: [Said]) -> Text {
  notices = @notices().map(((_, notice)) => notice).join("")
  warning = if notices.is_empty() {
    ""
  } else {
    "Not for the public. Words in \{braces} are closed.\n"
  }

  "ARCHIVAL TRANSCRIPT, as of 2020-01-01\n{warning}{notices}{paragraphs(said, @brief)}"
}

fn Interview.public(self, said: [Said]) -> Text {
  var text = "PUBLIC TRANSCRIPT, as of 2020-01-01\n", rest = said.filter(word => not word.is_closed)
  for (start, notice) in @notices() {
    text.add("{paragraphs(rest.filter(word => word.at.end() <= start), @brief)}\n{notice}")
    rest.retain(word => word.at.end() > start)
  }

  text + paragraphs(rest, @brief)
}

fn uncertain_rows(said: [Said]) -> List<List<Text>> {
  said.filter(word => word.fits.size != 1 or word.decision != "").map(word => [
    "{word.line}",
    exact(word.at.start),
    exact(word.at.end()),
    if word.is_closed { "[closed]" } else { word.text },
    ["no speaker", "overlap", "tie"][min(word.fits.size, 2)],
    word.fits.join(" or "),
    word.decision,
  ])
}

fn Interview.write_files(self) {
  var words = "", speakers = "", closed = ""
  for index, word in @words { words.add("{word.at.cells()},{@text_of(index)}\n") }
  for (at, who) in @speaking { speakers.add("{at.cells()},{who.label}\n") }
  for (at, until) in @passages() { closed.add("{at.cells()},{until.date}\n") }
  write_interview(words, speakers, closed)
  @write_decisions([])
}

// Writes the decisions, for a words file from which the lines `removed` have been taken out.
fn Interview.write_decisions(self, removed: [Int]) {
  var rows = "line,word,decision\n"
  for (index, _) in @listened {
    if removed.has(index + 2) { continue }
    line = index + 2 - removed.count(each => each < index + 2)
    rows.add("{line},{@text_of(index)},{@decision_on(index)}\n")
  }

  write_file("decisions", rows)
}

// Reads the words back out of a transcript's paragraphs, with the label that a reader would give.
fn read_back(transcript: Str) -> List<Seen> {
  var seen = List<Seen>()
  for line in transcript.lines().filter(each => each.starts_with("[00:")) {
    (speaker, some(body)) =
      line["[00:00:00] ".size..].cut(':') else panic("a paragraph has a label")
    for piece in body.replace("]", "[").split('[') {
      (label, said) = if piece.cut(':') is (aside, some(rest)) {
        (aside, rest)
      } else {
        (speaker, piece)
      }

      var is_closed = false
      for token in said.words() {
        if token.starts_with("\{") { is_closed = true }
        seen.push(Seen { text: token.replace("\{", "").replace("}", ""), label, is_closed })
        if token.ends_with("}") { is_closed = false }
      }
    }
  }

  seen
}

// Unlike the other tests' command, this one gives the folder by -o.
const command = "words speakers closed -o out --as-of 2020-01-01"

// Runs the command, and returns what it printed. A drawn passage often holds no words.
fn Interview.transcribe(self) -> Text {
  option = if @listened.is_empty() { "" } else { " --decisions decisions" }
  names = @renamed.map(((who, name)) => " --name {who.label}={name}").join("")
  outcome = run_command("{command} --allow-empty --brief {@brief * 500}ms{option}{names}")
  expect outcome.exit_code == 0
  outcome.stdout
}

fn check_documents(interview: Interview) {
  interview.write_files()
  summary = interview.transcribe()
  said = interview.said()

  // Whatever the layout, a reader finds each word once, under its own speaker.
  seen =
    said.map(word => Seen { text: word.text, label: label(word.names), is_closed: word.is_closed })
  expect read_back(output("archival.txt")) == seen
  expect read_back(output("public.txt")) == seen.filter(word => not word.is_closed)

  expect output("archival.txt") == interview.archival(said)
  expect output("public.txt") == interview.public(said)
  expect csv.rows(output("uncertain.csv"), ',')[1..] == uncertain_rows(said)
  named = said.count(word => word.decision != "" and word.decision != "?")
  expect summary
    == "{said.size.with_noun("word")}: {said.count(word => word.names.size != 1)} uncertain, "
      + (if interview.listened.is_empty() { "" } else { "{named} decided, " })
      + "{said.count(word => word.is_closed)} closed as of 2020-01-01\n"
}

// Compares what a reader sees with and without the decisions, and then gives the list back.
fn check_round_of_listening(interview: Interview) {
  interview.write_files()
  _ = Interview { ..interview, listened: [] }.transcribe()
  before = outputs()
  summary = interview.transcribe()
  after = outputs()

  decided = interview.listened.map(((index, _)) => interview.text_of(index))
  for transcript in 0..2 {
    (earlier, later) = (read_back(before[transcript]), read_back(after[transcript]))
    expect earlier.size == later.size
    for index, seen in later {
      expect seen.text == earlier[index].text and seen.is_closed == earlier[index].is_closed
      expect seen.label == earlier[index].label or decided.has(seen.text)
    }
  }

  write_file("decisions", output("uncertain.csv"))
  expect interview.transcribe() == summary and outputs() == after
}

// Takes the closed words out of the words file, and expects no change in the public transcript.
fn check_closed_words_leave_no_trace(interview: Interview) {
  interview.write_files()
  _ = interview.transcribe()
  before = output("public.txt")

  closed = interview.said().filter(word => word.is_closed)
  rows = (read_file("words") else panic("the file was written"))
  kept = rows.lines().filter(row => not closed.any(word => row.ends_with(",{word.text}")))
  write_file("words", kept.join("\n"))
  interview.write_decisions(closed.map(word => word.line))
  write_file("out/uncertain.csv", "")  // Its lines have moved, so its decisions would stop the run.
  _ = interview.transcribe()
  expect output("public.txt") == before
}

// Returns the lines of the closed passages that hold no words.
fn Interview.empty_lines(self) -> List<Int> {
  var lines = List<Int>()
  for index, (at, until) in @passages() {
    holds_word = @words.any(word => ticks(word.at).any(tick => at.holds(tick, word.at)))
    if until.is_closed and not holds_word { lines.push(index + 2) }
  }

  lines
}

fn check_empty_passage_is_refused(interview: Interview) {
  interview.write_files()
  outcome = run_command(command)
  if interview.empty_lines().first() is some(line) {
    expect outcome.exit_code == 2 and outcome.stderr.starts_with("turns: closed, line {line}: ")
    expect nothing_was_written()
  } else {
    expect outcome.exit_code == 0
  }
}

type Start = Int where 0 <= it <= 14
type Length = Int where 0 <= it <= 4
type Trio = Int where 0 <= it <= 2

// Three people and a few words in nine seconds, where anything may overlap anything else.
data Crowded {
  words: List<(Start, Length, Kind)>,
  speaking: List<(Start, Length, Trio)>,
  closed: List<(Start, Length, Until)>,
  brief: Length,
}

fn Crowded.interview(self) -> Interview {
  Interview {
    words: @words.map(((start, length, kind)) => ModelWord { at: Stretch { start, length }, kind }),
    speaking: @speaking.map(((start, length, who)) => (Stretch { start, length }, Person.all[who])),
    closed: @closed.map(((start, length, until)) => (Stretch { start, length }, until)),
    brief: @brief,
  }
}

// Adds words after the last one, and a record over them for each of `people`.
fn Interview.say(edit self, edit rng: random.Rng, people: [Person], kinds: [Kind]) {
  silence = if rng.chance(0.1) { rng.below(9) } else { 0 }
  start = (@words.last()?.at.end() else 0) + silence
  var end = start
  for kind in kinds {
    length = if rng.chance(0.9) { 1 } else { rng.below(4) }
    @words.push(ModelWord { at: Stretch { start: end, length }, kind })
    end += length
  }

  for person in people {
    @speaking.push((Stretch { start, length: end - start }, person))
  }
}

// Some minutes of talk, which has what a crowded interview is too small for: long stories, long
// strings of murmurs, ties among up to six people, and many closed passages.
fn conversation(seed: u32) -> Interview {
  var rng = random.new(seed)
  var interview = Interview { words: [], speaking: [], closed: [], brief: rng.below(7) }
  var teller = Person.ann
  while interview.words.size < 200 {
    if rng.chance(0.3) { teller = Person.all[rng.below(Person.all.size)] }
    story = List.filled_by(1 + rng.below(20), _ => {
      if rng.chance(0.7) { Kind.plain } else { Kind.all[rng.below(Kind.all.size)] }
    })

    interview.say(edit rng, [teller], story)
    for _ in 0..rng.below(if rng.chance(0.4) { 24 } else { 3 }) {
      people = rng.sample(Person.all, if rng.chance(0.7) { 1 } else { rng.below(7) })
      kind = if rng.chance(0.95) { Kind.murmur } else { Kind.all[rng.below(Kind.all.size)] }
      size = if rng.chance(0.9) { 1 } else { 1 + rng.below(8) }
      interview.say(edit rng, people, List.filled(size, kind))
    }
  }

  end = interview.words[interview.words.size - 1].at.end()
  for _ in 0..rng.below(24) {
    at = Stretch { start: rng.below(end + 4), length: 1 + rng.below(8) }
    interview.closed.push((at, Until.all[rng.below(Until.all.size)]))
  }

  rng.shuffle(edit interview.words)
  rng.shuffle(edit interview.speaking)
  interview
}

// Staff listen to some of the words, and may come back to one.
fn Interview.after_listening(self, seed: u32) -> Interview {
  var rng = random.new(seed), listened = List<(Int, Person?)>()
  if @words.is_empty() { return self }
  for _ in 0..1 + rng.below(@words.size) {
    heard: Person? = if rng.chance(0.4) { none } else { Person.all[rng.below(3)] }
    listened.push((rng.below(@words.size), heard))
  }

  Interview { ..self, listened }
}

// Gives some of the speakers a new name, which may be a word, or another speaker's old name.
fn Interview.after_naming(self, seed: u32) -> Interview {
  var rng = random.new(seed)
  named = Person.all.filter(person => @has_speaker(person.label) and rng.chance(0.8))
  var free: List<Text> = named.map(person => "{person.label}") + ["Abe", "Zoé", "so"]
  rng.shuffle(edit free)
  Interview { ..self, renamed: List.filled_by(named.size, at => (named[at], free[at])) }
}

// Returns a transcript's lines without their labels.
fn layout(transcript: Str) -> List<Text> {
  transcript.lines().map(line => {
    if not line.starts_with("[00:") { return line }
    pieces = line["[00:00:00] ".size..].split('[').map(piece => piece.cut(':').1 else piece)
    "{line.first_bytes("[00:00:00]".size)}{pieces.join("[")}"
  })
}

// Compares what a reader sees with and without the names, given the same decisions.
fn check_naming_changes_only_labels(interview: Interview) {
  interview.write_files()
  summary = Interview { ..interview, renamed: [] }.transcribe()
  before = outputs()
  expect interview.transcribe() == summary
  after = outputs()

  for transcript in 0..2 {
    expect layout(after[transcript]) == layout(before[transcript])
    (earlier, later) = (read_back(before[transcript]), read_back(after[transcript]))
    for one in 0..later.size {
      for other in 0..one {
        expect (later[one].label == later[other].label)
          == (earlier[one].label == earlier[other].label)
      }
    }
  }

  write_file("decisions", output("uncertain.csv"))
  expect interview.transcribe() == summary and outputs() == after
}

test "a crowded interview's documents match the model" (crowded: Crowded) with scenarios {
  with_machine(() => check_documents(crowded.interview()))
}

test "a long conversation's documents match the model" (seed: u32) with scenarios {
  set_time_limit(120s)
  with_machine(() => check_documents(conversation(seed)))
}

test "the public transcript is the same as if closed words were never said" (crowded: Crowded)
    with scenarios {
  with_machine(() => check_closed_words_leave_no_trace(crowded.interview()))
}

test "closed words leave no trace in a long conversation either" (seed: u32) with scenarios {
  set_time_limit(120s)
  with_machine(() => check_closed_words_leave_no_trace(conversation(seed)))
}

test "a run is refused exactly when a closed passage holds no words" (crowded: Crowded)
    with scenarios {
  with_machine(() => check_empty_passage_is_refused(crowded.interview()))
}

test "with decisions, a crowded interview's documents match the model" (crowded: Crowded, seed: u32)
    with scenarios {
  with_machine(() => check_documents(crowded.interview().after_listening(seed)))
}

test "with decisions, a long conversation's documents match the model" (seed: u32) with scenarios {
  set_time_limit(120s)
  with_machine(() => check_documents(conversation(seed).after_listening(seed)))
}

test "decisions on closed words leave no trace either" (crowded: Crowded, seed: u32)
    with scenarios {
  with_machine(() => check_closed_words_leave_no_trace(crowded.interview().after_listening(seed)))
}

test "a decision changes only who said its word, and its list can be given back" (
  crowded: Crowded,
  seed: u32,
) with scenarios {
  with_machine(() => check_round_of_listening(crowded.interview().after_listening(seed)))
}

test "with names, a crowded interview's documents match the model" (crowded: Crowded, seed: u32)
    with scenarios {
  with_machine(() => check_documents(crowded.interview().after_listening(seed).after_naming(seed)))
}

test "with names, a long conversation's documents match the model" (seed: u32) with scenarios {
  set_time_limit(120s)
  with_machine(() => check_documents(conversation(seed).after_listening(seed).after_naming(seed)))
}

test "naming changes only the labels, and its list can be given back" (crowded: Crowded, seed: u32)
    with scenarios {
  interview = crowded.interview().after_listening(seed).after_naming(seed)
  with_machine(() => check_naming_changes_only_labels(interview))
}
