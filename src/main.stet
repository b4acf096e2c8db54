// The command: reads an interview's files, and writes its three documents into a folder.
import cli
import io
import printf
import system
import time
import zone
import ./access
import ./attribution { Spoken }
import ./decisions { Decisions }
import ./decisions_file
import ./documents
import ./murmurs
import ./naming
import ./old_list
import ./records
import ./spellings { Spellings }
import ./timing
import ./turns

// Joins timed words and speakers into an archival transcript, a public transcript and a list of
// uncertain words. Each input is a CSV file, with times such as 83.25 or 1:23.25.
data Options {
  words: cli.File,  // columns start, end and word
  speakers: cli.File,  // columns start, end and speaker
  closed: cli.File,  // columns start, end and until; just the header if nothing is closed
  out: cli.File,  // the folder for archival.txt, public.txt and uncertain.csv
  decisions: cli.File?,  // a filled-in copy of uncertain.csv: columns line, word and decision
  name: List<cli.AnyText>,  // show the speakers file's OLD as NEW
  as_of: time.Date?,  // the day of publication, as YYYY-MM-DD, if it isn't today
  brief: Brief = 2s,  // the longest interruption that can stay inside a turn
  murmur: List<Text>,  // a word to treat as a murmur, beside the English and French ones
  allow_empty: Bool,  // go on even if a closed passage holds no words, as for a song or a silence
}

Options is cli.Cli {
  words as "WORDS"
  speakers as "SPEAKERS"
  closed as "CLOSED"
  out as "-o --out FOLDER"
  decisions as "--decisions FILE"
  name as "--name OLD=NEW"
  as_of as "--as-of DATE"
  brief as "--brief TIME"
  murmur as "--murmur WORD"
}

type Brief = Duration where 0s <= it <= 24h

// The ways that a run can fail. Each one holds the message for the user.
type Failure = refused(Text) | write_failed(Text)

// The files are saved in this order. If a run is cut short, the public transcript is the one that
// mustn't be out of date, since a passage may have just been closed.
table Output | file: Str       | mode: Int? {
  public     | "public.txt"    | none
  archival   | "archival.txt"  | 0o600
  uncertain  | "uncertain.csv" | 0o600
}

// All that a run is told about an interview, once it has been read and accepted.
data Interview {
  words: List<records.Word>,
  segments: List<records.Segment>,
  passages: List<records.Passage>,
  names: naming.Names,
  decided: Decisions,
}

// All that the three files and the summary are made from, as of the day of publication.
data Edition {
  day: time.Date,
  passages: List<records.Passage>,
  closed: List<records.Passage>,  // the passages that are still closed
  spoken: List<Spoken>,           // the words, with the decisions applied
  names: naming.Names,
  decided: Decisions,
  list: Text,  // the contents of uncertain.csv
}

// save is the only way to change a file.
claim never uses files except [files.read, save]
claim never uses save except [run]

fn read_records<T: Owned>(file: cli.File, parse: fn(Str) -> T fails records.Invalid) -> T {
  // A file that's missing is never taken for an empty one.
  claim if succeeds { io.read returned _ }

  bytes = io.read(file.path()) catch e { fail Failure.refused(e.unquoted()) }
  parse_file(file.text(), bytes, parse)
}

fn parse_file<T: Owned>(name: Str, bytes: [u8], parse: fn(Str) -> T fails records.Invalid) -> T {
  text = bytes.utf8() else fail Failure.refused("{name}: save this file as UTF-8")
  parse(text) catch e { fail Failure.refused("{name}, line {e.line}: {e.message}") }
}

// If several inputs are at fault, the order here decides which one is named.
fn read_interview(options: Options, given: naming.Given) -> Interview {
  claim if succeeds { at_most_half_are_long(result.words) }

  words = read_records(options.words, records.read_words)
  if records.may_be_in_milliseconds(words) {
    fail Failure.refused(
      "{options.words.text()}: more than half of these words each last more than 30 seconds, so "
        + "the file's times may be in milliseconds. Give them in seconds"
    )
  }

  segments = read_records(options.speakers, records.read_segments)
  passages = read_records(options.closed, records.read_passages)
  names = naming.Names.new(given, segments) catch e { fail Failure.refused(e.message) }
  decided = match options.decisions {
    some(file) => read_records(file, text => decisions_file.read(text, words, segments, names))
    none => Decisions()
  }

  Interview { words, segments, passages, names, decided }
}

spec fn at_most_half_are_long(words: [records.Word]) -> Bool {
  2 * words.count(word => word.span.length() > 30 * timing.second) <= words.size
}

fn Output.path_in(self, folder: cli.File) -> Path { "{folder.path()}/{@file}" }

// Returns an output's name as a message gives it.
fn Output.name_in(self, folder: cli.File) -> Text { "{folder.text().trim_suffix("/")}/{@file}" }

// Returns the rows of the folder's own list that have a decision.
fn read_old_list(folder: cli.File) -> List<old_list.DecidedRow> {
  // A list is never passed over for how it looks. It's accepted only once it has been read in full.
  claim if succeeds { io.read never called or old_list.read returned _ }

  path = Output.uncertain.path_in(folder)
  bytes = {
    if io.stat(path)?.kind != :file { return [] }
    io.read(path)
  } catch e {
    fail Failure.refused(e.unquoted())
  }

  parse_file(Output.uncertain.name_in(folder), bytes, old_list.read)
}

// Hours of listening mustn't be lost to a forgotten option, or to typing in the folder's own list.
fn check_no_decision_is_lost(folder: cli.File, decided: Decisions) {
  claim if succeeds { read_old_list returned _ }
  claim after read_old_list(_) returned rows {
    fails or every row in rows { decided.has(row.word_line) }
  }

  rows = read_old_list(folder) catch :refused(why) {
    fail Failure.refused(
      "{why}. This list may hold decisions or notes, so move it out of the folder or delete it. "
        + "To keep its decisions, give them by --decisions"
    )
  }

  if rows.first_where(row => not decided.has(row.word_line)) is some(lost) {
    fail Failure.refused(
      "{Output.uncertain.name_in(folder)}, line {lost.line}: this decision would be lost, so give "
        + "a copy of this list by --decisions, or delete the list"
    )
  }
}

fn today() -> time.Date {
  local = zone.local(system.time_zone()) catch e { fail Failure.refused("{e}") }
  local.to_local(Clock.now()).date
}

fn check_inputs_are_safe(options: Options) {
  var inputs: List<cli.File> = [options.words, options.speakers, options.closed]
  if options.decisions is some(file) { inputs.push(file) }
  for output in Output.all {
    for input in inputs {
      is_same = io.is_same_file(input.path(), output.path_in(options.out)) catch e {
        fail Failure.refused(e.unquoted())
      }

      if is_same {
        fail Failure.refused("{input.text()} would be replaced by {output.file}")
      }
    }
  }
}

fn check_none_is_empty(file: cli.File, empty: [records.Passage]) {
  if empty.first() is some(passage) {
    fail Failure.refused(
      "{file.text()}, line {passage.line}: this passage holds no words, so check its times, or "
        + "give --allow-empty if it's a song or a silence"
    )
  }
}

fn save(options: Options, decided: Decisions, contents: fn(Output) -> Text) {
  // The folder's list is checked before any file is replaced.
  claim before io.Folder.save(_, _, _, _, _) {
    check_no_decision_is_lost(decided: decided) returned _
  }

  // A Folder follows no link, so a link can't lead the archival transcript to a public place.
  folder = io.Folder.open_or_create(options.out.path())
  _lock = folder.lock()

  // Another run may have saved its decisions since this one first looked.
  check_no_decision_is_lost(options.out, decided)
  for output in Output.all { folder.save(output.file, contents(output), output.mode) }
}

fn warn(file: cli.File, passage: records.Passage, message: Str) {
  claim if succeeds { Stderr.write returned :done }

  // io.print_error would ignore a write that fails, and a passage would open in silence.
  name = printf.replace_control_chars(file.text())
  if Stderr.write("turns: warning: {name}, line {passage.line}: {message}\n") is not :done {
    fail Failure.write_failed("a warning couldn't be printed, so no file was changed")
  }
}

// Points out what's valid, but may be a slip that publishes a closed passage.
fn warn_of_slips(
  file: cli.File,
  passages: [records.Passage],
  empty: Set<records.Passage>,
  day: time.Date,
) {
  claim if succeeds {
    every passage in passages { day <= passage.until or warn(passage: passage) returned _ }
  }

  // A run that's given its day needs no time zone, and UTC is near enough for a warning.
  now = today() catch _ { time.date(Clock.now()) }
  for passage in passages {
    if day <= passage.until {
      if empty.has(passage) {
        warn(file, passage, "this passage holds no words, so check its times")
      }
    } else if now <= passage.until {
      warn(file, passage, "--as-of opens this passage, which is closed through {passage.until}")
    } else {
      warn(file, passage, "this passage is open because its date, {passage.until}, has passed")
    }
  }
}

// Takes the interview, so that its words and speaker records are freed before the turns are made.
fn Edition.new(
  take interview: Interview,
  take by_overlap: List<Spoken>,
  day: time.Date,
) -> Edition {
  proved require interview.names.are_for(interview.segments)

  // The words are the same, so whatever was checked of their times still holds.
  claim result.spoken.map(each => each.word) == (old by_overlap).map(each => each.word)

  Interview { segments, passages, names, decided, .. } = take interview
  closed = access.closed_on(passages, day)
  spellings = Spellings.new(segments, names)

  // The list gives the overlap's answers, which the decisions overwrite. Making it first saves a
  // copy of every word.
  list = documents.uncertain_list(by_overlap, decided, closed, names, spellings)
  spoken = decisions.apply(by_overlap, decided)
  Edition { day, passages, closed, spoken, names, decided, list }
}

fn write_documents(options: Options, edition: Edition) {
  proved require attribution.are_in_order(edition.spoken)

  Edition { day, passages, closed, spoken, names, decided, list } = edition
  rules = turns.Rules {
    brief: options.brief.micros() * timing.microsecond,
    murmurs: murmurs.Vocabulary.new(options.murmur),
  }

  save(options, decided, output => match output {
    :public => documents.public(access.public_blocks(spoken, passages, day, rules), day, names)
    :archival => documents.archival(turns.assemble(spoken, rules), closed, day, names)
    :uncertain => list
  }) catch io.Error(e) {
    fail Failure.write_failed("{e.unquoted()}, so the output may be incomplete or out of date")
  }
}

fn print_summary(options: Options, edition: Edition) {
  uncertain = edition.spoken.count(each => each.voice is not :certain(_))
  named = edition.decided.count((_, decision) => decision is :speaker(_))
  decided_part = if options.decisions is none { "" } else { "{named.with_commas()} decided, " }
  hidden = edition.spoken.count(each => access.is_hidden(each.word.span, edition.closed))
  io.write_stdout(
    "{edition.spoken.size.with_noun("word")}: {uncertain.with_commas()} uncertain, {decided_part}"
      + "{hidden.with_commas()} closed as of {edition.day}\n"
  ) catch e {
    fail Failure.write_failed("the files were written, but the summary wasn't: {e.unquoted()}")
  }
}

fn run(options: Options, given: naming.Given) {
  // Nothing is written until all the inputs have been accepted and none is in harm's way.
  claim before save(_, _, _) {
    read_records.calls.size == (if options.decisions is none { 3 } else { 4 })
      and read_records never failed
      and check_inputs_are_safe returned _
  }

  // A file that's refused is never taken for an empty one.
  claim before save(_, _, _) {
    records.read_words returned _
      and records.read_segments returned _
      and records.read_passages returned _
      and (options.decisions is none or decisions_file.read returned _)
  }

  // A mistyped --name never publishes the label that it was meant to replace.
  claim before save(_, _, _) { naming.Names.new returned _ }

  // A run may be cut short once public.txt is out, so its warnings can't wait until the end.
  claim before save(_, _, _) { warn_of_slips returned _ }

  // No passage opens without a warning.
  claim before access.public_blocks(_, passages, day, _) {
    every passage in passages { day <= passage.until or warn(passage: passage) returned _ }
  }

  // Unless it's allowed, nothing is published while a closed passage holds no words.
  claim before access.public_blocks(spoken, passages, day, _) {
    options.allow_empty or access.all_hold_words(passages, spoken, day)
  }

  // Whatever the options, nothing is published from words that mostly last over half a minute.
  claim before access.public_blocks(spoken, _, _, _) {
    2 * spoken.count(each => each.word.span.length() > 30 * timing.second) <= spoken.size
  }

  interview = read_interview(options, given)
  check_inputs_are_safe(options)
  check_no_decision_is_lost(options.out, interview.decided)
  day = options.as_of else today()
  by_overlap = attribution.attribute(interview.words, interview.segments)
  empty = access.empty_on(interview.passages, by_overlap, day)
  if not options.allow_empty { check_none_is_empty(options.closed, empty) }

  warn_of_slips(options.closed, interview.passages, Set.of(empty), day)
  edition = Edition.new(interview, by_overlap, day)
  prove at_most_half_are_long(edition.spoken.map(each => each.word))
  write_documents(options, edition)
  print_summary(options, edition)
}

// Prints the message on standard error, with any control characters escaped, and returns the code.
fn report_error(exit_code: u8, message: Str) -> u8 {
  io.report(exit_code, "turns: {system.unquoted_line(message)}")
}

// A refused run changes no file, so a passage that it was meant to close may still be public.
fn mention_old_transcript(folder: cli.File) {
  is_there = io.exists(Output.public.path_in(folder)) catch e {
    Log.line("turns: couldn't look for an old transcript: {e}")
    return
  }

  if is_there {
    name = system.unquoted_line(Output.public.name_in(folder))
    Log.line("turns: {name} is from an earlier run, and may show words that are now closed")
  }
}

fn main() -> u8 {
  options = cli.read<Options>("turns", reject_repeats: true) catch e { return cli.report(e) }
  given = naming.read(options.name.map(argument => argument.text())) catch e {
    return report_error(2, e.message)
  }

  run(options, given) catch failure {
    return match failure {
      :refused(message) => {
        exit_code = report_error(2, message)
        mention_old_transcript(options.out)
        exit_code
      }
      :write_failed(message) => report_error(3, message)
    }
  }

  0
}
