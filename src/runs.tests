// What the tests of whole runs share. They run the real main on a simulated machine.
import server/scenarios { CommandResult, read_file, run_command, write_file }
import ./main

pub const example_words: [u8] = embed "../example/words.csv"
pub const example_speakers: [u8] = embed "../example/speakers.csv"
pub const example_closed: [u8] = embed "../example/closed.csv"

// The rows of a short words file. "Mm-hmm.", on line 4, is said during "lost".
pub const farm_story =
  "0,1,We\n1,2,lost\n1.2,1.6,Mm-hmm.\n2,3,the\n3,4,farm.\n4.2,5,When?\n6,7,Later.\n"

// The rows of another, in which "the" has no length.
pub const still_story = "0,1,We\n1,2,hid\n2,2,the\n2,3,still.\n"

// Starts a machine that has no files.
pub fn with_machine(scene: fn()) { scenarios.run(main.main, autostart: false, scene) }

// Starts a machine that has the three files in example/.
pub fn with_example(settings: [Str] = [], scene: fn()) {
  files = [("words", example_words), ("speakers", example_speakers), ("closed", example_closed)]
  scenarios.run(main.main, autostart: false, settings: settings, files: files, scene)
}

// Starts a machine whose three files have these rows.
pub fn with_interview(words: Str, speakers: Str, closed: Str = "", scene: fn()) {
  with_machine(() => {
    write_interview(words, speakers, closed)
    scene()
  })
}

// Starts a machine where Ann says "Then he drank." from 25:29 to 25:32, with these closed rows.
pub fn with_confidence(closed: Str, scene: fn()) {
  words = "1529,1530,Then\n1530,1531,he\n1531,1532,drank.\n"
  with_interview(words, "1529,1532,Ann\n", closed, scene)
}

// This row should close "he drank.", but a spreadsheet took 25:30 and 25:32 for hours and minutes.
pub const slipped_row = "25:30:00,25:32:00,2045-12-31\n"

// Writes these rows, each under its file's header.
pub fn write_interview(words: Str, speakers: Str, closed: Str = "") {
  write_file("words", "start,end,word\n{words}")
  write_file("speakers", "start,end,speaker\n{speakers}")
  write_file("closed", "start,end,until\n{closed}")
}

pub const command = "words speakers closed --out out"

// Runs the command as of the day that `summary` gives.
pub fn run(options: Str = "", out: Str = "out") -> CommandResult {
  run_command("words speakers closed --out {out} --as-of 2020-01-01 {options}")
}

pub fn run_with(decisions: Str, options: Str = "") -> CommandResult {
  write_file("decisions", decisions)
  run("{options} --decisions decisions")
}

pub const output_names: List<Text> = ["public.txt", "archival.txt", "uncertain.csv"]

pub fn output(name: Str) -> Text { read_file("out/{name}") else panic("the file was written") }

pub fn outputs() -> List<Text> { output_names.map(name => output(name)) }

// Unlike `outputs`, this allows a file to be missing.
pub fn files_in(folder: Str) -> List<Text?> {
  output_names.map(name => read_file("{folder}/{name}"))
}

pub fn nothing_was_written() -> Bool { files_in("out").all(file => file is none) }

// A run that succeeds.
pub fn summary(counts: Str, warnings: Str = "") -> CommandResult {
  CommandResult { stdout: "{counts} as of 2020-01-01\n", stderr: warnings }
}

// A run that's refused, and says no more.
pub fn refusal(message: Str) -> CommandResult {
  CommandResult { exit_code: 2, stderr: "turns: {message}\n" }
}

// The line that follows a refusal if `folder` has a public transcript.
pub fn reminder(folder: Str = "out") -> Text {
  "turns: {folder}/public.txt is from an earlier run, and may show words that are now closed\n"
}

pub fn refusal_with_reminder(message: Str, folder: Str = "out") -> CommandResult {
  CommandResult { exit_code: 2, stderr: refusal(message).stderr + reminder(folder) }
}
