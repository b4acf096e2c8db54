// These tests run the real main on a simulated machine.
import server/scenarios { CommandResult, check_concurrent, read_file, run_command, write_file }

const words_file: [u8] = embed "../example/words.csv"
const speakers_file: [u8] = embed "../example/speakers.csv"
const closed_file: [u8] = embed "../example/closed.csv"
const command = "words speakers closed --out out"

fn with_example(scene: fn()) {
  files = [("words", words_file), ("speakers", speakers_file), ("closed", closed_file)]
  scenarios.run(main, autostart: false, files: files, scene)
}

fn output(name: Str) -> Text { read_file("out/{name}") else panic("the file was written") }

test "the example's three documents" with scenarios {
  with_example(() => {
    expect run_command("{command} --as-of 2020-01-07")
      == CommandResult { stdout: "36 words: 1 uncertain, 6 closed as of 2020-01-07\n" }
    expect output("archival.txt") == """
      ARCHIVAL TRANSCRIPT, as of 2020-01-07
      Not for the public. Words in \{braces} are closed.
      [Passage from 00:00:09.000 to 00:00:11.500 closed through 2045-12-31]

      [00:00:00] Paul: Where did you grow up?

      [00:00:02] Thérèse: In Saint-Boniface, right by the river. [Paul: Mm-hmm.] We lost the house in the 1950 flood. \{My brother never forgave our father.} Then we moved

      [00:00:13] Uncertain (Paul or Thérèse): north.

      [00:00:14] Paul: Did you ever go back?

      [00:00:16] Thérèse: Oui.

      """
    expect output("public.txt") == """
      PUBLIC TRANSCRIPT, as of 2020-01-07

      [00:00:00] Paul: Where did you grow up?

      [00:00:02] Thérèse: In Saint-Boniface, right by the river. [Paul: Mm-hmm.] We lost the house in the 1950 flood.

      [Passage from 00:00:09.000 to 00:00:11.500 closed through 2045-12-31]

      [00:00:12] Thérèse: Then we moved

      [00:00:13] Uncertain (Paul or Thérèse): north.

      [00:00:14] Paul: Did you ever go back?

      [00:00:16] Thérèse: Oui.

      """
    expect output("uncertain.csv") == """
      \u{feff}line,start,end,word,reason,speakers,decision
      31,00:00:13.200,00:00:13.600,north.,tie,Paul or Thérèse,

      """
  })
}

test "the day is today where the user is, unless it's given" with scenarios {
  files = [("words", words_file), ("speakers", speakers_file), ("closed", closed_file)]
  scenarios.run(main, autostart: false, settings: ["TZ=PST8"], files: files, () => {
    // It's already 2046 in Greenwich.
    evening = time.parse("2045-12-31T23:30:00-08:00") else panic("that's a time")
    scenarios.move_clock(evening - Clock.now())
    expect run_command(command).stdout.ends_with("6 closed as of 2045-12-31\n")
    expect not output("public.txt").contains("forgave")

    scenarios.move_clock(1h)
    expect run_command(command).stdout.ends_with("0 closed as of 2046-01-01\n")
    expect output("public.txt").contains("forgave")
  })
}

// "Then he drank." is said from 25:29 to 25:32.
fn write_confidence(passages: Str) {
  write_file("words", "start,end,word\n1529,1530,Then\n1530,1531,he\n1531,1532,drank.\n")
  write_file("speakers", "start,end,speaker\n1529,1532,Ann\n")
  write_file("closed", "start,end,until\n{passages}")
}

// A spreadsheet saved 25:30 and 25:32 like this.
const slipped_row = "25:30:00,25:32:00,2045-12-31\n"

fn empty_refusal(line: Int) -> Text {
  "turns: closed, line {line}: this passage holds no words, so check its times, "
    + "or give --allow-empty if it's a song or a silence\n"
}

test "a closed passage that holds no words stops the run" with scenarios {
  with_example(() => {
    (passages, line) = each(
      (slipped_row, 2),
      ("25:30,25:32,2045-12-31\n{slipped_row}0,1,2045-12-31\n", 3),
      ("25:32,25:33,2020-01-01\n", 2),
    )
    write_confidence(passages)
    expect run_command("{command} --as-of 2020-01-01")
      == CommandResult { exit_code: 2, stderr: empty_refusal(line) }
    expect Output.all.all(each => read_file("out/{each.file}") is none)
  })
}

fn old_transcript_line(folder: Str = "out") -> Text {
  "turns: {folder}/public.txt is from an earlier run, and may show words that are now closed\n"
}

test "a refusal mentions the public transcript that it leaves in place" with scenarios {
  with_example(() => {
    write_confidence(slipped_row)
    expect run_command("{command} --as-of 2020-01-01 --allow-empty").exit_code == 0
    before = outputs()

    expect run_command("{command} --as-of 2020-01-01")
      == CommandResult { exit_code: 2, stderr: empty_refusal(2) + old_transcript_line() }
    expect outputs() == before
  })
}

test "a name is one speaker's, however its accents are stored" with scenarios {
  with_example(() => {
    expect run_command("{command} --as-of 2020-01-07").exit_code == 0
    before = outputs()

    decomposed = "The\u{301}re\u{300}se"
    write_file(
      "speakers",
      each(
        speakers_file.replace("13.7,Thérèse", "13.7,{decomposed}"),
        concat([speakers_file, "2.3,4.9,{decomposed}\n"]),
      ),
    )
    expect run_command("{command} --as-of 2020-01-07").exit_code == 0
    expect outputs() == before
  })
}

test "a bad input stops the run before anything is written" with scenarios {
  with_example(() => {
    write_file("typo", "start,end,until\n9,11.5,2045-13-01\n")
    write_file("latin", concat(["start,end,speaker\n0,1,Ren", [0xe9]]))
    (inputs, message) = each(
      ("words speakers typo", "typo, line 2: until must be a date, such as 2040-12-31"),
      ("words speakers lost", "lost: no such file or folder"),
      ("words latin closed", "latin: save this file as UTF-8"),
      (
        "speakers words closed",
        "speakers, line 1: the header must name the columns start, end and word",
      ),
    )
    expect run_command("{inputs} --out out")
      == CommandResult { exit_code: 2, stderr: "turns: {message}\n" }
    expect Output.all.all(each => read_file("out/{each.file}") is none)
  })
}

fn outputs() -> List<Text> { Output.all.map(each => output(each.file)) }

test "one bad row anywhere in a long file stops the run, and older output stays" with scenarios {
  with_example(() => {
    expect run_command("{command} --as-of 2020-01-07").exit_code == 0
    before = outputs()

    (file, column, value) = each(
      ("words", "word", "yes"),
      ("speakers", "speaker", "Paul"),
      ("closed", "until", "2045-12-31"),
    )
    bad_row = each(
      ",2,{value},",
      "1,,{value},",
      "1,2,,",
      ",,{value},",
      ",,,note",
      "2,1,{value},",
      "#1,2,{value},",
      "1,2,{value}",
      "1,2,{value},,",
      "1;2;{value};",
      "start,end,{column},note",
    )
    line = each(2, 500, 1001)
    var rows = List.filled(1001, "1,2,{value},")
    rows[0] = "start,end,{column},note"
    rows[line - 1] = bad_row
    write_file(file, rows.join("\n"))

    outcome = run_command("{command} --as-of 2020-01-08")
    expect outcome.exit_code == 2 and outcome.stderr.starts_with("turns: {file}, line {line}: ")
    expect outputs() == before
  })
}

test "whatever gets an input refused, a line is added just if there's a public.txt" with scenarios {
  with_example(() => {
    write_file("out/archival.txt", "start,end,word,speaker,until\n")
    write_file("latin", concat(["start,end,word,speaker,until\n0,1,", [0xe9], ",A,2045-12-31"]))
    write_file("headless", "0,1,2045-12-31\n")
    write_file("backward", "start,end,word,speaker,until\n2,1,so,Ann,2045-12-31\n")
    write_file("slipped", "start,end,until\n{slipped_row}")
    var inputs = ["words", "speakers", "closed"]
    inputs[each(0..3)] =
      each("lost", "out", "latin", "headless", "backward", "slipped", "out/archival.txt")

    refused = "{inputs.join(" ")} --out out --as-of 2020-01-07"
    alone = run_command(refused)
    expect alone.exit_code == 2 and alone.stderr.lines().size == 1
    expect not alone.stderr.contains("public.txt") and read_file("out/public.txt") is none

    write_file("out/public.txt", "old")
    expect run_command(refused)
      == CommandResult { exit_code: 2, stderr: alone.stderr + old_transcript_line() }
    expect output("public.txt") == "old"
  })
}

test "the closed passages can't be forgotten" with scenarios {
  with_example(() => {
    expect run_command("words speakers --out out").exit_code == 2
  })
}

test "an input is never replaced" with scenarios {
  with_example(() => {
    name = each(Output.all).file
    (input, contents) =
      each(("words", words_file), ("speakers", speakers_file), ("closed", closed_file))
    write_file(name, contents)
    more = if name == "public.txt" { old_transcript_line(".") } else { "" }
    expect run_command("{"words speakers closed".replace(input, name)} --out .")
      == CommandResult { exit_code: 2, stderr: "turns: {name} would be replaced by {name}\n{more}" }

    expect scenarios.read_file_bytes(name) == contents
  })
}

test "a full disk is reported" with scenarios {
  with_example(() => {
    scenarios.set_disk_fault(:full)
    outcome = run_command(command)
    expect outcome.exit_code == 3 and outcome.stdout.is_empty()
    expect outcome.stderr.ends_with("so the output may be incomplete or out of date\n")
  })
}

test "whatever fails, each file is whole, and public.txt is the first to be replaced"
    with scenarios {
  with_example(() => {
    closing = "{command} --as-of 2020-01-07"
    write_file("closed", "start,end,until\n9,14,2045-12-31\n")
    expect run_command(closing).exit_code == 0
    wanted = outputs()

    // The passage had been published, and is then closed.
    expect run_command("{command} --as-of 2046-01-01").exit_code == 0
    before = outputs()
    outcome = simulate(() => run_command(closing))
    scenarios.power_loss()

    found = outputs()
    for index, text in found { expect text == before[index] or text == wanted[index] }
    expect found == before or not output("public.txt").contains("forgave")
    expect outcome.exit_code != 0 or found == wanted

    expect run_command(closing).exit_code == 0
    expect outputs() == wanted
  })
}

test "two runs at once don't mix their documents" with scenarios {
  with_example(
    () => check_concurrent("{command} --as-of 2019-01-01", "{command} --as-of 2020-01-01")
  )
}

// "Well he drank." is said in the first 1.2 seconds.
const in_seconds = "start,end,word\n0,0.4,Well\n0.4,0.7,he\n0.7,1.2,drank.\n"

// Expects this refusal in a new folder, and in one that has an earlier public transcript.
fn expect_refusal(options: Str, message: Str) {
  refused = "{command} --as-of 2020-01-01{options}"
  expect run_command(refused) == CommandResult { exit_code: 2, stderr: "turns: {message}\n" }
  expect Output.all.all(each => read_file("out/{each.file}") is none)

  write_file("out/public.txt", "old")
  expect run_command(refused)
    == CommandResult { exit_code: 2, stderr: "turns: {message}\n{old_transcript_line()}" }
  expect output("public.txt") == "old"
}

test "a passage on the header's line stops the run" with scenarios {
  with_example(() => {
    write_file("words", in_seconds)
    write_file("speakers", "start,end,speaker\n0,1.2,Ann\n")
    write_file("closed", "start,end,until,note0.4,1.2,2045-12-31,family\n")
    expect_refusal(
      "",
      "closed, line 1: the header holds a date, so a passage may be on its line. Give each "
        + "passage a line of its own",
    )
  })
}

const milliseconds_refusal = "words: more than half of these words each last more than 30 "
  + "seconds, so the file's times may be in milliseconds. Give them in seconds"

test "words that are timed in milliseconds stop the run" with scenarios {
  with_example(() => {
    write_file("words", "start,end,word\n0,400,Well\n400,700,he\n700,1200,drank.\n")
    write_file("speakers", "start,end,speaker\n0,1200,Ann\n")
    write_file("closed", "start,end,until\n0.4,1.2,2045-12-31\n{each("", slipped_row)}")
    expect_refusal(each("", " --allow-empty"), milliseconds_refusal)
  })
}

test "half of the words may be long, and a header may have digits" with scenarios {
  with_example(() => {
    write_file("words", "start,end,word\n0,31,[song]\n31,62,[song]\n62,92,[silence]\n92,93,Well.\n")
    write_file("speakers", "start,end,speaker\n0,93,Ann\n")
    write_file("closed", "start,end,until,note 2\n31,62,2045-12-31,asked on 2019-06-01\n")
    expect run_command("{command} --as-of 2020-01-01")
      == CommandResult { stdout: "4 words: 0 uncertain, 1 closed as of 2020-01-01\n" }
  })
}

// Lengths in seconds, with the nearest that a time can come to the limit on each side.
table Length | seconds: Str   | is_long: Bool {
  instant    | "0"            | false
  usual      | "0.4"          | false
  at_limit   | "30"           | false
  just_over  | "30.000000001" | true
  misread    | "400"          | true
}

test "a words file is refused exactly when most of its words are long" (lengths: List<Length>)
    with scenarios {
  with_example(() => {
    var words = "start,end,word\n"
    for index, length in lengths {
      (whole, decimals) = length.seconds.cut('.')
      end = index * 100 + (whole.to_int() else panic("that's a number"))
      words.add("{index * 100},{end}.{decimals else "0"},so\n")
    }

    write_file("words", words)
    if lengths.count(length => length.is_long) > lengths.count(length => not length.is_long) {
      expect_refusal(" --allow-empty", milliseconds_refusal)
    } else {
      expect run_command("{command} --as-of 2020-01-01 --allow-empty").exit_code == 0
    }
  })
}
