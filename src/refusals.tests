// Runs the real main on words, speakers and closed passages that it must refuse.
import server/scenarios { CommandResult, read_file, run_command, write_file }
import ./runs {
  command, nothing_was_written, output, outputs, refusal, refusal_with_reminder, reminder, run,
  slipped_row, still_story, summary, with_confidence, with_example, with_interview,
}

const milliseconds_refusal = "words: more than half of these words each last more than 30 "
  + "seconds, so the file's times may be in milliseconds. Give them in seconds"

// Lengths in seconds, with the nearest that a time can come to the limit on each side.
table Length | seconds: Str   | is_long: Bool {
  instant    | "0"            | false
  usual      | "0.4"          | false
  at_limit   | "30"           | false
  just_over  | "30.000000001" | true
  misread    | "400"          | true
}

fn empty_refusal(line: Int) -> Text {
  "closed, line {line}: this passage holds no words, so check its times, "
    + "or give --allow-empty if it's a song or a silence"
}

// Expects this refusal in a new folder, and in one that has an earlier public transcript.
fn expect_refusal(options: Str, message: Str) {
  expect run(options) == refusal(message) and nothing_was_written()

  write_file("out/public.txt", "old")
  expect run(options) == refusal_with_reminder(message) and output("public.txt") == "old"
}

test "the closed passages can't be forgotten" with scenarios {
  with_example(() => {
    expect run_command("words speakers --out out").exit_code == 2
  })
}

test "a bad input stops the run before anything is written" with scenarios {
  with_example(() => {
    write_file("typo", "start,end,until\n9,11.5,2045-13-01\n")
    write_file("latin", concat(["start,end,speaker\n0,1,Ren", [0xe9]]))
    (inputs, message) = each(
      ("words speakers typo", "typo, line 2: until must be a date, such as 2040-12-31"),
      ("words speakers lost", "lost: no such file or folder"),
      ("words latin closed", "latin: save this file as UTF-8"),
      (
        "speakers words closed",
        "speakers, line 1: the header must name the columns start, end and word",
      ),
    )
    expect run_command("{inputs} --out out") == refusal(message)
    expect nothing_was_written()
  })
}

test "one bad row anywhere in a long file stops the run, and older output stays" with scenarios {
  with_example(() => {
    expect run_command("{command} --as-of 2020-01-07").exit_code == 0
    before = outputs()

    (file, column, value) = each(
      ("words", "word", "yes"),
      ("speakers", "speaker", "Paul"),
      ("closed", "until", "2045-12-31"),
    )
    bad_row = each(
      ",2,{value},",
      "1,,{value},",
      "1,2,,",
      ",,{value},",
      ",,,note",
      "2,1,{value},",
      "#1,2,{value},",
      "1,2,{value}",
      "1,2,{value},,",
      "1;2;{value};",
      "start,end,{column},note",
    )
    line = each(2, 500, 1001)
    var rows = List.filled(1001, "1,2,{value},")
    rows[0] = "start,end,{column},note"
    rows[line - 1] = bad_row
    write_file(file, rows.join("\n"))

    outcome = run_command("{command} --as-of 2020-01-08")
    expect outcome.exit_code == 2 and outcome.stderr.starts_with("turns: {file}, line {line}: ")
    expect outputs() == before
  })
}

test "February 29 is a date only in a leap year" with scenarios {
  with_interview(still_story, "0,3,Ann\n", "0,1,2044-02-29\n1,2,2045-02-29\n", () => {
    expect_refusal("", "closed, line 3: until must be a date, such as 2040-12-31")
  })
}

test "a passage on the header's line stops the run" with scenarios {
  with_interview("0,0.4,Well\n0.4,0.7,he\n0.7,1.2,drank.\n", "0,1.2,Ann\n", () => {
    write_file("closed", "start,end,until,note0.4,1.2,2045-12-31,family\n")
    expect_refusal(
      "",
      "closed, line 1: the header holds a date, so a passage may be on its line. Give each "
        + "passage a line of its own",
    )
  })
}

test "words that are timed in milliseconds stop the run" with scenarios {
  closed = "0.4,1.2,2045-12-31\n{each("", slipped_row)}"
  with_interview("0,400,Well\n400,700,he\n700,1200,drank.\n", "0,1200,Ann\n", closed, () => {
    expect_refusal(each("", "--allow-empty"), milliseconds_refusal)
  })
}

test "half of the words may be long, and a header may have digits" with scenarios {
  words = "0,31,[song]\n31,62,[song]\n62,92,[silence]\n92,93,Well.\n"
  with_interview(words, "0,93,Ann\n", () => {
    write_file("closed", "start,end,until,note 2\n31,62,2045-12-31,asked on 2019-06-01\n")
    expect run() == summary("4 words: 0 uncertain, 1 closed")
  })
}

test "a words file is refused exactly when most of its words are long" (lengths: List<Length>)
    with scenarios {
  with_example(() => {
    var words = "start,end,word\n"
    for index, length in lengths {
      (whole, decimals) = length.seconds.cut('.')
      end = index * 100 + (whole.to_int() else panic("that's a number"))
      words.add("{index * 100},{end}.{decimals else "0"},so\n")
    }

    write_file("words", words)
    if lengths.count(length => length.is_long) > lengths.count(length => not length.is_long) {
      expect_refusal("--allow-empty", milliseconds_refusal)
    } else {
      expect run("--allow-empty").exit_code == 0
    }
  })
}

test "a closed passage that holds no words stops the run" with scenarios {
  (passages, line) = each(
    (slipped_row, 2),
    ("25:30,25:32,2045-12-31\n{slipped_row}0,1,2045-12-31\n", 3),
    ("25:32,25:33,2020-01-01\n", 2),
  )
  with_confidence(passages, () => {
    expect run() == refusal(empty_refusal(line)) and nothing_was_written()
  })
}

test "a refusal mentions the public transcript that it leaves in place" with scenarios {
  with_confidence(slipped_row, () => {
    expect run("--allow-empty").exit_code == 0
    before = outputs()

    expect run() == refusal_with_reminder(empty_refusal(2))
    expect outputs() == before
  })
}

test "whatever gets an input refused, a line is added just if there's a public.txt" with scenarios {
  with_example(() => {
    write_file("out/archival.txt", "start,end,word,speaker,until\n")
    write_file("latin", concat(["start,end,word,speaker,until\n0,1,", [0xe9], ",A,2045-12-31"]))
    write_file("headless", "0,1,2045-12-31\n")
    write_file("backward", "start,end,word,speaker,until\n2,1,so,Ann,2045-12-31\n")
    write_file("slipped", "start,end,until\n{slipped_row}")
    var inputs = ["words", "speakers", "closed"]
    inputs[each(0..3)] =
      each("lost", "out", "latin", "headless", "backward", "slipped", "out/archival.txt")

    refused = "{inputs.join(" ")} --out out --as-of 2020-01-07"
    alone = run_command(refused)
    expect alone.exit_code == 2 and alone.stderr.lines().size == 1
    expect not alone.stderr.contains("public.txt") and read_file("out/public.txt") is none

    write_file("out/public.txt", "old")
    expect run_command(refused) == CommandResult { exit_code: 2, stderr: alone.stderr + reminder() }
    expect output("public.txt") == "old"
  })
}
