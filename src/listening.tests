// Runs the real main through rounds of listening, on a simulated machine.
import csv
import server/scenarios { CommandResult, read_file, run_command, write_file }
import ./main

const command = "words.csv speakers.csv closed.csv --as-of 2020-01-01"

// "Mm-hmm.", on line 4, is a tie, and nobody overlaps "When?", on line 7.
fn with_interview(scene: fn()) {
  scenarios.run(main.main, autostart: false, () => {
    write_file(
      "words.csv",
      "start,end,word\n0,1,We\n1,2,lost\n1.2,1.6,Mm-hmm.\n2,3,the\n3,4,farm.\n4.2,5,When?\n"
        + "6,7,Later.\n",
    )
    write_file("speakers.csv", "start,end,speaker\n0,4,Ann\n1.2,1.6,Bob\n6,7,Ann\n")
    write_file("closed.csv", "start,end,until\n")
    scene()
  })
}

// The list, as a spreadsheet saves it once both uncertain words are given to Bob.
const filled_list = "line,start,end,word,reason,speakers,decision\n"
  + "4,00:01.2,00:01.6,Mm-hmm.,tie,Ann or Bob,Bob\n7,00:04.2,00:05.0,When?,no speaker,,Bob\n"

fn run_with(decisions: Str) -> CommandResult {
  write_file("decisions.csv", decisions)
  run_command("{command} --out out --decisions decisions.csv")
}

fn output(name: Str) -> Text { read_file("out/{name}") else panic("the file was written") }

fn files_in(folder: Str) -> List<Text?> {
  ["public.txt", "archival.txt", "uncertain.csv"].map(name => read_file("{folder}/{name}"))
}

fn summary(counts: Str) -> CommandResult {
  CommandResult { stdout: "7 words: {counts} as of 2020-01-01\n" }
}

// A refusal in a folder that has a public transcript.
fn refusal(message: Str) -> CommandResult {
  CommandResult {
    exit_code: 2,
    stderr: "turns: {message}\n"
      + "turns: out/public.txt is from an earlier run, and may show words that are now closed\n",
  }
}

test "decided words make turns by the usual rules, with no mark" with scenarios {
  with_interview(() => {
    expect run_command("{command} --out out") == summary("2 uncertain, 0 closed")
    expect run_with(output("uncertain.csv")) == summary("2 uncertain, 0 decided, 0 closed")
    expect run_with(filled_list) == summary("0 uncertain, 2 decided, 0 closed")
    body = """
      TRANSCRIPT, as of 2020-01-01

      [00:00:00] Ann: We lost [Bob: Mm-hmm.] the farm.

      [00:00:04] Bob: When?

      [00:00:06] Ann: Later.

      """
    expect output("public.txt") == "PUBLIC {body}" and output("archival.txt") == "ARCHIVAL {body}"
  })
}

test "the list holds all the work so far, beside the overlap's answers" with scenarios {
  with_interview(() => {
    write_file("closed.csv", "start,end,until\n3,4,2045-12-31\n")
    expect run_with(
      "line;word;decision\n8;Later.;Bob\n2;We;?\n4;Mm-hmm.;\n6;[closed];Bob\n7;When?;?\n"
        + "8;[closed];Bob\n"
    ) == summary("3 uncertain, 2 decided, 1 closed")
    expect csv.rows(output("uncertain.csv"), ',').map(row => row.join(",")) == [
      "line,start,end,word,reason,speakers,decision",
      "2,00:00:00.000,00:00:01.000,We,overlap,Ann,?",
      "4,00:00:01.200,00:00:01.600,Mm-hmm.,tie,Ann or Bob,",
      "6,00:00:03.000,00:00:04.000,[closed],overlap,Ann,Bob",
      "7,00:00:04.200,00:00:05.000,When?,no speaker,,?",
      "8,00:00:06.000,00:00:07.000,Later.,overlap,Ann,Bob",
    ]
    expect output("archival.txt")
      .ends_with("] Bob: \{farm.} [Uncertain (no speaker): When?] Later.\n")
    expect output("public.txt").contains("[00:00:00] Uncertain (unclear): We\n")
    expect not output("public.txt").contains("farm")
  })
}

test "a run's list, given back, writes the same three files" with scenarios {
  with_interview(() => {
    expect run_with(filled_list).exit_code == 0
    expect run_command("{command} --out again --decisions out/uncertain.csv")
      == summary("0 uncertain, 2 decided, 0 closed")
    expect files_in("again") == files_in("out")
  })
}

test "a decision that doesn't fit stops the run, and older output stays" with scenarios {
  with_interview(() => {
    expect run_with(filled_list).exit_code == 0
    before = files_in("out")
    (rows, message) = each(
      ("7,When?,Bob\n3,Mm-hmm.,Bob\n", "line 3: word isn't what the words file has on that line"),
      ("4,Mm-hmm.,bob\n", "line 2: decision must be ? or a name in the speakers file"),
      ("7,When?,Bob\n4,Mm-hmm.,Bob\n7,When?,?\n", "line 4: line 2 decides this word differently"),
      ("9,[closed],Bob\n", "line 2: line isn't the line of a word"),
    )
    expect run_with("line,word,decision\n{rows}") == refusal("decisions.csv, {message}")
    expect files_in("out") == before
  })
}

test "a missing decisions file isn't taken for an empty one" with scenarios {
  with_interview(() => {
    expect run_command("{command} --out out --decisions lost.csv")
      == CommandResult { exit_code: 2, stderr: "turns: lost.csv: no such file or folder\n" }
    expect files_in("out").all(file => file is none)
  })
}

test "the decisions file is never replaced" with scenarios {
  with_interview(() => {
    name = each("public.txt", "archival.txt", "uncertain.csv")
    write_file("out/public.txt", "old")
    write_file("out/{name}", filled_list)
    before = files_in("out")
    expect run_command("{command} --out out --decisions out/{name}")
      == refusal("out/{name} would be replaced by {name}")
    expect files_in("out") == before
  })
}
