// Runs the real main through rounds of listening, on a simulated machine.
import csv
import file_details
import random
import server/scenarios { CommandResult, check_concurrent, write_file }
import ./runs {
  command, farm_story, files_in, nothing_was_written, output, output_names, refusal,
  refusal_with_reminder, run, run_with, summary, with_interview,
}

// In the farm story, these make "Mm-hmm.", on line 4, a tie, and nobody overlaps "When?", on
// line 7.
const speaking = "0,4,Ann\n1.2,1.6,Bob\n6,7,Ann\n"

// The list, as a spreadsheet saves it once both uncertain words are given to Bob.
const filled_list = "line,start,end,word,reason,speakers,decision\n"
  + "4,00:01.2,00:01.6,Mm-hmm.,tie,Ann or Bob,Bob\n7,00:04.2,00:05.0,When?,no speaker,,Bob\n"

test "decided words make turns by the usual rules, with no mark" with scenarios {
  with_interview(farm_story, speaking, () => {
    expect run() == summary("7 words: 2 uncertain, 0 closed")
    expect run_with(output("uncertain.csv")) == summary("7 words: 2 uncertain, 0 decided, 0 closed")
    expect run_with(filled_list) == summary("7 words: 0 uncertain, 2 decided, 0 closed")
    body = """
      TRANSCRIPT, as of 2020-01-01

      [00:00:00] Ann: We lost [Bob: Mm-hmm.] the farm.

      [00:00:04] Bob: When?

      [00:00:06] Ann: Later.

      """
    expect output("public.txt") == "PUBLIC {body}" and output("archival.txt") == "ARCHIVAL {body}"
  })
}

test "the list holds all the work so far, beside the overlap's answers" with scenarios {
  with_interview(farm_story, speaking, () => {
    write_file("closed", "start,end,until\n3,4,2045-12-31\n")
    expect run_with(
      "line;word;decision\n8;Later.;Bob\n2;We;?\n4;Mm-hmm.;\n6;[closed];Bob\n7;When?;?\n"
        + "8;[closed];Bob\n"
    ) == summary("7 words: 3 uncertain, 2 decided, 1 closed")
    expect csv.rows(output("uncertain.csv"), ',').map(row => row.join(",")) == [
      "line,start,end,word,reason,speakers,decision",
      "2,00:00:00.000,00:00:01.000,We,overlap,Ann,?",
      "4,00:00:01.200,00:00:01.600,Mm-hmm.,tie,Ann or Bob,",
      "6,00:00:03.000,00:00:04.000,[closed],overlap,Ann,Bob",
      "7,00:00:04.200,00:00:05.000,When?,no speaker,,?",
      "8,00:00:06.000,00:00:07.000,Later.,overlap,Ann,Bob",
    ]
    expect output("archival.txt")
      .ends_with("] Bob: \{farm.} [Uncertain (no speaker): When?] Later.\n")
    expect output("public.txt").contains("[00:00:00] Uncertain (unclear): We\n")
    expect not output("public.txt").contains("farm")
  })
}

test "a run's list, given back, writes the same three files" with scenarios {
  with_interview(farm_story, speaking, () => {
    expect run_with(filled_list).exit_code == 0
    expect run("--decisions out/uncertain.csv", out: "again")
      == summary("7 words: 0 uncertain, 2 decided, 0 closed")
    expect files_in("again") == files_in("out")
  })
}

test "a decision that doesn't fit stops the run, and older output stays" with scenarios {
  with_interview(farm_story, speaking, () => {
    expect run_with(filled_list).exit_code == 0
    before = files_in("out")
    (rows, message) = each(
      ("7,When?,Bob\n3,Mm-hmm.,Bob\n", "line 3: word isn't what the words file has on that line"),
      (
        "4,Mm-hmm.,bob\n",
        "line 2: decision must be ? or a name that's in the speakers file or given by --name",
      ),
      ("7,When?,Bob\n4,Mm-hmm.,Bob\n7,When?,?\n", "line 4: line 2 decides this word differently"),
      ("9,[closed],Bob\n", "line 2: line isn't the line of a word"),
    )
    expect run_with("line,word,decision\n{rows}") == refusal_with_reminder("decisions, {message}")
    expect files_in("out") == before
  })
}

test "a word that a spreadsheet rewrote is refused, and [closed] gets round that" with scenarios {
  (word, rewritten) = each(("007", "7"), ("e\u{301}te\u{301}", "été"))
  with_interview("0,1,{word}\n", "0,1,Ann\n0,1,Bob\n", () => {
    expect run_with("line,word,decision\n2,{rewritten},Ann\n")
      == refusal("decisions, line 2: word isn't what the words file has on that line")
    expect run_with("line,word,decision\n2,[closed],Ann\n")
      == summary("1 word: 0 uncertain, 1 decided, 0 closed")
  })
}

test "a missing decisions file isn't taken for an empty one" with scenarios {
  with_interview(farm_story, speaking, () => {
    expect run("--decisions lost.csv") == refusal("lost.csv: no such file or folder")
    expect nothing_was_written()
  })
}

test "the decisions file is never replaced" with scenarios {
  with_interview(farm_story, speaking, () => {
    name = each(output_names)
    write_file("out/public.txt", "old")
    write_file("out/{name}", filled_list)
    before = files_in("out")
    expect run("--decisions out/{name}")
      == refusal_with_reminder("out/{name} would be replaced by {name}")
    expect files_in("out") == before
  })
}

fn lost_refusal(line: Int) -> CommandResult {
  refusal_with_reminder(
    "out/uncertain.csv, line {line}: this decision would be lost, so give a copy of this list by "
      + "--decisions, or delete the list"
  )
}

test "a run that would lose a decision is refused, with or without the option" with scenarios {
  with_interview(farm_story, speaking, () => {
    expect run_with(filled_list).exit_code == 0
    before = files_in("out")

    // A refused run gives no warning, even of a passage that would open.
    write_file("closed", "start,end,until\n3,4,1999-12-31\n")
    expect run() == lost_refusal(2)
    expect run_with("line,word,decision\n4,Mm-hmm.,Ann\n") == lost_refusal(3)
    expect run_with("line,word,decision\n4,Mm-hmm.,\n7,When?,Bob\n") == lost_refusal(2)
    expect files_in("out") == before
  })
}

test "a decision may be changed" with scenarios {
  with_interview(farm_story, speaking, () => {
    expect run_with(filled_list).exit_code == 0
    expect run_with("line,word,decision\n4,Mm-hmm.,Ann\n7,When?,?\n")
      == summary("7 words: 1 uncertain, 1 decided, 0 closed")
  })
}

test "whatever is typed into the folder's own list is kept" with scenarios {
  with_interview(farm_story, speaking, () => {
    expect run().exit_code == 0
    row = each("3,,,lost,,,?", "3,,,moved,,,bob", "99,,,,,,Bob")
    write_file("out/uncertain.csv", "{output("uncertain.csv")}{row}\n")
    before = files_in("out")
    expect run() == lost_refusal(4)
    expect run_with(filled_list) == lost_refusal(4)
    expect files_in("out") == before
  })
}

const own_columns = "line,start,end,word,reason,speakers"

test "a list that's blank, or has no decision column and no others, stops nothing" with scenarios {
  with_interview(farm_story, speaking, () => {
    write_file(
      "out/uncertain.csv",
      each(
        "",
        "\u{feff}",
        "\u{feff} \r\n\t\u{a0}\n",
        "\u{feff}{own_columns}\n4,0,1,decision,tie,Ann or Bob\n",
        "{own_columns}\t\n4,0,1,decision,tie,Ann or Bob\t\n",
        "{own_columns}\n4,0,1,decision,tie,Ann or Bob\n".replace(",", ",\t"),
      ),
    )
    expect run() == summary("7 words: 2 uncertain, 0 closed")
  })
}

test "a list that can't be read, or has other columns, stops the run" with scenarios {
  with_interview(farm_story, speaking, () => {
    expect run_with(filled_list).exit_code == 0
    not_utf8 = ": save this file as UTF-8"
    runs_on = "a quoted cell runs past the end of the line"
    bare_cr = ", line 1: a CR isn't followed by an LF"
    no_header =
      ", line 1: the header must name the columns line, start, end, word, reason and speakers"
    other_column = ", line 1: the header has a column that the program doesn't write"
    (list, fault) = each(
      (concat(["line;Decision\n4;Ren", [0xe9]]), not_utf8),
      (concat(["{own_columns}\n4,0,1,\"caf", [0xe9], "\n"]), not_utf8),
      (concat([[0xff, 0xfe], filled_list.bytes.flat_map(byte => [byte, 0])]), not_utf8),
      (concat(["{own_columns},decision\n4,,,\"Mm,,,\n"]), ", line 2: {runs_on}"),
      (concat(["line,word,\"decision\n4,Mm,Bob\n"]), ", line 1: {runs_on}"),
      (
        concat(["{own_columns},decision\n4\n"]),
        ", line 2: a row has a different number of cells than the header",
      ),
      (
        concat(["{own_columns},decision\nfour,,,,,,Bob\n"]),
        ", line 2: line isn't the line of a word",
      ),
      (concat(["{own_columns},decision,decision\n4,,,,,,,Bob\n"]), other_column),
      (
        concat(["{own_columns},\"notes, decision\",decisions\n4,0,1,a,tie,Ann or Bob,Bob,Bob\n"]),
        other_column,
      ),
      (concat(["word,decision\nWe,Bob\n"]), no_header),
      (concat(["line,word,decision\n4,Mm-hmm.,Bob\n"]), no_header),
      (concat(["Tape 1,,\n{filled_list}"]), no_header),
      (concat([filled_list.replace("\n", "\r")]), bare_cr),
      (concat(["{own_columns}\r4,0,1,decision,tie,Ann or Bob\r"]), bare_cr),
    )
    write_file("out/uncertain.csv", list)
    before = files_in("out")[..2]
    stopped = refusal_with_reminder(
      "out/uncertain.csv{fault}. This list may hold decisions or notes, so move it out of the "
        + "folder or delete it. To keep its decisions, give them by --decisions"
    )
    expect run() == stopped and run_with(filled_list) == stopped
    expect files_in("out")[..2] == before and scenarios.read_file_bytes("out/uncertain.csv") == list
  })
}

// Expects a list to stop the run with or without --decisions, and no file to change.
fn expect_list_is_kept(list: [u8]) {
  write_file("out/public.txt", "old")
  write_file("out/uncertain.csv", list)
  outcome = run()
  expect outcome.exit_code == 2 and outcome.stderr.starts_with("turns: out/uncertain.csv")
  expect outcome.stderr.contains("move it out of the folder or delete it")
  expect run_with("line,word,decision,notes\n4,Mm-hmm.,Ann,sure\n7,When?,Bob,\n") == outcome
  expect files_in("out")[..2] == ["old", none]
  expect scenarios.read_file_bytes("out/uncertain.csv") == list
}

test "what's typed outside the list's own columns stops the run" with scenarios {
  with_interview(farm_story, speaking, () => {
    (headings, cells) = each(
      ("decision;notes", "Bob;sure"),
      ("décision", "Bob"),
      ("decision,", ",Bob"),
      ("decision", ",Bob"),
      ("decision\t", "Bob\tsure"),
      ("decision\t", "\tsure"),
    )
    expect_list_is_kept(
      "line,start,end,word,reason,speakers,{headings}\n"
        + "4,00:00:01.200,00:00:01.600,Mm-hmm.,tie,Ann or Bob,{cells}\n"
    )
  })
}

test "a list that a spreadsheet has only saved again is replaced" with scenarios {
  with_interview(farm_story, speaking, () => {
    write_file(
      "out/uncertain.csv",
      "Word;\"line\"; start ;end;reason;speakers\nMm-hmm.;4;00:01.2;00:01.6;tie;Ann or Bob\n",
    )
    expect run() == summary("7 words: 2 uncertain, 0 closed")
  })
}

const separators: List<Text> = [",", ";", "\t", "|"]

// A list with no decisions in it, as some spreadsheet might save it.
data Saved { rows: List<List<Text>>, separator: Text }

fn Saved.draw(edit rng: random.Rng) -> Saved {
  var columns: List<(Text, Text)> = [
    ("line", "4"),
    ("start", "00:01.2"),
    ("end", "00:01.6"),
    ("word", "Mm-hmm."),
    ("reason", "tie"),
    ("speakers", "Ann or Bob"),
  ]
  if rng.chance(0.5) { columns.push(("decision", "")) }
  rng.shuffle(edit columns)

  var header = List<Text>()
  for (name, _) in columns {
    cased = if rng.chance(0.3) { name.upper_ascii() } else { name }
    padded = if rng.chance(0.3) { " {cased} " } else { cased }
    header.push(if rng.chance(0.3) { quoted(padded) } else { padded })
  }

  rows = List.filled(1 + rng.below(3), columns.map(((_, cell)) => cell))
  Saved { rows: [header] + rows, separator: separators[rng.below(separators.size)] }
}

fn Saved.text(self) -> Text { @rows.map(row => "{row.join(@separator)}\r\n").join("") }

const other_headings: List<Text> = ["notes", "", "décision", "decisions", "Bob"]

type Typing = new_column | renamed_column | beside_the_sheet | past_one_row | title | footnote

// Types "Bob" somewhere that isn't one of the program's columns.
fn Saved.type_in(edit self, edit rng: random.Rng, typing: Typing) {
  row = 1 + rng.below(@rows.size - 1)
  column = rng.below(@rows[0].size)
  heading = other_headings[rng.below(other_headings.size)]
  match typing {
    :new_column => {
      // The heading may also repeat one of the program's.
      @rows[0].insert(column, if rng.chance(0.3) { copy @rows[0][0] } else { heading })
      for at in 1..@rows.size {
        @rows[at].insert(column, if at == row { "Bob" } else { "" })
      }
    }
    :renamed_column => {
      @rows[0][column] = heading
      @rows[row][column] = "Bob"
    }
    :beside_the_sheet => {
      // A spreadsheet that expects another separator takes each line for one cell.
      separator = separators[rng.below(separators.size)]
      last = @rows[0].size - 1
      @rows[0][last].add("{separator}{heading}")
      for at in 1..@rows.size {
        @rows[at][last].add("{separator}{if at == row { "Bob" } else { "" }}")
      }
    }
    :past_one_row => @rows[row].push("Bob")
    :title => @rows.insert(0, ["Bob"] + List.filled(column, ""))
    :footnote => @rows.push(["Bob"])
  }
}

test "a list is replaced exactly when nothing is typed outside its own columns" (
  seed: u32,
  typing: Typing?,
) with scenarios {
  with_interview(farm_story, speaking, () => {
    var rng = random.new(seed)
    var list = Saved.draw(edit rng)
    if typing is some(kind) {
      list.type_in(edit rng, kind)
      expect_list_is_kept(list.text())
    } else {
      write_file("out/uncertain.csv", list.text())
      expect run() == summary("7 words: 2 uncertain, 0 closed")
    }
  })
}

test "a list that can't be opened isn't taken for one without decisions" with scenarios {
  with_interview(farm_story, speaking, () => {
    expect run_with(filled_list).exit_code == 0
    before = files_in("out")
    scenarios.main_host().edit_disk(disk => {
      disk.ignores_modes = false
      with Fs, Disk, FileInfo, FileControl = edit disk {
        file_details.chmod("out/uncertain.csv", 0o200)
      }
    })

    outcome = run()
    expect outcome.exit_code == 2 and outcome.stderr.contains("This list may hold decisions")
    expect files_in("out") == before
  })
}

test "a run doesn't lose the decisions of another that's running beside it" with scenarios {
  with_interview(farm_story, speaking, () => {
    write_file("decisions", filled_list)
    dated = "{command} --as-of 2020-01-01"
    check_concurrent(dated, "{dated} --decisions decisions")
  })
}

test "whatever fails, a run without the decisions never replaces them" with scenarios {
  with_interview(farm_story, speaking, () => {
    expect run_with(filled_list).exit_code == 0
    before = files_in("out")
    write_file("decisions", "{filled_list}8,,,Later.,,,?\n")
    expect run("--decisions decisions", out: "wanted").exit_code == 0
    simulate(() => {
      _ = run("--decisions decisions")
      expect run().exit_code != 0
    })

    scenarios.power_loss()
    for index, file in files_in("out") {
      expect file == before[index] or file == files_in("wanted")[index]
    }
  })
}

// What a CSV writer, a spreadsheet or the decisions file treats in a special way.
const awkward: List<Text> = [
  "=",
  "-",
  "+",
  "@",
  "'",
  "\"",
  ",",
  ";",
  "|",
  "?",
  "007",
  "e\u{301}",
  "a b",
  "[closed]",
  "\u{feff}",
]

type Awkward = Int where 0 <= it < awkward.size

fn spelled(pieces: (Awkward, List<Awkward>)) -> Text {
  awkward[pieces.0] + pieces.1.first_items(3).map(piece => awkward[piece]).join("")
}

fn quoted(cell: Str) -> Text { "\"{cell.replace("\"", "\"\"")}\"" }

test "a list can be given back however its words and names are spelled" (
  pairs: List<((Awkward, List<Awkward>), (Awkward, List<Awkward>))>,
) with scenarios {
  var words = "", speakers = "", rows = "line,word,decision\n"
  for index, (word, name) in pairs {
    words.add("{index},{index + 1},{quoted(spelled(word))}\n")
    speakers.add("{index / 2},{index},{quoted(spelled(name))}\n")
    rows.add("{index + 2},{quoted(spelled(word))},{quoted(spelled(name))}\n")
  }

  with_interview(words, speakers, () => {
    first = run_with(rows)
    before = files_in("out")
    expect first.exit_code == 0
    expect run_with(output("uncertain.csv")) == first and files_in("out") == before
  })
}
