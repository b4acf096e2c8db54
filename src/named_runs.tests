// Runs the real main with --name, on a simulated machine.
import csv
import server/scenarios { write_file }
import ./runs {
  farm_story, output, outputs, refusal, refusal_with_reminder, run, run_with, summary,
  with_interview,
}

const both_names = "--name SPEAKER_00=Thérèse --name SPEAKER_01=Paul"

// In the farm story, these make "Mm-hmm.", on line 4, a tie.
const speaking = "0,4,SPEAKER_00\n1.2,1.6,SPEAKER_01\n4.2,5,SPEAKER_01\n6,7,SPEAKER_00\n"

fn list_rows() -> List<Text> {
  csv.rows(output("uncertain.csv"), ',')[1..].map(row => row.join(","))
}

test "all three files show the new names, and a tie is in their order" with scenarios {
  with_interview(farm_story, speaking, () => {
    expect run(both_names) == summary("7 words: 1 uncertain, 0 closed")
    body = """
      TRANSCRIPT, as of 2020-01-01

      [00:00:00] Thérèse: We lost [Uncertain (Paul or Thérèse): Mm-hmm.] the farm.

      [00:00:04] Paul: When?

      [00:00:06] Thérèse: Later.

      """
    expect output("public.txt") == "PUBLIC {body}" and output("archival.txt") == "ARCHIVAL {body}"
    expect list_rows() == ["4,00:00:01.200,00:00:01.600,Mm-hmm.,tie,Paul or Thérèse,"]
  })
}

test "a word that's spelled like OLD stays, and so does a speaker with no --name" with scenarios {
  with_interview("0,1,-x\n1.2,1.6,-x\n4.2,5,-x\n", "0,4,-x\n1,5,Bob\n", () => {
    expect run("--name -x=Cy").exit_code == 0
    expect output("public.txt")
      .ends_with("] Cy: -x\n\n[00:00:01] Uncertain (Bob or Cy): -x\n\n[00:00:04] Bob: -x\n")
    expect list_rows() == ["3,00:00:01.200,00:00:01.600,'-x,tie,Bob or Cy,"]
  })
}

test "a --name that's badly written is a bad command line" with scenarios {
  with_interview(farm_story, speaking, () => {
    expect run(both_names).exit_code == 0
    before = outputs()
    (options, message) = each(
      ("--name SPEAKER_00", "--name takes OLD=NEW"),
      ("--name SPEAKER_00=", "--name has a blank NEW"),
      ("--name 'SPEAKER_00=A\tB'", "--name has a control character in NEW"),
      ("--name SPEAKER_00=Thérèse --name SPEAKER_00=Marie", "--name is given twice for SPEAKER_00"),
    )
    expect run(options) == refusal(message)
    expect outputs() == before
  })
}

test "a --name that doesn't fit the speakers file is refused as an input is" with scenarios {
  with_interview(farm_story, speaking, () => {
    shared = "--name would show both SPEAKER_00 and SPEAKER_01 as"
    (options, message) = each(
      ("--name SPEAKER_0=Thérèse", "--name is given for SPEAKER_0, who isn't in the speakers file"),
      ("--name SPEAKER_00=Thérèse --name SPEAKER_01=The\u{301}re\u{300}se", "{shared} Thérèse"),
      ("--name SPEAKER_00=SPEAKER_01", "{shared} SPEAKER_01"),
    )
    expect run(options) == refusal(message)
    expect run(both_names).exit_code == 0
    before = outputs()

    // A refused run gives no warning, even of a passage that would open.
    write_file("closed", "start,end,until\n3,4,1999-12-31\n")
    expect run(options) == refusal_with_reminder(message)
    expect outputs() == before
  })
}

test "a decision may give either name, and the list shows the new one" with scenarios {
  with_interview(farm_story, speaking, () => {
    write_file("closed", "start,end,until\n3,4,2045-12-31\n")
    expect run_with(
      "line,word,decision\n4,Mm-hmm.,SPEAKER_01\n4,Mm-hmm.,Paul\n6,[closed],Paul\n2,We,?\n",
      both_names,
    ) == summary("7 words: 1 uncertain, 2 decided, 1 closed")
    expect list_rows() == [
      "2,00:00:00.000,00:00:01.000,We,overlap,Thérèse,?",
      "4,00:00:01.200,00:00:01.600,Mm-hmm.,tie,Paul or Thérèse,Paul",
      "6,00:00:03.000,00:00:04.000,[closed],overlap,Thérèse,Paul",
    ]
    expect output("public.txt").contains("] Thérèse: lost [Paul: Mm-hmm.] the\n")
    expect outputs().all(text => not text.contains("SPEAKER"))
  })
}

test "a new name may hold an =" with scenarios {
  with_interview(farm_story, speaking, () => {
    expect run_with(
      "line,word,decision\n4,Mm-hmm.,Paul=P\n8,Later.,SPEAKER_00\n",
      "--name ' SPEAKER_01 = Paul=P '",
    ) == summary("7 words: 0 uncertain, 2 decided, 0 closed")
    expect output("public.txt").contains("] SPEAKER_00: We lost [Paul=P: Mm-hmm.] the farm.\n")
  })
}

test "when names are swapped, old decisions keep their person, and the list reads back"
    with scenarios {
  with_interview(farm_story, speaking, () => {
    swap = "--name SPEAKER_00=SPEAKER_01 --name SPEAKER_01=SPEAKER_00"
    expect run_with("line,word,decision\n4,Mm-hmm.,SPEAKER_01\n", swap).exit_code == 0
    expect output("public.txt").contains("] SPEAKER_01: We lost [SPEAKER_00: Mm-hmm.] the farm.\n")
    expect list_rows()[0].ends_with(",tie,SPEAKER_00 or SPEAKER_01,SPEAKER_00 (was SPEAKER_01)")

    before = outputs()
    expect run_with(output("uncertain.csv"), swap).exit_code == 0 and outputs() == before
  })
}

test "a list of new names is refused if --name is forgotten" with scenarios {
  with_interview(farm_story, speaking, () => {
    expect run_with("line,word,decision\n4,Mm-hmm.,SPEAKER_01\n", both_names).exit_code == 0
    before = outputs()
    outcome = run_with(output("uncertain.csv"))
    expect outcome.exit_code == 2 and outcome.stderr.contains("--name") and outputs() == before
  })
}

// Names that a list or a decision could take for one another, or for "can't tell".
const lookalikes: List<Text> = [
  "A", "B", "?", "@a", "'@a", "''@a", "B (was A)", "'@a (was A)", "@a (was A)", "a,@b",
]

type Lookalike = Int where 0 <= it < lookalikes.size

// Returns the label over each paragraph of the public transcript.
fn labels() -> List<Text> {
  paragraphs = output("public.txt").lines().filter(line => line.starts_with("[00:"))
  paragraphs.map(line => line["[00:00:00] ".size..].cut(':').0)
}

test "however names are confused, each word keeps its person and the list reads back" (
  pairs: List<(Lookalike, Lookalike)>,
) with scenarios {
  var new_names = Map<Text, Text>()
  for (speaker, name) in pairs {
    if not new_names.values().has(lookalikes[name]) {
      new_names[lookalikes[speaker]] = lookalikes[name]
    }
  }

  // Each speaker has one word, in a paragraph of its own, and a decision gives it that name.
  var words = "", speakers = "", rows = "line,word,decision\n"
  for index, speaker in new_names.keys() {
    words.add("{index * 10},{index * 10 + 5},word\n")
    speakers.add("{index * 10},{index * 10 + 5},\"{speaker}\"\n")
    rows.add("{index + 2},word,\"{speaker}\"\n")
  }

  with_interview(words, speakers, () => {
    plain = run_with(rows)
    expect plain.exit_code == 0
    wanted = labels().map(label => new_names.get(label) else label)

    options = new_names.map((speaker, name) => "--name \"{speaker}={name}\"").join(" ")
    expect run_with(rows, options) == plain and labels() == wanted
    before = outputs()
    expect run_with(output("uncertain.csv"), options) == plain and outputs() == before

    // A speaker whose old name is ? can be decided only by the new one.
    if new_names.keys().find("?") is some(index) {
      name = new_names.values()[index]
      by_new_name = rows.replace("\"?\"", "\"{name}\"")
      expect run_with(by_new_name, options).exit_code == 0
      decided = outputs()
      expect run_with(output("uncertain.csv"), options).exit_code == 0 and outputs() == decided
    }
  })
}
