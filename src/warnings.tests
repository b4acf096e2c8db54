// Runs the real main on passages that get a warning, because they're open or hold no words.
import time
import server/scenarios { CommandResult, run_command, write_file }
import ./runs {
  command, output, run, slipped_row, still_story, summary, with_confidence, with_example,
  with_interview,
}

// A few days around New Year, so that a passage's date is often today or the day of publication.
const days: List<Text> = ["2045-12-30", "2045-12-31", "2046-01-01", "2046-01-02"]

type Day = Int where 0 <= it < days.size

fn warning(line: Int, message: Str) -> Text { "turns: warning: closed, line {line}: {message}\n" }

fn as_of_warning(line: Int, date: Str) -> Text {
  warning(line, "--as-of opens this passage, which is closed through {date}")
}

fn passed_warning(line: Int, date: Str) -> Text {
  warning(line, "this passage is open because its date, {date}, has passed")
}

fn empty_warning(line: Int) -> Text {
  warning(line, "this passage holds no words, so check its times")
}

test "a day in the future gets a warning if it opens a passage" with scenarios {
  with_example(() => {
    expect run_command("{command} --as-of 2045-12-31").stderr == ""
    expect run_command("{command} --as-of 2046-01-01") == CommandResult {
      stdout: "36 words: 1 uncertain, 0 closed as of 2046-01-01\n",
      stderr: as_of_warning(2, "2045-12-31"),
    }
  })
}

test "a day that's thousands of years off gets that warning too" with scenarios {
  with_interview(still_story, "0,3,Ann\n", "1,2,9000-12-31\n", () => {
    expect run_command("{command} --as-of 9001-01-01") == CommandResult {
      stdout: "4 words: 0 uncertain, 0 closed as of 9001-01-01\n",
      stderr: as_of_warning(2, "9000-12-31"),
    }
  })
}

test "a passage whose date has passed gets a warning, even if it holds no words" with scenarios {
  with_confidence("25:30,25:32,1945-12-31\n40:00,41:00,2019-12-31\n", () => {
    warnings = passed_warning(2, "1945-12-31") + passed_warning(3, "2019-12-31")
    expect run() == summary("3 words: 0 uncertain, 0 closed", warnings)
    expect output("public.txt").contains("Then he drank.")
  })
}

test "each open passage gets one warning, which says why it's open" (
  dates: List<Day>,
  now: Day,
  as_of: Day?,
) with scenarios {
  with_confidence(dates.map(until => "25:30,25:32,{days[until]}\n").join(""), () => {
    noon = time.parse("{days[now]}T12:00:00Z") else panic("that's a time")
    scenarios.move_clock(noon - Clock.now())

    var warnings = ""
    for index, until in dates {
      if until >= (as_of else now) { continue }
      warnings.add(
        if until < now {
          passed_warning(index + 2, days[until])
        } else {
          as_of_warning(index + 2, days[until])
        }
      )
    }

    option = if as_of is some(day) { " --as-of {days[day]}" } else { "" }
    outcome = run_command("{command}{option}")
    expect outcome.exit_code == 0 and outcome.stderr == warnings
  })
}

test "a run that publishes a passage and then fails to write still gives its warning"
    with scenarios {
  with_example(() => {
    write_file("out/archival.txt/in_the_way", "")
    outcome = run_command("{command} --as-of 2046-01-01")
    expect outcome.exit_code == 3 and output("public.txt").contains("forgave")
    expect outcome.stderr.contains("turns: warning: closed, line 2: ")
  })
}

test "with --allow-empty, a passage that closes nothing gets a warning" with scenarios {
  with_example(() => {
    write_file("closed", "start,end,until\n0,1,1999-12-31\n9000,11500,2045-12-31\n")
    expect run_command("{command} --as-of 2020-01-07 --allow-empty") == CommandResult {
      stdout: "36 words: 1 uncertain, 0 closed as of 2020-01-07\n",
      stderr: passed_warning(2, "1999-12-31") + empty_warning(3),
    }
  })
}

test "an empty passage that's allowed keeps its notice" with scenarios {
  with_confidence(slipped_row, () => {
    expect run("--allow-empty") == summary("3 words: 0 uncertain, 0 closed", empty_warning(2))
    expect output("public.txt").ends_with(
      "drank.\n\n[Passage from 25:30:00.000 to 25:32:00.000 closed through 2045-12-31]\n"
    )
  })
}
