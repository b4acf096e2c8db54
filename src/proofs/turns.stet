// The code decides the floor a run at a time. This shows that it agrees with the rule for words.
part of turns

spec fn end_of(runs: [Run]) -> Int {
  if runs.size == 0 { 0 } else { runs[runs.size - 1].end }
}

spec fn are_end_to_end(runs: [Run]) -> Bool {
  (runs.size == 0 or runs[0].start == 0)
    and (every run in runs { 0 <= run.start < run.end <= end_of(runs) })
    and (every at in 1..runs.size { runs[at - 1].end == runs[at].start })
    and every later in 0..runs.size {
      every earlier in 0..later { runs[earlier].end <= runs[later].start }
    }
}

spec fn describes(run: Run, words: [Spoken], rules: Rules) -> Bool {
  0 <= run.start and run.end <= words.size and every at in run.start..run.end {
    words[at].voice == run.voice and is_slight(words, at, rules) == run.is_minor
  }
}

spec fn is_story_of_runs(runs: [Run], first: Int, last: Int) -> Bool {
  0 <= first < last < runs.size
    and runs[first].voice is :certain(_)
    and runs[first].voice == runs[last].voice
    and not runs[last].is_minor
    and every between in first + 1..last { runs[between].is_minor }
}

spec fn has_floor_of_run(voice: Voice, runs: [Run], at: Int) -> Bool {
  0 <= at < runs.size
    and (every first in 0..at + 1 {
      every last in at + 1..runs.size {
        if is_story_of_runs(runs, first, last) { voice == runs[first].voice }
      }
    })
    and (voice == runs[at].voice or any first in 0..at {
      any last in at + 1..runs.size { is_story_of_runs(runs, first, last) }
    })
}

// Returns the position of the run that holds a word.
spec fn run_at(runs: [Run], at: Int) -> Int {
  claim if are_end_to_end(runs) and 0 <= at < end_of(runs) {
    0 <= result < runs.size and runs[result].start <= at < runs[result].end
  }

  if runs.size == 0 { return 0 }
  last = runs.size - 1
  if runs[last].start <= at { last } else { run_at(runs[..last], at) }
}

proof fn first_chunk(words: [Spoken]) {
  require words.size > 0

  spec chunks = words.chunks_by(spoken => spoken.voice)
  claim chunks.size > 0 and identical(chunks[0], words[..chunks[0].size])
  claim identical(chunks[1..], words[chunks[0].size..].chunks_by(spoken => spoken.voice))
  claim every at in 0..chunks[0].size { words[at].voice == words[0].voice }
  claim chunks[0].size == words.size or words[chunks[0].size].voice != words[0].voice
}

spec fn is_run(words: [Spoken], start: Int, end: Int) -> Bool {
  0 <= start < end <= words.size
    and (every at in start..end { words[at].voice == words[start].voice })
    and (start == 0 or words[start - 1].voice != words[start].voice)
    and (end == words.size or words[end].voice != words[start].voice)
}

proof fn bounds_of_run(words: [Spoken], start: Int, at: Int, end: Int) {
  require is_run(words, start, end), start <= at < end
  claim run_start(words, at) == start
  claim run_end(words, at) == end
}

proof fn slight_throughout(words: [Spoken], start: Int, end: Int, rules: Rules) {
  require is_run(words, start, end)
  claim every at in start..end {
    is_slight(words, at, rules)
      == is_slight_run(words[start..end], follows_question(words, start), rules)
  } by {
    bounds_of_run(words, start, at, end)
  }
}

proof fn floor_of_run_is_floor_of_word(
  voice: Voice,
  runs: [Run],
  words: [Spoken],
  at: Int,
  rules: Rules,
) {
  require are_end_to_end(runs), end_of(runs) == words.size, 0 <= at < words.size
  require every run in runs { describes(run, words, rules) }
  require has_floor_of_run(voice, runs, run_at(runs, at))
  claim has_floor(voice, words, at, rules)

  index = run_at(runs, at)
  prove every first in 0..at {
    every last in at + 1..words.size {
      if is_story(words, first, last, rules) { voice == words[first].voice }
    }
  } by {
    story_of_words(runs, words, first, at, last, rules)
  }

  prove every first in 0..index {
    every last in index + 1..runs.size {
      if is_story_of_runs(runs, first, last) {
        runs[first].end - 1 < at < runs[last].start
          and is_story(words, runs[first].end - 1, runs[last].start, rules)
      }
    }
  } by {
    story_of_runs(runs, words, first, last, rules)
  }
}

proof fn story_of_words(
  runs: [Run],
  words: [Spoken],
  first: Int,
  at: Int,
  last: Int,
  rules: Rules,
) {
  require are_end_to_end(runs), end_of(runs) == words.size
  require every run in runs { describes(run, words, rules) }
  require first < at < last, is_story(words, first, last, rules)
  claim run_at(runs, first) <= run_at(runs, at) < run_at(runs, last)
  claim is_story_of_runs(runs, run_at(runs, first), run_at(runs, last))

  prove every between in run_at(runs, first) + 1..run_at(runs, last) {
    is_slight(words, runs[between].start, rules) and runs[between].is_minor
  }
}

proof fn story_of_runs(runs: [Run], words: [Spoken], first: Int, last: Int, rules: Rules) {
  require are_end_to_end(runs), end_of(runs) == words.size
  require every run in runs { describes(run, words, rules) }
  require is_story_of_runs(runs, first, last)
  claim is_story(words, runs[first].end - 1, runs[last].start, rules)

  prove every at in runs[first].end..runs[last].start {
    first < run_at(runs, at) < last and is_slight(words, at, rules)
  }
}

proof fn aside_is_inside_a_turn(floors: [Voice], words: [Spoken], at: Int, rules: Rules) {
  require floors.size == words.size, 0 <= at < words.size
  require every index in 0..words.size { has_floor(floors[index], words, index, rules) }
  claim if floors[at] != words[at].voice {
    0 < at < words.size - 1 and floors[at - 1] == floors[at] and floors[at + 1] == floors[at]
  }

  claim floors[at] == words[at].voice or may_be_aside(words[at], rules)

  prove every index in 0..words.size {
    is_slight(words, index, rules) or floors[index] == words[index].voice
  }
}
