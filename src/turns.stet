// Groups attributed words into turns.
part proofs/turns

import ./attribution { Spoken, Voice }
import ./murmurs
import ./timing { Time }

// `voice` has the floor. Any word with another voice is an aside, which didn't end the turn.
pub data Turn { voice: Voice, words: List<Spoken> }

// An interruption is brief if its words take no more than `brief` to say.
pub data Rules { brief: Time, murmurs: murmurs.Vocabulary }

// Neighboring words with one voice. A run is minor if it's too slight to interrupt a story.
data Run { voice: Voice, start: Int, end: Int, is_minor: Bool }

pub fn assemble(words: [Spoken], rules: Rules) -> List<Turn> {
  // No word is lost, repeated, moved or given to someone else.
  claim result.flat_map(turn => turn.words) == words
  claim every turn in result { turn.words.size > 0 }

  claim are_whole(result, rules)

  // Nobody is named over a turn that they don't both open and close, and a speaker's long word,
  // or one that says something, is never tucked into another's turn.
  claim every turn in result {
    turn.words[0].voice == turn.voice and turn.words[turn.words.size - 1].voice == turn.voice
  }

  claim every turn in result {
    every spoken in turn.words { spoken.voice == turn.voice or may_be_aside(spoken, rules) }
  }

  runs = runs_of(words, rules)
  floors = floor_at_each_word(runs)
  prove every at in 0..words.size { has_floor(floors[at], words, at, rules) } by {
    floor_of_run_is_floor_of_word(floors[at], runs, words, at, rules)
  }

  prove every at in 0..words.size {
    floors[at] == words[at].voice
      or (0 < at < words.size - 1
        and floors[at - 1] == floors[at]
        and floors[at + 1] == floors[at]
        and may_be_aside(words[at], rules))
  } by {
    aside_is_inside_a_turn(floors, words, at, rules)
  }

  var turns = List<Turn>(), start = 0
  for end in 1..words.size + 1 {
    invariant start < end and (end <= words.size or start == words.size)
    invariant turns.flat_map(turn => turn.words) == words[..start]
    invariant start == 0 or start == words.size or floors[start - 1] != floors[start]
    invariant floors_in(turns) == floors[..start]
    invariant every at in start..end { at == words.size or floors[at] == floors[start] }
    invariant if turns.size > 0 and start < words.size {
      turns[turns.size - 1].voice != floors[start]
    }

    if end == words.size or floors[end] != floors[start] {
      turns.push(Turn { voice: floors[start], words: copy words[start..end] })
      start = end
    }
  }

  turns
}

fn runs_of(words: [Spoken], rules: Rules) -> List<Run> {
  claim are_end_to_end(result) and end_of(result) == words.size
  claim every run in result { describes(run, words, rules) }

  chunks = words.chunks_by(spoken => spoken.voice)
  var runs = List<Run>(), start = 0, is_answer = false
  for at, run in chunks {
    invariant are_end_to_end(runs) and end_of(runs) == start and 0 <= start <= words.size

    // Each run so far agrees with the rule for every word in it, and the chunks left are the rest.
    invariant every each in runs { describes(each, words, rules) }
    invariant identical(chunks[at..], words[start..].chunks_by(spoken => spoken.voice))
    invariant 0 == start or start == words.size or words[start - 1].voice != words[start].voice
    invariant is_answer == follows_question(words, start)

    end = start + run.size
    proof first_chunk(words[start..])
    proof slight_throughout(words, start, end, rules)
    runs.push(Run { voice: run[0].voice, start, end, is_minor: is_minor(run, is_answer, rules) })
    is_answer = murmurs.asks_for_answer(run[run.size - 1].word.text)
    start = end
  }

  runs
}

// Uncertain words count as well as murmurs, since a murmur over someone's words makes them a tie.
fn is_minor(run: [Spoken], is_answer: Bool, rules: Rules) -> Bool {
  claim result == is_slight_run(run, is_answer, rules)

  if run.sum(spoken => i128(spoken.word.span.length())) > rules.brief { return false }
  match run[0].voice {
    :certain(_) => not is_answer and run.all(spoken => rules.murmurs.has(spoken.word.text))
    :uncertain(_) | :unclear => true
  }
}

// A speaker who has said anything keeps the floor through minor runs, if that speaker is also the
// next to say more.
fn floor_at_each_word(runs: [Run]) -> List<Voice> {
  proved require are_end_to_end(runs)
  claim result.size == end_of(runs)
  claim every index in 0..runs.size {
    every at in runs[index].start..runs[index].end { has_floor_of_run(result[at], runs, index) }
  }

  // The next story can't begin before `earliest`, which is the last run that wasn't minor, if any.
  var floors = runs.map(run => run.voice), earliest = 0
  for index, run in runs {
    invariant earliest == 0 or (0 < earliest < index and not runs[earliest].is_minor)
    invariant every at in earliest + 1..index { runs[at].is_minor }
    invariant every at in earliest..runs.size { floors[at] == runs[at].voice }
    invariant every at in 0..earliest { has_floor_of_run(floors[at], runs, at) }

    if run.is_minor { continue }
    if run.voice is :certain(_)
        and runs[earliest..index].find_where(each => each.voice == run.voice) is some(offset) {
      first = earliest + offset

      // Only minor runs lie between these two of the speaker's, so they make one story.
      prove is_story_of_runs(runs, first, index)
      for between in first + 1..index { floors[between] = run.voice }
    }

    earliest = index
  }

  // Each run now has its floor, and all that's left is to hand that to its words.
  prove every at in 0..runs.size { has_floor_of_run(floors[at], runs, at) }
  var by_word = List<Voice>()
  for index, run in runs {
    invariant by_word.size == end_of(runs[..index])

    // Each word so far has the floor of the run that it's in.
    invariant every done in 0..index {
      every at in runs[done].start..runs[done].end { by_word[at] == floors[done] }
    }

    by_word.grow_by(run.end - run.start, floors[index])
  }

  by_word
}

// Each turn ends where the floor passes to someone else, and nowhere else.
pub spec fn are_whole(turns: [Turn], rules: Rules) -> Bool {
  words = turns.flat_map(turn => turn.words)
  floors = floors_in(turns)
  floors.size == words.size
    and (every at in 0..words.size { has_floor(floors[at], words, at, rules) })
    and every at in 1..turns.size { turns[at - 1].voice != turns[at].voice }
}

spec fn may_be_aside(spoken: Spoken, rules: Rules) -> Bool {
  spoken.word.span.end - spoken.word.span.start <= rules.brief
    and (spoken.voice is not :certain(_) or is_murmur(spoken, rules))
}

// Returns, for each word, the voice of the turn that it's in.
spec fn floors_in(turns: [Turn]) -> [Voice] {
  turns.flat_map(turn => turn.words.map(_ => turn.voice))
}

// A word in the middle of a story is in the storyteller's turn. Any other is in its own speaker's.
spec fn has_floor(voice: Voice, words: [Spoken], at: Int, rules: Rules) -> Bool {
  0 <= at < words.size
    and (every first in 0..at {
      every last in at + 1..words.size {
        if is_story(words, first, last, rules) { voice == words[first].voice }
      }
    })
    and (voice == words[at].voice or any first in 0..at {
      any last in at + 1..words.size { is_story(words, first, last, rules) }
    })
}

// One speaker says any word and later one that isn't slight, with only slight words between them.
spec fn is_story(words: [Spoken], first: Int, last: Int, rules: Rules) -> Bool {
  0 <= first < last < words.size
    and words[first].voice is :certain(_)
    and words[first].voice == words[last].voice
    and not is_slight(words, last, rules)
    and every between in first + 1..last { is_slight(words, between, rules) }
}

// A word is slight if the whole run that it's in is.
spec fn is_slight(words: [Spoken], at: Int, rules: Rules) -> Bool {
  opaque
  if not (0 <= at < words.size) { return false }
  start = run_start(words, at)
  is_slight_run(words[start..run_end(words, at)], follows_question(words, start), rules)
}

spec fn follows_question(words: [Spoken], at: Int) -> Bool {
  if not (0 < at <= words.size) { return false }
  text = words[at - 1].word.text
  murmurs.asks_for_answer(text) returns _ and murmurs.asks_for_answer(text)
}

// The run is brief, and it's either uncertain or a murmur that answers no question.
spec fn is_slight_run(run: [Spoken], is_answer: Bool, rules: Rules) -> Bool {
  are_murmurs = every spoken in run { is_murmur(spoken, rules) }
  run.size > 0
    and run.sum(spoken => spoken.word.span.end - spoken.word.span.start) <= rules.brief
    and (run[0].voice is not :certain(_) or (are_murmurs and not is_answer))
}

spec fn is_murmur(spoken: Spoken, rules: Rules) -> Bool {
  rules.murmurs.has(spoken.word.text) returns _ and rules.murmurs.has(spoken.word.text)
}

spec fn run_start(words: [Spoken], at: Int) -> Int {
  require 0 <= at < words.size
  claim 0 <= result <= at and words[result].voice == words[at].voice

  if at > 0 and words[at - 1].voice == words[at].voice { run_start(words, at - 1) } else { at }
}

spec fn run_end(words: [Spoken], at: Int) -> Int {
  require 0 <= at < words.size
  decreases words.size - at
  claim at < result <= words.size

  next = at + 1
  if next < words.size and words[next].voice == words[at].voice {
    run_end(words, next)
  } else {
    next
  }
}
