// Groups attributed words into turns.
import ./attribution { Spoken, Voice }
import ./murmurs
import ./timing { Time }

// `voice` has the floor. Any word with another voice is an aside, which didn't end the turn.
pub data Turn { voice: Voice, words: List<Spoken> }

// An interruption is brief if its words take no more than `brief` to say.
pub data Rules { brief: Time, murmurs: murmurs.Vocabulary }

// Neighboring words with one voice. A run is minor if it's too slight to interrupt a story.
data Run { voice: Voice, size: Size, is_minor: Bool }

pub fn assemble(words: [Spoken], rules: Rules) -> List<Turn> {
  // No word is lost, repeated, moved or given to someone else.
  claim result.flat_map(turn => turn.words) == words
  claim every turn in result { turn.words.size > 0 }

  floors = floor_at_each_word(runs_of(words, rules))
  var turns = List<Turn>(), start = 0
  for end in 1..words.size + 1 {
    invariant start < end and (end <= words.size or start == words.size)
    invariant turns.flat_map(turn => turn.words) == words[..start]

    if end == words.size or floors[end] != floors[start] {
      turns.push(Turn { voice: floors[start], words: copy words[start..end] })
      start = end
    }
  }

  turns
}

fn runs_of(words: [Spoken], rules: Rules) -> List<Run> {
  var runs = List<Run>(), is_answer = false
  for run in words.chunks_by(spoken => spoken.voice) {
    runs.push(Run {
      voice: run[0].voice,
      size: run.size,
      is_minor: is_minor(run, is_answer, rules),
    })

    is_answer = murmurs.asks_for_answer(run[run.size - 1].word.text)
  }

  runs
}

// Uncertain words count as well as murmurs, since a murmur over someone's words makes them a tie.
fn is_minor(run: [Spoken], is_answer: Bool, rules: Rules) -> Bool {
  if run.sum(spoken => i128(spoken.word.span.length())) > rules.brief { return false }
  match run[0].voice {
    :certain(_) => not is_answer and run.all(spoken => rules.murmurs.has(spoken.word.text))
    :uncertain(_) => true
  }
}

// A speaker keeps the floor through minor runs, if that speaker is also the next to say more.
fn floor_at_each_word(runs: [Run]) -> List<Voice> {
  var floors = runs.map(run => run.voice), last_major: Int? = none
  for index, run in runs {
    if run.is_minor { continue }
    if last_major is some(last) and run.voice is :certain(_) and runs[last].voice == run.voice {
      for between in last + 1..index { floors[between] = run.voice }
    }

    last_major = index
  }

  var by_word = List<Voice>()
  for index, run in runs { by_word.grow_by(run.size, floors[index]) }
  by_word
}
