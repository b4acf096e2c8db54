// Decides who said each word.
import ./records { Segment, Word }
import ./timeline { Timeline }
import ./timing { Span }

// An uncertain word holds the speakers who fit it equally well, or none if nobody overlaps it.
pub type Voice = certain(Text) | uncertain(List<Text>)

pub data Spoken { word: Word, voice: Voice }

data Speaker { name: Text, timeline: Timeline }

// Returns the words in order of time, with their voices. Words that start together keep their
// order.
pub fn attribute(words: [Word], segments: [Segment]) -> List<Spoken> {
  claim is_permutation(result.map(spoken => spoken.word), words)
  claim are_in_order(result)

  speakers = speakers_of(segments)
  var in_order = copy words
  in_order.sort_by_int(word => word.span.start)
  in_order.map(word => Spoken { word, voice: voice_at(speakers, word.span) })
}

pub spec fn are_in_order(words: [Spoken]) -> Bool {
  every later in 0..words.size {
    every earlier in 0..later {
      words[earlier].word.span.start <= words[later].word.span.start
    }
  }
}

// Sorts by name, so that the order of the records never shows in the output.
fn speakers_of(segments: [Segment]) -> List<Speaker> {
  segments
    .group_by(segment => segment.speaker)
    .map((name, own) => Speaker { name, timeline: Timeline.new(own.map(segment => segment.span)) })
    .sorted_by(speaker => speaker.name[..])
}

fn voice_at(speakers: [Speaker], word: Span) -> Voice {
  // A word is certain only if its speaker overlaps it, and by more than anyone else does.
  claim if result is :certain(name) {
    any winner in 0..speakers.size {
      speakers[winner].name == name and wins(speakers, winner, word)
    }
  }

  // And it's never uncertain if there is such a speaker.
  claim every index in 0..speakers.size {
    if wins(speakers, index, word) { result is :certain(name) and name == speakers[index].name }
  }

  shares = speakers.map(speaker => speaker.timeline.share_of(word))
  best = leaders(shares)
  if best is [only] { return :certain(speakers[only].name) }

  :uncertain(best.map(index => speakers[index].name))
}

spec fn share(speaker: Speaker, word: Span) -> Int {
  speaker.timeline.spans.sum(span => span.share_of(word))
}

spec fn wins(speakers: [Speaker], winner: Int, word: Span) -> Bool {
  0 <= winner < speakers.size
    and share(speakers[winner], word) > 0
    and every other in 0..speakers.size {
      other == winner or share(speakers[other], word) < share(speakers[winner], word)
    }
}

// Returns the positions of the largest share, unless that's 0.
fn leaders(shares: [Int]) -> List<Int> {
  claim every at in result { 0 <= at < shares.size and leads(shares, at) }
  claim every at in 0..shares.size {
    if leads(shares, at) { result.has(at) }
  }

  claim every at in 1..result.size { result[at - 1] < result[at] }

  largest = shares.max() else return []
  var positions = List<Int>()
  for index, each in shares {
    if each == largest and each > 0 { positions.push(index) }
  }

  positions
}

spec fn leads(shares: [Int], at: Int) -> Bool {
  0 <= at < shares.size and shares[at] > 0 and every other in shares { other <= shares[at] }
}
