// Decides who said each word.
import ./records { Segment, Word }
import ./timeline { Timeline }
import ./timing { Span }

// An uncertain word holds the speakers who fit it equally well, or none if nobody overlaps it.
// An unclear word is uncertain too: one speaker fits it best, but staff listened and couldn't tell.
pub type Voice = certain(Text) | uncertain(List<Text>) | unclear

pub data Spoken { word: Word, voice: Voice }

data Speaker { name: Text, timeline: Timeline }

// Returns the words in order of time, with their voices. Words that start together keep their
// order.
pub fn attribute(words: [Word], segments: [Segment]) -> List<Spoken> {
  claim is_permutation(result.map(spoken => spoken.word), words)
  claim are_in_order(result)
  claim keeps_ties(result.map(spoken => spoken.word), words, (a, b) => a.span.start < b.span.start)

  // A word is certain when one name fits it best. Otherwise it lists all that do, once each.
  claim every spoken in result { is_well_formed(spoken.voice) }
  claim every spoken in result { names_best_fits(spoken.voice, spoken.word.span, segments) }

  speakers = speakers_of(segments)
  var in_order = copy words
  in_order.sort_by_int(word => word.span.start)
  attributed = in_order.map(word => Spoken { word, voice: voice_at(speakers, word.span) })
  prove every spoken in attributed {
    names_best_fits(spoken.voice, spoken.word.span, segments)
  } by {
    unbeaten_fit_best(spoken.voice, speakers, spoken.word.span, segments)
  }

  attributed
}

pub spec fn are_in_order(words: [Spoken]) -> Bool {
  every later in 0..words.size {
    every earlier in 0..later {
      words[earlier].word.span.start <= words[later].word.span.start
    }
  }
}

spec fn names_in(voice: Voice) -> [Text] {
  match voice {
    :certain(name) => [name]
    :uncertain(names) => names
    :unclear => []
  }
}

spec fn is_well_formed(voice: Voice) -> Bool {
  :uncertain(names) = voice else return voice is :certain(_)
  names.size != 1 and every at in 1..names.size { names[at - 1] < names[at] }
}

spec fn names_best_fits(voice: Voice, word: Span, segments: [Segment]) -> Bool {
  every name: Text { names_in(voice).has(name) == fits_best(name, word, segments) }
}

// Says whether this name's records overlap the word, and nobody else's overlap it more.
spec fn fits_best(name: Text, word: Span, segments: [Segment]) -> Bool {
  time_of(name, word, segments) > 0 and every other in segments {
    time_of(other.speaker, word, segments) <= time_of(name, word, segments)
  }
}

spec fn time_of(name: Text, word: Span, segments: [Segment]) -> Int {
  timeline.time_in(segments.filter(each => each.speaker == name).map(each => each.span), word)
}

// Sorts by name, so that the order of the records never shows in the output.
fn speakers_of(segments: [Segment]) -> List<Speaker> {
  claim are_gathered(result, segments)

  groups = segments.group_by(segment => segment.speaker)
  speakers = groups.map((name, own) => Speaker {
    name,
    timeline: Timeline.new(own.map(segment => segment.span)),
  })

  prove every speaker in speakers {
    every word: Span {
      timeline.time_in(speaker.timeline.spans, word) == time_of(speaker.name, word, segments)
    }
  }

  speakers.sorted_by(speaker => speaker.name[..])
}

// There's one speaker for each name in the records, who has the time of just that name's records.
spec fn are_gathered(speakers: [Speaker], segments: [Segment]) -> Bool {
  are_by_name(speakers)
    and (every segment in segments {
      any speaker in speakers { speaker.name == segment.speaker }
    })
    and (every speaker in speakers {
      any segment in segments { speaker.name == segment.speaker }
    })
    and every speaker in speakers {
      every word: Span {
        timeline.time_in(speaker.timeline.spans, word) == time_of(speaker.name, word, segments)
      }
    }
}

fn voice_at(speakers: [Speaker], word: Span) -> Voice {
  proved require are_by_name(speakers)

  // It names all who fit best and nobody else, and it's certain just when that's one speaker.
  claim names_unbeaten(result, speakers, word)
  claim is_well_formed(result)

  shares = speakers.map(speaker => speaker.timeline.share_of(word))
  best = leaders(shares)
  if best is [only] { return :certain(speakers[only].name) }

  :uncertain(best.map(index => speakers[index].name))
}

spec fn share(speaker: Speaker, word: Span) -> Int {
  speaker.timeline.spans.sum(span => span.share_of(word))
}

spec fn are_by_name(speakers: [Speaker]) -> Bool {
  every later in 0..speakers.size {
    every earlier in 0..later { speakers[earlier].name < speakers[later].name }
  }
}

spec fn names_unbeaten(voice: Voice, speakers: [Speaker], word: Span) -> Bool {
  (every name in names_in(voice) {
    any index in 0..speakers.size {
      speakers[index].name == name and is_unbeaten(speakers, index, word)
    }
  })
    and every index in 0..speakers.size {
      if is_unbeaten(speakers, index, word) { names_in(voice).has(speakers[index].name) }
    }
}

spec fn is_unbeaten(speakers: [Speaker], index: Int, word: Span) -> Bool {
  0 <= index < speakers.size
    and share(speakers[index], word) > 0
    and every other in speakers { share(other, word) <= share(speakers[index], word) }
}

// Returns the positions of the largest share, unless that's 0.
fn leaders(shares: [Int]) -> List<Int> {
  claim every at in result { 0 <= at < shares.size and leads(shares, at) }
  claim every at in 0..shares.size {
    if leads(shares, at) { result.has(at) }
  }

  claim every at in 1..result.size { result[at - 1] < result[at] }

  largest = shares.max() else return []
  var positions = List<Int>()
  for index, each in shares {
    if each == largest and each > 0 { positions.push(index) }
  }

  positions
}

spec fn leads(shares: [Int], at: Int) -> Bool {
  0 <= at < shares.size and shares[at] > 0 and every other in shares { other <= shares[at] }
}

proof fn unbeaten_fit_best(voice: Voice, speakers: [Speaker], word: Span, segments: [Segment]) {
  require are_gathered(speakers, segments), names_unbeaten(voice, speakers, word)
  claim names_best_fits(voice, word, segments)

  prove every speaker in speakers {
    share(speaker, word) == time_of(speaker.name, word, segments)
  } by {
    timeline.shares_add_up(speaker.timeline.spans, word)
  }

  prove every index in 0..speakers.size {
    is_unbeaten(speakers, index, word) == fits_best(speakers[index].name, word, segments)
  }
}
