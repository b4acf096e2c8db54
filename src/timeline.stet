// All the time in which one person was speaking.
import ./timing { Span }

// Spans that overlap or touch are merged, so a repeated record can't count twice and break a tie.
pub type Timeline { pub readonly spans: List<Span> }
  claim are_apart(@spans)

spec fn are_apart(spans: [Span]) -> Bool {
  every later in 0..spans.size {
    every earlier in 0..later { spans[earlier].end < spans[later].start }
  }
}

spec fn covers(spans: [Span], instant: Int) -> Bool {
  any span in spans { span.start <= instant < span.end }
}

pub fn Timeline.new(spans: [Span]) -> Timeline {
  // Merging neither adds time nor loses any.
  claim every instant: Int { covers(result.spans, instant) == covers(spans, instant) }

  sorted = spans.sorted_by(span => span.start)
  var merged = List<Span>()
  for at, span in sorted {
    invariant every each in merged {
      every rest in sorted[at..] { each.start <= rest.start }
    }

    invariant every instant: Int { covers(merged, instant) == covers(sorted[..at], instant) }

    if merged.last() is some(last) and span.start <= last.end {
      merged[merged.size - 1] = Span { start: last.start, end: max(last.end, span.end) }
    } else {
      merged.push(span)
    }
  }

  Timeline { spans: merged }
}

// Returns how much of the word was said while this person was speaking.
pub fn Timeline.share_of(self, word: Span) -> Int {
  claim result == @spans.sum(span => span.share_of(word))

  first = @spans.partition_point(span => span.end < word.start)
  past = @spans.partition_point(span => span.start <= word.end)
  @spans[first..past].sum(span => span.share_of(word))
}
