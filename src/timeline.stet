// All the time in which one person was speaking.
import ./timing { Span }

// Spans that overlap or touch are merged, so a repeated record can't count twice and break a tie.
pub type Timeline { pub readonly spans: List<Span> }
  claim are_apart(@spans)

spec fn are_apart(spans: [Span]) -> Bool {
  every later in 0..spans.size {
    every earlier in 0..later { spans[earlier].end < spans[later].start }
  }
}

pub spec fn covers(spans: [Span], instant: Int) -> Bool {
  any span in spans { span.start <= instant < span.end }
}

// The same, but the instant at which a span ends counts too.
pub spec fn touches(spans: [Span], instant: Int) -> Bool {
  any span in spans { span.start <= instant <= span.end }
}

// Counts the nanoseconds of a word that are in any of the spans, so one that's in two counts once.
// A word with no length is one instant, and a span's edge is near enough.
pub spec fn time_in(spans: [Span], word: Span) -> Int {
  if word.start == word.end {
    return if touches(spans, word.start) { 1 } else { 0 }
  }

  range_list(word.start, word.end).count(instant => covers(spans, instant))
}

pub fn Timeline.new(spans: [Span]) -> Timeline {
  // Merging neither adds time nor loses any.
  claim every instant: Int { covers(result.spans, instant) == covers(spans, instant) }
  claim every instant: Int { touches(result.spans, instant) == touches(spans, instant) }
  claim every word: Span { time_in(result.spans, word) == time_in(spans, word) }

  sorted = spans.sorted_by(span => span.start)
  var merged = List<Span>()
  for at, span in sorted {
    invariant every each in merged {
      every rest in sorted[at..] { each.start <= rest.start }
    }

    invariant every instant: Int { covers(merged, instant) == covers(sorted[..at], instant) }
    invariant every instant: Int { touches(merged, instant) == touches(sorted[..at], instant) }

    if merged.last() is some(last) and span.start <= last.end {
      merged[merged.size - 1] = Span { start: last.start, end: max(last.end, span.end) }
    } else {
      merged.push(span)
    }
  }

  Timeline { spans: merged }
}

// Returns how much of the word was said while this person was speaking.
pub fn Timeline.share_of(self, word: Span) -> Int {
  claim result == @spans.sum(span => span.share_of(word))
  claim result == time_in(@spans, word)

  proof shares_add_up(@spans, word)
  first = @spans.partition_point(span => span.end < word.start)
  past = @spans.partition_point(span => span.start <= word.end)
  @spans[first..past].sum(span => span.share_of(word))
}

// Spans that are apart share no instant, so adding up their shares counts each instant once.
pub proof fn shares_add_up(spans: [Span], word: Span) {
  require are_apart(spans)
  claim spans.sum(span => span.share_of(word)) == time_in(spans, word)

  if spans.size > 0 {
    shares_add_up(spans[..spans.size - 1], word)
    if word.start < word.end { one_more_span(spans, word.start, word.end) }
  }
}

proof fn one_more_span(spans: [Span], from: Int, to: Int) {
  require are_apart(spans), spans.size > 0, from <= to
  decreases to - from
  claim range_list(from, to).count(instant => covers(spans, instant))
    == range_list(from, to).count(instant => covers(spans[..spans.size - 1], instant))
      + max(min(spans[spans.size - 1].end, to) - max(spans[spans.size - 1].start, from), 0)

  if from < to { one_more_span(spans, from, to - 1) }
}
