// Decides what the public may read on a given day.
import time
import ./attribution { Spoken }
import ./records { Passage }
import ./timing { Span }
import ./turns { Rules, Turn }

// The public transcript is turns, with a gap wherever a passage is closed.
pub type Block = turn(Turn) | gap(Passage)

// Returns the passages that are closed on `day`, in order of time. One opens the day after `until`.
pub fn closed_on(passages: [Passage], day: time.Date) -> List<Passage> {
  claim every passage in result { passages.has(passage) and not (passage.until < day) }
  claim every passage in passages { passage.until < day or result.has(passage) }

  passages.filter(passage => day <= passage.until).sorted_by(passage => passage.span.start)
}

pub fn is_hidden(word: Span, closed: [Passage]) -> Bool {
  closed.any(passage => passage.span.share_of(word) > 0)
}

// The turns are built after the closed words are gone, so their shape says nothing of those words.
pub fn public_blocks(
  words: [Spoken],
  passages: [Passage],
  day: time.Date,
  rules: Rules,
) -> List<Block> {
  // The public gets each open word once, in order, and no other word.
  claim result.flat_map(block => words_in(block))
    == words.filter(spoken => is_open(spoken.word.span, passages, day))

  // Nothing that was said at any instant of a closed passage is shown.
  claim every spoken in result.flat_map(block => words_in(block)) {
    every passage in passages {
      every instant in passage.span.start..passage.span.end {
        passage.until < day or not (spoken.word.span.start <= instant < spoken.word.span.end)
      }
    }
  }

  closed = closed_on(passages, day)
  prove every spoken in words {
    is_hidden(spoken.word.span, closed) != is_open(spoken.word.span, passages, day)
  }

  open = words.filter(spoken => not is_hidden(spoken.word.span, closed))
  with_gaps(open, closed, rules)
}

fn with_gaps(open: [Spoken], closed: [Passage], rules: Rules) -> List<Block> {
  claim result.flat_map(block => words_in(block)) == open

  var blocks = List<Block>(), done = 0
  for passage in closed {
    invariant 0 <= done <= open.size and blocks.flat_map(block => words_in(block)) == open[..done]

    past =
      done + open[done..].partition_point(spoken => spoken.word.span.start < passage.span.start)
    blocks.append(turn_blocks(open[done..past], rules))
    blocks.push(:gap(passage))
    done = past
  }

  blocks + turn_blocks(open[done..], rules)
}

fn turn_blocks(words: [Spoken], rules: Rules) -> List<Block> {
  claim result.flat_map(block => words_in(block)) == words

  assembled = turns.assemble(words, rules)
  blocks = assembled.map(turn => Block.turn(turn))
  proof flat_map_same(blocks, block => words_in(block), assembled, turn => turn.words)
  blocks
}

spec fn words_in(block: Block) -> [Spoken] {
  match block {
    :turn(turn) => turn.words
    :gap(_) => []
  }
}

// A word may end just as a closed passage starts, or start as it ends, unless it has no length.
spec fn is_open(word: Span, passages: [Passage], day: time.Date) -> Bool {
  every passage in passages {
    passage.until < day
      or if word.start == word.end {
        word.end < passage.span.start or passage.span.end < word.start
      } else {
        word.end <= passage.span.start or passage.span.end <= word.start
      }
  }
}
