// Decides what the public may read on a given day.
import time
import ./attribution { Spoken }
import ./records { Passage }
import ./timing { Span }
import ./turns { Rules, Turn }

// The public transcript is turns, with a gap wherever a passage is closed.
pub type Block = turn(Turn) | gap(Passage)

// Returns the passages that are closed on `day`, in order of time. One opens the day after `until`.
pub fn closed_on(passages: [Passage], day: time.Date) -> List<Passage> {
  claim every passage in result { passages.has(passage) and not (passage.until < day) }
  claim every passage in passages { passage.until < day or result.has(passage) }
  claim is_permutation(result, passages.filter(passage => day <= passage.until))
  claim are_in_order(result)

  passages.filter(passage => day <= passage.until).sorted_by(passage => passage.span.start)
}

pub fn is_hidden(word: Span, closed: [Passage]) -> Bool {
  claim result == not every passage in closed { is_clear_of(word, passage.span) }

  closed.any(passage => passage.span.share_of(word) > 0)
}

// Returns the passages that are closed on `day` but overlap no word, in the order given.
pub fn empty_on(passages: [Passage], words: [Spoken], day: time.Date) -> List<Passage> {
  claim result.is_empty() == all_hold_words(passages, words, day)

  passages.filter(passage => {
    day <= passage.until and not words.any(spoken => is_hidden(spoken.word.span, [passage]))
  })
}

// The turns are built after the closed words are gone, so their shape says nothing of those words.
pub fn public_blocks(
  words: [Spoken],
  passages: [Passage],
  day: time.Date,
  rules: Rules,
) -> List<Block> {
  proved require attribution.are_in_order(words)

  // The public gets each open word once, in order, and no other word.
  claim result.flat_map(block => words_in(block))
    == words.filter(spoken => is_open(spoken.word.span, passages, day))

  // Nothing that was said at any instant of a closed passage is shown.
  claim every spoken in result.flat_map(block => words_in(block)) {
    every passage in passages {
      every instant in passage.span.start..passage.span.end {
        passage.until < day or not (spoken.word.span.start <= instant < spoken.word.span.end)
      }
    }
  }

  // Each closed passage has one gap, and there are no others.
  claim is_permutation(gaps_in(result), passages.filter(passage => day <= passage.until))
  claim are_in_order(gaps_in(result))
  claim are_gaps_in_place(result)

  // Between the gaps, the open words make turns just as they would on their own.
  claim are_turns_whole(result, rules)

  closed = closed_on(passages, day)
  prove every spoken in words {
    is_hidden(spoken.word.span, closed) != is_open(spoken.word.span, passages, day)
  }

  open = words.filter(spoken => not is_hidden(spoken.word.span, closed))
  with_gaps(open, closed, rules)
}

fn with_gaps(open: [Spoken], closed: [Passage], rules: Rules) -> List<Block> {
  proved require attribution.are_in_order(open), are_in_order(closed)
  proved require every spoken in open {
    every passage in closed { is_clear_of(spoken.word.span, passage.span) }
  }

  claim result.flat_map(block => words_in(block)) == open
  claim gaps_in(result) == closed
  claim are_gaps_in_place(result)
  claim are_turns_whole(result, rules)

  var blocks = List<Block>(), done = 0
  for at, passage in closed {
    invariant 0 <= done <= open.size and blocks.flat_map(block => words_in(block)) == open[..done]
    invariant gaps_in(blocks) == closed[..at]
    invariant are_gaps_in_place(blocks)
    invariant are_turns_whole(blocks, rules)
    invariant blocks.size == 0 or blocks[blocks.size - 1] is :gap(_)
    invariant every block in blocks {
      every spoken in words_in(block) {
        every later in closed[at..] { spoken.word.span.end <= later.span.start }
      }
    }

    invariant every block in blocks {
      if block is :gap(earlier) {
        every spoken in open[done..] { earlier.span.end <= spoken.word.span.start }
      }
    }

    past =
      done + open[done..].partition_point(spoken => spoken.word.span.start < passage.span.start)
    blocks.append(turn_blocks(open[done..past], rules))
    blocks.push(:gap(passage))
    done = past
  }

  blocks + turn_blocks(open[done..], rules)
}

fn turn_blocks(words: [Spoken], rules: Rules) -> List<Block> {
  claim result.flat_map(block => words_in(block)) == words
  claim gaps_in(result).size == 0
  claim turns.are_whole(turns_in(result), rules)
  claim every block in result {
    block is :turn(_) and every spoken in words_in(block) { words.has(spoken) }
  }

  assembled = turns.assemble(words, rules)
  blocks = assembled.map(turn => Block.turn(turn))
  proof flat_map_same(blocks, block => words_in(block), assembled, turn => turn.words)
  blocks
}

spec fn words_in(block: Block) -> [Spoken] {
  match block {
    :turn(turn) => turn.words
    :gap(_) => []
  }
}

spec fn gaps_in(blocks: [Block]) -> [Passage] {
  blocks.flat_map(block => match block {
    :turn(_) => []
    :gap(passage) => [passage]
  })
}

spec fn turns_in(blocks: [Block]) -> [Turn] {
  blocks.flat_map(block => match block {
    :turn(turn) => [turn]
    :gap(_) => []
  })
}

spec fn are_turns_whole(blocks: [Block], rules: Rules) -> Bool {
  every end in 0..blocks.size + 1 {
    every start in 0..end {
      if is_between_gaps(blocks, start, end) {
        turns.are_whole(turns_in(blocks[start..end]), rules)
      }
    }
  }
}

// These blocks are all turns, and there's no turn just before them or just after.
spec fn is_between_gaps(blocks: [Block], start: Int, end: Int) -> Bool {
  0 <= start < end <= blocks.size
    and (start == 0 or blocks[start - 1] is :gap(_))
    and (end == blocks.size or blocks[end] is :gap(_))
    and every at in start..end { blocks[at] is :turn(_) }
}

spec fn are_in_order(passages: [Passage]) -> Bool {
  every later in 0..passages.size {
    every earlier in 0..later { passages[earlier].span.start <= passages[later].span.start }
  }
}

// All that stands above a gap was said before its passage, and all that's below was said after.
spec fn are_gaps_in_place(blocks: [Block]) -> Bool {
  every below in 0..blocks.size {
    every above in 0..below { may_precede(blocks[above], blocks[below]) }
  }
}

spec fn may_precede(above: Block, below: Block) -> Bool {
  match (above, below) {
    (:turn(turn), :gap(passage)) => every spoken in turn.words {
      spoken.word.span.end <= passage.span.start
    }
    (:gap(passage), :turn(turn)) => every spoken in turn.words {
      passage.span.end <= spoken.word.span.start
    }
    else => true
  }
}

// Each passage that's closed on `day` keeps at least one word from the public.
pub spec fn all_hold_words(passages: [Passage], words: [Spoken], day: time.Date) -> Bool {
  every passage in passages {
    passage.until < day or any spoken in words { not is_clear_of(spoken.word.span, passage.span) }
  }
}

spec fn is_open(word: Span, passages: [Passage], day: time.Date) -> Bool {
  every passage in passages { passage.until < day or is_clear_of(word, passage.span) }
}

// A word may end just as a closed passage starts, or start as it ends, unless it has no length.
spec fn is_clear_of(word: Span, passage: Span) -> Bool {
  if word.start == word.end {
    word.end < passage.start or passage.end < word.start
  } else {
    word.end <= passage.start or passage.end <= word.start
  }
}
