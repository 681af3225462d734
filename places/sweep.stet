// Counts the spans that are above or below each of a list's, without comparing every pair.
//
// A large boost makes a wide span, so those that are above an entry needn't be next to each other
// in any one order, and a binary search alone can't count them.

import ./heights { Height, Span }
import ./tally { Tally }

// Says for each entry how many rivals are above it. Both lists have their highest first.
pub fn count_above(entries: [Span], rivals: [Span]) -> List<Int> {
  proved require heights_fall(entries), heights_fall(rivals), rivals.size <= u32.max_value()

  claim terminates
  claim never panics
  claim result.size == entries.size
    and every at, entry in entries { result[at] == rivals.count(rival => rival.is_above(entry)) }

  var by_low = copy rivals
  by_low.sort_by_int(rival => -rival.low)

  // For each rival whose low end is above the current entry's height, the tally has the number of
  // rivals that are higher than it.
  var tally = Tally(u32(rivals.size)), added = 0, counts = List<Int>()
  for at, entry in entries {
    invariant tally.numbers == by_low[..added].map(rival => higher(rivals, rival.height))
    invariant every rival in by_low[..added] { at > 0 and rival.low > entries[at - 1].height }
    invariant counts.size == at and every done, count in counts {
      count == rivals.count(rival => rival.is_above(entries[done]))
    }

    while added < by_low.size and by_low[added].low > entry.height {
      decreases by_low.size - added
      invariant tally.numbers == by_low[..added].map(rival => higher(rivals, rival.height))

      tally.add(count_higher(rivals, by_low[added].height))
      added += 1
    }

    // The rivals that are left have lower low ends, so none of them is above this entry.
    prove every rival in by_low[added..] { rival.low <= entry.height }
    proof the_tally_has_those_above(rivals, by_low, added, entry)
    counts.push(tally.count_below(count_higher(rivals, entry.high)))
  }

  counts
}

// The same, for the rivals that are below each entry.
pub fn count_below(entries: [Span], rivals: [Span]) -> List<Int> {
  proved require heights_fall(entries), heights_fall(rivals), rivals.size <= u32.max_value()

  claim terminates
  claim never panics
  claim result.size == entries.size
    and every at, entry in entries { result[at] == rivals.count(rival => entry.is_above(rival)) }

  prove every at, entry in entries {
    upside_down(rivals).count(rival => rival.is_above(upside_down(entries)[entries.size - 1 - at]))
      == rivals.count(rival => entry.is_above(rival))
  }

  count_above(upside_down(entries), upside_down(rivals)).reversed()
}

// Returns how many rivals are higher than this.
fn count_higher(rivals: [Span], height: Height) -> Int {
  proved require heights_fall(rivals)

  claim terminates
  claim never panics
  claim result == higher(rivals, height)

  rivals.partition_point(rival => rival.height > height)
}

fn upside_down(spans: [Span]) -> List<Span> {
  claim never panics
  claim result == spans.reversed().map(span => flipped(span))
  claim if heights_fall(spans) { heights_fall(result) }

  spans.reversed().map(span => flipped(span))
}

fn flipped(span: Span) -> Span {
  Span { low: -span.high, height: -span.height, high: -span.low }
}

// The claims above use these definitions.

pub spec fn heights_fall(spans: [Span]) -> Bool {
  every j in 0..spans.size {
    every i in 0..j { spans[i].height >= spans[j].height }
  }
}

spec fn higher(rivals: [Span], height: Int) -> Int { rivals.count(rival => rival.height > height) }

proof fn the_tally_has_those_above(rivals: [Span], by_low: [Span], added: Int, entry: Span) {
  require is_permutation(by_low, rivals), 0 <= added <= by_low.size
  require every rival in by_low[..added] { rival.low > entry.height }
  require every rival in by_low[added..] { rival.low <= entry.height }

  spec tallied = by_low[..added].map(rival => higher(rivals, rival.height))
  claim tallied.count(number => number < higher(rivals, entry.high))
    == rivals.count(rival => rival.is_above(entry))

  prove every rival in by_low[..added] {
    (higher(rivals, rival.height) < higher(rivals, entry.high)) == rival.is_above(entry)
  }

  prove by_low[added..].count(rival => rival.is_above(entry)) == 0
}
