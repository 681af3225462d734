// Counts the spans that are above or below each of a list's, without comparing every pair.
//
// A large boost makes a wide span, so those that are above an entry needn't be next to each other
// in any one order, and a binary search alone can't count them.

import ./heights { Height, Span }
import ./tally { Tally }

// Says for each entry how many rivals are above it. Both lists have their highest first.
pub fn count_above(entries: [Span], rivals: [Span]) -> List<Int> {
  var by_low = copy rivals
  by_low.sort_by_int(rival => -rival.low)

  // The tally has the rank of each rival whose low end is above the current entry's height.
  var tally = Tally(rivals.size), added = 0, counts = List<Int>()
  for entry in entries {
    while added < by_low.size and by_low[added].low > entry.height {
      tally.add(rank(rivals, by_low[added].height))
      added += 1
    }

    counts.push(tally.count_below(rank(rivals, entry.high)))
  }

  counts
}

// The same, for the rivals that are below each entry.
pub fn count_below(entries: [Span], rivals: [Span]) -> List<Int> {
  count_above(upside_down(entries), upside_down(rivals)).reversed()
}

// Returns how many rivals are higher than this.
fn rank(rivals: [Span], height: Height) -> Int {
  rivals.partition_point(rival => rival.height > height)
}

fn upside_down(spans: [Span]) -> List<Span> {
  spans.reversed().map(span => Span { low: -span.high, height: -span.height, high: -span.low })
}
