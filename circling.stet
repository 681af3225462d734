// Brings scores to rest when rounding keeps them going round in circles.
//
// If walkers go round a cycle, so does any error, and it only fades by the damping d. Once that
// takes away no more than a pass's rounding e adds, the scores stop getting closer. Each pass may
// then change them by about e / (1 - d), which leaves the bound far above its rounding limit.
//
// Their mean is much steadier. A step of the walk is linear, so it moves the mean of n passes'
// scores by the mean of their moves. Those cancel, apart from rounding and the n-th part of how far
// the scores got in all. Nothing says how long a cycle is, so each stretch of passes that's
// averaged is twice as long as the last.
//
// The bound doesn't rest on any of this. A mean is only a start for the next pass, like a warm one.
//
// A run that stalls needs up to 32 more bytes for each node. A warm start doesn't carry a stretch
// over, so runs that are too short to finish one may never converge. On a ring of seven nodes with
// one restart, at a damping of 0.9999, runs of 10 passes still missed the default tolerance after a
// million passes in all, where runs of 20 met it. At 0.99 it happens on a ring of two, with a
// tolerance of 3e-12 and runs of one or two passes.

import ./flushing { are_flushed }
import ./weights { none_negative, normalize }

// Whether a pass's change has shrunk by less than half of what it would in exact arithmetic.
pub fn has_stalled(damping: F64, earlier_change: F64, change: F64) -> Bool {
  change >= earlier_change * (1.0 + damping) / 2.0
}

// The scores of some passes in a row.
pub type Stretch {
  // The scores before the first pass.
  origin: List<F64>,
  // The sum of each pass's scores less the origin. These are small, so they add up accurately.
  offsets: List<F64>,
  passes: Int,
  length: Int,
}
  claim @offsets.size == @origin.size

pub spec fn Stretch.node_count(self) -> Int { @origin.size }

pub fn Stretch.new(origin: [F64], length: Int = 2) -> Stretch {
  Stretch { origin, offsets: List.filled(origin.size, 0.0), passes: 0, length }
}

// Takes in a pass's scores and its change. At the end of the stretch, it replaces the scores with
// the mean if that's steadier, and starts the next stretch.
pub fn Stretch.steady(edit self, edit scores: [F64], change: F64) {
  proved require scores.size == @node_count()

  claim @node_count() == scores.size
  claim if none_negative(old scores) { none_negative(scores) }
  claim if are_flushed(old scores) { are_flushed(scores) }

  var travelled = 0.0
  for node, score in scores {
    @offsets[node] += score - @origin[node]
    travelled += (score - @origin[node]).abs()
  }

  @passes += 1
  if @passes < @length { return }

  // Scores that are still heading somewhere would only be set back by their mean.
  if travelled / F64(@passes) < change / 2.0 and @mean() is some(mean) {
    for node, score in mean { scores[node] = score }
  }

  // No budget is larger than an Int, so no stretch has to be.
  self = Stretch(scores, @length.saturating_mul(2))
}

fn Stretch.mean(self) -> List<F64>? {
  claim if result is some(mean) {
    mean.size == @node_count() and none_negative(mean) and are_flushed(mean)
  }

  var mean = copy @origin
  for node, offset in @offsets { mean[node] = max(mean[node] + offset / F64(@passes), 0.0) }
  if normalize(edit mean) { mean } else { none }
}
