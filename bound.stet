// Works out how far a pass's scores can be from the exact answer.
//
// Write |x| for the sum of a vector's absolute values, d for the damping, G for one step of the
// walk in exact arithmetic, and a for the exact answer, which has G(a) = a. A step hands on the
// fraction d of any difference, so |G(x) - a| <= d |x - a|.
//
// A pass is given scores x, and returns y. It aims at G(n), where n is x scaled to add up to
// exactly one. Say that rounding puts y at most e from G(n). As x came from such a pass or from
// `normalize`, it's also at most e from n. Then
//
//     |y - a| <= e + d |n - a| <= e + d (e + |x - y| + |y - a|)
//     |y - a| <= (d |x - y| + 2e) / (1 - d)
//
// theory.stet proves that much, for any e. The rest is only argued here, and tested.
//
// To find e, note that a pass only adds, multiplies and divides numbers that aren't negative, apart
// from 1 - d, whose inputs are exact. So if no term of a score goes through more than k roundings,
// the score's relative error is at most about k u, where u is 2^-53, and as the scores add up to
// one, so is e. The longest path is that of a walker who follows a link:
//
//      4  the link's share of its node's weight (`normalize`)
//      1  times the score of the link's source
//     31  added to the rest of its block (`block_size`)
//      1  the exact sum of the blocks, rounded
//      3  times d / total, where the total is an exact sum, rounded
//      1  plus the walkers who jump
//     --
//     41
//
// A walker who jumps goes through 11. A number that's flushed to 0 (flushing.stet) loses under
// 1e-150, which happens at most a few times for each node and link. No graph that fits in memory
// has enough of those to add up to another u.

// This is 128 u, which covers 2e with room to spare. It doesn't depend on the graph.
pub const rounding_allowance = 64.0 * F64.epsilon()

// The change was rounded twice, and the formula rounds five more times. This is 16 u.
const upward = 1.0 + 8.0 * F64.epsilon()

// `change` is the total absolute difference between the scores before and after the last pass.
pub fn error_bound(damping: F64, change: F64) -> F64 {
  // Two lists of scores differ by at most 2, and rounding. 1e-14 is just over 2e.
  claim if 0.0 <= damping < 1.0 and 0.0 <= change <= 3.0 {
    1e-14 <= result * (1.0 - damping) - damping * change <= 3e-14
  }

  // This is the rounding limit that callers are told of.
  claim if 0.0 <= damping < 1.0 and change == 0.0 {
    1.42e-14 <= result * (1.0 - damping) <= 1.43e-14
  }

  (damping * change + rounding_allowance) / (1.0 - damping) * upward
}
