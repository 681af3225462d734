// Power iteration over numbered nodes.

import math
import ./bound { error_bound }
import ./circling { Stretch, has_stalled }
import ./flushing { are_flushed, flush }
import ./places/comparing { are_below }
import ./places/contest { Contest }
import ./sums
import ./transitions { Transitions, leads_to }
import ./weights { none_negative }

pub data Settings {
  // The chance that a walker follows a link and doesn't restart. It's at least 0, and below 1.
  damping: F64 = 0.85,
  // The run stops once its bound on the total absolute error is at most this.
  tolerance: F64 = 1e-9,
  // The iteration budget. It's at least 1, since a bound comes from a pass.
  max_passes: Int = 10_000,
}

pub type Ending = settled | converged | out_of_passes | rounding_limit

pub data Run { scores: List<F64>, error_bound: F64, passes: Int, ending: Ending }

// The settings have to be valid, and `restart` and `start` have to come from `normalize`. A contest
// can end the run sooner, and has no other effect on it.
pub fn run(
  moves: Transitions,
  restart: [F64],
  take start: List<F64>,
  settings: Settings,
  contest: read Contest? = none,
) -> Run {
  require restart.size == start.size, settings.max_passes >= 1
  proved require restart.size == moves.node_count()
  proved require 0.0 <= settings.damping < 1.0, none_negative(restart), none_negative(start)
  proved require are_flushed(restart), are_flushed(start)
  proved require if contest is some(watched) { are_below(watched.candidates, restart.size) }

  claim terminates
  claim never panics except [sums.not_negative, sums.positive, sums.check_total]
  claim result.scores.size == restart.size
  claim 1 <= result.passes <= settings.max_passes
  claim (result.ending is :settled)
    == (contest is some(watched) and watched.is_settled(result.scores, result.error_bound))
  claim if result.ending is not :settled {
    (result.ending is :converged) == (result.error_bound <= settings.tolerance)
      and (result.ending is :out_of_passes)
        == is_unfinished(settings, result.passes, result.error_bound)
  }

  claim if result.ending is :out_of_passes { result.passes == settings.max_passes }

  // Whatever the tolerance, nobody is told to carry on from a long run that has little to gain.
  claim if result.ending is :out_of_passes {
    F64(result.passes) < 50.0 / (1.0 - settings.damping)
      or not result.error_bound <= 2.0 * error_bound(settings.damping, 0.0)
  }

  claim shuns_outsiders(moves, restart, result.scores)
  claim none_negative(result.scores) and sums.adds_up_to_one(result.scores)

  // It counts every pass, and each is a step of the walk that was asked for.
  claim pass.calls.size == result.passes
  claim before pass(followed, jumps, damping, _, _) {
    identical((followed, jumps, damping), (moves, restart, settings.damping))
  }

  // The scores are just as the last pass left them, and the bound is for how far it moved them.
  claim last pass(scores: given, next: left) returned _
    and identical(result.scores, left)
    and identical(result.error_bound, error_bound(settings.damping, distance(left, given)))

  // It never goes on from a pass that met the tolerance or reached the rounding limit.
  claim before pass(_, _, _, _, _) {
    not pass called
      or (last consume_distance(_, _) returned change
        and is_unfinished(settings, pass.calls.size, error_bound(settings.damping, change)))
  }

  // It asks after every pass whether its contest is settled, and never goes on if it is.
  claim Contest.is_settled.calls.size == if contest is none { 0 } else { result.passes }
  claim before pass(_, _, _, _, _) {
    every Contest.is_settled(_, _, _) returned is_settled { not is_settled }
  }

  claim before Contest.is_settled(asked, judged, bound) {
    contest is some(watched)
      and identical(asked, watched)
      and last pass(scores: given, next: left) returned _
      and identical((judged, bound), (left, error_bound(settings.damping, distance(left, given))))
  }

  var scores = take start, next = List.filled(restart.size, 0.0), passes = 0
  var earlier_change = F64.infinity(), stretch: Stretch? = none
  loop {
    decreases settings.max_passes - passes
    invariant if stretch is some(current) { current.node_count() == scores.size }

    pass(moves, restart, settings.damping, scores, edit next)
    passes += 1
    swap(edit scores, edit next)
    change = consume_distance(scores, edit next)

    bound = error_bound(settings.damping, change)
    is_settled = contest is some(watched) and watched.is_settled(scores, bound)
    if reason_to_stop(settings, passes, bound, is_settled) is some(ending) {
      sums.check_total(scores)
      return Run { scores, error_bound: bound, passes, ending }
    }

    // This has to come after the return, since the bound is only for the scores that the pass gave.
    if edit stretch is some(current) {
      current.steady(edit scores, change)
    } else if has_stalled(settings.damping, earlier_change, change) {
      stretch = Stretch(scores)
    }

    earlier_change = change
  }
}

// After this many times 1 / (1 - damping) passes, under e^-50 of the first error is left. So only
// rounding can still be holding the bound up.
const patience = 50.0

fn reason_to_stop(settings: Settings, passes: Int, bound: F64, is_settled: Bool) -> Ending? {
  if is_settled { return :settled }
  if bound <= settings.tolerance { return :converged }

  // No pass can bring the bound below this, and rounding may hold it at up to twice as much.
  rounding_limit = error_bound(settings.damping, 0.0)
  is_overdue = F64(passes) >= patience / (1.0 - settings.damping)
  if bound <= 2.0 * rounding_limit and (settings.tolerance < rounding_limit or is_overdue) {
    return :rounding_limit
  }

  // This comes last, since it tells the caller that more passes may help.
  if passes >= settings.max_passes { return :out_of_passes }
  none
}

// Takes one step of the walk from `scores`, and writes it to `next`. bound.stet counts the
// roundings here, so a change to this arithmetic needs a recount.
fn pass(moves: Transitions, restart: [F64], damping: F64, scores: [F64], edit next: [F64]) {
  require scores.size == restart.size, next.size == restart.size
  proved require restart.size == moves.node_count()

  // A number under the flush limit would slow this pass down, or the next one.
  proved require are_flushed(restart), are_flushed(scores)
  claim are_flushed(next)

  // It reads each node's links once, and the dead ends once. test/linear.sh counts all of its work.
  claim Transitions.inflow.calls.size == next.size and Transitions.stranded.calls.size == 1

  // The walkers at dead ends are shared out with those who restart, by the same weights.
  spec following = flush(damping / math.exact_sum(scores))
  spec jumping = following * moves.stranded(scores) + (1.0 - damping)
  claim every node in 0..next.size {
    identical(
      next[node],
      flush(following * flush(moves.inflow(node, scores)) + jumping * restart[node]),
    )
  }

  claim shuns_outsiders(moves, restart, next)
  claim if 0.0 <= damping < 1.0 and none_negative(restart) and none_negative(scores) {
    none_negative(next)
  }

  // Dividing by the total keeps its rounding from building up over many passes.
  follow = flush(damping / sums.positive(math.exact_sum(scores)))
  jump = follow * moves.stranded(scores) + (1.0 - damping)
  for node in 0..next.size {
    invariant if 0.0 <= damping < 1.0 and none_negative(restart) and none_negative(scores) {
      none_negative(next[..node])
    }

    proof nothing_from_nothing(follow, jump, restart[node])

    next[node] = flush(follow * flush(moves.inflow(node, scores)) + jump * restart[node])
  }
}

// Returns the total absolute difference, and uses `earlier` as its scratch space.
fn consume_distance(scores: [F64], edit earlier: [F64]) -> F64 {
  require earlier.size == scores.size

  claim identical(result, distance(scores, old earlier))

  for node, score in scores { earlier[node] = (score - earlier[node]).abs() }
  math.exact_sum(earlier)
}

// The claims above use these definitions.

spec fn distance(a: [F64], b: [F64]) -> F64 {
  math.exact_sum(range_list(0, a.size).map(node => (a[node] - b[node]).abs()))
}

// Nobody gets to a node that has no restart weight, and that no link leads to.
pub spec fn shuns_outsiders(moves: Transitions, restart: [F64], scores: [F64]) -> Bool {
  scores.size == restart.size and every node in 0..restart.size {
    if restart[node] == 0.0 and not leads_to(moves.links, node) { not scores[node] > 0.0 }
  }
}

// This bound is within twice the best that a pass could give, and either no pass could meet the
// tolerance, or the run has had long enough to.
pub spec fn is_at_limit(settings: Settings, passes: Int, bound: F64) -> Bool {
  limit = error_bound(settings.damping, 0.0)
  bound <= 2.0 * limit
    and (settings.tolerance < limit or F64(passes) >= 50.0 / (1.0 - settings.damping))
}

pub spec fn is_unfinished(settings: Settings, passes: Int, bound: F64) -> Bool {
  not bound <= settings.tolerance and not is_at_limit(settings, passes, bound)
}

proof fn nothing_from_nothing(follow: F64, jump: F64, weight: F64) {
  claim if weight == 0.0 { not follow * 0.0 + jump * weight > 0.0 }
}
