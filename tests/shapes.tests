// Checks the bound on generated graphs of up to 300 nodes, in shapes that four nodes can't take.

import math
import pagerank { Builder, Graph, Outcome, Settings }
import random
import ./exact
import ./helpers { numbered }
import ./plain_list

type Shape = sparse | hubs | mostly_dead_ends | two_sides | ring_with_tails | chain

type NodeCount = Int where 2 <= it <= 300

data Sample { links: List<(Int, Int, F64)>, restart: List<F64>, start: List<F64>? }

fn Sample.new(shape: Shape, count: NodeCount, seed: u32) -> Sample {
  var rng = random.new(seed), links = List<(Int, Int, F64)>()
  ring = 1 + rng.below(min(count, 12))
  for node in 0..count {
    targets: List<Int> = match shape {
      :sparse => List.filled_by(rng.below(5), _ => rng.below(count))
      :hubs => if node < 2 { List.filled_by(count, at => at) } else { [0, rng.below(2)] }
      :mostly_dead_ends => if node % 16 == 0 { [rng.below(count)] } else { [] }
      :two_sides => List.filled_by(3, _ => 2 * rng.below(count / 2) + 1 - node % 2)
      :ring_with_tails => if node < ring { [(node + 1) % ring] } else { [rng.below(node)] }
      :chain => if node + 1 < count { [node + 1] } else { [] }
    }

    for target in targets { links.push((node, target, weight(edit rng))) }
  }

  rng.shuffle(edit links)
  restart = if rng.below(2) == 0 { List.filled(count, 1.0) } else { weights(edit rng, count) }
  Sample { links, restart, start: if rng.below(2) == 0 { none } else { weights(edit rng, count) } }
}

// One weight in 32 is 0, and a quarter are spread over 120 powers of two.
fn weight(edit rng: random.Rng) -> F64 {
  if rng.below(32) == 0 { return 0.0 }
  rng.float().ldexp(if rng.below(4) == 0 { rng.between(-60, 60) } else { 0 })
}

// About half of these are 0, but not all.
fn weights(edit rng: random.Rng, count: Size) -> List<F64> {
  var drawn = List.filled_by(count, _ => if rng.below(2) == 0 { 0.0 } else { weight(edit rng) })
  drawn[rng.below(count)] = 1.0
  drawn
}

fn Sample.graph(self) -> Graph<Int> {
  var builder = Builder<Int>.new()
  for node in 0..@restart.size { builder.add_node(node) }
  for (source, target, amount) in @links { builder.add_link(source, target, amount) }
  builder.build()
}

// Ranks the sample, and expects its scores to be all that a result promises.
fn Sample.checked_rank(self, settings: Settings) -> Outcome<Int> {
  start = @start.map(numbered)
  outcome = @graph().rank(settings, numbered(@restart), start)

  ranking = outcome.best_effort()
  scores = ranking.scores.values()
  expect exact.vouches_for(@links, @restart, settings.damping, scores, ranking.error_bound)
  expect scores.all(score => score >= 0.0) and math.exact_sum(scores).is_near(1.0, 1e-14)
  if @start is none {
    reached = @reachable()
    expect every node, score in scores { reached[node] or score == 0.0 }
  }

  outcome
}

// Says for each node whether a walker can get there.
fn Sample.reachable(self) -> List<Bool> {
  var reached = @restart.map(amount => amount > 0.0), has_grown = true
  while has_grown {
    has_grown = false
    for (source, target, amount) in @links {
      if amount > 0.0 and reached[source] and not reached[target] {
        reached[target] = true
        has_grown = true
      }
    }
  }

  reached
}

type Budget = Int where 1 <= it <= 100

test "the bound holds wherever the budget ends" (
  shape: Shape,
  count: NodeCount,
  seed: u32,
  max_passes: Budget,
) {
  damping = [0.3, 0.85, 0.999, 0.9999999999999999][seed % 4]
  _ = Sample(shape, count, seed).checked_rank(Settings { damping, tolerance: 0.0, max_passes })
}

test "the bound holds at the rounding limit" (shape: Shape, count: NodeCount, seed: u32) {
  settings = Settings { damping: [0.5, 0.85][seed % 2], tolerance: 0.0 }
  expect Sample(shape, count, seed).checked_rank(settings) is :rounding_limit(_)
}

type SmallCount = Int where 2 <= it <= 40

// Exact arithmetic would take up to 33 / (1 - damping) passes to get that far.
fn patient(damping: F64, tolerance: F64) -> Settings {
  Settings { damping, tolerance, max_passes: (40.0 / (1.0 - damping)).to_int_clamped() }
}

test "at a high damping, a tolerance of 0 ends at the rounding limit" (
  shape: Shape,
  count: SmallCount,
  seed: u32,
) {
  damping = [0.99, 0.997, 0.999][seed % 3]
  expect Sample(shape, count, seed).checked_rank(patient(damping, 0.0)) is :rounding_limit(ranking)
    and ranking.error_bound <= 2.0 * 1.43e-14 / (1.0 - damping)
}

test "at a high damping, a tolerance of twice the rounding limit is met" (
  shape: Shape,
  count: SmallCount,
  seed: u32,
) {
  damping = [0.99, 0.997, 0.999][seed % 3]
  settings = patient(damping, 2.0 * 1.43e-14 / (1.0 - damping))
  expect Sample(shape, count, seed).checked_rank(settings) is :converged(_)
}

type RingSize = Int where 1 <= it <= 4
type Repeats = Int where 20 <= it <= 33

// Equal terms tend to round the same way, so their errors pile up where drawn ones would cancel.
fn repeated_links(ring: RingSize, repeats: Repeats, first_weight: u8) -> Sample {
  var links: List<(Int, Int, F64)> = [(ring, 0, 1.0)]
  for node in 0..ring {
    links.push((node, (node + 1) % ring, F64(first_weight)))
    links.grow_by(repeats, (node, (node + 1) % ring, 1.0))
  }

  Sample { links, restart: List.filled(ring + 1, 1.0), start: none }
}

test "twice the rounding limit is met where a link is repeated many times" (
  ring: RingSize,
  repeats: Repeats,
  first_weight: u8,
) {
  sample = repeated_links(ring, repeats, first_weight)
  for damping in [0.85, 0.99] {
    expect sample.checked_rank(patient(damping, 2.0 * 1.43e-14 / (1.0 - damping))) is :converged(_)
  }
}

// Draws a damping, and tolerances on each side of the rounding limit, with most just above it.
fn Sample.check_stopping(self, seed: u32) {
  var rng = random.new(seed)
  damping = [0.5, 0.85, 0.99, 0.99 * rng.float()][rng.below(4)]
  max_passes = (100.0 / (1.0 - damping)).to_int_clamped()
  for times_limit in [3.0 * rng.float(), 1.0 + rng.float() / 4.0, 1.0 + rng.float() / 100.0] {
    tolerance = times_limit * 1.42e-14 / (1.0 - damping)
    expect @checked_rank(Settings { damping, tolerance, max_passes }) is not :out_of_passes(_)
  }
}

test "a run stops by itself, whatever its tolerance" (shape: Shape, count: SmallCount, seed: u32) {
  Sample(shape, count, seed).check_stopping(seed)
}

test "a run stops by itself, whatever its tolerance, where a link is repeated many times" (
  ring: RingSize,
  repeats: Repeats,
  first_weight: u8,
  seed: u32,
) {
  repeated_links(ring, repeats, first_weight).check_stopping(seed)
}

type ShortBudget = Int where 1 <= it <= 30

test "on larger graphs, a short list matches the slow model, with boosts and without" (
  shape: Shape,
  count: NodeCount,
  seed: u32,
  budget: ShortBudget,
) {
  var rng = random.new(seed)
  sample = Sample(shape, count, seed)
  (damping, length) = ([0.3, 0.85, 0.9999999999999999][rng.below(3)], [1, 3, 40][rng.below(3)])
  leave_out = List.filled_by(count / 4, _ => Int(rng.below(count)))
  reached = sample.reachable()
  candidates = List
    .filled_by(count, node => Int(node))
    .filter(node => reached[node] and not leave_out.has(node))

  (graph, restart, start) = (sample.graph(), numbered(sample.restart), sample.start.map(numbered))
  settings = Settings { damping, max_passes: budget }
  drawn = List.filled_by(1 + rng.below(count), _ => (Int(rng.below(count)), boost(edit rng)))
  for boosts in [Map<Int, F64>(), Map.of_pairs(drawn)] {
    expect graph.shortlist(length, settings, restart, start, leave_out, boosts: boosts)
      == plain_list.shortlist(candidates, length, boosts, budget, max_passes => {
        graph.rank(Settings { damping, max_passes }, restart, start)
      })
  }
}

// Most are from 1/2 to 3/2, but one in 16 may be as large or as small as a float can be.
fn boost(edit rng: random.Rng) -> F64 {
  (0.5 + rng.float()).ldexp(if rng.below(16) == 0 { rng.between(-1073, 1023) } else { 0 })
}
