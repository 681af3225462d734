// Checks that tiny scores and weights don't slow a pass down. It takes a clock to see that, since
// such a pass does no more work. A processor is just far slower at some of it. test/pace.sh runs
// this.
import pagerank { Builder, Graph, Outcome, Settings }
import random

// The fault that this looks for makes a pass take ten to fifty times as long.
const most_slowdown = 3.0

data Slowdown { call: Text, factor: F64 }

fn main() -> u8 {
  slowdowns =
    customer_after_customer() + one_start_at_a_high_damping() + tiny_weights() + drawn_sizes()
  slow = slowdowns.filter(slowdown => slowdown.factor > most_slowdown)
  for slowdown in slow {
    Console.print("{slowdown.call}: a pass took {slowdown.factor.to_fixed(1)} times as long")
  }

  Console.print("{slow.size} of {slowdowns.size} calls were slow")
  if slow.is_empty() { 0 } else { 1 }
}

// Each closure makes a call, and returns its passes. A busy machine can only add time, so they take
// turns, and the best time of each counts.
fn compare<E>(
  take call: Text,
  usual: fn() -> Int fails E,
  unusual: fn() -> Int fails E,
) -> Slowdown {
  var best_usual = F64.infinity(), best_unusual = F64.infinity()
  for _ in 0..5 {
    best_usual = min(best_usual, time_per_pass(usual))
    best_unusual = min(best_unusual, time_per_pass(unusual))
    if best_unusual <= most_slowdown * best_usual { break }
  }

  Slowdown { call, factor: best_unusual / best_usual }
}

fn time_per_pass<E>(call: fn() -> Int fails E) -> F64 {
  started = Clock.monotonic()
  passes = call()
  (Clock.monotonic() - started).float_seconds() / F64(passes)
}

const goods = 10_000

// The goods are in aisles of 100, and each mostly sells with its partner.
fn shop(aisle_weight: F64 = 1.0) -> Builder<Int> {
  var builder = Builder<Int>.new()
  for good in 0..goods {
    builder.add_link(good, good ^ 1, 30.0)
    for step in 2..=10 {
      builder.add_link(good, good / 100 * 100 + (good + step) % 100, aisle_weight)
    }
  }

  builder
}

fn only(node: Int) -> Map<Int, F64> { Map<Int, F64>.of_pairs([(node, 1.0)]) }

// Returns the passes of a run that has to converge, and give these nodes these scores.
fn checked(outcome: Outcome<Int>, expected: [(Int, Str)]) -> Int {
  :converged(ranking) = outcome else panic("a run didn't converge")
  for (node, score) in expected {
    if ranking.scores[node].to_fixed(6) != score { panic("a score is wrong") }
  }

  ranking.passes
}

// What's left of the earlier customers' scores fades a little in each run.
fn customer_after_customer() -> List<Slowdown> {
  graph = shop().build()
  overall = graph.rank().best_effort().scores
  var start = copy overall, slowdowns = List<Slowdown>()
  for customer in 1..=40 {
    good = 100 * customer
    outcome = graph.rank(restart: only(good), start: start)
    if checked(outcome, [(good, "0.262024")]) != 132 { panic("a customer's passes are wrong") }
    slowdowns.push(
      compare(
        "customer {customer}",
        () => graph.rank(restart: only(100), start: overall).best_effort().passes,
        () => graph.rank(restart: only(good), start: start).best_effort().passes,
      )
    )

    start = outcome.best_effort().scores
  }

  :settled(list) =
    graph.shortlist(10, restart: only(4100), start: start) else panic("the list didn't settle")
  keys = list.entries.map(entry => entry.key)
  if keys != [4100, 4101, 4109, 4108, 4110, 4107, 4106, 4111, 4105, 4104] or list.passes != 55 {
    panic("the list is wrong")
  }

  slowdowns + [
    compare(
      "the next customer's list",
      () => graph.shortlist(10, restart: only(4100)).best_effort().passes,
      () => graph.shortlist(10, restart: only(4100), start: start).best_effort().passes,
    ),
  ]
}

// All but two of the scores fade away within one run.
fn one_start_at_a_high_damping() -> List<Slowdown> {
  size = 50_000
  var builder = Builder<Int>.new()
  builder.add_link(0, 1)
  builder.add_link(1, 0)
  for node in 2..size {
    builder.add_link(node, node, 30.0)
    builder.add_link(node, 0, 20.0)
    for step in 1..=8 { builder.add_link(node, (node + step) % size) }
  }

  (graph, settings) = (builder.build(), Settings { damping: 0.99 })
  overall = graph.rank(settings).best_effort().scores
  expected: [(Int, Str)] = [(0, "0.502513"), (1, "0.497487")]
  [
    compare(
      "a warm start at 0.99",
      () => checked(graph.rank(settings, only(0)), expected),
      () => checked(graph.rank(settings, only(0), overall), expected),
    ),
  ]
}

type Way = start | restart | links

fn tiny_weights() -> List<Slowdown> {
  var slowdowns = List<Slowdown>()
  for way in Way.all {
    usual = Request(way, 1e-20)
    for tiny in [1e-300, 1e-305, 1e-315] {
      unusual = Request(way, tiny)
      slowdowns.push(compare("{way.name} of {tiny}", () => usual.rank(), () => unusual.rank()))
    }
  }

  slowdowns
}

data Request { graph: Graph<Int>, restart: Map<Int, F64>, start: Map<Int, F64>? }

// A customer bought good 100, and every other good gets a tiny amount in one way.
fn Request.new(way: Way, tiny: F64) -> Request {
  var builder = shop()
  if way is :links {
    for good in 0..goods { builder.add_link(100, good, tiny) }
  }

  spread =
    Map.of_pairs(List.filled_by(goods, good => (Int(good), if good == 100 { 1.0 } else { tiny })))
  Request {
    graph: builder.build(),
    restart: if way is :restart { spread } else { only(100) },
    start: if way is :start { spread } else { none },
  }
}

fn Request.rank(self) -> Int {
  passes = checked(@graph.rank(restart: @restart, start: @start), [(100, "0.262024")])
  if passes != 114 { panic("a request's passes are wrong") }
  passes
}

// How large each kind of number in a call is.
data Sizes { links: F64, restart: F64, start: F64, damping: F64, boosts: F64 }

// Numbers that do no harm alone may have a subnormal product, so they're drawn together.
fn drawn_sizes() -> List<Slowdown> {
  var rng = random.new(1), slowdowns = List<Slowdown>()
  usual = Trial(Sizes { links: 0.1, restart: 0.1, start: 0.1, damping: 0.85, boosts: 1.0 })
  for _ in 0..150 {
    sizes = Sizes {
      links: any_size(edit rng),
      restart: any_size(edit rng),
      start: any_size(edit rng),
      damping: if rng.below(4) == 0 { any_size(edit rng) } else { 0.85 },
      boosts: any_size(edit rng),
    }

    unusual = Trial(sizes)
    for call in Call.all {
      passes = unusual.make(call, 30)
      slowdowns.push(
        compare(
          "{call.name}, {sizes}",
          () => usual.make(call, passes),
          () => unusual.make(call, passes),
        )
      )
    }
  }

  slowdowns
}

// A third are ordinary, a third are about the smallest normal float, and the rest are anything.
fn any_size(edit rng: random.Rng) -> F64 {
  (0.5).ldexp(-[rng.below(10), rng.between(990, 1073), rng.below(1074)][rng.below(3)])
}

type Call = ranking | list | boosted_list

data Trial {
  graph: Graph<Int>,
  damping: F64,
  restart: Map<Int, F64>,
  start: Map<Int, F64>,
  boosts: Map<Int, F64>,
}

fn Trial.new(sizes: Sizes) -> Trial {
  Trial {
    graph: shop(sizes.links).build(),
    damping: sizes.damping,
    restart: one_and_the_rest(sizes.restart),
    start: one_and_the_rest(sizes.start),
    boosts: one_and_the_rest(sizes.boosts),
  }
}

// Good 100 gets 1, and the others get between `size` and twice that.
fn one_and_the_rest(size: F64) -> Map<Int, F64> {
  Map.of_pairs(List.filled_by(goods, good => {
    (Int(good), if good == 100 { 1.0 } else { size * (1.0 + F64(good * 31 % 101) / 101.0) })
  }))
}

// Returns the call's passes.
fn Trial.make(self, call: Call, max_passes: Int) -> Int {
  settings = Settings { damping: @damping, max_passes }
  match call {
    :ranking => @graph.rank(settings, @restart, @start).best_effort().passes
    :list => @graph.shortlist(10, settings, @restart, @start).best_effort().passes
    :boosted_list =>
      @graph.shortlist(10, settings, @restart, @start, boosts: @boosts).best_effort().passes
  }
}
