// Checks that tiny scores and weights don't slow a pass down. It takes a clock to see that, since
// such a pass does no more work. A processor is just far slower at some of it. test/pace.sh runs
// this.
import random
import ./requests { Request, Sizes, Way }

// The fault that this looks for makes a pass take ten to fifty times as long. Without it, the worst
// that's been seen is a little over twice as long, on graphs with one link for each node, since
// scores that are spread over a great many powers of ten take longer to add up exactly.
const most_slowdown = 3.0

data Slowdown { title: Text, factor: F64 }

fn main() -> u8 {
  slowdowns = warm_starts() + tiny_traces() + drawn_sizes()
  slow = slowdowns.filter(slowdown => slowdown.factor > most_slowdown)
  for slowdown in slow {
    Console.print("{slowdown.title}: a pass took {slowdown.factor.to_fixed(1)} times as long")
  }

  Console.print("{slow.size} of {slowdowns.size} calls were slow")
  if slow.is_empty() { 0 } else { 1 }
}

fn warm_starts() -> List<Slowdown> {
  customers = requests.customer_after_customer()
  var slowdowns = List<Slowdown>()
  for at, customer in customers[..40] {
    slowdowns.push(compare("customer {at + 1}", :ranking, customers[0], customer))
  }

  (last, fading) = (customers[40], requests.warm_start_at_a_high_damping())
  slowdowns.push(compare("customer 41's list", :list, last.cold(), last))
  slowdowns.push(compare("a warm start at 0.99", :ranking, fading.cold(), fading))
  slowdowns
}

fn tiny_traces() -> List<Slowdown> {
  var slowdowns = List<Slowdown>()
  for way in Way.all {
    usual = requests.with_traces(way, requests.ordinary_trace)
    for amount in requests.tiny_traces {
      unusual = requests.with_traces(way, amount)
      slowdowns.push(compare("{way.name} of {amount}", :ranking, usual, unusual))
    }
  }

  slowdowns
}

// Numbers that do no harm alone may have a subnormal product, so they're drawn together.
fn drawn_sizes() -> List<Slowdown> {
  var rng = random.new(1), slowdowns = List<Slowdown>()
  ordinary =
    requests.with_sizes(Sizes { links: 0.1, restart: 0.1, start: 0.1, damping: 0.85, boosts: 1.0 })
  for _ in 0..150 {
    sizes = Sizes {
      links: any_size(edit rng),
      restart: any_size(edit rng),
      start: any_size(edit rng),
      damping: if rng.below(4) == 0 { any_size(edit rng) } else { 0.85 },
      boosts: any_size(edit rng),
    }

    drawn = requests.with_sizes(sizes)
    slowdowns.push(compare_briefly("ranking, {sizes}", :ranking, ordinary, drawn))
    slowdowns.push(compare_briefly("list, {sizes}", :list, ordinary.unboosted(), drawn.unboosted()))
    slowdowns.push(compare_briefly("boosted list, {sizes}", :list, ordinary, drawn))
  }

  slowdowns
}

// A third are ordinary, a third are about the smallest normal float, and the rest are anything.
fn any_size(edit rng: random.Rng) -> F64 {
  (0.5).ldexp(-[rng.below(10), rng.between(990, 1073), rng.below(1074)][rng.below(3)])
}

type Call = ranking | list

// Compares up to 30 passes. The unusual call may end after very few, so the usual one is held to as
// many, which leaves the same share of their time to setting up.
fn compare_briefly(take title: Text, call: Call, usual: Request, unusual: Request) -> Slowdown {
  passes = passes_of(call, unusual.with_budget(30))
  compare(title, call, usual.with_budget(passes), unusual.with_budget(passes))
}

// A busy machine can only add time, so the two take turns, and the best time of each counts.
fn compare(take title: Text, call: Call, usual: Request, unusual: Request) -> Slowdown {
  var best_usual = F64.infinity(), best_unusual = F64.infinity()
  for _ in 0..5 {
    best_usual = min(best_usual, time_per_pass(call, usual))
    best_unusual = min(best_unusual, time_per_pass(call, unusual))
    if best_unusual <= most_slowdown * best_usual { break }
  }

  Slowdown { title, factor: best_unusual / best_usual }
}

fn time_per_pass(call: Call, request: Request) -> F64 {
  started = Clock.monotonic()
  passes = passes_of(call, request)
  (Clock.monotonic() - started).float_seconds() / F64(passes)
}

fn passes_of(call: Call, request: Request) -> Int {
  match call {
    :ranking => request.rank().best_effort().passes
    :list => request.best_ten().best_effort().passes
  }
}
