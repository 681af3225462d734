// Calls in which very small numbers turn up, and ordinary ones to compare them with.
// bench/pace.stet times them, and bench/answers.stet checks what they return.
import pagerank { Builder, Graph, Outcome, Settings, ShortlistOutcome }

// A graph, and the arguments to rank it or get a short list with.
pub data Request {
  graph: Frozen<Graph<Int>>,
  settings: Settings = Settings {},
  restart: Map<Int, F64>,
  start: Map<Int, F64>? = none,
  boosts: Map<Int, F64>? = none,
}

pub fn Request.rank(self) -> Outcome<Int> { @graph.rank(@settings, @restart, @start) }

pub fn Request.best_ten(self) -> ShortlistOutcome<Int> {
  @graph.shortlist(10, @settings, @restart, @start, boosts: @boosts)
}

// Each of these returns the same request, with one change.
pub fn Request.cold(self) -> Request { Request { ..self, start: none } }

pub fn Request.unboosted(self) -> Request { Request { ..self, boosts: none } }

pub fn Request.with_budget(self, max_passes: Int) -> Request {
  Request { ..self, settings: Settings { ..@settings, max_passes } }
}

const goods = 10_000

// The goods are in aisles of 100, and each mostly sells with its partner.
fn shop(aisle_weight: F64 = 1.0) -> Builder<Int> {
  var builder = Builder<Int>.new()
  for good in 0..goods {
    builder.add_link(good, good ^ 1, 30.0)
    for step in 2..=10 {
      builder.add_link(good, good / 100 * 100 + (good + step) % 100, aisle_weight)
    }
  }

  builder
}

fn only(node: Int) -> Map<Int, F64> { Map<Int, F64>.of_pairs([(node, 1.0)]) }

// Good 100 gets 1, and each other good gets its amount.
fn one_and_the_rest(amount: fn(Int) -> F64) -> Map<Int, F64> {
  Map.of_pairs(
    List.filled_by(goods, good => (Int(good), if good == 100 { 1.0 } else { amount(good) }))
  )
}

// Returns the requests of customers 1 to 41. Customer n bought good 100 n, and starts from the
// scores of the one before, so what's left of the earlier scores fades a little in each run.
pub fn customer_after_customer() -> List<Request> {
  graph = Frozen.of(shop().build())
  var start = graph.rank().best_effort().scores, requests = List<Request>()
  for customer in 1..=41 {
    request = Request { graph, restart: only(100 * customer), start }
    start = request.rank().best_effort().scores
    requests.push(request)
  }

  requests
}

// All but two of the scores fade away within this one run.
pub fn warm_start_at_a_high_damping() -> Request {
  size = 50_000
  var builder = Builder<Int>.new()
  builder.add_link(0, 1)
  builder.add_link(1, 0)
  for node in 2..size {
    builder.add_link(node, node, 30.0)
    builder.add_link(node, 0, 20.0)
    for step in 1..=8 { builder.add_link(node, (node + step) % size) }
  }

  (graph, settings) = (Frozen.of(builder.build()), Settings { damping: 0.99 })
  Request { graph, settings, restart: only(0), start: graph.rank(settings).best_effort().scores }
}

pub type Way = start | restart | links

pub const ordinary_trace = 1e-20
pub const tiny_traces: [F64] = [1e-300, 1e-305, 1e-315]

// A customer bought good 100, and every other good gets a trace in one way.
pub fn with_traces(way: Way, amount: F64) -> Request {
  var builder = shop()
  if way is :links {
    for good in 0..goods { builder.add_link(100, good, amount) }
  }

  spread = one_and_the_rest(_ => amount)
  Request {
    graph: Frozen.of(builder.build()),
    restart: if way is :restart { spread } else { only(100) },
    start: if way is :start { spread } else { none },
  }
}

// How large each kind of number in a request is.
pub data Sizes { links: F64, restart: F64, start: F64, damping: F64, boosts: F64 }

pub fn with_sizes(sizes: Sizes) -> Request {
  Request {
    graph: Frozen.of(shop(sizes.links).build()),
    settings: Settings { damping: sizes.damping },
    restart: one_and_the_rest(good => varied(sizes.restart, good)),
    start: one_and_the_rest(good => varied(sizes.start, good)),
    boosts: one_and_the_rest(good => varied(sizes.boosts, good)),
  }
}

// Returns between `size` and twice that.
fn varied(size: F64, good: Int) -> F64 { size * (1.0 + F64(good * 31 % 101) / 101.0) }
