// Compares the package with the exact answer, on generated graphs.

import math
import pagerank { Builder, Graph, Outcome, Settings }
import random
import ./exact
import ./helpers { numbered }
import ./plain_list

const node_count = 4

type Node = Int where 0 <= it < node_count

table Weight | value: F64 {
  zero       | 0.0
  one        | 1.0
  tenth      | 0.1
  seven      | 7.0
  negligible | 1e-17
  smallest   | 5e-324
  largest    | 1.7976931348623157e308
}

table Damping | value: F64 {
  usual       | 0.85
  off         | 0.0
  slight      | 1e-300
  half        | 0.5
  high        | 0.99
  very_high   | 0.999999
  highest     | 0.9999999999999999
}

table Tolerance | value: F64 {
  usual         | 1e-9
  zero          | 0.0
  fine          | 1e-13
  coarse        | 0.01
}

type Budget = Int where 1 <= it <= 300

data Case {
  links: List<(Node, Node, Weight)>,
  damping: Damping,
  tolerance: Tolerance,
  budget: Budget,
}

fn Case.graph(self) -> Graph<Int> {
  var builder = Builder<Int>.new()
  for node in 0..node_count { builder.add_node(node) }
  for (source, target, weight) in @links { builder.add_link(source, target, weight.value) }
  builder.build()
}

fn Case.settings(self) -> Settings {
  Settings { damping: @damping.value, tolerance: @tolerance.value, max_passes: @budget }
}

fn Case.solve(self, restart: [F64]) -> exact.Exact {
  links = @links.map(((source, target, weight)) => (Int(source), Int(target), weight.value))
  exact.solve(links, restart, @damping.value)
}

// Expects all that a result promises.
fn Case.check(self, outcome: Outcome<Int>, restart: [F64]) {
  ranking = outcome.best_effort()
  scores = ranking.scores.values()
  expect @solve(restart).is_within(ranking.error_bound, scores)
  expect scores.all(score => score >= 0.0) and math.exact_sum(scores).is_near(1.0, 1e-14)
  expect (outcome is :converged(_)) == (ranking.error_bound <= @tolerance.value)
  expect 1 <= ranking.passes <= @budget
  if outcome is :out_of_passes(_) { expect ranking.passes == @budget }
}

test "global scores are within their bound" (case: Case) {
  case.check(case.graph().rank(case.settings()), [1.0; node_count])
}

test "passes that a run doesn't need make no difference to its result" (case: Case) {
  outcome = case.graph().rank(case.settings())
  just_enough = Settings { ..case.settings(), max_passes: outcome.best_effort().passes }
  expect case.graph().rank(just_enough) == outcome
}

test "the bound holds after every pass, where the error fades as slowly as it can" {
  // Node 0 barely leaks into node 1, so each change is the last one times about the damping.
  case = Case {
    links: [(0, 0, :seven), (0, 1, :tenth), (1, 1, :one), (2, 2, :one), (3, 3, :one)],
    damping: each(Damping.usual, :highest),
    tolerance: :zero,
    budget: each(1, 2, 3, 10, 50, 150, 200, 300),
  }

  case.check(case.graph().rank(case.settings()), [1.0; node_count])
}

type Weights = [Weight; node_count]

fn values(weights: Weights) -> List<F64> { weights.map(weight => weight.value) }

fn by_node(weights: Weights) -> Map<Int, F64> { numbered(values(weights)) }

test "personalised scores are within their bound" (case: Case, restart: Weights) {
  if restart.all(weight => weight == :zero) {
    expect case.graph().rank(case.settings(), by_node(restart)) fails :nowhere_to_restart
    return
  }

  case.check(case.graph().rank(case.settings(), by_node(restart)), values(restart))
}

test "a warm start is within its bound of the answer that a cold one approaches" (
  case: Case,
  restart: Weights,
  start: Weights,
) {
  case.check(case.graph().rank(case.settings(), start: by_node(start)), [1.0; node_count])
  if restart.any(weight => weight != :zero) {
    case.check(
      case.graph().rank(case.settings(), by_node(restart), by_node(start)),
      values(restart),
    )
  }
}

test "the bound is tight where the error only fades by the damping" (passes: Budget) {
  // The walker starts at node 1, which it leaves only by restarting.
  case = Case {
    links: [(0, 0, :one), (1, 1, :one)],
    damping: :high,
    tolerance: :zero,
    budget: passes,
  }

  restart: Weights = [:one, :zero, :zero, :zero]
  outcome =
    case.graph().rank(case.settings(), by_node(restart), by_node([:zero, :one, :zero, :zero]))
  case.check(outcome, values(restart))
  expect outcome.best_effort().error_bound.is_near(2.0 * (0.99).powi(passes), 1e-11)
}

test "the bound holds down to the rounding limit, with many blocks of links" (seed: u32) {
  var rng = random.new(seed), links = List<(Node, Node, Weight)>()
  for _ in 0..400 {
    weight = rng.choice([Weight.one, :tenth, :seven, :negligible]) else panic("there are four")
    links.push((rng.below(node_count - 1), rng.below(node_count), weight))
  }

  case = Case { links, damping: each(Damping.half, :very_high), tolerance: :zero, budget: 300 }
  outcome = case.graph().rank(case.settings())
  expect outcome is :rounding_limit(_)
  case.check(outcome, [1.0; node_count])
}

// The last of these isn't in the graph.
type AnyKey = Int where 0 <= it <= node_count
type Length = Int where 0 <= it <= node_count + 1

table Boost | value: F64 {
  one       | 1.0
  half      | 0.5
  tenth     | 0.1
  seven     | 7.0
  slight    | 1.0000000000000002
  huge      | 1e17
  smallest  | 5e-324
  largest   | 1.7976931348623157e308
}

data Request {
  length: Length,
  restart: Weights?,
  start: Weights?,
  leave_out: AnyKey?,
  among: List<AnyKey>?,
}

test "a short list matches the slow model, and its entries' true places are as it says" (
  case: Case,
  request: Request,
) {
  check_list(case, request, none)
}

test "a boosted list matches the slow model, and its entries' true places are as it says" (
  case: Case,
  request: Request,
  boosts: [Boost; node_count + 1],
) {
  check_list(case, request, numbered(boosts.map(boost => boost.value)))
}

fn check_list(case: Case, request: Request, boosts: read Map<Int, F64>?) {
  (restart, start) = (request.restart.map(by_node), request.start.map(by_node))
  leave_out: List<Int> = if request.leave_out is some(key) { [key] } else { [] }
  among = request.among.map(keys => keys.map(key => Int(key)))
  (graph, settings) = (case.graph(), case.settings())
  weights = values(request.restart else [:one; node_count])
  if weights.all(weight => weight == 0.0) {
    expect graph.shortlist(request.length, settings, restart) fails :nowhere_to_restart
    return
  }

  given = boosts else Map<Int, F64>()
  truth = case.solve(weights).boosted(List.filled_by(node_count, node => given.get(node) else 1.0))
  candidates = List.filled_by(node_count, node => Int(node)).filter(node => {
    not truth[node].is_zero() and not leave_out.has(node) and (among?.has(node) else true)
  })

  outcome = graph.shortlist(request.length, settings, restart, start, leave_out, among, boosts)
  expect outcome
    == plain_list.shortlist(candidates, request.length, given, case.budget, max_passes => {
      graph.rank(Settings { ..settings, max_passes }, restart, start)
    })

  list = outcome.best_effort()
  expect list.passes <= graph.rank(settings, restart, start).best_effort().passes
  for entry in list.entries {
    // These are its true places if it wins every exact tie, and if it loses every one.
    expect entry.best_place
      <= 1 + candidates.count(node => truth[node].compare(truth[entry.key]) > 0)
    expect entry.worst_place >= candidates.count(node => truth[node].compare(truth[entry.key]) >= 0)
  }
}

test "boosts that are 1 for every candidate change nothing" (
  case: Case,
  length: Length,
  boost: Boost,
) {
  boosts = Map<Int, F64>.of_pairs([(0, 1.0), (1, boost.value), (2, 1.0), (node_count, boost.value)])
  (graph, settings) = (case.graph(), case.settings())
  expect graph.shortlist(length, settings, leave_out: [1], boosts: boosts)
    == graph.shortlist(length, settings, leave_out: [1])
}
