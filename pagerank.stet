// PageRank over weighted links, with a bound on the error that remains.
//
//     var builder = pagerank.Builder<Text>.new()
//     builder.add_link("survey", "classic", 2.0)
//     :converged(ranking) = builder.build().rank() else fail NotConverged {}

pub module

// This file has the public calls and what they claim. Their private helpers are in these parts.
part graph/arguments, graph/candidates, graph/results

import ./flushing { are_flushed }
import ./places/comparing { Placing, are_at_least_zero, are_below, are_boosts, boost_in }
import ./places/contest { Contest, settled_means_sure }
import ./places/heights { is_boost }
import ./sums
import ./transitions { Link, Transitions, is_reachable, leads_to }
import ./walk
import ./weights { is_weight, none_negative, normalize }

// Collects nodes and links.
pub type Builder<K: Key + Copy + Owned> { nodes: Set<K>, links: List<Link> }
  claim every link in @links { is_weight(link.weight) }
  claim every link in @links { link.source < @nodes.size and link.target < @nodes.size }

// A graph that's ready to be ranked any number of times.
pub type Graph<K: Key + Copy + Owned> { nodes: Set<K>, moves: Transitions }
  claim @moves.node_count() == @nodes.size

// The damping, the tolerance and the budget of passes.
pub type Settings = walk.Settings

pub data Ranking<K: Key + Copy + Owned> {
  // Every node's score, in the order that the nodes were added.
  scores: Map<K, F64>,
  // The scores' absolute errors add up to no more than this, rounding included.
  error_bound: F64,
  passes: Int,
}

// How a run ended. The ranking's error bound holds in every case.
pub type Outcome<K: Key + Copy + Owned> =
  // The bound is within the tolerance.
  | converged(Ranking<K>)
  // The budget ran out first. To carry on, start from these scores.
  | out_of_passes(Ranking<K>)
  // The bound misses the tolerance, but is within twice the least that rounding allows, which is
  // about 1.4e-14 / (1 - damping). Either the tolerance is below that least, or the run has taken
  // 50 / (1 - damping) passes or more.
  | rounding_limit(Ranking<K>)

// A candidate on a short list. Its true place among all the candidates, listed or not and counting
// from 1, is between its best and worst places. The places take boosts into account, but the score
// is the plain one.
pub data Entry<K: Key + Copy + Owned> { key: K, score: F64, best_place: Int, worst_place: Int }

pub data Shortlist<K: Key + Copy + Owned> {
  // The highest boosted score comes first. Equal ones keep the order that their nodes were added
  // in.
  entries: List<Entry<K>>,
  // This is for all of the graph's scores together, as in a Ranking.
  error_bound: F64,
  passes: Int,
}

// How a run for a short list ended. The places hold in every case.
pub type ShortlistOutcome<K: Key + Copy + Owned> =
  // Each entry's best and worst places are the same, whether or not the tolerance was met.
  | settled(Shortlist<K>)
  // In the other cases some place is in doubt, and the run ended just as a ranking would have.
  | converged(Shortlist<K>)
  | out_of_passes(Shortlist<K>)
  | rounding_limit(Shortlist<K>)

pub data BadLength {}

BadLength is Shown {
  fn text(self) -> Text { "a short list's length has to be at least 0" }
}

pub data BadBoost<K: Key + Copy + Owned> { key: K }

BadBoost<K: Key + Copy + Owned> is Shown {
  fn text(self) -> Text { "a boost has to be finite, and above 0" }
}

pub data BadWeight {}

BadWeight is Shown {
  fn text(self) -> Text { "a link's weight has to be finite, and at least 0" }
}

pub type RankError<K: Key + Copy + Owned> =
  | no_nodes
  | bad_damping
  | bad_tolerance
  | bad_max_passes
  | bad_restart_weight(K)
  | unknown_restart_node(K)
  | nowhere_to_restart
  | bad_start_score(K)

RankError<K: Key + Copy + Owned> is Shown {
  fn text(self) -> Text {
    match self {
      :no_nodes => "a graph with no nodes can't be ranked"
      :bad_damping => "the damping has to be at least 0, and below 1"
      :bad_tolerance => "the tolerance has to be at least 0"
      :bad_max_passes => "max_passes has to be at least 1"
      :bad_restart_weight(_) => "a restart weight has to be finite, and at least 0"
      :unknown_restart_node(_) => "a restart weight is for a node that isn't in the graph"
      :nowhere_to_restart => "at least one restart weight has to be above 0"
      :bad_start_score(_) => "a score to start from has to be finite, and at least 0"
    }
  }
}

pub fn Builder.new() -> Builder<K> {
  claim result.nodes.is_empty() and result.links.is_empty()

  Builder { nodes: Set(), links: [] }
}

// Adds a node if it's new. Only a node with no links needs this.
pub fn Builder.add_node(edit self, key: K) {
  claim every other: K {
    @nodes.has(other) == ((old @nodes).has(other) or other == key)
  }

  // The links are all kept, and still join the same keys.
  claim identical(@links, old @links) and (old @nodes.keys()).is_prefix_of(@nodes.keys())

  @nodes.add(key)
}

// Adds a link, and either end that's new. The weights of repeated links add up.
pub fn Builder.add_link(edit self, source: K, target: K, weight: F64 = 1.0) fails BadWeight {
  claim fails == not is_weight(weight)
  claim if fails { identical(self, old self) }
  claim if succeeds {
    every key: K {
      @nodes.has(key) == ((old @nodes).has(key) or key == source or key == target)
    }
  }

  // The link is kept just as it was given, and the earlier ones still join the same keys.
  claim if succeeds {
    @links.size == old @links.size + 1
      and identical(@links[..old @links.size], old @links)
      and (old @nodes.keys()).is_prefix_of(@nodes.keys())
      and @links.last() is some(added)
      and @nodes.position(source) == Size(added.source)
      and @nodes.position(target) == Size(added.target)
      and identical(added.weight, weight)
  }

  if not is_weight(weight) { fail BadWeight {} }
  link = Link { source: @number_of(source), target: @number_of(target), weight }
  @links.push(link)
}

// Returns a node's number, and adds the node if it's new. A Set has fewer than 2^32 keys.
fn Builder.number_of(edit self, key: K) -> u32 {
  if @nodes.position(key) is some(number) { return u32(number) }
  @nodes.add(key)
  u32(@nodes.size - 1)
}

// Takes time in proportion to the nodes and links.
pub fn Builder.build(take self) -> Graph<K> {
  claim never panics except [sums.positive]
  claim identical(result.nodes, old @nodes)
  claim identical(result.moves.links, old @links)

  moves = Transitions(@nodes.size, @links)
  Graph { nodes: take @nodes, moves }
}

pub fn Graph.node_count(self) -> Size { @nodes.size }

pub fn Graph.has(self, key: K) -> Bool { @nodes.has(key) }

// Scores each node by the share of its time that a random walker spends there.
//
// With `restart`, the scores are personalised: a walker who restarts, or is at a dead end, jumps to
// a node in proportion to its weight there, and never to one that's left out. Without it, every
// node is as likely.
//
// With `start`, the iteration begins at those scores, which saves passes if they're close. They may
// come from an older graph, and needn't add up to one.
pub fn Graph.rank(
  self,
  settings: Settings = Settings {},
  restart: read Map<K, F64>? = none,
  start: read Map<K, F64>? = none,
) -> Outcome<K> fails RankError<K> {
  claim terminates
  claim never panics except [sums.not_negative, sums.positive, sums.check_total]
  claim succeeds == (@node_count() > 0 and is_valid(settings) and @accepts(restart, start))

  // The bound alone says how the run ended, so nobody is told to carry on with a finished one.
  claim if succeeds {
    match result {
      :converged(found) => found.error_bound <= settings.tolerance
      :out_of_passes(found) => {
        walk.is_unfinished(settings, found.passes, found.error_bound)
          and found.passes == settings.max_passes
      }
      :rounding_limit(found) => {
        not found.error_bound <= settings.tolerance
          and walk.is_at_limit(settings, found.passes, found.error_bound)
      }
    }
  }

  // It makes one run, with these settings, and reports just what that found.
  claim walk.run.calls.size <= 1
  claim if succeeds {
    last walk.run(moves: moves, settings: used) returned found
      and identical((moves, used), (@moves, settings))
      and @reports(result.best_effort(), found)
  }

  claim if succeeds { 1 <= result.best_effort().passes <= settings.max_passes }
  claim if succeeds {
    every key: K { result.best_effort().scores.has(key) == @has(key) }
  }

  claim if succeeds { none_negative(result.best_effort().scores.values()) }
  claim if succeeds { sums.adds_up_to_one(result.best_effort().scores.values()) }

  // No walker, not even one from a dead end, lands on a node that the restart weights leave out.
  claim if succeeds and restart is some(chosen) {
    every key, score in result.best_effort().scores {
      if (chosen.get(key) else 0.0) == 0.0 and not @is_linked_to(key) { not score > 0.0 }
    }
  }

  @check_run(settings)
  weights = restart.map(chosen => @restart_weights(chosen))
  (jumps, first_scores) = @prepare(weights, start)
  found = walk.run(@moves, jumps, first_scores, settings)

  scores = @by_key(found.scores)
  ranking = Ranking { scores, error_bound: found.error_bound, passes: found.passes }
  match found.ending {
    :settled => panic("a run with no contest has nothing to settle")
    :converged => :converged(ranking)
    :out_of_passes => :out_of_passes(ranking)
    :rounding_limit => :rounding_limit(ranking)
  }
}

// Returns the ranking whether or not it met the tolerance, so look at its error bound.
pub fn Outcome.best_effort(take self) -> Ranking<K> {
  match take self {
    :converged(ranking) | :out_of_passes(ranking) | :rounding_limit(ranking) => ranking
  }
}

// Returns the `count` highest scores, or all of them if there are fewer, with the highest first.
// Equal scores keep their order. Two that differ by less than the error bound may be in the wrong
// one.
pub fn Ranking.top(self, count: Size) -> List<(K, F64)> {
  var order = List.filled_by(@scores.size, at => at)
  order.sort_by(at => -@scores.value_at(at))
  order.first_items(count).map(at => (copy @scores.key_at(at), @scores.value_at(at)))
}

// Lists the `length` candidates with the highest scores, or all of them if there are fewer, and
// stops as soon as their places are sure. `settings`, `restart` and `start` are as for `rank`.
//
// A node is a candidate if a walker can reach it, it isn't in `leave_out`, and it's in `among` if
// that's given. Keys that aren't in the graph are ignored. Walkers still pass through every node.
//
// With `boosts`, the order and the places go by each candidate's score times its boost, which is 1
// for a key that's left out. Boosts don't steer the walkers, or change who is a candidate.
pub fn Graph.shortlist(
  self,
  length: Int,
  settings: Settings = Settings {},
  restart: read Map<K, F64>? = none,
  start: read Map<K, F64>? = none,
  leave_out: [K] = [],
  among: [K]? = none,
  boosts: read Map<K, F64>? = none,
) -> ShortlistOutcome<K> fails RankError<K> | BadLength | BadBoost<K> {
  claim terminates
  claim never panics except [sums.not_negative, sums.positive, sums.check_total]
  claim succeeds
    == (@node_count() > 0
      and is_valid(settings)
      and @accepts(restart, start)
      and length >= 0
      and accepts_boosts(boosts))

  // Nothing is offered that was ruled out, or that no walker can reach.
  claim if succeeds {
    every entry in result.best_effort().entries {
      is_allowed(entry.key, leave_out, among)
        and @nodes.position(entry.key) is some(node)
        and @is_visited(node, settings.damping, @origins(restart))
    }
  }

  // The list is short only when the candidates run out.
  spec candidates = @candidates(settings.damping, @origins(restart), leave_out, among)
  claim if succeeds {
    result.best_effort().entries.size == min(length, candidates.size)
  }

  // It makes one run, with these settings, candidates and boosts, and reports just what that found.
  claim walk.run.calls.size <= 1
  claim if succeeds {
    last walk.run(moves: moves, settings: used, contest: watched) returned found
      and identical((moves, used), (@moves, settings))
      and watched is some(held)
      and held.candidates.map(node => Int(node)) == candidates
      and @is_boosted_by(held, boosts)
      and @names(
        result.best_effort().entries,
        held.placings(found.scores, found.error_bound),
        found.scores,
      )
      and identical(result.best_effort().error_bound, found.error_bound)
      and result.best_effort().passes == found.passes
      and (result is :settled(_)) == held.is_settled(found.scores, found.error_bound)
  }

  // It says "settled" just when no place is in doubt. That there's no NaN is checked by the run.
  claim if succeeds {
    every walk.run(_, _, _, _, _) returned found {
      if are_at_least_zero(found.scores) and found.error_bound >= 0.0 {
        (result is :settled(_)) == are_sure(result.best_effort().entries)
      }
    }
  }

  claim if succeeds { 1 <= result.best_effort().passes <= settings.max_passes }
  claim if succeeds {
    match result {
      :settled(_) => true
      :converged(shown) => shown.error_bound <= settings.tolerance
      :out_of_passes(shown) => {
        walk.is_unfinished(settings, shown.passes, shown.error_bound)
          and shown.passes == settings.max_passes
      }
      :rounding_limit(shown) => {
        not shown.error_bound <= settings.tolerance
          and walk.is_at_limit(settings, shown.passes, shown.error_bound)
      }
    }
  }

  @check_run(settings)
  weights = restart.map(chosen => @restart_weights(chosen))
  (jumps, first_scores) = @prepare(weights, start)
  if length < 0 { fail BadLength {} }
  by_node = @boosts_by_node(boosts)

  origins = origins_of(weights)
  prove identical(origins, @origins(restart))
  contest = @contest(length, settings.damping, origins, leave_out, among, by_node)
  found = walk.run(@moves, jumps, first_scores, settings, contest)

  entries = @entries(contest, found)
  list = Shortlist { entries, error_bound: found.error_bound, passes: found.passes }
  match found.ending {
    :settled => :settled(list)
    :converged => :converged(list)
    :out_of_passes => :out_of_passes(list)
    :rounding_limit => :rounding_limit(list)
  }
}

// Returns the list whether or not it's settled, so look at its entries' places.
pub fn ShortlistOutcome.best_effort(take self) -> Shortlist<K> {
  match take self {
    :settled(list) | :converged(list) | :out_of_passes(list) | :rounding_limit(list) => list
  }
}

// The claims above use these definitions.

spec fn is_valid(settings: Settings) -> Bool {
  0.0 <= settings.damping < 1.0 and settings.tolerance >= 0.0 and settings.max_passes >= 1
}

spec fn Graph.reports(self, ranking: Ranking<K>, found: walk.Run) -> Bool {
  ranking.scores.keys() == @nodes.keys()
    and identical(ranking.scores.values(), found.scores)
    and identical(ranking.error_bound, found.error_bound)
    and ranking.passes == found.passes
}

// Whether these entries are just those placings, with their nodes' keys and scores.
spec fn Graph.names(self, entries: [Entry<K>], placings: [Placing], scores: [F64]) -> Bool {
  entries.size == placings.size and every at, entry in entries {
    @nodes.position(entry.key) == Int(placings[at].node)
      and identical(scores.get(placings[at].node), some(entry.score))
      and (entry.best_place, entry.worst_place) == (placings[at].best, placings[at].worst)
  }
}

spec fn are_sure<K: Key + Copy + Owned>(entries: [Entry<K>]) -> Bool {
  every entry in entries { entry.best_place == entry.worst_place }
}

spec fn accepts_boosts<K: Key>(boosts: read Map<K, F64>?) -> Bool {
  if boosts is some(given) {
    every _, boost in given { is_boost(boost) }
  }
}

spec fn boost_for<K: Key>(key: K, boosts: read Map<K, F64>?) -> F64 { boosts?.get(key) else 1.0 }

// Whether each candidate has the boost that was given for its key.
spec fn Graph.is_boosted_by(self, contest: Contest, boosts: read Map<K, F64>?) -> Bool {
  every node in contest.candidates {
    node < @nodes.size and boost_in(contest.boosts, node) == boost_for(@nodes.key_at(node), boosts)
  }
}

spec fn is_allowed<K: Key>(key: K, leave_out: [K], among: [K]?) -> Bool {
  not leave_out.has(key) and if among is some(keys) { keys.has(key) }
}

spec fn Graph.candidates(
  self,
  damping: F64,
  origins: [Bool]?,
  leave_out: [K],
  among: [K]?,
) -> [Int] {
  range_list(0, @nodes.size).filter(node => {
    0 <= node < @nodes.size
      and is_allowed(@nodes.key_at(node), leave_out, among)
      and @is_visited(node, damping, origins)
  })
}

// Says for each node whether a walker may restart there. It's none if there are no restart weights.
spec fn Graph.origins(self, restart: read Map<K, F64>?) -> [Bool]? {
  chosen = try restart
  @nodes.keys().map(key => (chosen.get(key) else 0.0) > 0.0)
}

// Whether a walker can get to a node. One at a dead end only goes where a restart would.
spec fn Graph.is_visited(self, node: Int, damping: F64, origins: [Bool]?) -> Bool {
  marks = origins else return true
  if damping > 0.0 { is_reachable(@moves.links, marks, node) } else { marks.get(node) == true }
}

spec fn Graph.is_linked_to(self, key: K) -> Bool {
  @nodes.position(key) is some(node) and leads_to(@moves.links, node)
}

spec fn Graph.accepts(self, restart: read Map<K, F64>?, start: read Map<K, F64>?) -> Bool {
  restart_is_valid = if restart is some(chosen) {
    (every key, weight in chosen { @has(key) and is_weight(weight) })
      and any _, weight in chosen { weight > 0.0 }
  }

  restart_is_valid
    and if start is some(earlier) {
      every _, score in earlier { is_weight(score) }
    }
}
