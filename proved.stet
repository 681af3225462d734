// A generic function is proved for the types that the package gives it. test/ and bench/ give each
// Int keys, and this file gives it Text keys. Users can't import it.
import ./pagerank { Builder, Graph, Outcome, Settings, ShortlistOutcome }

pub fn grow_and_rank(
  take builder: Builder<Text>,
  node: Text,
  link: (Text, Text, F64),
  settings: Settings,
  restart: read Map<Text, F64>?,
  start: read Map<Text, F64>?,
) -> Outcome<Text> {
  claim if succeeds {
    [node, link.0, link.1].all(key => result.best_effort().scores.has(key))
  }

  var grown = take builder
  grown.add_node(node)
  grown.add_link(link.0, link.1, link.2)
  grown.build().rank(settings, restart, start)
}

pub fn shortlist(
  graph: Graph<Text>,
  length: Int,
  settings: Settings,
  restart: read Map<Text, F64>?,
  start: read Map<Text, F64>?,
  leave_out: [Text],
  among: [Text]?,
  boosts: read Map<Text, F64>?,
) -> ShortlistOutcome<Text> {
  claim if succeeds {
    result.best_effort().entries.all(entry => not leave_out.has(entry.key))
  }

  graph.shortlist(length, settings, restart, start, leave_out, among, boosts)
}
