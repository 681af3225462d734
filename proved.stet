// A generic function is proved for the types that the package gives it. test/ and bench/ give each
// Int keys, and this file gives it Text keys. Users can't import it.
import ./pagerank { Builder, Outcome, Settings }

pub fn grow_and_rank(
  take builder: Builder<Text>,
  node: Text,
  link: (Text, Text, F64),
  settings: Settings,
  restart: read Map<Text, F64>?,
  start: read Map<Text, F64>?,
) -> Outcome<Text> {
  claim if succeeds {
    [node, link.0, link.1].all(key => result.best_effort().scores.has(key))
  }

  var grown = take builder
  grown.add_node(node)
  grown.add_link(link.0, link.1, link.2)
  grown.build().rank(settings, restart, start)
}
