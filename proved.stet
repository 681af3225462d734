// A generic function is proved for the types that the package gives it, so this file uses each with
// Text and with Int keys. Users can't import it.
import ./pagerank { Builder, Graph, Outcome, Settings }

pub fn rank_texts(
  graph: Graph<Text>,
  settings: Settings,
  restart: read Map<Text, F64>?,
  start: read Map<Text, F64>?,
) -> Outcome<Text> {
  graph.rank(settings, restart, start)
}
