fn span(low: Height, height: Height, high: Height) -> Span { Span { low, height, high } }

test "a wide span is neither above nor below those that it reaches" {
  spans = [span(8, 9, 10), span(0, 7, 14), span(4, 5, 6), span(2, 3, 4), span(-6, -1, 4)]
  expect count_above(spans, spans) == [0, 0, 1, 2, 3]
  expect count_below(spans, spans) == [3, 1, 2, 0, 0]
}

type Small = Int where 0 <= it <= 12

fn falling(drawn: [(Small, Small, Small)]) -> List<Span> {
  drawn.map(((down, at, up)) => span(at - down / 2, at, at + up / 2)).sorted_by(it => -it.height)
}

test "a sweep counts the spans above and below as comparing every pair does" (
  listed: List<(Small, Small, Small)>,
  others: List<(Small, Small, Small)>,
) {
  (entries, rivals) = (falling(listed), falling(others))
  expect count_above(entries, rivals)
    == entries.map(entry => rivals.count(rival => rival.is_above(entry)))
  expect count_below(entries, rivals)
    == entries.map(entry => rivals.count(rival => entry.is_above(rival)))
}
