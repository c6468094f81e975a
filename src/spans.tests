import ./samples { span_of }

test "a span is two times in order, within a day" {
  expect parse_span("0-86400000") == Span { from: 0, to: max_duration }
  text = each("", "5", "5-", "-5", "5-5", "6-5", "1-2-3", "-1-2", "1.5-2", "0-86400001")
  expect parse_span(text) is none
}

type Small = Int where 0 <= it <= 12

test "the gaps are all the time that no span covers" (ends: List<(Small, Small)>, duration: Small) {
  spans = ends.filter(((from, to)) => from < to).map(((from, to)) => Span { from, to })
  found = gaps(spans, duration)
  for time in 0..duration {
    is_covered = spans.any(span => span.from <= time < span.to)
    expect found.count(gap => gap.from <= time < gap.to) == if is_covered { 0 } else { 1 }
  }
}

test "joined spans are in order, with a gap after each" (ends: List<(Small, Small)>) {
  spans = ends.map(((one, other)) => span_of(one, other))
  found = joined(spans)
  for at in 1..found.size { expect found[at - 1].to < found[at].from }
  expect outside(found) == outside(spans)
}

test "what's left of joined spans is joined" (
  ends: List<(Small, Small)>,
  out: List<(Small, Small)>,
) {
  spans = joined(ends.map(((one, other)) => span_of(one, other)))
  left = without(spans, out.map(((one, other)) => span_of(one, other)))
  expect left == joined(left)
}
