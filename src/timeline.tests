import ./samples { voice }

test "a span is two times in order, within a day" {
  expect parse_span("0-86400000") == Span { from: 0, to: max_duration }
  text = each("", "5", "5-", "-5", "5-5", "6-5", "1-2-3", "-1-2", "1.5-2", "0-86400001")
  expect parse_span(text) is none
}

test "cuts are clipped and laid end to end, and one that only touches a voice leaves it out" {
  source = Frozen.of(Timeline.of_recording("duet", 30, [voice("ann", 0, 10), voice("bo", 10, 25)]))
  spans = [Span { from: 10, to: 30 }, Span { from: 9, to: 11 }]
  expect assemble(spans.map(span => Cut { source, span })) is some(made)
    and made.duration == 22
    and made.voices == [voice("bo", 0, 15), voice("ann", 20, 21), voice("bo", 21, 22)]
    and made.trace(Span { from: 19, to: 21 }).map(it => it.span)
      == [Span { from: 29, to: 30 }, Span { from: 9, to: 10 }]
}

type Small = Int where 0 <= it <= 12

test "the gaps are all the time that no span covers" (ends: List<(Small, Small)>, duration: Small) {
  spans = ends.filter(((from, to)) => from < to).map(((from, to)) => Span { from, to })
  found = gaps(spans, duration)
  for time in 0..duration {
    is_covered = spans.any(span => span.from <= time < span.to)
    expect found.count(gap => gap.from <= time < gap.to) == if is_covered { 0 } else { 1 }
  }
}
