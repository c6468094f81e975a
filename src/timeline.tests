import ./samples { voice }

test "cuts are clipped and laid end to end, and one that only touches a voice leaves it out" {
  source = Frozen.of(Timeline.of_recording("duet", 30, [voice("ann", 0, 10), voice("bo", 10, 25)]))
  spans = [Span { from: 10, to: 30 }, Span { from: 9, to: 11 }]
  expect assemble(spans.map(span => Cut { source, span })) is some(made)
    and made.duration == 22
    and made.voices == [voice("bo", 0, 15), voice("ann", 20, 21), voice("bo", 21, 22)]
    and made.trace(Span { from: 19, to: 21 }).map(it => it.span)
      == [Span { from: 29, to: 30 }, Span { from: 9, to: 10 }]
}
