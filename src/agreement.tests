import ./samples { span_of, voice_of }
import ./timeline { Cut }

type Time = Int where 0 <= it <= 5
type Notes = List<(Bool, Time, Time)>

fn recording(id: Str, notes: Notes) -> Frozen<Timeline> {
  voices = notes.map(((is_ann, one, other)) => voice_of(is_ann, one, other))
  Frozen.of(Timeline.of_recording(id, 6, voices))
}

fn children_at(file: Timeline, time: Int) -> Set<Text> {
  Set.of(file.voices.filter(it => it.span.from <= time < it.span.to).map(it => it.child))
}

// Each file begins with a passage of an unrelated recording, and then plays some of the shared one.
fn compile(unrelated: Str, shared_one: Frozen<Timeline>, ends: [(Time, Time)]) -> Timeline {
  opening = Cut { source: recording(unrelated, [(true, 0, 1)]), span: span_of(0, 2) }
  rest = ends.map(((one, other)) => Cut { source: shared_one, span: span_of(one, other) })
  timeline.assemble([opening] + rest) else panic("too long")
}

test "two files disagree just if they differ at a moment that both play" (
  notes: Notes,
  slip: (Bool, Time, Time),
  own_ends: List<(Time, Time)>,
  other_ends: List<(Time, Time)>,
) {
  (noted, slipped) = (recording("duet", notes), recording("duet", notes.reversed() + [slip]))
  (own, other) = (compile("one", noted, own_ends), compile("another", slipped, other_ends))
  differs = [0, 1, 2, 3, 4, 5].any(time => {
    [own_ends, other_ends].all(ends => ends.any(((a, b)) => min(a, b) <= time <= max(a, b)))
      and children_at(noted, time) != children_at(slipped, time)
  })

  expect noted_moments(own).disagrees_with(other) == differs
  expect noted_moments(other).disagrees_with(own) == differs
}
