// Times in a file, and the arithmetic on stretches of them.

pub const max_duration = 86_400_000  // A day, in milliseconds.

pub type Ms = Int where 0 <= it <= max_duration

// The milliseconds from `from` up to, but not including, `to`.
pub data Span { from: Ms, to: Ms } where from < to

pub fn Span.length(self) -> Ms { @to - @from }

// Spans that only touch don't overlap.
pub fn Span.overlap(self, other: Span) -> Span? {
  (from, to) = (max(@from, other.from), min(@to, other.to))
  if from < to { Span { from, to } } else { none }
}

// Where this span of a source lands, when the source's `taken` is copied to the time `at`.
pub fn Span.carried(self, taken: Span, at: Ms) -> Span? {
  require at + taken.length() <= max_duration

  common = try @overlap(taken)
  Span { from: at + common.from - taken.from, to: at + common.to - taken.from }
}

// Reads a span such as "1500-9000".
pub fn parse_span(text: Str) -> Span? {
  (first, second) = text.cut('-')
  from = try Ms.of(try first.to_int())
  to = try Ms.of(try (try second).to_int())
  if from < to { Span { from, to } } else { none }
}

pub spec fn covers(spans: [Span], time: Int) -> Bool {
  any span in spans { span.from <= time < span.to }
}

// Returns the stretches of the first `duration` that none of the spans touches, in order.
pub fn gaps(spans: [Span], duration: Ms) -> List<Span> {
  claim every gap in result {
    gap.to <= duration and every span in spans { span.to <= gap.from or gap.to <= span.from }
  }

  claim every time: Int {
    covers(result, time) == (0 <= time < duration and not covers(spans, time))
  }

  var found = List<Span>(), from: Ms = 0
  in_order = spans.sorted_by(it => it.from)
  for done, span in in_order {
    invariant every earlier in in_order[..done] { earlier.to <= from }
    invariant every time: Int {
      if 0 <= time < min(from, duration) { covers(found, time) or covers(in_order[..done], time) }
    }

    to = min(span.from, duration)
    if from < to { found.push(Span { from, to }) }
    from = max(from, span.to)
  }

  if from < duration { found.push(Span { from, to: duration }) }
  found
}

// Returns the rest of the day, in order and in as few spans as can be.
pub fn outside(spans: [Span]) -> List<Span> { gaps(spans, max_duration) }

// Returns the time in `spans` that isn't left out. If they were joined, so is this.
pub fn without(spans: [Span], left_out: [Span]) -> List<Span> {
  claim every time: Int {
    covers(result, time) == (covers(spans, time) and not covers(left_out, time))
  }

  if left_out.is_empty() { return spans }

  // A time is left just if it's neither outside the spans nor left out.
  outside(outside(spans) + left_out)
}

// Returns the time that the spans cover, in order and in as few spans as can be. So two lists cover
// the same time just if they're equal once they're joined.
pub fn joined(spans: [Span]) -> List<Span> {
  claim every time: Int { covers(result, time) == covers(spans, time) }

  in_order = spans.sorted_by(it => it.from)
  var found = List<Span>(), current = in_order.first() else return []
  for done, span in in_order {
    invariant every time: Int {
      (covers(found, time) or current.from <= time < current.to)
        == covers(in_order[..max(done, 1)], time)
    }

    if span.from <= current.to {
      current.to = max(current.to, span.to)
    } else {
      found.push(current)
      current = span
    }
  }

  found.push(current)
  found
}
