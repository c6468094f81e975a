// Who is heard when in a file. The service never decodes audio, so this is all that it knows of
// what a file holds.

pub const max_duration = 86_400_000  // A day, in milliseconds.

pub type Ms = Int where 0 <= it <= max_duration

// The milliseconds from `from` up to, but not including, `to`.
pub data Span { from: Ms, to: Ms } where from < to

// Reads a span such as "1500-9000".
pub fn parse_span(text: Str) -> Span? {
  (first, second) = text.cut('-')
  from = try Ms.of(try first.to_int())
  to = try Ms.of(try (try second).to_int())
  if from < to { Span { from, to } } else { none }
}

// A stretch in which one child is heard. Voices may overlap, and are in no order.
pub data Voice { child: Text, span: Span }

pub data Timeline { duration: Ms, voices: List<Voice> }

pub fn Timeline.includes(self, child: Str) -> Bool { @voices.any(voice => voice.child == child) }

pub fn Timeline.has_several_children(self) -> Bool {
  claim result == any one in @voices {
    any other in @voices { one.child != other.child }
  }

  @voices.first() is some(first) and @voices.any(voice => voice.child != first.child)
}

// Each child who is heard, once.
pub fn Timeline.children(self) -> Set<Text> {
  claim every child: Text { result.has(child) == @includes(child) }

  Set.of(@voices.map(voice => voice.child))
}
