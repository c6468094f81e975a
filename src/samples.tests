// What the tests of plain functions share.
import ./spans { Span }
import ./timeline { Voice }

pub fn voice(child: Str, from: Int, to: Int) -> Voice { Voice { child, span: Span { from, to } } }

// Returns the span that just includes two generated times, whichever is the earlier.
pub fn span_of(one: Int, other: Int) -> Span {
  Span { from: min(one, other), to: max(one, other) + 1 }
}

// Returns a voice of Ann's or Bo's, between two generated times.
pub fn voice_of(is_ann: Bool, one: Int, other: Int) -> Voice {
  Voice { child: if is_ann { "ann" } else { "bo" }, span: span_of(one, other) }
}
