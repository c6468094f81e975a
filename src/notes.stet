// Reads who is heard when, as staff write it in a recording's upload or in a correction.
import error
import ./spans { Ms, parse_span, Span }
import ./state { State }
import ./timeline { Voice }

pub type Length = Ms where it > 0

pub fn parse_voices(field: Str, notes: [Text], duration: Length) -> List<Voice> {
  notes.map(note => {
    error.check_field(
      field,
      parse_voice(note, duration),
      "must be CHILD or CHILD:FROM-TO, within the duration",
    )
  })
}

pub fn refuse_unregistered(state: State, voices: [Voice]) {
  for voice in voices {
    if not state.children.has(voice.child) {
      fail error.new(422, "a child isn't registered", code: "unknown_child")
    }
  }
}

// A child who is noted without a span is heard throughout.
fn parse_voice(note: Str, duration: Length) -> Voice? {
  (child, times) = note.cut(':')
  span = if times is some(text) { try parse_span(text) } else { Span { from: 0, to: duration } }

  if span.to <= duration { Voice { child, span } } else { none }
}
