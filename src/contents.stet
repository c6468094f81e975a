// Works out what an upload's audio holds, from what its query says and the files that are kept.
import error
import ./notes { Length, parse_voices, refuse_unregistered }
import ./spans { parse_span }
import ./state { Kind, State }
import ./timeline { Cut, Passage, Timeline }

// The notes or the passages, as they were sent.
pub type Description =
  | recording(duration: Length, heard: List<Text>)
  | excerpt(passage: Text)
  | compilation(passages: List<Text>)

// A recording's timeline has no origin until `set_first_copy`, since only its bytes show which
// recording it is.
pub data Contents { kind: Kind, passages: List<Passage>, timeline: Timeline }

// Fails if the description is malformed, or names a child or a passage that isn't there.
pub fn contents_of(state: State, description: Description) -> Contents {
  match description {
    :recording(duration, heard) => contents_of_recording(state, duration, heard)
    :excerpt(passage) => contents_of_cuts(state, :excerpt, [passage])
    :compilation(passages) => contents_of_cuts(state, :compilation, passages)
  }
}

fn contents_of_recording(state: State, duration: Length, heard: [Text]) -> Contents {
  // No note is dropped, and none is made up.
  claim if succeeds {
    result.timeline.voices.map(voice => voice.child) == heard.map(note => copy note.cut(':').0)
  }

  voices = parse_voices("heard", heard, duration)
  refuse_unregistered(state, voices)
  Contents { kind: :recording, passages: [], timeline: Timeline { duration, voices, origins: [] } }
}

// Gives a recording its origin. The other kinds have theirs from their passages.
pub fn Contents.set_first_copy(edit self, id: Str) {
  claim @timeline.voices == old @timeline.voices and @timeline.duration == old @timeline.duration

  if @kind is not :recording { return }
  @timeline = Timeline.of_recording(id, @timeline.duration, replace(edit @timeline.voices, []))
}

spec fn is_heard_during(state: State, passage: Passage, child: Text) -> Bool {
  state.files.row(passage.file) is some(source) and any voice in source.timeline.voices {
    voice.child == child and voice.span.from < passage.span.to and passage.span.from < voice.span.to
  }
}

spec fn length_of(passages: [Passage]) -> Int { passages.sum(it => it.span.to - it.span.from) }

spec fn plays_at(state: State, made: Timeline, passage: Passage, start: Int) -> Bool {
  state.files.row(passage.file) is some(source) and every child: Text {
    every time in passage.span.from..passage.span.to {
      made.hears_at(child, start + time - passage.span.from)
        == source.timeline.hears_at(child, time)
    }
  }
}

fn contents_of_cuts(state: State, kind: Kind, named: [Text]) -> Contents {
  // No passage is dropped, and it has a child just when a stored file has them during one.
  claim if succeeds {
    result.passages.size == named.size and every child: Text {
      result.timeline.includes(child)
        == any passage in result.passages { is_heard_during(state, passage, child) }
    }
  }

  // The passages play back to back, each with the children that it had at each millisecond.
  claim if succeeds {
    every index in 0..result.passages.size {
      plays_at(state, result.timeline, result.passages[index], length_of(result.passages[..index]))
    }
  }

  passages = named.map(text => {
    error.check_field("passage", parse_passage(text), "must be FILE:FROM-TO")
  })

  cuts = passages.map(passage => cut_of(state, passage))
  made = timeline.assemble(cuts)
    else fail error.new(422, "the passages last over a day", code: "too_long")
  if made.has_too_many_parts() {
    fail error.new(422, "the passages have too many parts to trace", code: "too_many_parts")
  }

  Contents { kind, passages, timeline: made }
}

fn parse_passage(text: Str) -> Passage? {
  (file, times) = text.cut(':')
  Passage { file, span: try parse_span(try times) }
}

fn cut_of(state: State, passage: Passage) -> Cut {
  claim if succeeds {
    result.span == passage.span
      and state.files.row(passage.file) is some(source)
      and identical(result.source, source.timeline)
  }

  source = state.file(passage.file)
    else fail error.new(422, "a source isn't in the collection", code: "unknown_source")
  if passage.span.to > source.timeline.duration {
    fail error.new(422, "a passage runs past the end of its source", code: "past_the_end")
  }

  Cut { source: source.timeline, span: passage.span }
}
