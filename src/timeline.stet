// Who is heard when in a file, and which recordings it came from. The service never decodes audio,
// so this is all that it knows of what a file holds.
import ./spans { max_duration, Ms, Span }

// Compilations of compilations could otherwise multiply a timeline's size without end.
const max_parts = 2_000

// A span of a stored file.
pub data Passage { file: Text, span: Span }

// A stretch in which one child is heard. Voices may overlap, and are in no order.
pub data Voice { child: Text, span: Span }

// A passage of a first recording, which a file plays from its own time `at`. However often the
// recording was uploaded, the passage names its first copy, which may have gone.
pub data Origin { passage: Passage, at: Ms }

// When the file plays it.
pub fn Origin.played(self) -> Span { Span { from: @at, to: @at + @passage.span.length() } }

// Whether this has the whole of a passage of its recording, and plays it between these times.
pub spec fn Origin.plays_within(self, part: Passage, from: Int, to: Int) -> Bool {
  shift = @at - @passage.span.from
  part.file == @passage.file
    and @passage.span.from <= part.span.from
    and part.span.to <= @passage.span.to
    and from <= part.span.from + shift
    and part.span.to + shift <= to
}

// The origins are in order, and follow one another from the start to `duration`.
pub data Timeline { duration: Ms, voices: List<Voice>, origins: List<Origin> }

// A recording is its own origin, under the id of its first copy.
pub fn Timeline.of_recording(id: Str, duration: Ms, take voices: List<Voice>) -> Timeline {
  require duration > 0

  whole = Passage { file: id, span: Span { from: 0, to: duration } }
  Timeline { duration, voices, origins: [Origin { passage: whole, at: 0 }] }
}

// Returns the passages of first recordings that play during a span, in order.
pub fn Timeline.trace(self, span: Span) -> List<Passage> {
  claim every part in result {
    any origin in @origins { origin.plays_within(part, span.from, span.to) }
  }

  var passages = List<Passage>()
  passed = @origins.partition_point(it => it.at + it.passage.span.length() <= span.from)
  for origin in @origins[passed..] {
    recorded = span.carried(origin.played(), origin.passage.span.from) else break
    passages.push(Passage { file: origin.passage.file, span: recorded })
  }

  passages
}

pub fn Timeline.has_too_many_parts(self) -> Bool { max(@voices.size, @origins.size) > max_parts }

pub fn Timeline.includes(self, child: Str) -> Bool { @voices.any(voice => voice.child == child) }

pub fn Timeline.has_several_children(self) -> Bool {
  claim result == any one in @voices {
    any other in @voices { one.child != other.child }
  }

  @voices.first() is some(first) and @voices.any(voice => voice.child != first.child)
}

// Each child who is heard, once.
pub fn Timeline.children(self) -> Set<Text> {
  claim every child: Text { result.has(child) == @includes(child) }

  var found = Set<Text>()
  for voice in @voices {
    if not found.has(voice.child) { found.add(voice.child) }  // Most names then aren't copied.
  }

  found
}

spec fn Voice.is_of(self, child: Text, time: Int) -> Bool {
  @child == child and @span.from <= time < @span.to
}

pub spec fn hears(voices: [Voice], child: Text, time: Int) -> Bool {
  any voice in voices { voice.is_of(child, time) }
}

pub spec fn Timeline.hears_at(self, child: Text, time: Int) -> Bool { hears(@voices, child, time) }

// A passage, with the timeline of the file that it's cut from.
pub data Cut { source: Frozen<Timeline>, span: Span }

pub spec fn Cut.includes(self, child: Text) -> Bool {
  any voice in @source.voices {
    voice.child == child and voice.span.from < @span.to and @span.from < voice.span.to
  }
}

spec fn length_of(cuts: [Cut]) -> Int { cuts.sum(cut => cut.span.to - cut.span.from) }

// Returns the timeline of a file that plays these cuts back to back, or none if it's too long. It
// stands by itself, so tracing a child never needs a source, which may have been erased since.
pub fn assemble(cuts: [Cut]) -> Timeline? {
  claim (result is none) == (length_of(cuts) > max_duration)
  claim if result is some(made) { made.duration == length_of(cuts) }

  // A child is in it just when they're in one of its passages.
  claim if result is some(made) {
    every child: Text {
      made.includes(child) == any cut in cuts { cut.includes(child) }
    }
  }

  // Each millisecond has just the children that it had in its source. So the same is true of a file
  // that's cut from this one, at any remove.
  claim if result is some(made) {
    every child: Text {
      every index in 0..cuts.size {
        every time in cuts[index].span.from..cuts[index].span.to {
          made.hears_at(child, length_of(cuts[..index]) + time - cuts[index].span.from)
            == cuts[index].source.hears_at(child, time)
        }
      }
    }
  }

  var made = Timeline { duration: 0, voices: [], origins: [] }
  for done, cut in cuts {
    invariant made.duration == length_of(cuts[..done])
    invariant every child: Text {
      every time: Int {
        if made.hears_at(child, time) { time < made.duration }
      }
    }

    if made.duration + cut.span.length() > max_duration { return none }
    made.append(cut)
  }

  made
}

fn Timeline.append(edit self, cut: Cut) {
  require @duration + cut.span.length() <= max_duration
  claim @duration == old @duration + cut.span.to - cut.span.from
  claim every child: Text {
    @includes(child) == ((old self).includes(child) or cut.includes(child))
  }

  claim every child: Text {
    every time: Int {
      @hears_at(child, time)
        == ((old self).hears_at(child, time)
          or (old @duration <= time < @duration
            and cut.source.hears_at(child, cut.span.from + time - old @duration)))
    }
  }

  for done, voice in cut.source.voices {
    invariant every child: Text {
      every time: Int {
        @hears_at(child, time)
          == ((old self).hears_at(child, time)
            or (@duration <= time < @duration + cut.span.to - cut.span.from
              and any earlier in cut.source.voices[..done] {
                earlier.is_of(child, cut.span.from + time - @duration)
              }))
      }
    }

    span = voice.span.carried(cut.span, @duration) else continue
    @voices.push(Voice { child: voice.child, span })
  }

  for passage in cut.source.trace(cut.span) {
    at = @origins.last().map(last => last.at + last.passage.span.length()) else 0
    @origins.push(Origin { passage, at })
  }

  @duration += cut.span.length()
}
