// What a correction says of the first recordings, and what that does to a file that plays them.
import ./timeline { Origin, Span, Timeline, Voice }

// Stretches of first recordings, by recording and in its own times.
pub type Moments = Map<Text, List<Voice>>

// Where a child is both added to and removed from a moment, adding wins.
pub data Amendment { added: Moments, removed: Moments }

// Returns the moments that these files play during these stretches, as far as each file lasts.
pub fn moments_of(files: [Frozen<Timeline>], stretches: [Voice]) -> Moments {
  var by_recording = Map<Text, List<Origin>>()
  for file in files {
    for origin in file.origins {
      by_recording.get_or_insert(origin.passage.file, []).push(origin)
    }
  }

  var moments = Map<Text, List<Voice>>()
  for recording, origins in by_recording { moments[recording] = traced(origins, stretches) }
  moments
}

// Returns what the stretches come to in the one recording that these origins are from.
fn traced(origins: [Origin], stretches: [Voice]) -> List<Voice> {
  var found = List<Voice>()
  for stretch in stretches {
    spans = origins.filter_map(it => stretch.span.carried(it.played(), it.passage.span.from))

    // A moment that's played many times is listed once.
    for span in joined(spans) { found.push(Voice { child: stretch.child, span }) }
  }

  found
}

// Returns the time that the spans cover, in order and in as few stretches as can be.
fn joined(spans: [Span]) -> List<Span> { outside(outside(spans)) }

fn outside(spans: [Span]) -> List<Span> { timeline.gaps(spans, timeline.max_duration) }

// Whether this adds a child who passes the test to any moment that the file plays.
pub fn Amendment.adds_to(self, file: Timeline, test: fn(Text) -> Bool) -> Bool {
  file.origins.any(origin => {
    @added.get(origin.passage.file) is some(voices)
      and voices.any(it => it.span.overlap(origin.passage.span) is not none and test(it.child))
  })
}

// Stretches of one file, by child.
type Stretches = Map<Text, List<Span>>

// Returns when a file plays each child's moments.
fn played_in(file: Timeline, moments: Moments) -> Stretches {
  var found = Map<Text, List<Span>>()
  for origin in file.origins {
    voices = moments.get(origin.passage.file) else continue
    for voice in voices {
      span = voice.span.carried(origin.passage.span, origin.at) else continue
      found.get_or_insert(voice.child, []).push(span)
    }
  }

  found
}

// Returns when one child is heard after a correction, or none if that's as it was.
fn amend_times(heard: [Span], added: [Span], removed: [Span]) -> List<Span>? {
  silent = outside(heard)
  now_silent = outside(outside(silent + removed) + added)
  if now_silent == silent { none } else { outside(now_silent) }
}

// Returns a file's corrected timeline, or none if every millisecond keeps its children.
pub fn Amendment.applied_to(self, file: Timeline) -> Timeline? {
  (added, removed) = (played_in(file, @added), played_in(file, @removed))
  if added.is_empty() and removed.is_empty() { return none }

  var heard = Map<Text, List<Span>>(), changed = Map<Text, List<Span>>()
  for voice in file.voices { heard.get_or_insert(voice.child, []).push(voice.span) }
  for child in Set.of(added.keys() + removed.keys()) {
    changed[child] =
      amend_times(times(heard, child), times(added, child), times(removed, child)) else continue
  }

  if changed.is_empty() { return none }

  // The other children's voices aren't joined up, or their families could tell that this was done.
  var voices = file.voices.filter(voice => not changed.has(voice.child))
  for child, spans in changed {
    for span in spans { voices.push(Voice { child, span }) }
  }

  Timeline { ..copy file, voices }
}

fn times(stretches: Stretches, child: Str) -> List<Span> { stretches.get(child) else [] }
