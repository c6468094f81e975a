// Takes children's stretches from a file's own times to the moments of the first recordings, and
// back into any file that plays those. That's how two files are known to hold the same sound.
import ./spans { covers, joined, Ms, Span }
import ./timeline { hears, Origin, Timeline, Voice }

// Stretches of first recordings, by recording and in its own times.
pub type Moments = Map<Text, List<Voice>>

spec fn names(moments: Moments, recording: Text, child: Text, moment: Int) -> Bool {
  moments.get(recording) is some(voices) and hears(voices, child, moment)
}

// Whether an origin plays a moment of its recording during one of the child's stretches.
spec fn plays_during(origin: Origin, moment: Int, stretches: [Voice], child: Text) -> Bool {
  origin.passage.span.from <= moment < origin.passage.span.to
    and hears(stretches, child, origin.at + moment - origin.passage.span.from)
}

// Returns the moments that these files play during these stretches, as far as each file lasts.
pub fn moments_of(files: [Frozen<Timeline>], stretches: [Voice]) -> Moments {
  claim every recording: Text {
    every child: Text {
      every moment: Int {
        names(result, recording, child, moment) == any file in files {
          any origin in file.origins {
            origin.passage.file == recording and plays_during(origin, moment, stretches, child)
          }
        }
      }
    }
  }

  var moments = Map<Text, List<Voice>>()
  groups = origins_by_recording(files)
  for next, origins in groups {
    invariant every recording: Text {
      every child: Text {
        every moment: Int {
          names(moments, recording, child, moment)
            == (not _rest.has(recording)
              and groups.get(recording) is some(group)
              and any origin in group { plays_during(origin, moment, stretches, child) })
        }
      }
    }

    moments[next] = traced(origins, stretches)
  }

  moments
}

spec fn lists(groups: Map<Text, List<Origin>>, recording: Text, origin: Origin) -> Bool {
  groups.get(recording) is some(origins) and origins.has(origin)
}

fn origins_by_recording(files: [Frozen<Timeline>]) -> Map<Text, List<Origin>> {
  claim every recording: Text {
    every origin: Origin {
      lists(result, recording, origin)
        == (origin.passage.file == recording and any file in files { file.origins.has(origin) })
    }
  }

  var groups = Map<Text, List<Origin>>()
  for file in files {
    spec before = groups
    for at, next in file.origins {
      invariant every recording: Text {
        every origin: Origin {
          lists(groups, recording, origin)
            == (lists(before, recording, origin)
              or (origin.passage.file == recording and file.origins[..at].has(origin)))
        }
      }

      groups.get_or_insert(next.passage.file, []).push(next)
    }
  }

  groups
}

// Returns what the stretches come to in the one recording that these origins are from.
fn traced(origins: [Origin], stretches: [Voice]) -> List<Voice> {
  claim every child: Text {
    every moment: Int {
      hears(result, child, moment)
        == any origin in origins { plays_during(origin, moment, stretches, child) }
    }
  }

  var found = List<Voice>()
  for stretch in stretches {
    add_voices(edit found, stretch.child, recorded_during(origins, stretch.span))
  }

  found
}

// A moment that's played many times is listed once.
fn recorded_during(origins: [Origin], stretch: Span) -> List<Span> {
  claim every moment: Int {
    covers(result, moment) == any origin in origins {
      origin.passage.span.from <= moment < origin.passage.span.to
        and stretch.from <= origin.at + moment - origin.passage.span.from < stretch.to
    }
  }

  joined(origins.filter_map(it => stretch.carried(it.played(), it.passage.span.from)))
}

pub fn add_voices(edit voices: List<Voice>, of: Str, spans: [Span]) {
  claim every child: Text {
    every time: Int {
      hears(voices, child, time)
        == (hears(old voices, child, time) or (child == of and covers(spans, time)))
    }
  }

  for span in spans { voices.push(Voice { child: of, span }) }
}

// Stretches of one file, by child.
pub type Stretches = Map<Text, List<Span>>

pub spec fn has_at(stretches: Stretches, child: Text, time: Int) -> Bool {
  stretches.get(child) is some(spans) and covers(spans, time)
}

// Whether the child is named in the moment that a file plays at this time.
pub spec fn is_named_at(origins: [Origin], moments: Moments, child: Text, time: Int) -> Bool {
  any origin in origins {
    moment = origin.passage.span.from + time - origin.at
    origin.passage.span.from <= moment < origin.passage.span.to
      and names(moments, origin.passage.file, child, moment)
  }
}

// Returns when a file plays each child's moments.
pub fn played_in(file: Timeline, moments: Moments) -> Stretches {
  claim every child: Text {
    every time: Int {
      has_at(result, child, time) == is_named_at(file.origins, moments, child, time)
    }
  }

  var found = Map<Text, List<Span>>()
  for origin in file.origins {
    voices = moments.get(origin.passage.file) else continue
    add_carried(edit found, voices, origin.passage.span, origin.at)
  }

  found
}

// Adds what these voices come to when the `taken` part of them is played from the time `at`.
fn add_carried(edit stretches: Stretches, voices: [Voice], taken: Span, at: Ms) {
  claim every child: Text {
    every time: Int {
      moment = taken.from + time - at
      has_at(stretches, child, time)
        == (has_at(old stretches, child, time)
          or (taken.from <= moment < taken.to and hears(voices, child, moment)))
    }
  }

  for voice in voices {
    span = voice.span.carried(taken, at) else continue
    add_stretch(edit stretches, voice.child, span)
  }
}

fn add_stretch(edit stretches: Stretches, of: Str, span: Span) {
  claim every child: Text {
    every time: Int {
      has_at(stretches, child, time)
        == (has_at(old stretches, child, time) or (child == of and span.from <= time < span.to))
    }
  }

  stretches.get_or_insert(of, []).push(span)
}

pub fn by_child(voices: [Voice]) -> Stretches {
  claim every child: Text {
    every time: Int { has_at(result, child, time) == hears(voices, child, time) }
  }

  var heard = Map<Text, List<Span>>()
  for voice in voices { add_stretch(edit heard, voice.child, voice.span) }
  heard
}

pub fn times(stretches: Stretches, child: Str) -> List<Span> { stretches.get(child) else [] }
