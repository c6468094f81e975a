// What a correction says of the first recordings, and what that does to a file that plays them.
import ./spans { covers, joined, Ms, Span, without }
import ./timeline { hears, Origin, Timeline, Voice }

// Stretches of first recordings, by recording and in its own times.
pub type Moments = Map<Text, List<Voice>>

// Where a child is both added to and removed from a moment, adding wins.
pub data Amendment { added: Moments, removed: Moments }

spec fn names(moments: Moments, recording: Text, child: Text, moment: Int) -> Bool {
  moments.get(recording) is some(voices) and hears(voices, child, moment)
}

// Whether an origin plays a moment of its recording during one of the child's stretches.
spec fn plays_during(origin: Origin, moment: Int, stretches: [Voice], child: Text) -> Bool {
  origin.passage.span.from <= moment < origin.passage.span.to
    and hears(stretches, child, origin.at + moment - origin.passage.span.from)
}

// Returns the moments that these files play during these stretches, as far as each file lasts.
pub fn moments_of(files: [Frozen<Timeline>], stretches: [Voice]) -> Moments {
  claim every recording: Text {
    every child: Text {
      every moment: Int {
        names(result, recording, child, moment) == any file in files {
          any origin in file.origins {
            origin.passage.file == recording and plays_during(origin, moment, stretches, child)
          }
        }
      }
    }
  }

  var moments = Map<Text, List<Voice>>()
  groups = origins_by_recording(files)
  for next, origins in groups {
    invariant every recording: Text {
      every child: Text {
        every moment: Int {
          names(moments, recording, child, moment)
            == (not _rest.has(recording)
              and groups.get(recording) is some(group)
              and any origin in group { plays_during(origin, moment, stretches, child) })
        }
      }
    }

    moments[next] = traced(origins, stretches)
  }

  moments
}

spec fn lists(groups: Map<Text, List<Origin>>, recording: Text, origin: Origin) -> Bool {
  groups.get(recording) is some(origins) and origins.has(origin)
}

fn origins_by_recording(files: [Frozen<Timeline>]) -> Map<Text, List<Origin>> {
  claim every recording: Text {
    every origin: Origin {
      lists(result, recording, origin)
        == (origin.passage.file == recording and any file in files { file.origins.has(origin) })
    }
  }

  var groups = Map<Text, List<Origin>>()
  for file in files {
    spec before = groups
    for at, next in file.origins {
      invariant every recording: Text {
        every origin: Origin {
          lists(groups, recording, origin)
            == (lists(before, recording, origin)
              or (origin.passage.file == recording and file.origins[..at].has(origin)))
        }
      }

      groups.get_or_insert(next.passage.file, []).push(next)
    }
  }

  groups
}

// Returns what the stretches come to in the one recording that these origins are from.
fn traced(origins: [Origin], stretches: [Voice]) -> List<Voice> {
  claim every child: Text {
    every moment: Int {
      hears(result, child, moment)
        == any origin in origins { plays_during(origin, moment, stretches, child) }
    }
  }

  var found = List<Voice>()
  for stretch in stretches {
    add_voices(edit found, stretch.child, recorded_during(origins, stretch.span))
  }

  found
}

// A moment that's played many times is listed once.
fn recorded_during(origins: [Origin], stretch: Span) -> List<Span> {
  claim every moment: Int {
    covers(result, moment) == any origin in origins {
      origin.passage.span.from <= moment < origin.passage.span.to
        and stretch.from <= origin.at + moment - origin.passage.span.from < stretch.to
    }
  }

  joined(origins.filter_map(it => stretch.carried(it.played(), it.passage.span.from)))
}

fn add_voices(edit voices: List<Voice>, of: Str, spans: [Span]) {
  claim every child: Text {
    every time: Int {
      hears(voices, child, time)
        == (hears(old voices, child, time) or (child == of and covers(spans, time)))
    }
  }

  for span in spans { voices.push(Voice { child: of, span }) }
}

// Whether this adds the child to any moment that the file plays.
pub spec fn Amendment.adds(self, child: Text, file: Timeline) -> Bool {
  any origin in file.origins {
    @added.get(origin.passage.file) is some(voices) and any voice in voices {
      voice.child == child
        and voice.span.from < origin.passage.span.to
        and origin.passage.span.from < voice.span.to
    }
  }
}

// Whether this adds a child who passes the test to any moment that the file plays.
pub fn Amendment.adds_to(self, file: Timeline, test: fn(Text) -> Bool) -> Bool {
  file.origins.any(origin => {
    @added.get(origin.passage.file) is some(voices)
      and voices.any(it => it.span.overlap(origin.passage.span) is not none and test(it.child))
  })
}

// Stretches of one file, by child.
pub type Stretches = Map<Text, List<Span>>

pub spec fn has_at(stretches: Stretches, child: Text, time: Int) -> Bool {
  stretches.get(child) is some(spans) and covers(spans, time)
}

// Whether the child is named in the moment that a file plays at this time.
spec fn is_named_at(origins: [Origin], moments: Moments, child: Text, time: Int) -> Bool {
  any origin in origins {
    moment = origin.passage.span.from + time - origin.at
    origin.passage.span.from <= moment < origin.passage.span.to
      and names(moments, origin.passage.file, child, moment)
  }
}

// Returns when a file plays each child's moments.
pub fn played_in(file: Timeline, moments: Moments) -> Stretches {
  claim every child: Text {
    every time: Int {
      has_at(result, child, time) == is_named_at(file.origins, moments, child, time)
    }
  }

  var found = Map<Text, List<Span>>()
  for origin in file.origins {
    voices = moments.get(origin.passage.file) else continue
    add_carried(edit found, voices, origin.passage.span, origin.at)
  }

  found
}

// Adds what these voices come to when the `taken` part of them is played from the time `at`.
fn add_carried(edit stretches: Stretches, voices: [Voice], taken: Span, at: Ms) {
  claim every child: Text {
    every time: Int {
      moment = taken.from + time - at
      has_at(stretches, child, time)
        == (has_at(old stretches, child, time)
          or (taken.from <= moment < taken.to and hears(voices, child, moment)))
    }
  }

  for voice in voices {
    span = voice.span.carried(taken, at) else continue
    add_stretch(edit stretches, voice.child, span)
  }
}

fn add_stretch(edit stretches: Stretches, of: Str, span: Span) {
  claim every child: Text {
    every time: Int {
      has_at(stretches, child, time)
        == (has_at(old stretches, child, time) or (child == of and span.from <= time < span.to))
    }
  }

  stretches.get_or_insert(of, []).push(span)
}

pub fn by_child(voices: [Voice]) -> Stretches {
  claim every child: Text {
    every time: Int { has_at(result, child, time) == hears(voices, child, time) }
  }

  var heard = Map<Text, List<Span>>()
  for voice in voices { add_stretch(edit heard, voice.child, voice.span) }
  heard
}

// Returns when one child is heard after a correction, or none if that's as it was.
fn amend_times(heard: [Span], added: [Span], removed: [Span]) -> List<Span>? {
  claim every time: Int {
    covers(result else heard, time)
      == (covers(added, time) or (covers(heard, time) and not covers(removed, time)))
  }

  now_heard = joined(without(heard, removed) + added)
  if now_heard == joined(heard) { none } else { now_heard }
}

// Whether `after` is the same file as `before`, with just the children that it should now have at
// each millisecond.
pub spec fn Amendment.turns(self, before: Timeline, after: Timeline) -> Bool {
  after.duration == before.duration and after.origins == before.origins and every child: Text {
    every time: Int {
      after.hears_at(child, time)
        == (is_named_at(before.origins, @added, child, time)
          or (before.hears_at(child, time)
            and not is_named_at(before.origins, @removed, child, time)))
    }
  }
}

// A corrected file has every child who was added to it, and gains no other.
pub proof fn gains_just_the_added(amendment: Amendment, before: Timeline, after: Timeline) {
  require amendment.turns(before, after)
  claim every child: Text {
    if amendment.adds(child, before) { after.includes(child) }
  }

  claim every voice in after.voices {
    before.includes(voice.child) or amendment.adds(voice.child, before)
  }

  prove every voice in after.voices { after.hears_at(voice.child, voice.span.from) }
  prove every origin in before.origins {
    if amendment.added.get(origin.passage.file) is some(voices) {
      every voice in voices {
        moment = max(voice.span.from, origin.passage.span.from)
        if moment < min(voice.span.to, origin.passage.span.to) {
          after.hears_at(voice.child, origin.at + moment - origin.passage.span.from)
        }
      }
    }
  }
}

// Returns a file's corrected timeline, or none if every millisecond keeps its children.
pub fn Amendment.applied_to(self, file: Timeline) -> Timeline? {
  claim @turns(file, result else file)

  (added, removed) = (played_in(file, @added), played_in(file, @removed))
  if added.is_empty() and removed.is_empty() { return none }

  changed = changed_times(file.voices, added, removed)
  if changed.is_empty() { return none }
  Timeline { ..copy file, voices: replace_times(file.voices, changed) }
}

// Returns all the new stretches of each child whose times change.
fn changed_times(voices: [Voice], added: Stretches, removed: Stretches) -> Stretches {
  claim every child: Text {
    every time: Int {
      is_heard = has_at(added, child, time)
        or (hears(voices, child, time) and not has_at(removed, child, time))
      is_heard
        == if result.has(child) { has_at(result, child, time) } else { hears(voices, child, time) }
    }
  }

  heard = by_child(voices)
  var changed = Map<Text, List<Span>>()
  named = Set.of(added.keys() + removed.keys()).keys()
  for done, next in named {
    invariant every child: Text {
      every time: Int {
        is_heard = has_at(added, child, time)
          or (has_at(heard, child, time) and not has_at(removed, child, time))
        if changed.has(child) {
          has_at(changed, child, time) == is_heard
        } else {
          not named[..done].has(child) or has_at(heard, child, time) == is_heard
        }
      }
    }

    changed[next] =
      amend_times(times(heard, next), times(added, next), times(removed, next)) else continue
  }

  changed
}

// The other children's voices aren't joined up, or their families could tell that this was done.
fn replace_times(voices: [Voice], changed: Stretches) -> List<Voice> {
  claim every child: Text {
    every time: Int {
      hears(result, child, time)
        == if changed.has(child) {
          has_at(changed, child, time)
        } else {
          hears(voices, child, time)
        }
    }
  }

  var replaced = voices.filter(voice => not changed.has(voice.child))
  for next, spans in changed {
    invariant every child: Text {
      every time: Int {
        hears(replaced, child, time)
          == if changed.has(child) {
            not _rest.has(child) and has_at(changed, child, time)
          } else {
            hears(voices, child, time)
          }
      }
    }

    add_voices(edit replaced, next, spans)
  }

  replaced
}

pub fn times(stretches: Stretches, child: Str) -> List<Span> { stretches.get(child) else [] }
