// What a correction says of the first recordings, and what that does to a file that plays them.
import ../moments {
  add_voices, by_child, has_at, is_named_at, Moments, moments_of, played_in, Stretches, times,
}
import ../spans { covers, joined, Span, without }
import ../timeline { hears, Timeline, Voice }

// What a `SentCorrection` comes to in the first recordings. Where a child is both added to and
// removed from a moment, adding wins.
pub data TracedCorrection { added: Moments, removed: Moments }

// Traces a correction's entries through the file that it names, and through that file's copies.
pub fn trace(copies: [Frozen<Timeline>], add: [Voice], remove: [Voice]) -> TracedCorrection {
  TracedCorrection { added: moments_of(copies, add), removed: moments_of(copies, remove) }
}

// Whether this adds the child to any moment that the file plays.
pub spec fn TracedCorrection.adds(self, child: Text, file: Timeline) -> Bool {
  any origin in file.origins {
    @added.get(origin.passage.file) is some(voices) and any voice in voices {
      voice.child == child
        and voice.span.from < origin.passage.span.to
        and origin.passage.span.from < voice.span.to
    }
  }
}

// Whether this adds a child who passes the test to any moment that the file plays.
pub fn TracedCorrection.adds_to(self, file: Timeline, test: fn(Text) -> Bool) -> Bool {
  file.origins.any(origin => {
    @added.get(origin.passage.file) is some(voices)
      and voices.any(it => it.span.overlap(origin.passage.span) is not none and test(it.child))
  })
}

// Returns when one child is heard after a correction, or none if that's as it was.
fn corrected_times(heard: [Span], added: [Span], removed: [Span]) -> List<Span>? {
  claim every time: Int {
    covers(result else heard, time)
      == (covers(added, time) or (covers(heard, time) and not covers(removed, time)))
  }

  // Each of these is joined, so equal times are equal lists.
  was_heard = joined(heard)
  left = without(was_heard, removed)
  now_heard = if added.is_empty() { left } else { joined(left + added) }
  if now_heard == was_heard { none } else { now_heard }
}

// Whether `after` is the same file as `before`, with just the children that it should now have at
// each millisecond.
pub spec fn TracedCorrection.turns(self, before: Timeline, after: Timeline) -> Bool {
  after.duration == before.duration and after.origins == before.origins and every child: Text {
    every time: Int {
      after.hears_at(child, time)
        == (is_named_at(before.origins, @added, child, time)
          or (before.hears_at(child, time)
            and not is_named_at(before.origins, @removed, child, time)))
    }
  }
}

// A corrected file has every child who was added to it, and gains no other.
pub proof fn gains_just_the_added(traced: TracedCorrection, before: Timeline, after: Timeline) {
  require traced.turns(before, after)
  claim every child: Text {
    if traced.adds(child, before) { after.includes(child) }
  }

  claim every voice in after.voices {
    before.includes(voice.child) or traced.adds(voice.child, before)
  }

  prove every voice in after.voices { after.hears_at(voice.child, voice.span.from) }
  prove every origin in before.origins {
    if traced.added.get(origin.passage.file) is some(voices) {
      every voice in voices {
        moment = max(voice.span.from, origin.passage.span.from)
        if moment < min(voice.span.to, origin.passage.span.to) {
          after.hears_at(voice.child, origin.at + moment - origin.passage.span.from)
        }
      }
    }
  }
}

// Returns a file's corrected timeline, or none if every millisecond keeps its children.
pub fn TracedCorrection.applied_to(self, file: Timeline) -> Timeline? {
  claim @turns(file, result else file)

  (added, removed) = (played_in(file, @added), played_in(file, @removed))
  if added.is_empty() and removed.is_empty() { return none }

  changed = changed_times(file.voices, added, removed)
  if changed.is_empty() { return none }
  Timeline { ..copy file, voices: replace_times(file.voices, changed) }
}

// Returns all the new stretches of each child whose times change.
fn changed_times(voices: [Voice], added: Stretches, removed: Stretches) -> Stretches {
  claim every child: Text {
    every time: Int {
      is_heard = has_at(added, child, time)
        or (hears(voices, child, time) and not has_at(removed, child, time))
      is_heard
        == if result.has(child) { has_at(result, child, time) } else { hears(voices, child, time) }
    }
  }

  heard = by_child(voices)
  var changed = Map<Text, List<Span>>()
  named = Set.of(added.keys() + removed.keys()).keys()
  for done, next in named {
    invariant every child: Text {
      every time: Int {
        is_heard = has_at(added, child, time)
          or (has_at(heard, child, time) and not has_at(removed, child, time))
        if changed.has(child) {
          has_at(changed, child, time) == is_heard
        } else {
          not named[..done].has(child) or has_at(heard, child, time) == is_heard
        }
      }
    }

    changed[next] =
      corrected_times(times(heard, next), times(added, next), times(removed, next)) else continue
  }

  changed
}

// The other children's voices aren't joined up, or their families could tell that this was done.
fn replace_times(voices: [Voice], changed: Stretches) -> List<Voice> {
  claim every child: Text {
    every time: Int {
      hears(result, child, time)
        == if changed.has(child) {
          has_at(changed, child, time)
        } else {
          hears(voices, child, time)
        }
    }
  }

  var replaced = voices.filter(voice => not changed.has(voice.child))
  for next, spans in changed {
    invariant every child: Text {
      every time: Int {
        hears(replaced, child, time)
          == if changed.has(child) {
            not _rest.has(child) and has_at(changed, child, time)
          } else {
            hears(voices, child, time)
          }
      }
    }

    add_voices(edit replaced, next, spans)
  }

  replaced
}
