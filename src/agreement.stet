// Whether two files that hold the same sound agree on who is heard in it. If they don't, one of
// their notes is wrong, and an erasure that went by them would take one file and leave the other.
//
// Copies, which are files with the same bytes, agree if they have the *same children* and the *same
// times*. Any two files agree on a moment of a recording if they have the same children in it.
part agreement/on_upload, agreement/on_correction, agreement/old_data

import ./corrections/planning { Plan, Timelines }
import ./moments { by_child, has_at, Moments, moments_of, played_in, Stretches, times }
import ./spans { covers, max_duration, Ms, outside, Span, without }
import ./state { Kind, State }
import ./timeline { Timeline, Voice }

// Whether the two have the same children, whenever those are heard.
spec fn same_children(one: Timeline, other: Timeline) -> Bool {
  every child: Text { one.includes(child) == other.includes(child) }
}

fn have_same_children(one: Timeline, other: Timeline) -> Bool {
  claim result == same_children(one, other)

  (own, others) = (one.children(), other.children())
  own.has_all(others) and others.has_all(own)
}

// Whether the two have the same children at each time, as far as both last.
spec fn same_times(one: Timeline, other: Timeline) -> Bool {
  every child: Text {
    every time: Int {
      if time < one.duration and time < other.duration {
        one.hears_at(child, time) == other.hears_at(child, time)
      }
    }
  }
}

fn have_same_times(one: Timeline, other: Timeline) -> Bool {
  claim result == same_times(one, other)

  if one.voices == other.voices { return true }
  differing = differences(by_child(one.voices), by_child(other.voices))
  prove every time: Int {
    covers(differing, time)
      == any child: Text { one.hears_at(child, time) != other.hears_at(child, time) }
  }

  prove every span in differing { covers(differing, span.from) }
  differing.all(span => span.from >= min(one.duration, other.duration))
}

// Returns when some child is in just one of the two.
fn differences(one: Stretches, other: Stretches) -> List<Span> {
  claim every time: Int {
    covers(result, time)
      == any child: Text { has_at(one, child, time) != has_at(other, child, time) }
  }

  var found = List<Span>()
  children = Set.of(one.keys() + other.keys()).keys()
  for done, next in children {
    invariant every time: Int {
      covers(found, time)
        == any child in children[..done] { has_at(one, child, time) != has_at(other, child, time) }
    }

    (own, others) = (times(one, next), times(other, next))
    if own != others { found += without(own, others) + without(others, own) }
  }

  found
}

// This and `copies_have_same_times` are proved to last through every change, by `State.rules`.
pub spec fn copies_have_same_children(state: State) -> Bool {
  every id: Text {
    every other: Text {
      if state.files.row(id) is some(file)
          and state.files.row(other) is some(twin)
          and file.audio.sha256 == twin.audio.sha256 {
        same_children(file.timeline, twin.timeline)
      }
    }
  }
}

pub spec fn copies_have_same_times(state: State) -> Bool {
  every id: Text {
    every other: Text {
      if state.files.row(id) is some(file)
          and state.files.row(other) is some(twin)
          and file.audio.sha256 == twin.audio.sha256 {
        same_times(file.timeline, twin.timeline)
      }
    }
  }
}

// Which moments of the first recordings a file plays, and who it says is heard in them.
type NotedMoments { played: Moments, heard: Moments }

// `played` has the moments under this name, as if it were a child who is heard throughout.
const sound = "sound"

fn noted_moments(file: Timeline) -> NotedMoments {
  files = [Frozen.of(file)]
  throughout = Voice { child: sound, span: Span { from: 0, to: file.duration } }
  NotedMoments { played: moments_of(files, [throughout]), heard: moments_of(files, file.voices) }
}

// Whether the other file plays one of these moments with other children.
fn NotedMoments.disagrees_with(self, other: Timeline) -> Bool {
  in_both = times(played_in(other, @played), sound)
  if in_both.is_empty() { return false }
  differing = differences(by_child(other.voices), played_in(other, @heard))
  not without(in_both, outside(differing)).is_empty()
}
