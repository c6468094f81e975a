// Works out what a correction would do to the kept files, or why it can't be made.
import ../agreement { erases_whole_copies, keeps_same_children, keeps_same_times }
import ../state { AudioFile, State }
import ../timeline { Timeline }
import ./tracing { TracedCorrection }

pub type Timelines = Map<Text, Frozen<Timeline>>  // By file.

// The corrected timelines of the files that would stay, and of those that would be erased. Each
// map is oldest first, and neither has a file whose notes would be as they were.
pub data Plan { changed: Timelines, erased: Timelines }

pub type Refusal = no_child | too_many_parts | other_children(file: Text)

// Whether every kept file is corrected just as the correction says, and is to be erased just if it
// would then have an erased child.
pub spec fn Plan.follows(self, state: State, traced: TracedCorrection) -> Bool {
  every id: Text {
    if state.files.row(id) is some(file) {
      @is_right_for(state, traced, id, file)
    } else {
      not @reaches(id)
    }
  }
}

spec fn Plan.reaches(self, id: Text) -> Bool { @changed.has(id) or @erased.has(id) }

spec fn Plan.is_right_for(
  self,
  state: State,
  traced: TracedCorrection,
  id: Text,
  file: AudioFile,
) -> Bool {
  match (@changed.get(id), @erased.get(id)) {
    (none, none) => traced.turns(file.timeline, file.timeline)
    (some(kept), none) => traced.turns(file.timeline, kept)
      and not state.hears_erased_child(kept)
      and (file.kind is not :recording or kept.voices.size > 0)
      and kept.voices.size <= 2_000
    (none, some(gone)) => traced.turns(file.timeline, gone) and state.hears_erased_child(gone)
    else => false
  }
}

// Whether a file would be erased just if an erased child is added to a moment that it plays.
pub spec fn Plan.erases_fairly(self, state: State, traced: TracedCorrection) -> Bool {
  every id: Text {
    if state.files.row(id) is some(file) and not state.hears_erased_child(file.timeline) {
      @erased.has(id)
        == any child: Text { state.is_erased(child) and traced.adds(child, file.timeline) }
    }
  }
}

proof fn follower_erases_fairly(made: Plan, state: State, traced: TracedCorrection) {
  require made.follows(state, traced)
  claim made.erases_fairly(state, traced)

  prove every id: Text {
    if state.files.row(id) is some(file) and not state.hears_erased_child(file.timeline) {
      made.erased.has(id)
        == any child: Text { state.is_erased(child) and traced.adds(child, file.timeline) }
    }
  } by {
    if state.files.row(id) is some(file) {
      tracing.gains_just_the_added(
        traced,
        file.timeline,
        made.erased.get(id) else made.changed.get(id) else file.timeline,
      )
    }
  }
}

pub fn plan(state: State, traced: TracedCorrection) -> Plan {
  claim if succeeds {
    result.follows(state, traced) and result.erases_fairly(state, traced)
  }

  claim if succeeds {
    erases_whole_copies(result, state) and keeps_same_children(result, state)
  }

  claim if succeeds { keeps_same_times(result, state) }

  var made = Plan { changed: Map(), erased: Map() }, has_too_many_parts = false
  ids = state.files.all().keys()
  for done, id in ids {
    invariant every other: Text {
      if ids[..done].has(other) and state.files.row(other) is some(file) {
        has_too_many_parts or made.is_right_for(state, traced, other, file)
      } else {
        not made.reaches(other)
      }
    }

    file = state.files.get(id) else panic("the key was just listed")
    corrected = traced.applied_to(file.timeline) else continue
    if state.has_erased_child(corrected) {
      made.erased[id] = Frozen.of(corrected)
    } else if file.kind is :recording and corrected.voices.is_empty() {
      fail Refusal.no_child
    } else if corrected.has_too_many_parts() {
      has_too_many_parts = true  // A later file's `no_child` would come first.
    } else {
      made.changed[id] = Frozen.of(corrected)
    }
  }

  if has_too_many_parts { fail Refusal.too_many_parts }
  if agreement.copy_left_behind(made, state) is some(id) { fail Refusal.other_children(id) }
  if agreement.copy_that_would_disagree(made, state) is some(id) { fail Refusal.other_children(id) }

  proof follower_erases_fairly(made, state, traced)
  made
}
