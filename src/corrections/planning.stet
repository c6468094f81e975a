// Works out what a correction would do to the kept files, or why it can't be made.
import ../agreement { have_same_times, same_times }
import ./tracing { TracedCorrection }
import ../state { AudioFile, State }
import ../timeline { Timeline }

pub type Timelines = Map<Text, Frozen<Timeline>>  // By file.

// The corrected timelines of the files that would stay, and of those that would be erased. Each
// map is oldest first, and neither has a file whose notes would be as they were.
pub data Plan { changed: Timelines, erased: Timelines }

pub type Refusal = no_child | too_many_parts | other_children(file: Text)

// Whether every kept file is corrected just as the correction says, and is to be erased just if it
// would then have an erased child.
pub spec fn Plan.follows(self, state: State, traced: TracedCorrection) -> Bool {
  every id: Text {
    if state.files.row(id) is some(file) {
      @is_right_for(state, traced, id, file)
    } else {
      not @reaches(id)
    }
  }
}

spec fn Plan.reaches(self, id: Text) -> Bool { @changed.has(id) or @erased.has(id) }

spec fn Plan.is_right_for(
  self,
  state: State,
  traced: TracedCorrection,
  id: Text,
  file: AudioFile,
) -> Bool {
  match (@changed.get(id), @erased.get(id)) {
    (none, none) => traced.turns(file.timeline, file.timeline)
    (some(kept), none) => traced.turns(file.timeline, kept)
      and not state.hears_erased_child(kept)
      and (file.kind is not :recording or kept.voices.size > 0)
      and kept.voices.size <= 2_000
    (none, some(gone)) => traced.turns(file.timeline, gone) and state.hears_erased_child(gone)
    else => false
  }
}

pub spec fn same_children(one: Timeline, other: Timeline) -> Bool {
  every child: Text { one.includes(child) == other.includes(child) }
}

// Whether no file would stay while a copy is erased, unless those bytes were erased already.
pub spec fn Plan.erases_whole_copies(self, state: State) -> Bool {
  every id: Text {
    every other: Text {
      if state.files.row(id) is some(file)
          and state.files.row(other) is some(twin)
          and file.audio.sha256 == twin.audio.sha256
          and @erased.has(other) {
        @erased.has(id) or state.erased_audio.row(file.audio.sha256) is not none
      }
    }
  }
}

// Whether the copies that would stay, and have the same children, would still have.
pub spec fn Plan.keeps_copies_alike(self, state: State) -> Bool {
  every id: Text {
    every other: Text {
      if state.files.row(id) is some(file)
          and state.files.row(other) is some(twin)
          and file.audio.sha256 == twin.audio.sha256
          and not @erased.has(id)
          and not @erased.has(other)
          and same_children(file.timeline, twin.timeline) {
        same_children(@changed.get(id) else file.timeline, @changed.get(other) else twin.timeline)
      }
    }
  }
}

// The same, for copies that have the same children at each time.
pub spec fn Plan.keeps_times_alike(self, state: State) -> Bool {
  every id: Text {
    every other: Text {
      if state.files.row(id) is some(file)
          and state.files.row(other) is some(twin)
          and file.audio.sha256 == twin.audio.sha256
          and not @erased.has(id)
          and not @erased.has(other)
          and same_times(file.timeline, twin.timeline) {
        same_times(@changed.get(id) else file.timeline, @changed.get(other) else twin.timeline)
      }
    }
  }
}

// Whether a file would be erased just if an erased child is added to a moment that it plays.
pub spec fn Plan.erases_fairly(self, state: State, traced: TracedCorrection) -> Bool {
  every id: Text {
    if state.files.row(id) is some(file) and not state.hears_erased_child(file.timeline) {
      @erased.has(id)
        == any child: Text { state.is_erased(child) and traced.adds(child, file.timeline) }
    }
  }
}

proof fn follower_erases_fairly(made: Plan, state: State, traced: TracedCorrection) {
  require made.follows(state, traced)
  claim made.erases_fairly(state, traced)

  prove every id: Text {
    if state.files.row(id) is some(file) and not state.hears_erased_child(file.timeline) {
      made.erased.has(id)
        == any child: Text { state.is_erased(child) and traced.adds(child, file.timeline) }
    }
  } by {
    if state.files.row(id) is some(file) {
      tracing.gains_just_the_added(
        traced,
        file.timeline,
        made.erased.get(id) else made.changed.get(id) else file.timeline,
      )
    }
  }
}

pub fn plan(state: State, traced: TracedCorrection) -> Plan {
  claim if succeeds {
    result.follows(state, traced) and result.erases_fairly(state, traced)
  }

  claim if succeeds {
    result.erases_whole_copies(state) and result.keeps_copies_alike(state)
  }

  claim if succeeds { result.keeps_times_alike(state) }

  var made = Plan { changed: Map(), erased: Map() }, has_too_many_parts = false
  ids = state.files.all().keys()
  for done, id in ids {
    invariant every other: Text {
      if ids[..done].has(other) and state.files.row(other) is some(file) {
        has_too_many_parts or made.is_right_for(state, traced, other, file)
      } else {
        not made.reaches(other)
      }
    }

    file = state.files.get(id) else panic("the key was just listed")
    corrected = traced.applied_to(file.timeline) else continue
    if state.has_erased_child(corrected) {
      made.erased[id] = Frozen.of(corrected)
    } else if file.kind is :recording and corrected.voices.is_empty() {
      fail Refusal.no_child
    } else if corrected.has_too_many_parts() {
      has_too_many_parts = true  // A later file's `no_child` would come first.
    } else {
      made.changed[id] = Frozen.of(corrected)
    }
  }

  if has_too_many_parts { fail Refusal.too_many_parts }
  if (made.copy_of_erased(state) else made.copy_that_parts(state)) is some(id) {
    fail Refusal.other_children(id)
  }

  proof follower_erases_fairly(made, state, traced)
  made
}

// Returns the hashes of these files' audio, each once.
fn hashes_of(state: State, files: Timelines) -> List<Text> {
  claim every id: Text {
    if files.has(id) and state.files.row(id) is some(file) { result.has(file.audio.sha256) }
  }

  Set.of(files.keys().filter_map(id => state.files.get(id)?.audio.sha256)).keys()
}

// Returns the files that have this audio and would stay, oldest first.
fn Plan.staying(self, state: State, hash: Text) -> List<Text> {
  claim every id: Text {
    result.has(id)
      == (state.files.row(id) is some(file) and file.audio.sha256 == hash and not @erased.has(id))
  }

  state.files.all_with_key(it => it.sha256, hash).keys().filter(id => not @erased.has(id))
}

// Returns a file that would stay, though its bytes would be newly erased.
fn Plan.copy_of_erased(self, state: State) -> Text? {
  claim if result is none { @erases_whole_copies(state) }

  hashes = hashes_of(state, @erased)
  for done, hash in hashes {
    invariant every id: Text {
      if state.files.row(id) is some(file) and hashes[..done].has(file.audio.sha256) {
        @erased.has(id) or state.erased_audio.row(file.audio.sha256) is not none
      }
    }

    if state.erased_audio.has(hash) { continue }
    if @staying(state, hash).first() is some(id) { return id }
  }

  none
}

// Returns one of two files that have the same bytes, and would stop having the same children, at
// all or at each time.
fn Plan.copy_that_parts(self, state: State) -> Text? {
  proved require every id: Text {
    if @changed.get(id) is some(after) { state.files.row(id)?.timeline.duration == after.duration }
  }

  claim if result is none { @keeps_copies_alike(state) and @keeps_times_alike(state) }

  hashes = hashes_of(state, @changed)
  for done, hash in hashes {
    invariant every id: Text {
      every other: Text {
        if state.files.row(id) is some(file)
            and state.files.row(other) is some(twin)
            and file.audio.sha256 == twin.audio.sha256
            and hashes[..done].has(file.audio.sha256)
            and not @erased.has(id)
            and not @erased.has(other) {
          (one, another) =
            (@changed.get(id) else file.timeline, @changed.get(other) else twin.timeline)
          (same_children(one, another) or not same_children(file.timeline, twin.timeline))
            and (same_times(one, another) or not same_times(file.timeline, twin.timeline))
        }
      }
    }

    copies = @staying(state, hash).map(id => {
      before = state.files.get(id)?.timeline else panic("the index only has files that are there")
      Stayer { id, before, after: @changed.get(id) else before }
    })

    if (first_to_part(copies) else first_to_drift(copies)) is some(id) { return id }
  }

  none
}

// A file that would stay, with its timeline before and after.
data Stayer { id: Text, before: Frozen<Timeline>, after: Frozen<Timeline> }

spec fn stay_alike(one: Stayer, other: Stayer) -> Bool {
  if same_children(one.before, other.before) { same_children(one.after, other.after) }
}

// If one of the two that part would keep its children, this returns that one.
fn first_to_part(copies: [Stayer]) -> Text? {
  claim if result is none {
    every one in copies {
      every other in copies { stay_alike(one, other) }
    }
  }

  for done, next in copies {
    invariant every one in copies[..done] {
      every other in copies[..done] { stay_alike(one, other) }
    }

    // This is the very first, except in data from an earlier release.
    first = copies[..done].first_where(it => it.before.has_same_children(next.before)) else continue
    if not first.after.has_same_children(next.after) {
      return if first.after.has_same_children(first.before) { first.id } else { next.id }
    }
  }

  none
}

spec fn stay_in_step(one: Stayer, other: Stayer) -> Bool {
  if same_times(one.before, other.before) { same_times(one.after, other.after) }
}

spec fn leads(leader: Stayer, follower: Stayer) -> Bool {
  leader.before.duration >= follower.before.duration
    and same_times(leader.before, follower.before)
    and same_times(leader.after, follower.after)
}

proof fn follows_through(leader: Stayer, one: Stayer, shorter: Stayer) {
  require leads(leader, one) and stay_in_step(leader, shorter)
  require shorter.before.duration <= one.before.duration
  require leader.after.duration == leader.before.duration
  require one.after.duration == one.before.duration
  require shorter.after.duration == shorter.before.duration
  claim stay_in_step(one, shorter) and stay_in_step(shorter, one)
}

// Returns one of two that would stop having the same children at each time. If one of them would be
// as it was, it's that one.
fn first_to_drift(copies: [Stayer]) -> Text? {
  proved require every one in copies { one.after.duration == one.before.duration }
  claim if result is none {
    every one in copies {
      every other in copies { stay_in_step(one, other) }
    }
  }

  // A leader speaks for the shorter copies that agree with it. There's just one, except in data
  // from an earlier release.
  var leaders = List<Stayer>()
  longest_first = copies.sorted_by(it => -it.before.duration)
  for done, next in longest_first {
    invariant every leader in leaders { longest_first[..done].has(leader) }
    invariant every one in longest_first[..done] {
      any leader in leaders { leads(leader, one) }
    }

    invariant every one in longest_first[..done] {
      every other in longest_first[..done] { stay_in_step(one, other) }
    }

    agreeing = leaders.filter(it => have_same_times(it.before, next.before))
    if agreeing.first_where(it => not have_same_times(it.after, next.after)) is some(leader) {
      return if leader.after == leader.before { leader.id } else { next.id }
    }

    prove every one in longest_first[..done] {
      stay_in_step(one, next) and stay_in_step(next, one)
    } by {
      if leaders.first_where(it => leads(it, one)) is some(leader) {
        follows_through(leader, one, next)
      }
    }

    if agreeing.is_empty() { leaders.push(next) }
  }

  none
}
