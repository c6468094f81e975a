// Finds the copy that stops a correction, since it would no longer agree with another.
part of agreement

// Whether no file would stay while a copy is erased, unless those bytes were erased already.
pub spec fn erases_whole_copies(plan: Plan, state: State) -> Bool {
  every id: Text {
    every other: Text {
      if state.files.row(id) is some(file)
          and state.files.row(other) is some(twin)
          and file.audio.sha256 == twin.audio.sha256
          and plan.erased.has(other) {
        plan.erased.has(id) or state.erased_audio.row(file.audio.sha256) is not none
      }
    }
  }
}

// Whether the copies that would stay, and have the same children, would still have.
pub spec fn keeps_same_children(plan: Plan, state: State) -> Bool {
  every id: Text {
    every other: Text {
      if state.files.row(id) is some(file)
          and state.files.row(other) is some(twin)
          and file.audio.sha256 == twin.audio.sha256
          and not plan.erased.has(id)
          and not plan.erased.has(other)
          and same_children(file.timeline, twin.timeline) {
        same_children(
          plan.changed.get(id) else file.timeline,
          plan.changed.get(other) else twin.timeline,
        )
      }
    }
  }
}

// Whether the copies that would stay, and have the same times, would still have.
pub spec fn keeps_same_times(plan: Plan, state: State) -> Bool {
  every id: Text {
    every other: Text {
      if state.files.row(id) is some(file)
          and state.files.row(other) is some(twin)
          and file.audio.sha256 == twin.audio.sha256
          and not plan.erased.has(id)
          and not plan.erased.has(other)
          and same_times(file.timeline, twin.timeline) {
        same_times(
          plan.changed.get(id) else file.timeline,
          plan.changed.get(other) else twin.timeline,
        )
      }
    }
  }
}

// Returns the hashes of these files' audio, each once.
fn hashes_of(state: State, files: Timelines) -> List<Text> {
  claim every id: Text {
    if files.has(id) and state.files.row(id) is some(file) { result.has(file.audio.sha256) }
  }

  Set.of(files.keys().filter_map(id => state.files.get(id)?.audio.sha256)).keys()
}

// Returns the files that have this audio and would stay, oldest first.
fn staying(plan: Plan, state: State, hash: Text) -> List<Text> {
  claim every id: Text {
    result.has(id)
      == (state.files.row(id) is some(file)
        and file.audio.sha256 == hash
        and not plan.erased.has(id))
  }

  state.files.all_with_key(it => it.sha256, hash).keys().filter(id => not plan.erased.has(id))
}

// Returns a file that would stay, though its bytes would be newly erased.
pub fn copy_left_behind(plan: Plan, state: State) -> Text? {
  claim if result is none { erases_whole_copies(plan, state) }

  hashes = hashes_of(state, plan.erased)
  for done, hash in hashes {
    invariant every id: Text {
      if state.files.row(id) is some(file) and hashes[..done].has(file.audio.sha256) {
        plan.erased.has(id) or state.erased_audio.row(file.audio.sha256) is not none
      }
    }

    if state.erased_audio.has(hash) { continue }
    if staying(plan, state, hash).first() is some(id) { return id }
  }

  none
}

// Returns one of two files that have the same bytes, and would stop having the same children or the
// same times.
pub fn copy_that_would_disagree(plan: Plan, state: State) -> Text? {
  proved require every id: Text {
    if plan.changed.get(id) is some(after) {
      state.files.row(id)?.timeline.duration == after.duration
    }
  }

  claim if result is none {
    keeps_same_children(plan, state) and keeps_same_times(plan, state)
  }

  hashes = hashes_of(state, plan.changed)
  for done, hash in hashes {
    invariant every id: Text {
      every other: Text {
        if state.files.row(id) is some(file)
            and state.files.row(other) is some(twin)
            and file.audio.sha256 == twin.audio.sha256
            and hashes[..done].has(file.audio.sha256)
            and not plan.erased.has(id)
            and not plan.erased.has(other) {
          (one, another) =
            (plan.changed.get(id) else file.timeline, plan.changed.get(other) else twin.timeline)
          (same_children(one, another) or not same_children(file.timeline, twin.timeline))
            and (same_times(one, another) or not same_times(file.timeline, twin.timeline))
        }
      }
    }

    copies = staying(plan, state, hash).map(id => {
      before = state.timeline_of(id)
      StayingCopy { id, before, after: plan.changed.get(id) else before }
    })

    if (first_to_disagree_on_children(copies) else first_to_disagree_on_times(copies)) is some(id) {
      return id
    }
  }

  none
}

// A file that would stay, with its timeline before and after.
data StayingCopy { id: Text, before: Frozen<Timeline>, after: Frozen<Timeline> }

spec fn pair_keeps_same_children(one: StayingCopy, other: StayingCopy) -> Bool {
  if same_children(one.before, other.before) { same_children(one.after, other.after) }
}

// Returns one of two that would stop having the same children. If one of them would keep its
// children, it's that one.
fn first_to_disagree_on_children(copies: [StayingCopy]) -> Text? {
  claim if result is none {
    every one in copies {
      every other in copies { pair_keeps_same_children(one, other) }
    }
  }

  for done, next in copies {
    invariant every one in copies[..done] {
      every other in copies[..done] { pair_keeps_same_children(one, other) }
    }

    // This is the very first, except in old data.
    first =
      copies[..done].first_where(it => have_same_children(it.before, next.before)) else continue
    if not have_same_children(first.after, next.after) {
      return if have_same_children(first.after, first.before) { first.id } else { next.id }
    }
  }

  none
}

spec fn pair_keeps_same_times(one: StayingCopy, other: StayingCopy) -> Bool {
  if same_times(one.before, other.before) { same_times(one.after, other.after) }
}

spec fn leads(leader: StayingCopy, follower: StayingCopy) -> Bool {
  leader.before.duration >= follower.before.duration
    and same_times(leader.before, follower.before)
    and same_times(leader.after, follower.after)
}

proof fn follows_through(leader: StayingCopy, one: StayingCopy, shorter: StayingCopy) {
  require leads(leader, one) and pair_keeps_same_times(leader, shorter)
  require shorter.before.duration <= one.before.duration
  require leader.after.duration == leader.before.duration
  require one.after.duration == one.before.duration
  require shorter.after.duration == shorter.before.duration
  claim pair_keeps_same_times(one, shorter) and pair_keeps_same_times(shorter, one)
}

// Returns one of two that would stop having the same times. If one of them would be as it was, it's
// that one.
fn first_to_disagree_on_times(copies: [StayingCopy]) -> Text? {
  proved require every one in copies { one.after.duration == one.before.duration }
  claim if result is none {
    every one in copies {
      every other in copies { pair_keeps_same_times(one, other) }
    }
  }

  // A leader speaks for the shorter copies that agree with it. There's just one, except in old
  // data.
  var leaders = List<StayingCopy>()
  longest_first = copies.sorted_by(it => -it.before.duration)
  for done, next in longest_first {
    invariant every leader in leaders { longest_first[..done].has(leader) }
    invariant every one in longest_first[..done] {
      any leader in leaders { leads(leader, one) }
    }

    invariant every one in longest_first[..done] {
      every other in longest_first[..done] { pair_keeps_same_times(one, other) }
    }

    agreeing = leaders.filter(it => have_same_times(it.before, next.before))
    if agreeing.first_where(it => not have_same_times(it.after, next.after)) is some(leader) {
      return if leader.after == leader.before { leader.id } else { next.id }
    }

    prove every one in longest_first[..done] {
      pair_keeps_same_times(one, next) and pair_keeps_same_times(next, one)
    } by {
      if leaders.first_where(it => leads(it, one)) is some(leader) {
        follows_through(leader, one, next)
      }
    }

    if agreeing.is_empty() { leaders.push(next) }
  }

  none
}
