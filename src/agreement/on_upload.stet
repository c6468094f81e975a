// Finds a kept file that an upload would disagree with.
part of agreement

// A copy is named if one disagrees, and otherwise the oldest file that does.
pub fn file_that_would_disagree(state: State, kind: Kind, hash: Text, heard: Timeline) -> Text? {
  copy_with_other_children(state, hash, heard)
    else copy_with_other_times(state, hash, heard)
    else old_copy_that_disagrees(state, hash, heard)
    else file_with_other_moments(state, kind, hash, heard)
}

// Returns a kept file that has this audio, but not just these children.
fn copy_with_other_children(state: State, hash: Text, heard: Timeline) -> Text? {
  claim if copies_have_same_children(state) {
    (result is none) == every id: Text {
      if state.files.row(id) is some(twin) and twin.audio.sha256 == hash {
        every child: Text { twin.timeline.includes(child) == heard.includes(child) }
      }
    }
  }

  // The copies agree with one another, so the first speaks for them all.
  for row in state.files.all_with_key(it => it.sha256, hash) {
    return if have_same_children(row.value().timeline, heard) { none } else { row.key() }
  }

  none
}

// Returns a kept file that has this audio, but other children at some time.
fn copy_with_other_times(state: State, hash: Text, heard: Timeline) -> Text? {
  claim if copies_have_same_times(state) {
    (result is none) == every id: Text {
      if state.files.row(id) is some(twin) and twin.audio.sha256 == hash {
        same_times(twin.timeline, heard)
      }
    }
  }

  // The copies agree as far as they last, so this one speaks for them all.
  id = try fullest_copy(state, hash, heard.duration)
  if have_same_times(state.timeline_of(id), heard) { none } else { id }
}

// Returns the first copy that lasts this long, or else the longest.
fn fullest_copy(state: State, hash: Text, duration: Ms) -> Text? {
  claim every id: Text {
    if state.files.row(id) is some(twin) and twin.audio.sha256 == hash {
      result is some(chosen)
        and state.files.row(chosen) is some(file)
        and file.timeline.duration >= min(duration, twin.timeline.duration)
    }
  }

  claim if result is some(id) { state.files.row(id)?.audio.sha256 == hash }

  var fullest: Text? = none, reach = -1
  for row in state.files.all_with_key(it => it.sha256, hash) {
    invariant reach < duration
    invariant match fullest {
      some(id) => state.files.row(id) is some(file)
        and file.audio.sha256 == hash
        and file.timeline.duration == reach
      none => reach == -1
    }

    invariant every id: Text {
      if state.files.row(id) is some(twin) and twin.audio.sha256 == hash {
        twin.timeline.duration <= reach or _rest.rows_left().has(id)
      }
    }

    lasts = row.value().timeline.duration
    if lasts >= duration { return row.key() }
    if lasts > reach {
      fullest = row.key()
      reach = lasts
    }
  }

  fullest
}

// Returns a kept file that plays one of an upload's moments with other children.
fn file_with_other_moments(state: State, kind: Kind, hash: Text, heard: Timeline) -> Text? {
  if not plays_old_disagreement(state, heard) and is_vouched_for(state, kind, hash, heard) {
    return none
  }

  noted = noted_moments(heard)
  for row in state.files.all() {
    if noted.disagrees_with(row.value().timeline) { return row.key() }
  }

  none
}

// Whether an upload has to agree with a recording's kept files, given that those agree with one
// another. It does if each moment is new, or it has the moment just as one of them does. That's
// true of whatever is cut from them, and of a recording that agrees with a whole copy.
fn is_vouched_for(state: State, kind: Kind, hash: Text, heard: Timeline) -> Bool {
  if kind is not :recording or not state.recordings.has(hash) { return true }
  for row in state.files.all_with_key(it => it.sha256, hash) {
    twin = row.value()
    if twin.kind is :recording and twin.timeline.duration >= heard.duration { return true }
  }

  false
}
