// Finds the kept files that say something else of who is heard in the same sound. One of the two
// notes is then wrong, and an erasure that went by them would take one file and leave the other.
part of state

// Returns a kept file that an upload would contradict.
pub fn State.contradiction(self, kind: Kind, audio: attachments.File, heard: Timeline) -> Text? {
  @copy_with_other_children(audio.sha256, heard)
    else @copy_with_other_times(audio.sha256, heard)
    else @disputed_copy(audio.sha256, heard)
    else @file_with_other_moments(kind, audio.sha256, heard)
}

// Returns a kept file that has this audio, but not just these children.
fn State.copy_with_other_children(self, hash: Text, heard: Timeline) -> Text? {
  claim if @is_clear_of_erased_audio() {
    (result is none) == every id: Text {
      if @files.row(id) is some(twin) and twin.audio.sha256 == hash {
        every child: Text { twin.timeline.includes(child) == heard.includes(child) }
      }
    }
  }

  // The copies agree with one another, so the first speaks for them all.
  for row in @files.all_with_key(it => it.sha256, hash) {
    return if have_same_children(row.value().timeline, heard) { none } else { row.key() }
  }

  none
}

// Files with the same bytes have the same children at each time, as far as both last.
spec fn State.copies_have_same_times(self) -> Bool {
  every id: Text {
    every other: Text {
      if @files.row(id) is some(file)
          and @files.row(other) is some(twin)
          and file.audio.sha256 == twin.audio.sha256 {
        same_times(file.timeline, twin.timeline)
      }
    }
  }
}

// Returns a kept file that has this audio, but other children at some time.
fn State.copy_with_other_times(self, hash: Text, heard: Timeline) -> Text? {
  claim if @copies_have_same_times() {
    (result is none) == every id: Text {
      if @files.row(id) is some(twin) and twin.audio.sha256 == hash {
        same_times(twin.timeline, heard)
      }
    }
  }

  // The copies agree as far as they last, so this one speaks for them all.
  id = try @fullest_copy(hash, heard.duration)
  if have_same_times(@timeline_of(id), heard) { none } else { id }
}

// Returns the first copy that lasts this long, or else the longest.
fn State.fullest_copy(self, hash: Text, duration: Ms) -> Text? {
  claim every id: Text {
    if @files.row(id) is some(twin) and twin.audio.sha256 == hash {
      result is some(chosen)
        and @files.row(chosen) is some(file)
        and file.timeline.duration >= min(duration, twin.timeline.duration)
    }
  }

  claim if result is some(id) { @files.row(id)?.audio.sha256 == hash }

  var fullest: Text? = none, reach = -1
  for row in @files.all_with_key(it => it.sha256, hash) {
    invariant reach < duration
    invariant match fullest {
      some(id) => @files.row(id) is some(file)
        and file.audio.sha256 == hash
        and file.timeline.duration == reach
      none => reach == -1
    }

    invariant every id: Text {
      if @files.row(id) is some(twin) and twin.audio.sha256 == hash {
        twin.timeline.duration <= reach or _rest.rows_left().has(id)
      }
    }

    lasts = row.value().timeline.duration
    if lasts >= duration { return row.key() }
    if lasts > reach {
      fullest = row.key()
      reach = lasts
    }
  }

  fullest
}

fn could_be_copies(one: Timeline, other: Timeline) -> Bool {
  have_same_children(one, other) and have_same_times(one, other)
}

// No copy of disputed audio speaks for the others, so this asks each.
fn State.disputed_copy(self, hash: Text, heard: Timeline) -> Text? {
  if not @disputed.has(hash) { return none }
  for row in @files.all_with_key(it => it.sha256, hash) {
    if not could_be_copies(row.value().timeline, heard) { return row.key() }
  }

  none
}

// Returns a kept file that plays one of an upload's moments with other children.
fn State.file_with_other_moments(self, kind: Kind, hash: Text, heard: Timeline) -> Text? {
  if @is_vouched_for(kind, hash, heard) { return none }
  account = agreement.account_of(heard)
  for row in @files.all() {
    if account.is_contradicted_by(row.value().timeline) { return row.key() }
  }

  none
}

// Whether the search of every file can be skipped. Unless a recording is disputed, its kept files
// agree. So it can if each moment is new, or the upload has it just as one of them does. That's
// true of whatever is cut from them, and of a recording that agrees with a whole copy.
fn State.is_vouched_for(self, kind: Kind, hash: Text, heard: Timeline) -> Bool {
  in_dispute = Set.of(@disputed.all().keys().filter_map(it => @recordings.get(it)))
  if heard.origins.any(it => in_dispute.has(it.passage.file)) { return false }
  if kind is not :recording or not @recordings.has(hash) { return true }
  for row in @files.all_with_key(it => it.sha256, hash) {
    twin = row.value()
    if twin.kind is :recording and twin.timeline.duration >= heard.duration { return true }
  }

  false
}

// Returns the files that have erased audio, or that contradict a copy. The rules let in no more of
// these, but say nothing of the files that are older than they are.
pub fn State.misnoted(self) -> Set<Text> {
  var found = Set.of(@disagreeing_copies().keys())
  for row in @files.all() {
    if @erased_audio.has(row.value().audio.sha256) { found.add(row.key()) }
  }

  found
}

// Returns each file that disagrees with its longest copy, and that copy, with their audio's hash.
// If none does, they all agree with one another.
fn State.disagreeing_copies(self) -> Map<Text, Text> {
  var longest = Map<Text, Text>(), found = Map<Text, Text>()
  for row in @files.all() {
    (file, hash) = (row.value(), row.value().audio.sha256)
    twin = longest.get_or_insert_by(hash, () => {
      @fullest_copy(hash, max_duration) else panic("a file is a copy of itself")
    })

    if twin != row.key() and not could_be_copies(@timeline_of(twin), file.timeline) {
      for id in [twin, row.key()] { found[id] = hash }
    }
  }

  found
}
