// What only old data needs. That's data from before the upgrade (state/upgrade.stet), when copies
// were allowed to disagree. `State.rules` lets in no more such files, but those that are there
// stay.
part of agreement

fn agree_as_copies(one: Timeline, other: Timeline) -> Bool {
  have_same_children(one, other) and have_same_times(one, other)
}

// Returns each file that disagrees with its longest copy, and that copy, with their audio's hash.
// If none does, they all agree with one another.
pub fn copies_that_disagree(state: State) -> Map<Text, Text> {
  var longest = Map<Text, Text>(), found = Map<Text, Text>()
  for row in state.files.all() {
    (file, hash) = (row.value(), row.value().audio.sha256)
    twin = longest.get_or_insert_by(hash, () => {
      fullest_copy(state, hash, max_duration) else panic("a file is a copy of itself")
    })

    if twin != row.key() and not agree_as_copies(state.timeline_of(twin), file.timeline) {
      for id in [twin, row.key()] { found[id] = hash }
    }
  }

  found
}

// Returns the files that disagree with a copy, or have the audio of one that was erased.
pub fn files_to_correct(state: State) -> Set<Text> {
  var found = Set.of(copies_that_disagree(state).keys())
  for row in state.files.all() {
    if state.erased_audio.has(row.value().audio.sha256) { found.add(row.key()) }
  }

  found
}

// Where the copies disagreed, none speaks for the others, so this compares an upload with each.
fn old_copy_that_disagrees(state: State, hash: Text, heard: Timeline) -> Text? {
  if not state.old_disagreements.has(hash) { return none }
  for row in state.files.all_with_key(it => it.sha256, hash) {
    if not agree_as_copies(row.value().timeline, heard) { return row.key() }
  }

  none
}

// Whether a file plays any of a recording whose copies disagreed, as their clips still may.
fn plays_old_disagreement(state: State, heard: Timeline) -> Bool {
  hashes = state.old_disagreements.all().keys()
  recordings = Set.of(hashes.filter_map(hash => state.recordings.get(hash)))
  heard.origins.any(it => recordings.has(it.passage.file))
}
