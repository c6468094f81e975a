// Brings up to date the old data in which each upload of a recording was an origin of its own.
part of state

// Makes one recording of the kept copies of each. Nothing is known of those that had already gone.
// `State.rules` lets this change through unchecked, so its claims say that it leaves the rest.
pub fn State.upgrade(edit self) {
  claim every id: Text {
    is_same_but_for_origins((old @files).row(id), @files.row(id))
  }

  claim identical(self, State {
    ..old self,
    files: @files,
    erased_files: @erased_files,
    recordings: @recordings,
    old_disagreements: @old_disagreements,
    is_upgraded: true,
  })

  if @is_upgraded { return }
  for _, hash in agreement.copies_that_disagree(self) { @old_disagreements.put(hash, ()) }

  first_copies = @list_recordings()
  for id in @files.all().keys() {
    file = @files.get(id) else panic("the key was just listed")
    timeline = with_first_copies(file.timeline, first_copies) else continue
    @files.put(id, AudioFile { ..file, timeline: Frozen.of(timeline) })
  }

  for key in @erased_files.all().keys() {
    erased = @erased_files.get(key) else panic("the key was just listed")
    timeline = with_first_copies(erased.timeline, first_copies) else continue
    @erased_files.put(key, ErasedFile { ..erased, timeline: Frozen.of(timeline) })
  }

  @is_upgraded = true
}

spec fn is_same_but_for_origins(before: AudioFile?, after: AudioFile?) -> Bool {
  (some(was), some(file)) = (before, after) else return before is none and after is none
  identical(file, AudioFile { ..was, timeline: file.timeline })
    and file.timeline.duration == was.timeline.duration
    and file.timeline.voices == was.timeline.voices
}

// Fills `recordings` from the kept files, and returns the first copy of each later one.
fn State.list_recordings(edit self) -> Map<Text, Text> {
  claim identical(self, State { ..old self, recordings: @recordings })

  var first_copies = Map<Text, Text>()
  for file in @files.all().values() {
    if file.kind is not :recording { continue }
    [own] = file.timeline.origins else panic("a recording has one origin")
    match @recordings.get(file.audio.sha256) {
      some(first) => first_copies[own.passage.file] = first
      none => @recordings.insert(file.audio.sha256, own.passage.file)
    }
  }

  first_copies
}

// Returns none if the file plays no later copy.
fn with_first_copies(file: Timeline, first_copies: Map<Text, Text>) -> Timeline? {
  claim if result is some(made) {
    made.duration == file.duration and made.voices == file.voices
  }

  if not file.origins.any(it => first_copies.has(it.passage.file)) { return none }
  var origins = copy file.origins
  for edit origin in origins {
    origin.passage.file = first_copies.get(origin.passage.file) else continue
  }

  Timeline { ..copy file, origins }
}
