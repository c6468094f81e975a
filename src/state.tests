// These tests break each rule in `State.rules` on purpose. The routes never do, so nothing else
// would notice if a rule were weakened or removed.

import ./samples { voice }
import ./spans { Span }

fn recording_of(child: Str) -> AudioFile {
  AudioFile {
    kind: :recording,
    title: "Frog and Toad",
    uploaded_by: "val",
    uploaded_at: Moment.epoch(),
    media_type: "audio/ogg",
    audio: attachments.fake_file(child),
    passages: [],
    timeline: Frozen.of(Timeline.of_recording("of {child}", 9, [voice(child, 0, 9)])),
  }
}

fn snapshot_of(files: [Text]) -> Snapshot {
  Snapshot { taken_at: Moment.epoch(), taken_by: "cora", files: Frozen.of(Set.of(files)) }
}

fn sample_state() -> State {
  var state = State { is_upgraded: true }
  state.children.put("ann", Child { status: :enrolled("Ann"), guardians: ["pat"] })
  state.children.put("bo", Child { status: :enrolled("Bo"), guardians: ["quinn"] })
  state.children.put("cy", Child { status: :erased(Moment.epoch()), guardians: ["rae"] })
  state.erased_audio.put(recording_of("cy").audio.sha256, ())
  for child in ["ann", "bo", "cy"] {
    state.recordings.put(recording_of(child).audio.sha256, "of {child}")
  }

  state.old_disagreements.put("old hash", ())
  state.files.put("of ann", recording_of("ann"))
  state.files.put("of bo", recording_of("bo"))
  state.files.put("more of bo", recording_of("bo"))
  state.collection.put("of ann", ())
  state.collection.put("more of bo", ())
  state.consents.put(("more of bo", "quinn"), Moment.epoch())
  state.corrections.put(0, correction_of("bo", ["bo"], []))
  state.snapshots.put("old", snapshot_of(["of bo"]))
  state
}

// Returns the name of the rule that this edit of the sample breaks, or "" if it's allowed.
fn broken_rule(user_id: Str, role: Role, make_edit: fn(edit State)) -> Text {
  before = sample_state()
  var after = copy before, tx = saved_state.fake_tx(user_id, Moment.epoch(), role.rank)
  make_edit(edit after)
  saved_state.run_rules(before, after, edit tx)
  if tx.broken_rule is some(broken) { broken.text() } else { "" }
}

fn add_guardian(edit state: State) {
  state.children.put("ann", Child { status: :enrolled("Ann"), guardians: ["pat", "val"] })
}

test "only a coordinator says who a child's guardians are" {
  rule = "only a coordinator says who a child's guardians are"
  expect broken_rule("cora", :coordinator, add_guardian) == ""
  expect broken_rule("val", :volunteer, add_guardian) == rule
  expect broken_rule("pat", :family, add_guardian) == rule
}

fn correction_of(file: Str, add: [Text], remove: [Text]) -> SentCorrection {
  SentCorrection { id: "c", file, by: "cora", at: Moment.epoch(), add, remove }
}

// Adds children to the whole of a child's recording.
fn correct(edit state: State, of: Str, add: [Text]) {
  voices = add.map(child => voice(child, 0, 9))
  traced = Frozen.of(tracing.trace([recording_of(of).timeline], voices, []))
  _ = state.correct(correction_of(of, add, []), traced) catch _ { panic("it was refused") }
}

fn add_ann(edit state: State) { correct(edit state, "bo", ["ann"]) }

test "an upgrade isn't undone, so no later change gets past the rules as one" {
  rule = "an upgrade isn't undone"
  expect broken_rule("cora", :coordinator, state => state.is_upgraded = false) == rule
  expect broken_rule("cora", :coordinator, state => state.old_disagreements.remove("old hash"))
    == rule
}

test "only who is heard in a file changes, and only by a correction" {
  rule = "only who is heard in a file changes, and only by a correction"
  expect broken_rule("val", :volunteer, state => state.files.put("new", recording_of("bo"))) == ""
  expect broken_rule("val", :volunteer, state => state.files.put("of ann", recording_of("bo")))
    == rule
  expect broken_rule("cora", :coordinator, add_ann) == ""

  unlisted = broken_rule("cora", :coordinator, state => {
    add_ann(edit state)
    state.corrections.remove(1)
  })

  expect unlisted == rule

  overreaching = broken_rule("cora", :coordinator, state => {
    add_ann(edit state)
    _ = state.files.update("of bo", file => match each(0..5) {
      0 => file.title = "Toad"
      1 => file.audio = attachments.fake_file("other")
      2 => file.passages.push(Passage { file: "of ann", span: Span { from: 0, to: 9 } })
      3 => file.timeline.edit_value(it => it.duration = 10)
      else => file.timeline.edit_value(it => it.origins.clear())
    })
  })

  expect overreaching == rule
}

test "only a coordinator makes a correction" {
  expect broken_rule("val", :volunteer, add_ann) == "only a coordinator makes a correction"
}

test "the list of corrections only grows" {
  rule = "the list of corrections only grows"
  expect broken_rule("cora", :coordinator, state => state.corrections.remove(0)) == rule
  for number in [0, 2] {
    forged = correction_of("ann", ["ann"], [])
    expect broken_rule("cora", :coordinator, state => state.corrections.put(number, forged)) == rule
  }
}

test "a file that gains a child loses its consents" {
  broken = broken_rule("quinn", :coordinator, state => {
    add_ann(edit state)
    state.consents.put(("more of bo", "quinn"), Moment.epoch())
  })

  expect broken == "a file that gains a child loses its consents"
}

test "a consent ends when a correction takes its giver's child out of the file" {
  broken = broken_rule("cora", :coordinator, state => {
    state.corrections.put(1, correction_of("bo", [], ["bo"]))
    _ = state.files.update("more of bo", file => file.timeline.edit_value(it => it.voices.clear()))
  })

  expect broken == "a consent ends with its file or the guardianship"
}

test "a correction erases just the files that gain an erased child, and notes their audio" {
  expect broken_rule("cora", :coordinator, state => correct(edit state, "bo", ["cy"])) == ""
  too_many = broken_rule("cora", :coordinator, state => {
    correct(edit state, "ann", [each("bo", "cy")])
    state.files.remove("of bo")
  })

  expect too_many == "a file that's held goes only if it has an erased child"

  unnoted = broken_rule("cora", :coordinator, state => {
    correct(edit state, "bo", ["cy"])
    state.erased_audio.remove(recording_of("bo").audio.sha256)
  })

  expect unnoted == "erased audio is never stored again"
}

fn broken_by_snapshot(id: Str, files: [Text]) -> Text {
  broken_rule("cora", :coordinator, state => state.snapshots.put(id, snapshot_of(files)))
}

test "a snapshot is the collection as it was, and never changes" {
  rule = "a snapshot is the collection as it was, and never changes"
  expect broken_by_snapshot("new", ["of ann", "more of bo"]) == ""
  expect broken_by_snapshot("old", ["of ann", "more of bo"]) == rule
  expect broken_by_snapshot("new", ["of ann"]) == rule
  expect broken_by_snapshot("new", ["of ann", "more of bo", "of bo"]) == rule

  saved_too_late = broken_rule("cora", :coordinator, state => {
    state.shelve("of ann")
    state.take_snapshot("undo", "cora", Moment.epoch())
  })

  expect saved_too_late == rule
}

test "only a coordinator takes or deletes a snapshot" {
  rule = "only a coordinator takes or deletes a snapshot"
  expect broken_rule("cora", :coordinator, state => state.snapshots.remove("old")) == ""
  expect broken_rule("val", :volunteer, state => state.snapshots.remove("old")) == rule
  expect broken_rule("val", :volunteer, state => state.take_snapshot("new", "val", Moment.epoch()))
    == rule
}

test "nobody consents for someone else" {
  key = ("of ann", "pat")
  expect broken_rule("pat", :family, state => state.consents.put(key, Moment.epoch())) == ""
  expect broken_rule("cora", :coordinator, state => state.consents.put(key, Moment.epoch()))
    == "nobody consents for someone else"
}

test "a consent ends with its file or the guardianship" {
  rule = "a consent ends with its file or the guardianship"
  for file in ["of ann", "of bo", "nothing"] {
    expect broken_rule(
      "quinn",
      :family,
      state => state.consents.put((file, "quinn"), Moment.epoch()),
    ) == rule
  }

  expect broken_rule("cora", :coordinator, state => state.shelve("more of bo")) == ""
  expect broken_rule("cora", :coordinator, state => state.collection.remove("more of bo")) == rule

  rehomed = Child { status: :enrolled("Bo"), guardians: ["rae"] }
  expect broken_rule("cora", :coordinator, state => state.set_guardians("bo", ["rae"])) == ""
  expect broken_rule("cora", :coordinator, state => state.children.put("bo", rehomed)) == rule

  // Being the guardian of a child who isn't in the file doesn't keep it.
  moved = broken_rule("cora", :coordinator, state => {
    state.set_guardians("ann", ["pat", "quinn"])
    state.children.put("bo", rehomed)
  })

  expect moved == rule
}

fn erase_ann(edit state: State) { state.erase("ann", Moment.epoch()) }

test "only a guardian has a child erased" {
  expect broken_rule("pat", :family, erase_ann) == ""
  expect broken_rule("quinn", :family, erase_ann) == "only a guardian has a child erased"
  expect broken_rule("cora", :coordinator, erase_ann) == "only a guardian has a child erased"
}

test "an erased child stays erased" {
  rule = "an erased child stays erased"
  revived = Child { status: :enrolled("Cy"), guardians: ["rae"] }
  expect broken_rule("cora", :coordinator, state => state.children.put("cy", revived)) == rule
  expect broken_rule("cora", :coordinator, state => state.children.remove("cy")) == rule
}

test "no file has an erased child" {
  rule = "no file has an erased child"
  erased = Child { status: :erased(Moment.epoch()), guardians: ["pat"] }
  expect broken_rule("pat", :family, state => state.children.put("ann", erased)) == rule
  expect broken_rule("val", :volunteer, state => state.files.put("new", recording_of("cy"))) == rule
}

test "erased audio is never stored again" {
  rule = "erased audio is never stored again"
  of_cy = recording_of("cy").audio
  wrong = AudioFile { ..recording_of("bo"), audio: of_cy }
  expect broken_rule("val", :volunteer, state => state.files.put("new", wrong)) == rule
  expect broken_rule("cora", :coordinator, state => state.erased_audio.remove(of_cy.sha256)) == rule

  unnoted = broken_rule("pat", :family, state => {
    erase_ann(edit state)
    state.erased_audio.remove(recording_of("ann").audio.sha256)
  })

  expect unnoted == rule
}

test "recordings with the same bytes are one recording" {
  broken = broken_rule("cora", :coordinator, state => {
    var again = recording_of("ann")
    match each(0..5) {
      0 => again.timeline.edit_value(it => it.origins[0].passage.file = "new")
      1 => again.audio = attachments.fake_file("unlisted")
      2 => state.recordings.put(recording_of("bo").audio.sha256, "new")
      3 => again.timeline.edit_value(it => it.origins.clear())
      else => state.recordings.remove(recording_of("cy").audio.sha256)
    }

    state.files.put("new", again)
  })

  expect broken == "recordings with the same bytes are one recording"
}

test "a new file agrees with the kept files on who is heard" {
  var wrong = recording_of("ann")
  wrong.timeline.edit_value(it => {
    if each(true, false) { it.voices[0].child = "bo" } else { it.voices[0].span.to = 8 }
  })

  expect broken_rule("val", :volunteer, state => state.files.put("new", wrong))
    == "a new file agrees with the kept files on who is heard"
}

test "copies that disagreed before that rule are found, even once one is erased" {
  var state = sample_state()
  expect agreement.files_to_correct(state).is_empty()
  state.files.put("wrong", AudioFile { ..recording_of("bo"), audio: recording_of("ann").audio })
  expect agreement.files_to_correct(state) == Set.of(["of ann", "wrong"])
  erase_ann(edit state)
  expect agreement.files_to_correct(state) == Set.of(["wrong"])
}

test "an upload is compared with each of the copies that disagreed on times at the upgrade" {
  var state = State {}
  (whole, kind) = (recording_of("ann"), each(Kind.all))
  for (id, length, to) in [("a", 5, 5), ("b", 9, 9), ("c", 9, 8)] {
    timeline = Frozen.of(Timeline.of_recording(id, length, [voice("ann", 0, to)]))
    state.files.put(id, AudioFile { ..whole, kind, timeline })
  }

  state.upgrade()
  expect agreement.files_to_correct(state) == Set.of(["b", "c"])
  named = ["a", "b", "c"].map(id => {
    agreement.file_that_would_disagree(state, kind, whole.audio.sha256, state.timeline_of(id))
  })

  expect named == [none, some("c"), some("b")]
}

test "an erasure takes no other child's file" {
  broken = broken_rule("pat", :family, state => {
    erase_ann(edit state)
    state.files.remove("of bo")
  })

  expect broken == "a file that's held goes only if it has an erased child"
}

test "an erasure leaves other files as they were, even if the guardian is a coordinator" {
  role = each(Role.all)
  expect broken_rule("pat", role, erase_ann) == ""
  broken = broken_rule("pat", role, state => {
    erase_ann(edit state)
    match each(0..4) {
      0 => state.shelve("more of bo")
      1 => state.collection.put("of bo", ())
      2 => state.consents.remove(("more of bo", "quinn"))
      else => state.snapshots.remove("old")
    }
  })

  expect broken == "an erasure leaves other files as they were"
}

test "only a coordinator or an erasure takes a file out of the collection" {
  expect broken_rule("cora", :coordinator, state => state.shelve("of ann")) == ""
  expect broken_rule("val", :volunteer, state => state.shelve("of ann"))
    == "only a coordinator or an erasure takes a file out of the collection"
}
