import server/attachments
import ../samples { voice }
import ../spans { Span }
import ../state { AudioFile, Child, Kind }
import ../timeline { Cut, Voice }

// Only Di is erased.
fn new_library() -> State {
  var state = State {}
  for child in ["ann", "bo", "cy"] {
    state.children.put(child, Child { status: :enrolled("Kid"), guardians: ["pat"] })
  }

  state.children.put("di", Child { status: :erased(Moment.epoch()), guardians: ["pat"] })
  state
}

fn keep(edit state: State, id: Str, kind: Kind, audio: Str, timeline: Timeline) {
  state.files.put(id, AudioFile {
    kind,
    title: "Frog and Toad",
    uploaded_by: "val",
    uploaded_at: Moment.epoch(),
    media_type: "audio/ogg",
    audio: attachments.fake_file(audio),
    passages: [],
    timeline: Frozen.of(timeline),
  })
}

fn record(edit state: State, id: Str, audio: Str, child: Str) {
  keep(edit state, id, :recording, audio, Timeline.of_recording(id, 9, [voice(child, 0, 9)]))
}

fn timeline_of(state: State, id: Str) -> Frozen<Timeline> {
  state.files.get(id)?.timeline else panic("there's no such file")
}

// Adds a compilation that plays a whole recording this many times.
fn repeat(edit state: State, id: Str, recording: Str, times: Size) {
  cut = Cut { source: timeline_of(state, recording), span: Span { from: 0, to: 9 } }
  made = timeline.assemble(List.filled(times, cut)) else panic("it's too long")
  keep(edit state, id, :compilation, id, made)
}

// Returns the ids of the files that would change, and of those that would be erased.
fn try_on(state: State, named: [Text], add: [Voice], remove: [Voice] = []) -> (Text, Text) {
  files = named.map(id => timeline_of(state, id))
  Plan { changed, erased } = plan(state, tracing.trace(files, add, remove))
  (changed.keys().join(" "), erased.keys().join(" "))
}

test "a file may reach the limit on parts, and only one that would stay is held to it" {
  var state = new_library()
  record(edit state, "r", "r", "ann")
  repeat(edit state, "k", "r", 1_000)
  expect try_on(state, ["r"], [voice("bo", 1, 2)]) == ("k r", "")
  expect try_on(state, ["r"], [voice("bo", 1, 2), voice("bo", 3, 4)]) fails :too_many_parts
  expect try_on(state, ["r"], [], [voice("ann", 1, 2), voice("ann", 3, 4)]) fails :too_many_parts
  expect try_on(state, ["r"], [voice("di", 1, 2), voice("di", 3, 4)]) == ("", "k r")
}

test "refusals come in order, whichever file is the older" {
  var state = new_library()
  for id in ["r", "s"] { record(edit state, id, id, "ann") }
  record(edit state, "twin", "r", "ann")
  repeat(edit state, each("a", "z"), "r", 1_000)
  cuts = ["r", "s"].map(id => Cut { source: timeline_of(state, id), span: Span { from: 0, to: 9 } })
  keep(edit state, "both", :compilation, "both", timeline.assemble(cuts) else panic("too long"))

  (add, remove) = ([voice("bo", 1, 2), voice("bo", 3, 4)], [voice("ann", 9, 18)])
  expect try_on(state, ["both"], add, remove) fails :no_child
  expect try_on(state, ["both"], add) fails :too_many_parts
  expect try_on(state, ["both"], add[..1]) fails :other_children("twin")
}

test "the copy that would be left behind is named, whichever is the older" {
  var state = new_library()
  for id in ["r", "s"] { record(edit state, id, "same", "ann") }
  child = each("bo", "di")
  expect try_on(state, ["r"], [voice(child, 0, 1)]) fails :other_children("s")
  expect try_on(state, ["s"], [voice(child, 0, 1)]) fails :other_children("r")
  expect try_on(state, ["r"], [], [voice("ann", 0, 1)]) fails :other_children("s")
  expect try_on(state, ["s"], [], [voice("ann", 0, 1)]) fails :other_children("r")
}

fn record_until(edit state: State, id: Str, duration: Int, take voices: List<Voice>) {
  keep(edit state, id, :recording, "same", Timeline.of_recording(id, duration, voices))
}

test "copies have to agree on times as far as both last" {
  var state = new_library()
  record_until(edit state, "a", 5, [voice("ann", 0, 5)])
  record_until(edit state, "b", 7, [voice("ann", 0, 7)])
  record_until(edit state, "c", 9, [voice("ann", 0, 9)])
  expect try_on(state, ["c"], [], [voice("ann", 7, 9)]) == ("c", "")
  expect try_on(state, ["c"], [], [voice("ann", 6, 9)]) fails :other_children("b")
  expect try_on(state, ["b", "c"], [], [voice("ann", 5, 9)]) == ("b c", "")
}

test "a copy that agreed with two that already differed has to go on agreeing with both" {
  var state = new_library()
  record_until(edit state, "a", 9, [voice("ann", 0, 9)])
  record_until(edit state, "b", 9, [voice("ann", 0, 7)])
  expect try_on(state, ["a"], [], [voice("ann", 0, 1)]) == ("a", "")

  record_until(edit state, "c", 5, [voice("ann", 0, 5)])
  expect try_on(state, ["a", "c"], [], [voice("ann", 0, 1)]) fails :other_children("b")
  expect try_on(state, ["b", "c"], [], [voice("ann", 0, 1)]) fails :other_children("a")
}

test "copies that already disagreed stop a correction only if it does new harm" {
  var state = new_library()
  record(edit state, "r", "same", "ann")
  for id in ["s", "t"] { record(edit state, id, "same", "bo") }
  expect try_on(state, ["r"], [voice("cy", 0, 1)]) == ("r", "")
  expect try_on(state, ["s"], [voice("cy", 0, 1)]) fails :other_children("t")
  expect try_on(state, ["r"], [voice("di", 0, 1)]) fails :other_children("s")

  state.erased_audio.put(attachments.fake_file("same").sha256, ())
  expect try_on(state, ["r"], [voice("cy", 0, 1)]) == ("r", "")
  expect try_on(state, ["r"], [voice("di", 0, 1)]) == ("", "r")
}
