// The routes that add a file. The body is the audio, and the query says what's in it, so that the
// two are saved together or not at all.
import error
import json { Json }
import logging
import tasks
import server/attachments
import server/http { Created, Reply, Request, SignedIn }
import server/rules
import server/verbs { Verbs }
import ./access
import ./agreement
import ./error_replies
import ./notes { Length, parse_voices, refuse_unregistered }
import ./queries { refuse_unknown_keys }
import ./spans { parse_span }
import ./state { AudioFile, database, Kind, max_files, State, Title }
import ./timeline { Cut, Passage, Timeline }

const max_audio_bytes = 1 << 30  // That's over an hour and a half of uncompressed CD audio.

pub fn add_routes(edit router: http.Router<Text>) {
  // Like a correction, a recording that comes back may have to be compared with every file.
  options = http.Options { max_body: max_audio_bytes, stream_body: true, time_limit: 2h, cpu: 60s }
  router.with(options, group => {
    group.write_stream("POST /recordings", add_recording)
    group.write_stream("POST /excerpts", add_excerpt)
    group.write_stream("POST /compilations", add_compilation)
  })
}

type Entries = List<Text> where 1 <= it.size <= 400  // So many fit in the limit on headers.

data NewRecording is http.Query { title: Title, duration_ms: Length, heard: Entries }

fn add_recording(
  caller: SignedIn<Text>,
  edit out: http.Stream,
  request: Request,
  new: NewRecording,
) {
  refuse_unknown_keys(request, ["title", "duration_ms", "heard"])
  receive(caller, edit out, request, new.title, (state, id) => describe_recording(state, id, new))
}

data NewExcerpt is http.Query { title: Title, passage: Text }

fn add_excerpt(caller: SignedIn<Text>, edit out: http.Stream, request: Request, new: NewExcerpt) {
  refuse_unknown_keys(request, ["title", "passage"])
  receive(caller, edit out, request, new.title, (state, _) => describe_cuts(state, :excerpt, [
    new.passage,
  ]))
}

// The passages are in the order that they play.
data NewCompilation is http.Query { title: Title, passage: Entries }

fn add_compilation(
  caller: SignedIn<Text>,
  edit out: http.Stream,
  request: Request,
  new: NewCompilation,
) {
  refuse_unknown_keys(request, ["title", "passage"])
  receive(
    caller,
    edit out,
    request,
    new.title,
    (state, _) => describe_cuts(state, :compilation, new.passage),
  )
}

// What an upload says that its audio holds.
data Contents { kind: Kind, passages: List<Passage>, timeline: Timeline }

fn describe_recording(state: State, first_copy: Str, new: NewRecording) -> Contents {
  // No note is dropped, and none is made up.
  claim if succeeds {
    result.timeline.voices.map(voice => voice.child) == new.heard.map(note => copy note.cut(':').0)
  }

  voices = parse_voices("heard", new.heard, new.duration_ms)
  refuse_unregistered(state, voices)
  Contents {
    kind: :recording,
    passages: [],
    timeline: Timeline.of_recording(first_copy, new.duration_ms, voices),
  }
}

spec fn is_heard_during(state: State, passage: Passage, child: Text) -> Bool {
  state.files.row(passage.file) is some(source) and any voice in source.timeline.voices {
    voice.child == child and voice.span.from < passage.span.to and passage.span.from < voice.span.to
  }
}

spec fn length_of(passages: [Passage]) -> Int { passages.sum(it => it.span.to - it.span.from) }

spec fn plays_at(state: State, made: Timeline, passage: Passage, start: Int) -> Bool {
  state.files.row(passage.file) is some(source) and every child: Text {
    every time in passage.span.from..passage.span.to {
      made.hears_at(child, start + time - passage.span.from)
        == source.timeline.hears_at(child, time)
    }
  }
}

fn describe_cuts(state: State, kind: Kind, named: [Text]) -> Contents {
  // No passage is dropped, and it has a child just when a stored file has them during one.
  claim if succeeds {
    result.passages.size == named.size and every child: Text {
      result.timeline.includes(child)
        == any passage in result.passages { is_heard_during(state, passage, child) }
    }
  }

  // The passages play back to back, each with the children that it had at each millisecond.
  claim if succeeds {
    every index in 0..result.passages.size {
      plays_at(state, result.timeline, result.passages[index], length_of(result.passages[..index]))
    }
  }

  passages = named.map(text => {
    error.check_field("passage", parse_passage(text), "must be FILE:FROM-TO")
  })

  cuts = passages.map(passage => cut_of(state, passage))
  made = timeline.assemble(cuts)
    else fail error.new(422, "the passages last over a day", code: "too_long")
  if made.has_too_many_parts() {
    fail error.new(422, "the passages have too many parts to trace", code: "too_many_parts")
  }

  Contents { kind, passages, timeline: made }
}

fn parse_passage(text: Str) -> Passage? {
  (file, times) = text.cut(':')
  Passage { file, span: try parse_span(try times) }
}

fn cut_of(state: State, passage: Passage) -> Cut {
  claim if succeeds {
    result.span == passage.span
      and state.files.row(passage.file) is some(source)
      and identical(result.source, source.timeline)
  }

  source = state.file(passage.file)
    else fail error.new(422, "a source isn't in the collection", code: "unknown_source")
  if passage.span.to > source.timeline.duration {
    fail error.new(422, "a passage runs past the end of its source", code: "past_the_end")
  }

  Cut { source: source.timeline, span: passage.span }
}

data Uploaded is Json { id: Text }

// Stores the body as a file. Audio goes to the disk as it arrives, which can take hours, so the
// upload is stopped if one of its children is erased meanwhile.
fn receive(
  caller: SignedIn<Text>,
  edit out: http.Stream,
  request: Request,
  title: Title,
  describe: pure fn(State, Str) -> Contents fails error.Error,
) {
  access.viewer_for(caller).require_staff()
  watched = watch(database.state(), describe)
  out.abort_unless(
    1s,
    () => not any_is_erased(database.state(), watched),
    stream => save(caller, edit stream, request, title, watched is not none, describe),
  ) catch e {
    fail if any_is_erased(database.state(), watched) { child_erased() } else { e }
  }
}

// Who was heard in an upload as it began, and how many corrections there had been. Its sources may
// be gone by the time that it matters, so it can't just be described again.
data Watched { timeline: Timeline, corrections_seen: Int }

// There's nothing to watch in an upload that `save` will refuse unread, or answer as a repeat.
fn watch(state: State, describe: pure fn(State, Str) -> Contents fails error.Error) -> Watched? {
  Contents { timeline, .. } = describe(state, "") catch _ { return none }
  if state.has_erased_child(timeline) { return none }
  Watched { timeline, corrections_seen: state.corrections.size() }
}

fn any_is_erased(state: State, watched: Watched?) -> Bool {
  began = watched else return false
  var heard = copy began.timeline
  for row in state.traced_corrections.all().from(began.corrections_seen) {
    heard = row.value().applied_to(heard) else continue
  }

  state.has_erased_child(heard)
}

// `describe` is asked before the body is read, to refuse early. The state may change while a long
// upload arrives, so it's asked again as that's saved. By then the bytes show which recording it
// is, if it's one, and `describe` is given the id of its first copy.
fn save(
  caller: SignedIn<Text>,
  edit out: http.Stream,
  request: Request,
  title: Title,
  is_watched: Bool,
  describe: pure fn(State, Str) -> Contents fails error.Error,
) {
  media_type = media_type_of(request.header("content-type") else "")
  attachments.receive(
    request,
    rules.caller(caller),
    database.upload_folder(),
    max_audio_bytes,
    edit out,
    database,
    (state, tx) => {
      access.writer_for(tx).require_staff()
      Contents { timeline, .. } = describe(state, "")
      refuse_erased(state, timeline)
      if not is_watched {
        fail error.conflict("a source was restored just now, so try again", code: "source_changed")
      }

      if state.files.size() >= max_files {
        fail error.conflict("the service holds as many files as it can", code: "too_many_files")
      }

      copy tx.user_id
    },
    (state, tx, audio) => {
      access.writer_for(tx).require_staff()
      error.check(audio.blob.size > 0, "the audio is empty")
      if state.erased_audio.has(audio.sha256) {
        fail error.conflict("a guardian has had this audio erased", code: "audio_erased")
      }

      id = tx.new_id()
      first_copy = state.recordings.get(audio.sha256) else id
      Contents { kind, passages, timeline } = describe(state, first_copy)
      refuse_erased(state, timeline)
      if agreement.file_that_would_disagree(state, kind, audio.sha256, timeline) is some(twin) {
        return error_replies.other_children(twin)
      }

      if kind is :recording { state.recordings.put(audio.sha256, first_copy) }
      state.files.insert(id, AudioFile {
        kind,
        title,
        uploaded_by: tx.user_id,
        uploaded_at: tx.now,
        media_type,
        audio,
        passages,
        timeline: Frozen.of(timeline),
      })

      state.collection.insert(id, ())
      Created(Uploaded { id }).respond()
    },
  ) catch e {
    // If the disk fails so that the store can't tell whether the row was saved, or can't delete the
    // audio, that stays until the next start. No row leads to it, so an erasure can't remove it.
    if not e.had_no_effect() or (e.status >= 500 and not tasks.is_canceled()) {
      logging.warn(
        "an upload may have left audio that no erasure reaches. Restart to delete it",
        [],
      )
    }

    fail e
  }
}

fn refuse_erased(state: State, heard: Timeline) {
  if state.has_erased_child(heard) { fail child_erased() }
}

fn child_erased() -> error.Error {
  error.conflict("a child's guardian has had them erased", code: "child_erased")
}

// The audio isn't inspected, so any type but a kind of audio is sent back as plain bytes.
fn media_type_of(sent: Str) -> Text {
  bare = sent.cut(';').0.trim().lower_ascii()
  if bare.starts_with("audio/") and bare.size <= 100 { bare } else { "application/octet-stream" }
}
