// The routes that add a file. The body is the audio, and the query says what's in it, so that the
// two are saved together or not at all.
import error
import json { Json }
import logging
import tasks
import server/attachments
import server/http { Created, Reply, Request, Response, SignedIn }
import server/rules
import server/saved_state { Tx }
import server/verbs { Verbs }
import ./access
import ./agreement
import ./contents { Contents, contents_of, Description }
import ./error_replies
import ./notes { Length }
import ./queries { refuse_unknown_keys }
import ./state { AudioFile, database, max_files, State, Title }
import ./timeline { Timeline }

const max_audio_bytes = 1 << 30  // That's over an hour and a half of uncompressed CD audio.

pub fn add_routes(edit router: http.Router<Text>) {
  // Like a correction, a recording that comes back may have to be compared with every file.
  options = http.Options { max_body: max_audio_bytes, stream_body: true, time_limit: 2h, cpu: 60s }
  router.with(options, group => {
    group.write_stream("POST /recordings", add_recording)
    group.write_stream("POST /excerpts", add_excerpt)
    group.write_stream("POST /compilations", add_compilation)
  })
}

type Entries = List<Text> where 1 <= it.size <= 400  // So many fit in the limit on headers.

data NewRecording is http.Query { title: Title, duration_ms: Length, heard: Entries }

fn add_recording(
  caller: SignedIn<Text>,
  edit out: http.Stream,
  request: Request,
  new: NewRecording,
) {
  refuse_unknown_keys(request, ["title", "duration_ms", "heard"])
  receive(caller, edit out, request, new.title, :recording(new.duration_ms, new.heard))
}

data NewExcerpt is http.Query { title: Title, passage: Text }

fn add_excerpt(caller: SignedIn<Text>, edit out: http.Stream, request: Request, new: NewExcerpt) {
  refuse_unknown_keys(request, ["title", "passage"])
  receive(caller, edit out, request, new.title, :excerpt(new.passage))
}

// The passages are in the order that they play.
data NewCompilation is http.Query { title: Title, passage: Entries }

fn add_compilation(
  caller: SignedIn<Text>,
  edit out: http.Stream,
  request: Request,
  new: NewCompilation,
) {
  refuse_unknown_keys(request, ["title", "passage"])
  receive(caller, edit out, request, new.title, :compilation(new.passage))
}

// What's known of an upload before its audio arrives.
data Upload { title: Title, media_type: Text, description: Description, watched: Watched? }

// Stores the body as a file. Audio goes to the disk as it arrives, which can take hours, so the
// upload is stopped if one of its children is erased meanwhile.
fn receive(
  caller: SignedIn<Text>,
  edit out: http.Stream,
  request: Request,
  title: Title,
  take description: Description,
) {
  access.viewer_for(caller).require_staff()
  media_type = media_type_of(request.header("content-type") else "")
  watched = watch(database.state(), description)
  upload = Upload { title, media_type, description, watched }
  out.abort_unless(
    1s,
    () => not any_is_erased(database.state(), upload.watched),
    stream => store_body(caller, edit stream, request, upload),
  ) catch e {
    fail if any_is_erased(database.state(), upload.watched) { child_erased() } else { e }
  }
}

// Who was heard in an upload as it began, and how many corrections there had been. Its sources may
// be gone by the time that it matters, so its contents can't just be worked out again.
data Watched { timeline: Timeline, corrections_seen: Int }

// There's nothing to watch in an upload that will be refused unread, or answered as a repeat.
fn watch(state: State, description: Description) -> Watched? {
  Contents { timeline, .. } = contents_of(state, description) catch _ { return none }
  if state.has_erased_child(timeline) { return none }
  Watched { timeline, corrections_seen: state.corrections.size() }
}

fn any_is_erased(state: State, watched: Watched?) -> Bool {
  began = watched else return false
  var heard = copy began.timeline
  for row in state.traced_corrections.all().from(began.corrections_seen) {
    heard = row.value().applied_to(heard) else continue
  }

  state.has_erased_child(heard)
}

fn store_body(caller: SignedIn<Text>, edit out: http.Stream, request: Request, upload: Upload) {
  attachments.receive(
    request,
    rules.caller(caller),
    database.upload_folder(),
    max_audio_bytes,
    edit out,
    database,
    (state, tx) => admit(state, tx, upload),
    (state, tx, audio) => save(edit state, edit tx, upload, audio),
  ) catch e {
    warn_of_left_over_audio(e)
    fail e
  }
}

// Makes the refusals that don't need the audio, and returns the uploader's id. The library asks
// this before it reads the body, and again just before `save`.
fn admit(state: State, tx: Tx, upload: Upload) -> Text {
  access.writer_for(tx).require_staff()
  refuse_erased(state, contents_of(state, upload.description).timeline)
  if upload.watched is none {
    fail error.conflict("a source was restored just now, so try again", code: "source_changed")
  }

  if state.files.size() >= max_files {
    fail error.conflict("the service holds as many files as it can", code: "too_many_files")
  }

  copy tx.user_id
}

data Uploaded is Json { id: Text }

// The contents are worked out afresh, since a correction may have come while the audio arrived.
fn save(edit state: State, edit tx: Tx, upload: Upload, audio: attachments.File) -> Response {
  access.writer_for(tx).require_staff()
  error.check(audio.blob.size > 0, "the audio is empty")
  if state.erased_audio.has(audio.sha256) {
    fail error.conflict("a guardian has had this audio erased", code: "audio_erased")
  }

  id = tx.new_id()
  first_copy = state.recordings.get(audio.sha256) else id
  var contents = contents_of(state, upload.description)
  contents.set_first_copy(first_copy)
  Contents { kind, passages, timeline } = take contents
  refuse_erased(state, timeline)
  if agreement.file_that_would_disagree(state, kind, audio.sha256, timeline) is some(other) {
    return error_replies.other_children(other)
  }

  if kind is :recording { state.recordings.put(audio.sha256, first_copy) }
  state.files.insert(id, AudioFile {
    kind,
    title: upload.title,
    uploaded_by: tx.user_id,
    uploaded_at: tx.now,
    media_type: upload.media_type,
    audio,
    passages,
    timeline: Frozen.of(timeline),
  })

  state.collection.insert(id, ())
  Created(Uploaded { id }).respond()
}

// If the disk fails so that the store can't tell whether the row was saved, or can't delete the
// audio, that stays until the next start. No row leads to it, so an erasure can't remove it.
fn warn_of_left_over_audio(failure: error.Error) {
  if not failure.had_no_effect() or (failure.status >= 500 and not tasks.is_canceled()) {
    logging.warn("an upload may have left audio that no erasure reaches. Restart to delete it", [])
  }
}

fn refuse_erased(state: State, heard: Timeline) {
  if state.has_erased_child(heard) { fail child_erased() }
}

fn child_erased() -> error.Error {
  error.conflict("a child's guardian has had them erased", code: "child_erased")
}

// The audio isn't inspected, so any type but a kind of audio is sent back as plain bytes.
fn media_type_of(sent: Str) -> Text {
  bare = sent.cut(';').0.trim().lower_ascii()
  if bare.starts_with("audio/") and bare.size <= 100 { bare } else { "application/octet-stream" }
}
