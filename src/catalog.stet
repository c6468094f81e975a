// The routes that list, describe and delete the files of the collection.
import error
import format
import json { Json }
import server/http { Request, Response, SignedIn, Staff }
import server/verbs { Verbs }
import ./access { Viewer }
import ./paging { Listing, Wanted }
import ./queries
import ./state { AudioFile, database, Kind, State }
import ./timeline { Passage }
import ./waiting { WaitView }

pub fn add_routes(edit router: http.Router<Text>) {
  router.read("GET /files", list)
  router.read("GET /children/:id/files", list_for_child)
  router.read("GET /files/:id", show)
  router.write("DELETE /files/:id", delete)
}

data Summary is Json {
  id: Text,
  kind: Kind,
  title: Text,
  uploaded_at: Moment,
  duration_ms: Int,
  bytes: Int,
  children_heard: Int,
  is_shareable: Bool,
}

fn summary(state: State, id: Str, file: AudioFile) -> Summary {
  Summary {
    id,
    kind: file.kind,
    title: file.title,
    uploaded_at: file.uploaded_at,
    duration_ms: file.timeline.duration,
    bytes: file.audio.blob.size,
    children_heard: file.timeline.children().size,
    is_shareable: state.is_shareable(id, file),
  }
}

// Returns none for a file that's only in a snapshot.
fn listed(state: State, id: Str, file: AudioFile) -> Summary? {
  if state.collection.has(id) { summary(state, id, file) } else { none }
}

fn list(caller: SignedIn<Text>, request: Request, wanted: Wanted) -> Listing<Summary> {
  database.read(request, state => {
    access.viewer_for(caller).require_staff()
    paging.listing(
      state.files.all().page(wanted.from, wanted.limit, (id, file) => listed(state, id, file))
    )
  })
}

// This is oldest first, so that a family can follow a child's progress.
fn list_for_child(
  caller: SignedIn<Text>,
  request: Request,
  id: Str,
  wanted: Wanted,
) -> Listing<Summary> {
  database.read(request, state => {
    _ = access.child(state, access.viewer_for(caller), id)
    rows = state.files.all_with_key(it => it.child, id)
    paging.listing(
      rows.page(wanted.from, wanted.limit, (file_id, file) => listed(state, file_id, file))
    )
  })
}

pub data PassageView is Json { file: Text, from_ms: Int, to_ms: Int }

pub fn passage_view(passage: Passage) -> PassageView {
  PassageView { file: passage.file, from_ms: passage.span.from, to_ms: passage.span.to }
}

data VoiceView is Json { child: Text, from_ms: Int, to_ms: Int }

data Details is Json {
  summary: format.Flat<Summary>,
  heard: List<VoiceView>,
  passages: List<PassageView>,
  you_consent: Bool,
}

data FileView is Json { details: format.Flat<Details>, waiting_for: List<WaitView> }

fn show(caller: SignedIn<Text>, request: Request, id: Str) -> FileView {
  (described, waits) = database.read(request, state => {
    viewer = access.viewer_for(caller)
    file = access.file(state, viewer, id)
    (details(state, viewer, id, file), waiting.waits(state, viewer, id, file))
  })

  FileView { details: format.Flat(described), waiting_for: waiting.with_account_names(waits) }
}

fn details(state: State, viewer: Viewer, id: Str, file: AudioFile) -> Details {
  // A family is told only of its own children, and of files in which one of them is heard.
  claim if not viewer.is_staff() {
    (every voice in result.heard { viewer.is_guardian_of(state, voice.child) })
      and every passage in result.passages { access.is_fair_mention(state, viewer, passage.file) }
  }

  passages = file.passages.filter(it => viewer.is_staff() or viewer.may_know_of(state, it.file))
  heard = file.timeline.voices
    .filter(voice => state.children.get(voice.child) is some(child) and viewer.may_see_child(child))
    .map(voice => VoiceView { child: voice.child, from_ms: voice.span.from, to_ms: voice.span.to })
  Details {
    summary: format.Flat(summary(state, id, file)),
    heard,
    passages: passages.map(passage_view),
    you_consent: viewer.has_consented(state, id),
  }
}

// Unlike an erasure, this leaves the file in any snapshot that has it, and what was made from it.
fn delete(caller: Staff<Text>, request: Request, id: Str) -> Response {
  queries.refuse_unknown_keys(request)
  database.write(request, caller, (state, _) => {
    if not state.collection.has(id) { fail error.not_found() }
    state.shelve(id)
    state.drop_unheld([id])
    http.empty(204)
  })
}
