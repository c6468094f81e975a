// The routes by which a coordinator corrects who is heard in a file, and staff see what was done.
// A correction goes from here through tracing.stet, planning.stet and saving.stet, in that order.
import error
import json { Json }
import system
import server/http { Later, Request, Response, SignedIn, Staff }
import server/verbs { Verbs }
import ../access
import ../error_replies
import ../notes
import ../paging { Listing, Wanted }
import ../queries
import ../state { database, SentCorrection, State }
import ./planning { Plan, Refusal }
import ./tracing { TracedCorrection }

pub fn add_routes(edit router: http.Router<Text>) {
  router.read("GET /corrections", list)

  // Like an erasure, a correction is one change, however many files it reaches.
  router.with(http.Options { time_limit: 10m, cpu: 60s, memory: system.no_limit }, group => {
    group.write("POST /files/:id/corrections", correct)
    group.read("POST /files/:id/corrections/preview", preview)
  })
}

data NewCorrection is Json { add: List<Text> = [], remove: List<Text> = [] }

// Checks a correction of a kept file, and traces it through that file and its copies.
fn check_and_trace(state: State, id: Str, new: NewCorrection) -> TracedCorrection {
  file = error.found(state.files.get(id))
  error.check(1 <= new.add.size + new.remove.size <= 400, "there must be 1 to 400 entries")
  added = notes.parse_voices("add", new.add, file.timeline.duration)
  removed = notes.parse_voices("remove", new.remove, file.timeline.duration)
  notes.refuse_unregistered(state, added + removed)

  copies = state.files.all_with_key(it => it.sha256, file.audio.sha256).values()
  tracing.trace(copies.map(it => it.timeline), added, removed)
}

data Corrected is Json { changed: List<Text>, erased: List<Text> }

fn reply(plan: Plan) -> Response {
  http.json_of(200, Corrected { changed: plan.changed.keys(), erased: plan.erased.keys() })
}

fn refuse(refusal: Refusal) -> Response {
  match refusal {
    :no_child => fail error.new(422, "a recording would have no child", code: "no_child")
    :too_many_parts =>
      fail error.new(422, "a file would have too many parts to trace", code: "too_many_parts")
    :other_children(file) => error_replies.other_children(file)
  }
}

fn preview(_: Staff<Text>, request: Request, id: Str, body: Later<NewCorrection>) -> Response {
  queries.refuse_unknown_keys(request)
  new = body.read()
  database.read(request, state => {
    traced = check_and_trace(state, id, new)
    reply(planning.plan(state, traced) catch refusal { return refuse(refusal) })
  })
}

fn correct(caller: Staff<Text>, request: Request, id: Str, body: Later<NewCorrection>) -> Response {
  queries.refuse_unknown_keys(request)
  new = body.read()
  response = database.write(request, caller, (state, tx) => {
    traced = Frozen.of(check_and_trace(state, id, new))
    NewCorrection { add, remove } = new
    sent = SentCorrection { id: tx.new_id(), file: id, by: tx.user_id, at: tx.now, add, remove }
    tx.allow_when_full()
    reply(state.correct(sent, traced) catch refusal { return refuse(refusal) })
  }) catch e {
    // This may be a retry, of a correction that erased the file and was then cut short.
    if e.status == 404 { finish_erasing(new) }
    fail e
  }

  if response.status == 200 { finish_erasing(new) }
  response
}

// Until this is done, the store's journal still has the titles of any files that were erased.
fn finish_erasing(new: NewCorrection) {
  if new.add.any(entry => database.state().is_erased(entry.cut(':').0)) {
    database.erase_removed_data()
  }
}

data CorrectionView is Json {
  id: Text,
  file: Text,
  by: Text,
  at: Moment,
  add: List<Text>,
  remove: List<Text>,
}

fn view(correction: SentCorrection) -> CorrectionView {
  SentCorrection { id, file, by, at, add, remove } = correction
  CorrectionView { id, file, by, at, add, remove }
}

fn list(caller: SignedIn<Text>, request: Request, wanted: Wanted) -> Listing<CorrectionView> {
  database.read(request, state => {
    access.viewer_for(caller).require_staff()
    paging.listing(state.corrections.all().page(wanted.from, wanted.limit, (_, it) => view(it)))
  })
}
