// The routes by which coordinators take and restore snapshots of the collection.
import error
import format
import json { Json }
import server/http { Created, Reply, Request, Response, Staff }
import server/saved_state { Tx }
import server/verbs { Verbs }
import ./paging { Listing, Wanted }
import ./queries
import ./state { database, max_snapshots, Snapshot, State }

pub fn add_routes(edit router: http.Router<Text>) {
  router.read("GET /snapshots", list)
  router.read("GET /snapshots/:id", show)

  // Each of these goes through the whole collection in one change.
  router.with(http.Options { cpu: 20s }, group => {
    group.write("POST /snapshots", create)
    group.write("POST /snapshots/:id/restore", restore)
    group.write("DELETE /snapshots/:id", delete)
  })
}

data Summary is Json { id: Text, taken_at: Moment, taken_by: Text, files_taken: Int }

fn summary(id: Str, snapshot: Snapshot) -> Summary {
  Summary {
    id,
    taken_at: snapshot.taken_at,
    taken_by: snapshot.taken_by,
    files_taken: snapshot.files.size,
  }
}

fn list(_: Staff<Text>, request: Request, wanted: Wanted) -> Listing<Summary> {
  database.read(request, state => {
    paging.listing(
      state.snapshots.all().page(wanted.from, wanted.limit, (id, it) => summary(id, it))
    )
  })
}

// `files` are those that a restore would bring, which leaves out any that were erased.
data Details is Json { summary: format.Flat<Summary>, files: List<Text> }

fn show(_: Staff<Text>, request: Request, id: Str) -> Details {
  database.read(request, state => {
    snapshot = error.found(state.snapshots.get(id))
    files = snapshot.files.keys().filter(file => state.files.has(file))
    Details { summary: format.Flat(summary(id, snapshot)), files }
  })
}

data Taken is Json { id: Text }

fn create(caller: Staff<Text>, request: Request) -> Response {
  database.write(request, caller, (state, tx) => {
    id = new_snapshot_id(state, edit tx)
    state.take_snapshot(id, tx.user_id, tx.now)
    Created(Taken { id }).respond()
  })
}

// Fails if there's no room for another snapshot.
fn new_snapshot_id(state: State, edit tx: Tx) -> Text {
  if state.snapshots.size() >= max_snapshots {
    fail error.conflict("delete an old snapshot first", code: "too_many_snapshots")
  }

  tx.new_id()
}

data Restored is Json { files: Int, left_out_as_erased: Int, undo_snapshot: Text }

fn restore(caller: Staff<Text>, request: Request, id: Str) -> Response {
  queries.refuse_unknown_keys(request)
  database.write(request, caller, (state, tx) => {
    snapshot = error.found(state.snapshots.get(id))
    undo_snapshot = new_snapshot_id(state, edit tx)
    state.restore(snapshot, undo_snapshot, tx.user_id, tx.now)
    files = state.collection.size()
    http.json_of(200, Restored {
      files,
      left_out_as_erased: snapshot.files.size - files,
      undo_snapshot,
    })
  })
}

fn delete(caller: Staff<Text>, request: Request, id: Str) -> Response {
  queries.refuse_unknown_keys(request)
  database.write(request, caller, (state, _) => {
    snapshot = error.found(state.snapshots.get(id))
    state.snapshots.remove(id)
    state.drop_unheld(snapshot.files.keys())
    http.empty(204)
  })
}
