// The routes by which a guardian has a child erased, and sees what that removed.
import error
import json { Json }
import server/http { Request, SignedIn }
import server/verbs { Verbs }
import ./access
import ./paging { Wanted }
import ./state { database, Kind, State }

pub fn add_routes(edit router: http.Router<Text>) {
  router.read("GET /children/:id/erasure", show)

  // This one waits while the whole store is rewritten.
  router.with(http.Options { time_limit: 10m }, group => {
    group.write("POST /children/:id/erasure", erase)
  })
}

// Asking again is harmless, and finishes what a crash cut short. So it needs no idempotency key.
fn erase(caller: SignedIn<Text>, request: Request, id: Str) -> Report {
  database.change(caller, (state, tx) => {
    access.writer_for(tx).require_guardian_of(state, id)
    tx.allow_when_full()
    state.erase(id, tx.now)
  })

  // Until then, the store's journal still has the child's name and the files' titles.
  database.erase_removed_data()
  show(caller, request, id, Wanted {})
}

data ErasedView is Json { id: Text, kind: Kind, uploaded_at: Moment }

// `items` is one page of the erased files.
data Report { erased_at: Moment, files_erased: Int, items: List<ErasedView>, next: Text? }
Report is Json { writes_null = true }

fn show(caller: SignedIn<Text>, request: Request, id: Str, wanted: Wanted) -> Report {
  database.read(request, state => {
    :erased(erased_at) =
      access.child(state, access.viewer_for(caller), id).status else fail error.not_found()
    report(state, id, erased_at, wanted)
  })
}

fn report(state: State, child: Str, erased_at: Moment, wanted: Wanted) -> Report {
  rows = state.erased_files.all().under(child)
  page = rows.page(wanted.from, wanted.limit, ((_, id), erased) => {
    ErasedView { id, kind: erased.kind, uploaded_at: erased.uploaded_at }
  })

  files_erased = state.erased_files.count_under(child)
  Report { erased_at, files_erased, items: page.items, next: page.next }
}
