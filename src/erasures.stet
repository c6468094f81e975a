// The routes by which a guardian has a child erased, and sees what that removed and what can be
// remade.
import error
import json { Json }
import system
import server/http { Request, SignedIn }
import server/verbs { Verbs }
import ./access { Viewer }
import ./catalog { passage_view, PassageView }
import ./paging { Wanted }
import ./queries
import ./remakes { Holders, Remake }
import ./state { database, ErasedFile, Kind, State }

pub fn add_routes(edit router: http.Router<Text>) {
  router.read("GET /children/:id/erasure", show)

  // An erasure is one change, however many files it takes, and mustn't be refused for its size. It
  // then waits while the whole store is rewritten.
  router.with(http.Options { time_limit: 10m, cpu: 60s, memory: system.no_limit }, group => {
    group.write("POST /children/:id/erasure", erase)
  })
}

// Asking again is harmless, and finishes what a crash cut short. So it needs no idempotency key.
fn erase(caller: SignedIn<Text>, request: Request, id: Str) -> Report {
  queries.refuse_unknown_keys(request)
  database.change(caller, (state, tx) => {
    access.writer_for(tx).require_guardian_of(state, id)
    tx.allow_when_full()
    state.erase(id, tx.now)
  })

  // Until then, the store's journal still has the child's name and the files' titles.
  database.erase_removed_data()
  show(caller, request, id, Wanted {})
}

// Only staff get `lost`, which names recordings that may be other families'.
data RemakeView is Json { passages: List<PassageView>, lost: List<PassageView>? }

// Only a compilation has a `remake`.
data ErasedView is Json { id: Text, kind: Kind, uploaded_at: Moment, remake: RemakeView? }

// `items` is one page of the erased files.
data Report { erased_at: Moment, files_erased: Int, items: List<ErasedView>, next: Text? }
Report is Json { writes_null = true }

spec fn Report.lists_only(self, is_fit: fn(Text) -> Bool) -> Bool {
  every item in @items {
    if item.remake is some(remake) {
      every passage in remake.passages { is_fit(passage.file) }
    }
  }
}

fn show(caller: SignedIn<Text>, request: Request, id: Str, wanted: Wanted) -> Report {
  database.read(request, state => {
    viewer = access.viewer_for(caller)
    :erased(erased_at) = access.child(state, viewer, id).status else fail error.not_found()
    report(state, viewer, id, erased_at, wanted)
  })
}

fn report(state: State, viewer: Viewer, child: Str, erased_at: Moment, wanted: Wanted) -> Report {
  // No erased child is heard anywhere in a file that's listed for a remake.
  claim if state.is_valid() {
    result.lists_only(
      id => state.files.row(id) is some(file) and every voice in file.timeline.voices {
        state.children.row(voice.child)?.status is not some(:erased(_))
      }
    )
  }

  // Each is in the collection, and a family is told only of those that have a child of its own.
  claim result.lists_only(id => access.is_fair_mention(state, viewer, id))
  claim viewer.is_staff() or every item in result.items { item.remake?.lost is none }

  rows = state.erased_files.all().under(child)
  page = rows.page(wanted.from, wanted.limit, ((_, id), erased) => (copy id, copy erased))
  holders = remakes.find_holders(state, viewer, page.items.map(((_, erased)) => erased))
  items = page.items.map(((id, erased)) => view(state, viewer, holders, id, erased))
  Report { erased_at, files_erased: state.erased_files.count_under(child), items, next: page.next }
}

fn view(state: State, viewer: Viewer, holders: Holders, id: Str, erased: ErasedFile) -> ErasedView {
  proved require holders.are_fit_for(state, viewer)

  var shown = ErasedView { id, kind: erased.kind, uploaded_at: erased.uploaded_at, remake: none }
  if erased.kind is :compilation {
    Remake { passages, lost } = remakes.remake(state, viewer, holders, erased)
    shown.remake = RemakeView {
      passages: passages.map(passage_view),
      lost: if viewer.is_staff() { lost.map(passage_view) } else { none },
    }
  }

  shown
}
