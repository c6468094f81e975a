// A service that keeps children's reading recordings, and carries a guardian's erasure through
// excerpts, compilations and snapshots. NOTES.md lists the rules that must always hold.

import cores
import logging
import settings
import system
import server/attachments
import server/auth
import server/config
import server/http
import server/members
import server/rules
import server/saved_state
import ./accounts
import ./agreement
import ./catalog
import ./children
import ./corrections/routes as corrections
import ./erasures
import ./queries
import ./roles { Role }
import ./sharing
import ./snapshots
import ./state { database, State }
import ./sweep
import ./uploads

// Audio leaves by one handler, and only if access.stet has let the caller hear it.
claim never uses attachments.send except [sharing.listen]
claim never uses attachments.show

// No route corrects, erases, restores or deletes files until it has refused every query key, since
// one such as `preview=true` may mean that its sender expects nothing to happen.
claim before State.correct(_) inside http.run_route {
  any queries.refuse_unknown_keys(_, known) returned _ { known.is_empty() }
}

claim before State.erase(_) inside http.run_route {
  any queries.refuse_unknown_keys(_, known) returned _ { known.is_empty() }
}

claim before State.restore(_) inside http.run_route {
  any queries.refuse_unknown_keys(_, known) returned _ { known.is_empty() }
}

claim before State.drop_unheld(_) inside http.run_route {
  any queries.refuse_unknown_keys(_, known) returned _ { known.is_empty() }
}

const store_options = saved_state.Options {
  // An erasure rewrites the store at once. This is for one that a crash cuts short.
  erase_within: 1h,
  max_change_bytes: system.no_limit,  // No erasure is too large.
  // Only staff upload, and the files are the library's, so a member has no quota of their own.
  files: attachments.Options { max_bytes_per_owner: system.no_limit },
}

fn add_routes(edit router: http.Router<Text>) {
  accounts.add_routes(edit router)
  children.add_routes(edit router)
  uploads.add_routes(edit router)
  catalog.add_routes(edit router)
  sharing.add_routes(edit router)
  erasures.add_routes(edit router)
  corrections.add_routes(edit router)
  snapshots.add_routes(edit router)
  router.health("/healthz", () => true)
}

fn sign_in(request: http.SignInRequest) -> auth.SignIn<Text> {
  members.identify_caller(request, database.members())
}

pub fn main() {
  // No request is answered until the audio has been checked against the records.
  claim before saved_state.Database.open_in(_, folder, _) { sweep.prepare(folder) returned _ }
  claim before http.serve(_) { sweep.finish returned _ }

  system.private_file_modes()  // so that this machine's other users can't read what it saves
  host = settings.host("HOST") else "127.0.0.1"
  port = settings.port("PORT") else 8080
  data = settings.path("DATA") else "data"

  http_config = http.Config {
    max_body: 65_536,
    max_kept_response: 2 << 20,         // A repeated correction's reply may name every file.
    staff_role: Role.coordinator.rank,  // So a handler that takes `Staff` is for coordinators.
    logged_params: ["id"],
    recheck_interval: 1s,  // So a download ends with its listener's role or session.
  }

  // Check the settings first, since opening the data may upgrade it, and that can't be undone.
  http_config.validate(host)
  audio = sweep.prepare(data)
  with saved_state.Store = database.open_in(data, store_options) {
    // This comes before the coordinator is added, who would make empty records pass for real ones.
    sweep.finish(data, audio)
    members.add_admin_from_env(
      "COORDINATOR_NAME",
      "COORDINATOR_PASSWORD",
      database,
      role: Role.coordinator.rank,
    )

    if not database.state().is_upgraded {
      database.change(rules.no_caller(), (state, tx) => {
        tx.allow_when_full()
        state.upgrade()
      })
    }

    for id in agreement.files_to_correct(database.state()) {
      logging.warn("a file's audio is also noted with other children", [("file", "{id}")])
    }

    cores.each(config.core_count(port), _ => {
      http.serve(
        host,
        port,
        http_config,
        sign_in,
        http.coded_errors,
        add_routes,
        store: database.upkeep(),
      )
    })
  }
}
