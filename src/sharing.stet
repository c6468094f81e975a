// The routes for listening to a file, and for the consent that one of several children needs.
import server/attachments
import server/http { Request, Response, SignedIn }
import server/verbs { Verbs }
import ./access { ConsentNeeded }
import ./error_replies
import ./state { database }
import ./waiting

pub fn add_routes(edit router: http.Router<Text>) {
  router.stream("GET /files/:id/audio", listen)
  router.write("PUT /files/:id/consent", consent)
  router.write("DELETE /files/:id/consent", withdraw)
}

pub fn listen(caller: SignedIn<Text>, edit out: http.Stream, request: Request, id: Str) {
  // It sends only the audio of the file that was asked for, and only if this caller may hear it.
  claim before attachments.send(_, _, audio, _, _, _) {
    any access.file_to_hear(_, viewer, asked) returned allowed {
      viewer.stands_for(caller) and asked == id and identical(allowed.audio, audio)
    }
  }

  // Each later check is about them too.
  claim before access.may_hear(_, viewer, asked) { viewer.stands_for(caller) and asked == id }

  listener = access.viewer_for(caller)
  file = access.file_to_hear(database.state(), listener, id) catch ConsentNeeded(needed) {
    return out.send(error_replies.consent_needed(waiting.with_account_names(needed.waits)))
  }

  // A long download mustn't outlast the file, or the consent that allowed it.
  out.abort_unless(
    1s,
    () => access.may_hear(database.state(), access.viewer_for(caller), id),
    stream => attachments.send(
      request,
      database.upload_folder(),
      file.audio,
      file.media_type,
      id,
      edit stream,
    ),
  )
}

// One consent covers all of the caller's children who are heard in this file, and no other file.
fn consent(caller: SignedIn<Text>, request: Request, id: Str) -> Response {
  database.write(request, caller, (state, tx) => {
    access.writer_for(tx).require_guardian_in(state, id)
    state.consents.put((id, tx.user_id), tx.now)
    http.empty(204)
  })
}

fn withdraw(caller: SignedIn<Text>, request: Request, id: Str) -> Response {
  database.write(request, caller, (state, tx) => {
    access.writer_for(tx).require_guardian_in(state, id)
    tx.allow_when_full()
    state.consents.remove((id, tx.user_id))
    http.empty(204)
  })
}
