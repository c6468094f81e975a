import tasks
import server/scenarios { becomes_true, checkpoint }
import ./scenes {
  audio_of, Cast, created, is_on_disk, Library, new_cast, open_library, recording_path, restart,
  with_server,
}

with scenarios

test "a volunteer uploads a recording once for each idempotency key, and it survives a crash" {
  with_server(() => {
    Library { val, pat, ann, .. } = open_library()
    expect pat.record("frog", [ann]).status() == 403

    retrying = val.with_key()
    id = created(retrying.record("frog", [ann]))
    expect created(retrying.record("frog", [ann])) == id

    restart()
    expect val.listed("/files") == [id]
  })
}

test "a recording has to have audio, and say who is heard within its duration" {
  with_server(() => {
    Library { val, ann, .. } = open_library()
    since = checkpoint()
    expect val.record("frog", []).status() == 400
    expect val.record("frog", ["{ann}:0-60001"]).status() == 400
    expect val.record("frog", ["{ann}:9-9"]).status() == 400
    expect val.record("frog", [ann, "nobody"]).status() == 422

    path = "/recordings?title=frog&heard={ann}"
    expect val.client.call_with_bytes("POST", "{path}&duration_ms=0", "audio").status() == 400
    expect val.client.call_with_bytes("POST", "{path}&duration_ms=1", "").status() == 400
    expect val.listed("/files").is_empty() and not since.was_logged("Restart to delete it")
  })
}

test "a key that an upload doesn't take is refused, so that a slip can't leave a child out" {
  with_server(() => {
    Library { val, ann, bo, .. } = open_library()
    solo = created(val.record("solo", [ann]))
    recording = "/recordings?title=t&duration_ms=9&heard={ann}"
    slips: List<Text> = [
      "{recording}&herd={bo}",
      "{recording}&Heard={bo}",
      "{recording}&heard%5B%5D={bo}",
      "{recording}&{bo}",
      "{recording}&passage={solo}:0-9",
      "/excerpts?title=t&passage={solo}:0-9&heard={bo}",
      "/compilations?title=t&passage={solo}:0-9&pasage={solo}:9-20",
    ]
    for path in slips {
      reply = val.upload(path, "t")
      expect reply.status() == 400 and reply.text_at("error") == "unknown_key"
    }

    expect val.upload("{recording}&heard=", "t").status() == 422
    expect val.listed("/files") == [solo]

    // A known key may be escaped.
    duet = created(val.upload("{recording}&%68eard={bo}&", "t"))
    expect val.listed("/children/{bo}/files") == [duet]
  })
}

test "an excerpt or a compilation has just the children of its passages, at any remove" {
  with_server(() => {
    Library { val, pat, quinn, ann, bo, .. } = open_library()
    duet = created(val.record("duet", ["{ann}:0-20000", "{bo}:20000-60000"]))
    keepsake = created(val.compile("keepsake", ["{duet}:50000-60000", "{duet}:15000-25000"]))
    only_ann = created(val.excerpt("ann", "{keepsake}:10000-15000"))
    only_bo = created(val.excerpt("bo", "{keepsake}:0-10000"))

    expect val.listed("/children/{ann}/files") == [duet, keepsake, only_ann]
    expect val.listed("/children/{bo}/files") == [duet, keepsake, only_bo]
    expect val.client.get("/files/{only_ann}").text_at("passages.0.file") == keepsake
    expect pat.listen(only_ann).status() == 200 and quinn.listen(only_ann).status() == 404
  })
}

test "consent to a recording doesn't cover what's made from it" {
  with_server(() => {
    Library { val, pat, pam, quinn, ann, bo, .. } = open_library()
    duet = created(val.record("duet", [ann, bo]))
    for guardian in [pat, pam, quinn] { expect guardian.consent(duet).status() == 204 }
    expect pat.listen(created(val.excerpt("part", "{duet}:0-10"))).status() == 403
  })
}

test "stored audio may be uploaded again only with the same children" {
  with_server(() => {
    Library { val, pat, ann, bo, .. } = open_library()
    (solo, duet) = (created(val.record("solo", [ann])), created(val.record("duet", [ann, bo])))
    for (twin, reply) in [
      (solo, val.record("solo", [ann, bo])),
      (duet, val.record("duet", [ann])),
      (duet, val.record("duet", ["{bo}:0-10", "{ann}:10-20", "{bo}:20-30"])),
    ] {
      expect reply.status() == 409 and reply.text_at("error") == "other_children"
      expect reply.text_at("file") == twin
    }

    _ = created(val.record("duet", ["{bo}:0-10", ann, "{bo}:10-60000"]))
    _ = created(val.excerpt("solo", "{solo}:0-60000"))
    expect pat.erase(ann).int_at("files_erased") == 4
  })
}

test "audio may be uploaded with other children once no snapshot has its file" {
  with_server(() => {
    Library { cora, val, ann, bo, .. } = open_library()
    wrong = created(val.record("frog", [bo]))
    snapshot = cora.snapshot()
    expect cora.delete(wrong).status() == 204
    expect val.record("frog", [ann]).text_at("error") == "other_children"

    expect cora.client.delete("/snapshots/{snapshot}").status() == 204
    expect val.record("frog", [ann]).status() == 201
  })
}

test "of two uploads at once that differ on who is in the same audio, one is kept" {
  with_server(() => {
    Library { cora, val, ann, bo, .. } = open_library()
    (first, second) = simulate(only: [], () => {
      tasks.all(() => val.record("frog", [ann]), () => cora.record("frog", [bo]))
    })

    expect [first.status(), second.status()].sorted() == [201, 409]
  })
}

test "a passage has to lie within a file that's there" {
  with_server(() => {
    Library { val, pat, ann, .. } = open_library()
    solo = created(val.record("solo", [ann]))
    expect pat.excerpt("part", "{solo}:0-10").status() == 403
    expect val.excerpt("part", solo).status() == 400
    expect val.excerpt("part", "{solo}:0-10&passage={solo}:10-20").status() == 400
    expect val.compile("part", []).status() == 400
    expect val.excerpt("part", "{solo}:0-60001").text_at("error") == "past_the_end"
    expect val.excerpt("part", "nothing:0-10").text_at("error") == "unknown_source"
    expect val.listed("/files") == [solo]
  })
}

test "compilations of compilations can't grow without end" {
  with_server(() => {
    Library { val, ann, .. } = open_library()
    solo = created(val.record("solo", [ann]))
    long = created(val.compile("long", List.filled(40, "{solo}:0-60000")))
    expect val.compile("day", List.filled(36, "{long}:0-2400000")).status() == 201
    expect val.compile("more", List.filled(37, "{long}:0-2400000")).text_at("error") == "too_long"

    busy = created(val.compile("busy", List.filled(40, "{solo}:0-1")))
    expect val.compile("most", List.filled(50, "{busy}:0-40")).status() == 201
    expect val.compile("more", List.filled(51, "{busy}:0-40")).text_at("error") == "too_many_parts"
  })
}

// Retries an upload that may have been cut short, and then has its child erased.
fn retry_and_erase(library: Library, first: scenarios.Reply) {
  Library { val, pat, ann, .. } = library
  if first.end is :status(201) {
    expect val.listed("/children/{ann}/files") == [first.text_at("id")]
  }

  id = created(record_with_key(library))
  expect val.listed("/children/{ann}/files") == [id] and pat.listen(id).body == audio_of("frog")
  expect pat.erase(ann).status() == 200
}

fn record_with_key(library: Library) -> scenarios.Reply {
  library.val.with_key().record("frog", [library.ann])
}

test "whatever fails, an acknowledged upload is kept and a retry doesn't save it twice" {
  with_server(() => {
    library = open_library()
    retry_and_erase(library, simulate(() => record_with_key(library)))
  })
}

// The next test has the other faults, after which the server goes on running.
test "a crash or a power cut during an upload leaves no audio that an erasure would miss" {
  with_server(() => {
    library = open_library()
    is_first_upload = each(true, false)
    toad = if is_first_upload { none } else { created(library.val.record("toad", [library.bo])) }
    reply = simulate(except: [:error, :task_panic], () => record_with_key(library))
    retry_and_erase(library, reply)
    expect becomes_true(2s, () => not is_on_disk("frog"))
    if toad is some(id) { expect library.val.listen(id).body == audio_of("toad") }
  })
}

// The library keeps an upload's audio if a failed sync leaves it unsure whether the row was saved,
// or if the request is stopped partway.
test "a restart deletes any audio that a failed upload left behind" {
  with_server(() => {
    (library, since) = (open_library(), checkpoint())
    reply = simulate(() => record_with_key(library))
    retry_and_erase(library, reply)
    if becomes_true(2s, () => not is_on_disk("frog")) { return }

    // Neither a request that's stopped nor a server that crashes too has a chance to warn.
    expect since.was_logged("Restart to delete it") or reply.end is not :status(503)
    restart()
    expect not is_on_disk("frog")
  })
}

test "the log asks for a restart if a failed upload's audio couldn't be deleted" {
  with_server(() => {
    (library, since) = (open_library(), checkpoint())
    reply = simulate(
      replay: "error(FileInfo.stat_of, 1, failed(other)), error(FileControl.remove_in, 1, failed(other))",
      () => record_with_key(library),
    )

    expect reply.status() == 503 and is_on_disk("frog") and since.was_logged("Restart to delete it")
  })
}

test "audio is sent back with its bare type, or as plain bytes if that isn't a kind of audio" {
  with_server(() => {
    Cast { cora, pat, ann, .. } = new_cast()
    longest = "audio/{"x".repeat(94)}"
    types: List<(Text, Text)> = [
      ("Audio/OGG; codecs=opus", "audio/ogg"),
      ("text/html", "application/octet-stream"),
      (longest, longest),
      ("{longest}x", "application/octet-stream"),
    ]
    path = "{recording_path([ann], 9)}&title=t"
    for (sent, served) in types {
      client = cora.client.with_header("content-type", sent)
      file = created(client.call_with_bytes("POST", path, audio_of(sent)))
      expect pat.listen(file).header("content-type") == served
    }
  })
}
