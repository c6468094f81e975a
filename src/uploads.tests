import server/scenarios { kill, start }
import ./scenes { created, Library, open_library, Person, with_server }

with scenarios

test "a volunteer uploads a recording once for each idempotency key, and it survives a crash" {
  with_server(() => {
    Library { val, pat, ann, .. } = open_library()
    expect pat.record("frog", [ann]).status() == 403

    retrying = Person { ..val, client: val.client.with_header("idempotency-key", "k") }
    id = created(retrying.record("frog", [ann]))
    expect created(retrying.record("frog", [ann])) == id

    kill()
    start([])
    expect val.listed("/files") == [id]
  })
}

test "a recording has to have audio, and say who is heard within its duration" {
  with_server(() => {
    Library { val, ann, .. } = open_library()
    expect val.record("frog", []).status() == 400
    expect val.record("frog", ["{ann}:0-60001"]).status() == 400
    expect val.record("frog", ["{ann}:9-9"]).status() == 400
    expect val.record("frog", [ann, "nobody"]).status() == 422

    path = "/recordings?title=frog&heard={ann}"
    expect val.client.call_with_bytes("POST", "{path}&duration_ms=0", "audio").status() == 400
    expect val.client.call_with_bytes("POST", "{path}&duration_ms=1", "").status() == 400
    expect val.listed("/files").is_empty()
  })
}

test "an excerpt or a compilation has just the children of its passages, at any remove" {
  with_server(() => {
    Library { val, pat, quinn, ann, bo, .. } = open_library()
    duet = created(val.record("duet", ["{ann}:0-20000", "{bo}:20000-60000"]))
    keepsake = created(val.compile("keepsake", ["{duet}:50000-60000", "{duet}:15000-25000"]))
    only_ann = created(val.excerpt("ann", "{keepsake}:10000-15000"))
    only_bo = created(val.excerpt("bo", "{keepsake}:0-10000"))

    expect val.listed("/children/{ann}/files") == [duet, keepsake, only_ann]
    expect val.listed("/children/{bo}/files") == [duet, keepsake, only_bo]
    expect val.client.get("/files/{only_ann}").text_at("passages.0.file") == keepsake
    expect pat.listen(only_ann).status() == 200 and quinn.listen(only_ann).status() == 404
  })
}

test "consent to a recording doesn't cover what's made from it" {
  with_server(() => {
    Library { val, pat, pam, quinn, ann, bo, .. } = open_library()
    duet = created(val.record("duet", [ann, bo]))
    for guardian in [pat, pam, quinn] { expect guardian.consent(duet).status() == 204 }
    expect pat.listen(created(val.excerpt("part", "{duet}:0-10"))).status() == 403
  })
}

test "a passage has to lie within a file that's there" {
  with_server(() => {
    Library { val, pat, ann, .. } = open_library()
    solo = created(val.record("solo", [ann]))
    expect pat.excerpt("part", "{solo}:0-10").status() == 403
    expect val.excerpt("part", solo).status() == 400
    expect val.excerpt("part", "{solo}:0-10&passage={solo}:10-20").status() == 400
    expect val.compile("part", []).status() == 400
    expect val.excerpt("part", "{solo}:0-60001").text_at("error") == "past_the_end"
    expect val.excerpt("part", "nothing:0-10").text_at("error") == "unknown_source"
    expect val.listed("/files") == [solo]
  })
}

test "compilations of compilations can't grow without end" {
  with_server(() => {
    Library { val, ann, .. } = open_library()
    solo = created(val.record("solo", [ann]))
    long = created(val.compile("long", List.filled(40, "{solo}:0-60000")))
    expect val.compile("day", List.filled(36, "{long}:0-2400000")).status() == 201
    expect val.compile("more", List.filled(37, "{long}:0-2400000")).text_at("error") == "too_long"

    busy = created(val.compile("busy", List.filled(40, "{solo}:0-1")))
    expect val.compile("most", List.filled(50, "{busy}:0-40")).status() == 201
    expect val.compile("more", List.filled(51, "{busy}:0-40")).text_at("error") == "too_many_parts"
  })
}
