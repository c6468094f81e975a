import server/scenarios { kill, start }
import ./scenes { created, Library, open_library, Person, with_server }

with scenarios

test "a volunteer uploads a recording once for each idempotency key, and it survives a crash" {
  with_server(() => {
    Library { val, pat, ann, .. } = open_library()
    expect pat.record("frog", [ann]).status() == 403

    retrying = Person { ..val, client: val.client.with_header("idempotency-key", "k") }
    id = created(retrying.record("frog", [ann]))
    expect created(retrying.record("frog", [ann])) == id

    kill()
    start([])
    expect val.listed("/files") == [id]
  })
}

test "a recording has to have audio, and say who is heard within its duration" {
  with_server(() => {
    Library { val, ann, .. } = open_library()
    expect val.record("frog", []).status() == 400
    expect val.record("frog", ["{ann}:0-60001"]).status() == 400
    expect val.record("frog", ["{ann}:9-9"]).status() == 400
    expect val.record("frog", [ann, "nobody"]).status() == 422

    path = "/recordings?title=frog&heard={ann}"
    expect val.client.call_with_bytes("POST", "{path}&duration_ms=0", "audio").status() == 400
    expect val.client.call_with_bytes("POST", "{path}&duration_ms=1", "").status() == 400
    expect val.listed("/files").is_empty()
  })
}
