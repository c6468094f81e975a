import server/scenarios { anonymous }
import ./scenes {
  Cast, correction_json, created, is_true, join, Library, new_cast, open_library, outcome, refusal,
  with_server,
}

with scenarios

test "a mistaken preview is refused, and isn't carried out" {
  with_server(() => {
    Library { cora, pat, quinn, ann, bo, .. } = open_library()
    rae = join("rae")
    cy = cora.register("Cy", [rae])
    (r, s) = (created(cora.record("r", [bo])), created(cora.record("s", [cy])))
    snapshot = cora.snapshot()
    expect pat.erase(ann).status() == 200

    add_ann = correction_json([ann], [])
    for reply in [
      cora.client.post("/files/{r}/corrections?preview=true", add_ann),
      cora.client.post("/files/{r}/corrections/preview?preview=true", add_ann),
      rae.client.post("/children/{cy}/erasure?preview=true", ""),
      cora.client.post("/snapshots/{snapshot}/restore?preview=true", ""),
      cora.client.delete("/snapshots/{snapshot}?preview=true"),
      cora.client.delete("/files/{r}?preview=true"),
    ] {
      expect refusal(reply) == "400 unknown_key"
    }

    expect quinn.listen(r).status() == 200 and rae.listen(s).status() == 200
    expect cora.listed("/corrections").is_empty() and cora.listed("/snapshots") == [snapshot]
    expect pat.client.get("/children/{ann}/erasure?limit=1").status() == 200
  })
}

test "any key is refused, whatever the body, and doesn't use up or repeat an idempotency key" {
  with_server(() => {
    Library { cora, ann, bo, .. } = open_library()
    r = created(cora.record("r", [bo]))
    keyed = cora.with_key().client
    (path, add_ann) = ("/files/{r}/corrections", correction_json([ann], []))
    query = each("preview", "preview=", "=true", "&limit=1", "%70review=1")
    for body in [add_ann, "\{"] {
      expect refusal(keyed.post("{path}?{query}", body)) == "400 unknown_key"
    }

    // A query with no key is no query.
    expect outcome(keyed.post("{path}?", add_ann)) == ([r], [])
    expect refusal(keyed.post("{path}?{query}", add_ann)) == "400 unknown_key"
  })
}

test "a query is refused after the caller's role and before a 404, and other routes ignore one" {
  with_server(() => {
    cast = new_cast()
    (Cast { cora, pat, quinn, ann, .. }, r) = (cast, created(cast.record_duet()))
    path = "/files/nothing?x=1"
    expect anonymous().delete(path).status() == 401 and pat.client.delete(path).status() == 403
    expect refusal(cora.client.delete(path)) == "400 unknown_key"
    expect cora.delete("nothing").status() == 404
    expect refusal(quinn.client.post("/children/{ann}/erasure?x=1", "")) == "400 unknown_key"

    expect pat.client.put("/files/{r}/consent?x=1", "").status() == 204
    expect is_true(pat, r, "you_consent")
  })
}
