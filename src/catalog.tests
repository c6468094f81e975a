import server/scenarios
import ./scenes { created, Library, open_library, passages_at, with_server }

with scenarios

test "a family sees its own child's files, and isn't told who else is in them" {
  with_server(() => {
    Library { val, pat, quinn, ann, bo, .. } = open_library()
    solo = created(val.record("solo", [ann]))
    duet = created(val.record("duet", ["{ann}:0-20000", "{bo}:15000-60000", "{ann}:50000-60000"]))

    expect pat.listed("/children/{ann}/files") == [solo, duet]
    expect quinn.listed("/children/{bo}/files") == [duet]
    expect quinn.client.get("/children/{ann}/files").status() == 404
    expect quinn.client.get("/files/{solo}").status() == 404
    expect quinn.client.get("/files").status() == 403

    seen = quinn.client.get("/files/{duet}")
    expect seen.int_at("children_heard") == 2 and not seen.contains(ann)
    expect seen.int_at("heard.size") == 1 and seen.int_at("heard.0.from_ms") == 15_000
    expect val.client.get("/files/{duet}").int_at("heard.size") == 3
  })
}

test "a family is told only of those sources of a compilation that it may see" {
  with_server(() => {
    Library { cora, val, pat, ann, bo, .. } = open_library()
    (of_ann, of_bo) = (created(val.record("ann", [ann])), created(val.record("bo", [bo])))
    passages: List<Text> = ["{of_bo}:0-10", "{of_ann}:5-20"]
    path = "/files/{created(val.compile("keepsake", passages))}"
    expect passages_at(pat.client.get(path), "passages") == ["{of_ann}:5-20"]

    expect cora.delete(of_bo).status() == 204
    expect passages_at(val.client.get(path), "passages") == passages
  })
}
