import server/scenarios
import ./scenes { child_json, guardians_json, join, Library, log_in, open_library, with_server }

with scenarios

test "only a coordinator registers a child, who needs guardians that are members" {
  with_server(() => {
    (cora, pat) = (log_in("cora").client, join("pat"))
    expect pat.client.post("/children", child_json("Ann", [pat.id])).status() == 403
    expect cora.post("/children", child_json("Ann", [])).status() == 400
    expect cora.post("/children", child_json(" ", [pat.id])).status() == 400
    expect cora.post("/children", child_json("Ann", [pat.id, pat.id])).status() == 400
    expect cora.post("/children", child_json("Ann", [pat.id, "nobody"])).status() == 422
    expect cora.post("/children", child_json("Ann", [pat.id])).status() == 201
  })
}

test "staff see every child, and a guardian sees only their own" {
  with_server(() => {
    Library { val, pat, quinn, ann, bo, .. } = open_library()
    expect val.listed("/children") == [ann, bo]
    expect quinn.listed("/children") == [bo]
    expect join("stranger").listed("/children").is_empty()
    expect pat.client.get("/children/{ann}").text_at("name") == "Ann Arbuckle"
    expect pat.client.get("/children/{bo}").status() == 404

    next = val.client.get("/children?limit=1").text_at("next")
    expect val.listed("/children?from={next}") == [bo]
  })
}

test "a coordinator replaces a child's guardians" {
  with_server(() => {
    Library { cora, val, pat, quinn, ann, bo, .. } = open_library()
    path = "/children/{ann}/guardians"
    expect val.client.put(path, guardians_json([val.id])).status() == 403
    expect cora.client.put(path, guardians_json([])).status() == 400
    expect cora.client.put(path, guardians_json([quinn.id])).status() == 204
    expect pat.listed("/children").is_empty() and quinn.listed("/children") == [ann, bo]
  })
}
