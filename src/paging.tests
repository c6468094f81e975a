import json
import server/scenarios
import ./scenes { Cast, created, new_cast, with_server }

with scenarios

// Uploads three recordings of Ann, and then leaves the second only in a snapshot.
fn record_three(cast: Cast) -> (Text, Text, Text) {
  [a, b, c] = ["a", "b", "c"].map(title => created(cast.cora.record(title, [cast.ann])))
    else panic("there are three")
  _ = cast.cora.snapshot()
  expect cast.cora.delete(b).status() == 204
  (a, b, c)
}

test "a page of files skips one that's only in a snapshot, and has 1 to 200" {
  with_server(() => {
    cast = new_cast()
    (Cast { cora, ann, .. }, (a, _, c)) = (cast, record_three(cast))
    for path in ["/files?limit=2", "/children/{ann}/files?limit=2"] {
      expect cora.listed(path) == [a, c] and cora.client.get(path).json_at("next") == "null"
    }

    expect [200, 0, 201].map(limit => cora.client.get("/files?limit={limit}").status())
      == [200, 400, 400]
  })
}

test "each page of an erasure's report counts all its files, and the child's name has gone" {
  with_server(() => {
    cast = new_cast()
    (Cast { pat, ann, .. }, (a, b, c)) = (cast, record_three(cast))
    expect pat.erase(ann).status() == 200

    first = "/children/{ann}/erasure?limit=2"
    second = "{first}&from={pat.client.get(first).text_at("next")}"
    expect pat.listed(first) == [a, b] and pat.listed(second) == [c]
    expect pat.client.get(second).json_at("next") == "null"
    expect [first, second].all(page => pat.client.get(page).int_at("files_erased") == 3)

    child = json.decode<Map<Text, json.RawJson>>(pat.client.get("/children/{ann}").body)
    expect child.keys() == ["id", "erased_at", "guardians"]
  })
}
