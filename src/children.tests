import server/scenarios
import ./scenes { child_json, join, log_in, with_server }

with scenarios

test "only a coordinator registers a child, who needs guardians that are members" {
  with_server(() => {
    (cora, pat) = (log_in("cora").client, join("pat"))
    expect pat.client.post("/children", child_json("Ann", [pat.id])).status() == 403
    expect cora.post("/children", child_json("Ann", [])).status() == 400
    expect cora.post("/children", child_json(" ", [pat.id])).status() == 400
    expect cora.post("/children", child_json("Ann", [pat.id, pat.id])).status() == 400
    expect cora.post("/children", child_json("Ann", [pat.id, "nobody"])).status() == 422
    expect cora.post("/children", child_json("Ann", [pat.id])).status() == 201
  })
}
