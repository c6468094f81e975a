import tasks
import server/scenarios
import ./scenes { Library, new_cast, open_library, restart, with_server }

with scenarios

test "only a coordinator lists members and gives roles" {
  with_server(() => {
    Library { cora, val, pat, .. } = open_library()
    expect val.client.get("/members").status() == 403
    expect val.set_role(pat, "volunteer").status() == 403
    expect cora.client.get("/members").text_at("items.1.role") == "volunteer"
    expect cora.set_role(val, "family").status() == 204
    expect val.listed("/children").is_empty()
  })
}

test "one coordinator is left, even if two dismiss each other at once" {
  with_server(() => {
    Library { cora, val, .. } = open_library()
    expect cora.set_role(cora, "family").status() == 409
    expect cora.set_role(val, "coordinator").status() == 204
    _ = simulate(only: [], () => {
      tasks.all(() => cora.set_role(val, "family"), () => val.set_role(cora, "family"))
    })

    expect [cora, val].count(person => person.client.get("/members").status() == 200) == 1
  })
}

test "logging out ends just that session, even after a restart" {
  with_server(() => {
    (first, second) = (new_cast().pat.client, scenes.log_in("pat").client)
    expect first.post("/logout", "").status() == 204
    expect first.get("/children").status() == 401 and second.get("/children").status() == 200
    restart()
    expect first.get("/children").status() == 401 and second.get("/children").status() == 200
  })
}
