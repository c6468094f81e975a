// These tests find each route by themselves, including any that's added later.
import server/access_test { Customer }
import server/request_search
import server/scenarios
import ./scenes { created, guardians_json, join, log_in, with_server }

// Here a customer is one family.
fn set_up_family(name: Str) -> Customer {
  (cora, guardian, leaver) = (log_in("cora"), join(name), join("{name}-leaver"))
  volunteer = join("{name}-volunteer")
  expect cora.set_role(volunteer, "volunteer").status() == 204
  child = cora.register("{name} junior", [guardian])
  path = "/children/{child}/guardians"
  expect cora.client.put(path, guardians_json([guardian.id, leaver.id])).status() == 204
  recording = created(volunteer.record("{name}-reads", [child]))
  excerpt = created(volunteer.excerpt("{name}-excerpt", "{recording}:0-10"))
  _ = created(volunteer.compile("{name}-keepsake", ["{recording}:5-20", "{excerpt}:0-10"]))
  expect guardian.listed("/children/{child}/files").size == 3
  expect guardian.client.get("/files/{recording}").status() == 200
  expect guardian.listen(recording).status() == 200
  expect guardian.consent(recording).status() == 204
    and guardian.withdraw(recording).status() == 204

  sibling = cora.register("{name} minor", [guardian])
  (add, remove) = (["{sibling}:0-2", "{sibling}:4-6"], ["{child}:0-2", "{child}:4-6"])
  expect cora.preview(excerpt, add, remove).status() == 200
  expect cora.correct(excerpt, add, remove).status() == 200

  // This puts the notes back, or the search's replay of the upload would be refused.
  expect cora.correct(recording, [child], [sibling]).status() == 200
  _ = created(volunteer.record("{name}-erased", [sibling]))
  expect guardian.erase(sibling).status() == 200

  coordinator_routes: List<Text> = [
    "/members/*", "POST /children", "/children/:id/guardians", "DELETE /files/:id", "/snapshots/*",
    "/files/:id/corrections/*",
  ]
  Customer {
    people: [guardian.client],
    staff: [cora.client, volunteer.client],
    staff_only: coordinator_routes + [
      "POST /recordings", "POST /excerpts", "POST /compilations", "GET /files", "GET /corrections",
    ],
    refused: coordinator_routes.map(route => (volunteer.client, route)),
    leavers: [(leaver.client, cora.client.new_request("PUT", path, guardians_json([guardian.id])))],
  }
}

test "each route keeps families apart" with scenarios {
  set_time_limit(5m)

  // Left to itself, the test has the coordinator make the leaver a volunteer, who then rightly sees
  // every child. accounts.tests covers that route.
  access_test.run(with_server, set_up_family, [:untested("PUT /members/:id/role")])
}

// This sends thousands of generated requests, and fails if one breaks a rule in `State.rules`,
// causes a panic or gets a 500.
test "no sequence of requests breaks a rule" (seed: request_search.Seed) with scenarios {
  set_time_limit(5m)
  request_search.run(with_server, seed, set_up_family)
}
