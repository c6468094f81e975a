// These tests find each route by themselves, including any that's added later.
import server/access_test { Customer }
import server/request_search
import server/scenarios
import ./scenes { child_json, created, join, log_in, with_server }

// Here a customer is one family.
fn set_up_family(name: Str) -> Customer {
  (cora, guardian) = (log_in("cora").client, join(name))
  _ = created(cora.post("/children", child_json("{name} junior", [guardian.id])))
  Customer { people: [guardian.client], staff: [cora], staff_only: ["POST /children"] }
}

test "each route keeps families apart" with scenarios {
  set_time_limit(5m)
  access_test.run(with_server, set_up_family)
}

// This sends thousands of generated requests, and fails if one breaks a rule in state.stet, causes
// a panic or gets a 500.
test "no sequence of requests breaks a rule" (seed: request_search.Seed) with scenarios {
  request_search.run(with_server, seed, set_up_family)
}
