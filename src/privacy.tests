// Each test plays one scene twice, with a difference that a family mustn't learn of. The family
// then calls every route, and has to get the same replies in both. NOTES.md says what it may learn.
import server/scenarios
import server/two_worlds
import ./scenes {
  child_json, created, guardians_json, join, Library, open_library, Person, with_server,
}

with scenarios

// two_worlds can't make up these requests by itself.
fn try_to_cut(outsider: Person, file: Str) {
  expect outsider.excerpt("part", "{file}:0-5").status() == 403
  expect outsider.compile("part", ["{file}:0-5"]).status() == 403
}

test "a family can't tell who the other child in a recording is, or when they're heard" {
  set_time_limit(5m)
  two_worlds.run(with_server, worlds => {
    Library { cora, val, pat, ann, bo, .. } = open_library()
    cy = cora.register("Cy", [join("rae")])
    duet = worlds.secretly_either(
      owner: val.client,
      outsiders: [pat.client],
      () => val.record("duet", ["{ann}:0-10", "{bo}:10-20"]),
      () => val.record("duet", ["{cy}:5-30", "{ann}:0-10", "{cy}:40-50"]),
    )
    try_to_cut(pat, created(duet))
  })
}

test "a family can't tell which other family's files a compilation has, even from its erasure" {
  set_time_limit(5m)
  is_erased = each(false, true)
  two_worlds.run(with_server, worlds => {
    Library { cora, val, pat, ann, bo, .. } = open_library()
    cy = cora.register("Cy", [join("rae")])
    own = created(val.record("own", [ann]))
    (of_bo, of_cy) = (created(val.record("bo", [bo])), created(val.record("cy", [cy])))
    _ = worlds.secretly_either(
      owner: val.client,
      outsiders: [pat.client],
      () => val.compile("keepsake", ["{own}:0-10", "{of_bo}:0-20"]),
      () => val.compile("keepsake", ["{own}:0-10", "{of_cy}:5-15", "{of_cy}:30-40"]),
    )
    try_to_cut(pat, of_bo)
    if is_erased { expect pat.erase(ann).status() == 200 }
  })
}

test "a family can't tell that the other child's times in its own file were corrected" {
  set_time_limit(5m)
  two_worlds.run(with_server, worlds => {
    Library { cora, val, pat, ann, bo, .. } = open_library()
    duet = created(val.record("duet", ["{ann}:10-20", "{bo}:20-40", "{ann}:0-10"]))
    expect pat.consent(duet).status() == 204
    _ = worlds.secretly(
      owner: val.client,
      outsiders: [pat.client],
      () => cora.correct(duet, ["{bo}:5-15"], ["{bo}:30-35"]),
    )
    try_to_cut(pat, duet)
  })
}

type Event = registration | excerpt | deletion | correction | erasure

// Pat has Ann erased, and still has Di. Staff can see each of these events.
test "a family can't tell what happens to another family's child or files" {
  set_time_limit(5m)
  event = each(Event.all)
  two_worlds.run(with_server, worlds => {
    Library { cora, val, pat, quinn, ann, bo, .. } = open_library()
    di = cora.register("Di", [pat])
    trio = created(val.record("trio", ["{ann}:0-10", "{bo}:10-20", "{di}:30-40"]))
    _ = created(val.compile("keepsake", ["{trio}:0-50"]))
    of_bo = created(val.excerpt("bo", "{trio}:10-28"))
    _ = created(val.excerpt("di", "{trio}:25-45"))

    // Bo's erasure would otherwise take Ann's files, and Pat may learn that those have gone.
    if event is :erasure { expect pat.erase(ann).status() == 200 }
    _ = worlds.secretly(owner: val.client, outsiders: [pat.client], () => match event {
      :registration => cora.client.post("/children", child_json("Cy", [quinn.id]))
      :excerpt => val.excerpt("dog", "{trio}:40-50")
      :deletion => cora.delete(of_bo)
      :correction => cora.correct(of_bo, ["{bo}:10-12"])
      :erasure => quinn.erase(bo)
    })

    expect pat.erase(ann).status() == 200
    try_to_cut(pat, of_bo)
    worlds.also_get(["/children?limit=1", "/children/{di}/files?limit=1"])
  })
}

test "a family can't tell which of the other guardians hasn't consented" {
  set_time_limit(5m)
  two_worlds.run(with_server, worlds => {
    Library { val, pat, pam, quinn, ann, bo, .. } = open_library()
    duet = created(val.record("duet", [ann, bo]))
    expect quinn.consent(duet).status() == 204
    _ = worlds.secretly_either(
      owner: pat.client,
      outsiders: [quinn.client],
      () => pat.consent(duet),
      () => pam.consent(duet),
    )
    try_to_cut(quinn, duet)
  })
}

test "a family can't tell who the other child's guardians are" {
  set_time_limit(5m)
  two_worlds.run(with_server, worlds => {
    Library { cora, val, pat, quinn, ann, bo, .. } = open_library()
    (duet, rae) = (created(val.record("duet", [ann, bo])), join("rae"))
    _ = worlds.secretly(
      owner: val.client,
      outsiders: [pat.client],
      () => cora.client.put("/children/{bo}/guardians", guardians_json([rae.id, quinn.id])),
    )
    try_to_cut(pat, duet)
  })
}
