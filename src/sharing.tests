import server/scenarios { anonymous }
import ./scenes { audio_of, created, guardians_json, join, Library, open_library, with_server }

with scenarios

test "a recording of one child needs no consent, and no other family hears it" {
  with_server(() => {
    Library { val, pat, quinn, ann, .. } = open_library()
    solo = created(val.record("solo", ["{ann}:0-10", "{ann}:20-30"]))
    reply = pat.listen(solo)
    expect reply.body == audio_of("solo") and reply.header("content-type") == "audio/ogg"
    expect quinn.listen(solo).status() == 404 and quinn.consent(solo).status() == 404
    expect anonymous().get("/files/{solo}/audio").status() == 401
  })
}

test "a recording of several children is shared only while every guardian consents" {
  with_server(() => {
    Library { cora, val, pat, pam, quinn, ann, bo } = open_library()
    colleague = join("vic")
    expect cora.set_role(colleague, "volunteer").status() == 204
    duet = created(val.record("duet", [ann, bo]))
    expect cora.listen(duet).status() == 200 and val.listen(duet).status() == 200
    expect cora.consent(duet).status() == 403

    guardians = [pat, pam, quinn]
    for guardian in guardians {
      expect [pat, quinn, colleague].all(person => person.listen(duet).status() == 403)
      expect guardian.consent(duet).status() == 204
    }

    expect [pat, quinn, colleague].all(person => person.listen(duet).body == audio_of("duet"))
    expect join("stranger").listen(duet).status() == 404

    expect guardians[each(0..3)].withdraw(duet).status() == 204
    expect [pat, quinn, colleague].all(person => person.listen(duet).status() == 403)
  })
}

test "a new guardian has to consent too, and so does one who comes back" {
  with_server(() => {
    Library { cora, val, pat, pam, quinn, ann, bo } = open_library()
    duet = created(val.record("duet", [ann, bo]))
    for guardian in [pat, pam, quinn] { expect guardian.consent(duet).status() == 204 }

    path = "/children/{ann}/guardians"
    expect cora.client.put(path, guardians_json([pat.id])).status() == 204
    expect pam.listen(duet).status() == 404 and quinn.listen(duet).status() == 200

    expect cora.client.put(path, guardians_json([pat.id, pam.id])).status() == 204
    expect quinn.listen(duet).status() == 403
    expect pam.client.get("/files/{duet}").json_at("you_consent") == "false"
    expect pam.consent(duet).status() == 204 and quinn.listen(duet).status() == 200
  })
}

test "a consent lasts just as long as its giver is a guardian of some child in the file" {
  with_server(() => {
    Library { cora, val, pat, pam, quinn, ann, bo } = open_library()
    (duet, solo) = (created(val.record("duet", [ann, bo])), created(val.record("solo", [bo])))
    cora.set_guardians(bo, [quinn, pat])
    for guardian in [pat, pam, quinn] { expect guardian.consent(duet).status() == 204 }
    expect pat.consent(solo).status() == 204

    // Pat is still Ann's guardian, and can still withdraw.
    cora.set_guardians(bo, [quinn])
    expect quinn.listen(duet).status() == 200
    expect pat.withdraw(duet).status() == 204 and quinn.listen(duet).status() == 403
    expect pat.consent(duet).status() == 204

    cora.set_guardians(ann, [pam])
    cora.set_guardians(bo, [quinn, pat])
    expect quinn.listen(duet).status() == 403
    for file in [duet, solo] {
      expect pat.client.get("/files/{file}").json_at("you_consent") == "false"
    }
  })
}

test "a recording of several children isn't shared by attaching it to an excerpt of one" {
  with_server(() => {
    Library { val, quinn, ann, bo, .. } = open_library()
    duet = created(val.record("duet", ["{ann}:0-10", "{bo}:10-20"]))
    _ = val.excerpt("duet", "{duet}:10-20")  // This has the whole duet's audio.
    for id in quinn.listed("/children/{bo}/files") { expect quinn.listen(id).status() == 403 }
  })
}
