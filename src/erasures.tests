import tasks
import server/scenarios { becomes_true, checkpoint, count_files_containing, wait }
import ./scenes { audio_of, created, is_on_disk, Library, open_library, Person, with_server }

with scenarios

test "an erasure takes just the files in which the child is heard, at any remove" {
  with_server(() => {
    Library { cora, val, pat, pam, quinn, ann, bo } = open_library()
    duet = created(val.record("duet", ["{ann}:0-20000", "{bo}:20000-50000"]))
    keepsake = created(val.compile("keepsake", ["{duet}:40000-60000", "{duet}:19999-30000"]))
    trace = created(val.excerpt("trace", "{keepsake}:10000-20001"))
    only_bo = created(val.excerpt("bo", "{keepsake}:20001-30001"))
    only_dog = created(val.excerpt("dog", "{keepsake}:10000-20000"))

    expect quinn.erase(ann).status() == 404
    expect val.erase(ann).status() == 403 and cora.erase(ann).status() == 403
    expect pat.client.get("/children/{ann}/erasure").status() == 404

    report = pat.erase(ann)
    expect report.int_at("files_erased") == 3
    expect pam.listed("/children/{ann}/erasure") == [duet, keepsake, trace]
    expect cora.listed("/files") == [only_bo, only_dog] and cora.listen(duet).status() == 404
    expect quinn.listen(only_bo).body == audio_of("bo")

    wait(1m)
    expect pam.erase(ann).body == report.body

    // Bo is still traced, though the files between him and the recording are gone.
    expect quinn.erase(bo).int_at("files_erased") == 1 and cora.listed("/files") == [only_dog]
  })
}

test "the audio, the titles and the name leave the disk, and were never logged" {
  with_server(() => {
    since = checkpoint()
    Library { val, pat, ann, bo, .. } = open_library()
    keyed = Person { ..val, client: val.client.with_header("idempotency-key", "k") }
    _ = created(keyed.record("annreadsfrog", [ann]))
    _ = created(val.record("boreadstoad", [bo]))
    expect val.record("annreadsfrog", ["nobody"]).status() == 422
    secrets = ["annreadsfrog", "Ann Arbuckle"]
    expect is_on_disk("annreadsfrog") and secrets.all(text => count_files_containing(text) > 0)

    expect pat.erase(ann).status() == 200
    expect secrets.all(text => count_files_containing(text) == 0)
    expect becomes_true(2s, () => not is_on_disk("annreadsfrog"))
    expect is_on_disk("boreadstoad")
    expect secrets.all(text => since.places_reached(text).is_empty())
  })
}

test "nothing of an erased child can be uploaded again" {
  with_server(() => {
    Library { val, pat, ann, bo, .. } = open_library()
    solo = created(val.record("solo", [ann]))
    expect pat.erase(ann).status() == 200
    expect val.record("late", [bo, ann]).text_at("error") == "child_erased"
    expect val.excerpt("late", "{solo}:0-10").text_at("error") == "unknown_source"
  })
}

test "an upload that's still arriving when the child is erased is refused" {
  with_server(() => {
    Library { val, pat, ann, .. } = open_library()
    solo = created(val.record("solo", [ann]))
    slow = Person { ..val, client: val.client.with_slow_body(10s) }
    (recorded, excerpted, _) = tasks.all(
      () => slow.record("late", [ann]),
      () => slow.excerpt("late", "{solo}:0-10"),
      () => {
        wait(5s)
        expect pat.erase(ann).status() == 200
      },
    )

    expect recorded.status() == 409 and excerpted.status() == 422
    expect val.listed("/files").is_empty() and becomes_true(2s, () => not is_on_disk("late"))
  })
}

test "whatever fails, an erasure is all or nothing, and asking again finishes it" {
  with_server(() => {
    Library { cora, val, pat, ann, bo, .. } = open_library()
    duet = created(val.record("duet", ["{ann}:0-10", "{bo}:10-20"]))
    only_ann = created(val.excerpt("annalone", "{duet}:0-10"))
    only_bo = created(val.excerpt("boalone", "{duet}:10-20"))
    reply = simulate(() => pat.erase(ann))

    left = cora.listed("/files")
    expect left == [only_bo]
      or (left == [duet, only_ann, only_bo] and reply.end is not :status(200))
    expect pat.erase(ann).int_at("files_erased") == 2
    expect count_files_containing("annalone") == 0 and count_files_containing("Ann Arbuckle") == 0
    expect becomes_true(2s, () => not is_on_disk("duet") and not is_on_disk("annalone"))
    expect cora.listen(only_bo).body == audio_of("boalone")
  })
}
