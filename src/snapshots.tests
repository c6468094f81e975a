import tasks
import server/scenarios { becomes_true, consistently, power_loss, start }
import ./scenes { audio_of, created, is_on_disk, Library, open_library, with_server }

with scenarios

test "a restore brings back what was deleted, and can be undone" {
  with_server(() => {
    Library { cora, val, pat, ann, .. } = open_library()
    early = created(val.record("early", [ann]))
    snapshot = cora.snapshot()
    expect val.delete(early).status() == 403 and cora.delete(early).status() == 204
    expect pat.listen(early).status() == 404 and pat.listed("/children/{ann}/files").is_empty()
    expect val.excerpt("part", "{early}:0-10").status() == 422
    late = created(val.record("late", [ann]))

    expect val.restore(snapshot).status() == 403 and cora.restore("nothing").status() == 404
    undo = cora.restore(snapshot).text_at("undo_snapshot")
    expect cora.listed("/files") == [early] and pat.listen(early).body == audio_of("early")
    expect cora.listed("/snapshots") == [snapshot, undo]

    expect cora.restore(undo).status() == 200
    expect cora.listed("/files") == [late] and pat.listen(late).body == audio_of("late")
  })
}

test "an erasure reaches files that only a snapshot has, and no restore brings them back" {
  with_server(() => {
    Library { cora, val, pat, ann, bo, .. } = open_library()
    duet = created(val.record("duet", ["{ann}:0-10", "{bo}:10-20"]))
    only_ann = created(val.excerpt("ann", "{duet}:0-10"))
    only_bo = created(val.excerpt("bo", "{duet}:10-20"))
    snapshot = cora.snapshot()
    for file in [only_ann, only_bo] { expect cora.delete(file).status() == 204 }

    expect pat.erase(ann).int_at("files_erased") == 2
    expect becomes_true(2s, () => not is_on_disk("duet") and not is_on_disk("ann"))
    expect cora.client.get("/snapshots/{snapshot}").json_at("files") == "[\"{only_bo}\"]"

    power_loss()
    start([])
    expect cora.restore(snapshot).int_at("left_out_as_erased") == 2
    expect cora.listed("/files") == [only_bo] and cora.listen(only_bo).body == audio_of("bo")
    expect not is_on_disk("duet") and not is_on_disk("ann")
    expect val.record("again", [ann]).status() == 409
  })
}

test "a restore brings back no consent" {
  with_server(() => {
    Library { cora, val, pat, pam, quinn, ann, bo } = open_library()
    duet = created(val.record("duet", [ann, bo]))
    for guardian in [pat, pam, quinn] { expect guardian.consent(duet).status() == 204 }
    snapshot = cora.snapshot()
    expect cora.restore(snapshot).status() == 200 and pat.listen(duet).status() == 200

    lapse = if each(true, false) { quinn.withdraw(duet) } else { cora.delete(duet) }
    expect lapse.status() == 204
    expect cora.restore(snapshot).status() == 200 and pat.listen(duet).status() == 403
  })
}

test "a deleted file's audio stays until the last snapshot that has it is deleted" {
  with_server(() => {
    Library { cora, val, ann, .. } = open_library()
    (deleted, kept) = (created(val.record("deleted", [ann])), created(val.record("kept", [ann])))
    (first, second) = (cora.snapshot(), cora.snapshot())
    expect cora.delete(deleted).status() == 204
    expect cora.client.delete("/snapshots/{first}").status() == 204
    expect consistently(2s, () => is_on_disk("deleted"))

    expect cora.client.delete("/snapshots/{second}").status() == 204
    expect becomes_true(2s, () => not is_on_disk("deleted"))
    expect cora.listen(kept).body == audio_of("kept")
  })
}

test "an erasure wins a race with a restore, a snapshot and an upload, in any order" {
  with_server(() => {
    Library { cora, val, pat, ann, .. } = open_library()
    solo = created(val.record("solo", [ann]))
    snapshot = cora.snapshot()
    simulate(only: [], () => {
      _ = tasks.all(
        () => { expect cora.restore(snapshot).status() == 200 },
        () => cora.snapshot(),
        () => val.excerpt("part", "{solo}:0-10"),
        () => { expect pat.erase(ann).status() == 200 },
      )
    })

    for each_snapshot in cora.listed("/snapshots") {
      expect cora.restore(each_snapshot).int_at("files") == 0
    }

    expect becomes_true(2s, () => not is_on_disk("solo") and not is_on_disk("part"))
  })
}
