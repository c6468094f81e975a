import tasks
import server/scenarios {
  becomes_true, checkpoint, count_files_containing, power_loss, set_disk_fault, start, wait,
}
import ./scenes {
  audio_of, created, is_on_disk, Library, open_library, Person, trickle, with_server,
}

with scenarios

test "an erasure takes just the files in which the child is heard, at any remove" {
  with_server(() => {
    Library { cora, val, pat, pam, quinn, ann, bo } = open_library()
    duet = created(val.record("duet", ["{ann}:0-20000", "{bo}:20000-50000"]))
    keepsake = created(val.compile("keepsake", ["{duet}:40000-60000", "{duet}:19999-30000"]))
    trace = created(val.excerpt("trace", "{keepsake}:10000-20001"))
    only_bo = created(val.excerpt("bo", "{keepsake}:20001-30001"))
    only_dog = created(val.excerpt("dog", "{keepsake}:10000-20000"))

    expect quinn.erase(ann).status() == 404
    expect val.erase(ann).status() == 403 and cora.erase(ann).status() == 403
    expect pat.client.get("/children/{ann}/erasure").status() == 404

    report = pat.erase(ann)
    expect report.int_at("files_erased") == 3
    expect pam.listed("/children/{ann}/erasure") == [duet, keepsake, trace]
    expect cora.listed("/files") == [only_bo, only_dog] and cora.listen(duet).status() == 404
    expect quinn.listen(only_bo).body == audio_of("bo")

    wait(1m)
    expect pam.erase(ann).body == report.body

    // Bo is still traced, though the files between him and the recording are gone.
    expect quinn.erase(bo).int_at("files_erased") == 1 and cora.listed("/files") == [only_dog]
  })
}

test "the audio, the titles and the name leave the disk, and were never logged" {
  with_server(() => {
    since = checkpoint()
    Library { val, pat, ann, bo, .. } = open_library()
    keyed = val.with_key()
    _ = created(keyed.record("annreadsfrog", [ann]))
    _ = created(val.record("boreadstoad", [bo]))
    expect val.record("annreadsfrog", ["nobody"]).status() == 422
    secrets = ["annreadsfrog", "Ann Arbuckle"]
    expect is_on_disk("annreadsfrog") and secrets.all(text => count_files_containing(text) > 0)

    expect pat.erase(ann).status() == 200
    expect secrets.all(text => count_files_containing(text) == 0)
    expect becomes_true(2s, () => not is_on_disk("annreadsfrog"))
    expect is_on_disk("boreadstoad")
    expect secrets.all(text => since.places_reached(text).is_empty())
  })
}

test "nothing of an erased child can be uploaded again" {
  with_server(() => {
    Library { val, pat, ann, bo, .. } = open_library()
    solo = created(val.record("solo", [ann]))
    expect pat.erase(ann).status() == 200
    expect val.record("late", [bo, ann]).text_at("error") == "child_erased"
    expect val.excerpt("late", "{solo}:0-10").text_at("error") == "unknown_source"
  })
}

test "erased audio is refused whoever it's said to be of, even after a restore and a restart" {
  with_server(() => {
    Library { cora, val, pat, ann, bo, .. } = open_library()
    (empty, of_bo) = (cora.snapshot(), created(val.record("bo", [bo])))
    solo = created(val.record("solo", [ann]))
    shelved = created(val.excerpt("shelved", "{solo}:0-10"))
    _ = cora.snapshot()
    expect cora.delete(shelved).status() == 204 and pat.erase(ann).status() == 200

    expect cora.restore(cora.restore(empty).text_at("undo_snapshot")).status() == 200
    power_loss()
    start([])
    for title in ["solo", "shelved"] {
      for reply in [
        val.record(title, [bo]),
        val.excerpt(title, "{of_bo}:0-10"),
        val.compile(title, ["{of_bo}:0-10"]),
      ] {
        expect reply.status() == 409 and reply.text_at("error") == "audio_erased"
      }

      expect becomes_true(2s, () => not is_on_disk(title))
    }

    // Audio that was only deleted may be uploaded again.
    expect val.listed("/files") == [of_bo] and cora.delete(of_bo).status() == 204
    expect val.record("bo", [bo]).status() == 201
  })
}

test "no restore brings back erased audio that was also uploaded as another child's" {
  with_server(() => {
    Library { cora, val, pat, quinn, ann, bo, .. } = open_library()
    of_bo = created(val.record("bo", [bo]))
    _ = created(val.record("frog", [ann]))

    // The volunteer picks Ann's audio by mistake, for a file that should have only Bo.
    _ = match each(0..3) {
      0 => val.record("frog", [bo])
      1 => val.excerpt("frog", "{of_bo}:0-10")
      else => val.compile("frog", ["{of_bo}:0-10", "{of_bo}:20-30"])
    }

    snapshot = cora.snapshot()
    expect pat.erase(ann).status() == 200 and cora.restore(snapshot).status() == 200
    expect quinn.listed("/children/{bo}/files").map(id => quinn.listen(id).body) == [audio_of("bo")]
    expect becomes_true(2s, () => not is_on_disk("frog"))
  })
}

test "an erasure stops the uploads of that child that are still arriving, and no others" {
  with_server(() => {
    Library { val, pat, ann, bo, .. } = open_library()
    (of_ann, of_bo) = (created(val.record("ann", [ann])), created(val.record("bo", [bo])))
    late = each(
      "/recordings?duration_ms=9&heard={bo}&heard={ann}",
      "/excerpts?passage={of_ann}:0-10",
      "/compilations?passage={of_bo}:0-10&passage={of_ann}:0-10",
    )
    (stopped, spared, _) = tasks.all(
      () => trickle(val, late, "late", 60s),
      () => trickle(val, "/excerpts?passage={of_bo}:0-10", "other", 60s),
      () => {
        wait(30s)
        expect is_on_disk("late") and pat.erase(ann).status() == 200
        expect becomes_true(2s, () => not is_on_disk("late"))
      },
    )

    expect stopped.status() == 409 and stopped.text_at("error") == "child_erased"
    expect val.listed("/files") == [of_bo, created(spared)] and not is_on_disk("late")
  })
}

test "an upload whose source is erased while it arrives is refused, though the child isn't in it" {
  with_server(() => {
    Library { val, pat, ann, bo, .. } = open_library()
    duet = created(val.record("duet", ["{ann}:0-10", "{bo}:10-20"]))
    slow = Person { ..val, client: val.client.with_slow_body(10s) }
    (excerpted, _) = tasks.all(
      () => slow.excerpt("late", "{duet}:10-20"),
      () => {
        wait(5s)
        expect pat.erase(ann).status() == 200
      },
    )

    expect excerpted.status() == 422
    expect val.listed("/files").is_empty() and becomes_true(2s, () => not is_on_disk("late"))
  })
}

// The upload is saved just before the erasure, or ends just after it, or is stopped as it ends.
test "an upload that ends around the time of the erasure leaves nothing" {
  with_server(() => {
    Library { val, pat, ann, .. } = open_library()
    since = checkpoint()
    slow = Person {
      ..val,
      client: val.client.with_slow_body(each(1450ms, 1500ms, 1700ms, 1990ms, 2s)),
    }

    set_disk_fault(:slow(20ms))
    simulate(only: [], () => {
      (reply, report) = tasks.all(
        () => slow.record("late", [ann]),
        () => {
          wait(1500ms)
          pat.erase(ann)
        },
      )

      expect reply.status() == 409 or report.int_at("files_erased") == 1
      expect reply.status() == 201 or reply.text_at("error") == "child_erased"
    })

    expect val.listed("/files").is_empty() and becomes_true(2s, () => not is_on_disk("late"))
    expect not since.was_logged("Restart to delete it")
  })
}

test "a repeat of an upload gets its first reply after the erasure, and saves nothing" {
  with_server(() => {
    Library { val, pat, ann, .. } = open_library()
    keyed = val.with_key()
    solo = created(keyed.record("solo", [ann]))
    expect pat.erase(ann).status() == 200
    expect created(keyed.record("solo", [ann])) == solo
    expect val.listed("/files").is_empty() and becomes_true(2s, () => not is_on_disk("solo"))
  })
}

test "whatever fails, an erasure is all or nothing, and asking again finishes it" {
  with_server(() => {
    Library { cora, val, pat, ann, bo, .. } = open_library()
    duet = created(val.record("duet", ["{ann}:0-10", "{bo}:10-20"]))
    only_ann = created(val.excerpt("annalone", "{duet}:0-10"))
    only_bo = created(val.excerpt("boalone", "{duet}:10-20"))
    reply = simulate(() => pat.erase(ann))

    left = cora.listed("/files")
    expect left == [only_bo]
      or (left == [duet, only_ann, only_bo] and reply.end is not :status(200))
    expect pat.erase(ann).int_at("files_erased") == 2
    expect count_files_containing("annalone") == 0 and count_files_containing("Ann Arbuckle") == 0
    expect becomes_true(2s, () => not is_on_disk("duet") and not is_on_disk("annalone"))
    expect cora.listen(only_bo).body == audio_of("boalone")
  })
}
