// Scenes in which the same bytes are uploaded more than once.
import tasks
import server/scenarios { Reply, wait }
import ./scenes {
  Cast, created, new_cast, outcome, passages_at, recording_path, refusal, restart, times, trickle,
  with_server,
}

with scenarios

// Uploads the duet as R and as R2, then E, a clip of Bo in R, and X, a longer one from R2.
fn clip_both_copies(cast: Cast) -> (Text, Text, Text, Text) {
  (r, r2) = (created(cast.record_duet()), created(cast.record_duet()))
  e = created(cast.cora.excerpt("e", "{r}:12000-18000"))
  (r, r2, e, created(cast.cora.excerpt("x", "{r2}:11000-19000")))
}

test "a correction on a clip reaches the recording's other copy, and so does the erasure" {
  with_server(() => {
    cast = new_cast()
    (Cast { cora, pat, quinn, ann, .. }, (r, r2, e, x)) = (cast, clip_both_copies(cast))
    expect outcome(cora.preview(e, ["{ann}:1000-2000"])) == ([r, r2, e, x], [])
    expect outcome(cora.correct(e, ["{ann}:1000-2000"])) == ([r, r2, e, x], [])
    expect times(cora, x, ann) == "2000-3000" and refusal(quinn.listen(x)) == "403 consent_needed"

    expect pat.erase(ann).status() == 200 and pat.listed("/children/{ann}/erasure") == [r, r2, e, x]
    expect quinn.listen(x).status() == 404
  })
}

test "a correction on a clip reaches the other copy's clips once both copies are erased" {
  with_server(() => {
    cast = new_cast()
    (Cast { cora, pat, ann, .. }, (_, _, e, x)) = (cast, clip_both_copies(cast))
    expect pat.erase(ann).status() == 200 and cora.listed("/files") == [e, x]
    restart()
    expect outcome(cora.correct(e, ["{ann}:1000-2000"])) == ([], [e, x])
  })
}

test "a correction on a clip may give both copies a new child" {
  with_server(() => {
    cast = new_cast()
    (Cast { cora, cy, .. }, (r, r2, e, x)) = (cast, clip_both_copies(cast))
    expect outcome(cora.correct(e, [cy])) == ([r, r2, e, x], [])
    expect times(cora, x, cy) == "1000-7000"
  })
}

test "a correction reaches the clips of a deleted copy" {
  with_server(() => {
    Cast { cora, pat, quinn, ann, bo, .. } = new_cast()
    (r, r2) = (created(cora.record("bo", [bo], 10000)), created(cora.record("bo", [bo], 10000)))
    x = created(cora.excerpt("x", "{r2}:0-5000"))
    expect cora.delete(r2).status() == 204
    restart()

    expect outcome(cora.correct(r, ["{ann}:0-5000"])) == ([r, x], [])
    expect pat.erase(ann).status() == 200 and pat.listed("/children/{ann}/erasure") == [r, x]
    expect quinn.listen(x).status() == 404
  })
}

test "a remake finds a passage in another copy, even one that came after its source had gone" {
  with_server(() => {
    Cast { cora, pat, quinn, ann, bo, .. } = new_cast()
    early = if each(true, false) { some(created(cora.record("bo", [bo], 10000))) } else { none }
    (r2, t) = (created(cora.record("bo", [bo], 10000)), created(cora.record("ann", [ann], 5000)))
    _ = created(cora.compile("k", ["{t}:0-5000", "{r2}:0-4000"]))
    expect cora.delete(r2).status() == 204
    r = early else created(cora.record("bo", [bo], 10000))
    expect passages_at(pat.erase(ann), "items.1.remake.passages").is_empty()

    path = "/children/{ann}/erasure"
    expect passages_at(cora.client.get(path), "items.1.remake.passages") == ["{r}:0-4000"]
    expect passages_at(cora.client.get(path), "items.1.remake.lost").is_empty()
    cora.set_guardians(bo, [quinn, pat])
    expect passages_at(pat.client.get(path), "items.1.remake.passages") == ["{r}:0-4000"]
  })
}

// Returns the file that a refusal names.
fn rival(reply: Reply) -> Text {
  expect refusal(reply) == "409 other_children"
  reply.text_at("file")
}

test "a second upload has to have the corrected times, however it words them" {
  with_server(() => {
    cast = new_cast()
    Cast { cora, ann, bo, .. } = cast
    (r, missed) = (created(cast.record_duet()), "{ann}:13000-14000")
    expect outcome(cora.correct(r, [missed])) == ([r], [])
    expect rival(cast.record_duet()) == r

    _ = created(cast.record_duet([missed]))
    reworded: List<Text> = [missed, "{bo}:15000-20010", "{bo}:10000-15000", "{ann}:0-10000"]
    _ = created(cora.record("duet", reworded, 20010))
  })
}

test "a second upload that's half sent at a correction is refused for its old notes" {
  with_server(() => {
    cast = new_cast()
    (Cast { cora, ann, .. }, path) = (cast, recording_path(cast.duet_notes(), 20000))
    r = created(trickle(cora, path, "duet", 1s))
    (again, _) = tasks.all(
      () => trickle(cora, path, "duet", 60s),
      () => {
        wait(30s)
        expect outcome(cora.correct(r, ["{ann}:13000-14000"])) == ([r], [])
      },
    )

    expect rival(again) == r and cora.listed("/files") == [r]
  })
}

test "a deleted recording that comes back has to agree with its clips, and is corrected with them" {
  with_server(() => {
    cast = new_cast()
    Cast { cora, cy, .. } = cast
    r = created(cast.record_duet())
    e = created(cora.excerpt("e", "{r}:12000-18000"))
    expect cora.delete(r).status() == 204
    expect outcome(cora.correct(e, ["{cy}:0-1000"])) == ([e], [])
    expect rival(cast.record_duet()) == e

    r2 = created(cast.record_duet(["{cy}:12000-13000"]))
    expect outcome(cora.correct(r2, remove: [cy])) == ([e, r2], [])
  })
}

test "a clip and a recording with the same bytes have the same children at each time" {
  with_server(() => {
    cast = new_cast()
    Cast { cora, ann, bo, .. } = cast
    r = created(cast.record_duet())
    e = created(cora.excerpt("e", "{r}:8000-14000"))
    expect rival(cora.record("e", ["{ann}:0-3000", "{bo}:3000-6000"], 6000)) == e
    c = created(cora.record("e", ["{ann}:0-2000", "{bo}:2000-6000"], 6000))
    expect rival(cora.excerpt("e", "{r}:7000-13000")) == e

    missed: List<Text> = ["{ann}:13000-14000"]
    expect rival(cora.preview(r, missed)) == c and rival(cora.correct(r, missed)) == c
    expect [r, e, c].map(file => times(cora, file, ann)) == ["0-10000", "0-2000", "0-2000"]
    expect cora.listed("/corrections").is_empty()
    expect outcome(cora.correct(c, ["{ann}:5000-6000"])) == ([r, e, c], [])
  })
}

test "of a correction and a second upload at once, the upload is corrected or refused" {
  with_server(() => {
    cast = new_cast()
    Cast { cora, ann, .. } = cast
    r = created(cast.record_duet())
    (again, corrected) = simulate(only: [], () => {
      tasks.all(() => cast.record_duet(), () => cora.correct(r, ["{ann}:13000-14000"]))
    })

    expect outcome(corrected) == (cora.listed("/files"), [])
    expect again.status() == 201 or rival(again) == r
    for file in cora.listed("/files") { expect times(cora, file, ann) == "0-10000 13000-14000" }
  })
}

test "a shorter copy stops a correction that gives a new child only to moments past its end" {
  with_server(() => {
    cast = new_cast()
    Cast { cora, cy, .. } = cast
    (r, r2) = (created(cast.record_duet()), created(cora.record("duet", cast.duet_notes(), 20010)))
    expect rival(cora.correct(r2, ["{cy}:20000-20010"])) == r
    expect outcome(cora.correct(r2, ["{cy}:19999-20010"])) == ([r, r2], [])
    expect times(cora, r, cy) == "19999-20000" and times(cora, r2, cy) == "19999-20010"
  })
}

test "a deleted recording may come back without an erased child once no file plays their moments" {
  with_server(() => {
    cast = new_cast()
    Cast { cora, pat, ann, bo, .. } = cast
    r = created(cast.record_duet())
    e = created(cora.excerpt("e", "{r}:0-5000"))
    expect cora.delete(r).status() == 204
    only_bo: List<Text> = ["{bo}:10000-20000"]
    expect rival(cora.record("duet", only_bo, 20000)) == e

    expect pat.erase(ann).status() == 200 and pat.listed("/children/{ann}/erasure") == [e]
    expect refusal(cast.record_duet()) == "409 child_erased"
    expect cora.record("duet", only_bo, 20000).status() == 201
  })
}

test "what's lost is named by the first copy, even past that copy's end" {
  with_server(() => {
    Cast { cora, pat, ann, bo, .. } = new_cast()
    (r, r2) = (created(cora.record("bo", [bo], 10000)), created(cora.record("bo", [bo], 10010)))
    t = created(cora.record("ann", [ann], 5000))
    _ = created(cora.compile("k", ["{t}:0-5000", "{r2}:9000-10010"]))
    expect cora.delete(r2).status() == 204 and pat.erase(ann).status() == 200

    report = cora.client.get("/children/{ann}/erasure")
    expect passages_at(report, "items.1.remake.passages") == ["{r}:9000-10000"]
    expect passages_at(report, "items.1.remake.lost") == ["{r}:10000-10010"]
  })
}

test "an upload's refusal names a copy, or else the oldest file that disagrees" {
  with_server(() => {
    cast = new_cast()
    Cast { cora, ann, bo, .. } = cast
    r = created(cast.record_duet())
    e = created(cora.excerpt("e", "{r}:12000-18000"))
    f = created(cora.excerpt("f", "{r}:11000-19000"))
    r2 = created(cast.record_duet())
    for (deleted, named) in [(r, r2), (r2, e), (e, f)] {
      expect cora.delete(deleted).status() == 204
      expect rival(cora.record("duet", ["{ann}:0-15000", "{bo}:15000-20000"], 20000)) == named
    }
  })
}
