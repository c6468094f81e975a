import tasks
import server/scenarios { Reply, becomes_true, count_files_containing, wait }
import ../scenes {
  audio_of, Cast, correction_json, created, is_on_disk, is_true, join, new_cast, outcome,
  passages_at, Person, refusal, restart, texts_at, times, trickle, with_server,
}

with scenarios

// R is the duet, E is an excerpt of Bo in R, F is the end of E, and K is a compilation of Ann in R
// and then E.
data Shelf { r: Text, e: Text, f: Text, k: Text }

fn fill_shelf() -> (Cast, Shelf) {
  cast = new_cast()
  r = created(cast.record_duet())
  e = created(cast.cora.excerpt("boreadstoad", "{r}:12000-18000"))
  f = created(cast.cora.excerpt("ending", "{e}:4000-6000"))
  k = created(cast.cora.compile("keepsake", ["{r}:0-5000", "{e}:0-6000"]))
  (cast, Shelf { r, e, f, k })
}

test "a missed child is added to every file that plays those moments" {
  with_server(() => {
    (Cast { cora, quinn, rae, cy, .. }, Shelf { r, e, f, k }) = fill_shelf()
    add: List<Text> = ["{cy}:13000-14000"]
    previewed = cora.preview(r, add)
    expect outcome(previewed) == ([r, e, k], [])
    expect quinn.listen(e).status() == 200 and cora.listed("/corrections").is_empty()

    expect cora.correct(r, add).body == previewed.body
    expect times(cora, e, cy) == "1000-2000" and times(cora, k, cy) == "6000-7000"
    expect refusal(quinn.listen(e)) == "403 consent_needed" and quinn.listen(f).status() == 200
    expect rae.listed("/children/{cy}/files") == [r, e, k]
    expect outcome(cora.correct(r, add)) == ([], []) and cora.listed("/corrections").size == 1

    restart()
    expect rae.erase(cy).status() == 200 and rae.listed("/children/{cy}/erasure") == [r, e, k]
    expect cora.listed("/files") == [f]
  })
}

test "a wrong child who is found in a clip is corrected in a snapshot too" {
  with_server(() => {
    (Cast { cora, quinn, rae, ann, bo, cy, .. }, Shelf { r, e, f, k }) = fill_shelf()
    expect cora.delete(e).status() == 204
    snapshot = cora.snapshot()
    expect cora.delete(r).status() == 204

    expect outcome(cora.correct(f, [cy], [bo])) == ([r, f, k], [])
    expect quinn.listen(f).status() == 404 and rae.listen(f).body == audio_of("ending")
    expect times(cora, k, bo) == "5000-9000" and times(cora, k, cy) == "9000-11000"

    expect cora.restore(snapshot).status() == 200
    expect [ann, bo, cy].map(child => times(cora, r, child))
      == ["0-10000", "10000-16000 18000-20000", "16000-18000"]
    expect [ann, bo, cy].map(child => times(cora, f, child)) == ["", "", "0-2000"]
  })
}

test "a file in which an erased child turns up is erased" {
  with_server(() => {
    (Cast { cora, pat, ann, bo, .. }, Shelf { r, e, f, k }) = fill_shelf()
    (snapshot, report) = (cora.snapshot(), "/children/{ann}/erasure")
    expect pat.erase(ann).status() == 200 and cora.listed(report) == [r, k]
    expect passages_at(cora.client.get(report), "items.1.remake.passages") == ["{e}:0-6000"]

    expect outcome(cora.preview(e, ["{ann}:1000-2000"])) == ([], [e])
    expect outcome(cora.correct(e, ["{ann}:1000-2000"])) == ([], [e])
    expect count_files_containing("boreadstoad") == 0
    expect becomes_true(2s, () => not is_on_disk("boreadstoad"))
    expect cora.restore(snapshot).status() == 200 and cora.listed("/files") == [f]
    expect refusal(cora.record("boreadstoad", [bo])) == "409 audio_erased"

    expect pat.client.get(report).int_at("files_erased") == 3 and pat.listed(report) == [r, e, k]
    remade = cora.client.get(report)
    expect passages_at(remade, "items.2.remake.passages") == ["{f}:0-2000"]
    expect passages_at(remade, "items.2.remake.lost") == ["{r}:12000-13000", "{r}:14000-16000"]
  })
}

test "a file loses all its consents if it gains a child, and otherwise only a leaver's" {
  with_server(() => {
    (Cast { cora, pat, quinn, rae, ann, bo, cy }, Shelf { r, k, .. }) = fill_shelf()
    for guardian in [pat, quinn] {
      expect [r, k].all(it => guardian.consent(it).status() == 204)
    }

    expect outcome(cora.correct(r, ["{ann}:10000-11000"], ["{bo}:10000-11000"])) == ([r], [])
    expect is_true(cora, r, "is_shareable")

    expect outcome(cora.correct(r, ["{cy}:0-1000"])) == ([r, k], [])
    for guardian in [pat, quinn] {
      expect not [r, k].any(it => is_true(guardian, it, "you_consent"))
    }

    for guardian in [pat, quinn, rae] { expect guardian.consent(r).status() == 204 }
    expect outcome(cora.correct(r, remove: [cy])) == ([r, k], [])
    expect is_true(cora, r, "is_shareable") and not is_true(cora, k, "is_shareable")
    expect [r, k].all(it => rae.client.get("/files/{it}").status() == 404)

    expect cora.correct(r, ["{cy}:0-1000"]).status() == 200
    expect not [pat, quinn, rae].any(guardian => is_true(guardian, r, "you_consent"))
  })
}

test "where one moment is played twice, adding wins" {
  with_server(() => {
    (Cast { cora, cy, .. }, Shelf { r, e, f, k }) = fill_shelf()
    t = created(cora.compile("twice", ["{f}:0-2000", "{f}:0-2000"]))
    expect outcome(cora.correct(t, ["{cy}:0-500"], ["{cy}:2000-2500"])) == ([r, e, f, k, t], [])
    expect [t, r, k].map(file => times(cora, file, cy))
      == ["0-500 2000-2500", "16000-16500", "9000-9500"]
  })
}

test "a second copy is corrected with the named file, and is never left behind" {
  with_server(() => {
    (cast, Shelf { r, e, k, .. }) = fill_shelf()
    Cast { cora, bo, cy, .. } = cast
    r2 = created(cast.record_duet())

    // This has E's bytes, but nothing says that it's from R.
    c = created(cora.upload("/recordings?title=c&duration_ms=6000&heard={bo}", "boreadstoad"))
    for reply in [cora.preview(r, [cy]), cora.correct(r, [cy])] {
      expect refusal(reply) == "409 other_children" and reply.text_at("file") == c
    }

    expect cora.listed("/children/{cy}/files").is_empty() and cora.listed("/corrections").is_empty()
    expect outcome(cora.correct(r2, ["{cy}:0-1000"])) == ([r, k, r2], [])
    expect outcome(cora.correct(e, ["{cy}:1000-2000"])) == ([r, e, k, r2, c], [])
    expect refusal(cast.record_duet()) == "409 other_children"
  })
}

test "a correction and its preview are refused alike, and change nothing" {
  with_server(() => {
    (Cast { cora, pat, ann, bo, cy, .. }, Shelf { r, e, f, k }) = fill_shelf()
    val = join("val")
    expect cora.set_role(val, "volunteer").status() == 204
    for person in [val, pat] {
      expect person.correct(r, [cy]).status() == 403 and person.preview(r, [cy]).status() == 403
    }

    expect pat.client.get("/corrections").status() == 403
    for route in ["corrections", "corrections/preview"] {
      path = "/files/{r}/{route}"
      expect refusal(cora.client.post(path, correction_json([], [ann, bo]))) == "422 no_child"
      expect refusal(cora.client.post(path, `{"add":["nobody"]}`)) == "422 unknown_child"
      expect refusal(cora.client.post(path, `{"remove":["nobody"]}`)) == "422 unknown_child"
      expect cora.client.post("/files/nothing/{route}", correction_json([cy], [])).status() == 404
      malformed: List<Text> = [
        correction_json(["{cy}:0-20001"], []),
        correction_json(["nobody"], ["{cy}:9-9"]),
        correction_json(List.filled(200, cy), List.filled(201, cy)),
        correction_json([], []),
        `{}`,
        correction_json([cy], [bo]).replace(`"add"`, `"ad"`),
        correction_json([cy], [bo]).replace(`"remove"`, `"add"`),
      ]
      for body in malformed { expect cora.client.post(path, body).status() == 400 }
    }

    expect val.listed("/corrections").is_empty()
    expect outcome(cora.correct(e, remove: [bo])) == ([r, e, f, k], [])
    expect [e, f].all(it => cora.client.get("/files/{it}").int_at("children_heard") == 0)
  })
}

test "staff can page through the corrections, oldest first" {
  with_server(() => {
    (Cast { cora, bo, cy, .. }, Shelf { e, f, .. }) = fill_shelf()
    expect cora.correct(f, ["{cy}:0-5"], [bo]).status() == 200
    expect cora.correct(e, [cy]).status() == 200

    first = cora.client.get("/corrections?limit=1")
    expect first.text_at("items.0.file") == f and first.text_at("items.0.by") == cora.id
    expect first.text_at("items.0.at").starts_with("2027-03-01T09:")
    expect texts_at(first, "items.0.add") == ["{cy}:0-5"]
      and texts_at(first, "items.0.remove") == [bo]

    second = cora.client.get("/corrections?from={first.text_at("next")}")
    expect second.text_at("items.0.file") == e and second.json_at("items.0.remove") == "[]"
    expect second.text_at("items.0.id") != first.text_at("items.0.id")
    expect second.json_at("next") == "null"
  })
}

// Uploads an excerpt of F over a minute, and does something when it's half sent.
fn cut_slowly(cora: Person, f: Str, meanwhile: fn()) -> Reply {
  (reply, _) = tasks.all(
    () => trickle(cora, "/excerpts?passage={f}:0-2000", "late", 60s),
    () => {
      wait(30s)
      expect is_on_disk("late")
      meanwhile()
    },
  )

  reply
}

test "an upload that's under way gets the corrected notes" {
  with_server(() => {
    (Cast { cora, bo, cy, .. }, Shelf { f, .. }) = fill_shelf()
    late = created(cut_slowly(cora, f, () => { expect cora.correct(f, [cy]).status() == 200 }))
    expect times(cora, late, bo) == "0-2000" and times(cora, late, cy) == "0-2000"
  })
}

type Order = correction_first | erasure_first | source_deleted_first

test "an upload that's under way is stopped if it turns out to have an erased child" {
  with_server(() => {
    (Cast { cora, rae, cy, .. }, Shelf { r, f, .. }) = fill_shelf()
    order = each(Order.all)
    reply = cut_slowly(cora, f, () => {
      if order is :erasure_first { expect rae.erase(cy).status() == 200 }
      if order is :source_deleted_first { expect cora.delete(f).status() == 204 }
      expect cora.correct(r, ["{cy}:17999-19000"]).status() == 200
      if order is not :erasure_first { expect rae.erase(cy).status() == 200 }
      expect becomes_true(2s, () => not is_on_disk("late"))
    })

    expect refusal(reply) == "409 child_erased"
  })
}

test "an upload that's under way isn't stopped for a child who was corrected out of it" {
  with_server(() => {
    (Cast { cora, quinn, rae, bo, cy, .. }, Shelf { r, f, .. }) = fill_shelf()
    reply = cut_slowly(cora, f, () => {
      expect cora.correct(r, ["{cy}:15000-19000"]).status() == 200
      expect cora.correct(f, remove: [bo, cy]).status() == 200
      expect quinn.erase(bo).status() == 200 and rae.erase(cy).status() == 200
    })

    expect cora.listed("/files") == [f, created(reply)]
  })
}

test "a file that gains two erased children joins both reports, and one that was erased joins none" {
  with_server(() => {
    (Cast { cora, pat, rae, ann, cy, .. }, Shelf { r, e, f, k }) = fill_shelf()
    expect pat.erase(ann).status() == 200 and rae.erase(cy).status() == 200
    expect outcome(cora.correct(e, remove: [ann])) == ([], [])
    expect outcome(cora.correct(e, ["{ann}:0-1", "{cy}:3999-4000"])) == ([], [e])
    expect pat.listed("/children/{ann}/erasure") == [r, e, k]
    expect rae.listed("/children/{cy}/erasure") == [e] and cora.listed("/files") == [f]
    expect cora.correct(e, remove: [ann, cy]).status() == 404
  })
}

test "a repeat under an idempotency key gets the first reply, and a preview uses up no key" {
  with_server(() => {
    (Cast { cora, cy, .. }, Shelf { r, e, f, k }) = fill_shelf()
    expect cora.with_key().preview(f, [cy]).status() == 200
    expect outcome(cora.with_key().correct(f, [cy])) == ([r, e, f, k], [])
    expect cora.correct(f, remove: [cy]).status() == 200

    restart()
    expect outcome(cora.with_key().correct(f, [cy])) == ([r, e, f, k], [])
    expect cora.listed("/children/{cy}/files").is_empty() and cora.listed("/corrections").size == 2
  })
}

test "whatever fails, a correction is all or nothing, and asking again finishes it" {
  with_server(() => {
    (Cast { cora, pat, ann, cy, .. }, Shelf { e, f, .. }) = fill_shelf()
    expect pat.erase(ann).status() == 200
    (add, is_keyed) = (["{ann}:1000-2000", copy cy], each(true, false))
    sender = if is_keyed { cora.with_key() } else { cora }
    reply = simulate(() => sender.correct(e, add))

    is_done = not cora.listed("/corrections").is_empty()
    expect is_done or reply.end is not :status(200)
    expect cora.listed("/files") == if is_done { [f] } else { [e, f] }
    expect times(cora, f, cy) == if is_done { "0-2000" } else { "" }

    again = sender.correct(e, add)
    if is_done and not is_keyed {
      expect again.status() == 404
    } else {
      expect outcome(again) == ([f], [e])
    }

    expect count_files_containing("boreadstoad") == 0 and cora.listed("/corrections").size == 1
    expect becomes_true(2s, () => not is_on_disk("boreadstoad"))
    expect cora.listen(f).body == audio_of("ending")
  })
}

test "a correction, an erasure and an upload at once leave no file that has the erased child" {
  with_server(() => {
    (Cast { cora, rae, cy, .. }, Shelf { r, f, .. }) = fill_shelf()
    (corrected, erased, _) = simulate(only: [], () => {
      tasks.all(
        () => cora.correct(f, ["{cy}:0-1"]),
        () => rae.erase(cy),
        () => cora.excerpt("late", "{r}:16000-16001"),
      )
    })

    expect corrected.status() == 200 and erased.status() == 200 and cora.listed("/files").is_empty()
    expect becomes_true(2s, () => not is_on_disk("late"))
  })
}

test "two corrections at once both take effect" {
  with_server(() => {
    (Cast { cora, ann, bo, cy, .. }, Shelf { e, f, k, .. }) = fill_shelf()
    _ = simulate(only: [], () => {
      tasks.all(() => cora.correct(f, [cy], [bo]), () => cora.correct(e, ["{ann}:3000-5000"]))
    })

    expect [ann, bo, cy].map(child => times(cora, k, child))
      == ["0-5000 8000-10000", "5000-9000", "9000-11000"]
    expect cora.listed("/corrections").size == 2
  })
}
