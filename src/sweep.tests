import tasks
import server/scenarios {
  becomes_true, checkpoint, kill, main_host, power_loss, read_file, read_file_bytes, remove_file,
  run_command, send_sigterm, set_disk_fault, start, start_command, stored_rows, wait, write_file,
}
import ./scenes {
  audio_of, created, is_on_disk, Library, log_in, long_audio_of, open_library, Person, trickle,
  with_server,
}

with scenarios

fn paths_under(prefix: Str) -> List<Text> {
  main_host().edit_disk(disk => disk.files.keys()).filter(path => path.starts_with(prefix)).sorted()
}

fn paths_with_audio(title: Str) -> List<Text> {
  paths_under("data/")
    .filter(path => read_file_bytes(path) is some(it) and it.contains(audio_of(title)))
}

// The store's files, by path, without the audio.
type Records = Map<Text, List<u8>>

fn copy_records() -> Records {
  Map.of(
    paths_under("data/state."),
    path => (copy path, read_file_bytes(path) else panic("listed")),
  )
}

fn replace_records(records: Records) {
  for path in paths_under("data/state.") { remove_file(path) }
  for path, contents in records { write_file(path, contents) }
}

test "with audio but no records, it refuses to start until they're put back" {
  with_server(() => {
    Library { val, bo, .. } = open_library()
    toad = created(val.record("toad", [bo]))
    send_sigterm()
    records = copy_records()

    are_emptied = each(false, true)
    replace_records(Map())
    if are_emptied {
      for path, _ in records { write_file(path, "") }
    }

    for _ in 0..2 {
      refusal = run_command("")
      expect refusal.exit_code == 1 and refusal.stderr.contains("its records are missing")
      expect is_on_disk("toad") and (are_emptied or copy_records().is_empty())
    }

    replace_records(records)
    start([])
    expect val.listen(toad).body == audio_of("toad")
  })
}

test "with neither audio nor records, it starts an empty library" {
  with_server(() => {
    Library { val, bo, .. } = open_library()
    _ = created(val.record("toad", [bo]))
    send_sigterm()
    replace_records(Map())
    for path in paths_with_audio("toad") { remove_file(path) }

    start([])
    expect log_in("cora").listed("/children").is_empty()
  })
}

const deletion_notice = "deleted audio that no saved file has"

// Kills the server once Ann's audio is on the disk, and before its record is.
fn kill_during_upload(library: Library, uploader: Person) {
  set_disk_fault(:slow(1s))
  _ = tasks.all(
    () => uploader.record("frog", [library.ann]),
    () => {
      expect becomes_true(10s, () => is_on_disk("frog"))
      kill()
    },
  )

  set_disk_fault(:ok)
  expect is_on_disk("frog") and stored_rows("files").is_empty()
}

test "a start deletes the audio of the very first upload, if a kill left it with no record" {
  with_server(() => {
    library = open_library()
    Library { val, pat, ann, .. } = library
    kill_during_upload(library, val)

    since = checkpoint()
    start([])
    expect not is_on_disk("frog") and since.was_logged(deletion_notice)
    expect val.listed("/files").is_empty()
    report = pat.erase(ann)
    expect report.status() == 200 and report.int_at("files_erased") == 0
  })
}

test "a start deletes the audio that's newer than the records" {
  with_server(() => {
    Library { val, ann, bo, .. } = open_library()
    toad = created(val.record("toad", [bo]))
    send_sigterm()
    older = copy_records()
    start([])
    _ = created(val.record("frog", [ann]))
    send_sigterm()
    replace_records(older)

    since = checkpoint()
    start([])
    expect not is_on_disk("frog") and since.was_logged(deletion_notice)
    expect val.listen(toad).body == audio_of("toad")
  })
}

// What has to be true of the disk after any start, whatever came before it.
fn expect_just_the_saved_audio(titles: [Text]) {
  saved = stored_rows("files")
  for title in titles {
    expect is_on_disk(title) == saved.any(row => row.value.contains("\"{title}\""))
  }
}

test "whatever fails in an upload, one start leaves it whole or gone" {
  with_server(() => {
    Library { val, pat, ann, bo, .. } = open_library()
    is_first_upload = each(true, false)
    toad = if is_first_upload { none } else { created(val.record("toad", [bo])) }
    reply = simulate(() => val.record("frog", [ann]))
    start([])
    expect_just_the_saved_audio(["frog", "toad"])

    listed = val.listed("/children/{ann}/files")
    if reply.end is :status(201) { expect listed == [reply.text_at("id")] }
    for id in listed { expect val.listen(id).body == audio_of("frog") }
    expect pat.erase(ann).int_at("files_erased") == listed.size
    expect becomes_true(2s, () => not is_on_disk("frog"))
    if toad is some(id) { expect val.listen(id).body == audio_of("toad") }
  })
}

type Action = upload(is_of_ann: Bool) | delete_oldest | snapshot | delete_snapshot | erase_ann
type Ending = kill | power_loss | sigterm

type Tenths = Int where 0 <= it <= 60

// An action, and perhaps the server's end, so many tenths of a second into it.
data Turn { action: Action, ending: (Ending, Tenths)? }
type Turns = List<Turn> where it.size <= 10

// Each sync takes a second, so that the end can come between any two.
fn play(library: Library, turn: Turn, title: Str) {
  Library { cora, val, pat, ann, bo, .. } = library
  (files, snapshots) = (cora.listed("/files"), cora.listed("/snapshots"))
  set_disk_fault(:slow(1s), optional: true)
  _ = tasks.all(
    () => match turn.action {
      :upload(is_of_ann) => _ = val.record(title, [if is_of_ann { ann } else { bo }])
      :delete_oldest => if files.first() is some(id) { _ = cora.delete(id) }
      :snapshot => _ = cora.client.post("/snapshots", "")
      :delete_snapshot => if snapshots.first() is some(id) {
        _ = cora.client.delete("/snapshots/{id}")
      }
      :erase_ann => _ = pat.erase(ann)
    },
    () => if turn.ending is some((ending, tenths)) {
      wait(100ms * tenths)
      match ending {
        :kill => kill()
        :power_loss => power_loss()
        :sigterm => send_sigterm()
      }
    },
  )
  set_disk_fault(:ok)
}

test "however the server ends, a start leaves just the audio that saved files have" (turns: Turns) {
  with_server(() => {
    library = open_library()
    titles = List.filled_by(turns.size, index => "tape{index}")
    for index, turn in turns {
      play(library, turn, titles[index])
      if turn.ending is not none {
        start([])
        expect_just_the_saved_audio(titles)
      }
    }

    for file in library.cora.listed("/files") {
      title = library.cora.client.get("/files/{file}").text_at("title")
      expect library.cora.listen(file).body == audio_of(title)
    }
  })
}

test "an upload that was killed can be sent again under its key, and is then kept" {
  with_server(() => {
    library = open_library()
    val = library.val.with_key()
    kill_during_upload(library, val)
    start([])
    frog = created(val.record("frog", [library.ann]))

    start([])
    expect val.listed("/files") == [frog] and val.listen(frog).body == audio_of("frog")
  })
}

test "a file that's only in a snapshot keeps its audio" {
  with_server(() => {
    Library { cora, val, bo, .. } = open_library()
    (since, toad) = (checkpoint(), created(val.record("toad", [bo])))
    snapshot = cora.snapshot()
    expect cora.delete(toad).status() == 204
    for _ in 0..2 { start([]) }

    expect cora.restore(snapshot).status() == 200 and val.listen(toad).body == audio_of("toad")
    expect not since.was_logged(deletion_notice)
  })
}

const stray_path = "data/blobs/0123456789abcdef0123456789abcdef"

test "an unrecorded copy of a saved file's audio is deleted, and the saved one isn't" {
  with_server(() => {
    Library { val, ann, .. } = open_library()
    frog = created(val.record("frog", [ann]))
    send_sigterm()
    [original] = paths_with_audio("frog") else panic("it was uploaded once")
    write_file(stray_path, read_file_bytes(original) else panic("listed"))

    start([])
    expect paths_with_audio("frog") == [original] and val.listen(frog).body == audio_of("frog")
  })
}

test "half an upload is deleted and logged, even on a full disk" {
  with_server(() => {
    Library { val, ann, bo, .. } = open_library()
    if each(false, true) { _ = created(val.record("toad", [bo])) }
    _ = tasks.all(
      () => trickle(val, "/recordings?duration_ms=9&heard={ann}", "frog", 60s),
      () => {
        wait(30s)
        expect is_on_disk("frog")
        kill()
      },
    )

    since = checkpoint()
    set_disk_fault(each(:ok, :full))
    start([])
    expect not is_on_disk("frog") and since.was_logged("{deletion_notice} count=1")
  })
}

test "whatever fails during a start, saved files keep their audio and the next start finishes" {
  with_server(() => {
    Library { cora, val, bo, .. } = open_library()
    (toad, newt) = (created(val.record("toad", [bo])), created(val.record("newt", [bo])))
    snapshot = cora.snapshot()
    expect cora.delete(newt).status() == 204
    kill()
    write_file(stray_path, audio_of("frog"))

    simulate(() => start([]))
    expect read_file(stray_path) is none
    power_loss()
    start([])
    expect not is_on_disk("frog") and cora.restore(snapshot).status() == 200
    expect val.listen(toad).body == audio_of("toad") and val.listen(newt).body == audio_of("newt")
  })
}

// A start mustn't act on a deletion that it can read but that a power cut could still undo.
test "a file that a power cut brings back still has its audio" {
  with_server(() => {
    library = open_library()
    toad = created(library.val.record("toad", [library.bo]))
    wait(5s)
    play(library, Turn { action: :delete_oldest, ending: (:kill, 5) }, "")

    set_disk_fault(each(:ok, :full, :error, :error_after(each(1..8))), optional: true)
    _ = start_command("")
    wait(5s)
    power_loss()
    set_disk_fault(:ok)
    start([])
    expect library.val.listed("/files").is_empty()
      or library.val.listen(toad).body == audio_of("toad")
    expect_just_the_saved_audio(["toad"])
  })
}

test "a start on damaged records deletes nothing" {
  with_server(() => {
    Library { val, bo, .. } = open_library()
    _ = created(val.record("toad", [bo]))
    send_sigterm()
    write_file(stray_path, audio_of("frog"))
    for path in ["data/state.0", "data/state.1"] { write_file(path, "damaged\n".repeat(100)) }

    expect run_command("").exit_code == 4
    expect is_on_disk("toad") and is_on_disk("frog")
  })
}

test "a second server on the same folder fails, and leaves alone an upload that's arriving" {
  with_server(() => {
    Library { val, ann, .. } = open_library()
    (reply, _) = tasks.all(
      () => trickle(val, "/recordings?duration_ms=9&heard={ann}", "frog", 60s),
      () => {
        wait(30s)
        expect is_on_disk("frog") and run_command("PORT=8099").exit_code == 3
      },
    )

    expect val.listen(created(reply)).body == long_audio_of("frog")
  })
}

test "a start deletes a copy that the service didn't name, and leaves folders alone" {
  with_server(() => {
    Library { val, bo, .. } = open_library()
    toad = created(val.record("toad", [bo]))
    write_file("data/blobs/.half-copied", audio_of("frog"))
    write_file("data/blobs/lost+found/1", "kept")

    since = checkpoint()
    start([])
    expect not is_on_disk("frog") and since.was_logged("{deletion_notice} count=1")
    expect read_file("data/blobs/lost+found/1") == "kept"
    expect val.listen(toad).body == audio_of("toad")
  })
}

test "a start that can't delete the unrecorded audio fails, and the next one deletes it" {
  with_server(() => {
    Library { val, bo, .. } = open_library()
    toad = created(val.record("toad", [bo]))
    send_sigterm()
    write_file(stray_path, audio_of("frog"))

    main_host().edit_disk(disk => { disk.denied = [copy stray_path] })
    expect run_command("").exit_code == 1 and is_on_disk("frog")
    main_host().edit_disk(disk => { disk.denied = [] })
    start([])
    expect not is_on_disk("frog") and val.listen(toad).body == audio_of("toad")
  })
}

test "with no room for marks, it starts only if no unrecorded audio is left" {
  with_server(() => {
    Library { val, bo, .. } = open_library()
    toad = created(val.record("toad", [bo]))
    send_sigterm()
    Disk.open.answer_next(:failed(:full))
    start([])
    expect val.listen(toad).body == audio_of("toad")

    send_sigterm()
    write_file(stray_path, audio_of("frog"))
    Disk.open.answer_next(:failed(:full))
    refusal = run_command("")
    expect refusal.exit_code == 1 and refusal.stderr.contains("couldn't be deleted")

    set_disk_fault(:full)  // This one still has room for an empty file.
    start([])
    expect not is_on_disk("frog") and val.listen(toad).body == audio_of("toad")
  })
}
