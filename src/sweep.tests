import tasks
import server/scenarios {
  becomes_true, checkpoint, kill, main_host, power_loss, read_file_bytes, remove_file, run_command,
  send_sigterm, set_disk_fault, start, stored_rows, wait, write_file,
}
import ./scenes {
  audio_of, created, is_on_disk, Library, log_in, open_library, Person, with_server,
}

with scenarios

fn paths_under(prefix: Str) -> List<Text> {
  main_host().edit_disk(disk => disk.files.keys()).filter(path => path.starts_with(prefix)).sorted()
}

// The store's files, by path, without the audio.
type Records = Map<Text, List<u8>>

fn copy_records() -> Records {
  Map.of(
    paths_under("data/state."),
    path => (copy path, read_file_bytes(path) else panic("listed")),
  )
}

fn replace_records(records: Records) {
  for path in paths_under("data/state.") { remove_file(path) }
  for path, contents in records { write_file(path, contents) }
}

test "with audio but no records, it refuses to start until they're put back" {
  with_server(() => {
    Library { val, bo, .. } = open_library()
    toad = created(val.record("toad", [bo]))
    send_sigterm()
    records = copy_records()

    are_emptied = each(false, true)
    replace_records(Map())
    if are_emptied {
      for path, _ in records { write_file(path, "") }
    }

    for _ in 0..2 {
      refusal = run_command("")
      expect refusal.exit_code == 1 and refusal.stderr.contains("its records are missing")
      expect is_on_disk("toad") and (are_emptied or copy_records().is_empty())
    }

    replace_records(records)
    start([])
    expect val.listen(toad).body == audio_of("toad")
  })
}

test "with neither audio nor records, it starts an empty library" {
  with_server(() => {
    Library { val, bo, .. } = open_library()
    _ = created(val.record("toad", [bo]))
    send_sigterm()
    replace_records(Map())
    for path in paths_under("data/blobs/") {
      if read_file_bytes(path) is some(it) and it.contains(audio_of("toad")) { remove_file(path) }
    }

    start([])
    expect log_in("cora").listed("/children").is_empty()
  })
}

const deletion_notice = "deleted audio that no saved file has"

// Kills the server once Ann's audio is on the disk, and before its record is.
fn kill_during_upload(library: Library, uploader: Person) {
  set_disk_fault(:slow(1s))
  _ = tasks.all(
    () => uploader.record("frog", [library.ann]),
    () => {
      expect becomes_true(10s, () => is_on_disk("frog"))
      kill()
    },
  )

  set_disk_fault(:ok)
  expect is_on_disk("frog") and stored_rows("files").is_empty()
}

test "a start deletes the audio of the very first upload, if a kill left it with no record" {
  with_server(() => {
    library = open_library()
    Library { val, pat, ann, .. } = library
    kill_during_upload(library, val)

    since = checkpoint()
    start([])
    expect not is_on_disk("frog") and since.was_logged(deletion_notice)
    expect val.listed("/files").is_empty()
    report = pat.erase(ann)
    expect report.status() == 200 and report.int_at("files_erased") == 0
  })
}

test "a start deletes the audio that's newer than the records" {
  with_server(() => {
    Library { val, ann, bo, .. } = open_library()
    toad = created(val.record("toad", [bo]))
    send_sigterm()
    older = copy_records()
    start([])
    _ = created(val.record("frog", [ann]))
    send_sigterm()
    replace_records(older)

    since = checkpoint()
    start([])
    expect not is_on_disk("frog") and since.was_logged(deletion_notice)
    expect val.listen(toad).body == audio_of("toad")
  })
}

// What has to be true of the disk after any start, whatever came before it.
fn expect_just_the_saved_audio(titles: [Text]) {
  saved = stored_rows("files")
  for title in titles {
    expect is_on_disk(title) == saved.any(row => row.value.contains("\"{title}\""))
  }
}

test "whatever fails in an upload, one start leaves it whole or gone" {
  with_server(() => {
    Library { val, pat, ann, bo, .. } = open_library()
    is_first_upload = each(true, false)
    toad = if is_first_upload { none } else { created(val.record("toad", [bo])) }
    reply = simulate(() => val.record("frog", [ann]))
    start([])
    expect_just_the_saved_audio(["frog", "toad"])

    listed = val.listed("/children/{ann}/files")
    if reply.end is :status(201) { expect listed == [reply.text_at("id")] }
    for id in listed { expect val.listen(id).body == audio_of("frog") }
    expect pat.erase(ann).int_at("files_erased") == listed.size
    expect becomes_true(2s, () => not is_on_disk("frog"))
    if toad is some(id) { expect val.listen(id).body == audio_of("toad") }
  })
}

type Action = upload(is_of_ann: Bool) | delete_oldest | snapshot | delete_snapshot | erase_ann
type Ending = kill | power_loss | sigterm

type Tenths = Int where 0 <= it <= 60

// An action, and perhaps the server's end, so many tenths of a second into it.
data Turn { action: Action, ending: (Ending, Tenths)? }
type Turns = List<Turn> where it.size <= 10

// Each sync takes a second, so that the end can come between any two.
fn play(library: Library, turn: Turn, title: Str) {
  Library { cora, val, pat, ann, bo, .. } = library
  (files, snapshots) = (cora.listed("/files"), cora.listed("/snapshots"))
  set_disk_fault(:slow(1s), optional: true)
  _ = tasks.all(
    () => match turn.action {
      :upload(is_of_ann) => _ = val.record(title, [if is_of_ann { ann } else { bo }])
      :delete_oldest => if files.first() is some(id) { _ = cora.delete(id) }
      :snapshot => _ = cora.client.post("/snapshots", "")
      :delete_snapshot => if snapshots.first() is some(id) {
        _ = cora.client.delete("/snapshots/{id}")
      }
      :erase_ann => _ = pat.erase(ann)
    },
    () => if turn.ending is some((ending, tenths)) {
      wait(100ms * tenths)
      match ending {
        :kill => kill()
        :power_loss => power_loss()
        :sigterm => send_sigterm()
      }
    },
  )
  set_disk_fault(:ok)
}

test "however the server ends, a start leaves just the audio that saved files have" (turns: Turns) {
  with_server(() => {
    library = open_library()
    titles = List.filled_by(turns.size, index => "tape{index}")
    for index, turn in turns {
      play(library, turn, titles[index])
      if turn.ending is not none {
        start([])
        expect_just_the_saved_audio(titles)
      }
    }

    for file in library.cora.listed("/files") {
      title = library.cora.client.get("/files/{file}").text_at("title")
      expect library.cora.listen(file).body == audio_of(title)
    }
  })
}
