import tasks
import server/scenarios {
  becomes_true, checkpoint, kill, main_host, read_file_bytes, remove_file, run_command,
  send_sigterm, set_disk_fault, start, stored_rows, write_file,
}
import ./scenes {
  audio_of, created, is_on_disk, Library, log_in, open_library, Person, with_server,
}

with scenarios

fn paths_under(prefix: Str) -> List<Text> {
  main_host().edit_disk(disk => disk.files.keys()).filter(path => path.starts_with(prefix)).sorted()
}

// The store's files, by path, without the audio.
type Records = Map<Text, List<u8>>

fn copy_records() -> Records {
  Map.of(
    paths_under("data/state."),
    path => (copy path, read_file_bytes(path) else panic("listed")),
  )
}

fn replace_records(records: Records) {
  for path in paths_under("data/state.") { remove_file(path) }
  for path, contents in records { write_file(path, contents) }
}

test "with audio but no records, it refuses to start until they're put back" {
  with_server(() => {
    Library { val, bo, .. } = open_library()
    toad = created(val.record("toad", [bo]))
    send_sigterm()
    records = copy_records()

    are_emptied = each(false, true)
    replace_records(Map())
    if are_emptied {
      for path, _ in records { write_file(path, "") }
    }

    for _ in 0..2 {
      refusal = run_command("")
      expect refusal.exit_code == 1 and refusal.stderr.contains("its records are missing")
      expect is_on_disk("toad") and (are_emptied or copy_records().is_empty())
    }

    replace_records(records)
    start([])
    expect val.listen(toad).body == audio_of("toad")
  })
}

test "with neither audio nor records, it starts an empty library" {
  with_server(() => {
    Library { val, bo, .. } = open_library()
    _ = created(val.record("toad", [bo]))
    send_sigterm()
    replace_records(Map())
    for path in paths_under("data/blobs/") {
      if read_file_bytes(path) is some(it) and it.contains(audio_of("toad")) { remove_file(path) }
    }

    start([])
    expect log_in("cora").listed("/children").is_empty()
  })
}

const deletion_notice = "deleted audio that no saved file has"

// Kills the server once Ann's audio is on the disk, and before its record is.
fn kill_during_upload(library: Library, uploader: Person) {
  set_disk_fault(:slow(1s))
  _ = tasks.all(
    () => uploader.record("frog", [library.ann]),
    () => {
      expect becomes_true(10s, () => is_on_disk("frog"))
      kill()
    },
  )

  set_disk_fault(:ok)
  expect is_on_disk("frog") and stored_rows("files").is_empty()
}

test "a start deletes the audio of the very first upload, if a kill left it with no record" {
  with_server(() => {
    library = open_library()
    Library { val, pat, ann, .. } = library
    kill_during_upload(library, val)

    since = checkpoint()
    start([])
    expect not is_on_disk("frog") and since.was_logged(deletion_notice)
    expect val.listed("/files").is_empty()
    report = pat.erase(ann)
    expect report.status() == 200 and report.int_at("files_erased") == 0
  })
}

test "a start deletes the audio that's newer than the records" {
  with_server(() => {
    Library { val, ann, bo, .. } = open_library()
    toad = created(val.record("toad", [bo]))
    send_sigterm()
    older = copy_records()
    start([])
    _ = created(val.record("frog", [ann]))
    send_sigterm()
    replace_records(older)

    since = checkpoint()
    start([])
    expect not is_on_disk("frog") and since.was_logged(deletion_notice)
    expect val.listen(toad).body == audio_of("toad")
  })
}
