import server/scenarios {
  main_host, read_file_bytes, remove_file, run_command, send_sigterm, start, write_file,
}
import ./scenes { audio_of, created, is_on_disk, Library, log_in, open_library, with_server }

with scenarios

fn paths_under(prefix: Str) -> List<Text> {
  main_host().edit_disk(disk => disk.files.keys()).filter(path => path.starts_with(prefix)).sorted()
}

// The store's files, by path, without the audio.
type Records = Map<Text, List<u8>>

fn copy_records() -> Records {
  Map.of(
    paths_under("data/state."),
    path => (copy path, read_file_bytes(path) else panic("listed")),
  )
}

fn replace_records(records: Records) {
  for path in paths_under("data/state.") { remove_file(path) }
  for path, contents in records { write_file(path, contents) }
}

test "with audio but no records, it refuses to start until they're put back" {
  with_server(() => {
    Library { val, bo, .. } = open_library()
    toad = created(val.record("toad", [bo]))
    send_sigterm()
    records = copy_records()

    are_emptied = each(false, true)
    replace_records(Map())
    if are_emptied {
      for path, _ in records { write_file(path, "") }
    }

    for _ in 0..2 {
      refusal = run_command("")
      expect refusal.exit_code == 1 and refusal.stderr.contains("its records are missing")
      expect is_on_disk("toad") and (are_emptied or copy_records().is_empty())
    }

    replace_records(records)
    start([])
    expect val.listen(toad).body == audio_of("toad")
  })
}

test "with neither audio nor records, it starts an empty library" {
  with_server(() => {
    Library { val, bo, .. } = open_library()
    _ = created(val.record("toad", [bo]))
    send_sigterm()
    replace_records(Map())
    for path in paths_under("data/blobs/") {
      if read_file_bytes(path) is some(it) and it.contains(audio_of("toad")) { remove_file(path) }
    }

    start([])
    expect log_in("cora").listed("/children").is_empty()
  })
}
