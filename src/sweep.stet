// Deletes, at each start, the audio that no saved file has. An upload's audio reaches the disk
// before its record does, so a failure in between leaves audio that no erasure would find.
//
// Only the server library knows which file on the disk is which record's. As the store opens, it
// deletes the uploads that are marked as unfinished and have no record, but a power cut can lose a
// mark. So `prepare` marks them all, and `finish` deals with what the library passes over.
import io
import logging
import server/saved_state
import ./state { database, State }

// Returns the names of the audio files in the data folder, whole or partial.
fn list_audio(data: Path) -> List<Text> {
  entries = io.list("{data}/blobs") catch io.Error { reason: :missing, .. } { return [] }

  // The server library's own files there have names that begin with a hyphen.
  audio = entries.filter(entry => entry.stat.kind is :file and not entry.name.starts_with("-"))
  audio.map(entry => copy entry.name)
}

data RecordsMissing { data: Path }

RecordsMissing is Shown {
  fn text(self) -> LogLine {
    "the data folder {@data} has audio, but its records are missing. Put them back (state.*), or remove the audio (blobs) to start an empty library"
  }
}

// Call this before opening the store. It returns the audio that's there.
pub fn prepare(data: Path) -> List<Text> {
  claim never uses files except [files.read, io.make_folders, io.create_new]

  audio = list_audio(data)
  if audio.is_empty() { return [] }

  // Opening the store would put empty records in the missing ones' place.
  if not (io.exists("{data}/state.0") or io.exists("{data}/state.1")) {
    fail RecordsMissing { data }
  }

  // On a full disk the server can still start, so long as `finish` finds nothing left over.
  mark_unfinished(data, audio.filter(is_upload_name)) catch io.Error { reason: :full, .. } {}
  audio
}

fn is_upload_name(name: Text) -> Bool {
  name.size == 32 and name.bytes.all(byte => byte is '0'..='9' | 'a'..='f')
}

// A mark does no harm to audio that has a record, even if another server is using the folder.
fn mark_unfinished(data: Path, names: [Text]) {
  marks: Path = "{data}/blobs/-unfinished"
  io.make_folders(marks, durable: false)
  for name in names {
    _ = io.create_new("{marks}/{name}", none) catch io.Error { reason: :exists, .. } { continue }
  }
}

data AudioLeft { data: Path }

AudioLeft is Shown {
  fn text(self) -> LogLine {
    "the data folder {@data} has audio that no saved file has, and it couldn't be deleted. Check the disk, and free a few megabytes if it's full"
  }
}

// Call this once the store is open, which keeps other servers out of the folder, and before any
// upload can begin. `found` is what `prepare` returned.
pub fn finish(data: Path, found: [Text]) {
  // While any file is saved, only the library deletes an upload.
  claim never uses files except [files.read, remove_audio, io.sync]
  claim before remove_audio(_, name) {
    not is_upload_name(name) or any saved_state.Database<State>.state(_) returned state {
      every id: Text { state.files.row(id) is none }
    }
  }

  audio = list_audio(data)

  // Emptied files open as a new store. Audio only comes from a member, and members aren't deleted.
  if not audio.is_empty() and database.members().list(limit: 1).items.is_empty() {
    fail RecordsMissing { data }
  }

  // The library deletes nothing until a file has been saved, nor what it didn't name itself.
  saved_files = database.state().files.size()
  passed_over = audio.filter(name => saved_files == 0 or not is_upload_name(name))
  for name in passed_over { remove_audio(data, name) }

  left = Set.of(audio).difference(Set.of(passed_over))
  deleted = Set.of(found + audio).difference(left).size
  if deleted > 0 {
    logging.warn("deleted audio that no saved file has", [("count", "{deleted}")])
    io.sync("{data}/blobs")
  }

  if left.size > saved_files { fail AudioLeft { data } }
}

fn remove_audio(data: Path, name: Text) { io.remove("{data}/blobs/{name}", durable: false) }
