// Checks the audio in the data folder against the records, at each start.
import io
import ./state { database }

// Returns the names of the audio files in the data folder, whole or partial.
pub fn list_audio(data: Path) -> List<Text> {
  entries = io.list("{data}/blobs") catch io.Error { reason: :missing, .. } { return [] }

  // The server library's own files there have names that begin with a hyphen.
  audio =
    entries.filter(entry => entry.stat.kind is not :folder and not entry.name.starts_with("-"))
  audio.map(entry => copy entry.name)
}

data RecordsMissing { data: Path }

RecordsMissing is Shown {
  fn text(self) -> LogLine {
    "the data folder {@data} has audio, but its records are missing. Put them back (state.*), or remove the audio (blobs) to start an empty library"
  }
}

// Call this before opening the store, which would put empty records in the missing ones' place.
pub fn require_record_files(data: Path, audio: [Text]) {
  if not (audio.is_empty() or io.exists("{data}/state.0") or io.exists("{data}/state.1")) {
    fail RecordsMissing { data }
  }
}

// Emptied files open as a new store. Audio only comes from a member, and members aren't deleted.
pub fn require_records(data: Path, audio: [Text]) {
  if not audio.is_empty() and database.members().list(limit: 1).items.is_empty() {
    fail RecordsMissing { data }
  }
}
