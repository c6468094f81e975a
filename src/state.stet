// The stored data. The parts have the changes that can be made to it, and the rules that they pass.
part state/guardianship, state/collection, state/erasure, state/upgrade, state/rules
part corrections/saving

import json { Json }
import server/attachments
import server/saved_state { Tx }
import server/store
import ./agreement { copies_have_same_children, copies_have_same_times }
import ./corrections/planning { Plan, Timelines }
import ./corrections/tracing { TracedCorrection }
import ./roles { Role }
import ./timeline { Passage, Timeline }

pub const max_files = 50_000
pub const max_snapshots = 200

pub type ChildName = Text where 1 <= it.char_count() <= 200 and not it.is_blank()

// These are members' ids. A child always has a guardian, or "every guardian consents" would be true
// without anyone having been asked.
pub type Guardians = List<Text> where 1 <= it.size <= 20

// An erased child has no name. Their row stays, so that later uploads are refused and their
// guardians can read what was removed.
pub type Status = enrolled(ChildName) | erased(Moment)

pub data Child { status: Status, guardians: Guardians }

pub type Title = Text where 1 <= it.char_count() <= 200 and not it.is_blank()

pub type Kind = recording | excerpt | compilation
pub Kind is Json

pub data AudioFile {
  kind: Kind,
  title: Title,
  uploaded_by: Text,
  uploaded_at: Moment,
  media_type: Text,
  audio: attachments.File,  // The library deletes the bytes once no row holds this.
  passages: List<Passage>,  // As the upload named them. A recording has none.
  timeline: Frozen<Timeline>,
}

fn AudioFile.has_child_beyond(self, other: AudioFile) -> Bool {
  claim result == any child: Text {
    @timeline.includes(child) and not other.timeline.includes(child)
  }

  known = other.timeline.children()
  @timeline.voices.any(voice => not known.has(voice.child))
}

// All that's kept of an erased file. That's enough to say how a compilation can be remade. A title
// may name the child, so it isn't here.
pub data ErasedFile {
  kind: Kind,
  uploaded_at: Moment,
  passages: List<Passage>,
  timeline: Frozen<Timeline>,
}

// A snapshot names its files and has no copy of them. So erasing a file takes it out of every
// snapshot at once, and leaves a restore nothing to bring back. Nor does it have the children or
// the consents, which a restore mustn't set back.
pub data Snapshot { taken_at: Moment, taken_by: Text, files: Frozen<Set<Text>> }

// A correction as it was sent, in the named file's own times. It's kept for staff to read, and the
// files are changed by its `TracedCorrection`.
pub data SentCorrection {
  id: Text,
  file: Text,
  by: Text,
  at: Moment,
  add: List<Text>,
  remove: List<Text>,
}

pub data FileIndexes { child: store.Index<Text>, sha256: store.Index<Text> }

pub FileIndexes is store.Indexes<Text, AudioFile> {
  fn add_keys(edit self, _id: Text, file: AudioFile) {
    claim every child: Text {
      @child.has(child) == ((old @child).has(child) or file.timeline.includes(child))
    }

    claim every hash: Text {
      @sha256.has(hash) == ((old @sha256).has(hash) or hash == file.audio.sha256)
    }

    for child in file.timeline.children() { @child.add(child) }
    @sha256.add(file.audio.sha256)
  }
}

pub type State {
  pub children: store.Table<Text, Child> = store.Table(),
  // Every file that's kept, whether it's in the collection or only in a snapshot.
  pub files: store.Table<Text, AudioFile, store.InMemory, FileIndexes> = store.Table(),
  pub collection: store.Table<Text, ()> = store.Table(),  // The files that are in use.
  pub snapshots: store.Table<Text, Snapshot> = store.Table(),
  pub consents: store.Table<(Text, Text), Moment> = store.Table(),          // By file and guardian.
  pub erased_files: store.Table<(Text, Text), ErasedFile> = store.Table(),  // By child and file.
  // The SHA-256 of each erased file's audio, so that it's refused whoever it's said to be of.
  pub erased_audio: store.Table<Text, ()> = store.Table(),
  // Recordings with the same bytes are one recording. By the SHA-256 of those, this has the id of
  // the first copy, which is what every origin calls it. A row outlasts the recording's files.
  pub recordings: store.Table<Text, Text> = store.Table(),
  // The SHA-256 of each audio whose copies already disagreed at the upgrade. A row stays when
  // they're corrected or deleted, since what was cut from them may still disagree.
  pub old_disagreements: store.Table<Text, ()> = store.Table(),
  // Those that changed or erased a file, numbered from 0 in the order that they were made.
  pub corrections: store.Table<Int, SentCorrection> = store.Table(),
  // What each of those since the start came to in the first recordings, so that an upload that was
  // already arriving can catch up. With many copies of a file, it's too large for a saved row.
  pub traced_corrections: store.Table<Int, Frozen<TracedCorrection>, store.Unsaved> = store.Table(),
  pub is_upgraded: Bool = false,  // The first start sets this, before any request.
}

pub State is store.Tables { old_disagreements as "disputed" }

pub const database = saved_state.Database<State>.new()

// Returns a child who is known to be registered, such as one whom a stored file names.
pub fn State.child(self, id: Str) -> Child {
  @children.get(id) else panic("a registered child is never removed")
}

// Returns a file of the collection.
pub fn State.file(self, id: Str) -> AudioFile? {
  if @collection.has(id) { @files.get(id) } else { none }
}

// Returns the timeline of a file that is known to be kept, such as one that an index lists.
pub fn State.timeline_of(self, id: Str) -> Frozen<Timeline> {
  @files.get(id)?.timeline else panic("the index only has files that are there")
}

// Whether there's such a file, and the child is heard in it.
spec fn State.is_heard_in(self, id: Text, child: Text) -> Bool {
  @files.row(id) is some(file) and file.timeline.includes(child)
}
