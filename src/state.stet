// The stored data, and the rules that every change to it has to pass.
import json { Json }
import server/attachments
import server/saved_state { Tx }
import server/store
import ./roles { Role }
import ./timeline { Passage, Timeline }

pub const max_files = 50_000

pub type ChildName = Text where 1 <= it.char_count() <= 200 and not it.is_blank()

// These are members' ids. A child always has a guardian, or "every guardian consents" would be true
// without anyone having been asked.
pub type Guardians = List<Text> where 1 <= it.size <= 20

pub data Child { name: ChildName, guardians: Guardians }

pub type Title = Text where 1 <= it.char_count() <= 200 and not it.is_blank()

pub type Kind = recording | excerpt | compilation
pub Kind is Json

pub data AudioFile {
  kind: Kind,
  title: Title,
  uploaded_by: Text,
  uploaded_at: Moment,
  media_type: Text,
  audio: attachments.File,  // The library deletes the bytes once no row holds this.
  passages: List<Passage>,  // As the upload named them. A recording has none.
  timeline: Timeline,
}

pub data FileIndexes { child: store.Index<Text> }

pub FileIndexes is store.Indexes<Text, AudioFile> {
  fn add_keys(edit self, _id: Text, file: AudioFile) {
    for child in file.timeline.children() { @child.add(child) }
  }
}

pub type State {
  pub children: store.Table<Text, Child> = store.Table(),
  pub files: store.Table<Text, AudioFile, store.InMemory, FileIndexes> = store.Table(),
  pub consents: store.Table<(Text, Text), Moment> = store.Table(),  // By file and guardian.
}

pub State is store.Tables

// Returns a child who is known to be registered, such as one whom a stored file names.
pub fn State.child(self, id: Str) -> Child {
  @children.get(id) else panic("a registered child is never removed")
}

// Whether the member is a guardian of a child who is heard in the file.
pub fn State.is_guardian_in(self, member: Str, file: AudioFile) -> Bool {
  file.timeline.voices.any(voice => @child(voice.child).guardians.has(member))
}

// Whether the file needs no consent, or has all that it needs.
pub fn State.is_shareable(self, id: Str, file: AudioFile) -> Bool {
  not file.timeline.has_several_children() or file.timeline.voices.all(voice => {
    @child(voice.child).guardians.all(guardian => @consents.has((id, guardian)))
  })
}

// Someone who is no longer a guardian couldn't withdraw a consent, so theirs end here.
pub fn State.set_guardians(edit self, id: Str, guardians: Guardians) {
  var child = @child(id)
  leavers = child.guardians.filter(guardian => not guardians.has(guardian))
  for file_id in @files.all_with_key(it => it.child, id).keys() {
    for leaver in leavers { @consents.remove((file_id, leaver)) }
  }

  child.guardians = guardians
  @children.put(id, child)
}

pub const database = saved_state.Database<State>.new()

pub State is saved_state.Stored {
  keeps_members = true
  keeps_files = true

  fn rules(before: State, after: State, edit tx: Tx) {
    // A new table won't compile until it's listed here.
    State { children, files, consents } = after

    is_coordinator = Role.of(tx.role) is :coordinator
    guardians_are_vetted = children.all_changes(before.children, (_, old_child, new_child) => {
      is_coordinator or old_child?.guardians == new_child?.guardians
    })

    tx.guard_rule("only a coordinator says who a child's guardians are", guardians_are_vetted)

    files_are_fixed = files.all_changes(before.files, (_, old_file, new_file) => {
      old_file is none or new_file is none
    })

    tx.guard_rule("a file never changes", files_are_fixed)

    consent_is_own = consents.all_changes(before.consents, ((_, guardian), _, given) => {
      given is none or guardian == tx.user_id
    })

    tx.guard_rule("nobody consents for someone else", consent_is_own)
  }
}
