// The stored data, and the rules that every change to it has to pass.
part corrections/saving, upgrading

import json { Json }
import server/attachments
import server/saved_state { Tx }
import server/store
import ./agreement { copies_have_same_children, copies_have_same_times }
import ./corrections/planning { Plan, Timelines }
import ./corrections/tracing { TracedCorrection }
import ./roles { Role }
import ./timeline { Passage, Timeline }

pub const max_files = 50_000
pub const max_snapshots = 200

pub type ChildName = Text where 1 <= it.char_count() <= 200 and not it.is_blank()

// These are members' ids. A child always has a guardian, or "every guardian consents" would be true
// without anyone having been asked.
pub type Guardians = List<Text> where 1 <= it.size <= 20

// An erased child has no name. Their row stays, so that later uploads are refused and their
// guardians can read what was removed.
pub type Status = enrolled(ChildName) | erased(Moment)

pub data Child { status: Status, guardians: Guardians }

pub type Title = Text where 1 <= it.char_count() <= 200 and not it.is_blank()

pub type Kind = recording | excerpt | compilation
pub Kind is Json

pub data AudioFile {
  kind: Kind,
  title: Title,
  uploaded_by: Text,
  uploaded_at: Moment,
  media_type: Text,
  audio: attachments.File,  // The library deletes the bytes once no row holds this.
  passages: List<Passage>,  // As the upload named them. A recording has none.
  timeline: Frozen<Timeline>,
}

fn AudioFile.has_child_beyond(self, other: AudioFile) -> Bool {
  claim result == any child: Text {
    @timeline.includes(child) and not other.timeline.includes(child)
  }

  known = other.timeline.children()
  @timeline.voices.any(voice => not known.has(voice.child))
}

fn AudioFile.differs_only_in_voices(self, other: AudioFile) -> Bool {
  self == AudioFile { ..other, timeline: @timeline }
    and @timeline.duration == other.timeline.duration
    and @timeline.origins == other.timeline.origins
}

// All that's kept of an erased file. That's enough to say how a compilation can be remade. A title
// may name the child, so it isn't here.
pub data ErasedFile {
  kind: Kind,
  uploaded_at: Moment,
  passages: List<Passage>,
  timeline: Frozen<Timeline>,
}

// A snapshot names its files and has no copy of them. So erasing a file takes it out of every
// snapshot at once, and leaves a restore nothing to bring back. Nor does it have the children or
// the consents, which a restore mustn't set back.
pub data Snapshot { taken_at: Moment, taken_by: Text, files: Frozen<Set<Text>> }

// A correction as it was sent, in the named file's own times. It's kept for staff to read, and the
// files are changed by its `TracedCorrection`.
pub data SentCorrection {
  id: Text,
  file: Text,
  by: Text,
  at: Moment,
  add: List<Text>,
  remove: List<Text>,
}

pub data FileIndexes { child: store.Index<Text>, sha256: store.Index<Text> }

pub FileIndexes is store.Indexes<Text, AudioFile> {
  fn add_keys(edit self, _id: Text, file: AudioFile) {
    claim every child: Text {
      @child.has(child) == ((old @child).has(child) or file.timeline.includes(child))
    }

    claim every hash: Text {
      @sha256.has(hash) == ((old @sha256).has(hash) or hash == file.audio.sha256)
    }

    for child in file.timeline.children() { @child.add(child) }
    @sha256.add(file.audio.sha256)
  }
}

pub type State {
  pub children: store.Table<Text, Child> = store.Table(),
  // Every file that's kept, whether it's in the collection or only in a snapshot.
  pub files: store.Table<Text, AudioFile, store.InMemory, FileIndexes> = store.Table(),
  pub collection: store.Table<Text, ()> = store.Table(),  // The files that are in use.
  pub snapshots: store.Table<Text, Snapshot> = store.Table(),
  pub consents: store.Table<(Text, Text), Moment> = store.Table(),          // By file and guardian.
  pub erased_files: store.Table<(Text, Text), ErasedFile> = store.Table(),  // By child and file.
  // The SHA-256 of each erased file's audio, so that it's refused whoever it's said to be of.
  pub erased_audio: store.Table<Text, ()> = store.Table(),
  // Recordings with the same bytes are one recording. By the SHA-256 of those, this has the id of
  // the first copy, which is what every origin calls it. A row outlasts the recording's files.
  pub recordings: store.Table<Text, Text> = store.Table(),
  // The SHA-256 of each audio whose copies already disagreed at the upgrade. A row stays when
  // they're corrected or deleted, since what was cut from them may still disagree.
  pub old_disagreements: store.Table<Text, ()> = store.Table(),
  // Those that changed or erased a file, numbered from 0 in the order that they were made.
  pub corrections: store.Table<Int, SentCorrection> = store.Table(),
  // What each of those since the start came to in the first recordings, so that an upload that was
  // already arriving can catch up. With many copies of a file, it's too large for a saved row.
  pub traced_corrections: store.Table<Int, Frozen<TracedCorrection>, store.Unsaved> = store.Table(),
  pub is_upgraded: Bool = false,  // The first start sets this, before any request.
}

pub State is store.Tables { old_disagreements as "disputed" }

// Returns a child who is known to be registered, such as one whom a stored file names.
pub fn State.child(self, id: Str) -> Child {
  @children.get(id) else panic("a registered child is never removed")
}

// Returns a file of the collection.
pub fn State.file(self, id: Str) -> AudioFile? {
  if @collection.has(id) { @files.get(id) } else { none }
}

// Returns the timeline of a file that is known to be kept, such as one that an index lists.
pub fn State.timeline_of(self, id: Str) -> Frozen<Timeline> {
  @files.get(id)?.timeline else panic("the index only has files that are there")
}

spec fn State.is_held(self, id: Text) -> Bool {
  @collection.row(id) is not none or any key: Text {
    @snapshots.row(key) is some(snapshot) and snapshot.files.has(id)
  }
}

// Returns those of these files that are in neither the collection nor a snapshot.
fn State.unheld(self, ids: [Text]) -> List<Text> {
  claim every id in result { not @is_held(id) }

  // With many files, searching one snapshot at a time is far faster than one file at a time.
  var loose = ids.filter(id => not @collection.has(id))
  snapshots = @snapshots.all().values()
  for done, snapshot in snapshots {
    invariant every id in loose {
      @collection.row(id) is none
        and every searched in snapshots[..done] { not searched.files.has(id) }
    }

    loose.retain(id => not snapshot.files.has(id))
  }

  loose
}

pub fn State.is_erased(self, child: Str) -> Bool {
  @children.get(child)?.status is some(:erased(_))
}

pub spec fn State.hears_erased_child(self, heard: Timeline) -> Bool {
  any voice in heard.voices { @is_erased(voice.child) }
}

pub fn State.has_erased_child(self, heard: Timeline) -> Bool {
  claim result == @hears_erased_child(heard)

  prove every voice in heard.voices { heard.includes(voice.child) }
  heard.children().any(child => @is_erased(child))
}

pub spec fn State.is_guardian_of(self, member: Text, child: Text) -> Bool {
  @children.row(child) is some(found) and found.guardians.has(member)
}

// Whether the member is a guardian of a child who is heard in the file.
pub fn State.is_guardian_in(self, member: Str, file: AudioFile) -> Bool {
  file.timeline.voices.any(voice => @child(voice.child).guardians.has(member))
}

// Whether the file needs no consent, or has all that it needs.
pub fn State.is_shareable(self, id: Str, file: AudioFile) -> Bool {
  not file.timeline.has_several_children() or file.timeline.voices.all(voice => {
    @child(voice.child).guardians.all(guardian => @consents.has((id, guardian)))
  })
}

fn State.children_of(self, member: Str) -> List<Text> {
  claim every child: Text { result.has(child) == @is_guardian_of(member, child) }

  @children.all()
    .keys()
    .filter(id => @children.get(id) is some(child) and child.guardians.has(member))
}

// Whether there's such a file, and the member is a guardian of no child in it.
spec fn State.is_stranger_to(self, member: Text, id: Text) -> Bool {
  @files.row(id) is some(file)
    and every voice in file.timeline.voices { not @is_guardian_of(member, voice.child) }
}

// Returns the child's files that have the member's consent, but no child of the member's.
fn State.consented_as_stranger(self, child: Str, member: Str) -> List<Text> {
  claim every id: Text {
    result.has(id)
      == (@is_heard_in(id, child)
        and @consents.row((id, member)) is not none
        and @is_stranger_to(member, id))
  }

  // The index is far faster than reading each file's notes.
  var ids =
    @files.all_with_key(it => it.child, child).keys().filter(id => @consents.has((id, member)))
  if ids.is_empty() { return ids }
  own_children = @children_of(member)
  for done, own in own_children {
    invariant every id: Text {
      ids.has(id)
        == (@is_heard_in(id, child)
          and @consents.row((id, member)) is not none
          and every searched in own_children[..done] { not @is_heard_in(id, searched) })
    }

    heard_in = Set.of(@files.all_with_key(it => it.child, own).keys())
    ids.retain(id => not heard_in.has(id))
  }

  ids
}

// Someone who is no longer a guardian of any child in a file couldn't withdraw their consent to it,
// so it ends here.
pub fn State.set_guardians(edit self, id: Str, guardians: Guardians) {
  // Just the leavers' consents end, to those of this child's files that have no other child of
  // theirs.
  claim every key: (Text, Text) {
    has_left = (old self).is_guardian_of(key.1, id) and not guardians.has(key.1)
    ends = has_left and @is_heard_in(key.0, id) and @is_stranger_to(key.1, key.0)
    @consents.row(key) == if ends { none } else { (old @consents).row(key) }
  }

  child = @child(id)
  leavers = child.guardians.filter(guardian => not guardians.has(guardian))
  @children.put(id, Child { ..child, guardians })
  for done, leaver in leavers {
    invariant every key: (Text, Text) {
      is_done =
        leavers[..done].has(key.1) and @is_heard_in(key.0, id) and @is_stranger_to(key.1, key.0)
      @consents.row(key) == if is_done { none } else { (old @consents).row(key) }
    }

    ending = @consented_as_stranger(id, leaver)
    spec before = @consents
    for removed, file_id in ending {
      invariant every key: (Text, Text) {
        @consents.row(key)
          == if key.1 == leaver and ending[..removed].has(key.0) { none } else { before.row(key) }
      }

      @consents.remove((file_id, leaver))
    }
  }
}

// Nobody can withdraw a consent to a file that isn't in the collection, so they all end here.
pub fn State.shelve(edit self, id: Str) {
  claim every key: (Text, Text) {
    @consents.row(key) == if key.0 == id { none } else { (old @consents).row(key) }
  }

  claim @collection.row(id) is none and @collection.differs_only_at(old @collection, id)

  @collection.remove(id)
  _ = @consents.remove_range(:under(id))
}

// Deletes for good those of these files that nothing holds any longer.
pub fn State.drop_unheld(edit self, ids: [Text]) {
  for id in @unheld(ids.filter(it => @files.has(it))) { @files.remove(id) }
}

// Whether the snapshot names every file of the collection, and no other.
fn State.is_captured_by(self, snapshot: Snapshot) -> Bool {
  claim result == every id: Text { snapshot.files.has(id) == (@collection.row(id) is not none) }

  snapshot.files.all(id => @collection.has(id))
    and @collection.all().keys().all(id => snapshot.files.has(id))
}

pub fn State.take_snapshot(edit self, id: Str, taken_by: Str, taken_at: Moment) {
  files = Frozen.of(Set.of(@collection.all().keys()))
  @snapshots.insert(id, Snapshot { taken_at, taken_by, files })
}

// The collection is first put in a new snapshot, `undo_id`, so that newer files aren't lost.
pub fn State.restore(edit self, snapshot: Snapshot, undo_id: Str, by: Str, now: Moment) {
  // The collection is then the snapshot's files that are still kept, and no file is added or lost.
  claim every id: Text {
    (@collection.row(id) is not none) == (snapshot.files.has(id) and @files.row(id) is not none)
  }

  claim identical(@files, old @files)

  // A file that stays keeps its consents. One that leaves loses them, and none comes back.
  claim every key: (Text, Text) {
    has_left = (old @collection).row(key.0) is not none and @collection.row(key.0) is none
    @consents.row(key) == if has_left { none } else { (old @consents).row(key) }
  }

  // What was the collection is in a new snapshot, and the others are as they were.
  claim (old @snapshots).row(undo_id) is none
    and @snapshots.differs_only_at(old @snapshots, undo_id)
  claim @snapshots.row(undo_id) is some(undo) and every id: Text {
    undo.files.has(id) == ((old @collection).row(id) is not none)
  }

  @take_snapshot(undo_id, by, now)
  in_use = @collection.all().keys()
  for done, id in in_use {
    invariant every key: (Text, Text) {
      has_left = in_use[..done].has(key.0)
        and not (snapshot.files.has(key.0) and @files.row(key.0) is not none)
      @consents.row(key) == if has_left { none } else { (old @consents).row(key) }
    }

    invariant every other: Text {
      if @collection.row(other) is not none {
        in_use[done..].has(other) or (snapshot.files.has(other) and @files.row(other) is not none)
      }
    }

    if not (snapshot.files.has(id) and @files.has(id)) { @shelve(id) }
  }

  for id in snapshot.files {
    if @files.has(id) and not @collection.has(id) { @collection.insert(id, ()) }
  }
}

// Whether there's such a file, and the child is heard in it.
spec fn State.is_heard_in(self, id: Text, child: Text) -> Bool {
  @files.row(id) is some(file) and file.timeline.includes(child)
}

// Removes an erased file, and bars its audio.
fn State.destroy(edit self, id: Str, audio: attachments.File) {
  @erased_audio.put(audio.sha256, ())
  @shelve(id)
  @files.remove(id)
}

// Removes the child's name, and every file in which they're heard, even one that only a snapshot
// has.
pub fn State.erase(edit self, child: Str, now: Moment) {
  // No file that has the child is left, and every other file is as it was.
  claim every id: Text {
    match (old @files).row(id) {
      some(file) if not file.timeline.includes(child) => identical(@files.row(id), some(file))
      else => @files.row(id) is none
    }
  }

  // Every other file stays in the collection, or out of it, and keeps its consents.
  claim every id: Text {
    @collection.row(id)
      == if (old self).is_heard_in(id, child) { none } else { (old @collection).row(id) }
  }

  claim every key: (Text, Text) {
    @consents.row(key)
      == if (old self).is_heard_in(key.0, child) { none } else { (old @consents).row(key) }
  }

  // The child is erased, and no other child or snapshot is touched.
  claim @is_erased(child) and @children.differs_only_at(old @children, child)
  claim identical(@snapshots, old @snapshots)

  // The report has each file that was taken.
  claim every id: Text {
    if (old @files).row(id) is some(file) and file.timeline.includes(child) {
      @erased_files.row((child, id)) is some(erased)
        and identical(erased.timeline, file.timeline)
        and erased.passages == file.passages
    }
  }

  // Their audio is noted, and nobody else's.
  claim every hash: Text {
    (@erased_audio.row(hash) is not none)
      == ((old @erased_audio).row(hash) is not none or any id: Text {
        (old @files).row(id) is some(file)
          and file.timeline.includes(child)
          and file.audio.sha256 == hash
      })
  }

  affected = @files.all_with_key(it => it.child, child).keys()
  for done, id in affected {
    invariant every other: Text {
      @collection.row(other)
        == if affected[..done].has(other) { none } else { (old @collection).row(other) }
    }

    invariant every key: (Text, Text) {
      @consents.row(key)
        == if affected[..done].has(key.0) { none } else { (old @consents).row(key) }
    }

    invariant every other in affected[..done] {
      if (old @files).row(other) is some(file) {
        @erased_files.row((child, other)) is some(erased)
          and identical(erased.timeline, file.timeline)
          and erased.passages == file.passages
      }
    }

    invariant every hash: Text {
      (@erased_audio.row(hash) is not none)
        == ((old @erased_audio).row(hash) is not none or any other in affected[..done] {
          (old @files).row(other) is some(file) and file.audio.sha256 == hash
        })
    }

    invariant every other: Text {
      if affected[..done].has(other) {
        @files.row(other) is none
      } else {
        identical(@files.row(other), (old @files).row(other))
      }
    }

    AudioFile { kind, uploaded_at, audio, passages, timeline, .. } =
      @files.get(id) else panic("the index only has files that are there")
    @erased_files.insert((child, id), ErasedFile { kind, uploaded_at, passages, timeline })
    @destroy(id, audio)
  }

  if not @is_erased(child) {
    @children.put(child, Child { ..@child(child), status: :erased(now) })
  }
}

// Whether a change adds to the list of corrections.
fn is_correction(before: State, after: State) -> Bool {
  number = before.corrections.size()
  after.corrections.has(number) and not before.corrections.has(number)
}

// Whether the change is a correction that shows an erased child to be in this file.
fn gains_erased_child(before: State, after: State, file: AudioFile) -> Bool {
  claim result == is_shown_an_erased_child(before, after, file)

  is_correction(before, after)
    and after.traced_corrections.get(before.corrections.size()) is some(traced)
    and traced.adds_to(file.timeline, child => after.is_erased(child))
}

spec fn is_shown_an_erased_child(before: State, after: State, file: AudioFile) -> Bool {
  number = before.corrections.size()
  before.corrections.row(number) is none
    and after.corrections.row(number) is not none
    and after.traced_corrections.row(number) is some(traced)
    and any child: Text { after.is_erased(child) and traced.adds(child, file.timeline) }
}

fn is_taken_by_erasure(before: State, after: State, id: Str) -> Bool {
  before.files.get(id) is some(file) and after.has_erased_child(file.timeline)
}

// What's true of the stored data after every change. `rules` has the proof.
pub spec fn State.is_valid(self) -> Bool {
  every id: Text {
    match @files.row(id) {
      some(file) => not @hears_erased_child(file.timeline)
      none => @collection.row(id) is none
    }
  }
}

// No file has the bytes of an erased one. That lasts through an erasure only because copies have
// the same children, and so go together.
spec fn State.is_clear_of_erased_audio(self) -> Bool {
  every id: Text {
    if @files.row(id) is some(file) { @erased_audio.row(file.audio.sha256) is none }
  }
}

pub proof fn new_state_is_valid() {
  claim State {}.is_valid() and State {}.is_clear_of_erased_audio()
  claim copies_have_same_children(State {}) and copies_have_same_times(State {})
}

pub const database = saved_state.Database<State>.new()

pub State is saved_state.Stored {
  keeps_members = true
  keeps_files = true

  // This runs after every change. If a rule is broken, nothing is saved.
  fn rules(before: State, after: State, edit tx: Tx) {
    // The upgrade renames origins, which no other change may. It has claims of its own.
    if after.is_upgraded and not before.is_upgraded { return }

    // A new table won't compile until it's listed here.
    State {
      children,
      files,
      collection,
      snapshots,
      consents,
      erased_files: _,
      erased_audio,
      recordings,
      old_disagreements,
      corrections,
      traced_corrections: _,
      is_upgraded,
    } = after

    upgrade_stands = is_upgraded == before.is_upgraded
      and old_disagreements.all_old_rows(before.old_disagreements, _ => false)
    kept_upgrade = tx.keeps_rule("an upgrade isn't undone", upgrade_stands)
    proved require kept_upgrade

    files_are_fixed = files.all_changes(before.files, (_, old_file, new_file) => {
      (some(was), some(file)) = (old_file, new_file) else return true
      is_correction(before, after) and file.differs_only_in_voices(was)
    })

    kept_files_are_fixed = tx.keeps_rule(
      "only who is heard in a file changes, and only by a correction",
      files_are_fixed,
    )
    proved require kept_files_are_fixed

    log_only_grows = corrections.all_changes(before.corrections, (number, old_entry, _) => {
      old_entry is none and number == before.corrections.size()
    })

    kept_log_only_grows = tx.keeps_rule("the list of corrections only grows", log_only_grows)
    proved require kept_log_only_grows

    consent_is_informed = files.all_changes(before.files, (id, old_file, new_file) => {
      (some(was), some(file)) = (old_file, new_file) else return true
      consents.keys_in(:under(id)).first() is none or not file.has_child_beyond(was)
    })

    kept_consent_is_informed =
      tx.keeps_rule("a file that gains a child loses its consents", consent_is_informed)
    proved require kept_consent_is_informed

    snapshots_are_true = snapshots.all_changes(
      before.snapshots,
      (_, old_snapshot, new_snapshot) => {
        snapshot = new_snapshot else return true
        old_snapshot is none and before.is_captured_by(snapshot)
      },
    )

    kept_snapshots_are_true =
      tx.keeps_rule("a snapshot is the collection as it was, and never changes", snapshots_are_true)
    proved require kept_snapshots_are_true

    consent_is_own = consents.all_changes(before.consents, ((_, guardian), _, given) => {
      given is none or guardian == tx.user_id
    })

    kept_consent_is_own = tx.keeps_rule("nobody consents for someone else", consent_is_own)
    proved require kept_consent_is_own

    // This takes four tests, since it could be broken by a consent, the collection, a file's notes
    // or a child.
    given_by_guardian = consents.all_changes(before.consents, ((id, guardian), _, given) => {
      given is none or (after.file(id) is some(file) and after.is_guardian_in(guardian, file))
    })

    ends_with_file = collection.all_changes(before.collection, (id, _, _) => {
      collection.has(id) or consents.count_under(id) == 0
    })

    ends_with_notes = files.all_changes(before.files, (id, old_file, new_file) => {
      (some(_), some(file)) = (old_file, new_file) else return true
      consents.keys_in(:under(id)).all(key => after.is_guardian_in(key.1, file))
    })

    ends_with_guardianship = children.all_changes(before.children, (id, old_child, new_child) => {
      child = old_child else return true
      child.guardians.all(guardian => {
        (new_child is some(now) and now.guardians.has(guardian))
          or after.consented_as_stranger(id, guardian).is_empty()
      })
    })

    kept_consent_is_current = tx.keeps_rule(
      "a consent ends with its file or the guardianship",
      given_by_guardian and ends_with_file and ends_with_notes and ends_with_guardianship,
    )
    proved require kept_consent_is_current

    erasure_is_asked_for = children.all_changes(before.children, (id, old_child, _) => {
      before.is_erased(id)
        or not after.is_erased(id)
        or (old_child is some(child) and child.guardians.has(tx.user_id))
    })

    kept_erasure_is_asked_for =
      tx.keeps_rule("only a guardian has a child erased", erasure_is_asked_for)
    proved require kept_erasure_is_asked_for

    erasure_is_final = children.all_changes(before.children, (id, _, _) => {
      after.is_erased(id) or not before.is_erased(id)
    })

    kept_erasure_is_final = tx.keeps_rule("an erased child stays erased", erasure_is_final)
    proved require kept_erasure_is_final

    // This takes two tests, since it could be broken by erasing a child or by saving a file.
    none_left = children.all_changes(before.children, (id, _, _) => {
      before.is_erased(id) or not after.is_erased(id) or files.count_by(it => it.child, id) == 0
    })

    none_added = files.all_changes(before.files, (_, _, file) => {
      not (file is some(added) and after.has_erased_child(added.timeline))
    })

    kept_none_is_heard = tx.keeps_rule("no file has an erased child", none_left and none_added)
    proved require kept_none_is_heard

    // This takes three tests: that erased audio is noted, stays noted, and isn't let in again.
    audio_is_noted = files.all_changes(before.files, (_, old_file, new_file) => {
      (some(file), none) = (old_file, new_file) else return true
      is_newly_erased = gains_erased_child(before, after, file)
        or (after.has_erased_child(file.timeline) and not before.has_erased_child(file.timeline))
      erased_audio.has(file.audio.sha256) or not is_newly_erased
    })

    notes_are_kept = erased_audio.all_old_rows(before.erased_audio, _ => false)
    none_returns = files.all_changes(before.files, (_, old_file, new_file) => {
      (none, some(added)) = (old_file, new_file) else return true
      not erased_audio.has(added.audio.sha256)
    })

    kept_audio_stays_out = tx.keeps_rule(
      "erased audio is never stored again",
      audio_is_noted and notes_are_kept and none_returns,
    )
    proved require kept_audio_stays_out

    names_are_fixed = recordings.all_old_rows(before.recordings, _ => false)
    copies_share_name = files.all_changes(before.files, (_, old_file, new_file) => {
      (none, some(added)) = (old_file, new_file) else return true
      added.kind is not :recording
        or added.timeline.origins.all(it => recordings.get(added.audio.sha256) == it.passage.file)
    })

    kept_copies_are_one = tx.keeps_rule(
      "recordings with the same bytes are one recording",
      names_are_fixed and copies_share_name,
    )
    proved require kept_copies_are_one

    // For a correction, that's up to agreement/on_correction.stet, and the proofs at the end.
    copies_agree = files.all_changes(before.files, (_, old_file, new_file) => {
      (none, some(added)) = (old_file, new_file) else return true
      agreement.file_that_would_disagree(before, added.kind, added.audio.sha256, added.timeline)
        is none
    })

    kept_copies_agree = tx.keeps_rule("the same audio has the same children", copies_agree)
    proved require kept_copies_agree

    // This doesn't ask who the caller is, since a coordinator may be the guardian who erases.
    erases_nobody = children.all_changes(before.children, (id, _, _) => {
      before.is_erased(id) or not after.is_erased(id)
    })

    spares_collection = erases_nobody
      or collection.all_changes(
        before.collection,
        (id, _, _) => is_taken_by_erasure(before, after, id),
      )
    spares_consents = erases_nobody
      or consents.all_changes(
        before.consents,
        ((id, _), _, _) => is_taken_by_erasure(before, after, id),
      )
    spares_snapshots = erases_nobody or snapshots.all_changes(before.snapshots, (_, _, _) => false)
    kept_spares_the_rest = tx.keeps_rule(
      "an erasure leaves other files as they were",
      spares_collection and spares_consents and spares_snapshots,
    )
    proved require kept_spares_the_rest

    var lost = List<Text>()
    _ = files.all_changes(before.files, (id, old_file, _) => {
      if old_file is some(file)
          and not files.has(id)
          and not after.has_erased_child(file.timeline)
          and not gains_erased_child(before, after, file) {
        lost.push(id)
      }

      true
    })

    loss_is_justified = lost.is_empty() or after.unheld(lost) == lost
    tx.guard_rule("a file that's held goes only if it has an erased child", loss_is_justified)
    if not tx.skips_proof {
      proved require if before.is_valid() { after.is_valid() }
      proved require if copies_have_same_children(before) { copies_have_same_children(after) }
      proved require if copies_have_same_times(before) { copies_have_same_times(after) }
      proved require if before.is_clear_of_erased_audio() and copies_have_same_children(before) {
        after.is_clear_of_erased_audio()
      }

      proved require every id: Text {
        if before.files.row(id) is some(file) and files.row(id) is none and after.is_held(id) {
          after.hears_erased_child(file.timeline) or is_shown_an_erased_child(before, after, file)
        }
      }
    }

    // The last four aren't proved, since a proof doesn't know the role of a route's `Staff`.
    is_coordinator = Role.of(tx.role) is :coordinator
    guardians_are_vetted = children.all_changes(before.children, (_, old_child, new_child) => {
      is_coordinator or old_child?.guardians == new_child?.guardians
    })

    tx.guard_rule("only a coordinator says who a child's guardians are", guardians_are_vetted)

    only_coordinators_shelve = collection.all_changes(before.collection, (id, _, _) => {
      is_coordinator or collection.has(id) or is_taken_by_erasure(before, after, id)
    })

    tx.guard_rule(
      "only a coordinator or an erasure takes a file out of the collection",
      only_coordinators_shelve,
    )

    only_coordinators_snapshot =
      snapshots.all_changes(before.snapshots, (_, _, _) => is_coordinator)
    tx.guard_rule("only a coordinator takes or deletes a snapshot", only_coordinators_snapshot)
    tx.guard_rule(
      "only a coordinator makes a correction",
      is_coordinator or not is_correction(before, after),
    )
  }
}
