// The rules that every change to the stored data has to pass. state.tests breaks each on purpose.
part of state

pub State is saved_state.Stored {
  keeps_members = true
  keeps_files = true

  // This runs after every change. If a rule is broken, nothing is saved.
  fn rules(before: State, after: State, edit tx: Tx) {
    // A new table won't compile until it's listed here, so that someone decides on its rules.
    State {
      children: _,
      files: _,
      collection: _,
      snapshots: _,
      consents: _,
      erased_files: _,
      erased_audio: _,
      recordings: _,
      old_disagreements,
      corrections: _,
      traced_corrections: _,
      is_upgraded,
    } = after

    // The upgrade renames origins, which no other change may, so it has claims of its own. No
    // request can leave by this line: main upgrades the data before it serves any, and the next
    // rule refuses a change that would make it look old again.
    if is_upgraded and not before.is_upgraded { return }

    upgrade_stands = is_upgraded == before.is_upgraded
      and old_disagreements.all_old_rows(before.old_disagreements, _ => false)
    kept_upgrade = tx.keeps_rule("an upgrade isn't undone", upgrade_stands)
    proved require kept_upgrade

    // Their `proved require` lines go on to each route's proof only because this function has one.
    keep_file_rules(before, after, edit tx)
    keep_consent_rules(before, after, edit tx)
    keep_erasure_rules(before, after, edit tx)
    keep_erased_audio_rule(before, after, edit tx)
    keep_agreement_rules(before, after, edit tx)
    keep_loss_rules(before, after, edit tx)
    guard_coordinator_rules(before, after, edit tx)
  }
}

// What's true of the stored data after every change. `keep_erasure_rules` has the proof.
pub spec fn State.is_valid(self) -> Bool {
  every id: Text {
    match @files.row(id) {
      some(file) => not @hears_erased_child(file.timeline)
      none => @collection.row(id) is none
    }
  }
}

// No file has the bytes of an erased one. That lasts through an erasure only because copies have
// the same children, and so go together.
spec fn State.is_clear_of_erased_audio(self) -> Bool {
  every id: Text {
    if @files.row(id) is some(file) { @erased_audio.row(file.audio.sha256) is none }
  }
}

pub proof fn new_state_is_valid() {
  claim State {}.is_valid() and State {}.is_clear_of_erased_audio()
  claim copies_have_same_children(State {}) and copies_have_same_times(State {})
}

// What may change of a file, a listed correction or a snapshot once it's saved.
fn keep_file_rules(before: State, after: State, edit tx: Tx) {
  State { files, snapshots, corrections, .. } = after

  files_are_fixed = files.all_changes(before.files, (_, old_file, new_file) => {
    (some(was), some(file)) = (old_file, new_file) else return true
    is_correction(before, after) and file.differs_only_in_voices(was)
  })

  kept_files_are_fixed =
    tx.keeps_rule("only who is heard in a file changes, and only by a correction", files_are_fixed)
  proved require kept_files_are_fixed

  log_only_grows = corrections.all_changes(before.corrections, (number, old_entry, _) => {
    old_entry is none and number == before.corrections.size()
  })

  kept_log_only_grows = tx.keeps_rule("the list of corrections only grows", log_only_grows)
  proved require kept_log_only_grows

  snapshots_are_true = snapshots.all_changes(before.snapshots, (_, old_snapshot, new_snapshot) => {
    snapshot = new_snapshot else return true
    old_snapshot is none and before.is_captured_by(snapshot)
  })

  kept_snapshots_are_true =
    tx.keeps_rule("a snapshot is the collection as it was, and never changes", snapshots_are_true)
  proved require kept_snapshots_are_true
}

fn AudioFile.differs_only_in_voices(self, other: AudioFile) -> Bool {
  self == AudioFile { ..other, timeline: @timeline }
    and @timeline.duration == other.timeline.duration
    and @timeline.origins == other.timeline.origins
}

// Whether a change adds to the list of corrections.
fn is_correction(before: State, after: State) -> Bool {
  number = before.corrections.size()
  after.corrections.has(number) and not before.corrections.has(number)
}

// Who may give a consent, and when it has to end.
fn keep_consent_rules(before: State, after: State, edit tx: Tx) {
  State { children, files, collection, consents, .. } = after

  consent_is_informed = files.all_changes(before.files, (id, old_file, new_file) => {
    (some(was), some(file)) = (old_file, new_file) else return true
    consents.keys_in(:under(id)).first() is none or not file.has_child_beyond(was)
  })

  kept_consent_is_informed =
    tx.keeps_rule("a file that gains a child loses its consents", consent_is_informed)
  proved require kept_consent_is_informed

  consent_is_own = consents.all_changes(before.consents, ((_, guardian), _, given) => {
    given is none or guardian == tx.user_id
  })

  kept_consent_is_own = tx.keeps_rule("nobody consents for someone else", consent_is_own)
  proved require kept_consent_is_own

  // This takes four tests, since it could be broken by a consent, the collection, a file's notes
  // or a child.
  given_by_guardian = consents.all_changes(before.consents, ((id, guardian), _, given) => {
    given is none or (after.file(id) is some(file) and after.is_guardian_in(guardian, file))
  })

  ends_with_file = collection.all_changes(before.collection, (id, _, _) => {
    collection.has(id) or consents.count_under(id) == 0
  })

  ends_with_notes = files.all_changes(before.files, (id, old_file, new_file) => {
    (some(_), some(file)) = (old_file, new_file) else return true
    consents.keys_in(:under(id)).all(key => after.is_guardian_in(key.1, file))
  })

  ends_with_guardianship = children.all_changes(before.children, (id, old_child, new_child) => {
    child = old_child else return true
    child.guardians.all(guardian => {
      (new_child is some(now) and now.guardians.has(guardian))
        or after.consented_as_stranger(id, guardian).is_empty()
    })
  })

  kept_consent_is_current = tx.keeps_rule(
    "a consent ends with its file or the guardianship",
    given_by_guardian and ends_with_file and ends_with_notes and ends_with_guardianship,
  )
  proved require kept_consent_is_current
}

// Who may erase a child, and that none of the child's files is left.
fn keep_erasure_rules(before: State, after: State, edit tx: Tx) {
  State { children, files, .. } = after

  erasure_is_asked_for = children.all_changes(before.children, (id, old_child, _) => {
    before.is_erased(id)
      or not after.is_erased(id)
      or (old_child is some(child) and child.guardians.has(tx.user_id))
  })

  kept_erasure_is_asked_for =
    tx.keeps_rule("only a guardian has a child erased", erasure_is_asked_for)
  proved require kept_erasure_is_asked_for

  erasure_is_final = children.all_changes(before.children, (id, _, _) => {
    after.is_erased(id) or not before.is_erased(id)
  })

  kept_erasure_is_final = tx.keeps_rule("an erased child stays erased", erasure_is_final)
  proved require kept_erasure_is_final

  // This takes two tests, since it could be broken by erasing a child or by saving a file.
  none_left = children.all_changes(before.children, (id, _, _) => {
    before.is_erased(id) or not after.is_erased(id) or files.count_by(it => it.child, id) == 0
  })

  none_added = files.all_changes(before.files, (_, _, file) => {
    not (file is some(added) and after.has_erased_child(added.timeline))
  })

  kept_none_is_heard = tx.keeps_rule("no file has an erased child", none_left and none_added)
  proved require kept_none_is_heard

  if not tx.skips_proof {
    proved require if before.is_valid() { after.is_valid() }
  }
}

fn keep_erased_audio_rule(before: State, after: State, edit tx: Tx) {
  State { files, erased_audio, .. } = after

  // This takes three tests: that erased audio is noted, stays noted, and isn't let in again.
  audio_is_noted = files.all_changes(before.files, (_, old_file, new_file) => {
    (some(file), none) = (old_file, new_file) else return true
    is_newly_erased = gains_erased_child(before, after, file)
      or (after.has_erased_child(file.timeline) and not before.has_erased_child(file.timeline))
    erased_audio.has(file.audio.sha256) or not is_newly_erased
  })

  notes_are_kept = erased_audio.all_old_rows(before.erased_audio, _ => false)
  none_returns = files.all_changes(before.files, (_, old_file, new_file) => {
    (none, some(added)) = (old_file, new_file) else return true
    not erased_audio.has(added.audio.sha256)
  })

  kept_audio_stays_out = tx.keeps_rule(
    "erased audio is never stored again",
    audio_is_noted and notes_are_kept and none_returns,
  )
  proved require kept_audio_stays_out

  if not tx.skips_proof {
    proved require if before.is_clear_of_erased_audio() and copies_have_same_children(before) {
      after.is_clear_of_erased_audio()
    }
  }
}

// That files which hold the same sound agree on who is heard in it.
fn keep_agreement_rules(before: State, after: State, edit tx: Tx) {
  State { files, recordings, .. } = after

  names_are_fixed = recordings.all_old_rows(before.recordings, _ => false)
  copies_share_name = files.all_changes(before.files, (_, old_file, new_file) => {
    (none, some(added)) = (old_file, new_file) else return true
    if added.kind is not :recording { return true }
    [origin] = added.timeline.origins else return false
    recordings.get(added.audio.sha256) == origin.passage.file
  })

  kept_copies_are_one = tx.keeps_rule(
    "recordings with the same bytes are one recording",
    names_are_fixed and copies_share_name,
  )
  proved require kept_copies_are_one

  // For a correction, that's up to agreement/on_correction.stet, and the proofs below.
  new_files_agree = files.all_changes(before.files, (_, old_file, new_file) => {
    (none, some(added)) = (old_file, new_file) else return true
    agreement.file_that_would_disagree(before, added.kind, added.audio.sha256, added.timeline)
      is none
  })

  kept_new_files_agree =
    tx.keeps_rule("a new file agrees with the kept files on who is heard", new_files_agree)
  proved require kept_new_files_agree

  if not tx.skips_proof {
    proved require if copies_have_same_children(before) { copies_have_same_children(after) }
    proved require if copies_have_same_times(before) { copies_have_same_times(after) }
  }
}

// That nothing is lost but an erased child's files.
fn keep_loss_rules(before: State, after: State, edit tx: Tx) {
  State { children, files, collection, snapshots, consents, .. } = after

  // This doesn't ask who the caller is, since a coordinator may be the guardian who erases.
  erases_nobody = children.all_changes(before.children, (id, _, _) => {
    before.is_erased(id) or not after.is_erased(id)
  })

  spares_collection = erases_nobody
    or collection.all_changes(
      before.collection,
      (id, _, _) => is_taken_by_erasure(before, after, id),
    )
  spares_consents = erases_nobody
    or consents.all_changes(
      before.consents,
      ((id, _), _, _) => is_taken_by_erasure(before, after, id),
    )
  spares_snapshots = erases_nobody or snapshots.all_changes(before.snapshots, (_, _, _) => false)
  kept_spares_the_rest = tx.keeps_rule(
    "an erasure leaves other files as they were",
    spares_collection and spares_consents and spares_snapshots,
  )
  proved require kept_spares_the_rest

  var lost = List<Text>()
  _ = files.all_changes(before.files, (id, old_file, _) => {
    if old_file is some(file)
        and not files.has(id)
        and not after.has_erased_child(file.timeline)
        and not gains_erased_child(before, after, file) {
      lost.push(id)
    }

    true
  })

  loss_is_justified = lost.is_empty() or after.unheld(lost) == lost
  tx.guard_rule("a file that's held goes only if it has an erased child", loss_is_justified)
  if not tx.skips_proof {
    proved require every id: Text {
      if before.files.row(id) is some(file) and files.row(id) is none and after.is_held(id) {
        after.hears_erased_child(file.timeline) or is_shown_an_erased_child(before, after, file)
      }
    }
  }
}

// Whether the change is a correction that shows an erased child to be in this file.
fn gains_erased_child(before: State, after: State, file: AudioFile) -> Bool {
  claim result == is_shown_an_erased_child(before, after, file)

  is_correction(before, after)
    and after.traced_corrections.get(before.corrections.size()) is some(traced)
    and traced.adds_to(file.timeline, child => after.is_erased(child))
}

spec fn is_shown_an_erased_child(before: State, after: State, file: AudioFile) -> Bool {
  number = before.corrections.size()
  before.corrections.row(number) is none
    and after.corrections.row(number) is not none
    and after.traced_corrections.row(number) is some(traced)
    and any child: Text { after.is_erased(child) and traced.adds(child, file.timeline) }
}

fn is_taken_by_erasure(before: State, after: State, id: Str) -> Bool {
  before.files.get(id) is some(file) and after.has_erased_child(file.timeline)
}

// These aren't proved, since a proof doesn't know the role of a route's `Staff`.
fn guard_coordinator_rules(before: State, after: State, edit tx: Tx) {
  State { children, collection, snapshots, .. } = after

  is_coordinator = Role.of(tx.role) is :coordinator
  guardians_are_vetted = children.all_changes(before.children, (_, old_child, new_child) => {
    is_coordinator or old_child?.guardians == new_child?.guardians
  })

  tx.guard_rule("only a coordinator says who a child's guardians are", guardians_are_vetted)

  only_coordinators_shelve = collection.all_changes(before.collection, (id, _, _) => {
    is_coordinator or collection.has(id) or is_taken_by_erasure(before, after, id)
  })

  tx.guard_rule(
    "only a coordinator or an erasure takes a file out of the collection",
    only_coordinators_shelve,
  )

  only_coordinators_snapshot = snapshots.all_changes(before.snapshots, (_, _, _) => is_coordinator)
  tx.guard_rule("only a coordinator takes or deletes a snapshot", only_coordinators_snapshot)
  tx.guard_rule(
    "only a coordinator makes a correction",
    is_coordinator or not is_correction(before, after),
  )
}
