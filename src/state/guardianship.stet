// Who is whose guardian, and what that means for a file's consents.
part of state

pub spec fn State.is_guardian_of(self, member: Text, child: Text) -> Bool {
  @children.row(child) is some(found) and found.guardians.has(member)
}

// Whether the member is a guardian of a child who is heard in the file.
pub fn State.is_guardian_in(self, member: Str, file: AudioFile) -> Bool {
  file.timeline.voices.any(voice => @child(voice.child).guardians.has(member))
}

// Whether the file needs no consent, or has all that it needs.
pub fn State.is_shareable(self, id: Str, file: AudioFile) -> Bool {
  not file.timeline.has_several_children() or file.timeline.voices.all(voice => {
    @child(voice.child).guardians.all(guardian => @consents.has((id, guardian)))
  })
}

fn State.children_of(self, member: Str) -> List<Text> {
  claim every child: Text { result.has(child) == @is_guardian_of(member, child) }

  @children.all()
    .keys()
    .filter(id => @children.get(id) is some(child) and child.guardians.has(member))
}

// Whether there's such a file, and the member is a guardian of no child in it.
spec fn State.is_stranger_to(self, member: Text, id: Text) -> Bool {
  @files.row(id) is some(file)
    and every voice in file.timeline.voices { not @is_guardian_of(member, voice.child) }
}

// Returns the child's files that have the member's consent, but no child of the member's.
fn State.consented_as_stranger(self, child: Str, member: Str) -> List<Text> {
  claim every id: Text {
    result.has(id)
      == (@is_heard_in(id, child)
        and @consents.row((id, member)) is not none
        and @is_stranger_to(member, id))
  }

  // The index is far faster than reading each file's notes.
  var ids =
    @files.all_with_key(it => it.child, child).keys().filter(id => @consents.has((id, member)))
  if ids.is_empty() { return ids }
  own_children = @children_of(member)
  for done, own in own_children {
    invariant every id: Text {
      ids.has(id)
        == (@is_heard_in(id, child)
          and @consents.row((id, member)) is not none
          and every searched in own_children[..done] { not @is_heard_in(id, searched) })
    }

    heard_in = Set.of(@files.all_with_key(it => it.child, own).keys())
    ids.retain(id => not heard_in.has(id))
  }

  ids
}

// Someone who is no longer a guardian of any child in a file couldn't withdraw their consent to it,
// so it ends here.
pub fn State.set_guardians(edit self, id: Str, guardians: Guardians) {
  // Just the leavers' consents end, to those of this child's files that have no other child of
  // theirs.
  claim every key: (Text, Text) {
    has_left = (old self).is_guardian_of(key.1, id) and not guardians.has(key.1)
    ends = has_left and @is_heard_in(key.0, id) and @is_stranger_to(key.1, key.0)
    @consents.row(key) == if ends { none } else { (old @consents).row(key) }
  }

  child = @child(id)
  leavers = child.guardians.filter(guardian => not guardians.has(guardian))
  @children.put(id, Child { ..child, guardians })
  for done, leaver in leavers {
    invariant every key: (Text, Text) {
      is_done =
        leavers[..done].has(key.1) and @is_heard_in(key.0, id) and @is_stranger_to(key.1, key.0)
      @consents.row(key) == if is_done { none } else { (old @consents).row(key) }
    }

    ending = @consented_as_stranger(id, leaver)
    spec before = @consents
    for removed, file_id in ending {
      invariant every key: (Text, Text) {
        @consents.row(key)
          == if key.1 == leaver and ending[..removed].has(key.0) { none } else { before.row(key) }
      }

      @consents.remove((file_id, leaver))
    }
  }
}
