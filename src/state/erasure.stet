// A guardian's erasure of a child.
part of state

pub fn State.is_erased(self, child: Str) -> Bool {
  @children.get(child)?.status is some(:erased(_))
}

pub spec fn State.hears_erased_child(self, heard: Timeline) -> Bool {
  any voice in heard.voices { @is_erased(voice.child) }
}

pub fn State.has_erased_child(self, heard: Timeline) -> Bool {
  claim result == @hears_erased_child(heard)

  prove every voice in heard.voices { heard.includes(voice.child) }
  heard.children().any(child => @is_erased(child))
}

// Removes an erased file, and bars its audio.
fn State.destroy(edit self, id: Str, audio: attachments.File) {
  @erased_audio.put(audio.sha256, ())
  @shelve(id)
  @files.remove(id)
}

// Removes the child's name, and every file in which they're heard, even one that only a snapshot
// has.
pub fn State.erase(edit self, child: Str, now: Moment) {
  // No file that has the child is left, and every other file is as it was.
  claim every id: Text {
    match (old @files).row(id) {
      some(file) if not file.timeline.includes(child) => identical(@files.row(id), some(file))
      else => @files.row(id) is none
    }
  }

  // Every other file stays in the collection, or out of it, and keeps its consents.
  claim every id: Text {
    @collection.row(id)
      == if (old self).is_heard_in(id, child) { none } else { (old @collection).row(id) }
  }

  claim every key: (Text, Text) {
    @consents.row(key)
      == if (old self).is_heard_in(key.0, child) { none } else { (old @consents).row(key) }
  }

  // The child is erased, and no other child or snapshot is touched.
  claim @is_erased(child) and @children.differs_only_at(old @children, child)
  claim identical(@snapshots, old @snapshots)

  // The report has each file that was taken.
  claim every id: Text {
    if (old @files).row(id) is some(file) and file.timeline.includes(child) {
      @erased_files.row((child, id)) is some(erased)
        and identical(erased.timeline, file.timeline)
        and erased.passages == file.passages
    }
  }

  // Their audio is noted, and nobody else's.
  claim every hash: Text {
    (@erased_audio.row(hash) is not none)
      == ((old @erased_audio).row(hash) is not none or any id: Text {
        (old @files).row(id) is some(file)
          and file.timeline.includes(child)
          and file.audio.sha256 == hash
      })
  }

  affected = @files.all_with_key(it => it.child, child).keys()
  for done, id in affected {
    invariant every other: Text {
      @collection.row(other)
        == if affected[..done].has(other) { none } else { (old @collection).row(other) }
    }

    invariant every key: (Text, Text) {
      @consents.row(key)
        == if affected[..done].has(key.0) { none } else { (old @consents).row(key) }
    }

    invariant every other in affected[..done] {
      if (old @files).row(other) is some(file) {
        @erased_files.row((child, other)) is some(erased)
          and identical(erased.timeline, file.timeline)
          and erased.passages == file.passages
      }
    }

    invariant every hash: Text {
      (@erased_audio.row(hash) is not none)
        == ((old @erased_audio).row(hash) is not none or any other in affected[..done] {
          (old @files).row(other) is some(file) and file.audio.sha256 == hash
        })
    }

    invariant every other: Text {
      if affected[..done].has(other) {
        @files.row(other) is none
      } else {
        identical(@files.row(other), (old @files).row(other))
      }
    }

    AudioFile { kind, uploaded_at, audio, passages, timeline, .. } =
      @files.get(id) else panic("the index only has files that are there")
    @erased_files.insert((child, id), ErasedFile { kind, uploaded_at, passages, timeline })
    @destroy(id, audio)
  }

  if not @is_erased(child) {
    @children.put(child, Child { ..@child(child), status: :erased(now) })
  }
}
