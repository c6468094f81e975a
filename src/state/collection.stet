// The collection and its snapshots, which between them hold every file that is kept.
part of state

spec fn State.is_held(self, id: Text) -> Bool {
  @collection.row(id) is not none or any key: Text {
    @snapshots.row(key) is some(snapshot) and snapshot.files.has(id)
  }
}

// Returns those of these files that are in neither the collection nor a snapshot.
fn State.unheld(self, ids: [Text]) -> List<Text> {
  claim every id in result { not @is_held(id) }

  // With many files, searching one snapshot at a time is far faster than one file at a time.
  var loose = ids.filter(id => not @collection.has(id))
  snapshots = @snapshots.all().values()
  for done, snapshot in snapshots {
    invariant every id in loose {
      @collection.row(id) is none
        and every searched in snapshots[..done] { not searched.files.has(id) }
    }

    loose.retain(id => not snapshot.files.has(id))
  }

  loose
}

// Nobody can withdraw a consent to a file that isn't in the collection, so they all end here.
pub fn State.shelve(edit self, id: Str) {
  claim every key: (Text, Text) {
    @consents.row(key) == if key.0 == id { none } else { (old @consents).row(key) }
  }

  claim @collection.row(id) is none and @collection.differs_only_at(old @collection, id)

  @collection.remove(id)
  _ = @consents.remove_range(:under(id))
}

// Deletes for good those of these files that nothing holds any longer.
pub fn State.drop_unheld(edit self, ids: [Text]) {
  for id in @unheld(ids.filter(it => @files.has(it))) { @files.remove(id) }
}

// Whether the snapshot names every file of the collection, and no other.
fn State.is_captured_by(self, snapshot: Snapshot) -> Bool {
  claim result == every id: Text { snapshot.files.has(id) == (@collection.row(id) is not none) }

  snapshot.files.all(id => @collection.has(id))
    and @collection.all().keys().all(id => snapshot.files.has(id))
}

pub fn State.take_snapshot(edit self, id: Str, taken_by: Str, taken_at: Moment) {
  files = Frozen.of(Set.of(@collection.all().keys()))
  @snapshots.insert(id, Snapshot { taken_at, taken_by, files })
}

// The collection is first put in a new snapshot, `undo_id`, so that newer files aren't lost.
pub fn State.restore(edit self, snapshot: Snapshot, undo_id: Str, by: Str, now: Moment) {
  // The collection is then the snapshot's files that are still kept, and no file is added or lost.
  claim every id: Text {
    (@collection.row(id) is not none) == (snapshot.files.has(id) and @files.row(id) is not none)
  }

  claim identical(@files, old @files)

  // A file that stays keeps its consents. One that leaves loses them, and none comes back.
  claim every key: (Text, Text) {
    has_left = (old @collection).row(key.0) is not none and @collection.row(key.0) is none
    @consents.row(key) == if has_left { none } else { (old @consents).row(key) }
  }

  // What was the collection is in a new snapshot, and the others are as they were.
  claim (old @snapshots).row(undo_id) is none
    and @snapshots.differs_only_at(old @snapshots, undo_id)
  claim @snapshots.row(undo_id) is some(undo) and every id: Text {
    undo.files.has(id) == ((old @collection).row(id) is not none)
  }

  @take_snapshot(undo_id, by, now)
  in_use = @collection.all().keys()
  for done, id in in_use {
    invariant every key: (Text, Text) {
      has_left = in_use[..done].has(key.0)
        and not (snapshot.files.has(key.0) and @files.row(key.0) is not none)
      @consents.row(key) == if has_left { none } else { (old @consents).row(key) }
    }

    invariant every other: Text {
      if @collection.row(other) is not none {
        in_use[done..].has(other) or (snapshot.files.has(other) and @files.row(other) is not none)
      }
    }

    if not (snapshot.files.has(id) and @files.has(id)) { @shelve(id) }
  }

  for id in snapshot.files {
    if @files.has(id) and not @collection.has(id) { @collection.insert(id, ()) }
  }
}
