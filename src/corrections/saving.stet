// The change that a correction makes to the stored data. planning.stet works out what that is.
part of state

// Corrects every file that plays the correction's moments, even one that only a snapshot has. It
// fails with a `planning.Refusal`, or returns what it did.
pub fn State.correct(edit self, sent: SentCorrection, traced: Frozen<TracedCorrection>) -> Plan {
  claim if fails { identical(self, old self) }
  claim if succeeds {
    result.follows(old self, traced) and @has_carried_out(old self, result)
  }

  claim if succeeds {
    agreement.erases_whole_copies(result, old self)
      and agreement.keeps_same_children(result, old self)
  }

  claim if succeeds { agreement.keeps_same_times(result, old self) }
  claim if succeeds { result.erases_fairly(old self, traced) }
  claim identical(@children, old @children) and identical(@snapshots, old @snapshots)

  // No consent is left that was given before one of its file's children was added.
  claim every key: (Text, Text) {
    if @consents.row(key) is not none
        and @files.row(key.0) is some(file)
        and (old @files).row(key.0) is some(was) {
      every child: Text {
        was.timeline.includes(child) or not file.timeline.includes(child)
      }
    }
  }

  // Each file that's erased joins its erased children's reports, whose other files are corrected.
  claim if succeeds and not (result.changed.is_empty() and result.erased.is_empty()) {
    every key: (Text, Text) {
      if @joins_report(result.erased, key) {
        identical(@erased_files.row(key)?.timeline, result.erased.get(key.1))
      } else {
        @has_corrected_report(old self, traced, key)
      }
    }
  }

  // It's listed just if it changed or erased a file.
  claim if succeeds {
    number = (old @corrections).size()
    if result.changed.is_empty() and result.erased.is_empty() {
      identical(self, old self)
    } else {
      (old @corrections).row(number) is none
        and @corrections.row(number) == some(sent)
        and @corrections.differs_only_at(old @corrections, number)
        and identical(@traced_corrections.row(number), some(traced))
    }
  }

  plan = planning.plan(self, traced)
  if plan.changed.is_empty() and plan.erased.is_empty() { return plan }

  @correct_reports(traced)
  @correct_files(plan.changed)
  @erase_late(plan.erased)
  number = @corrections.size()
  @corrections.insert(number, sent)
  @traced_corrections.put(number, traced)
  plan
}

// Whether the plan's files have been corrected or erased, and every other is as it was.
spec fn State.has_carried_out(self, before: State, plan: Plan) -> Bool {
  (every id: Text {
    if plan.erased.has(id) {
      @files.row(id) is none and @collection.row(id) is none
    } else {
      @has_corrected_file(before, plan.changed, id)
        and @collection.row(id) == before.collection.row(id)
    }
  })
    and (every key: (Text, Text) {
      @consents.row(key)
        == if plan.erased.has(key.0) or before.ends_consent(plan.changed, key) {
          none
        } else {
          before.consents.row(key)
        }
    })
    and @has_barred(before, plan.erased)
}

spec fn State.has_corrected_file(self, before: State, changed: Timelines, id: Text) -> Bool {
  if changed.get(id) is some(timeline) and before.files.row(id) is some(file) {
    identical(@files.row(id), some(AudioFile { ..file, timeline }))
  } else {
    identical(@files.row(id), before.files.row(id))
  }
}

// Whether the consent's file gains a child, or is left with none of its giver's.
spec fn State.ends_consent(self, changed: Timelines, key: (Text, Text)) -> Bool {
  changed.get(key.0) is some(timeline)
    and @files.row(key.0) is some(file)
    and ((any child: Text {
      timeline.includes(child) and not file.timeline.includes(child)
    }) or every voice in timeline.voices { not @is_guardian_of(key.1, voice.child) })
}

// Whether these files' audio has been noted as erased, and nobody else's.
spec fn State.has_barred(self, before: State, erased: Timelines) -> Bool {
  every hash: Text {
    (@erased_audio.row(hash) is not none)
      == (before.erased_audio.row(hash) is not none or any id: Text {
        erased.has(id) and before.files.row(id) is some(file) and file.audio.sha256 == hash
      })
  }
}

spec fn State.has_corrected_report(
  self,
  before: State,
  traced: TracedCorrection,
  key: (Text, Text),
) -> Bool {
  match before.erased_files.row(key) {
    some(was) => @erased_files.row(key) is some(now) and traced.turns(was.timeline, now.timeline)
    none => @erased_files.row(key) is none
  }
}

// A remake is worked out from who was heard when in the erased compilation.
fn State.correct_reports(edit self, traced: TracedCorrection) {
  claim identical(self, State { ..old self, erased_files: @erased_files })
  claim every key: (Text, Text) { @has_corrected_report(old self, traced, key) }

  keys = @erased_files.all().keys()
  for done, next in keys {
    invariant every key: (Text, Text) {
      if keys[..done].has(key) and (old @erased_files).row(key) is some(was) {
        @erased_files.row(key) is some(now) and traced.turns(was.timeline, now.timeline)
      } else {
        identical(@erased_files.row(key), (old @erased_files).row(key))
      }
    }

    erased = @erased_files.get(next) else panic("the key was just listed")
    corrected = traced.applied_to(erased.timeline) else continue
    @erased_files.put(next, ErasedFile { ..erased, timeline: Frozen.of(corrected) })
  }
}

// Gives these files their corrected timelines, and ends the consents that no longer stand.
fn State.correct_files(edit self, changed: Timelines) {
  claim identical(self, State { ..old self, files: @files, consents: @consents })
  claim every id: Text { @has_corrected_file(old self, changed, id) }
  claim every key: (Text, Text) {
    @consents.row(key)
      == if (old self).ends_consent(changed, key) { none } else { (old @consents).row(key) }
  }

  for next, timeline in changed {
    invariant every id: Text {
      if _rest.has(id) {
        identical(@files.row(id), (old @files).row(id))
      } else {
        @has_corrected_file(old self, changed, id)
      }
    }

    invariant every key: (Text, Text) {
      @consents.row(key)
        == if not _rest.has(key.0) and (old self).ends_consent(changed, key) {
          none
        } else {
          (old @consents).row(key)
        }
    }

    was = @files.get(next) else panic("a plan only has files that are there")
    file = AudioFile { ..was, timeline }
    if file.has_child_beyond(was) {
      _ = @consents.remove_range(:under(next))
    } else {
      @end_strangers_consents(next, file)
    }

    @files.put(next, file)
  }
}

// Ends the consents to a file of those who are guardians of no child in it.
fn State.end_strangers_consents(edit self, id: Str, file: AudioFile) {
  claim identical(self, State { ..old self, consents: @consents })
  claim every key: (Text, Text) {
    is_stranger = every voice in file.timeline.voices { not @is_guardian_of(key.1, voice.child) }
    @consents.row(key) == if key.0 == id and is_stranger { none } else { (old @consents).row(key) }
  }

  given = @consents.keys_in(:under(id))
  for done, next in given {
    invariant every key: (Text, Text) {
      is_stranger = every voice in file.timeline.voices {
        not (old self).is_guardian_of(key.1, voice.child)
      }

      @consents.row(key)
        == if given[..done].has(key) and is_stranger { none } else { (old @consents).row(key) }
    }

    if not @is_guardian_in(next.1, file) { @consents.remove(next) }
  }
}

// Does to these files what their children's erasures would have done, had they been noted like
// this.
fn State.erase_late(edit self, erased: Timelines) {
  claim identical(@children, old @children) and identical(@snapshots, old @snapshots)
  claim identical(@corrections, old @corrections)
  claim @has_barred(old self, erased)
  claim every id: Text {
    if erased.has(id) {
      @files.row(id) is none and @collection.row(id) is none
    } else {
      identical(@files.row(id), (old @files).row(id))
        and @collection.row(id) == (old @collection).row(id)
    }
  }

  claim every key: (Text, Text) {
    @consents.row(key) == if erased.has(key.0) { none } else { (old @consents).row(key) }
  }

  claim every key: (Text, Text) {
    if @joins_report(erased, key) {
      identical(@erased_files.row(key)?.timeline, erased.get(key.1))
    } else {
      identical(@erased_files.row(key), (old @erased_files).row(key))
    }
  }

  for next, timeline in erased {
    invariant every key: (Text, Text) {
      if (old self).joins_report(erased, key) and not _rest.has(key.1) {
        identical(@erased_files.row(key)?.timeline, erased.get(key.1))
      } else {
        identical(@erased_files.row(key), (old @erased_files).row(key))
      }
    }

    invariant every id: Text {
      if erased.has(id) and not _rest.has(id) {
        @files.row(id) is none and @collection.row(id) is none
      } else {
        identical(@files.row(id), (old @files).row(id))
          and @collection.row(id) == (old @collection).row(id)
      }
    }

    invariant every key: (Text, Text) {
      @consents.row(key)
        == if erased.has(key.0) and not _rest.has(key.0) { none } else { (old @consents).row(key) }
    }

    invariant every hash: Text {
      (@erased_audio.row(hash) is not none)
        == ((old @erased_audio).row(hash) is not none or any id: Text {
          erased.has(id)
            and not _rest.has(id)
            and (old @files).row(id) is some(file)
            and file.audio.sha256 == hash
        })
    }

    AudioFile { kind, uploaded_at, audio, passages, .. } =
      @files.get(next) else panic("a plan only has files that are there")
    @add_to_reports(next, ErasedFile { kind, uploaded_at, passages, timeline })
    @destroy(next, audio)
  }
}

fn State.add_to_reports(edit self, id: Str, erased: ErasedFile) {
  claim identical(self, State { ..old self, erased_files: @erased_files })
  claim every key: (Text, Text) {
    if key.1 == id and erased.timeline.includes(key.0) and @is_erased(key.0) {
      identical(@erased_files.row(key), some(erased))
    } else {
      identical(@erased_files.row(key), (old @erased_files).row(key))
    }
  }

  children = erased.timeline.children().keys()
  for done, child in children {
    invariant every key: (Text, Text) {
      if key.1 == id and children[..done].has(key.0) and (old self).is_erased(key.0) {
        identical(@erased_files.row(key), some(erased))
      } else {
        identical(@erased_files.row(key), (old @erased_files).row(key))
      }
    }

    if @is_erased(child) { @erased_files.put((child, id), erased) }
  }
}

// Whether the key is that of an erased child and one of these files that they're heard in.
spec fn State.joins_report(self, erased: Timelines, key: (Text, Text)) -> Bool {
  erased.get(key.1) is some(timeline) and timeline.includes(key.0) and @is_erased(key.0)
}
