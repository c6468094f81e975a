// Works out what an erased compilation can be remade from. That depends on what the collection
// holds now, so it's never stored: another erasure would make it wrong. For a family it's worked
// out from just the files that they may know of, so that it tells them nothing about the others.
import ./access { Viewer }
import ./spans { gaps, Ms, Span }
import ./state { ErasedFile, State }
import ./timeline { Passage, Timeline }

// The parts of a compilation in which no erased child is heard, in the order that they played.
// - `passages` are in files of the collection, so an upload can name them as they are.
// - `lost` are those that no file of the collection holds, by their place in the first recording.
pub data Remake { passages: List<Passage> = [], lost: List<Passage> = [] }

// A file that has the `span` of some recording, starting at its own time `at`.
data Holder { span: Span, file: Text, at: Ms }

// Where the collection has each recording's audio. A recording's holders are in order, and none
// lies within another, so the last one that starts by a given time reaches furthest past it.
pub type Holders { by_recording: Map<Text, List<Holder>> }

pub spec fn Holders.are_fit_for(self, state: State, viewer: Viewer) -> Bool {
  every _, holders in @by_recording {
    every holder in holders { access.is_fair_mention(state, viewer, holder.file) }
  }
}

// Finds the holders of every recording that these files drew on.
pub fn find_holders(state: State, viewer: Viewer, erased_files: [ErasedFile]) -> Holders {
  claim result.are_fit_for(state, viewer)

  var found = Map<Text, List<Holder>>()
  for erased in erased_files {
    for origin in erased.timeline.origins { found[origin.passage.file] = [] }
  }

  for row in state.files.all() {
    origins = row.value().timeline.origins
    is_wanted = origins.any(origin => found.has(origin.passage.file))
    if not (is_wanted and viewer.may_know_of(state, row.key())) { continue }
    for origin in origins {
      edit holders = found.get(origin.passage.file) else continue
      holders.push(Holder { span: origin.passage.span, file: row.key(), at: origin.at })
    }
  }

  for _, edit holders in found { holders = outermost(holders) }
  Holders { by_recording: found }
}

fn outermost(holders: [Holder]) -> List<Holder> {
  claim every holder in result { holders.has(holder) }

  var kept = List<Holder>()
  for holder in holders.sorted_by(it => (it.span.from, -it.span.to)) {
    if holder.span.to > (kept.last()?.span.to else 0) { kept.push(holder) }
  }

  kept
}

// Whether a file plays this passage of a first recording at a time when no erased child is heard.
spec fn is_harmless(state: State, played_in: Timeline, part: Passage) -> Bool {
  any origin in played_in.origins {
    origin.plays_within(part, 0, played_in.duration) and every voice in played_in.voices {
      not state.is_erased(voice.child)
        or origin.plays_within(part, 0, voice.span.from)
        or origin.plays_within(part, voice.span.to, played_in.duration)
    }
  }
}

// `holders` has to have been found for this viewer and compilation.
pub fn remake(state: State, viewer: Viewer, holders: Holders, compilation: ErasedFile) -> Remake {
  proved require holders.are_fit_for(state, viewer)
  claim every passage in result.passages { access.is_fair_mention(state, viewer, passage.file) }
  claim every passage in result.lost { is_harmless(state, compilation.timeline, passage) }

  // A passage whose source is still there is never left out.
  claim every passage in compilation.passages {
    if access.is_fair_mention(state, viewer, passage.file) { result.passages.has(passage) }
  }

  barred = compilation.timeline.voices.filter(voice => state.is_erased(voice.child))
  harmless = gaps(barred.map(voice => voice.span), compilation.timeline.duration)
  var remade = Remake {}, start: Ms = 0
  for passage in compilation.passages {
    invariant every part in remade.lost { is_harmless(state, compilation.timeline, part) }

    played = Span { from: start, to: start + passage.span.length() }
    start = played.to

    // No file of the collection has an erased child, so a source that's still there is harmless.
    if viewer.may_know_of(state, passage.file) {
      remade.passages.push(passage)
      continue
    }

    for span in harmless.filter_map(gap => gap.overlap(played)) {
      for wanted in compilation.timeline.trace(span) { remade.add(holders, wanted) }
    }
  }

  remade
}

// Adds a passage of a first recording, from as few files as will cover it.
fn Remake.add(edit self, all_holders: Holders, wanted: Passage) {
  claim every part in old @passages { @passages.has(part) }
  claim every part in @passages {
    (old @passages).has(part)
      or (all_holders.by_recording.get(wanted.file) is some(found)
        and any holder in found { holder.file == part.file })
  }

  claim every part in @lost {
    (old @lost).has(part)
      or (part.file == wanted.file
        and wanted.span.from <= part.span.from
        and part.span.to <= wanted.span.to)
  }

  holders = all_holders.by_recording.get(wanted.file) else panic("its holders weren't looked for")
  var from = wanted.span.from
  while from < wanted.span.to {
    started = holders.partition_point(it => it.span.from <= from)
    if holders[..started].last() is some(holder) and from < holder.span.to {
      to = min(holder.span.to, wanted.span.to)
      shift = holder.at - holder.span.from
      @passages.push(Passage {
        file: holder.file,
        span: Span { from: from + shift, to: to + shift },
      })

      from = to
    } else {
      to = min(holders.get(started)?.span.from else wanted.span.to, wanted.span.to)
      @lost.push(Passage { file: wanted.file, span: Span { from, to } })
      from = to
    }
  }
}
