import ../samples { span_of, voice, voice_of }
import ../spans { max_duration }
import ../timeline { Cut }

fn cut(source: Timeline, spans: [Span]) -> Timeline {
  timeline.assemble(spans.map(span => Cut { source: Frozen.of(source), span }))
    else panic("too long")
}

fn trace_through(files: [Timeline], add: [Voice], remove: [Voice]) -> TracedCorrection {
  trace(files.map(file => Frozen.of(file)), add, remove)
}

test "a correction joins up the stretches of the children that it changes, and no others" {
  heard: List<Voice> = [
    voice("ann", 5, 9),
    voice("bo", 0, 4),
    voice("ann", 0, 5),
    voice("bo", 6, 9),
  ]
  duet = Timeline.of_recording("duet", 9, heard)
  traced = trace_through([duet], [voice("bo", 3, 6), voice("ann", 4, 6)], [voice("cy", 0, 9)])
  expect traced.applied_to(duet)?.voices
    == [voice("ann", 5, 9), voice("ann", 0, 5), voice("bo", 0, 9)]
}

test "copies are corrected at the same times, as far as they last" {
  [short, named, long] = [("short", 3), ("named", 6), ("long", 9)].map(((id, duration)) => {
    Timeline.of_recording(id, duration, [])
  }) else panic("there are three")

  traced = trace_through([short, named, long], [voice("cy", 1, 2), voice("cy", 3, 6)], [])
  expect traced.applied_to(short)?.voices == [voice("cy", 1, 2)]
  expect traced.applied_to(long)?.voices == [voice("cy", 1, 2), voice("cy", 3, 6)]
}

test "a correction reaches the last millisecond of a day" {
  day = max_duration
  whole = Timeline.of_recording("day", day, [voice("ann", 0, day)])
  traced = trace_through([whole], [voice("bo", day - 1, day)], [voice("ann", 1, day)])
  expect traced.applied_to(whole)?.voices == [voice("bo", day - 1, day), voice("ann", 0, 1)]
}

type Time = Int where 0 <= it <= 7
type Ends = List<(Time, Time)>
type Notes = List<(Bool, Time, Time)>

fn voices_of(notes: Notes) -> List<Voice> {
  notes.map(((is_ann, one, other)) => voice_of(is_ann, one, other))
}

fn has(voices: [Voice], child: Str, time: Int) -> Bool {
  voices.any(it => it.child == child and it.span.from <= time < it.span.to)
}

// The recording's time for each millisecond of a file that's cut from it.
fn moments_played(spans: [Span]) -> List<Int> {
  spans.flat_map(span => List.filled_by(span.length(), at => span.from + at))
}

test "a correction of one file changes just its moments in another" (
  heard: Notes,
  add: Notes,
  remove: Notes,
  named_ends: Ends,
  other_ends: Ends,
) {
  recording = Timeline.of_recording("duet", 8, voices_of(heard))
  named = named_ends.map(((one, other)) => span_of(one, other))
  spans = other_ends.map(((one, other)) => span_of(one, other))
  file = cut(recording, spans)
  corrected =
    trace_through([cut(recording, named)], voices_of(add), voices_of(remove)).applied_to(file)

  var is_changed = false
  for time, moment in moments_played(spans) {
    for child in ["ann", "bo"] {
      var is_added = false, is_removed = false
      for named_time, played in moments_played(named) {
        if played == moment and has(voices_of(add), child, named_time) { is_added = true }
        if played == moment and has(voices_of(remove), child, named_time) { is_removed = true }
      }

      was_heard = has(recording.voices, child, moment)
      is_heard = has((corrected else file).voices, child, time)
      expect is_heard == (is_added or (was_heard and not is_removed))
      if is_heard != was_heard { is_changed = true }
    }
  }

  expect (corrected is not none) == is_changed
}
