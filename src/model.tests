// Compares the server with a plain model of SPEC.md, in which a file is a list of its milliseconds
// and a snapshot is a full copy of the collection. The model calls none of the server's code.
import sim
import server/scenarios { Reply, start, wait }
import ./scenes {
  audio_of, created, is_on_disk, join, Library, open_library, outcome, passages_at, Person, refusal,
  restart, with_server,
}

const recording_length = 8

// One millisecond of a first recording, and the children who are heard in it. A title stands for
// the bytes, so it's what names a recording, however often that was uploaded.
data Instant { recording: Text, time: Int, children: Set<Int> }

fn Instant.moment(self) -> (Text, Int) { (@recording, @time) }

type Kind = recording | excerpt | compilation

data Tape { id: Text, title: Text, kind: Kind, instants: List<Instant> }

fn Tape.moments(self) -> List<(Text, Int)> { @instants.map(it => it.moment()) }

fn Tape.children(self) -> Set<Int> { Set.of(@instants.flat_map(it => it.children.keys())) }

type Model {
  library: Library,
  children: List<Text>,
  parents: List<Person>,          // Everyone who may be named as a guardian.
  guardians: List<List<Person>>,  // By child.
  uploaded: List<Tape> = [],
  collection: List<Tape> = [],
  snapshots: List<(Text, List<Tape>)> = [],
  consents: Set<(Text, Text)> = Set(),   // By file and guardian.
  erased: Map<Int, List<Tape>> = Map(),  // By child.
}

fn pick(count: Int) -> Int { Sim.below(count) }

fn pick_span(length: Int) -> (Int, Int) {
  from = pick(length)
  (from, from + 1 + pick(length - from))
}

fn Model.kept(self) -> List<Tape> { @uploaded.filter(it => @holds(it.id)) }

// Whether the two files can't both be kept.
fn are_at_odds(one: Tape, other: Tape) -> Bool {
  if one.title == other.title and one.children() != other.children() { return true }
  for time, own in one.instants {
    for other_time, others in other.instants {
      is_same_sound =
        own.moment() == others.moment() or (one.title == other.title and time == other_time)
      if is_same_sound and own.children != others.children { return true }
    }
  }

  false
}

// Checks the reply to an upload, and keeps the file unless it had to be refused.
fn Model.take_in(edit self, reply: Reply, title: Str, kind: Kind, instants: [Instant]) {
  var tape = Tape { id: "", title, kind, instants }
  rivals = @kept().filter(it => are_at_odds(it, tape))
  if tape.children().any(child => @erased.has(child)) {
    expect refusal(reply) == "409 child_erased"
  } else if @erased.any((_, tapes) => tapes.any(it => it.title == title)) {
    expect refusal(reply) == "409 audio_erased"
  } else if not rivals.is_empty() {
    expect refusal(reply) == "409 other_children"
    expect rivals.any(it => it.id == reply.text_at("file"))
  } else {
    tape.id = created(reply)
    @uploaded.push(tape)
    @collection.push(tape)
  }
}

// A child, and when they start and stop.
type Note = (Int, Int, Int)

fn pick_note(length: Int) -> Note {
  (from, to) = pick_span(length)
  (pick(3), from, to)
}

fn Model.record_as(edit self, title: Str, length: Int, notes: [Note]) {
  var instants = List.filled_by(length, time => Instant { recording: title, time, children: Set() })
  var path = "/recordings?title={title}&duration_ms={length}"
  for (child, from, to) in notes {
    path += "&heard={@children[child]}:{from}-{to}"
    for time in from..to { instants[time].children.add(child) }
  }

  @take_in(@library.val.upload(path, title), title, :recording, instants)
}

fn Model.record(edit self) {
  notes = List.filled_by(1 + pick(3), _ => pick_note(recording_length))
  @record_as("tape{@uploaded.size}", recording_length, notes)
}

fn Model.cut(edit self) {
  if @collection.is_empty() { return }
  var instants = List<Instant>(), passages = List<Text>()
  for _ in 0..=pick(3) {
    source = @collection[pick(@collection.size)]
    (from, to) = pick_span(source.instants.size)
    passages.push("{source.id}:{from}-{to}")
    instants.extend(source.instants[from..to])
  }

  // Some have another file's bytes.
  title = if pick(8) == 0 {
    copy @uploaded[pick(@uploaded.size)].title
  } else {
    "tape{@uploaded.size}"
  }

  val = copy @library.val
  reply = if passages.size == 1 {
    val.excerpt(title, passages[0])
  } else {
    val.compile(title, passages)
  }

  @take_in(reply, title, if passages.size == 1 { :excerpt } else { :compilation }, instants)
}

// Uploads the bytes of any file again, even one that has gone, as a recording that may be noted as
// shorter or longer. It has the same notes, a millisecond at a time, but often with a slip.
fn Model.record_again(edit self) {
  originals = if pick(3) == 0 { @uploaded } else { @uploaded.filter(it => it.kind is :recording) }
  tape = copy originals[pick(originals.size)]
  length = max(1, tape.instants.size - 1 + pick(3))
  var notes = List<Note>()
  for time, instant in tape.instants.first_items(length) {
    for child in instant.children { notes.push((child, time, time + 1)) }
  }

  match pick(8) {
    0 => notes = tape.children().keys().map(child => (child, 0, length))
    1 => notes.push(pick_note(length))
    2 | 3 if not notes.is_empty() => _ = notes.remove(pick(notes.size))
    else => {}
  }

  if not notes.is_empty() { @record_as(tape.title, length, notes) }
}

// A child, in one millisecond of a first recording.
type Marks = Set<(Int, Text, Int)>

fn Tape.corrected(self, added: Marks, removed: Marks) -> Tape {
  var tape = copy self
  for edit instant in tape.instants {
    for child in 0..3 {
      mark = (child, copy instant.recording, instant.time)
      if removed.has(mark) { _ = instant.children.swap_remove(child) }
      if added.has(mark) { instant.children.add(child) }
    }
  }

  tape
}

// Makes up some entries for a file, and returns them with what they name in it and its copies.
fn Model.pick_entries(self, named: Tape, count: Int) -> (List<Text>, Marks) {
  var entries = List<Text>(), marks = Set<(Int, Text, Int)>()
  for _ in 0..count {
    (child, is_throughout) = (pick(3), pick(3) == 0)
    (from, to) = if is_throughout {
      (0, named.instants.size)
    } else {
      pick_span(named.instants.size)
    }

    entries.push(if is_throughout { @children[child] } else { "{@children[child]}:{from}-{to}" })
    for tape in @kept().filter(it => it.title == named.title) {
      for time, instant in tape.instants {
        if from <= time < to { marks.add((child, instant.recording, instant.time)) }
      }
    }
  }

  (entries, marks)
}

fn Model.correct(edit self) {
  kept = @kept()
  if kept.is_empty() { return }
  (named, adds) = (copy kept[pick(kept.size)], pick(3))
  (add, added) = @pick_entries(named, adds)
  (remove, removed) = @pick_entries(named, if adds == 0 { 1 + pick(3) } else { pick(3) })
  previewed = @library.cora.preview(named.id, add, remove)
  reply = @library.cora.correct(named.id, add, remove)
  expect reply.status() == previewed.status() and reply.body == previewed.body

  after = kept.map(it => it.corrected(added, removed))
  going = after.filter(it => it.children().any(child => @erased.has(child)))
  staying = after.filter(it => not going.has(it))
  if staying.any(it => it.kind is :recording and it.children().is_empty()) {
    expect reply.text_at("error") == "no_child"
    return
  }

  at_odds = staying.filter(one => after.any(other => are_at_odds(one, other)))
  if not at_odds.is_empty() {
    expect reply.text_at("error") == "other_children"
    expect at_odds.any(it => it.id == reply.text_at("file"))
    return
  }

  changed = staying.filter(it => not kept.has(it))
  expect outcome(reply) == (changed.map(it => it.id), going.map(it => it.id))
  if after == kept { return }
  for at, tape in after {
    if not kept[at].children().has_all(tape.children()) {
      @consents.retain(((file, _)) => file != tape.id)
    }

    @end_strangers_consents(tape)
  }

  gone = going.map(it => it.id)
  correct_tapes(edit @uploaded, added, removed, [])
  correct_tapes(edit @collection, added, removed, gone)
  for edit snapshot in @snapshots { correct_tapes(edit snapshot.1, added, removed, gone) }
  for child, edit tapes in @erased {
    ids = (tapes + going.filter(it => it.children().has(child))).map(it => it.id)
    tapes = @uploaded.filter(it => ids.has(it.id))
  }
}

fn correct_tapes(edit tapes: List<Tape>, added: Marks, removed: Marks, gone: [Text]) {
  tapes = tapes.filter(it => not gone.has(it.id)).map(it => it.corrected(added, removed))
}

fn Model.holds(self, id: Str) -> Bool {
  @collection.any(it => it.id == id) or @snapshots.any(((_, tapes)) => tapes.any(it => it.id == id))
}

fn Model.erase(edit self, child: Int) {
  expect @guardians[child][0].erase(@children[child]).status() == 200
  if @erased.has(child) { return }

  // No file is left that plays a moment at which any kept file noted the child.
  noted = @kept().flat_map(it => it.instants).filter(it => it.children.has(child))
  left = @library.cora.listed("/files")
  for tape in @uploaded.filter(it => left.has(it.id)) {
    expect not noted.any(it => tape.moments().has(it.moment()))
  }

  @erased[child] = @kept().filter(it => it.children().has(child))
  @collection.retain(it => not it.children().has(child))
  for edit snapshot in @snapshots { snapshot.1.retain(it => not it.children().has(child)) }
}

fn Model.restore(edit self) {
  if @snapshots.is_empty() { return }
  (id, tapes) = copy @snapshots[pick(@snapshots.size)]
  @snapshots.push((@library.cora.restore(id).text_at("undo_snapshot"), @collection))
  @collection = tapes
}

fn Model.delete_snapshot(edit self) {
  if @snapshots.is_empty() { return }
  (id, _) = @snapshots.remove(pick(@snapshots.size))
  expect @library.cora.client.delete("/snapshots/{id}").status() == 204
}

fn Model.delete_file(edit self) {
  if @collection.is_empty() { return }
  expect @library.cora.delete(@collection.remove(pick(@collection.size)).id).status() == 204
}

fn Model.guardians_in(self, tape: Tape) -> List<Person> {
  tape.children().keys().flat_map(child => @guardians[child])
}

// Each guardian of one file's children makes up their mind, and most consent.
fn Model.ask_guardians(edit self) {
  if @collection.is_empty() { return }
  tape = copy @collection[pick(@collection.size)]
  for guardian in @guardians_in(tape) {
    if pick(5) > 0 {
      expect guardian.consent(tape.id).status() == 204
      @consents.add((tape.id, guardian.id))
    } else {
      expect guardian.withdraw(tape.id).status() == 204
      _ = @consents.swap_remove((tape.id, guardian.id))
    }
  }
}

fn Model.change_guardians(edit self) {
  var others = copy @parents, chosen = List<Person>()
  for _ in 0..=pick(3) { chosen.push(others.remove(pick(others.size))) }
  child = pick(3)
  @library.cora.set_guardians(@children[child], chosen)
  @guardians[child] = chosen
  for tape in copy @collection { @end_strangers_consents(tape) }
}

fn Model.end_strangers_consents(edit self, tape: Tape) {
  guardians = @guardians_in(tape).map(it => it.id)
  @consents.retain(((file, giver)) => file != tape.id or guardians.has(giver))
}

fn Model.step(edit self) {
  match pick(31) {
    0..=2 => @record()
    3..=10 => @cut()
    11 | 12 => @snapshots.push((@library.cora.snapshot(), @collection))
    13 => @restore()
    14 => @delete_snapshot()
    15 | 16 => @delete_file()
    17..=20 => @ask_guardians()
    21 | 22 => @change_guardians()
    23 => @record_again()
    24..=29 => @correct()
    else => @erase(pick(3))
  }

  in_use = @collection.map(it => it.id)
  @consents.retain(((file, _)) => in_use.has(file))
  expect @library.cora.listed("/files") == in_use
}

fn Model.check_listening(self, listener: Person) {
  for tape in @uploaded {
    (reply, guardians) = (listener.listen(tape.id), @guardians_in(tape))
    if not (@collection.has(tape) and guardians.has(listener)) {
      expect reply.status() == 404
    } else if tape.children().size == 1 or guardians.all(it => @consents.has((tape.id, it.id))) {
      expect reply.body == audio_of(tape.title)
    } else {
      expect reply.status() == 403 and waits_in(reply) == @waits(tape, listener)
    }
  }
}

// Each child's id, with those of their guardians.
type Waits = List<(Text, List<Text>)>

fn Model.waits(self, tape: Tape, viewer: Person) -> Waits {
  var waits: Waits = []
  for child, guardians in @guardians {
    missing = guardians.map(it => it.id).filter(id => not @consents.has((tape.id, id)))
    is_needed = tape.children().size > 1 and tape.children().has(child)
    is_shown = viewer == @library.val or guardians.has(viewer)
    if is_needed and is_shown and not missing.is_empty() { waits.push((@children[child], missing)) }
  }

  waits
}

fn waits_in(reply: Reply) -> Waits {
  List.filled_by(reply.int_at("waiting_for.size"), at => {
    path = "waiting_for.{at}.guardians"
    guardians = List.filled_by(reply.int_at("{path}.size"), n => reply.text_at("{path}.{n}.id"))
    (reply.text_at("waiting_for.{at}.child"), guardians)
  })
}

// Returns each millisecond of these passages, as the one of these files that it's in, and its time.
fn locate(passages: [Text], tapes: [Tape]) -> List<(Tape, Int)> {
  passages.flat_map(passage => {
    [id, first, last] = passage.replace(":", "-").split('-').list() else panic("not a passage")
    tape = tapes.first_where(it => it.id == id) else panic("a listed file isn't there")
    (from, to) = (first.to_int() else panic("no start"), last.to_int() else panic("no end"))
    List.filled_by(to - from, at => (copy tape, from + at))
  })
}

// Returns the moments that these passages of these files play.
fn play(passages: [Text], tapes: [Tape]) -> List<(Text, Int)> {
  locate(passages, tapes).map(((tape, time)) => tape.instants[time].moment())
}

fn Model.check_reports(self) {
  recordings = @uploaded.filter(it => it.kind is :recording)
  for child, tapes in @erased {
    path = "/children/{@children[child]}/erasure"
    expect @library.val.listed(path) == tapes.map(it => it.id)
    report = @library.val.client.get(path)
    for at, tape in tapes {
      if tape.kind is not :compilation { continue }
      harmless = tape.instants
        .filter(it => not it.children.any(heard => @erased.has(heard)))
        .map(it => it.moment())
      left = @collection.flat_map(it => it.moments())
      expect play(passages_at(report, "items.{at}.remake.passages"), @collection)
        == harmless.filter(it => left.has(it))

      // `lost` may name any copy of a recording, even one that was noted as shorter.
      lost = locate(passages_at(report, "items.{at}.remake.lost"), recordings)
      expect lost.map(((named, time)) => (copy named.title, time))
        == harmless.filter(it => not left.has(it))

      // A guardian's report has only what's in their own children's files.
      guardian = @guardians[child][0]
      own = @collection.filter(it => @guardians_in(it).has(guardian))
      expect play(passages_at(guardian.client.get(path), "items.{at}.remake.passages"), own)
        == harmless.filter(it => own.any(kept => kept.moments().has(it)))
    }
  }
}

fn Model.check_notes(self) {
  for tape in @collection {
    reply = @library.val.client.get("/files/{tape.id}")
    var heard = List.filled(tape.instants.size, Set<Int>())
    for at in 0..reply.int_at("heard.size") {
      child = @children.find(reply.text_at("heard.{at}.child")) else panic("not a child")
      for time in reply.int_at("heard.{at}.from_ms")..reply.int_at("heard.{at}.to_ms") {
        heard[time].add(child)
      }
    }

    expect heard == tape.instants.map(it => it.children)
    expect waits_in(reply) == @waits(tape, @library.val)
    expect waits_in(reply).is_empty() == (reply.json_at("is_shareable") == "true")
    for guardian in @guardians_in(tape) {
      seen = guardian.client.get("/files/{tape.id}")
      expect (seen.json_at("you_consent") == "true") == @consents.has((tape.id, guardian.id))
      expect waits_in(seen) == @waits(tape, guardian)
    }
  }
}

fn Model.check_all(self) {
  @check_notes()
  @check_reports()
  @check_listening(@guardians[pick(3)][0])
  wait(2s)
  for tape in @uploaded {
    expect is_on_disk(tape.title) == @uploaded.any(it => it.title == tape.title and @holds(it.id))
  }
}

fn new_model() -> Model {
  library = open_library()
  Library { cora, pat, pam, quinn, ann, bo, .. } = library

  // Cy is Bo's brother, and has a second guardian.
  rae = join("rae")
  cy = cora.register("Cy", [rae, quinn])
  Model {
    library,
    children: [ann, bo, cy],
    parents: [pat, pam, quinn, rae],
    guardians: [[pat, pam], [quinn], [rae, quinn]],
  }
}

test "the server agrees with a plain model" (_run: u32) with scenarios {
  set_time_limit(5m)
  with_server(() => {
    var model = new_model()
    for _ in 0..3 { model.record() }
    for _ in 0..39 { model.step() }
    model.check_all()

    model.erase(pick(3))
    restart()
    for _ in 0..9 { model.step() }
    model.check_all()
  })
}

// The test above seldom cuts from two copies of one recording.
test "the server agrees with the model when recordings keep being uploaded again" (_run: u32)
    with scenarios {
  set_time_limit(5m)
  with_server(() => {
    var model = new_model()
    for _ in 0..2 { model.record() }
    for _ in 0..30 {
      match pick(10) {
        0..=2 => model.record_again()
        3..=5 => model.cut()
        6 | 7 => model.delete_file()
        else => model.correct()
      }
    }

    model.check_notes()
    model.erase(pick(3))
    model.check_reports()
    for _ in 0..3 { model.correct() }
    model.check_all()
  })
}
