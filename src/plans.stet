// Works out what a correction would do to the kept files, or why it can't be made.
import ./amendments { Amendment }
import ./state { State }
import ./timeline { Timeline }

// The corrected timelines of the files that would stay, and of those that would be erased. Each
// map is oldest first, and neither has a file whose notes would be as they were.
pub data Plan { changed: Map<Text, Frozen<Timeline>>, erased: Map<Text, Frozen<Timeline>> }

pub type Refusal = no_child | too_many_parts | other_children(file: Text)

pub fn plan(state: State, amendment: Amendment) -> Plan {
  var made = Plan { changed: Map(), erased: Map() }, has_too_many_parts = false
  for row in state.files.all() {
    file = row.value()
    amended = amendment.applied_to(file.timeline) else continue
    if state.has_erased_child(amended) {
      made.erased[row.key()] = Frozen.of(amended)
    } else if file.kind is :recording and amended.voices.is_empty() {
      fail Refusal.no_child
    } else if amended.has_too_many_parts() {
      has_too_many_parts = true  // A later file's `no_child` would come first.
    } else {
      made.changed[row.key()] = Frozen.of(amended)
    }
  }

  if has_too_many_parts { fail Refusal.too_many_parts }
  if (made.copy_of_erased(state) else made.copy_that_parts(state)) is some(id) {
    fail Refusal.other_children(id)
  }

  made
}

// Returns a file that would stay, though its bytes would be newly erased.
fn Plan.copy_of_erased(self, state: State) -> Text? {
  var hashes = Set<Text>()
  for row in state.files.all() {
    if @erased.has(row.key()) { hashes.add(row.value().audio.sha256) }
  }

  for row in state.files.all() {
    hash = row.value().audio.sha256
    if hashes.has(hash) and not @erased.has(row.key()) and not state.erased_audio.has(hash) {
      return row.key()
    }
  }

  none
}

// A file that would stay, with its timeline before and after.
data Stayer { id: Text, before: Frozen<Timeline>, after: Frozen<Timeline> }

// Returns one of two files that have the same bytes, and would stop having the same children. If
// one of them would keep its children, it's that one.
fn Plan.copy_that_parts(self, state: State) -> Text? {
  // Each file is compared with the first that had the same bytes and children. Only data from an
  // earlier release has several of those for one hash.
  var firsts = Map<Text, List<Stayer>>()
  for row in state.files.all() {
    (id, file) = (row.key(), row.value())
    if @erased.has(id) { continue }
    stayer = Stayer { id, before: file.timeline, after: @changed.get(id) else file.timeline }
    edit copies = firsts.get_or_insert(file.audio.sha256, [])
    first = copies.first_where(it => it.before.has_same_children(stayer.before)) else {
      copies.push(stayer)
      continue
    }

    if not first.after.has_same_children(stayer.after) {
      return if first.after.has_same_children(first.before) { first.id } else { id }
    }
  }

  none
}
