// Reads the plan from its file, and saves it there without wiping out what was saved elsewhere.
import file_changes
import io
import json
import ./plan { Plan }

pub data NotOpened { message: LogLine }

// What this window knows of its file.
type Memory =
  // It has never changed the file. If there was none, it started from the sample.
  | opened(plan: Plan, bytes: List<u8>?)
  // The last time that it changed the file, the save succeeded.
  | saved(plan: Plan, bytes: List<u8>)
  // A save failed, but may have changed the file all the same, as when only its last sync failed.
  // So no plan counts as saved, and what was attempted mustn't be taken for another window's work.
  | in_doubt(last_seen: List<u8>?, attempted: List<u8>)

fn Memory.last_seen(self) -> List<u8>? {
  match self {
    :opened(_, bytes) | :in_doubt(bytes, _) => bytes
    :saved(_, bytes) => bytes
  }
}

fn Memory.is_own(self, bytes: List<u8>) -> Bool {
  @last_seen() == bytes or (self is :in_doubt(_, attempted) and attempted == bytes)
}

// These are bytes that this window read or wrote, or tried to write.
spec fn remembers(memory: Memory, found: List<u8>?) -> Bool {
  match memory {
    :opened(_, bytes) => found == bytes
    :saved(_, bytes) => found == bytes
    :in_doubt(last_seen, attempted) => found == last_seen or found == attempted
  }
}

pub type PlanFile { path: Path, memory: Memory, has_last_save_failed: Bool = false }

// Returns the plan that's in the file, or the sample if there's no such file.
pub fn open(path: Path) -> (Plan, PlanFile) {
  bytes = read(path)
  plan = if bytes is some(held) { from_json(held) } else { Plan.sample() }
  (plan, PlanFile { path, memory: :opened(plan, bytes) })
}

// Returns none if there's no such file.
pub fn load(path: Path) -> Plan? { from_json(try read(path)) }

fn read(path: Path) -> List<u8>? {
  io.read(path) catch e {
    if e.reason is :missing { return none }
    fail NotOpened { message: "can't read the plan: {e}" }
  }
}

fn from_json(bytes: [u8]) -> Plan {
  // A field that's unknown is refused, since the next save would drop it.
  json.decode_strict<Plan>(bytes) catch e {
    fail NotOpened { message: "that file doesn't hold a plan: {e}" }
  }
}

pub fn to_json(plan: Plan) -> Text { json.pretty(json.encode(plan)) + "\n" }

// A save that failed is tried again, even if the change that it was for has been undone.
pub fn PlanFile.is_behind(self, plan: Plan) -> Bool {
  match @memory {
    :opened(known, _) | :saved(known, _) => plan != known or @has_last_save_failed
    :in_doubt(_, _) => true
  }
}

// If this succeeds, the file holds the plan, or else this window has changed neither of them. It
// fails with `changed`, and leaves the file alone, if that holds anything but this window's own.
pub fn PlanFile.save(edit self, plan: Plan) {
  save_changes(@path, plan, edit @memory) catch e {
    @has_last_save_failed = true
    fail e
  }

  @has_last_save_failed = false
}

fn save_changes(path: Path, plan: Plan, edit memory: Memory) {
  claim never uses files except [file_changes.snapshot, file_changes.Snapshot.replace_if_unchanged]
  claim before file_changes.Snapshot.replace_if_unchanged(found, _, _, _) {
    found.bytes is none or remembers(old memory, found.bytes)
  }

  // A window that has changed nothing has no work to lose, so it doesn't even look at the file.
  if memory is :opened(opened, _) and plan == opened { return }

  // One that has saved its plan has to look, since the file may have been replaced or deleted.
  found = file_changes.snapshot(path)
  if memory is :saved(saved, _) and plan == saved and holds(found, plan) { return }

  if found.bytes is some(held) {
    if not memory.is_own(held) { fail io.error(path, :changed) }
    if edit memory is :in_doubt(last_seen, _) { last_seen = held }
  }

  bytes = to_json(plan).into_bytes()
  found.replace_if_unchanged(path, bytes) catch e {
    if e.reason is not :changed and not is_unchanged(path, found) {
      memory = :in_doubt(memory.last_seen(), bytes)
    }

    fail e
  }

  memory = :saved(plan, bytes)
}

// It may be spaced in any way.
fn holds(found: file_changes.Snapshot, plan: Plan) -> Bool {
  bytes = found.bytes else return false
  (from_json(bytes) == plan) catch _ { false }
}

// It's false if the file can't be read, since it may then hold anything.
fn is_unchanged(path: Path, since: file_changes.Snapshot) -> Bool {
  (file_changes.snapshot(path).bytes == since.bytes) catch _ { false }
}

pub fn why_not_saved(e: io.Error) -> LogLine {
  if e.reason is :changed { "the file was changed elsewhere" } else { "{e}" }
}
