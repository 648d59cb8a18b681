// The working file, and its backups. Each is written whole and ends with a checksum, and runs take
// turns to change the working file.
import bytes { Bytes }
import codec
import file_details
import io
import sha256
import time { Date }
import ./rebuild { Rebuild }
import ./storeroom { Storeroom }

const heading = "paperstock 1\n"
const checksum_size = 32

pub type Saved = recording(Storeroom) | restoring(Rebuild)
Saved is Bytes { is_saved = true }

pub type Trouble =
  | not_started
  | already_started
  | restoring
  | not_restoring
  | damaged
  | bad_backup
  | unsaved(io.Error)

pub Trouble is Shown {
  fn text(self) -> Text {
    match self {
      :not_started =>
        "There is no storeroom here. Use `restore` if it was lost, or `start` for a new one."
      :already_started =>
        "There is already a storeroom here. `restore --replace` would set it aside."
      :restoring => "A restore is under way. Carry on with `replay` and `finish`."
      :not_restoring => "No restore is under way."
      :damaged => "The working file is damaged. Use `restore --replace` with a backup."
      :bad_backup => "That file is damaged, or isn't a backup."
      :unsaved(cause) => "This may not have been saved, so look at `status` first: {cause}"
    }
  }
}

fn with_checksum(contents: [u8]) -> List<u8> {
  checked = concat([heading, contents])
  concat([checked, sha256.sha256(checked)])
}

// Returns none if the file is damaged, or isn't one of ours.
fn checked_contents(file: [u8]) -> [u8]? {
  if file.size < checksum_size { return none }
  checked = file[..file.size - checksum_size]
  if sha256.sha256(checked)[..] != file[checked.size..] { return none }
  checked.strip_prefix(heading)
}

fn encode(saved: Saved) -> List<u8> { with_checksum(bytes.encode(saved)) }

fn decode(file: [u8]) -> Saved? { bytes.try_decode<Saved>(try checked_contents(file)) }

// What's saved reads back.
pub proof fn file_reads_back(saved: Saved) { claim decode(encode(saved)) == saved }

fn working_file(folder: Path) -> Path { "{folder}/storeroom" }

// The lock is the kernel's, so a run that's killed never leaves it behind.
fn lock(folder: Path) -> io.Lock {
  io.lock("{folder}/") catch io.Error { reason: :missing, .. } { fail Trouble.not_started }
}

// A run that was killed, or whose save failed, may have left a file that a power cut would still
// take back. So it's synced before she's told that something is in it, unless it's saved again
// anyway.
fn make_lasting(folder: Path) { io.sync(folder) }

fn load_saved(folder: Path) -> Saved {
  file = io.read(working_file(folder)) catch io.Error { reason: :missing, .. } {
    fail Trouble.not_started
  }

  decode(file) else fail Trouble.damaged
}

// Like `load_saved`, but what it returns is safe from a power cut. The sync comes second, so it
// covers whatever was read, with no need for the lock.
pub fn load_lasting(folder: Path) -> Saved {
  claim if succeeds {
    any load_saved(from) returned read { from == folder and read == result }
  }

  saved = load_saved(folder)
  make_lasting(folder)
  saved
}

pub fn load(folder: Path) -> Storeroom {
  :recording(storeroom) = load_saved(folder) else fail Trouble.restoring
  storeroom
}

pub fn load_rebuild(folder: Path) -> Rebuild {
  :restoring(rebuild) = load_saved(folder) else fail Trouble.not_restoring
  rebuild
}

fn save(folder: Path, saved: Saved) {
  claim if succeeds {
    any io.save(path, file, _) returned _ { path == working_file(folder) and file == encode(saved) }
  }

  io.save(working_file(folder), encode(saved)) catch cause { fail Trouble.unsaved(cause) }
}

pub fn start(folder: Path) {
  // Starting never replaces a working file.
  claim before io.save(_, _, _) { last io.exists(working_file(folder)) returned false }

  io.make_folders(folder)
  _lock = lock(folder)
  if io.exists(working_file(folder)) { fail Trouble.already_started }
  save(folder, :recording(Storeroom.new()))
}

// Returns the changed storeroom, once it's safe from a power cut. If `apply` fails, nothing is
// saved.
pub fn change<E>(folder: Path, apply: fn(edit Storeroom) fails E) -> Storeroom {
  claim if succeeds {
    any save(to, saved) returned _ { to == folder and saved == :recording(result) }
  }

  _lock = lock(folder)
  var storeroom = load(folder)
  apply(edit storeroom) catch refusal {
    make_lasting(folder)  // A refusal may show a line, or say that an item is listed.
    fail refusal
  }

  save(folder, :recording(storeroom))
  storeroom
}

// Keeps the working file under another name, which it returns.
fn set_aside(folder: Path) -> Text {
  replaced = io.read(working_file(folder)) catch _ { return move_aside(folder) }
  name = "set-aside-{fingerprint(replaced)}"
  io.save("{folder}/{name}", replaced)
  name
}

// A file that can't be read can't be copied, but someone may still be able to recover it.
fn move_aside(folder: Path) -> Text {
  var number = 1
  while io.exists("{folder}/set-aside-unread-{number}") { number += 1 }
  name = "set-aside-unread-{number}"

  // Only the folder is synced, since syncing such a file may fail too.
  io.rename_new(working_file(folder), "{folder}/{name}", durable: false)
  make_lasting(folder)
  name
}

// If this replaces a working file, sound or damaged, it returns the name that it's kept under.
pub fn begin_rebuild(folder: Path, rebuild: Rebuild, may_replace: Bool) -> Text? {
  // A working file is only replaced on request, and once it has been copied or moved for good.
  claim before save(_, _) {
    last io.exists(working_file(folder)) returned false
      or (may_replace and any io.read(_, _) returned had {
        any io.save(_, kept, _) returned _ { kept == had }
      })
      or (may_replace
        and any io.rename_new(moved, _, _) returned _ { moved == working_file(folder) }
        and after io.rename_new(_, _, _) returned _ { io.sync(path: folder) returned _ })
  }

  // What's in that file, and whether it can be read, never stop her from replacing it.
  claim if fails and may_replace {
    io.make_folders failed
      or lock failed
      or io.exists failed
      or io.save failed
      or io.rename_new failed
      or io.sync failed
  }

  io.make_folders(folder)
  _lock = lock(folder)
  var kept_as: Text? = none
  if io.exists(working_file(folder)) {
    if not may_replace { fail Trouble.already_started }
    kept_as = set_aside(folder)
  }

  save(folder, :restoring(rebuild))
  kept_as
}

pub fn change_rebuild<E>(folder: Path, apply: fn(edit Rebuild) fails E) -> Rebuild {
  claim if succeeds {
    any save(to, saved) returned _ { to == folder and saved == :restoring(result) }
  }

  _lock = lock(folder)
  var rebuild = load_rebuild(folder)
  apply(edit rebuild)
  save(folder, :restoring(rebuild))
  rebuild
}

pub fn finish_rebuild<E>(folder: Path, finish: fn(Rebuild) -> Storeroom fails E) -> Storeroom {
  claim if succeeds {
    any save(to, saved) returned _ { to == folder and saved == :recording(result) }
  }

  _lock = lock(folder)
  storeroom = finish(load_rebuild(folder))
  save(folder, :recording(storeroom))
  storeroom
}

// Returns the backup's name. That comes from its contents, so it never replaces a different backup.
// The destination isn't created, since a missing one usually means that a stick isn't plugged in.
pub fn back_up(folder: Path, destination: Path, today: Date) -> Text {
  claim before io.save(_, _, _) {
    after load_saved(_) returned _ { io.sync(path: folder) returned _ }
  }

  // What's saved is the working file that was read and synced.
  claim before io.save(_, file, _) {
    any load_lasting(from) returned saved { from == folder and file == encode(saved) }
  }

  claim if succeeds { io.save returned _ }

  // A backup with lines that a power cut took back would disagree with the notebook.
  :recording(storeroom) = load_lasting(folder) else fail Trouble.restoring
  file = encode(:recording(storeroom))
  name = "paperstock-{today}-line-{storeroom.lines.size}-{fingerprint(file)}.backup"
  io.save("{destination}/{name}", file)
  name
}

fn fingerprint(file: [u8]) -> Text { codec.hex(sha256.sha256(file)[..6]) }

pub fn read_backup(backup: Path) -> Storeroom {
  // She may have picked a film, or a whole disk, so the start is looked at before the rest is read.
  var file = io.reader(backup)
  _ = file.fill(heading.size)
  if not file.buffered().starts_with(heading) { fail Trouble.bad_backup }

  some(:recording(storeroom)) = decode(file.read_all()) else fail Trouble.bad_backup
  storeroom
}

pub fn is_same_disk(folder: Path, other: Path) -> Bool {
  file_details.metadata(folder, true)?.device == file_details.metadata(other, true)?.device
}
