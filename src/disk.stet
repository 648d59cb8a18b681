// The working file, and its backups. Each is written whole and ends with a checksum, and runs take
// turns to change the working file.
import bytes
import codec
import file_details
import io
import sha256
import time { Date }
import ./storeroom { Storeroom }

const heading = "paperstock 1\n"
const checksum_size = 32

pub type Trouble = not_started | already_started | damaged | bad_backup | unsaved(io.Error)

pub Trouble is Shown {
  fn text(self) -> Text {
    match self {
      :not_started => "There is no storeroom here. Use `start` for a new one."
      :already_started => "There is already a storeroom here."
      :damaged => "The working file is damaged."
      :bad_backup => "That file is damaged, or isn't a backup."
      :unsaved(cause) => "This may not have been saved, so look at `status` first: {cause}"
    }
  }
}

fn with_checksum(contents: [u8]) -> List<u8> {
  checked = concat([heading, contents])
  concat([checked, sha256.sha256(checked)])
}

// Returns none if the file is damaged, or isn't one of ours.
fn checked_contents(file: [u8]) -> [u8]? {
  if file.size < checksum_size { return none }
  checked = file[..file.size - checksum_size]
  if sha256.sha256(checked)[..] != file[checked.size..] { return none }
  checked.strip_prefix(heading)
}

fn encode(storeroom: Storeroom) -> List<u8> { with_checksum(bytes.encode(storeroom)) }

fn decode(file: [u8]) -> Storeroom? { bytes.try_decode<Storeroom>(try checked_contents(file)) }

fn working_file(folder: Path) -> Path { "{folder}/storeroom" }

// The lock is the kernel's, so a run that's killed never leaves it behind.
fn lock(folder: Path) -> io.Lock {
  io.lock("{folder}/") catch io.Error { reason: :missing, .. } { fail Trouble.not_started }
}

pub fn load(folder: Path) -> Storeroom {
  file = io.read(working_file(folder)) catch io.Error { reason: :missing, .. } {
    fail Trouble.not_started
  }

  decode(file) else fail Trouble.damaged
}

fn save(folder: Path, storeroom: Storeroom) {
  io.save(working_file(folder), encode(storeroom)) catch cause { fail Trouble.unsaved(cause) }
}

pub fn start(folder: Path) {
  io.make_folders(folder)
  _lock = lock(folder)
  if io.exists(working_file(folder)) { fail Trouble.already_started }
  save(folder, Storeroom.new())
}

// Returns the changed storeroom, once it's safe from a power cut. If `apply` fails, nothing is
// saved.
pub fn change<E>(folder: Path, apply: fn(edit Storeroom) fails E) -> Storeroom {
  _lock = lock(folder)
  var storeroom = load(folder)
  apply(edit storeroom)
  save(folder, storeroom)
  storeroom
}

// Returns the backup's name. That comes from its contents, so it never replaces a different backup.
// The destination isn't created, since a missing one usually means that a stick isn't plugged in.
pub fn back_up(folder: Path, destination: Path, today: Date) -> Text {
  storeroom = load_lasting(folder)
  file = encode(storeroom)
  name = "paperstock-{today}-line-{storeroom.lines.size}-{fingerprint(file)}.backup"
  io.save("{destination}/{name}", file)
  name
}

// A run that was killed may have left lines that a power cut would still take back. A backup with
// those would disagree with the notebook, so they're synced first.
fn load_lasting(folder: Path) -> Storeroom {
  _lock = lock(folder)
  io.sync(folder)
  load(folder)
}

fn fingerprint(file: [u8]) -> Text { codec.hex(sha256.sha256(file)[..6]) }

pub fn read_backup(backup: Path) -> Storeroom {
  decode(io.read(backup)) else fail Trouble.bad_backup
}

pub fn is_same_disk(folder: Path, other: Path) -> Bool {
  file_details.metadata(folder, true)?.device == file_details.metadata(other, true)?.device
}
