// The working file. It's always replaced whole, by one run at a time, and ends with a checksum.
import bytes
import io
import sha256
import ./storeroom { Storeroom }

const heading = "paperstock 1\n"
const checksum_size = 32

pub type Trouble = not_started | already_started | damaged | unsaved(io.Error)

pub Trouble is Shown {
  fn text(self) -> Text {
    match self {
      :not_started => "There is no storeroom here. Use `start` for a new one."
      :already_started => "There is already a storeroom here."
      :damaged => "The working file is damaged."
      :unsaved(cause) => "This may not have been saved, so look at `status` first: {cause}"
    }
  }
}

fn with_checksum(contents: [u8]) -> List<u8> {
  checked = concat([heading, contents])
  concat([checked, sha256.sha256(checked)])
}

// Returns none if the file is damaged, or isn't one of ours.
fn checked_contents(file: [u8]) -> [u8]? {
  if file.size < checksum_size { return none }
  checked = file[..file.size - checksum_size]
  if sha256.sha256(checked)[..] != file[checked.size..] { return none }
  checked.strip_prefix(heading)
}

fn working_file(folder: Path) -> Path { "{folder}/storeroom" }

// The lock is the kernel's, so a run that's killed never leaves it behind.
fn lock(folder: Path) -> io.Lock {
  io.lock("{folder}/") catch io.Error { reason: :missing, .. } { fail Trouble.not_started }
}

pub fn load(folder: Path) -> Storeroom {
  file = io.read(working_file(folder)) catch io.Error { reason: :missing, .. } {
    fail Trouble.not_started
  }

  contents = checked_contents(file) else fail Trouble.damaged
  bytes.try_decode<Storeroom>(contents) else fail Trouble.damaged
}

fn save(folder: Path, storeroom: Storeroom) {
  file = with_checksum(bytes.encode(storeroom))
  io.save(working_file(folder), file) catch cause { fail Trouble.unsaved(cause) }
}

pub fn start(folder: Path) {
  io.make_folders(folder)
  _lock = lock(folder)
  if io.exists(working_file(folder)) { fail Trouble.already_started }
  save(folder, Storeroom.new())
}

// Returns the changed storeroom, once it's safe from a power cut. If `apply` fails, nothing is
// saved.
pub fn change<E>(folder: Path, apply: fn(edit Storeroom) fails E) -> Storeroom {
  _lock = lock(folder)
  var storeroom = load(folder)
  apply(edit storeroom)
  save(folder, storeroom)
  storeroom
}
