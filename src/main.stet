// The command line, and the exit codes.
import cli
import io
import settings
import system
import zone
import ./backups
import ./copying
import ./disk
import ./rebuild { Waivers }
import ./recording
import ./restoring
import ./spares { Step }
import ./stock { Amount, Quantity }
import ./replaying

// Files are only ever written whole and synced, and none is removed. A rename never replaces one,
// and is only for setting a working file aside.
claim never uses files except [
  files.read,
  io.save,
  io.sync,
  io.lock,
  io.make_folders,
  io.rename_new,
]

claim never uses io.rename_new except [disk.begin_rebuild]
claim before io.save(_, _, is_durable) { is_durable }

// Records a storeroom's stock, and backs it up as short lines to copy into a notebook.
data Options {
  folder: cli.File?,  // where the working files are (default: ~/.local/share/paperstock)
  command: Command,
}

type Command =
  | start  // start an empty storeroom
  | new(item: Words)  // list a new item
  | came_in(amount: Amount, item: Words)  // record goods that came in
  | out(amount: Amount, item: Words)  // record goods that went out
  | count(quantity: Quantity, item: Words)  // record what is really on the shelf
  | undo  // take back the last movement since the closing
  | stock  // show every item's quantity
  | status  // show what isn't on paper yet
  | close  // show the lines to copy into the notebook
  | spare(n: Step)  // make N spare lines, to rebuild any N neighbouring lines
  | confirm  // type the lines back from the notebook
  | backup(dir: cli.File)  // save a backup in a folder, such as a USB stick
  | check(backup: cli.File)  // say whether a backup is sound
  | restore(backup: cli.File?, Restore)  // begin a restore, from a backup or from line 1
  | replay  // type the notebook's lines into the restore
  | finish(last_line: LastLine, Waivers)  // end the restore at the notebook's last line

data Restore {
  replace: Bool,     // set aside the working file that's there
  up_to: LastLine?,  // leave out all that the backup has after line N
}

type LastLine = Int where it >= 0
type Words = List<Text> where it.size > 0

Options is cli.Cli { folder as "--folder DIR", command as "COMMAND" }
Command is cli.Cli { came_in as "in" }
Restore is cli.Cli { up_to as "--up-to N" }

const refused: u8 = 1
const bad_setting: u8 = 2
const disk_trouble: u8 = 3

fn working_folder(chosen: cli.File?) -> Path {
  if chosen is some(folder) { return folder.path() }
  settings.path("XDG_DATA_HOME/paperstock")
    else settings.path("HOME/.local/share/paperstock")
    else fail settings.invalid("HOME", "it isn't set, so give --folder")
}

fn run(options: Options) {
  folder = working_folder(options.folder)
  match options.command {
    :start => recording.start(folder)
    :new(item) => recording.record(folder, item, :listed)
    :came_in(amount, item) => recording.record(folder, item, :came_in(amount))
    :out(amount, item) => recording.record(folder, item, :went_out(amount))
    :count(quantity, item) => recording.record(folder, item, :counted(quantity))
    :undo => recording.undo(folder)
    :stock => recording.show_stock(folder)
    :status => recording.show_status(folder)
    :close => copying.close(folder)
    :spare(step) => copying.spare(folder, step)
    :confirm => copying.confirm(folder)
    :backup(dir) => backups.make(folder, dir.path())
    :check(backup) => backups.check(backup.path())
    :restore(backup, how) => restoring.begin(folder, backup?.path(), how.up_to, how.replace)
    :replay => replaying.replay(folder)
    :finish(last_line, waivers) => restoring.finish(folder, last_line, waivers)
  }
}

fn main() -> u8 {
  options = cli.read<Options>("paperstock") catch e { return cli.report(e) }
  run(options) catch e {
    exit_code = match e {
      io.Error(_) | disk.Trouble(:damaged | :bad_backup | :unsaved(_)) => disk_trouble
      settings.Invalid(_) | zone.UnknownZone(_) => bad_setting
      else => refused
    }

    return io.report(exit_code, "paperstock: {system.unquoted_line("{e}")}")
  }

  0
}
