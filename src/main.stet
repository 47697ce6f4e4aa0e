// handover FOLDER COMMAND
//
// Reads the command line, runs the command, and turns a failure into a message and an exit code.
import cli
import io
import zone
import ./arguments { Arguments }
import ./commands
import ./docks
import ./histories
import ./journals
import ./ledgers
import ./output
import ./wording

// Every record goes through `Dock.submit`, which checks it first, and nothing else writes a file.
claim never uses journals.Journal.append except [docks.Dock.submit]

claim never uses files except [
  files.read,
  io.File.lock,
  io.File.sync,
  io.Folder.open_appender,
  io.Folder.open_to_edit,
  journals.create,
  journals.Journal.append,
]

const refused: u8 = 1
const misused: u8 = 2
const broken: u8 = 3
const partial: u8 = 4

fn complain(exit_code: u8, lines: [Text]) -> u8 {
  for line in lines { io.print_error("handover: {line}") }
  exit_code
}

fn main() -> u8 {
  Arguments { folder, command } = cli.read<Arguments>("handover", reject_repeats: true) catch e {
    return cli.report(e)
  }

  outcome = commands.run(folder.path(), command) catch failure {
    return match failure {
      ledgers.Rejection(rejection) => complain(refused, wording.rejection(rejection))
      histories.FutureTime(_) => complain(refused, ["that time hasn't come yet"])
      zone.UnknownZone(e) => complain(misused, ["{e}"])
      journals.Damage(:bad_checksum(line)) =>
        complain(broken, ["line {line} of the journal is damaged"])
      journals.Damage(:rewritten) => complain(broken, ["the journal was replaced or cut short"])
      docks.BadEntry(entry) =>
        complain(broken, ["line {entry.line} of the journal can't be replayed"])
      output.Lost(lost) =>
        complain(broken, ["output was lost, but any change was recorded: {lost.cause}"])
      journals.Locked(locked) => complain(broken, ["{locked.cause.unquoted()}"])
      io.Error(e) => complain(broken, ["{e.unquoted()}"])
    }
  }

  if outcome is :partial { partial } else { 0 }
}
