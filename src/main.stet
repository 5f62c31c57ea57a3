// The command, which drives the library on a folder of files.
import cli
import io
import system
import time { Date }
import ./folder { BadFile, read_books }
import ./ledger { Ledger }
import ./report { report }
import ./resettle

// Resettles payments for sales leads. FOLDER has terms.json, inquiries.csv, rejections.csv and
// merges.csv.
type Command =
  | preview(folder: cli.File, When)  // print what a settlement would do

data When {
  on: Date?,  // settle as of this day, and not today in UTC
}

Command is cli.Cli
When is cli.Cli { on as "--on DATE" }

// Returns what to print.
fn run(command: Command, today: Date) -> Text {
  match command {
    :preview(folder, when) =>
      report(resettle.preview(Ledger.new(), read_books(folder.path()), when.on else today))
  }
}

fn main() -> u8 {
  command = cli.read<Command>("leads") catch e { return cli.report(e) }
  output = run(command, time.date(Clock.now())) catch e {
    return match e {
      io.Error(error) => io.report(2, "leads: {error}")
      BadFile(file) => io.report(2, "leads: {file.name}: {system.unquoted_line(file.reason)}")
      else => io.report(1, "leads: {e}")
    }
  }

  io.write_stdout(output) catch e { return io.report(3, "leads: output was lost: {e}") }
  0
}
