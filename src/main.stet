// The command, which drives the library on a folder of files.
import cli
import io
import system
import time { Date }
import ./folder { BadFile, NoLedger, change_ledger, read_books, read_ledger, start_ledger }
import ./ledger { Ledger }
import ./report { report }
import ./resettle { FutureDay }

// Resettles payments for sales leads. FOLDER has terms.json, inquiries.csv, rejections.csv and
// merges.csv, and settlements are saved there in ledger.json.
type Command =
  | start(folder: cli.File)          // save an empty ledger, for books that were never settled
  | settle(folder: cli.File, When)   // issue an adjustment for each partner
  | preview(folder: cli.File, When)  // print a day's settlement, and save nothing
  | history(folder: cli.File)        // print every settlement so far

data When {
  on: Date?,  // settle as of this day, and not today in UTC
}

Command is cli.Cli
When is cli.Cli { on as "--on DATE" }

// These are the only ways to write a file.
claim never uses files except [files.read, start_ledger, change_ledger]

fn today() -> Date { time.date(Clock.now()) }

// Returns what to print.
fn run(command: Command) -> Text {
  claim if command is not :start(_) { start_ledger never called }

  match command {
    :start(folder) => start(folder.path())
    :settle(folder, when) => settle(folder.path(), when.on)
    :preview(folder, when) => preview(folder.path(), when.on else today())
    :history(folder) => read_ledger(folder.path()).statements.map(report).join("\n")
  }
}

fn start(folder: Path) -> Text {
  start_ledger(folder)
  "Started an empty ledger.\n"
}

fn settle(folder: Path, on: Date?) -> Text {
  var output = ""
  change_ledger(folder, (edit ledger) => {
    // The books and the clock are read during this run's turn, which may come after a long wait.
    // Old books could undo a newer settlement, and an old date could reopen a dispute.
    (books, real_day) = (read_books(folder), today())
    output = report(resettle.settle(edit ledger, books, on else real_day, real_day))
  })

  output
}

fn preview(folder: Path, day: Date) -> Text {
  ledger = read_ledger(folder) catch io.Error { reason: :missing, .. } { Ledger.new() }
  report(resettle.preview(ledger, read_books(folder), day))
}

fn main() -> u8 {
  command = cli.read<Command>("leads") catch e { return cli.report(e) }
  output = run(command) catch e {
    return match e {
      io.Error(error) => io.report(2, "leads: {error}")
      BadFile(file) => io.report(2, "leads: {file.name}: {system.unquoted_line(file.reason)}")
      NoLedger(missing) => io.report(2, "leads: {missing}")
      FutureDay(future) =>
        io.report(1, "leads: {future.day} is in the future, so it can only be previewed")
      else => io.report(1, "leads: {e}")
    }
  }

  io.write_stdout(output) catch e {
    return io.report(3, "leads: output was lost, but `leads history` has every settlement: {e}")
  }

  0
}
