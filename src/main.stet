// The command, which drives the library on a folder of files.
import cli
import io
import system
import time { Date }
import ./account { account }
import ./books { Books, BooksError }
import ./folder {
  BadFile, MaybeSaved, NoLedger, change_ledger, read_books, read_ledger, read_terms, start_ledger,
}
import ./lead { LeadId }
import ./ledger { Ledger }
import ./payouts
import ./report { report, report_account, report_history, report_payout, report_refund }
import ./resettle { FutureDay }
import ./transfer { RefundAmount, read_refund_amount }
import ./warnings { Warning, warnings }

// Resettles payments for sales leads. FOLDER has terms.json, inquiries.csv, rejections.csv,
// merges.csv and perhaps extensions.csv, and settlements are saved there in ledger.json.
type Command =
  | start(folder: cli.File)  // save an empty ledger, for books that were never settled
  | settle(folder: cli.File, When)  // issue an adjustment for each partner
  | preview(folder: cli.File, When)  // print a day's settlement, and save nothing
  | payout(folder: cli.File, Mode)  // record what to send each partner
  | refund(folder: cli.File, partner: Text, amount: Amount)  // record money that came back
  | account(folder: cli.File, partner: Text, Since)  // print what can be sent to one partner
  | history(folder: cli.File)  // print every settlement, payout and refund so far

data When {
  on: Date?,  // settle as of this day, and not today in UTC
}

data Mode {
  dry_run: Bool,  // save nothing
}

data Since {
  from: Date?,  // replace the lines before this day with their balance
}

data Amount { value: RefundAmount }

Amount is Shown {
  fn text(self) -> Text { "{@value}" }
}

Amount is FromText {
  misfit = "must be positive, with at most two decimals"

  fn read(text: Str) -> Amount? { Amount { value: try read_refund_amount(text) } }
}

Command is cli.Cli
Mode is cli.Cli
When is cli.Cli { on as "--on DATE" }
Since is cli.Cli { from as "--from DATE" }

// These are the only ways to write a file.
claim never uses files except [files.read, start_ledger, change_ledger]

fn Command.can_record(self) -> Bool {
  match self {
    :start(_) | :settle(_, _) | :refund(_, _, _) => true
    :payout(_, mode) => not mode.dry_run
    :preview(_, _) | :account(_, _, _) | :history(_) => false
  }
}

fn today() -> Date { time.date(Clock.now()) }

// Work out the warnings first, so that the books are freed before a large report is written.
data Output { warnings: List<Warning> = [], text: Text }

// Returns what to print.
fn run(command: Command) -> Output {
  claim if command is not :start(_) { start_ledger never called }
  claim if not command.can_record() { change_ledger never called }

  text = match command {
    :start(folder) => start(folder.path())
    :settle(folder, when) => return settle(folder.path(), when.on)
    :preview(folder, when) => return preview(folder.path(), when.on else today())
    :payout(folder, mode) if mode.dry_run => preview_payout(folder.path())
    :payout(folder, _) => pay_out(folder.path())
    :refund(folder, partner, amount) => refund(folder.path(), partner, amount.value)
    :account(folder, partner, since) =>
      report_account(account(read_ledger(folder.path()), partner, since.from))
    :history(folder) => report_history(read_ledger(folder.path()))
  }

  Output { text }
}

fn start(folder: Path) -> Text {
  start_ledger(folder)
  "Started an empty ledger.\n"
}

fn settle(folder: Path, on: Date?) -> Output {
  change_ledger(folder, (edit ledger) => {
    // The books and the clock are read during this run's turn, which may come after a long wait.
    // Old books could undo a newer settlement, and an old date could reopen a dispute.
    (books, real_day) = (read_books(folder), today())
    statement = resettle.settle(
      edit ledger,
      books,
      on else real_day,
      real_day,
    ) catch BooksError.unknown_lead(id) {
      refuse_unknown_lead(id, books)
    }

    Output { warnings: warnings(ledger, books, statement.day), text: report(statement) }
  })
}

fn preview(folder: Path, day: Date) -> Output {
  ledger = read_ledger(folder) catch io.Error { reason: :missing, .. } { Ledger.new() }
  books = read_books(folder)
  statement = resettle.preview(ledger, books, day) catch BooksError.unknown_lead(id) {
    refuse_unknown_lead(id, books)
  }

  Output { warnings: warnings(ledger, books, day), text: report(statement) }
}

data UnknownExtendedLead { lead: LeadId }

UnknownExtendedLead is Shown {
  fn text(self) -> LogLine { "lead {@lead} is in extensions.csv, but has no inquiry" }
}

// The library's message speaks of rejections and merges, which would point to the wrong files.
fn refuse_unknown_lead(id: LeadId, books: Books) -> never {
  if books.extensions.any(extension => extension.lead == id) {
    fail UnknownExtendedLead { lead: id }
  }

  fail BooksError.unknown_lead(id)
}

fn pay_out(folder: Path) -> Text {
  change_ledger(folder, (edit ledger) => {
    report_payout(payouts.pay_out(edit ledger, read_terms(folder)))
  })
}

fn preview_payout(folder: Path) -> Text {
  report_payout(payouts.preview_payout(read_ledger(folder), read_terms(folder)), is_dry_run: true)
}

fn refund(folder: Path, partner: Str, amount: RefundAmount) -> Text {
  change_ledger(folder, (edit ledger) => {
    report_refund(payouts.refund(edit ledger, partner, amount))
  })
}

// Trying again blindly could record a refund twice, or hide a payout that was never sent.
fn report_maybe_recorded(problem: LogLine) -> u8 {
  io.report(
    3,
    "leads: {problem}; this may have been recorded, so look in `history` before trying again",
  )
}

// Returns the exit code.
fn print(text: Str, command: Command) -> u8 {
  io.write_stdout(text) catch e {
    if command.can_record() { return report_maybe_recorded("output was lost: {e}") }
    return io.report(3, "leads: output was lost, but `leads history` has all that was saved: {e}")
  }

  0
}

fn main() -> u8 {
  command = cli.read<Command>("leads") catch e { return cli.report(e) }
  output = run(command) catch e {
    return match e {
      MaybeSaved(save) => report_maybe_recorded("{save.cause}")
      io.Error(error) => io.report(2, "leads: {error}")
      BadFile(file) => io.report(2, "leads: {file.name}: {system.unquoted_line(file.reason)}")
      NoLedger(missing) => io.report(2, "leads: {missing}")
      FutureDay(future) =>
        io.report(1, "leads: {future.day} is in the future, so it can only be previewed")
      else => io.report(1, "leads: {e}")
    }
  }

  // The warnings come last, so that a long statement doesn't push them off the screen.
  exit_code = print(output.text, command)
  for warning in output.warnings { Log.line("leads: {warning}") }
  exit_code
}
