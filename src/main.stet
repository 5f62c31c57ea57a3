// The command, which drives the library on a folder of files.
import cli
import io
import system
import time { Date }
import ./account { account }
import ./books { Books, BooksError }
import ./folder/bad_file { BadFile }
import ./folder/book_files { read_books, read_terms }
import ./folder/ledger_file { MaybeSaved, NoLedger, change_ledger, read_ledger, start_ledger }
import ./lead { LeadId }
import ./ledger { Ledger }
import ./payouts
import ./report { report, report_account, report_history, report_payout, report_refund }
import ./resettle { FutureDay }
import ./statement { Statement }
import ./transfer { RefundAmount, read_refund_amount }
import ./warnings { Sheet, Warning, warnings }

// Resettles payments for sales leads. FOLDER has terms.json, inquiries.csv, rejections.csv,
// merges.csv and perhaps extensions.csv, and settlements are saved there in ledger.json.
type Command =
  | start(folder: cli.File)  // save an empty ledger, for books that were never settled
  | settle(folder: cli.File, When)  // issue an adjustment for each partner
  | preview(folder: cli.File, When)  // print a day's settlement, and save nothing
  | payout(folder: cli.File, Mode)  // record what to send each partner
  | refund(folder: cli.File, partner: Text, amount: Amount)  // record money that came back
  | account(folder: cli.File, partner: Text, Since)  // print what can be sent to one partner
  | history(folder: cli.File)  // print every settlement, payout and refund so far

data When {
  on: Date?,  // settle as of this day, and not today in UTC
}

data Mode {
  dry_run: Bool,  // save nothing
}

data Since {
  from: Date?,  // replace the lines before this day with their balance
}

data Amount { value: RefundAmount }

Amount is Shown {
  fn text(self) -> Text { "{@value}" }
}

Amount is FromText {
  misfit = "must be positive, with at most two decimals"

  fn read(text: Str) -> Amount? { Amount { value: try read_refund_amount(text) } }
}

Command is cli.Cli
Mode is cli.Cli
When is cli.Cli { on as "--on DATE" }
Since is cli.Cli { from as "--from DATE" }

// These are the only ways to write a file.
claim never uses files except [files.read, start_ledger, change_ledger]

fn Command.can_record(self) -> Bool {
  match self {
    :start(_) | :settle(_, _) | :refund(_, _, _) => true
    :payout(_, mode) => not mode.dry_run
    :preview(_, _) | :account(_, _, _) | :history(_) => false
  }
}

fn today() -> Date { time.date(Clock.now()) }

data Output { text: Text, warnings: List<Warning> = [] }

// Returns what to print.
fn run(command: Command) -> Output {
  claim if command is not :start(_) { start_ledger never called }
  claim if not command.can_record() { change_ledger never called }

  match command {
    :start(folder) => start(folder.path())
    :settle(folder, when) => settle(folder.path(), when.on)
    :preview(folder, when) => preview(folder.path(), when.on else today())
    :payout(folder, mode) if mode.dry_run => preview_payout(folder.path())
    :payout(folder, _) => pay_out(folder.path())
    :refund(folder, partner, amount) => refund(folder.path(), partner, amount.value)
    :account(folder, partner, since) => show_account(folder.path(), partner, since.from)
    :history(folder) => show_history(folder.path())
  }
}

fn start(folder: Path) -> Output {
  start_ledger(folder)
  Output { text: "Started an empty ledger.\n" }
}

fn settle(folder: Path, on: Date?) -> Output {
  // The books and the clock are read during this run's turn, which may come after a long wait.
  // Old books could undo a newer settlement, and an old date could reopen a dispute.
  change_ledger(folder, (edit saved) => {
    settlement = work_out_settlement(folder, edit saved, (edit ledger, books) => {
      real_day = today()
      resettle.settle(edit ledger, books, on else real_day, real_day)
    })

    settlement.output()
  })
}

fn preview(folder: Path, day: Date) -> Output {
  var saved = read_ledger(folder) catch io.Error { reason: :missing, .. } { Ledger.new() }
  settlement = work_out_settlement(folder, edit saved, (edit ledger, books) => {
    resettle.preview(ledger, books, day)
  })

  settlement.output()
}

data Settlement { statement: Statement, warnings: List<Warning> }

fn Settlement.output(take self) -> Output {
  Output { text: report(@statement), warnings: @warnings }
}

// Reads the books, and hands them to `make_statement`. The report is left to the caller, so that
// the books, and a preview's ledger, are freed first. That saves about 340 MB on a million leads.
fn work_out_settlement<E>(
  folder: Path,
  edit ledger: Ledger,
  make_statement: fn(edit Ledger, Books) -> Statement fails BooksError | E,
) -> Settlement {
  books = read_books(folder)
  statement = make_statement(edit ledger, books) catch BooksError.unknown_lead(id) {
    // The library's message speaks of rejections and merges, which would point to the wrong files.
    if books.extensions.any(extension => extension.lead == id) {
      fail UnknownExtendedLead { lead: id }
    }

    fail BooksError.unknown_lead(id)
  }

  Settlement { warnings: warnings(ledger, books, statement.day), statement }
}

data UnknownExtendedLead { lead: LeadId }

UnknownExtendedLead is Shown {
  fn text(self) -> LogLine {
    "lead {@lead} is in {Sheet.extensions.file_name}, but has no inquiry"
  }
}

fn pay_out(folder: Path) -> Output {
  change_ledger(folder, (edit ledger) => {
    Output { text: report_payout(payouts.pay_out(edit ledger, read_terms(folder))) }
  })
}

fn preview_payout(folder: Path) -> Output {
  payout = payouts.preview_payout(read_ledger(folder), read_terms(folder))
  Output { text: report_payout(payout, is_dry_run: true) }
}

fn refund(folder: Path, partner: Str, amount: RefundAmount) -> Output {
  change_ledger(folder, (edit ledger) => {
    Output { text: report_refund(payouts.refund(edit ledger, partner, amount)) }
  })
}

fn show_account(folder: Path, partner: Str, from: Date?) -> Output {
  Output { text: report_account(account(read_ledger(folder), partner, from)) }
}

fn show_history(folder: Path) -> Output { Output { text: report_history(read_ledger(folder)) } }

// Trying again blindly could record a refund twice, or hide a payout that was never sent.
fn report_maybe_recorded(problem: LogLine) -> u8 {
  io.report(
    3,
    "leads: {problem}; this may have been recorded, so look in `history` before trying again",
  )
}

// Returns the exit code.
fn print(text: Str, command: Command) -> u8 {
  io.write_stdout(text) catch e {
    if command.can_record() { return report_maybe_recorded("output was lost: {e}") }
    return io.report(3, "leads: output was lost, but `leads history` has all that was saved: {e}")
  }

  0
}

fn main() -> u8 {
  command = cli.read<Command>("leads") catch e { return cli.report(e) }
  output = run(command) catch e {
    return match e {
      MaybeSaved(save) => report_maybe_recorded("{save.cause}")
      io.Error(error) => io.report(2, "leads: {error}")
      BadFile(file) => io.report(2, "leads: {file.name}: {system.unquoted_line(file.reason)}")
      NoLedger(missing) => io.report(2, "leads: {missing}")
      FutureDay(future) =>
        io.report(1, "leads: {future.day} is in the future, so it can only be previewed")
      else => io.report(1, "leads: {e}")
    }
  }

  // The warnings come last, so that a long statement doesn't push them off the screen.
  exit_code = print(output.text, command)
  for warning in output.warnings { Log.line("leads: {warning}") }
  exit_code
}
