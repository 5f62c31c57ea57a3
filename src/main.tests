// Runs the real main on a simulated machine, with a set of books in books/. The tests that use this
// are in command_tests/, a file for each subject, and their books are in command_tests/books/.
import server/scenarios { CommandResult, move_clock, read_file, run_command, write_file }
import ./samples { date }
import ./saving { decode_ledger }

// The text of each file in a set of books.
pub data BookFiles {
  terms: Text,
  inquiries: Text,
  rejections: Text = "lead,on\n",
  merges: Text = "lead,same_as,on\n",
  extensions: Text? = none,
}

pub fn write_books(books: BookFiles) {
  write_file("books/terms.json", books.terms)
  write_file("books/inquiries.csv", books.inquiries)
  write_file("books/rejections.csv", books.rejections)
  write_file("books/merges.csv", books.merges)
  if books.extensions is some(text) { write_file("books/extensions.csv", text) }
}

pub fn write_extensions(rows: [Str]) {
  write_file("books/extensions.csv", "lead,until,on\n{rows.join("\n")}\n")
}

pub fn set_clock(now: Moment) { move_clock(now - Clock.now()) }

// The scene starts with no ledger, at noon on 2026-02-21. That's the last day to dispute the
// example's B2, if it's paid on February 1.
pub fn with_books(books: BookFiles, scene: fn()) {
  scenarios.run(main, autostart: false, () => {
    write_books(books)
    set_clock(date("2026-02-21").start_of_day() + 12h)
    scene()
  })
}

pub const started = "Started an empty ledger.\n"

// Like `with_books`, with an empty ledger too.
pub fn with_ledger(books: BookFiles, scene: fn()) {
  with_books(books, () => {
    expect_prints("start books", started)
    scene()
  })
}

pub const already_started = refusal(1, "there's already a ledger.json, so it was left as it is")

pub fn refusal(exit_code: u8, message: Str) -> CommandResult {
  CommandResult { exit_code, stderr: "leads: {message}\n" }
}

pub fn warned(stdout: Str, warnings: [Text]) -> CommandResult {
  CommandResult { stdout, stderr: warnings.map(warning => "leads: {warning}\n").join("") }
}

pub fn expect_prints(command: Str, stdout: Str, warnings: [Text] = []) {
  expect run_command(command) == warned(stdout, warnings)
}

pub fn saved_ledger() -> Ledger {
  decode_ledger(read_file("books/ledger.json") else panic("the ledger was started"))
}
