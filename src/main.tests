// These tests run the real main on a simulated machine, with a set of books in books/.
import csv { Csv }
import json
import random { Rng }
import server/scenarios { CommandResult, move_clock, read_file, run_command, write_file }
import ./books { Books }
import ./caps { CapTooLow }
import ./command_tests/books/example { example_books, first_report, first_warnings, settle_january }
import ./command_tests/books/plain { plain_books }
import ./histories { History, days_after }
import ./model { model_warnings }
import ./samples { date }
import ./saving { decode_ledger }

// The text of each file in a set of books.
pub data BookFiles {
  terms: Text,
  inquiries: Text,
  rejections: Text = "lead,on\n",
  merges: Text = "lead,same_as,on\n",
  extensions: Text? = none,
}

fn write_books(books: BookFiles) {
  write_file("books/terms.json", books.terms)
  write_file("books/inquiries.csv", books.inquiries)
  write_file("books/rejections.csv", books.rejections)
  write_file("books/merges.csv", books.merges)
  if books.extensions is some(text) { write_file("books/extensions.csv", text) }
}

pub fn write_extensions(rows: [Str]) {
  write_file("books/extensions.csv", "lead,until,on\n{rows.join("\n")}\n")
}

pub fn set_clock(now: Moment) { move_clock(now - Clock.now()) }

// The scene starts with no ledger, at noon on 2026-02-21. That's the last day to dispute the
// example's B2, if it's paid on February 1.
pub fn with_books(books: BookFiles, scene: fn()) {
  scenarios.run(main, autostart: false, () => {
    write_books(books)
    set_clock(date("2026-02-21").start_of_day() + 12h)
    scene()
  })
}

pub const started = "Started an empty ledger.\n"

// Like `with_books`, with an empty ledger too.
pub fn with_ledger(books: BookFiles, scene: fn()) {
  with_books(books, () => {
    expect_prints("start books", started)
    scene()
  })
}

pub const already_started = refusal(1, "there's already a ledger.json, so it was left as it is")

pub fn refusal(exit_code: u8, message: Str) -> CommandResult {
  CommandResult { exit_code, stderr: "leads: {message}\n" }
}

pub fn warned(stdout: Str, warnings: [Text]) -> CommandResult {
  CommandResult { stdout, stderr: warnings.map(warning => "leads: {warning}\n").join("") }
}

pub fn expect_prints(command: Str, stdout: Str, warnings: [Text] = []) {
  expect run_command(command) == warned(stdout, warnings)
}

pub fn saved_ledger() -> Ledger {
  decode_ledger(read_file("books/ledger.json") else panic("the ledger was started"))
}

test "a preview prints the statement, and saves nothing" with scenarios {
  with_books(example_books, () => {
    expect_prints("preview books --on 2026-02-01", first_report, first_warnings)
    expect run_command("preview books").stdout
      .starts_with("Settlement of {time.date(Clock.now())}\n")
    expect read_file("books/ledger.json") is none
  })
}

test "each settlement builds on the last, and the history repeats them" with scenarios {
  with_ledger(example_books, () => {
    settle_january()
    preview = run_command("preview books --on 2026-02-15")
    expect preview.stdout.ends_with("acme         -80.00\nbolt          -2.50\n")
    expect run_command("settle books --on 2026-02-15") == preview
    expect run_command("settle books --on 2026-02-15").stdout.contains("No lead has changed.")
    expect_prints("history books", "{first_report}\n{preview.stdout}")
  })
}

test "a refused settlement leaves the ledger as it was" with scenarios {
  with_ledger(example_books, () => {
    settle_january()
    saved = read_file("books/ledger.json")
    expect run_command("settle books --on 2026-01-31")
      == refusal(1, "the ledger is already settled up to 2026-02-01")
    expect run_command("settle books --on 2962-02-15")
      == refusal(1, "2962-02-15 is in the future, so it can only be previewed")
    move_clock(24h)
    write_file("books/terms.json", example_books.terms.replace(`"2026-01": 1`, `"2026-01": 0`))
    expect run_command("settle books --on 2026-02-22")
      == refusal(1, "partner bolt has more payments past dispute in 2026-01 than its cap allows")
    expect read_file("books/ledger.json") == saved
  })
}

// A day too many would end some disputes early.
test "a settlement is dated today unless it's told otherwise, and never tomorrow" with scenarios {
  with_ledger(example_books, () => {
    today = time.date(Clock.now())
    tomorrow = time.date(Clock.now() + 24h)
    expect run_command("settle books --on {tomorrow}")
      == refusal(1, "{tomorrow} is in the future, so it can only be previewed")
    expect saved_ledger() == Ledger.new()
    expect run_command("settle books").stdout.starts_with("Settlement of {today}\n")
  })
}

test "an earlier date can't take back a payment whose deadline has passed" with scenarios {
  with_ledger(example_books, () => {
    settle_january()
    saved = read_file("books/ledger.json")
    set_clock(date("2026-03-19").start_of_day() + 1s)
    expect run_command("settle books --on 2026-02-15") == refusal(
      1,
      "the payment for lead A1 is now past dispute, so an earlier date can't change it",
    )
    expect read_file("books/ledger.json") == saved
  })
}

fn csv_text<T: Csv>(rows: [T]) -> Text {
  var sheet = csv.Writer.for_programs(',')
  sheet.write_header<T>()
  for row in rows { sheet.write_record(row) }
  sheet.take_text()
}

fn files_of(books: Books) -> BookFiles {
  BookFiles {
    terms: json.encode(books.terms),
    inquiries: csv_text(books.inquiries),
    rejections: csv_text(books.rejections),
    merges: csv_text(books.merges),
    extensions: csv_text(books.extensions),
  }
}

fn keeps_final_payments(before: Ledger, after: Ledger, today: Date) -> Bool {
  before.entries.all(
    (id, entry) => not (entry.standing.payment is some(payment)
      and payment.deadline < today
      and after.payment_for(id) != payment)
  )
}

// Runs the command with any date from the last settlement's up to today. Warnings or not, it has to
// print and save just what the library would, and a refusal comes with none.
fn expect_settles_in_time(edit history: History, edit rng: Rng) {
  (before, today) = (saved_ledger(), history.today)
  days_open = time.days_between(before.statements.last()?.day else today, today)
  day = days_after(today, -rng.between(0, days_open))
  var wanted = copy before
  statement = resettle.settle(edit wanted, history.books, day) catch CapTooLow(_) {
    return history.raise_caps()
  }

  write_books(files_of(history.books))
  set_clock(today.start_of_day() + 1m * rng.between(1, 24 * 60 - 1))
  printed = warned(report(statement), model_warnings(wanted, history.books, day))
  expect run_command("preview books --on {day}") == printed
  result = run_command("settle books --on {day}")
  expect keeps_final_payments(before, saved_ledger(), today)
  if keeps_final_payments(before, wanted, today) {
    expect result == printed and saved_ledger() == wanted
  } else {
    expect result.exit_code == 1 and result.stderr.lines().size == 1 and saved_ledger() == before
  }
}

test "any date is settled, unless it changes what's now past dispute" (seed: Int) with scenarios {
  with_ledger(example_books, () => {
    var rng = random.new(seed), history = History.new(edit rng)
    for _ in 0..12 {
      for _ in 0..rng.below(16) { history.advance(edit rng) }
      expect_settles_in_time(edit history, edit rng)
    }
  })
}

const spelled_inquiries: [Str] = [
  "A1,acme,ann@example.com,2026-01-05T09:00:00Z",
  "B1,bolt,Ann@Example.com,2026-01-08T14:30:00Z",
  "B2,bolt,ann@example.com ,2026-01-09T10:00:00Z",
  "A2,acme,003xA,2026-01-12T11:00:00Z",
  "B3,bolt,003xa,2026-01-13T11:00:00Z",
  "B4,bolt, 003xA,2026-01-14T11:00:00Z",
  "A3,acme,ann+web@example.com,2026-01-15T11:00:00Z",
]

test "a capital in an address, or a space around any key, makes no new prospect" with scenarios {
  expected = """
    Settlement of 2026-02-01

    Lead  Partner  Received    Amount  Was  Now
    A1    acme     2026-01-05  +40.00  new  paid, deadline 2026-03-18
    B1    bolt     2026-01-08    0.00  new  duplicate of A1
    B2    bolt     2026-01-09    0.00  new  duplicate of A1
    A2    acme     2026-01-12  +40.00  new  paid, deadline 2026-03-18
    B3    bolt     2026-01-13  +25.00  new  paid, deadline 2026-02-21
    B4    bolt     2026-01-14    0.00  new  duplicate of A2
    A3    acme     2026-01-15  +40.00  new  paid, deadline 2026-03-18

    Partner  Adjustment
    acme        +120.00
    bolt         +25.00

    """
  books = plain_books("30", spelled_inquiries)
  with_ledger(books, () => expect_prints("settle books --on 2026-02-01", expected))
}

// As an earlier version saved it, when each spelling of Ann's address was paid.
const ledger_of_three_spellings =
  `{"statements":[{"day":"2026-02-01","adjustments":{"acme":40.00,"bolt":50.00},"changes":{`
    + `"A1":{"partner":"acme","received":"2026-01-05T09:00:00.000Z",`
    + `"now":{"verdict":"payable","payment":{"amount":40.00,"deadline":"2026-03-18"}}},`
    + `"B1":{"partner":"bolt","received":"2026-01-08T14:30:00.000Z",`
    + `"now":{"verdict":"payable","payment":{"amount":25.00,"deadline":"2026-02-21"}}},`
    + `"B2":{"partner":"bolt","received":"2026-01-09T10:00:00.000Z",`
    + `"now":{"verdict":"payable","payment":{"amount":25.00,"deadline":"2026-02-21"}}}}}]}`

test "spellings that were paid separately are resettled as after a merge" with scenarios {
  expected = """
    Settlement of 2026-02-15

    Lead  Partner  Received    Amount  Was                        Now
    B1    bolt     2026-01-08  -25.00  paid, deadline 2026-02-21  duplicate of A1
    B2    bolt     2026-01-09  -25.00  paid, deadline 2026-02-21  duplicate of A1

    Partner  Adjustment
    acme           0.00
    bolt         -50.00

    """
  books = plain_books("30", spelled_inquiries[..3])
  with_books(books, () => {
    write_file("books/ledger.json", ledger_of_three_spellings)
    expect run_command("start books") == already_started
    expect_prints("preview books --on 2026-02-15", expected)

    // Once bolt's payments are past dispute, it's acme's that goes, and after that none.
    expect run_command("preview books --on 2026-02-22").stdout
      .ends_with("acme         -40.00\nbolt           0.00\n")
    expect run_command("preview books --on 2026-03-19").stdout
      .ends_with("acme           0.00\nbolt           0.00\n")
  })
}

const inquiries_around_a_change: [Str] = [
  "A1,acme,ann@example.com,2026-01-20T09:00:00Z",
  "B1,bolt,ann@example.com,2026-02-10T09:00:00Z",
  "B2,bolt,ann@example.com,2026-02-19T09:00:00Z",
  "A2,acme,ann@example.com,2026-02-26T08:59:59Z",
  "A3,acme,ann@example.com,2026-02-26T09:00:00Z",
]

test "a shorter exclusion period doesn't cut short one that had begun" with scenarios {
  expected = """
    Settlement of 2026-03-01

    Lead  Partner  Received    Amount  Was  Now
    A1    acme     2026-01-20  +40.00  new  paid, deadline 2026-04-15
    B1    bolt     2026-02-10    0.00  new  duplicate of A1
    B2    bolt     2026-02-19  +25.00  new  paid, deadline 2026-03-21
    A2    acme     2026-02-26    0.00  new  duplicate of B2
    A3    acme     2026-02-26  +40.00  new  paid, deadline 2026-04-15

    Partner  Adjustment
    acme         +80.00
    bolt         +25.00

    """
  books = plain_books(`{"2026-01-01": 30, "2026-02-01": 7}`, inquiries_around_a_change)
  with_books(books, () => expect_prints("preview books --on 2026-03-01", expected))
}

test "a longer exclusion period doesn't lengthen one that had begun" with scenarios {
  rows = [
    "A1,acme,bob@example.com,2026-01-30T12:00:00Z",
    "A2,acme,ann@example.com,2026-01-31T23:59:59Z",
    "B1,bolt,bob@example.com,2026-02-01T00:00:00Z",
    "B2,bolt,ann@example.com,2026-02-10T12:00:00Z",
    "A3,acme,bob@example.com,2026-02-20T12:00:00Z",
    "A4,acme,ann@example.com,2026-03-01T12:00:00Z",
  ]
  expected = """
    Settlement of 2026-03-01

    Lead  Partner  Received    Amount  Was  Now
    A1    acme     2026-01-30    0.00  new  rejected
    A2    acme     2026-01-31  +40.00  new  paid, deadline 2026-04-15
    B1    bolt     2026-02-01  +25.00  new  paid, deadline 2026-03-21
    B2    bolt     2026-02-10  +25.00  new  paid, deadline 2026-03-21
    A3    acme     2026-02-20    0.00  new  duplicate of B1
    A4    acme     2026-03-01    0.00  new  duplicate of B2

    Partner  Adjustment
    acme         +40.00
    bolt         +50.00

    """
  books = plain_books(`{"2026-02-01": 30, "2026-01-01": 7}`, rows, "A1,2026-02-25\n")
  with_books(books, () => expect_prints("preview books --on 2026-03-01", expected))
}

test "an inquiry from before the exclusion schedule is refused, once it has come" with scenarios {
  rejection_rows = each("", "A1,2026-01-20\n")
  books = plain_books(`{"2026-01-21": 30}`, inquiries_around_a_change, rejection_rows)
  with_books(books, () => {
    expect run_command("preview books --on 2026-03-01")
      == refusal(1, "lead A1 came before exclusion_days had a length")
    expect run_command("preview books --on 2026-01-19").exit_code == 0
  })
}
