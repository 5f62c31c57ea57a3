// What `settle`, `preview` and `history` print and save, and which dates can be settled.
import csv { Csv }
import json
import random { Rng }
import time { Date }
import server/scenarios { move_clock, read_file, run_command, write_file }
import ../books { Books }
import ../caps { CapTooLow }
import ../histories { History, days_after }
import ../ledger { Ledger }
import ../main {
  BookFiles, expect_prints, refusal, saved_ledger, set_clock, warned, with_books, with_ledger,
  write_books,
}
import ../model { model_warnings }
import ../report { report }
import ../resettle
import ../samples { date }
import ./books/example { example_books, first_report, first_warnings, settle_january }

test "a preview prints the statement, and saves nothing" with scenarios {
  with_books(example_books, () => {
    expect_prints("preview books --on 2026-02-01", first_report, first_warnings)
    expect run_command("preview books").stdout
      .starts_with("Settlement of {time.date(Clock.now())}\n")
    expect read_file("books/ledger.json") is none
  })
}

test "each settlement builds on the last, and the history repeats them" with scenarios {
  with_ledger(example_books, () => {
    settle_january()
    preview = run_command("preview books --on 2026-02-15")
    expect preview.stdout.ends_with("acme         -80.00\nbolt          -2.50\n")
    expect run_command("settle books --on 2026-02-15") == preview
    expect run_command("settle books --on 2026-02-15").stdout.contains("No lead has changed.")
    expect_prints("history books", "{first_report}\n{preview.stdout}")
  })
}

test "a refused settlement leaves the ledger as it was" with scenarios {
  with_ledger(example_books, () => {
    settle_january()
    saved = read_file("books/ledger.json")
    expect run_command("settle books --on 2026-01-31")
      == refusal(1, "the ledger is already settled up to 2026-02-01")
    expect run_command("settle books --on 2962-02-15")
      == refusal(1, "2962-02-15 is in the future, so it can only be previewed")
    move_clock(24h)
    write_file("books/terms.json", example_books.terms.replace(`"2026-01": 1`, `"2026-01": 0`))
    expect run_command("settle books --on 2026-02-22")
      == refusal(1, "partner bolt has more payments past dispute in 2026-01 than its cap allows")
    expect read_file("books/ledger.json") == saved
  })
}

// A day too many would end some disputes early.
test "a settlement is dated today unless it's told otherwise, and never tomorrow" with scenarios {
  with_ledger(example_books, () => {
    today = time.date(Clock.now())
    tomorrow = time.date(Clock.now() + 24h)
    expect run_command("settle books --on {tomorrow}")
      == refusal(1, "{tomorrow} is in the future, so it can only be previewed")
    expect saved_ledger() == Ledger.new()
    expect run_command("settle books").stdout.starts_with("Settlement of {today}\n")
  })
}

test "an earlier date can't take back a payment whose deadline has passed" with scenarios {
  with_ledger(example_books, () => {
    settle_january()
    saved = read_file("books/ledger.json")
    set_clock(date("2026-03-19").start_of_day() + 1s)
    expect run_command("settle books --on 2026-02-15") == refusal(
      1,
      "the payment for lead A1 is now past dispute, so an earlier date can't change it",
    )
    expect read_file("books/ledger.json") == saved
  })
}

fn csv_text<T: Csv>(rows: [T]) -> Text {
  var sheet = csv.Writer.for_programs(',')
  sheet.write_header<T>()
  for row in rows { sheet.write_record(row) }
  sheet.take_text()
}

fn files_of(books: Books) -> BookFiles {
  BookFiles {
    terms: json.encode(books.terms),
    inquiries: csv_text(books.inquiries),
    rejections: csv_text(books.rejections),
    merges: csv_text(books.merges),
    extensions: csv_text(books.extensions),
  }
}

fn keeps_final_payments(before: Ledger, after: Ledger, today: Date) -> Bool {
  before.entries.all(
    (id, entry) => not (entry.standing.payment is some(payment)
      and payment.deadline < today
      and after.payment_for(id) != payment)
  )
}

// Runs the command with any date from the last settlement's up to today. Warnings or not, it has to
// print and save just what the library would, and a refusal comes with none.
fn expect_settles_in_time(edit history: History, edit rng: Rng) {
  (before, today) = (saved_ledger(), history.today)
  days_open = time.days_between(before.statements.last()?.day else today, today)
  day = days_after(today, -rng.between(0, days_open))
  var wanted = copy before
  statement = resettle.settle(edit wanted, history.books, day) catch CapTooLow(_) {
    return history.raise_caps()
  }

  write_books(files_of(history.books))
  set_clock(today.start_of_day() + 1m * rng.between(1, 24 * 60 - 1))
  printed = warned(report(statement), model_warnings(wanted, history.books, day))
  expect run_command("preview books --on {day}") == printed
  result = run_command("settle books --on {day}")
  expect keeps_final_payments(before, saved_ledger(), today)
  if keeps_final_payments(before, wanted, today) {
    expect result == printed and saved_ledger() == wanted
  } else {
    expect result.exit_code == 1 and result.stderr.lines().size == 1 and saved_ledger() == before
  }
}

test "any date is settled, unless it changes what's now past dispute" (seed: Int) with scenarios {
  with_ledger(example_books, () => {
    var rng = random.new(seed), history = History.new(edit rng)
    for _ in 0..12 {
      for _ in 0..rng.below(16) { history.advance(edit rng) }
      expect_settles_in_time(edit history, edit rng)
    }
  })
}
