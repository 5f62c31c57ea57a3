// Books that can't be read or can't be settled, and how each is refused.
import random
import server/scenarios { CommandResult, read_file, run_command, write_file }
import ../ledger { Ledger }
import ../main { expect_prints, refusal, saved_ledger, with_books, with_ledger, write_extensions }
import ./books/example { example_books }
import ./books/extended { with_extensions }
import ./books/plain { both_paid, with_two_leads }

// Previews the books with one file replaced.
fn expect_refused(file: Str, contents: Str, expected: CommandResult) {
  with_books(example_books, () => {
    write_file("books/{file}", contents)
    expect run_command("preview books --on 2026-02-01") == expected
  })
}

test "a missing file is reported" with scenarios {
  with_books(example_books, () => {
    expect run_command("preview other") == refusal(2, `"other/terms.json": no such file or folder`)
  })
}

test "a file that can't be understood is reported, with the place" with scenarios {
  (file, contents, reason) = each(
    ("terms.json", `{"exclusion_days": 0}`, `"exclusion_days": must be at least 1`),
    ("rejections.csv", "", "lead: there's no column with this name, on line 1"),
    (
      "rejections.csv",
      "lead,on\nA1,2026-02-30",
      "on: must be a date, such as 2026-01-02, on line 2",
    ),
  )
  expect_refused(file, contents, refusal(2, "{file}: {reason}"))
}

test "a misspelled cap is refused, and not taken for no cap" with scenarios {
  misspelled = example_books.terms.replace(`"caps"`, `"cap"`)
  reason = `"partners.*": line 11: cap isn't allowed here. Did you mean caps?`
  expect_refused("terms.json", misspelled, refusal(2, "terms.json: {reason}"))
}

test "an inquiry needs a prospect, and a time that has a date" with scenarios {
  (row, reason) = each(
    ("A1,acme, ,2026-01-05T09:00:00Z", "prospect: can't be blank"),
    ("A1,acme,ann,9999-12-31T23:00:00-02:00", "received: must be in the years 0 to 9999"),
  )
  expected = refusal(2, "inquiries.csv: {reason}, on line 2")
  expect_refused("inquiries.csv", "lead,partner,prospect,received\n{row}\n", expected)
}

test "books that can't be settled are refused" with scenarios {
  expected = refusal(1, "lead A9 is rejected or merged, but has no inquiry")
  expect_refused("merges.csv", "lead,same_as,on\nA1,A9,2026-02-10\n", expected)
}

test "an extension of an unknown lead, or with a bad date, is refused" with scenarios {
  command = each("preview", "settle")
  bad_date = "must be a date, such as 2026-01-02, on line 2"
  (row, expected) = each(
    ("Z9,2026-06-30,2026-03-10", refusal(1, "lead Z9 is in extensions.csv, but has no inquiry")),
    ("A1,soon,2026-03-10", refusal(2, "extensions.csv: until: {bad_date}")),
    ("A1,2026-06-30,2026-02-30", refusal(2, "extensions.csv: on: {bad_date}")),
  )
  with_extensions(() => {
    saved = read_file("books/ledger.json")
    write_extensions([row])
    expect run_command("{command} books --on 2026-03-11") == expected
    expect read_file("books/ledger.json") == saved
  })
}

test "an unknown lead that's both rejected and extended is said to be in extensions.csv"
    with scenarios {
  command = each("preview", "settle")
  with_extensions(() => {
    write_file("books/rejections.csv", "lead,on\nA1,2026-02-10\nZ9,2026-04-02\n")
    write_extensions(["Z9,2026-06-30,2026-04-02"])
    expect run_command("{command} books --on 2026-04-02")
      == refusal(1, "lead Z9 is in extensions.csv, but has no inquiry")
  })
}

test "extensions that can't be read are never taken for none" with scenarios {
  command = each("preview", "settle")
  (name, contents) = each(
    ("extensions.csv/inside", List<u8>()),
    ("extensions.csv", List<u8>()),
    ("extensions.csv", List.filled(1, u8(0xff))),
  )
  with_ledger(example_books, () => {
    write_file("books/{name}", contents)
    result = run_command("{command} books")
    expect result.exit_code == 2 and result.stderr.contains("extensions.csv")
    expect saved_ledger() == Ledger.new()
  })
}

test "a row that was appended to a header with no line ending is refused" with scenarios {
  command = each("preview", "settle")
  (file, contents, column) = each(
    ("rejections.csv", "lead,on,whyA1,2026-01-20,bogus\n", "2026-01-20"),
    (
      "inquiries.csv",
      "received,lead,partner,prospect,source2026-01-05T09:00:00Z,A1,acme,ann@example.com,web\n",
      "source2026-01-05T09:00:00Z",
    ),
  )
  reason = "the column name {column} has a date in it, so the header may lack a line ending"
  with_two_leads(() => {
    write_file("books/{file}", contents)
    expect run_command("{command} books --on 2026-02-01") == refusal(2, "{file}: {reason}")
    expect saved_ledger() == Ledger.new()
  })
}

test "a header alone needs no line ending" with scenarios {
  with_two_leads(() => {
    write_file("books/rejections.csv", "lead,on,why")
    expect_prints("preview books --on 2026-02-01", both_paid)
  })
}

// The cells of one row of each file, under their columns' names.
const sample_rows: [(Str, [(Str, Str)])] = [
  (
    "inquiries.csv",
    [("lead", "B1"), ("partner", "bolt"), ("prospect", "cy"), ("received", "2026-01-20T09:00:00Z")],
  ),
  ("rejections.csv", [("lead", "A1"), ("on", "2026-01-20")]),
  ("merges.csv", [("lead", "A2"), ("same_as", "A1"), ("on", "2026-01-20")]),
  ("extensions.csv", [("lead", "A1"), ("until", "2026-04-30"), ("on", "2026-01-20")]),
]

// None of these names has a date, though some come close.
const extra_columns: [Str] = [
  "why", "", "größe", "checked in 2026", "2026-01", "2026-1-5", "sku 1234-56-78", "note 1",
]

fn csv_line(cells: [Str], is_quoted: Bool) -> Text {
  cells.map(cell => if is_quoted { "\"{cell}\"" } else { Text(cell) }).join(",")
}

fn expect_row_is_never_lost(seed: Int) {
  var rng = random.new(seed)
  (file, needed) = sample_rows[rng.below(sample_rows.size)]
  var columns = needed.list()
  for at, name in extra_columns {
    if rng.chance(0.4) {
      columns.push((name, extra_columns[(at + 1) % extra_columns.size]))
    }
  }

  rng.shuffle(edit columns)
  header = csv_line(columns.map(column => column.0), rng.chance(0.2))
  row = csv_line(columns.map(column => column.1), rng.chance(0.2))
  write_file("books/{file}", "{header}\n{row}\n")
  whole = run_command("preview books --on 2026-02-01")
  expect whole.exit_code == 0 and whole.stderr == "" and whole.stdout != both_paid

  for joined in ["{header}{row}\n", "{header}\n{row}{row}\n"] {
    write_file("books/{file}", joined)
    result = run_command("preview books --on 2026-02-01")
    expect result.exit_code == 2 and result.stderr.starts_with("leads: {file}: ")
  }
}

test "in any columns, a row counts, and is refused if it's joined to the line before" (seed: Int)
    with scenarios {
  with_two_leads(() => expect_row_is_never_lost(seed))
}
