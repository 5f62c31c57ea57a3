// These tests run the real main on a simulated machine, with the files of example/ in books/.
import server/scenarios { CommandResult, run_command, write_file }

const terms: [u8] = embed "../example/terms.json"
const inquiries: [u8] = embed "../example/inquiries.csv"
const rejections: [u8] = embed "../example/rejections.csv"
const merges: [u8] = embed "../example/merges.csv"

fn with_books(scene: fn()) {
  files = [
    ("books/terms.json", terms),
    ("books/inquiries.csv", inquiries),
    ("books/rejections.csv", rejections),
    ("books/merges.csv", merges),
  ]
  scenarios.run(main, autostart: false, files: files, scene)
}

fn refusal(exit_code: u8, message: Str) -> CommandResult {
  CommandResult { exit_code, stderr: "leads: {message}\n" }
}

const first_report = """
  Settlement of 2026-02-01

  Lead  Partner  Received    Amount  Was  Now
  A1    acme     2026-01-05  +40.00  new  paid, deadline 2026-03-18
  B1    bolt     2026-01-08    0.00  new  duplicate of A1
  A2    acme     2026-01-12  +40.00  new  paid, deadline 2026-03-18
  B2    bolt     2026-01-20  +27.50  new  paid, deadline 2026-02-21
  A3    acme     2026-01-27  +40.00  new  paid, deadline 2026-03-18

  Partner  Adjustment
  acme        +120.00
  bolt         +27.50

  """

test "a preview prints the statement" with scenarios {
  with_books(() => {
    expect run_command("preview books --on 2026-02-01") == CommandResult { stdout: first_report }
    expect run_command("preview books").stdout
      .starts_with("Settlement of {time.date(Clock.now())}\n")
  })
}

// Previews the books with one file replaced.
fn expect_refused(file: Str, contents: Str, expected: CommandResult) {
  with_books(() => {
    write_file("books/{file}", contents)
    expect run_command("preview books --on 2026-02-01") == expected
  })
}

test "a file that can't be understood is reported, with the place" with scenarios {
  (file, contents, reason) = each(
    ("terms.json", `{"exclusion_days": 0}`, `"exclusion_days": must be at least 1`),
    ("rejections.csv", "", "lead: there's no column with this name, on line 1"),
    (
      "rejections.csv",
      "lead,on\nA1,2026-02-30",
      "on: must be a date, such as 2026-01-02, on line 2",
    ),
  )
  expect_refused(file, contents, refusal(2, "{file}: {reason}"))
}

test "an inquiry needs a prospect, and a time that has a date" with scenarios {
  (row, reason) = each(
    ("A1,acme, ,2026-01-05T09:00:00Z", "prospect: can't be blank"),
    ("A1,acme,ann,9999-12-31T23:00:00-02:00", "received: must be in the years 0 to 9999"),
  )
  expected = refusal(2, "inquiries.csv: {reason}, on line 2")
  expect_refused("inquiries.csv", "lead,partner,prospect,received\n{row}\n", expected)
}

test "books that can't be settled are refused" with scenarios {
  expected = refusal(1, "lead A9 is rejected or merged, but has no inquiry")
  expect_refused("merges.csv", "lead,same_as,on\nA1,A9,2026-02-10\n", expected)
}

test "a missing file is reported" with scenarios {
  with_books(() => {
    expect run_command("preview other") == refusal(2, `"other/terms.json": no such file or folder`)
  })
}
