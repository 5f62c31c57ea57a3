// The warning of rows that are dated after the settlement.
import server/scenarios { write_file }
import ../main { expect_prints }
import ./books/plain { both_paid, two_lead_books, with_two_leads }

test "rows that are dated ahead wait, with a warning" with scenarios {
  command = each("preview", "settle")
  (file, contents, warning) = each(
    (
      "rejections.csv",
      "lead,on\nA2,2026-02-02\nA1,2072-01-05\n",
      "2 dated after this settlement, the latest 2072-01-05 (lead A1)",
    ),
    (
      "inquiries.csv",
      two_lead_books.inquiries
        + "B2,bolt,cy@example.com,2026-02-01T20:00:00-08:00\n"
        + "B1,bolt,dee@example.com,2026-02-02T18:00:00Z\n",
      "2 dated after this settlement, the latest 2026-02-02 (lead B2)",
    ),
    (
      "merges.csv",
      "lead,same_as,on,checked in 2026\nA2,A1,2062-01-20,yes\n",
      "1 dated after this settlement, the latest 2062-01-20 (lead A2)",
    ),
    (
      "extensions.csv",
      "lead,until,on\nA1,2026-03-01,2026-02-01\nA2,2026-05-31,2026-03-04\n",
      "1 dated after this settlement, the latest 2026-03-04 (lead A2)",
    ),
  )
  with_two_leads(() => {
    write_file("books/{file}", contents)
    expect_prints("{command} books --on 2026-02-01", both_paid, ["{file}: {warning}"])
  })
}

test "a lead's id can't add a line to a warning" with scenarios {
  with_two_leads(() => {
    write_file(
      "books/inquiries.csv",
      "{two_lead_books.inquiries}\"B\n1\",bolt,cy,2026-02-02T00:00:00Z\n",
    )
    expect_prints("preview books --on 2026-02-01", both_paid, [
      `inquiries.csv: 1 dated after this settlement, the latest 2026-02-02 (lead "B\x0a1")`,
    ])
  })
}
