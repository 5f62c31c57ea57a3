// Which leads are duplicates, by the spelling of their keys and the length of the exclusion period.
import server/scenarios { run_command }
import ../main { expect_prints, refusal, with_books, with_ledger }
import ./books/plain { plain_books, spelled_inquiries }

test "a capital in an address, or a space around any key, makes no new prospect" with scenarios {
  expected = """
    Settlement of 2026-02-01

    Lead  Partner  Received    Amount  Was  Now
    A1    acme     2026-01-05  +40.00  new  paid, deadline 2026-03-18
    B1    bolt     2026-01-08    0.00  new  duplicate of A1
    B2    bolt     2026-01-09    0.00  new  duplicate of A1
    A2    acme     2026-01-12  +40.00  new  paid, deadline 2026-03-18
    B3    bolt     2026-01-13  +25.00  new  paid, deadline 2026-02-21
    B4    bolt     2026-01-14    0.00  new  duplicate of A2
    A3    acme     2026-01-15  +40.00  new  paid, deadline 2026-03-18

    Partner  Adjustment
    acme        +120.00
    bolt         +25.00

    """
  books = plain_books("30", spelled_inquiries)
  with_ledger(books, () => expect_prints("settle books --on 2026-02-01", expected))
}

const inquiries_around_a_change: [Str] = [
  "A1,acme,ann@example.com,2026-01-20T09:00:00Z",
  "B1,bolt,ann@example.com,2026-02-10T09:00:00Z",
  "B2,bolt,ann@example.com,2026-02-19T09:00:00Z",
  "A2,acme,ann@example.com,2026-02-26T08:59:59Z",
  "A3,acme,ann@example.com,2026-02-26T09:00:00Z",
]

test "a shorter exclusion period doesn't cut short one that had begun" with scenarios {
  expected = """
    Settlement of 2026-03-01

    Lead  Partner  Received    Amount  Was  Now
    A1    acme     2026-01-20  +40.00  new  paid, deadline 2026-04-15
    B1    bolt     2026-02-10    0.00  new  duplicate of A1
    B2    bolt     2026-02-19  +25.00  new  paid, deadline 2026-03-21
    A2    acme     2026-02-26    0.00  new  duplicate of B2
    A3    acme     2026-02-26  +40.00  new  paid, deadline 2026-04-15

    Partner  Adjustment
    acme         +80.00
    bolt         +25.00

    """
  books = plain_books(`{"2026-01-01": 30, "2026-02-01": 7}`, inquiries_around_a_change)
  with_books(books, () => expect_prints("preview books --on 2026-03-01", expected))
}

test "a longer exclusion period doesn't lengthen one that had begun" with scenarios {
  rows = [
    "A1,acme,bob@example.com,2026-01-30T12:00:00Z",
    "A2,acme,ann@example.com,2026-01-31T23:59:59Z",
    "B1,bolt,bob@example.com,2026-02-01T00:00:00Z",
    "B2,bolt,ann@example.com,2026-02-10T12:00:00Z",
    "A3,acme,bob@example.com,2026-02-20T12:00:00Z",
    "A4,acme,ann@example.com,2026-03-01T12:00:00Z",
  ]
  expected = """
    Settlement of 2026-03-01

    Lead  Partner  Received    Amount  Was  Now
    A1    acme     2026-01-30    0.00  new  rejected
    A2    acme     2026-01-31  +40.00  new  paid, deadline 2026-04-15
    B1    bolt     2026-02-01  +25.00  new  paid, deadline 2026-03-21
    B2    bolt     2026-02-10  +25.00  new  paid, deadline 2026-03-21
    A3    acme     2026-02-20    0.00  new  duplicate of B1
    A4    acme     2026-03-01    0.00  new  duplicate of B2

    Partner  Adjustment
    acme         +40.00
    bolt         +50.00

    """
  books = plain_books(`{"2026-02-01": 30, "2026-01-01": 7}`, rows, "A1,2026-02-25\n")
  with_books(books, () => expect_prints("preview books --on 2026-03-01", expected))
}

test "an inquiry from before the exclusion schedule is refused, once it has come" with scenarios {
  rejection_rows = each("", "A1,2026-01-20\n")
  books = plain_books(`{"2026-01-21": 30}`, inquiries_around_a_change, rejection_rows)
  with_books(books, () => {
    expect run_command("preview books --on 2026-03-01")
      == refusal(1, "lead A1 came before exclusion_days had a length")
    expect run_command("preview books --on 2026-01-19").exit_code == 0
  })
}
