// Books from which one partner's contract is removed between two settlements.
import server/scenarios { run_command, write_file }
import ../main {
  BookFiles, expect_prints, refusal, set_clock, with_ledger, write_books, write_extensions,
}
import ../samples { date }

// Core has a contract, and no leads.
const january_books = BookFiles {
  terms: `
    {"exclusion_days": 30, "partners": {
      "acme": {"dispute_days": 45, "prices": {"2026-01-01": 40}, "holdback_percent": 25},
      "bolt": {"dispute_days": 20, "prices": {"2026-01-01": 25, "2026-01-10": 27.5},
               "caps": {"2026-01": 1}},
      "core": {"dispute_days": 30, "prices": {"2026-01-01": 30}}
    }}
    `,
  inquiries: """
    lead,partner,prospect,received
    A1,acme,ann@example.com,2026-01-05T09:00:00Z
    B1,bolt,ann@example.com,2026-01-08T09:00:00Z
    B2,bolt,bob@example.com,2026-01-20T09:00:00Z
    B3,bolt,cy@example.com,2026-01-22T09:00:00Z
    A2,acme,cy@example.com,2026-01-25T09:00:00Z

    """,
}

// Core's contract has gone, A3 has come and A1 is rejected.
const april_books = BookFiles {
  terms: `
    {"exclusion_days": 30, "partners": {
      "acme": {"dispute_days": 45, "prices": {"2026-01-01": 40}, "holdback_percent": 25},
      "bolt": {"dispute_days": 20, "prices": {"2026-01-01": 25, "2026-01-10": 27.5},
               "caps": {"2026-01": 1}}
    }}
    `,
  inquiries: january_books.inquiries + "A3,acme,dee@example.com,2026-03-20T09:00:00Z\n",
  rejections: "lead,on\nA1,2026-02-10\n",
}

const settled_with_core = """
  Settlement of 2026-02-01

  Lead  Partner  Received    Amount  Was  Now
  A1    acme     2026-01-05  +40.00  new  paid, deadline 2026-03-18
  B1    bolt     2026-01-08    0.00  new  duplicate of A1
  B2    bolt     2026-01-20  +27.50  new  paid, deadline 2026-02-21
  B3    bolt     2026-01-22    0.00  new  over the cap
  A2    acme     2026-01-25    0.00  new  duplicate of B3

  Partner  Adjustment
  acme         +40.00
  bolt         +27.50
  core           0.00

  """

const rejected_in_time = """
  Settlement of 2026-02-21

  Lead  Partner  Received    Amount  Was                        Now
  A1    acme     2026-01-05  -40.00  paid, deadline 2026-03-18  rejected
  B1    bolt     2026-01-08  +25.00  duplicate of A1            paid, deadline 2026-03-13
  B2    bolt     2026-01-20  -27.50  paid, deadline 2026-02-21  over the cap

  Partner  Adjustment
  acme         -40.00
  bolt          -2.50
  core           0.00

  """

const settled_without_core = """
  Settlement of 2026-04-01

  Lead  Partner  Received    Amount  Was                        Now
  A1    acme     2026-01-05    0.00  paid, deadline 2026-03-18  rejected, but past dispute
  A3    acme     2026-03-20  +40.00  new                        paid, deadline 2026-05-16

  Partner  Adjustment
  acme         +40.00
  bolt           0.00

  """

const payout_without_core = """
  Payout of 2026-04-01 (dry run)

  Partner  Earned  Paid   Held  Payout  Balance
  acme      80.00  0.00  10.00   70.00    10.00
  bolt      27.50  0.00   0.00   27.50     0.00

  """

// The scene starts after both settlements. A1's rejection is only previewed before its deadline.
fn with_core_removed(scene: fn()) {
  with_ledger(january_books, () => {
    set_clock(date("2026-06-01").start_of_day())
    expect_prints("settle books --on 2026-02-01", settled_with_core)
    write_file("books/rejections.csv", april_books.rejections)
    expect_prints("preview books --on 2026-02-21", rejected_in_time)
    expect run_command("settle books --on 2026-02-21") == refusal(
      1,
      "the payment for lead A1 is now past dispute, so an earlier date can't change it",
    )
    write_books(april_books)
    expect_prints("settle books --on 2026-04-01", settled_without_core)
    scene()
  })
}

test "a partner whose contract was removed before the last settlement still has an account"
    with scenarios {
  with_core_removed(() => {
    expect_prints("account books core", "Account of core\n\nDate  Lead  Amount  Balance  Note\n")
  })
}

test "a partner whose contract was removed is in the history, and not in a payout" with scenarios {
  with_core_removed(() => {
    expect_prints("payout books --dry-run", payout_without_core)
    expect_prints("history books", "{settled_with_core}\n{settled_without_core}")
  })
}
