// How an extension moves a deadline, and when it's too late to.
import server/scenarios { run_command, write_file }
import ../main { expect_prints, refusal, saved_ledger, write_extensions }
import ../samples { date }
import ./books/extended { a1_rejection_waits, with_extensions }
import ./books/plain { both_paid, with_two_leads }

const extended_later = """
  Settlement of 2026-02-12

  Lead  Partner  Received    Amount  Was                        Now
  A3    acme     2026-01-20    0.00  paid, deadline 2026-03-03  paid, deadline 2026-03-31

  Partner  Adjustment
  acme           0.00
  bolt           0.00
  core           0.00

  """

const rejected_in_extra_time = """
  Settlement of 2026-04-15

  Lead  Partner  Received    Amount  Was                        Now
  A1    acme     2026-01-05  -40.00  paid, deadline 2026-04-15  rejected
  B1    bolt     2026-01-08  +25.00  duplicate of A1            paid, deadline 2026-06-30

  Partner  Adjustment
  acme         -40.00
  bolt         +25.00
  core           0.00

  """

const extended_for_core = """
  Settlement of 2026-03-10

  Lead  Partner  Received    Amount  Was                        Now
  C1    core     2026-01-25    0.00  paid, deadline 2126-01-08  paid, deadline 2126-06-30

  Partner  Adjustment
  acme           0.00
  bolt           0.00
  core           0.00

  """

const payout_after_extensions = """
  Payout of 2026-03-10

  Partner  Earned  Paid   Held  Payout  Balance
  acme     120.00  0.00  40.00   80.00    40.00
  bolt       0.00  0.00   0.00    0.00     0.00
  core      30.00  0.00   0.00   30.00     0.00

  """

const account_after_extensions = """
  Account of core

  Date        Lead  Amount  Balance  Note
  2026-02-01  C1    +30.00    30.00  paid, deadline 2126-01-08
  2026-03-10  C1      0.00    30.00  paid, deadline 2126-06-30
  2026-03-10        -30.00     0.00  payout

  """

test "a moved deadline is in the statement and the account, and holds money back" with scenarios {
  with_extensions(() => {
    expect_prints("preview books --on 2026-02-12", extended_later, [a1_rejection_waits])
    write_extensions(["B1,2026-06-30,2026-01-28"])
    expect_prints("preview books --on 2026-04-15", rejected_in_extra_time)
    write_extensions(["B1,2026-06-30,2026-01-28", "C1,2126-06-30,2026-03-10"])
    expect_prints("settle books --on 2026-03-10", extended_for_core, [a1_rejection_waits])
    expect_prints("payout books", payout_after_extensions)
    expect_prints("account books core", account_after_extensions)
  })
}

test "no date extends a payment that's past dispute today" with scenarios {
  with_extensions(() => {
    expect run_command("settle books --on 2026-02-12") == refusal(
      1,
      "the payment for lead A3 is now past dispute, so an earlier date can't change it",
    )
    expect run_command("settle books").exit_code == 0
    expect saved_ledger().payment_for("A3")?.deadline == date("2026-03-03")
  })
}

const extended_in_time = """
  Settlement of 2026-03-03

  Lead  Partner  Received    Amount  Was                        Now
  A1    acme     2026-01-05    0.00  paid, deadline 2026-03-03  paid, deadline 2026-04-30

  Partner  Adjustment
  acme           0.00
  bolt           0.00

  """

const not_extended = """
  Settlement of 2026-03-10

  No lead has changed.

  Partner  Adjustment
  acme           0.00
  bolt           0.00

  """

const rejected_too_late = """
  Settlement of 2026-05-31

  Lead  Partner  Received    Amount  Was                        Now
  A2    acme     2026-01-12    0.00  paid, deadline 2026-03-03  rejected, but past dispute

  Partner  Adjustment
  acme           0.00
  bolt           0.00

  """

test "an extension that's settled too late leaves the payment final, with a warning"
    with scenarios {
  with_two_leads(() => {
    expect_prints("settle books --on 2026-02-01", both_paid)
    write_extensions(["A1,2026-04-30,2026-02-20", "A2,2026-05-31,2026-03-04"])
    expect_prints("preview books --on 2026-03-03", extended_in_time, [
      "extensions.csv: 1 dated after this settlement, the latest 2026-03-04 (lead A2)",
    ])

    too_late = ["A1", "A2"].map(
      lead => "extensions.csv: too late for lead {lead}, whose deadline was 2026-03-03"
    )
    expect_prints("settle books --on 2026-03-10", not_extended, too_late)
    write_file("books/rejections.csv", "lead,on\nA2,2026-05-20\n")
    expect_prints("preview books --on 2026-05-31", rejected_too_late, too_late[1..])
    expect run_command("preview books --on 2026-06-01").stderr == ""
  })
}
