// Books with holdbacks and a minimum payout, and their first two settlements and payouts.
import ../../main { BookFiles, expect_prints, set_clock, with_ledger }
import ../../samples { date }

pub const holdback_books = BookFiles {
  terms: `
    {"exclusion_days": 30, "partners": {
      "core": {"dispute_days": 21, "prices": {"2026-01-01": 30},
               "holdback_percent": 50, "minimum_payout": 30},
      "acme": {"dispute_days": 36500, "prices": {"2026-01-01": 40.04}, "holdback_percent": 10},
      "bolt": {"dispute_days": 20, "prices": {"2026-01-01": 25}, "holdback_percent": 100}
    }}
    `,
  inquiries: """
    lead,partner,prospect,received
    A1,acme,ann@example.com,2026-01-05T09:00:00Z
    B1,bolt,ann@example.com,2026-01-08T09:00:00Z
    A2,acme,cy@example.com,2026-01-12T09:00:00Z
    B2,bolt,bob@example.com,2026-01-20T09:00:00Z
    B3,bolt,bob@example.com,2026-01-22T09:00:00Z
    C1,core,dee@example.com,2026-01-25T09:00:00Z
    A3,acme,cyrus@example.com,2026-01-27T09:00:00Z
    C2,core,eve@example.com,2026-02-10T09:00:00Z

    """,
  rejections: "lead,on\nA1,2026-02-10\n",
  merges: "lead,same_as,on\nA3,A2,2026-02-12\n",
}

pub const first_settlement = """
  Settlement of 2026-02-01

  Lead  Partner  Received    Amount  Was  Now
  A1    acme     2026-01-05  +40.04  new  paid, deadline 2126-01-08
  B1    bolt     2026-01-08    0.00  new  duplicate of A1
  A2    acme     2026-01-12  +40.04  new  paid, deadline 2126-01-08
  B2    bolt     2026-01-20  +25.00  new  paid, deadline 2026-02-21
  B3    bolt     2026-01-22    0.00  new  duplicate of B2
  C1    core     2026-01-25  +30.00  new  paid, deadline 2026-02-22
  A3    acme     2026-01-27  +40.04  new  paid, deadline 2126-01-08

  Partner  Adjustment
  acme        +120.12
  bolt         +25.00
  core         +30.00

  """

pub const first_payout = """
  Payout of 2026-02-01

  Partner  Earned  Paid   Held  Payout  Balance
  acme     120.12  0.00  12.02  108.10    12.02
  bolt      25.00  0.00  25.00    0.00    25.00
  core      30.00  0.00  15.00    0.00    30.00

  """

pub const second_settlement = """
  Settlement of 2026-02-22

  Lead  Partner  Received    Amount  Was                        Now
  A1    acme     2026-01-05  -40.04  paid, deadline 2126-01-08  rejected
  B1    bolt     2026-01-08  +25.00  duplicate of A1            paid, deadline 2026-03-14
  A3    acme     2026-01-27  -40.04  paid, deadline 2126-01-08  duplicate of A2
  C2    core     2026-02-10  +30.00  new                        paid, deadline 2026-03-15

  Partner  Adjustment
  acme         -80.08
  bolt         +25.00
  core         +30.00

  """

pub const second_payout = """
  Payout of 2026-02-22

  Partner  Earned    Paid   Held  Payout  Balance
  acme      40.04  108.10   4.01    0.00   -68.06
  bolt      50.00    0.00  25.00   25.00    25.00
  core      60.00    0.00  30.00   30.00    30.00

  """

pub const acme_refund = "Refund of 2026-02-22: 50.00 from acme\n"

// The scene starts after the first settlement of books that have holdbacks.
pub fn with_earnings(scene: fn()) {
  with_ledger(holdback_books, () => {
    set_clock(date("2026-06-01").start_of_day())
    expect_prints("settle books --on 2026-02-01", first_settlement, [
      "inquiries.csv: 1 dated after this settlement, the latest 2026-02-10 (lead C2)",
      "rejections.csv: 1 dated after this settlement, the latest 2026-02-10 (lead A1)",
      "merges.csv: 1 dated after this settlement, the latest 2026-02-12 (lead A3)",
    ])
    scene()
  })
}

// Leaves acme owing 68.06.
pub fn pay_out_twice() {
  expect_prints("payout books", first_payout)
  expect_prints("settle books --on 2026-02-22", second_settlement)
  expect_prints("payout books", second_payout)
}
