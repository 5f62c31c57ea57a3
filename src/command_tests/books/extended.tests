// Books with extensions, and their first settlement.
import ../../main { BookFiles, expect_prints, set_clock, with_ledger }
import ../../samples { date }

const extended_books = BookFiles {
  terms: `
    {"exclusion_days": 30, "partners": {
      "acme": {"dispute_days": 30, "prices": {"2026-01-01": 40}, "holdback_percent": 100},
      "bolt": {"dispute_days": 20, "prices": {"2026-01-01": 25}},
      "core": {"dispute_days": 36500, "prices": {"2026-01-01": 30}}
    }}
    `,
  inquiries: """
    lead,partner,prospect,received
    A1,acme,ann@example.com,2026-01-05T09:00:00Z
    B1,bolt,ann@example.com,2026-01-08T09:00:00Z
    A2,acme,bob@example.com,2026-01-12T09:00:00Z
    A3,acme,cy@example.com,2026-01-20T09:00:00Z
    C1,core,dee@example.com,2026-01-25T09:00:00Z

    """,
  rejections: "lead,on\nA1,2026-04-10\n",
  extensions: """
    lead,until,on
    A1,2026-04-15,2026-01-28
    A2,2026-02-20,2026-01-28
    B1,2026-06-30,2026-01-28
    A3,2026-03-31,2026-02-10
    A3,2026-03-20,2026-02-12

    """,
}

const extended_when_paid = """
  Settlement of 2026-02-01

  Lead  Partner  Received    Amount  Was  Now
  A1    acme     2026-01-05  +40.00  new  paid, deadline 2026-04-15
  B1    bolt     2026-01-08    0.00  new  duplicate of A1
  A2    acme     2026-01-12  +40.00  new  paid, deadline 2026-03-03
  A3    acme     2026-01-20  +40.00  new  paid, deadline 2026-03-03
  C1    core     2026-01-25  +30.00  new  paid, deadline 2126-01-08

  Partner  Adjustment
  acme        +120.00
  bolt           0.00
  core         +30.00

  """

pub const a1_rejection_waits =
  "rejections.csv: 1 dated after this settlement, the latest 2026-04-10 (lead A1)"

// The scene starts after the first settlement of books that have extensions.
pub fn with_extensions(scene: fn()) {
  with_ledger(extended_books, () => {
    set_clock(date("2026-06-01").start_of_day())
    expect_prints("settle books --on 2026-02-01", extended_when_paid, [
      a1_rejection_waits,
      "extensions.csv: 2 dated after this settlement, the latest 2026-02-12 (lead A3)",
    ])
    scene()
  })
}
