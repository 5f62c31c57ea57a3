// The books in example/, which README.md uses, and their first settlement.
import ../../main { BookFiles, expect_prints }

const example_terms: Str = embed "../../../example/terms.json"
const example_inquiries: Str = embed "../../../example/inquiries.csv"
const example_rejections: Str = embed "../../../example/rejections.csv"
const example_merges: Str = embed "../../../example/merges.csv"

pub const example_books = BookFiles {
  terms: example_terms,
  inquiries: example_inquiries,
  rejections: example_rejections,
  merges: example_merges,
}

pub const first_report = """
  Settlement of 2026-02-01

  Lead  Partner  Received    Amount  Was  Now
  A1    acme     2026-01-05  +40.00  new  paid, deadline 2026-03-18
  B1    bolt     2026-01-08    0.00  new  duplicate of A1
  A2    acme     2026-01-12  +40.00  new  paid, deadline 2026-03-18
  B2    bolt     2026-01-20  +27.50  new  paid, deadline 2026-02-21
  A3    acme     2026-01-27  +40.00  new  paid, deadline 2026-03-18

  Partner  Adjustment
  acme        +120.00
  bolt         +27.50

  """

pub const first_warnings: [Text] = [
  "rejections.csv: 2 dated after this settlement, the latest 2026-03-25 (lead A2)",
  "merges.csv: 1 dated after this settlement, the latest 2026-02-12 (lead A3)",
]

pub fn settle_january() {
  expect_prints("settle books --on 2026-02-01", first_report, first_warnings)
}
