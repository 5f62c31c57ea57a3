// Books with two partners, and no caps, holdbacks or merges.
import ../../main { BookFiles, set_clock, with_ledger }
import ../../samples { date }

fn plain_terms(exclusion_days: Str, acme_dispute_days: Int) -> Text {
  """
    \{"exclusion_days": {exclusion_days}, "partners": \{
      "acme": \{"dispute_days": {acme_dispute_days}, "prices": \{"2026-01-01": 40}},
      "bolt": \{"dispute_days": 20, "prices": \{"2026-01-01": 25}}
    }}
    """
}

pub fn plain_books(
  exclusion_days: Str,
  inquiry_rows: [Str],
  rejection_rows: Str = "",
) -> BookFiles {
  BookFiles {
    terms: plain_terms(exclusion_days, acme_dispute_days: 45),
    inquiries: "lead,partner,prospect,received\n{inquiry_rows.join("\n")}\n",
    rejections: "lead,on\n{rejection_rows}",
  }
}

// Ann's address is spelled in three ways, and one customer id in two.
pub const spelled_inquiries: [Str] = [
  "A1,acme,ann@example.com,2026-01-05T09:00:00Z",
  "B1,bolt,Ann@Example.com,2026-01-08T14:30:00Z",
  "B2,bolt,ann@example.com ,2026-01-09T10:00:00Z",
  "A2,acme,003xA,2026-01-12T11:00:00Z",
  "B3,bolt,003xa,2026-01-13T11:00:00Z",
  "B4,bolt, 003xA,2026-01-14T11:00:00Z",
  "A3,acme,ann+web@example.com,2026-01-15T11:00:00Z",
]

pub const two_lead_books = BookFiles {
  terms: plain_terms("30", acme_dispute_days: 30),
  inquiries: """
    lead,partner,prospect,received
    A1,acme,ann@example.com,2026-01-05T09:00:00Z
    A2,acme,bob@example.com,2026-01-12T09:00:00Z

    """,
}

pub const both_paid = """
  Settlement of 2026-02-01

  Lead  Partner  Received    Amount  Was  Now
  A1    acme     2026-01-05  +40.00  new  paid, deadline 2026-03-03
  A2    acme     2026-01-12  +40.00  new  paid, deadline 2026-03-03

  Partner  Adjustment
  acme         +80.00
  bolt           0.00

  """

// The scene starts with two of acme's leads, no reviews and an empty ledger.
pub fn with_two_leads(scene: fn()) {
  with_ledger(two_lead_books, () => {
    set_clock(date("2026-06-01").start_of_day())
    scene()
  })
}
