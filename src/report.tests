import ./books { Books, Rejection }
import ./ledger { Ledger }
import ./resettle { preview, settle }
import ./samples { date, inquiry, sample_books }
import ./terms { PartnerId }

// Settles on February 1, and then again on `day` with A1 rejected.
fn report_on(day: Str) -> Text {
  var ledger = Ledger.new()
  _ = settle(edit ledger, sample_books(), date("2026-02-01"))
  rejections: List<Rejection> = [Rejection { lead: "A1", on: date("2026-02-10") }]
  report(settle(edit ledger, Books { ..sample_books(), rejections }, date(day)))
}

test "a report says why each lead lost or gained its payment" {
  expect report_on("2026-02-15") == """
    Settlement of 2026-02-15

    Lead  Partner  Received    Amount  Was                        Now
    A1    acme     2026-01-05  -40.00  paid, deadline 2026-03-18  rejected
    B1    bolt     2026-01-08  +25.00  duplicate of A1            paid, deadline 2026-03-07
    B2    bolt     2026-01-20  -27.50  paid, deadline 2026-02-21  over the cap

    Partner  Adjustment
    acme         -40.00
    bolt          -2.50

    """
}

test "a report says when a rejection came too late, and when nothing changed" {
  expect report_on("2026-03-19")
    .contains("0.00  paid, deadline 2026-03-18  rejected, but past dispute\n")
  expect report_on("2026-02-09").contains("\nNo lead has changed.\n")
}

test "a name can't forge a line or control the terminal" {
  adjustments: Map<PartnerId, Money> = Map.of_pairs([("x\nacme\u{1b}", 0)])
  text = report(Statement { day: date("2026-02-01"), adjustments, changes: Map() })
  expect text.contains("x\u{fffd}acme\u{fffd}")
}

test "one long lead id doesn't widen every line" {
  var books = sample_books()
  books.inquiries.push(inquiry("x".repeat(10_000), "acme", "cy", "2026-01-25T09:00:00Z"))
  expect report(preview(Ledger.new(), books, date("2026-02-01")))
    .contains("\nA1    acme     2026-01-05  +40.00  new  paid, deadline 2026-03-18\n")
}
