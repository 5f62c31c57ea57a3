import ./books { Rejection }
import ./report { report_payout }
import ./resettle { settle }
import ./samples { date, huge_books, sample_books, settled_on }
import ./terms { Percent, Price }

// In the sample books, bolt earns 27.50 on February 1, which is open until February 21.
fn bolt_terms(holdback_percent: Percent, minimum_payout: Price = 0) -> Terms {
  var terms = sample_books().terms
  terms.partners["bolt"].holdback_percent = holdback_percent
  terms.partners["bolt"].minimum_payout = minimum_payout
  terms
}

fn bolt_row(terms: Terms) -> PayoutRow {
  preview_payout(settled_on("2026-02-01"), terms).rows["bolt"]
}

test "what's held is rounded up to a cent" {
  (percent, held) = each((0, Money(0)), (1, 0.28), (2, 0.55), (3, 0.83), (100, 27.50))
  row = bolt_row(bolt_terms(percent))
  expect row.held == held and row.amount == 27.50 - held and row.balance == held
}

test "a payout has to reach the minimum, after the holdback" {
  expect bolt_row(bolt_terms(2, minimum_payout: 26.95)).amount == 26.95
  expect bolt_row(bolt_terms(2, minimum_payout: 26.96)).amount == 0
}

test "a payment is held until a settlement after its deadline" {
  var ledger = settled_on("2026-02-01")
  _ = settle(edit ledger, sample_books(), date("2026-02-21"))
  expect preview_payout(ledger, bolt_terms(100)).rows["bolt"].amount == 0
  _ = settle(edit ledger, sample_books(), date("2026-02-22"))
  expect preview_payout(ledger, bolt_terms(100)).rows["bolt"].amount == 27.50
}

test "every contract has a row, in order, even one that's in no settlement" {
  var terms = bolt_terms(10)
  terms.partners["aardvark"] = terms.partners["bolt"]
  expect report_payout(preview_payout(settled_on("2026-02-01"), terms), is_dry_run: true) == """
    Payout of 2026-02-01 (dry run)

    Partner   Earned  Paid  Held  Payout  Balance
    aardvark    0.00  0.00  0.00    0.00     0.00
    acme       40.00  0.00  0.00   40.00     0.00
    bolt       27.50  0.00  2.75   24.75     2.75

    """
}

test "a payout needs a settlement" {
  expect preview_payout(Ledger.new(), sample_books().terms) fails :no_settlement
}

test "a partner needs a contract once it has a settled lead, even an unpaid one" {
  var terms = sample_books().terms
  _ = terms.partners.swap_remove("bolt")
  expect preview_payout(settled_on("2026-01-07"), terms).rows.keys() == ["acme"]
  expect preview_payout(settled_on("2026-01-08"), terms) fails :no_contract("bolt")
}

test "a total that's too large refuses the payout, for as long as it's too large" {
  var books = huge_books(), ledger = settled_on("2026-02-01", books)
  books.terms.partners["acme"].holdback_percent = 99
  expect preview_payout(ledger, books.terms).rows["acme"].amount.units == Int.max_value() / 100
  _ = settle(edit ledger, books, date("2026-02-02"))
  expect preview_payout(ledger, books.terms) fails :too_large("acme")
  books.rejections.push(Rejection { lead: "A2", on: date("2026-02-03") })
  _ = settle(edit ledger, books, date("2026-02-03"))
  expect preview_payout(ledger, books.terms).rows["acme"].earned.units == Int.max_value()
}

test "refunds can add up to what was paid, and are sent again if they're still owed" {
  var ledger = settled_on("2026-02-01")
  expect refund(edit ledger, "bolt", 0.01) fails :more_than_paid("bolt")
  _ = pay_out(edit ledger, bolt_terms(0))
  for _ in 0..2 { _ = refund(edit ledger, "bolt", 13.75) }
  expect refund(edit ledger, "bolt", 0.01) fails :more_than_paid("bolt")
  expect pay_out(edit ledger, bolt_terms(0)).rows.values().map(row => row.amount) == [0, 27.50]
}
