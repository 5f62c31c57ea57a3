import ./books { Merge, Rejection }
import ./payouts { pay_out, refund }
import ./report { report_account }
import ./resettle { settle }
import ./samples { date, huge_books, sample_books, settled_on }

fn lines_of(ledger: Ledger, partner: Str, from: Date? = none) -> List<Text> {
  report_account(account(ledger, partner, from))
    .lines()[3..]
    .map(line => line.words().list().join(" "))
}

test "a rival's lead is hidden even in a duplicate that's past dispute" {
  var books = sample_books(), ledger = settled_on("2026-02-01")
  books.merges.push(Merge { lead: "B2", same_as: "A1", on: date("2026-04-01") })
  _ = settle(edit ledger, books, date("2026-04-01"))
  expect lines_of(ledger, "bolt").last()
    == "2026-04-01 B2 0.00 27.50 duplicate of another partner's lead, but past dispute"
}

test "what's recorded on one day stays in its order" {
  var books = sample_books(), ledger = settled_on("2026-02-01")
  _ = pay_out(edit ledger, books.terms)
  books.rejections.push(Rejection { lead: "A1", on: date("2026-02-01") })
  _ = settle(edit ledger, books, date("2026-02-01"))
  _ = refund(edit ledger, "acme", 39.95)
  expect lines_of(ledger, "acme") == [
    "2026-02-01 A1 +40.00 40.00 paid, deadline 2026-03-18",
    "2026-02-01 -40.00 0.00 payout",
    "2026-02-01 A1 -40.00 -40.00 rejected",
    "2026-02-01 +39.95 -0.05 refund",
  ]
}

test "a balance is brought forward even if no line is earlier, or none is later" {
  ledger = settled_on("2026-02-01")
  expect lines_of(ledger, "acme", date("2026-01-15"))
    == ["2026-01-15 0.00 brought forward", "2026-02-01 A1 +40.00 40.00 paid, deadline 2026-03-18"]
  expect lines_of(ledger, "acme", date("2026-02-02")) == ["2026-02-02 40.00 brought forward"]
}

test "a late bounce is listed from the last account's own date, and not from the day after" {
  var ledger = settled_on("2026-02-01")
  _ = pay_out(edit ledger, sample_books().terms)
  sent = lines_of(ledger, "acme")
  _ = refund(edit ledger, "acme", 40)
  expect lines_of(ledger, "acme", date("2026-02-01"))
    == ["2026-02-01 0.00 brought forward"] + sent + ["2026-02-01 +40.00 40.00 refund"]
  expect lines_of(ledger, "acme", date("2026-02-02")) == ["2026-02-02 40.00 brought forward"]
}

test "a partner with no leads has an empty account, and one in no settlement has none" {
  ledger = settled_on("2026-01-07")
  expect report_account(account(ledger, "bolt"))
    == "Account of bolt\n\nDate  Lead  Amount  Balance  Note\n"
  expect account(ledger, "core") fails :unknown_partner("core")
  expect account(Ledger.new(), "bolt") fails :no_settlement
}

test "a balance can be more than Money can hold" {
  var ledger = settled_on("2026-02-01", huge_books())
  _ = settle(edit ledger, huge_books(), date("2026-02-02"))
  expect lines_of(ledger, "acme").last()
    == "2026-02-02 A2 +92233720368547758.07 184467440737095516.14 paid, deadline 2026-03-19"
}
