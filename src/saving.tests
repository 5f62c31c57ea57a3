import ./books { Rejection }
import ./resettle { settle }
import ./samples { date, inquiry, sample_books }

// Has every kind of verdict, and a time with microseconds.
fn sample_ledger() -> Ledger {
  var books = sample_books(), ledger = Ledger.new()
  books.inquiries.push(inquiry("A2", "acme", "cy", "2026-01-06T09:00:00.000001Z"))
  books.rejections.push(Rejection { lead: "A1", on: date("2026-02-10") })
  for day in ["2026-02-01", "2026-02-15"] { _ = settle(edit ledger, books, date(day)) }
  ledger
}

test "a ledger reads back as it was" {
  ledger = each(Ledger.new(), sample_ledger())
  expect decode_ledger(encode_ledger(ledger)) == ledger
}

test "a ledger that's cut short is refused" {
  saved = encode_ledger(sample_ledger()).trim_end()
  for size in 0..saved.size { expect decode_ledger(saved[..size]) fails json.Error { .. } }
}

test "a ledger whose statements contradict each other is refused" {
  saved = encode_ledger(sample_ledger())
  expect decode_ledger(saved.replace("2026-02-15", "2026-02-22")) fails LedgerError.past_dispute(
    "B2"
  )
  expect decode_ledger(saved.replace("-2.50", "-2.00")) fails LedgerError.wrong_adjustments(_)
}
