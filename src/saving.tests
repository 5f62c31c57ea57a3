import ./books { Rejection }
import ./payouts { pay_out, refund }
import ./resettle { settle }
import ./samples { date, inquiry, payable, sample_books, settled_on }

// Has every kind of verdict, and a time with microseconds.
fn sample_ledger() -> Ledger {
  var books = sample_books(), ledger = Ledger.new()
  books.inquiries.push(inquiry("A2", "acme", "cy", "2026-01-06T09:00:00.000001Z"))
  books.rejections.push(Rejection { lead: "A1", on: date("2026-02-10") })
  for day in ["2026-02-01", "2026-02-15"] { _ = settle(edit ledger, books, date(day)) }
  ledger
}

test "a ledger reads back as it was" {
  ledger = each(Ledger.new(), sample_ledger())
  expect decode_ledger(encode_ledger(ledger)) == ledger
}

test "a ledger that's cut short is refused" {
  saved = encode_ledger(sample_ledger()).trim_end()
  for size in 0..saved.size { expect decode_ledger(saved[..size]) fails json.Error { .. } }
}

test "a ledger whose statements contradict each other is refused" {
  saved = encode_ledger(sample_ledger())
  expect decode_ledger(saved.replace("2026-02-15", "2026-02-22")) fails LedgerError.past_dispute(
    "B2"
  )
  expect decode_ledger(saved.replace("-2.50", "-2.00")) fails LedgerError.wrong_adjustments(_)
}

// As an earlier version saved it, when a corrected price got a new deadline.
const older_ledger = `{"statements":[{"day":"2026-02-01","adjustments":{"acme":40.00,"bolt":0.00},`
  + `"changes":{"A1":{"partner":"acme","received":"2026-01-05T09:00:00.000Z",`
  + `"now":{"verdict":"payable","payment":{"amount":40.00,"deadline":"2026-03-18"}}}}},`
  + `{"day":"2026-03-18","adjustments":{"acme":0.01,"bolt":0.00},`
  + `"changes":{"A1":{"partner":"acme","received":"2026-01-05T09:00:00.000Z",`
  + `"was":{"verdict":"payable","payment":{"amount":40.00,"deadline":"2026-03-18"}},`
  + `"now":{"verdict":"payable","payment":{"amount":40.01,"deadline":"2026-05-02"}}}}}]}`

test "a ledger in which a deadline was moved still reads back" {
  expect decode_ledger(older_ledger).entries["A1"].standing == payable(40.01, "2026-05-02")
}

test "a settlement from before payouts counts as paid, and a later one doesn't" {
  var books = sample_books(), ledger = decode_ledger(older_ledger)
  expect ledger.paid_to("acme") == 4001 and ledger.paid_to("bolt") == 0
  expect encode_ledger(ledger) == older_ledger + "\n"

  books.rejections.push(Rejection { lead: "A1", on: date("2026-03-20") })
  expect settle(edit ledger, books, date("2026-03-20")).adjustments.values() == [-40.01, 25]
  ledger = decode_ledger(encode_ledger(ledger))
  expect ledger.paid_to("acme") == 4001 and ledger.paid_to("bolt") == 0
}

// Reads the older ledger's two statements with these transfers.
fn with_transfers(lists: Str) -> Ledger {
  decode_ledger(older_ledger.trim_suffix("}") + `,"transfers":[` + lists + "]}")
}

test "only the first settlements can have been paid by hand, once and in full" {
  first = `{"by_hand":{"acme":40.00,"bolt":0.00}}`
  second = `{"by_hand":{"acme":0.01,"bolt":0.00}}`
  expect with_transfers("[{first}],[{second}]") == decode_ledger(older_ledger)
  expect with_transfers("[{first}],[]").paid_to("acme") == 4000
  expect with_transfers("[{first}]") fails LedgerError.misplaced_transfers
  expect with_transfers("[],[],[]") fails LedgerError.misplaced_transfers
  lists = each("[],[{second}]", "[{first},{first}],[]", "[{first}],[{first}]")
  expect with_transfers(lists) fails LedgerError.wrong_transfer(_)
}

// Has one statement, and then a payout of 36.00 to acme and 27.50 to bolt.
fn paid_out_ledger() -> Ledger {
  var terms = sample_books().terms, ledger = settled_on("2026-02-01")
  terms.partners["acme"].holdback_percent = 10
  _ = pay_out(edit ledger, terms)
  ledger
}

test "a payout with any figure changed is refused" {
  saved = encode_ledger(paid_out_ledger())
  expect decode_ledger(saved) == paid_out_ledger()
  (was, now) = each(
    (`"payout":{"day":"2026-02-01"`, `"payout":{"day":"2026-02-02"`),
    (`"holdback_percent":10`, `"holdback_percent":0`),
    (`"minimum_payout":0.00`, `"minimum_payout":30.00`),
    (`"earned":40.00`, `"earned":41.00`),
    (`"paid":0.00`, `"paid":1.00`),
    (`"held":4.00`, `"held":3.99`),
    (`"amount":36.00`, `"amount":0.00`),
    (`"balance":4.00`, `"balance":0.00`),
    (`"bolt":{"terms"`, `"core":{"terms"`),
  )
  expect decode_ledger(saved.replace(was, now)) fails LedgerError.wrong_transfer(_)
}

test "a payout that's repeated, or that sends nothing, is refused" {
  var ledger = paid_out_ledger()
  first = copy ledger.transfers[0][0]
  var terms = sample_books().terms
  terms.partners["acme"].holdback_percent = 10
  nothing = pay_out(edit ledger, terms)
  ledger.add_transfer(each(first, Transfer.payout(nothing)))
  expect decode_ledger(encode_ledger(ledger)) fails LedgerError.wrong_transfer(_)
}

test "a refund that couldn't have been recorded is refused" {
  var ledger = paid_out_ledger()
  _ = refund(edit ledger, "acme", 36)
  saved = encode_ledger(ledger)
  expect decode_ledger(saved) == ledger
  recorded = `{"day":"2026-02-01","partner":"acme","amount":36.00}`
  (was, now) = each(("02-01", "02-02"), ("acme", "bolt"), ("acme", "core"), ("36.00", "36.01"))
  damaged = saved.replace(recorded, recorded.replace(was, now))
  expect decode_ledger(damaged) fails LedgerError.wrong_transfer(_)
}
