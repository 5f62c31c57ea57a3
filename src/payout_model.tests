// Runs generated histories of settlements, payouts and refunds through the library, and through
// books that are kept as by hand. Each is also held to rules 8 and 9 of NOTES.md.
import random { Rng }
import time { Date }
import ./account { Line, account }
import ./caps { CapTooLow }
import ./histories { History, days_after }
import ./lead { LeadId, Payment }
import ./ledger { Ledger }
import ./payouts { pay_out, preview_payout, refund }
import ./report { report, report_account, report_history, report_payout, report_refund }
import ./resettle { settle }
import ./saving { decode_ledger, encode_ledger }
import ./terms { Money, PartnerId }

// One partner's page in the books. Amounts are in cents.
data Page {
  earned: Int = 0,
  paid: Int = 0,
  payments: Map<LeadId, Payment?> = Map(),
  lines: List<(Date, Text, Int)> = [],  // Each has its day, its lead if any, and its amount.
  paid_for_good: Int = 0,               // The most that Paid came to under a holdback of 100.
  told: List<Line> = [],                // What its accounts have listed, without repeats.
}

data Office {
  history: History,
  ledger: Ledger = Ledger.new(),
  pages: Map<PartnerId, Page> = Map(),
  printed: List<Text> = [],
}

fn Page.send(edit self, day: Date, cents: Int) {
  @paid += cents
  if cents != 0 { @lines.push((day, "", -cents)) }
}

fn Office.last_day(self) -> Date { @ledger.statements.last()?.day else panic("it has settled") }

fn Office.settle(edit self, is_paid_by_hand: Bool) {
  count = @ledger.statements.size
  statement = settle(edit @ledger, @history.books, @history.today) catch CapTooLow(_) {
    return @history.raise_caps()
  }

  if @ledger.statements.size > count { @printed.push(report(statement)) }
  for partner, adjustment in statement.adjustments {
    edit page = @pages.get_or_insert(partner, Page {})
    page.earned += adjustment.units
    for id, change in statement.changes {
      if change.partner != partner { continue }
      page.payments[id] = change.now.payment
      page.lines.push((statement.day, id, change.amount().units))
    }

    if is_paid_by_hand { page.send(statement.day, adjustment.units) }
    expect page.earned >= page.paid_for_good
  }
}

fn Office.pay_out(edit self) {
  (day, terms) = (@last_day(), copy @history.books.terms)
  preview = preview_payout(@ledger, terms)
  payout = pay_out(edit @ledger, terms)
  expect payout == preview and payout.day == day and payout.rows.keys() == ["acme", "bolt", "core"]
  for partner, row in payout.rows {
    contract = terms.partners[partner]
    edit page = @pages[partner]
    var open = 0
    for _, payment in page.payments {
      if payment is some(made) and day <= made.deadline { open += made.amount.units }
    }

    held = (open * contract.holdback_percent).ceil_div(100)
    due = page.earned - page.paid - held
    sent = if due > 0 and due >= contract.minimum_payout.units { due } else { 0 }
    expect [row.earned, row.paid, row.held, row.amount, row.balance].map(money => money.units)
      == [page.earned, page.paid, held, sent, page.earned - page.paid - sent]
    page.send(day, sent)
    if sent > 0 and contract.holdback_percent == 100 {
      page.paid_for_good = max(page.paid_for_good, page.paid)
    }
  }

  if payout.rows.values().any(row => row.amount != 0) { @printed.push(report_payout(payout)) }
  expect pay_out(edit @ledger, terms).rows.values().all(row => row.amount == 0)
}

fn Office.refund(edit self, edit rng: Rng) {
  partner = @pages.keys()[rng.below(@pages.size)]
  paid = @pages[partner].paid
  expect refund(edit @ledger, partner, Money.units(paid + 1)) fails :more_than_paid(_)
  if paid == 0 { return }
  cents = if rng.chance(0.3) { paid } else { rng.between(1, paid) }
  @printed.push(report_refund(refund(edit @ledger, partner, Money.units(cents))))
  day = @last_day()
  @pages[partner].send(day, -cents)
}

fn Office.expect_account(self, partner: PartnerId, from: Date?) {
  page = @pages[partner]
  var wanted = List<(Date, Text, Int)>(), balance = 0
  if from is some(start) {
    wanted.push((start, "", page.lines.filter(line => line.0 < start).sum(line => line.2)))
  }

  wanted.extend(page.lines.filter(line => line.0 >= (from else line.0)))
  found = account(@ledger, partner, from)
  expect found.lines.size == wanted.size
  for at, line in found.lines {
    balance += wanted[at].2
    lead = if line.item is :lead(id, _) { id } else { "" }
    expect (line.day, lead, Int(line.amount)) == wanted[at] and line.balance == balance
  }

  expect balance == page.earned - page.paid
  words = report_account(found).replace(",", " ").words().map(word => Text(word))
  for other, other_page in @pages {
    if other == partner { continue }
    expect not words.any(word => word == other or other_page.payments.has(word))
  }
}

// Sends an account as README.md's routine says to.
fn Office.send_account(edit self, partner: PartnerId) {
  edit told = @pages[partner].told
  from = told.last()?.day
  listed = account(@ledger, partner, from).lines.filter(line => line.item is not :brought_forward)
  repeated = told.filter(line => line.day == from)
  expect listed.starts_with(repeated)
  told.extend(listed[repeated.size..])
  expect told == account(@ledger, partner).lines
}

fn expect_history_pays_out(seed: Int) {
  var rng = random.new(seed), office = Office { history: History.new(edit rng) }
  for _ in 0..rng.below(4) {
    for _ in 0..rng.below(16) { office.history.advance(edit rng) }
    office.settle(is_paid_by_hand: true)
  }

  // Before there were payouts, a ledger was saved with only its statements.
  (statements, rest) = encode_ledger(office.ledger).cut_text(`,"transfers"`)
  office.ledger = decode_ledger(if rest is none { statements } else { statements + "}" })
  for _ in 0..12 {
    for _ in 0..rng.below(16) { office.history.advance(edit rng) }
    office.settle(is_paid_by_hand: false)
    for _ in 0..rng.below(4) {
      if rng.chance(0.5) {
        office.send_account(office.pages.keys()[rng.below(office.pages.size)])
      }

      if rng.chance(0.7) { office.pay_out() } else { office.refund(edit rng) }
    }
  }

  expect decode_ledger(encode_ledger(office.ledger)) == office.ledger
  expect report_history(office.ledger) == office.printed.join("\n")
  for partner in office.pages.keys() {
    office.send_account(partner)
    office.expect_account(partner, none)
    office.expect_account(partner, days_after(office.history.today, rng.between(-60, 2)))
  }
}

test "any history is paid out as by hand" (seed: Int) { expect_history_pays_out(seed) }

test "a hundred fixed histories are paid out as by hand" { expect_history_pays_out(each(0..100)) }
