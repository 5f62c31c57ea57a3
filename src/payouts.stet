// What to send each partner, given all that it has earned and been paid, and what can come back.
pub module

import time { Date }
import ./ledger { Entries, Ledger }
import ./terms { Money, PartnerId, Terms }
import ./transfer { Cents, Payout, PayoutRow, PayoutTerms, Refund, RefundAmount }

pub type PayoutError =
  | no_settlement
  | no_contract(PartnerId)
  | too_large(PartnerId)
  | unknown_partner(Text)
  | more_than_paid(PartnerId)

PayoutError is Shown {
  fn text(self) -> LogLine {
    match self {
      :no_settlement => "nothing has been settled yet"
      :no_contract(partner) => "partner {partner} has settled leads, but no contract"
      :too_large(partner) => "a total for partner {partner} is too large to count"
      :unknown_partner(partner) => "partner {partner} is in no settlement"
      :more_than_paid(partner) => "the refund is more than partner {partner} has been paid"
    }
  }
}

// Records and returns what to send each partner, as of the last settlement. It's safe to repeat,
// since what's been recorded counts as paid. A payout that sends nothing isn't recorded.
pub fn pay_out(edit ledger: Ledger, terms: Terms) -> Payout fails PayoutError {
  payout = preview_payout(ledger, terms)
  if payout.sends_money() { ledger.add_transfer(:payout(payout)) }
  payout
}

// Returns the payout that `pay_out` would make.
pub fn preview_payout(ledger: Ledger, terms: Terms) -> Payout fails PayoutError {
  payout_under(
    ledger,
    Map.of(
      terms.partners.entry_list(),
      item => (
        item.key,
        PayoutTerms {
          holdback_percent: item.value.holdback_percent,
          minimum_payout: item.value.minimum_payout,
        },
      ),
    ),
  )
}

// Whether `pay_out` would record this payout next, under the terms that it went by.
internal fn is_next_payout(payout: Payout, ledger: Ledger) -> Bool {
  terms = Map.of(payout.rows.entry_list(), item => (item.key, item.value.terms))
  payout.sends_money() and payout == (payout_under(ledger, terms) catch _ { return false })
}

fn payout_under(ledger: Ledger, terms: Map<PartnerId, PayoutTerms>) -> Payout {
  day = last_day(ledger)
  earnings = earnings_on(ledger.entries, day)
  for partner, _ in earnings {
    if not terms.has(partner) { fail PayoutError.no_contract(partner) }
  }

  var rows = Map<PartnerId, PayoutRow>()
  for partner in terms.keys().sorted() {
    totals = earnings.get(partner) else Earnings {}
    rows[partner] = row_for(terms[partner], totals, ledger.paid_to(partner))
      else fail PayoutError.too_large(partner)
  }

  Payout { day, rows }
}

// The payments that stand, which is what the adjustments add up to, and those not past dispute.
data Earnings { all: Cents = 0, open: Cents = 0 }

// Returns the earnings of each partner that has a settled lead.
fn earnings_on(entries: Entries, day: Date) -> Map<PartnerId, Earnings> {
  var earnings = Map<PartnerId, Earnings>()
  for _, entry in entries {
    edit totals = earnings.get_or_insert(entry.partner, Earnings {})
    payment = entry.standing.payment else continue
    totals.all += payment.amount.units
    if not payment.is_past_dispute(day) { totals.open += payment.amount.units }
  }

  earnings
}

// Returns none if a figure is more than Money can hold.
fn row_for(terms: PayoutTerms, earnings: Earnings, paid: Cents) -> PayoutRow? {
  held = (earnings.open * terms.holdback_percent + 99).floor_div(100)
  due = earnings.all - paid - held
  amount = if due >= terms.minimum_payout.units { due } else { 0 }
  PayoutRow {
    terms,
    earned: try as_money(earnings.all),
    paid: try as_money(paid),
    held: try as_money(held),
    amount: try as_money(amount),
    balance: try as_money(earnings.all - paid - amount),
  }
}

fn as_money(cents: Cents) -> Money? { Money.units(try Int.of(cents)) }

// Records money that came back from a partner. Each call records another refund.
pub fn refund(edit ledger: Ledger, partner: Str, amount: RefundAmount) -> Refund fails PayoutError {
  next = refund_from(ledger, partner, amount)
  ledger.add_transfer(:refund(next))
  next
}

// Whether `refund` would record this refund next.
internal fn is_next_refund(saved: Refund, ledger: Ledger) -> Bool {
  saved == (refund_from(ledger, saved.partner, saved.amount) catch _ { return false })
}

fn refund_from(ledger: Ledger, partner: Str, amount: RefundAmount) -> Refund {
  check_partner(ledger, partner)
  if amount.units > ledger.paid_to(partner) { fail PayoutError.more_than_paid(partner) }
  Refund { day: last_day(ledger), partner, amount }
}

internal fn check_partner(ledger: Ledger, partner: Str) {
  if ledger.statements.is_empty() { fail PayoutError.no_settlement }
  if not ledger.has_partner(partner) { fail PayoutError.unknown_partner(partner) }
}

fn last_day(ledger: Ledger) -> Date {
  ledger.statements.last()?.day else fail PayoutError.no_settlement
}
