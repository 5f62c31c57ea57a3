// What to send each partner, given all that it has earned and been paid, and what can come back.
pub module

import time { Date }
import ./ledger { Entries, Ledger, cents_for, cents_earned }
import ./payout_rules
import ./terms { Contract, Money, PartnerId, Terms }
import ./transfer { Cents, Payout, PayoutRow, PayoutTerms, Refund, RefundAmount }

pub type PayoutError =
  | no_settlement
  | no_contract(PartnerId)
  | too_large(PartnerId)
  | unknown_partner(Text)
  | more_than_paid(PartnerId)

PayoutError is Shown {
  fn text(self) -> LogLine {
    match self {
      :no_settlement => "nothing has been settled yet"
      :no_contract(partner) => "partner {partner} has settled leads, but no contract"
      :too_large(partner) => "a total for partner {partner} is too large to count"
      :unknown_partner(partner) => "partner {partner} is in no settlement"
      :more_than_paid(partner) => "the refund is more than partner {partner} has been paid"
    }
  }
}

// Records and returns what to send each partner, as of the last settlement. It's safe to repeat,
// since what's been recorded counts as paid. A payout that sends nothing isn't recorded.
pub fn pay_out(edit ledger: Ledger, terms: Terms) -> Payout fails PayoutError {
  claim if payout_rules.can_pay_out(old ledger, terms) {
    succeeds or fails PayoutError.too_large(_)
  } else {
    fails
  }

  claim if fails PayoutError.too_large(partner) {
    not payout_rules.can_count(
      payout_rules.earned(ledger, partner),
      payout_rules.paid(ledger, partner),
    )
  }

  claim if succeeds { payout_rules.is_right_payout(result, old ledger, terms) }
  claim if fails or not result.sends_money() { identical(ledger, old ledger) }
  claim identical(ledger.entries, (old ledger).entries)
    and identical(ledger.statements, (old ledger).statements)
  claim if succeeds {
    every partner: PartnerId {
      payout_rules.paid(ledger, partner)
        == payout_rules.paid(old ledger, partner) + (result.rows.get(partner)?.amount.units else 0)
    }
  }

  // Rule 8. Nothing that's held, or wasn't earned, is sent, and a second payout sends nothing.
  claim if succeeds {
    every partner, contract in terms.partners {
      if payout_rules.paid(ledger, partner) != payout_rules.paid(old ledger, partner) {
        100 * (payout_rules.earned(ledger, partner) - payout_rules.paid(ledger, partner))
          >= contract.holdback_percent
            * payout_rules.open_total(ledger.entries, partner, result.day)
      }
    }
  }

  claim if succeeds {
    every again: Payout {
      if payout_rules.is_right_payout(again, ledger, terms) { not again.sends_money() }
    }
  }

  // Rule 8, with a holdback of 100. Ledger claims that what's been earned for good is never lost.
  claim every partner, contract in terms.partners {
    if contract.holdback_percent == 100
        and payout_rules.paid(ledger, partner) != payout_rules.paid(old ledger, partner) {
      payout_rules.paid(ledger, partner) <= ledger.cents_for_good(partner)
    }
  }

  payout = preview_payout(ledger, terms)
  prove every partner: PartnerId {
    ledger.cents_for_good(partner)
      == payout_rules.earned(ledger, partner)
        - payout_rules.open_total(ledger.entries, partner, payout.day)
  } by {
    payout_rules.payments_are_open_or_final(ledger.entries, partner, payout.day)
  }

  if payout.sends_money() { ledger.add_transfer(:payout(payout)) }
  payout
}

// Returns the payout that `pay_out` would make.
pub fn preview_payout(ledger: Ledger, terms: Terms) -> Payout fails PayoutError {
  claim if payout_rules.can_pay_out(ledger, terms) {
    succeeds or fails PayoutError.too_large(_)
  } else {
    fails
  }

  claim if fails PayoutError.too_large(partner) {
    not payout_rules.can_count(
      payout_rules.earned(ledger, partner),
      payout_rules.paid(ledger, partner),
    )
  }

  claim if succeeds { payout_rules.is_right_payout(result, ledger, terms) }

  contracts = terms.partners.entry_list()
  payout_under(ledger, Map.of(contracts, item => (item.key, payout_terms(item.value))))
}

fn payout_terms(contract: Contract) -> PayoutTerms {
  PayoutTerms {
    holdback_percent: contract.holdback_percent,
    minimum_payout: contract.minimum_payout,
  }
}

// Whether `pay_out` would record this payout next, under the terms that it went by.
internal fn is_next_payout(payout: Payout, ledger: Ledger) -> Bool {
  terms = Map.of(payout.rows.entry_list(), item => (item.key, item.value.terms))
  payout.sends_money() and payout == (payout_under(ledger, terms) catch _ { return false })
}

fn payout_under(ledger: Ledger, terms: Map<PartnerId, PayoutTerms>) -> Payout {
  claim if not ledger.statements.is_empty()
      and every _, entry in ledger.entries { terms.has(entry.partner) } {
    succeeds or fails PayoutError.too_large(_)
  } else {
    fails
  }

  claim if fails PayoutError.too_large(partner) {
    not payout_rules.can_count(
      payout_rules.earned(ledger, partner),
      payout_rules.paid(ledger, partner),
    )
  }

  claim if succeeds { ledger.statements.last()?.day == result.day }
  claim if succeeds {
    every partner: PartnerId { result.rows.get(partner)?.terms == terms.get(partner) }
  }

  claim if succeeds {
    every partner, row in result.rows {
      payout_rules.is_right_row(
        row,
        payout_rules.earned(ledger, partner),
        payout_rules.paid(ledger, partner),
        payout_rules.open_total(ledger.entries, partner, result.day),
      )
    }
  }

  day = last_day(ledger)
  earnings = earnings_on(ledger.entries, day)
  for partner, _ in earnings {
    if not terms.has(partner) { fail PayoutError.no_contract(partner) }
  }

  var rows = Map<PartnerId, PayoutRow>()
  partners = terms.keys().sorted()
  for at, partner in partners {
    // The proof is much slower without this.
    invariant every other: PartnerId {
      rows.get(other)?.terms == if partners[..at].has(other) { terms.get(other) } else { none }
    }

    totals = earnings.get(partner) else Earnings {}
    rows[partner] = row_for(terms[partner], totals, ledger.paid_to(partner))
      else fail PayoutError.too_large(partner)
  }

  Payout { day, rows }
}

// The payments that stand, which is what the adjustments add up to, and those not past dispute.
data Earnings { all: Cents = 0, open: Cents = 0 }

// Returns the earnings of each partner that has a settled lead.
fn earnings_on(entries: Entries, day: Date) -> Map<PartnerId, Earnings> {
  claim every partner: PartnerId {
    result.has(partner) == entries.values().any(entry => entry.partner == partner)
  }

  claim every partner: PartnerId {
    (result.get(partner)?.all else 0) == cents_earned(entries, partner)
      and (result.get(partner)?.open else 0) == payout_rules.open_total(entries, partner, day)
  }

  claim every _, totals in result { 0 <= totals.open <= totals.all }

  var earnings = Map<PartnerId, Earnings>()
  for _, entry in entries {
    spec done = entries.values()[..entries.size - _rest.size()]

    invariant every partner: PartnerId {
      earnings.has(partner) == done.any(earlier => earlier.partner == partner)
    }

    invariant every partner: PartnerId {
      (earnings.get(partner)?.all else 0) == done.sum(earlier => cents_for(earlier, partner))
    }

    invariant every partner: PartnerId {
      (earnings.get(partner)?.open else 0)
        == done.sum(earlier => payout_rules.open_cents(earlier, partner, day))
    }

    edit totals = earnings.get_or_insert(entry.partner, Earnings {})
    payment = entry.standing.payment else continue
    totals.all += payment.amount.units
    if not payment.is_past_dispute(day) { totals.open += payment.amount.units }
  }

  earnings
}

// Returns none if a figure is more than Money can hold.
fn row_for(terms: PayoutTerms, earnings: Earnings, paid: Cents) -> PayoutRow? {
  claim if result is some(row) {
    row.terms == terms and payout_rules.is_right_row(row, earnings.all, paid, earnings.open)
  }

  claim if 0 <= earnings.open <= earnings.all and payout_rules.can_count(earnings.all, paid) {
    result is not none
  }

  held = (earnings.open * terms.holdback_percent + 99).floor_div(100)
  due = earnings.all - paid - held
  amount = if due >= terms.minimum_payout.units { due } else { 0 }
  PayoutRow {
    terms,
    earned: try as_money(earnings.all),
    paid: try as_money(paid),
    held: try as_money(held),
    amount: try as_money(amount),
    balance: try as_money(earnings.all - paid - amount),
  }
}

fn as_money(cents: Cents) -> Money? { Money.units(try Int.of(cents)) }

// Records money that came back from a partner. Each call records another refund.
pub fn refund(edit ledger: Ledger, partner: Str, amount: RefundAmount) -> Refund fails PayoutError {
  claim succeeds
    == ((old ledger).has_partner(partner) and amount.units <= (old ledger).paid_to(partner))
  claim if fails { identical(ledger, old ledger) }
  claim identical(ledger.entries, (old ledger).entries)
    and identical(ledger.statements, (old ledger).statements)
  claim if succeeds {
    every id: PartnerId {
      payout_rules.paid(ledger, id)
        == payout_rules.paid(old ledger, id) - if id == partner { amount.units } else { 0 }
    }
  }

  next = refund_from(ledger, partner, amount)
  ledger.add_transfer(:refund(next))
  next
}

// Whether `refund` would record this refund next.
internal fn is_next_refund(saved: Refund, ledger: Ledger) -> Bool {
  saved == (refund_from(ledger, saved.partner, saved.amount) catch _ { return false })
}

fn refund_from(ledger: Ledger, partner: Str, amount: RefundAmount) -> Refund {
  check_partner(ledger, partner)
  if amount.units > ledger.paid_to(partner) { fail PayoutError.more_than_paid(partner) }
  Refund { day: last_day(ledger), partner, amount }
}

internal fn check_partner(ledger: Ledger, partner: Str) {
  if ledger.statements.is_empty() { fail PayoutError.no_settlement }
  if not ledger.has_partner(partner) { fail PayoutError.unknown_partner(partner) }
}

fn last_day(ledger: Ledger) -> Date {
  ledger.statements.last()?.day else fail PayoutError.no_settlement
}
