// Money that has gone to partners, or come back from them.
pub module

import time { Date }
import ./terms { Money, PartnerId, Percent, Price }

// A sum over many settlements, which may be more than Money can hold.
pub type Cents = i128

// The part of a contract that a payout goes by.
pub data PayoutTerms { holdback_percent: Percent, minimum_payout: Price }

pub data PayoutRow {
  terms: PayoutTerms,
  earned: Money,  // All of the partner's adjustments.
  paid: Money,    // Before this payout.
  held: Money,
  amount: Money,   // What to send.
  balance: Money,  // After this payout. If it's negative, the partner owes the company.
}

// There's a row for each contract, in order of partner id.
pub data Payout { day: Date, rows: Map<PartnerId, PayoutRow> }

pub fn Payout.sends_money(self) -> Bool { @rows.any((_, row) => row.amount > 0) }

pub type RefundAmount = Money where it > 0

pub fn read_refund_amount(text: Str) -> RefundAmount? {
  // By itself, Money.read would take 1.000 for 1, and 1e3 for 1000.
  if (text.cut('.').1 else "").size > 2 or text.lower_ascii().has('e') { return none }
  RefundAmount.of(try Money.read(text))
}

// Money that came back, because the partner repaid it or a transfer bounced.
pub data Refund { day: Date, partner: PartnerId, amount: RefundAmount }

pub type Transfer =
  | by_hand(Map<PartnerId, Money>)  // The adjustments of a settlement from before payouts.
  | payout(Payout)
  | refund(Refund)

internal fn Transfer.partners(self) -> List<PartnerId> {
  claim result.all_distinct(partner => partner)
  claim every partner: PartnerId { result.has(partner) or @amount_for(partner) == 0 }

  match self {
    :by_hand(amounts) => amounts.keys()
    :payout(payout) => payout.rows.keys()
    :refund(refund) => [refund.partner]
  }
}

// What it adds to the partner's Paid.
pub fn Transfer.amount_for(self, partner: Str) -> Money {
  match self {
    :by_hand(amounts) => amounts.get(partner) else 0
    :payout(payout) => payout.rows.get(partner)?.amount else 0
    :refund(refund) => if refund.partner == partner { -refund.amount } else { 0 }
  }
}

pub spec fn cents_moved(transfers: [Transfer], partner: PartnerId) -> Int {
  transfers.sum(transfer => transfer.amount_for(partner).units)
}
