// Money that has gone to partners, or come back from them.
pub module

import time { Date }
import ./terms { Money, PartnerId, Percent, Price }

// A sum over many settlements, which may be more than Money can hold.
pub type Cents = i128

// The part of a contract that a payout goes by.
pub data PayoutTerms { holdback_percent: Percent, minimum_payout: Price }

pub data PayoutRow {
  terms: PayoutTerms,
  earned: Money,  // All of the partner's adjustments.
  paid: Money,    // Before this payout.
  held: Money,
  amount: Money,   // What to send.
  balance: Money,  // After this payout. If it's negative, the partner owes the company.
}

// There's a row for each contract, in order of partner id.
pub data Payout { day: Date, rows: Map<PartnerId, PayoutRow> }

pub fn Payout.sends_money(self) -> Bool { @rows.any((_, row) => row.amount > 0) }

pub type Transfer =
  | by_hand(Map<PartnerId, Money>)  // The adjustments of a settlement from before payouts.
  | payout(Payout)

internal fn Transfer.partners(self) -> List<PartnerId> {
  match self {
    :by_hand(amounts) => amounts.keys()
    :payout(payout) => payout.rows.keys()
  }
}

// What it adds to the partner's Paid.
pub fn Transfer.amount_for(self, partner: Str) -> Money {
  match self {
    :by_hand(amounts) => amounts.get(partner) else 0
    :payout(payout) => payout.rows.get(partner)?.amount else 0
  }
}
