// Money that has gone to partners, or come back from them.
pub module

import ./terms { Money, PartnerId }

// A sum over many settlements, which may be more than Money can hold.
pub type Cents = i128

pub type Transfer =
  | by_hand(Map<PartnerId, Money>)  // The adjustments of a settlement from before payouts.

internal fn Transfer.partners(self) -> List<PartnerId> {
  match self {
    :by_hand(amounts) => amounts.keys()
  }
}

// What it adds to the partner's Paid.
pub fn Transfer.amount_for(self, partner: Str) -> Money {
  match self {
    :by_hand(amounts) => amounts.get(partner) else 0
  }
}
