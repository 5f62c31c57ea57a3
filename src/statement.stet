// What one settlement changes, and the adjustment that follows for each partner.
pub module

import time { Date }
import ./books { Arrival }
import ./lead { LeadId }
import ./replay { Standing }
import ./terms { Money, PartnerId, Price }

pub data Statement {
  day: Date,
  // What the company owes each partner. If it's negative, the partner owes the company.
  adjustments: Map<PartnerId, Money>,
  // The leads whose standing changed, in the order that they came.
  changes: Map<LeadId, Change>,
}

// `was` is none for a lead that hasn't been settled before.
pub data Change { partner: PartnerId, received: Arrival, was: Standing? = none, now: Standing }

// A partner's adjustment is more than Money can hold.
pub data TooLarge { partner: PartnerId }

TooLarge is Shown {
  fn text(self) -> LogLine {
    "the adjustment for partner {@partner} is too large to count"
  }
}

pub fn amount_paid(standing: Standing?) -> Price { standing?.payment?.amount else 0 }

// What the partner gains by this change, or loses if it's negative.
pub fn Change.amount(self) -> Money { amount_paid(@now) - amount_paid(@was) }

pub spec fn cents_gained(changes: [Change], partner: PartnerId) -> Int {
  changes.sum(change => if change.partner == partner { change.amount().units } else { 0 })
}

// Each partner's total fits in Money.
pub spec fn totals_fit(changes: [Change]) -> Bool {
  every partner: PartnerId {
    Int.min_value() <= cents_gained(changes, partner) <= Int.max_value()
  }
}

// Returns an adjustment for each of `partners`, even if it's zero, and for any other with a change.
internal fn add_up(partners: [PartnerId], changes: Map<LeadId, Change>) -> Map<PartnerId, Money> {
  claim succeeds == totals_fit(changes.values())
  claim if succeeds {
    every partner: PartnerId {
      result.has(partner)
        == (partners.has(partner) or changes.values().any(change => change.partner == partner))
    }
  }

  claim if succeeds {
    every partner: PartnerId {
      (result.get(partner)?.units else 0) == cents_gained(changes.values(), partner)
    }
  }

  // A running total may not fit in Money, even if the whole one does.
  var cents = Map<PartnerId, i128>()
  for at, partner in partners {
    invariant every other: PartnerId { cents.has(other) == partners[..at].has(other) }
    invariant every _, total in cents { total == 0 }

    cents[partner] = 0
  }

  for _, change in changes {
    spec done = changes.values()[..changes.size - _rest.size()]

    invariant every partner: PartnerId {
      cents.has(partner)
        == (partners.has(partner) or done.any(earlier => earlier.partner == partner))
    }

    invariant every partner: PartnerId {
      (cents.get(partner) else 0) == cents_gained(done, partner)
    }

    cents.get_or_insert(change.partner, 0) += change.amount().units
  }

  var totals = Map<PartnerId, Money>()
  for partner, total in cents {
    invariant every other: PartnerId {
      totals.get(other)?.units == if _rest.has(other) { none } else { cents.get(other) }
    }

    totals[partner] = Money.units(Int.of(total) else fail TooLarge { partner })
  }

  totals
}
