// What the company has agreed with its partners.
pub module

import json { Json }
import time { Date, YearMonth }

pub type Money = Decimal(2)
pub type Price = Money where it >= 0
pub type PartnerId = Text where not it.is_empty(), "can't be empty"
pub type Count = Int where it >= 0
pub type Percent = Int where 0 <= it <= 100
pub type ExclusionDays = Int where it >= 1

// The length of a lead's exclusion period: one for all time, or one from each date until the next.
pub type Exclusion = always(ExclusionDays) | schedule(Map<Date, ExclusionDays>)

pub data Terms { exclusion_days: Exclusion, partners: Map<PartnerId, Contract> }

pub data Contract {
  // How many days after a payment it can still be taken back.
  dispute_days: Count,
  // The price of a lead, from each date until the next.
  prices: Map<Date, Price>,
  // The most leads that are paid for in a month, from each month until the next. None lifts the
  // cap.
  caps: Map<YearMonth, Count?> = Map(),
  // The share of its payments that isn't paid out while they can still be taken back.
  holdback_percent: Percent = 0,
  // A smaller payout waits until it has grown.
  minimum_payout: Price = 0,
}

pub Terms is Json
pub Exclusion is Json { tag = :untagged }

// Returns none before a schedule's first date.
pub fn Exclusion.days_on(self, day: Date) -> ExclusionDays? {
  claim if self is :always(days) { result == days }
  claim if self is :schedule(lengths) {
    (result is none) == every start, _ in lengths { day < start }
  }

  claim if self is :schedule(lengths) {
    every start, days in lengths {
      if start <= day and every other, _ in lengths { other <= start or day < other } {
        result == days
      }
    }
  }

  match self {
    :always(days) => days
    :schedule(lengths) => lengths[try latest_start(lengths.keys(), day)]
  }
}

// Returns none before the first price.
pub fn Contract.price_on(self, day: Date) -> Price? {
  claim (result is none) == every start, _ in @prices { day < start }
  claim every start, price in @prices {
    if start <= day and every other, _ in @prices { other <= start or day < other } {
      result == price
    }
  }

  @prices[try latest_start(@prices.keys(), day)]
}

// Returns none if the month has no cap.
pub fn Contract.cap_in(self, month: YearMonth) -> Count? {
  claim if every start, _ in @caps { month < start } { result is none }
  claim every start, cap in @caps {
    if start <= month and every other, _ in @caps { other <= start or month < other } {
      result == cap
    }
  }

  @caps[try latest_start(@caps.keys(), month)]
}

// Finds which of a schedule's entries is in force. They may be in any order.
fn latest_start<T: Ordered + Copy + Owned>(starts: [T], now: T) -> T? {
  starts.filter(start => start <= now).max()
}
