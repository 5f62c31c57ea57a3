// An inquiry as the replay sees it, and what the replay can decide about it.
pub module

import time { Date, YearMonth }
import ./terms { PartnerId, Price }

pub type LeadId = Text where not it.is_empty(), "can't be empty"

// `deadline` is the last day on which the payment can be taken back.
pub data Payment { amount: Price, deadline: Date }

pub fn Payment.is_past_dispute(self, day: Date) -> Bool { @deadline < day }

internal fn later_of(day: Date, other: Date?) -> Date { max(day, other else day) }

// What a cap applies to.
pub data PartnerMonth { partner: PartnerId, month: YearMonth }

internal type Period = Duration where it > 0s

internal data Lead {
  id: LeadId,
  received: Moment,
  prospect: Size,  // Leads that have been merged have the same number.
  counts_toward: PartnerMonth,
  is_rejected: Bool = false,
  paid: Payment? = none,      // What stands from earlier settlements.
  offer: Payment,             // What this settlement would pay, with the usual deadline.
  extended_to: Date? = none,  // The latest `until` of its extensions.
  period: Period,             // The exclusion period that was in force when it came.
}

// Whether the lead has a payment that can no longer be taken back.
internal fn Lead.is_final(self, day: Date) -> Bool {
  // The replay's claims lean on this function, so its meaning is pinned here.
  claim result == (@paid is some(payment) and day > payment.deadline)

  @paid is some(payment) and payment.is_past_dispute(day)
}

internal fn Lead.is_period_running(self, now: Moment) -> Bool { now - @received < @period }

internal spec fn is_in_order(leads: [Lead]) -> Bool {
  every j in 0..leads.size {
    every i in 0..j { leads[i].received <= leads[j].received }
  }
}

// Whether two leads are from one prospect, and the later came within the earlier one's period.
internal spec fn share_period(a: Lead, b: Lead) -> Bool {
  a.prospect == b.prospect
    and b.received - a.received < a.period
    and a.received - b.received < b.period
}
