// Decides, from the whole history, what each lead should have been paid as of one day.
pub module

import time { Date }
import ./caps { Caps, fill_caps, final_count, paid_count }
import ./duplicates { Screening, screen }
import ./lead { Lead, LeadId, PartnerMonth, Payment, is_in_order, later_of, share_period }

pub type Verdict = payable | rejected | duplicate(of: LeadId) | over_cap

// A lead that isn't payable still has a payment if that's past dispute.
pub data Standing { verdict: Verdict, payment: Payment? = none }

// Returns each lead's standing on `day`. Fails with CapTooLow.
internal fn replay(leads: [Lead], caps: Caps, day: Date) -> List<Standing> {
  proved require is_in_order(leads)

  claim succeeds == every month, cap in caps { final_count(leads, month, day) <= cap }
  claim if succeeds { result.size == leads.size }

  // A prospect isn't paid for twice in a period, unless both payments are past dispute.
  claim if succeeds {
    every j in 0..leads.size {
      every i in 0..j {
        if result[i].payment is not none
            and result[j].payment is not none
            and share_period(leads[i], leads[j]) {
          leads[i].is_final(day) and leads[j].is_final(day)
        }
      }
    }
  }

  // A payment past its deadline stays as it is.
  claim if succeeds {
    every i, lead in leads {
      if lead.paid is some(payment) and payment.deadline < day { result[i].payment == payment }
    }
  }

  // No month is over its cap.
  claim if succeeds {
    every month, cap in caps { payment_count(leads, result, month) <= cap }
  }

  // Any other lead is paid just if it's payable, and then at its price.
  claim if succeeds {
    every i, lead in leads {
      if not lead.is_final(day) {
        result[i].payment?.amount
          == if result[i].verdict is :payable { lead.offer.amount } else { none }
      }
    }
  }

  // A payment that stands keeps its deadline, and a new one gets the full time, unless an extension
  // gives more.
  claim if succeeds {
    every i, lead in leads {
      if result[i].payment is some(payment) and not lead.is_final(day) {
        usual = (lead.paid else lead.offer).deadline
        payment.deadline
          == if lead.extended_to is some(until) and until > usual { until } else { usual }
      }
    }
  }

  // A first lead shuts out the others in its period, even if it's over its cap.
  claim if succeeds {
    every j in 0..leads.size {
      every i in 0..j {
        if (result[i].verdict is :payable | :over_cap or leads[i].is_final(day))
            and (result[j].verdict is :payable | :over_cap or leads[j].is_final(day))
            and share_period(leads[i], leads[j]) {
          leads[i].is_final(day) and leads[j].is_final(day)
        }
      }
    }
  }

  // A lead is refused only for a reason that's true, and a rejected one is never payable.
  claim if succeeds {
    every i, lead in leads { (result[i].verdict is :rejected) == lead.is_rejected }
  }

  claim if succeeds {
    every i, lead in leads {
      match result[i].verdict {
        :payable | :rejected => true
        :duplicate(id) => any k, other in leads {
          k != i
            and other.id == id
            and share_period(lead, other)
            and (other.is_final(day) or (k < i and result[k].verdict is :payable | :over_cap))
        }
        :over_cap => caps.get(lead.counts_toward) is some(cap)
          and payment_count(leads, result, lead.counts_toward) == cap
      }
    }
  }

  // A month's places go to its earliest leads, apart from those that final payments hold.
  claim if succeeds {
    every j in 0..leads.size {
      every i in 0..j {
        if result[i].verdict is :over_cap
            and result[j].payment is not none
            and leads[i].counts_toward == leads[j].counts_toward {
          leads[j].is_final(day)
        }
      }
    }
  }

  screenings = screen(leads, day)
  is_paid = fill_caps(leads, screenings, caps, day)
  var standings = List<Standing>()
  for at, lead in leads {
    invariant standings.size == at
    invariant every i in 0..at {
      standings[i].verdict == verdict_for(leads, screenings[i], is_paid[i])
        and standings[i].payment == if is_paid[i] { payment_due(leads[i], day) } else { none }
    }

    standings.push(Standing {
      verdict: verdict_for(leads, screenings[at], is_paid[at]),
      payment: if is_paid[at] { payment_due(lead, day) } else { none },
    })
  }

  prove every month: PartnerMonth {
    payment_count(leads, standings, month) == paid_count(leads, is_paid, month)
  }

  standings
}

internal spec fn payment_count(leads: [Lead], standings: [Standing], month: PartnerMonth) -> Int {
  range_list(0, min(leads.size, standings.size))
    .count(i => standings[i].payment is not none and leads[i].counts_toward == month)
}

fn verdict_for(leads: [Lead], screening: Screening, is_paid: Bool) -> Verdict {
  match screening {
    :first => if is_paid { :payable } else { :over_cap }
    :rejected => :rejected
    :duplicate(other) => :duplicate(leads[other].id)
  }
}

// A payment that stands doesn't take the offer's deadline, or it would never become final. It
// follows a corrected price or an extension, but only if there's still time.
fn payment_due(lead: Lead, day: Date) -> Payment {
  if lead.paid is some(payment) and payment.is_past_dispute(day) { return payment }
  deadline = (lead.paid else lead.offer).deadline
  Payment { amount: lead.offer.amount, deadline: later_of(deadline, lead.extended_to) }
}
