// Finds which leads come first from their prospects, and which are duplicates.
import time { Date }
import ./lead { Lead, is_in_order, share_period }

// A duplicate names the position of the lead that shuts it out.
pub type Screening = first | rejected | duplicate(of: Size)

// Whether a lead shuts out its prospect's other leads. A final payment does so whatever has been
// learned since, because that money stays paid.
pub spec fn holds_period(lead: Lead, screening: Screening, day: Date) -> Bool {
  screening is :first or lead.is_final(day)
}

// Returns a screening for each lead. A duplicate doesn't start a period or lengthen one.
pub fn screen(leads: [Lead], period: Duration, day: Date) -> List<Screening> {
  proved require is_in_order(leads)

  claim result.size == leads.size
  claim every i in 0..leads.size { (result[i] is :rejected) == leads[i].is_rejected }

  // Two leads only hold the same period if both are final.
  claim every j in 0..leads.size {
    every i in 0..j {
      if holds_period(leads[i], result[i], day)
          and holds_period(leads[j], result[j], day)
          and share_period(leads[i], leads[j], period) {
        leads[i].is_final(day) and leads[j].is_final(day)
      }
    }
  }

  claim every i in 0..leads.size { is_justified(leads, result, i, period, day) }

  next_final = find_next_finals(leads, day)
  var screenings = List<Screening>(), last_holder = Map<Size, Size>()
  for at, lead in leads {
    invariant screenings.size == at
    invariant every prospect, i in last_holder {
      i < at and leads[i].prospect == prospect and holds_period(leads[i], screenings[i], day)
    }

    invariant every i in 0..at {
      if holds_period(leads[i], screenings[i], day) {
        last_holder.get(leads[i].prospect) is some(last) and i <= last
      }
    }

    invariant every j in 0..at {
      every i in 0..j {
        if screenings[j] is :first and holds_period(leads[i], screenings[i], day) {
          not share_period(leads[i], leads[j], period)
        }
      }
    }

    invariant every i in 0..at {
      every j in i + 1..leads.size {
        if screenings[i] is :first and not leads[i].is_final(day) and leads[j].is_final(day) {
          not share_period(leads[i], leads[j], period)
        }
      }
    }

    screening: Screening = if lead.is_rejected {
      :rejected
    } else if last_holder.get(lead.prospect) is some(earlier)
        and lead.received - leads[earlier].received < period {
      :duplicate(earlier)
    } else if not lead.is_final(day)
        and next_final[at] is some(later)
        and leads[later].received - lead.received < period {
      :duplicate(later)
    } else {
      :first
    }

    if screening is :first or lead.is_final(day) { last_holder[lead.prospect] = at }
    screenings.push(screening)
  }

  screenings
}

// A duplicate shares a period with the lead that it names, which came first or is final.
pub spec fn is_justified(
  leads: [Lead],
  screenings: [Screening],
  at: Int,
  period: Duration,
  day: Date,
) -> Bool {
  if 0 <= at < screenings.size <= leads.size and screenings[at] is :duplicate(other) {
    other < leads.size
      and other != at
      and share_period(leads[at], leads[other], period)
      and (leads[other].is_final(day) or (other < at and screenings[other] is :first))
  } else {
    true
  }
}

// Returns, for each lead, the position of the next final one from the same prospect.
fn find_next_finals(leads: [Lead], day: Date) -> List<Size?> {
  claim result.size == leads.size
  claim every i in 0..leads.size {
    is_next_final(leads, i + 1, leads[i].prospect, result[i], day)
  }

  var next_final = List<Size?>.filled(leads.size, none), nearest = Map<Size, Size>()
  for at, lead in reverse leads {
    invariant every prospect: Size {
      is_next_final(leads, at, prospect, nearest.get(prospect), day)
    }

    invariant every i in at..leads.size {
      is_next_final(leads, i + 1, leads[i].prospect, next_final[i], day)
    }

    next_final[at] = nearest.get(lead.prospect)
    if lead.is_final(day) { nearest[lead.prospect] = at }
  }

  next_final
}

spec fn is_next_final(leads: [Lead], from: Int, prospect: Int, found: Size?, day: Date) -> Bool {
  end = found else leads.size
  0 <= from <= end <= leads.size
    and (found is none
      or (end < leads.size and leads[end].prospect == prospect and leads[end].is_final(day)))
    and every i in from..end {
      not (leads[i].prospect == prospect and leads[i].is_final(day))
    }
}
