// Finds which leads come first from their prospects, and which are duplicates.
import time { Date }
import ./lead { Lead, is_in_order, share_period }

// A duplicate names the position of the lead that shuts it out.
pub type Screening = first | rejected | duplicate(of: Size)

// Whether a lead shuts out its prospect's other leads. A final payment does so whatever has been
// learned since, because that money stays paid.
pub spec fn holds_period(lead: Lead, screening: Screening, day: Date) -> Bool {
  screening is :first or lead.is_final(day)
}

// Returns a screening for each lead. A duplicate doesn't start a period or lengthen one.
pub fn screen(leads: [Lead], day: Date) -> List<Screening> {
  proved require is_in_order(leads)

  claim result.size == leads.size
  claim every i in 0..leads.size { (result[i] is :rejected) == leads[i].is_rejected }

  // Two leads only hold the same period if both are final.
  claim every j in 0..leads.size {
    every i in 0..j {
      if holds_period(leads[i], result[i], day)
          and holds_period(leads[j], result[j], day)
          and share_period(leads[i], leads[j]) {
        leads[i].is_final(day) and leads[j].is_final(day)
      }
    }
  }

  claim every i in 0..leads.size { is_justified(leads, result, i, day) }

  next_final = find_next_finals(leads, day)

  // Each prospect's holders, in order. The latest isn't enough, since an earlier one may have a
  // longer period.
  var screenings = List<Screening>(), holders = Map<Size, List<Size>>()
  for at, lead in leads {
    invariant screenings.size == at
    invariant every prospect, held in holders {
      every i in held {
        i < at and leads[i].prospect == prospect and holds_period(leads[i], screenings[i], day)
      }
    }

    invariant every i in 0..at {
      if holds_period(leads[i], screenings[i], day)
          and leads[i].is_period_running(leads[at - 1].received) {
        holders.get(leads[i].prospect) is some(held) and held.has(i)
      }
    }

    invariant every j in 0..at {
      every i in 0..j {
        if screenings[j] is :first and holds_period(leads[i], screenings[i], day) {
          not share_period(leads[i], leads[j])
        }
      }
    }

    invariant every i in 0..at {
      every j in i + 1..leads.size {
        if screenings[i] is :first and not leads[i].is_final(day) and leads[j].is_final(day) {
          not share_period(leads[i], leads[j])
        }
      }
    }

    edit held = holders.get_or_insert(lead.prospect, [])
    drop_ended(edit held, leads, lead.received)
    screening: Screening = if lead.is_rejected {
      :rejected
    } else if held.last() is some(earlier) {
      :duplicate(earlier)
    } else if not lead.is_final(day)
        and next_final[at] is some(later)
        and lead.is_period_running(leads[later].received) {
      :duplicate(later)
    } else {
      :first
    }

    if screening is :first or lead.is_final(day) { held.push(at) }
    screenings.push(screening)
  }

  screenings
}

// Drops holders from the end, until the last is one whose period is still running at `now`.
fn drop_ended(edit held: List<Size>, leads: [Lead], now: Moment) {
  proved require every i in held { i < leads.size }

  claim every i in held { (old held).has(i) }
  claim every i in old held { held.has(i) or not leads[i].is_period_running(now) }
  claim if held.last() is some(last) { leads[last].is_period_running(now) }

  while held.last() is some(last) and not leads[last].is_period_running(now) { _ = held.pop() }
}

// A duplicate shares a period with the lead that it names, which came first or is final.
pub spec fn is_justified(leads: [Lead], screenings: [Screening], at: Int, day: Date) -> Bool {
  if 0 <= at < screenings.size <= leads.size and screenings[at] is :duplicate(other) {
    other < leads.size
      and other != at
      and share_period(leads[at], leads[other])
      and (leads[other].is_final(day) or (other < at and screenings[other] is :first))
  } else {
    true
  }
}

// Returns, for each lead, the position of the next final one from the same prospect.
fn find_next_finals(leads: [Lead], day: Date) -> List<Size?> {
  claim result.size == leads.size
  claim every i in 0..leads.size {
    is_next_final(leads, i + 1, leads[i].prospect, result[i], day)
  }

  var next_final = List<Size?>.filled(leads.size, none), nearest = Map<Size, Size>()
  for at, lead in reverse leads {
    invariant every prospect: Size {
      is_next_final(leads, at, prospect, nearest.get(prospect), day)
    }

    invariant every i in at..leads.size {
      is_next_final(leads, i + 1, leads[i].prospect, next_final[i], day)
    }

    next_final[at] = nearest.get(lead.prospect)
    if lead.is_final(day) { nearest[lead.prospect] = at }
  }

  next_final
}

spec fn is_next_final(leads: [Lead], from: Int, prospect: Int, found: Size?, day: Date) -> Bool {
  end = found else leads.size
  0 <= from <= end <= leads.size
    and (found is none
      or (end < leads.size and leads[end].prospect == prospect and leads[end].is_final(day)))
    and every i in from..end {
      not (leads[i].prospect == prospect and leads[i].is_final(day))
    }
}
