// Shares out each partner's monthly cap among its leads.
import time { Date }
import ./duplicates { Screening }
import ./lead { Lead, PartnerMonth }
import ./terms { Count }

// A month that isn't listed has no cap.
pub type Caps = Map<PartnerMonth, Count>

// A month has more payments past dispute than its cap allows, so no settlement can keep both rules.
pub data CapTooLow { month: PartnerMonth }

CapTooLow is Shown {
  fn text(self) -> LogLine {
    PartnerMonth { partner, month } = @month
    "partner {partner} has more payments past dispute in {month} than its cap allows"
  }
}

pub spec fn final_count(leads: [Lead], month: PartnerMonth, day: Date) -> Int {
  leads.count(lead => lead.is_final(day) and lead.counts_toward == month)
}

// Counts a month's paid leads, among those that `is_paid` reaches.
pub spec fn paid_count(leads: [Lead], is_paid: [Bool], month: PartnerMonth) -> Int {
  range_list(0, min(leads.size, is_paid.size))
    .count(i => is_paid[i] and leads[i].counts_toward == month)
}

// Returns whether each lead is paid. Final payments keep their places, and the rest of a month's
// places go to its first leads in the order that they came.
pub fn fill_caps(leads: [Lead], screenings: [Screening], caps: Caps, day: Date) -> List<Bool> {
  proved require screenings.size == leads.size

  claim succeeds == every month, cap in caps { final_count(leads, month, day) <= cap }
  claim if succeeds { result.size == leads.size }
  claim if succeeds {
    every month, cap in caps { paid_count(leads, result, month) <= cap }
  }

  claim if succeeds {
    every i in 0..leads.size {
      month = leads[i].counts_toward
      if leads[i].is_final(day) {
        result[i]
      } else if screenings[i] is :first {
        result[i] or caps.get(month) is some(cap) and paid_count(leads, result, month) == cap
      } else {
        not result[i]
      }
    }
  }

  claim if succeeds { is_first_come_first_served(leads, screenings, result, day) }

  var room = room_after_finals(leads, caps, day), is_paid = List<Bool>()
  for at, lead in leads {
    invariant is_paid.size == at
    invariant every month: PartnerMonth { room.has(month) == caps.has(month) }
    invariant every month, cap in caps {
      room[month] + paid_count(leads, is_paid, month) + final_count(leads[at..], month, day) == cap
    }

    invariant every i in 0..at {
      if leads[i].is_final(day) {
        is_paid[i]
      } else if screenings[i] is :first {
        is_paid[i] or room.get(leads[i].counts_toward) == 0
      } else {
        not is_paid[i]
      }
    }

    has_place =
      lead.is_final(day) or (screenings[at] is :first and take_place(edit room, lead.counts_toward))
    proof count_one_more(leads, is_paid, has_place, day)
    is_paid.push(has_place)
  }

  is_paid
}

// No lead takes a place that an earlier one was refused, unless its payment is final.
pub spec fn is_first_come_first_served(
  leads: [Lead],
  screenings: [Screening],
  is_paid: [Bool],
  day: Date,
) -> Bool {
  is_paid.size <= screenings.size == leads.size and every j in 0..is_paid.size {
    every i in 0..j {
      if screenings[i] is :first
          and not is_paid[i]
          and is_paid[j]
          and leads[i].counts_toward == leads[j].counts_toward {
        leads[j].is_final(day)
      }
    }
  }
}

fn room_after_finals(leads: [Lead], caps: Caps, day: Date) -> Caps {
  claim succeeds == every month, cap in caps { final_count(leads, month, day) <= cap }
  claim if succeeds {
    every month: PartnerMonth { result.has(month) == caps.has(month) }
  }

  claim if succeeds {
    every month, cap in caps { result[month] + final_count(leads, month, day) == cap }
  }

  var room = copy caps
  for at, lead in leads {
    invariant every month: PartnerMonth { room.has(month) == caps.has(month) }
    invariant every month, cap in caps { room[month] + final_count(leads[..at], month, day) == cap }

    if lead.is_final(day) and not take_place(edit room, lead.counts_toward) {
      fail CapTooLow { month: lead.counts_toward }
    }
  }

  room
}

// Returns false if the month is full.
fn take_place(edit room: Caps, month: PartnerMonth) -> Bool {
  left = room.get(month) else return true
  if left == 0 { return false }
  room[month] = left - 1
  true
}

proof fn count_one_more(leads: [Lead], is_paid: [Bool], has_place: Bool, day: Date) {
  require is_paid.size < leads.size

  claim every month: PartnerMonth {
    paid_count(leads, is_paid + [has_place], month)
      == paid_count(leads, is_paid, month)
        + Int(has_place and leads[is_paid.size].counts_toward == month)
  }

  claim every month: PartnerMonth {
    lead = leads[is_paid.size]
    final_count(leads[is_paid.size..], month, day)
      == final_count(leads[is_paid.size + 1..], month, day)
        + Int(lead.is_final(day) and lead.counts_toward == month)
  }
}
