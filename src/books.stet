// The company's records, and how they become the leads that are replayed.
pub module

import csv { Csv }
import graph { UnionFind }
import time { Date }
import ./caps { Caps }
import ./facts
import ./lead { Lead, LeadId, PartnerMonth, Payment, Period, is_in_order, later_of }
import ./terms { PartnerId, Terms }

// Whatever the company knows a prospect by, as it was written.
pub type ProspectKey = Text where not it.is_blank(), "can't be blank"

const blanks = ascii_set(" \t")

// The spelling by which a key is compared. Only an address loses its capitals, since the customer
// ids 003xA and 003xa are two people.
fn normal_key(key: Str) -> Text {
  trimmed = key.trim_chars(blanks)
  if trimmed.has('@') { trimmed.lower_ascii() } else { trimmed }
}

// A time outside this range has no Date.
pub type Arrival = Moment
  where time.min_millis <= it.ms() <= time.max_millis, "must be in the years 0 to 9999"

pub data Inquiry { lead: LeadId, partner: PartnerId, prospect: ProspectKey, received: Arrival }
pub data Rejection { lead: LeadId, on: Date }

// Says that two leads came from one prospect, which joins all of both prospects' leads.
pub data Merge { lead: LeadId, same_as: LeadId, on: Date }

// Says that on the day `on`, the partner agreed that the lead can be disputed through `until`.
pub data Extension { lead: LeadId, until: Date, on: Date }

pub Inquiry is Csv
pub Rejection is Csv
pub Merge is Csv
pub Extension is Csv

// The lists may be in any order.
pub data Books {
  terms: Terms,
  inquiries: List<Inquiry>,
  rejections: List<Rejection> = [],
  merges: List<Merge> = [],
  extensions: List<Extension> = [],
}

// Other programs match on these cases, so a new one would break them.
pub type BooksError =
  | repeated_lead(LeadId)
  | unknown_lead(LeadId)  // A rejection, a merge or an extension names it.
  | unknown_partner(LeadId, PartnerId)
  | no_price(LeadId, PartnerId)
  | no_period(LeadId)
  | deadline_too_late(PartnerId)

BooksError is Shown {
  fn text(self) -> LogLine {
    match self {
      :repeated_lead(id) => "lead {id} has more than one inquiry"
      :unknown_lead(id) => "lead {id} is rejected or merged, but has no inquiry"
      :unknown_partner(id, partner) => "lead {id} is from partner {partner}, which has no contract"
      :no_price(id, partner) => "lead {id} came before partner {partner} had a price"
      :no_period(id) => "lead {id} came before exclusion_days had a length"
      :deadline_too_late(partner) => "partner {partner} would have a deadline after the year 9999"
    }
  }
}

// Returns the leads as they were known at the end of `day`, in the order that they came, with ties
// in order of id. `paid` gives a lead's standing payment.
internal fn Books.leads_on(self, day: Date, paid: fn(LeadId) -> Payment?) -> List<Lead> {
  claim succeeds == facts.is_complete(self, day)
  claim if succeeds { is_in_order(result) and @agrees_with(result, day) }
  claim if succeeds {
    every lead in result { lead.paid == paid(lead.id) }
  }

  positions = @positions_by_lead()
  prospects = @prospect_numbers(positions, day)
  is_rejected = @rejected_flags(positions, day)
  extended_to = @latest_untils(positions, day)
  var leads = List<Lead>()
  for at, inquiry in @inquiries {
    invariant leads.all_distinct(lead => lead.id)
    invariant every lead in leads {
      positions.get(lead.id) is some(i)
        and i < at
        and lead.prospect == prospects[i]
        and @describes(lead, day)
        and lead.paid == paid(lead.id)
    }

    invariant every done in @inquiries[..at] {
      if facts.has_come(done, day) {
        facts.new_payment(self, done.partner, done.received, day) is not none
          and facts.period_days(self, done.received) is not none
          and any lead in leads { lead.id == done.lead }
      }
    }

    if time.date(inquiry.received) > day { continue }
    leads.push(Lead {
      id: inquiry.lead,
      received: inquiry.received,
      prospect: prospects[at],
      counts_toward: PartnerMonth {
        partner: inquiry.partner,
        month: time.date(inquiry.received).year_month(),
      },
      is_rejected: is_rejected[at],
      paid: paid(inquiry.lead),
      offer: @offer_for(inquiry, day),
      extended_to: extended_to[at],
      period: @period_for(inquiry),
    })
  }

  leads.sort_by(lead => (lead.received, lead.id[..]))
  leads
}

// There's one lead for each inquiry that has come, and each says what the books do.
internal spec fn Books.agrees_with(self, leads: [Lead], day: Date) -> Bool {
  leads.all_distinct(lead => lead.id)
    and every inquiry in @inquiries {
      if facts.has_come(inquiry, day) {
        any lead in leads { lead.id == inquiry.lead }
      }
    }
    and every lead in leads { @describes(lead, day) }
    and every a in leads {
      every b in leads {
        (a.prospect == b.prospect) == facts.is_same_prospect(self, a.id, b.id, day)
      }
    }
}

internal spec fn Books.describes(self, lead: Lead, day: Date) -> Bool {
  partner = lead.counts_toward.partner
  facts.has_inquiry(self, lead.id, partner, lead.received, day)
    and facts.period_days(self, lead.received) is some(days)
    and lead.period == 24h * days
    and lead.counts_toward.month == facts.month_of(lead.received)
    and lead.is_rejected == facts.is_rejected(self, lead.id, day)
    and lead.offer == facts.new_payment(self, partner, lead.received, day)
    and lead.extended_to == facts.extended_to(@extensions, lead.id, day)
}

// Returns the cap of each month that these leads count toward.
internal fn Books.caps_for(self, leads: [Lead]) -> Caps {
  claim @agrees_with_caps(result, leads)

  var caps = Caps()
  months = Set.of(leads.map(lead => lead.counts_toward))
  for month in months {
    // Without these, the proof takes a long search.
    invariant every done, cap in caps { facts.cap_for(self, done.partner, done.month) == cap }
    invariant every lead in leads {
      done = lead.counts_toward
      _rest.has(done) or caps.get(done) == facts.cap_for(self, done.partner, done.month)
    }

    contract = @terms.partners.get(month.partner) else panic("the leads came from these books")
    if contract.cap_in(month.month) is some(cap) { caps[month] = cap }
  }

  caps
}

// Every cap is the one in the terms, and none that applies to these leads is missing.
internal spec fn Books.agrees_with_caps(self, caps: Caps, leads: [Lead]) -> Bool {
  every month, cap in caps { facts.cap_for(self, month.partner, month.month) == cap }
    and every lead in leads {
      month = lead.counts_toward
      caps.get(month) == facts.cap_for(self, month.partner, month.month)
    }
}

spec fn Books.is_index(self, positions: Map<LeadId, Size>) -> Bool {
  (every at, inquiry in @inquiries { positions.get(inquiry.lead) == at })
    and every id, at in positions { at < @inquiries.size and @inquiries[at].lead == id }
}

fn Books.positions_by_lead(self) -> Map<LeadId, Size> {
  claim succeeds == facts.has_no_repeated_lead(self)
  claim if succeeds { @is_index(result) }

  var positions = Map<LeadId, Size>()
  for at, inquiry in @inquiries {
    invariant every i in 0..at { positions.get(@inquiries[i].lead) == i }
    invariant every id, i in positions { i < at and @inquiries[i].lead == id }

    if positions.has(inquiry.lead) { fail BooksError.repeated_lead(inquiry.lead) }
    positions[inquiry.lead] = at
  }

  positions
}

// A review that names no inquiry is probably a typo, and skipping it would pay for a bogus lead.
fn position_of(id: LeadId, positions: Map<LeadId, Size>) -> Size {
  positions.get(id) else fail BooksError.unknown_lead(id)
}

// Numbers the inquiries so that two have the same number just if they're from one prospect.
fn Books.prospect_numbers(self, positions: Map<LeadId, Size>, day: Date) -> List<Size> {
  proved require @is_index(positions)

  claim succeeds == every merge in @merges {
    facts.has_lead(self, merge.lead) and facts.has_lead(self, merge.same_as)
  }

  claim if succeeds { facts.is_numbering(self, result, day) }
  claim if succeeds {
    every i, a in @inquiries {
      every j, b in @inquiries {
        (result[i] == result[j]) == facts.is_same_prospect(self, a.lead, b.lead, day)
      }
    }
  }

  var prospects = UnionFind.new(), first_with_key = Map<Text, Size>()
  for at, inquiry in @inquiries {
    invariant @joins_only_one_prospect(prospects, day)
    invariant every key, i in first_with_key {
      i < at and normal_key(@inquiries[i].prospect) == key
    }

    invariant every i in 0..at {
      first_with_key.get(normal_key(@inquiries[i].prospect)) is some(first)
        and prospects.smallest_in_set(i) == prospects.smallest_in_set(first)
    }

    _ = prospects.union(at, first_with_key.get_or_insert(normal_key(inquiry.prospect), at))
  }

  for at, merge in @merges {
    invariant @joins_only_one_prospect(prospects, day)
    invariant every i, inquiry in @inquiries {
      first_with_key.get(normal_key(inquiry.prospect)) is some(first)
        and prospects.smallest_in_set(i) == prospects.smallest_in_set(first)
    }

    invariant every done in @merges[..at] {
      positions.get(done.lead) is some(i)
        and positions.get(done.same_as) is some(j)
        and if done.on <= day { prospects.smallest_in_set(i) == prospects.smallest_in_set(j) }
    }

    (one, other) = (position_of(merge.lead, positions), position_of(merge.same_as, positions))
    if merge.on <= day { _ = prospects.union(one, other) }
  }

  prospects.labels(@inquiries.size)
}

spec fn Books.joins_only_one_prospect(self, prospects: UnionFind, day: Date) -> Bool {
  every numbers: List<Size> {
    if facts.is_numbering(self, numbers, day) {
      every at in 0..numbers.size {
        root = prospects.smallest_in_set(at)
        0 <= root < numbers.size and numbers[root] == numbers[at]
      }
    }
  }
}

fn Books.rejected_flags(self, positions: Map<LeadId, Size>, day: Date) -> List<Bool> {
  proved require @is_index(positions)

  claim succeeds == every rejection in @rejections { facts.has_lead(self, rejection.lead) }
  claim if succeeds {
    result.size == @inquiries.size and every at, inquiry in @inquiries {
      result[at] == facts.is_rejected(self, inquiry.lead, day)
    }
  }

  var is_rejected = List.filled(@inquiries.size, false)
  for rejection in @rejections {
    at = position_of(rejection.lead, positions)
    if rejection.on <= day { is_rejected[at] = true }
  }

  is_rejected
}

// Returns, for each inquiry, the latest `until` that has been agreed by `day`.
fn Books.latest_untils(self, positions: Map<LeadId, Size>, day: Date) -> List<Date?> {
  proved require @is_index(positions)

  claim succeeds == every extension in @extensions { facts.has_lead(self, extension.lead) }
  claim if succeeds {
    result.size == @inquiries.size and every at, inquiry in @inquiries {
      result[at] == facts.extended_to(@extensions, inquiry.lead, day)
    }
  }

  var untils = List<Date?>.filled(@inquiries.size, none)
  for done, extension in @extensions {
    invariant every i, inquiry in @inquiries {
      untils[i] == facts.extended_to(@extensions[..done], inquiry.lead, day)
    }

    at = position_of(extension.lead, positions)
    if extension.on <= day { untils[at] = later_of(extension.until, untils[at]) }
  }

  untils
}

// The price is that of the day the lead came, but the time to dispute runs from the payment.
fn Books.offer_for(self, inquiry: Inquiry, day: Date) -> Payment {
  claim succeeds == (facts.new_payment(self, inquiry.partner, inquiry.received, day) is not none)
  claim if succeeds {
    result == facts.new_payment(self, inquiry.partner, inquiry.received, day)
  }

  contract = @terms.partners.get(inquiry.partner)
    else fail BooksError.unknown_partner(inquiry.lead, inquiry.partner)
  amount = contract.price_on(time.date(inquiry.received))
    else fail BooksError.no_price(inquiry.lead, inquiry.partner)
  deadline =
    day.plus_days(contract.dispute_days) else fail BooksError.deadline_too_late(inquiry.partner)
  Payment { amount, deadline }
}

fn Books.period_for(self, inquiry: Inquiry) -> Period {
  days = @terms.exclusion_days.days_on(time.date(inquiry.received))
    else fail BooksError.no_period(inquiry.lead)
  24h * days
}
