// The company's records, and how they become the leads that are replayed.
import csv { Csv }
import graph { UnionFind }
import time { Date }
import ./caps { Caps }
import ./lead { Lead, LeadId, PartnerMonth, Payment, is_in_order }
import ./terms { PartnerId, Terms }

// Whatever the company knows a prospect by. It's compared exactly as it's written.
pub type ProspectKey = Text where not it.is_blank(), "can't be blank"

// A time outside this range has no Date.
pub type Arrival = Moment
  where time.min_millis <= it.ms() <= time.max_millis, "must be in the years 0 to 9999"

pub data Inquiry { lead: LeadId, partner: PartnerId, prospect: ProspectKey, received: Arrival }
pub data Rejection { lead: LeadId, on: Date }

// Says that two leads came from one prospect, which joins all of both prospects' leads.
pub data Merge { lead: LeadId, same_as: LeadId, on: Date }

pub Inquiry is Csv
pub Rejection is Csv
pub Merge is Csv

// The lists may be in any order.
pub data Books {
  terms: Terms,
  inquiries: List<Inquiry>,
  rejections: List<Rejection> = [],
  merges: List<Merge> = [],
}

pub type BooksError =
  | repeated_lead(LeadId)
  | unknown_lead(LeadId)
  | unknown_partner(LeadId, PartnerId)
  | no_price(LeadId, PartnerId)
  | deadline_too_late(PartnerId)

BooksError is Shown {
  fn text(self) -> LogLine {
    match self {
      :repeated_lead(id) => "lead {id} has more than one inquiry"
      :unknown_lead(id) => "lead {id} is rejected or merged, but has no inquiry"
      :unknown_partner(id, partner) => "lead {id} is from partner {partner}, which has no contract"
      :no_price(id, partner) => "lead {id} came before partner {partner} had a price"
      :deadline_too_late(partner) => "partner {partner} would have a deadline after the year 9999"
    }
  }
}

// Returns the leads as they were known at the end of `day`, in the order that they came, with ties
// in order of id. `paid` gives a lead's standing payment.
pub fn Books.leads_on(self, day: Date, paid: fn(LeadId) -> Payment?) -> List<Lead> {
  claim if succeeds { is_in_order(result) }

  positions = @positions_by_lead()
  prospects = @prospect_numbers(positions, day)
  is_rejected = @rejected_flags(positions, day)
  var leads = List<Lead>()
  for at, inquiry in @inquiries {
    if time.date(inquiry.received) > day { continue }
    leads.push(Lead {
      id: inquiry.lead,
      received: inquiry.received,
      prospect: prospects[at],
      counts_toward: PartnerMonth {
        partner: inquiry.partner,
        month: time.date(inquiry.received).year_month(),
      },
      is_rejected: is_rejected[at],
      paid: paid(inquiry.lead),
      offer: @offer_for(inquiry, day),
    })
  }

  leads.sort_by(lead => (lead.received, lead.id[..]))
  leads
}

// Returns the cap of each month that these leads count toward.
pub fn Books.caps_for(self, leads: [Lead]) -> Caps {
  var caps = Caps()
  for month in Set.of(leads.map(lead => lead.counts_toward)) {
    contract = @terms.partners.get(month.partner) else panic("the leads came from these books")
    if contract.cap_in(month.month) is some(cap) { caps[month] = cap }
  }

  caps
}

fn Books.positions_by_lead(self) -> Map<LeadId, Size> {
  var positions = Map<LeadId, Size>()
  for at, inquiry in @inquiries {
    if positions.has(inquiry.lead) { fail BooksError.repeated_lead(inquiry.lead) }
    positions[inquiry.lead] = at
  }

  positions
}

// A review that names no inquiry is probably a typo, and skipping it would pay for a bogus lead.
fn position_of(id: LeadId, positions: Map<LeadId, Size>) -> Size {
  positions.get(id) else fail BooksError.unknown_lead(id)
}

// Numbers the inquiries so that two have the same number just if they're from one prospect.
fn Books.prospect_numbers(self, positions: Map<LeadId, Size>, day: Date) -> List<Size> {
  var prospects = UnionFind.new(), first_with_key = Map<Text, Size>()
  for at, inquiry in @inquiries {
    _ = prospects.union(at, first_with_key.get_or_insert(inquiry.prospect, at))
  }

  for merge in @merges {
    (one, other) = (position_of(merge.lead, positions), position_of(merge.same_as, positions))
    if merge.on <= day { _ = prospects.union(one, other) }
  }

  prospects.labels(@inquiries.size)
}

fn Books.rejected_flags(self, positions: Map<LeadId, Size>, day: Date) -> List<Bool> {
  var is_rejected = List.filled(@inquiries.size, false)
  for rejection in @rejections {
    at = position_of(rejection.lead, positions)
    if rejection.on <= day { is_rejected[at] = true }
  }

  is_rejected
}

// The price is that of the day the lead came, but the time to dispute runs from the payment.
fn Books.offer_for(self, inquiry: Inquiry, day: Date) -> Payment {
  contract = @terms.partners.get(inquiry.partner)
    else fail BooksError.unknown_partner(inquiry.lead, inquiry.partner)
  amount = contract.price_on(time.date(inquiry.received))
    else fail BooksError.no_price(inquiry.lead, inquiry.partner)
  deadline =
    day.plus_days(contract.dispute_days) else fail BooksError.deadline_too_late(inquiry.partner)
  Payment { amount, deadline }
}
