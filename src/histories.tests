// Generates books that change as the days go by.
import random { Rng }
import time { Date }
import ./books { Books, Inquiry, Merge, Rejection }
import ./terms { Contract, Money, PartnerId, Terms }

const partners: List<PartnerId> = ["acme", "bolt", "core"]

// A short history that starts here crosses the end of a month.
const first_day = Date { year: 2026, month: 1, day: 10 }
const long_ago = Date { year: 2025, month: 1, day: 1 }

pub data History { books: Books, today: Date }

pub fn days_after(day: Date, days: Int) -> Date {
  day.plus_days(days) else panic("a history is short")
}

fn contract(dispute_days: Size, cents: Size, cap: Size) -> Contract {
  Contract {
    dispute_days,
    prices: Map.of_pairs([(long_ago, Money.units(cents))]),
    caps: Map.of_pairs([(long_ago.year_month(), cap)]),
  }
}

pub fn History.new() -> History {
  contracts: Map<PartnerId, Contract> = Map.of_pairs([
    (partners[0], contract(dispute_days: 0, cents: 4000, cap: 2)),
    (partners[1], contract(dispute_days: 6, cents: 2500, cap: 3)),
    (partners[2], contract(dispute_days: 25, cents: 0, cap: 99)),
  ])
  terms = Terms { exclusion_days: 10, partners: contracts }
  History { books: Books { terms, inquiries: [] }, today: first_day }
}

// Makes one thing happen.
pub fn History.advance(edit self, edit rng: Rng) {
  match if @books.inquiries.is_empty() { 0 } else { rng.below(20) } {
    0..=8 => @add_inquiry(edit rng)
    9..=11 => @toggle_rejection(edit rng)
    12 => @add_merge(edit rng)
    13 => @books.terms.partners[pick(partners, edit rng)].prices[long_ago] =
      Money.units(rng.below(3) * 1250)
    14 => @books.terms.partners[pick(partners, edit rng)].caps[long_ago.year_month()] = rng.below(6)
    else => @today = days_after(@today, rng.below(8))
  }
}

// Mends the books after a settlement was refused for a cap that's too low.
pub fn History.raise_caps(edit self) {
  for _, edit terms in @books.terms.partners {
    for _, edit cap in terms.caps { cap = cap.map(count => count + 1) }
  }
}

fn pick<T: Copy + Owned>(choices: [T], edit rng: Rng) -> T { choices[rng.below(choices.size)] }

// An inquiry may be reported late.
fn History.add_inquiry(edit self, edit rng: Rng) {
  @books.inquiries.push(Inquiry {
    lead: "L{@books.inquiries.size}",
    partner: pick(partners, edit rng),
    prospect: "prospect {rng.below(8)}",
    received: days_after(@today, -rng.below(15)).start_of_day(),
  })
}

fn History.toggle_rejection(edit self, edit rng: Rng) {
  lead = pick(@books.inquiries, edit rng).lead
  if @books.rejections.any(rejection => rejection.lead == lead) {
    @books.rejections.retain(rejection => rejection.lead != lead)
  } else {
    @books.rejections.push(Rejection { lead, on: @today })
  }
}

fn History.add_merge(edit self, edit rng: Rng) {
  (one, other) = (pick(@books.inquiries, edit rng), pick(@books.inquiries, edit rng))
  @books.merges.push(Merge { lead: one.lead, same_as: other.lead, on: @today })
}
