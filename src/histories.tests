// Generates books that change as the days go by, in every way that README.md and NOTES.md allow.
import random { Rng }
import time { Date }
import ./books { Books, Extension, Inquiry, Merge, ProspectKey, Rejection }
import ./terms { Contract, ExclusionDays, Money, PartnerId, Terms }

const partners: List<PartnerId> = ["acme", "bolt", "core"]

// A short history that starts here crosses the ends of a month and of a year.
const first_day = Date { year: 2025, month: 12, day: 20 }
const long_ago = Date { year: 2025, month: 1, day: 1 }

// How far an inquiry is from a time at which some rule's answer changes.
const near_misses = [-1h, -1us, 0s, 1us, 1h]

pub data History { books: Books, today: Date }

pub fn days_after(day: Date, days: Int) -> Date {
  day.plus_days(days) else panic("a history is short")
}

fn contract(dispute_days: Size, cents: Size, cap: Size?) -> Contract {
  var terms = Contract { dispute_days, prices: Map.of_pairs([(long_ago, Money.units(cents))]) }
  if cap is some(count) { terms.caps[long_ago.year_month()] = count }
  terms
}

pub fn History.new(edit rng: Rng) -> History {
  contracts: Map<PartnerId, Contract> = Map.of_pairs([
    (partners[2], contract(dispute_days: 25, cents: 0, cap: none)),
    (partners[0], contract(dispute_days: 0, cents: 4000, cap: 2)),
    (partners[1], contract(dispute_days: 6, cents: 2500, cap: 3)),
  ])
  terms = Terms { exclusion_days: :always(any_period(edit rng)), partners: contracts }
  History { books: Books { terms, inquiries: [] }, today: first_day }
}

// Makes one thing happen.
pub fn History.advance(edit self, edit rng: Rng) {
  match if @books.inquiries.is_empty() { 0 } else { rng.below(40) } {
    0..=12 => @add_inquiry(edit rng)
    13..=15 => @add_rejection(edit rng)
    16..=17 => @add_merge(edit rng)
    18 => remove_any(edit @books.rejections, edit rng)
    19 => remove_any(edit @books.merges, edit rng)
    20 => @books.inquiries[rng.below(@books.inquiries.size)].prospect = any_prospect(edit rng)
    21 => @books.terms.exclusion_days = :always(any_period(edit rng))
    22..=23 => _ = @schedule_period(edit rng)
    24..=27 => @change_contract(edit rng)
    28..=31 => @add_extension(edit rng)
    32 => remove_any(edit @books.extensions, edit rng)
    else => @today = days_after(@today, rng.below(8))
  }
}

// Changes the exclusion period from some date on, and returns that date.
pub fn History.schedule_period(edit self, edit rng: Rng) -> Date {
  var lengths: Map<Date, ExclusionDays> = match @books.terms.exclusion_days {
    :always(days) => Map.of_pairs([(long_ago, days)])
    :schedule(earlier) => earlier
  }

  start = @nearby_day(edit rng)
  lengths[start] = any_period(edit rng)
  @books.terms.exclusion_days = :schedule(lengths)
  start
}

// Mends the books after a settlement was refused for a cap that's too low.
pub fn History.raise_caps(edit self) {
  for _, edit terms in @books.terms.partners {
    for _, edit cap in terms.caps { cap = cap.map(count => count + 1) }
  }
}

fn pick<T: Copy + Owned>(choices: [T], edit rng: Rng) -> T { choices[rng.below(choices.size)] }

fn remove_any<T: Owned>(edit items: List<T>, edit rng: Rng) {
  if not items.is_empty() { _ = items.remove(rng.below(items.size)) }
}

fn any_period(edit rng: Rng) -> Int { pick([1, 2, 5, 10, 10, 30], edit rng) }

// These are all different people, however alike their keys look.
const prospects: List<ProspectKey> = [
  "ann@example.com", "a.nn@example.com", "zoé@example.com", "zoÉ@example.com",
  "003xA", "003xa", "003 xA", "003xA\n",
]

const paddings: List<Text> = ["", "", "", " ", "\t", " \t "]

fn any_prospect(edit rng: Rng) -> ProspectKey { respelled(pick(prospects, edit rng), edit rng) }

// Another way to write the same prospect's key.
fn respelled(key: ProspectKey, edit rng: Rng) -> ProspectKey {
  var text = pick(paddings, edit rng)
  for letter in key.chars {
    text.push_char(if key.has('@') and rng.chance(0.1) { letter.upper_ascii() } else { letter })
  }

  text + pick(paddings, edit rng)
}

// What's in the books may have been reported late, or be dated ahead.
fn History.nearby_day(self, edit rng: Rng) -> Date { days_after(@today, rng.between(-14, 5)) }

fn History.add_inquiry(edit self, edit rng: Rng) {
  day = @nearby_day(edit rng)
  var prospect = any_prospect(edit rng), edge = day.start_of_day()
  match rng.below(6) {
    0 => edge += 1us * rng.below(86_400_000_000)
    1 => edge = day.with_day(1).start_of_day()
    2..=3 => if rng.choice(@books.inquiries) is some(other) {
      // The prospect asks again at the same time, or a period before or after.
      prospect = respelled(other.prospect, edit rng)
      days = @books.terms.exclusion_days.days_on(time.date(other.received))
        else panic("every history has a period")
      edge = other.received + 24h * days * rng.between(-1, 1)
    }
    else => {}
  }

  @books.inquiries.push(Inquiry {
    lead: "L{@books.inquiries.size}",
    partner: pick(partners, edit rng),
    prospect,
    received: max(edge + pick(near_misses, edit rng), long_ago.start_of_day()),
  })
}

// A lead may be rejected more than once.
fn History.add_rejection(edit self, edit rng: Rng) {
  lead = pick(@books.inquiries, edit rng).lead
  @books.rejections.push(Rejection { lead, on: @nearby_day(edit rng) })
}

fn History.add_merge(edit self, edit rng: Rng) {
  (one, other) = (pick(@books.inquiries, edit rng), pick(@books.inquiries, edit rng))
  @books.merges.push(Merge { lead: one.lead, same_as: other.lead, on: @nearby_day(edit rng) })
}

// A lead may be extended more than once, and `until` may be before its deadline or even before
// `on`.
fn History.add_extension(edit self, edit rng: Rng) {
  lead = pick(@books.inquiries, edit rng).lead
  until = days_after(@today, rng.between(-3, 30))
  @books.extensions.push(Extension { lead, until, on: @nearby_day(edit rng) })
}

// A price or a cap may be added for any date, so the schedules end up out of order.
fn History.change_contract(edit self, edit rng: Rng) {
  start = if rng.chance(0.2) { long_ago } else { @nearby_day(edit rng) }
  edit terms = @books.terms.partners[pick(partners, edit rng)]
  terms.holdback_percent = pick([0, 1, 33, 99, 100, 100], edit rng)
  terms.minimum_payout = Money.units(pick([0, 0, 1250, 4000], edit rng))
  match rng.below(8) {
    0..=2 => terms.prices[start] = Money.units(rng.below(3) * 1250)
    3..=5 => terms.caps[start.year_month()] = rng.below(6)
    6 => terms.caps[start.year_month()] = none
    else => terms.dispute_days = pick([0, 1, 6, 25], edit rng)
  }
}
