// Short ways to write the values that tests need.
import time { Date, YearMonth }
import ./books { Books, Extension, Inquiry, ProspectKey, Rejection }
import ./lead { Lead, LeadId, PartnerMonth, Payment }
import ./ledger { Ledger }
import ./replay { Standing }
import ./resettle { settle }
import ./statement { Statement }
import ./terms { Contract, PartnerId, Price, Terms }

pub fn date(text: Str) -> Date { Date.parse(text) else panic("a test has a bad date") }

pub fn month(text: Str) -> YearMonth { YearMonth.parse(text) else panic("a test has a bad month") }

// The day on which the tests of single rules settle.
pub const today = Date { year: 2026, month: 6, day: 1 }

// An unpaid lead, which came this many days into 2026, and has a period of 30 days.
pub fn lead_on(day: Int, prospect: Size = 0, partner: PartnerId = "acme") -> Lead {
  received = date("2026-01-01").start_of_day() + 24h * day
  Lead {
    id: "{partner}-{prospect}-{day}",
    received,
    prospect,
    counts_toward: PartnerMonth { partner, month: time.date(received).year_month() },
    offer: Payment { amount: 40, deadline: date("2026-07-01") },
    period: 24h * 30,
  }
}

pub fn rejected(lead: Lead) -> Lead { Lead { ..lead, is_rejected: true } }

// Today is the last day to dispute this payment.
pub fn paid(lead: Lead) -> Lead {
  Lead { ..lead, paid: Payment { amount: 40, deadline: today } }
}

// Yesterday was the last day to dispute this payment.
pub fn final(lead: Lead) -> Lead {
  Lead { ..lead, paid: Payment { amount: 40, deadline: date("2026-05-31") } }
}

pub fn inquiry(lead: LeadId, partner: PartnerId, prospect: ProspectKey, received: Str) -> Inquiry {
  Inquiry { lead, partner, prospect, received: time.parse(received) else panic("a bad time") }
}

pub fn extension(lead: LeadId, until: Str, on: Str) -> Extension {
  Extension { lead, until: date(until), on: date(on) }
}

// Ann asks through acme and then through bolt, whose cap is one lead a month.
pub fn sample_books() -> Books {
  acme = Contract { dispute_days: 45, prices: Map.of_pairs([(date("2026-01-01"), 40)]) }
  bolt = Contract {
    dispute_days: 20,
    prices: Map.of_pairs([(date("2026-01-01"), 25), (date("2026-01-10"), 27.50)]),
    caps: Map.of_pairs([(month("2026-01"), 1)]),
  }

  Books {
    terms: Terms {
      exclusion_days: :always(30),
      partners: Map.of_pairs([("acme", acme), ("bolt", bolt)]),
    },
    inquiries: [
      inquiry("A1", "acme", "ann", "2026-01-05T09:00:00Z"),
      inquiry("B1", "bolt", "ann", "2026-01-08T09:00:00Z"),
      inquiry("B2", "bolt", "bob", "2026-01-20T09:00:00Z"),
    ],
  }
}

pub fn with_a1_rejected() -> Books {
  Books { ..sample_books(), rejections: [Rejection { lead: "A1", on: date("2026-02-10") }] }
}

pub fn payable(amount: Price, deadline: Str) -> Standing {
  Standing { verdict: :payable, payment: Payment { amount, deadline: date(deadline) } }
}

// On February 1, the sample books pay acme for A1 until March 18, and bolt for B2 until
// February 21.
pub fn settled_on(day: Str, books: Books = sample_books()) -> Ledger {
  var ledger = Ledger.new()
  _ = settle(edit ledger, books, date(day))
  ledger
}

// Settles these books on `day`, after the sample books were settled on February 1.
pub fn next_statement(books: Books, day: Str) -> Statement {
  var ledger = settled_on("2026-02-01")
  settle(edit ledger, books, date(day))
}

// Acme has two leads, each at the highest price that Money can hold, and the second comes on
// February 2.
pub fn huge_books() -> Books {
  var books = sample_books()
  books.terms.partners["acme"].prices[date("2026-01-01")] = Price.units(Int.max_value())
  books.inquiries.push(inquiry("A2", "acme", "cy", "2026-02-02T09:00:00Z"))
  books
}
