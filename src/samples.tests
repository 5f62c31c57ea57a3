// Short ways to write the values that tests need.
import time { Date, YearMonth }
import ./lead { Lead, PartnerMonth, Payment }
import ./terms { PartnerId }

pub fn date(text: Str) -> Date { Date.parse(text) else panic("a test has a bad date") }

pub fn month(text: Str) -> YearMonth { YearMonth.parse(text) else panic("a test has a bad month") }

// The day on which the tests of single rules settle.
pub const today = Date { year: 2026, month: 6, day: 1 }

// An unpaid lead, which came this many days into 2026.
pub fn lead_on(day: Int, prospect: Size = 0, partner: PartnerId = "acme") -> Lead {
  received = date("2026-01-01").start_of_day() + 24h * day
  Lead {
    id: "{partner}-{prospect}-{day}",
    received,
    prospect,
    counts_toward: PartnerMonth { partner, month: time.date(received).year_month() },
    offer: Payment { amount: 40, deadline: date("2026-07-01") },
  }
}

pub fn rejected(lead: Lead) -> Lead { Lead { ..lead, is_rejected: true } }

// Today is the last day to dispute this payment.
pub fn paid(lead: Lead) -> Lead {
  Lead { ..lead, paid: Payment { amount: 40, deadline: today } }
}

// Yesterday was the last day to dispute this payment.
pub fn final(lead: Lead) -> Lead {
  Lead { ..lead, paid: Payment { amount: 40, deadline: date("2026-05-31") } }
}
