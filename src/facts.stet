// What the books say on a given day, in the plainest terms. Only claims use these. They share just
// `price_on`, `cap_in` and `days_on` with the code, and those have claims of their own.
import time { Date, YearMonth }
import ./books { Books, Extension, Inquiry }
import ./lead { LeadId, Payment }
import ./terms { Count, ExclusionDays, PartnerId }

pub spec fn has_come(inquiry: Inquiry, day: Date) -> Bool { time.date(inquiry.received) <= day }

pub spec fn is_rejected(books: Books, id: LeadId, day: Date) -> Bool {
  any rejection in books.rejections { rejection.lead == id and rejection.on <= day }
}

// The latest `until` of the lead's extensions that have been agreed by `day`, if it has any.
pub spec fn extended_to(extensions: [Extension], id: LeadId, day: Date) -> Date? {
  extensions
    .filter(extension => extension.lead == id and extension.on <= day)
    .map(extension => extension.until)
    .max()
}

// What the lead's extensions make of a deadline.
pub spec fn extended_deadline(books: Books, id: LeadId, deadline: Date, day: Date) -> Date {
  if extended_to(books.extensions, id, day) is some(until) and until > deadline {
    until
  } else {
    deadline
  }
}

const blanks = ascii_set(" \t")

// Spaces and tabs around a key don't count, and nor does the case of A to Z if it has an @.
pub spec fn is_same_key(a: Str, b: Str) -> Bool {
  (one, other) = (a.trim_chars(blanks), b.trim_chars(blanks))
  one == other or (one.has('@') and one.lower_ascii() == other.lower_ascii())
}

// Whether a chain of equal keys and merges joins two leads. That's so just if there's no way to
// number the prospects that tells them apart.
pub spec fn is_same_prospect(books: Books, a: LeadId, b: LeadId, day: Date) -> Bool {
  every numbers: List<Size> {
    if is_numbering(books, numbers, day) { have_same_number(books, numbers, a, b) }
  }
}

// Each inquiry has a number, which it shares with those that have its key or are merged with it.
pub spec fn is_numbering(books: Books, numbers: [Size], day: Date) -> Bool {
  numbers.size == books.inquiries.size
    and every i, a in books.inquiries {
      every j, b in books.inquiries {
        if is_same_key(a.prospect, b.prospect) { numbers[i] == numbers[j] }
      }
    }
    and every merge in books.merges {
      if merge.on <= day { have_same_number(books, numbers, merge.lead, merge.same_as) }
    }
}

pub spec fn have_same_number(books: Books, numbers: [Size], a: LeadId, b: LeadId) -> Bool {
  numbers.size == books.inquiries.size and every i, one in books.inquiries {
    every j, other in books.inquiries {
      if one.lead == a and other.lead == b { numbers[i] == numbers[j] }
    }
  }
}

pub spec fn has_lead(books: Books, id: LeadId) -> Bool {
  any inquiry in books.inquiries { inquiry.lead == id }
}

pub spec fn has_no_repeated_lead(books: Books) -> Bool {
  books.inquiries.all_distinct(inquiry => inquiry.lead)
}

// The month that an inquiry counts toward.
pub spec fn month_of(received: Moment) -> YearMonth {
  YearMonth { year: time.date(received).year, month: time.date(received).month }
}

pub spec fn cap_for(books: Books, partner: PartnerId, month: YearMonth) -> Count? {
  (try books.terms.partners.get(partner)).cap_in(month)
}

// The length of the period of an inquiry that came at this time, or none if the terms don't say.
pub spec fn period_days(books: Books, received: Moment) -> ExclusionDays? {
  books.terms.exclusion_days.days_on(time.date(received))
}

// What a settlement on `day` would pay for an inquiry with no extension, or none if the terms don't
// say.
pub spec fn new_payment(books: Books, partner: PartnerId, received: Moment, day: Date) -> Payment? {
  contract = try books.terms.partners.get(partner)
  Payment {
    amount: try contract.price_on(time.date(received)),
    deadline: try day.plus_days(contract.dispute_days),
  }
}

// No lead is repeated, every review and extension names a lead, and the terms cover each inquiry
// that has come.
pub spec fn is_complete(books: Books, day: Date) -> Bool {
  has_no_repeated_lead(books)
    and every rejection in books.rejections { has_lead(books, rejection.lead) }
    and every merge in books.merges {
      has_lead(books, merge.lead) and has_lead(books, merge.same_as)
    }
    and every extension in books.extensions { has_lead(books, extension.lead) }
    and every inquiry in books.inquiries {
      if has_come(inquiry, day) {
        new_payment(books, inquiry.partner, inquiry.received, day) is not none
          and period_days(books, inquiry.received) is not none
      }
    }
}

// Whether the books have this inquiry, and it has come by the end of `day`.
pub spec fn has_inquiry(
  books: Books,
  id: LeadId,
  partner: PartnerId,
  received: Moment,
  day: Date,
) -> Bool {
  any inquiry in books.inquiries {
    inquiry.lead == id
      and inquiry.partner == partner
      and inquiry.received == received
      and has_come(inquiry, day)
  }
}
