// What the books say on a given day, in the plainest terms. Only claims use these, and they share
// no code with what prepares a settlement.
import time { Date, YearMonth }
import ./books { Books, Inquiry }
import ./lead { LeadId }

pub spec fn has_come(inquiry: Inquiry, day: Date) -> Bool { time.date(inquiry.received) <= day }

pub spec fn is_rejected(books: Books, id: LeadId, day: Date) -> Bool {
  any rejection in books.rejections { rejection.lead == id and rejection.on <= day }
}

// Whether a chain of equal keys and merges joins two leads. That's so just if there's no way to
// number the prospects that tells them apart.
pub spec fn is_same_prospect(books: Books, a: LeadId, b: LeadId, day: Date) -> Bool {
  every numbers: List<Size> {
    if is_numbering(books, numbers, day) { have_same_number(books, numbers, a, b) }
  }
}

// Each inquiry has a number, which it shares with those that have its key or are merged with it.
pub spec fn is_numbering(books: Books, numbers: [Size], day: Date) -> Bool {
  numbers.size == books.inquiries.size
    and every i, a in books.inquiries {
      every j, b in books.inquiries {
        if a.prospect == b.prospect { numbers[i] == numbers[j] }
      }
    }
    and every merge in books.merges {
      if merge.on <= day { have_same_number(books, numbers, merge.lead, merge.same_as) }
    }
}

pub spec fn have_same_number(books: Books, numbers: [Size], a: LeadId, b: LeadId) -> Bool {
  numbers.size == books.inquiries.size and every i, one in books.inquiries {
    every j, other in books.inquiries {
      if one.lead == a and other.lead == b { numbers[i] == numbers[j] }
    }
  }
}

pub spec fn has_lead(books: Books, id: LeadId) -> Bool {
  any inquiry in books.inquiries { inquiry.lead == id }
}

pub spec fn has_no_repeated_lead(books: Books) -> Bool {
  books.inquiries.all_distinct(inquiry => inquiry.lead)
}
