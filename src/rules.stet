// The rules of a settlement, in terms of the books and of the ledger's entries before and after it.
// The numbers are NOTES.md's. `settle` and `preview` claim them, and nothing here knows how those
// work.
import time { Date, YearMonth }
import ./books { Books }
import ./facts
import ./lead { LeadId }
import ./ledger { Entries, Entry, Ledger, cents_adjusted, cents_earned, leads_to, starts_from }
import ./statement { Change, Statement, totals_fit }
import ./terms { PartnerId }

pub spec fn all_hold(books: Books, before: Entries, after: Entries, day: Date) -> Bool {
  matches_books(books, after, day)
    and pays_once_per_period(books, before, after, day)
    and keeps_final_payments(before, after, day)
    and moves_deadlines_as_agreed(books, before, after, day)
    and never_shortens_deadlines(books, before, after, day)
    and adds_only_agreed_time(books, before, after, day)
    and keeps_caps(books, after)
    and has_true_verdicts(books, before, after, day)
    and pays_by_verdict(books, before, after, day)
    and counts_only_first_leads(books, before, after, day)
    and fills_caps_in_order(before, after, day)
}

// Code that refused everything would keep those rules too, so this says when it may refuse.
pub spec fn can_settle(books: Books, ledger: Ledger, day: Date) -> Bool {
  not (ledger.statements.last() is some(last) and day < last.day)
    and facts.is_complete(books, day)
    and is_in_books(books, ledger.entries, day)
    and final_payments_fit_caps(books, ledger.entries, day)
}

// Whether the changes that the rules call for add up to more than Money can hold.
pub spec fn is_too_large(books: Books, before: Entries, day: Date) -> Bool {
  any changes: Map<LeadId, Change> {
    calls_for(books, before, changes, day) and not totals_fit(changes.values())
  }
}

// Whether these changes start from the entries `before`, and end with all the rules kept.
pub spec fn calls_for(
  books: Books,
  before: Entries,
  changes: Map<LeadId, Change>,
  day: Date,
) -> Bool {
  (every id, change in changes { starts_from(change, before.get(id)) }) and every after: Entries {
    if leads_to(before, changes, after) { all_hold(books, before, after, day) }
  }
}

pub spec fn is_in_books(books: Books, entries: Entries, day: Date) -> Bool {
  every id, entry in entries {
    facts.has_inquiry(books, id, entry.partner, entry.received, day)
  }
}

pub spec fn final_payments_fit_caps(books: Books, entries: Entries, day: Date) -> Bool {
  every partner: PartnerId {
    every month: YearMonth {
      if facts.cap_for(books, partner, month) is some(cap) {
        final_count(entries, partner, month, day) <= cap
      }
    }
  }
}

// The ledger has just the inquiries that have come, so the other rules can go by its entries.
pub spec fn matches_books(books: Books, entries: Entries, day: Date) -> Bool {
  is_in_books(books, entries, day) and every inquiry in books.inquiries {
    if facts.has_come(inquiry, day) { entries.has(inquiry.lead) }
  }
}

// Rule 1. A prospect is paid for twice in a period only if both payments were already past dispute.
pub spec fn pays_once_per_period(books: Books, before: Entries, after: Entries, day: Date) -> Bool {
  every a, one in after {
    every b, other in after {
      if is_paid(one) and is_paid(other) and are_in_one_period(books, after, a, b, day) {
        is_final(before, a, day) and is_final(before, b, day)
      }
    }
  }
}

// Rule 2. A payment past its deadline stays as it is, with the same partner.
pub spec fn keeps_final_payments(before: Entries, after: Entries, day: Date) -> Bool {
  every id, entry in before {
    if entry.standing.payment is some(payment) and payment.deadline < day {
      after.get(id) is some(kept)
        and kept.partner == entry.partner
        and kept.standing.payment == payment
    }
  }
}

// Rule 2 would be empty if a deadline could be put off at will. As long as the lead is paid, only
// an extension moves it.
pub spec fn moves_deadlines_as_agreed(
  books: Books,
  before: Entries,
  after: Entries,
  day: Date,
) -> Bool {
  every id, entry in before {
    if entry.standing.payment is some(was)
        and day <= was.deadline
        and after.get(id)?.standing.payment is some(now) {
      now.deadline == facts.extended_deadline(books, id, was.deadline, day)
    }
  }
}

// The deadline that a lead's payment has, or would get, if extensions are left aside.
pub spec fn usual_deadline(
  books: Books,
  before: Entries,
  id: LeadId,
  entry: Entry,
  day: Date,
) -> Date? {
  if before.get(id)?.standing.payment is some(was) { return was.deadline }
  facts.new_payment(books, entry.partner, entry.received, day)?.deadline
}

// Rule 6. Whatever the extensions say, or used to, no payment has less time to dispute for it.
pub spec fn never_shortens_deadlines(
  books: Books,
  before: Entries,
  after: Entries,
  day: Date,
) -> Bool {
  every id, entry in after {
    if entry.standing.payment is some(payment) {
      usual_deadline(books, before, id, entry, day) is some(usual) and usual <= payment.deadline
    }
  }
}

// A partner waits longer only for a lead, and to a day, that it has agreed to.
pub spec fn adds_only_agreed_time(
  books: Books,
  before: Entries,
  after: Entries,
  day: Date,
) -> Bool {
  every id, entry in after {
    if entry.standing.payment is some(payment) {
      usual_deadline(books, before, id, entry, day) == payment.deadline
        or any extension in books.extensions {
          extension.lead == id and extension.on <= day and extension.until == payment.deadline
        }
    }
  }
}

// Whether a statement changes a payment that's past dispute on `day`.
pub spec fn changes_final_payment(statement: Statement, day: Date) -> Bool {
  any _, change in statement.changes {
    change.was?.payment is some(payment)
      and payment.deadline < day
      and change.now.payment != payment
  }
}

// Rule 3. No partner is paid for more leads in a month than its cap.
pub spec fn keeps_caps(books: Books, entries: Entries) -> Bool {
  every partner: PartnerId {
    every month: YearMonth {
      if facts.cap_for(books, partner, month) is some(cap) {
        paid_count(entries, partner, month) <= cap
      }
    }
  }
}

// Rule 4. A lead is refused only for a reason that's true, and a rejected one is never payable.
pub spec fn has_true_verdicts(books: Books, before: Entries, after: Entries, day: Date) -> Bool {
  every id, _ in after { has_true_verdict(books, before, after, id, day) }
}

pub spec fn has_true_verdict(
  books: Books,
  before: Entries,
  after: Entries,
  id: LeadId,
  day: Date,
) -> Bool {
  entry = after.get(id) else return false
  if facts.is_rejected(books, id, day) { return entry.standing.verdict is :rejected }
  month = facts.month_of(entry.received)
  match entry.standing.verdict {
    :payable => true
    :rejected => false
    :duplicate(of) => are_in_one_period(books, after, id, of, day)
      and after.get(of) is some(other)
      and (is_final(before, of, day) or (is_first(other) and other.received <= entry.received))
    :over_cap => facts.cap_for(books, entry.partner, month) is some(cap)
      and paid_count(after, entry.partner, month) == cap
  }
}

// Rule 4. Unless its payment is past dispute, a lead is paid just if it's payable, and then at its
// price. A new payment gets the full time to dispute, or more by an extension.
pub spec fn pays_by_verdict(books: Books, before: Entries, after: Entries, day: Date) -> Bool {
  every id, entry in after {
    was = before.get(id)?.standing.payment
    if is_final(before, id, day) {
      entry.standing.payment == was
    } else if entry.standing.verdict is :payable {
      facts.new_payment(books, entry.partner, entry.received, day) is some(offer)
        and entry.standing.payment is some(payment)
        and payment.amount == offer.amount
        and (was is not none
          or payment.deadline == facts.extended_deadline(books, id, offer.deadline, day))
    } else {
      not is_paid(entry)
    }
  }
}

// A first lead has its period to itself even if it's over its cap, and a payment past dispute does
// even if its lead is rejected.
pub spec fn counts_only_first_leads(
  books: Books,
  before: Entries,
  after: Entries,
  day: Date,
) -> Bool {
  every a, one in after {
    every b, other in after {
      if is_first(one)
          and not is_final(before, a, day)
          and are_in_one_period(books, after, a, b, day) {
        not is_first(other) and not is_final(before, b, day)
      }
    }
  }
}

// A month's places go to its earliest leads, apart from those that payments past dispute hold.
pub spec fn fills_caps_in_order(before: Entries, after: Entries, day: Date) -> Bool {
  every _, refused in after {
    every id, entry in after {
      if refused.standing.verdict is :over_cap
          and is_paid(entry)
          and counts_toward(entry, refused.partner, facts.month_of(refused.received)) {
        entry.received <= refused.received or is_final(before, id, day)
      }
    }
  }
}

// A statement lists just the leads whose standing changed, with what each was and now is.
pub spec fn lists_changes(statement: Statement, before: Entries, after: Entries) -> Bool {
  leads_to(before, statement.changes, after) and every id, change in statement.changes {
    change.was == before.get(id)?.standing and change.was != change.now
  }
}

// Rule 5. A partner's adjustment is just the change in its payments that stand.
pub spec fn adjusts_exactly(statement: Statement, before: Entries, after: Entries) -> Bool {
  every partner: PartnerId {
    cents_adjusted(statement, partner)
      == cents_earned(after, partner) - cents_earned(before, partner)
  }
}

pub spec fn paid_count(entries: Entries, partner: PartnerId, month: YearMonth) -> Int {
  entries.values().count(entry => is_paid(entry) and counts_toward(entry, partner, month))
}

pub spec fn final_count(entries: Entries, partner: PartnerId, month: YearMonth, day: Date) -> Int {
  entries.values()
    .count(entry => is_past_dispute(entry, day) and counts_toward(entry, partner, month))
}

pub spec fn counts_toward(entry: Entry, partner: PartnerId, month: YearMonth) -> Bool {
  entry.partner == partner and facts.month_of(entry.received) == month
}

pub spec fn is_paid(entry: Entry) -> Bool { entry.standing.payment is not none }

pub spec fn is_first(entry: Entry) -> Bool { entry.standing.verdict is :payable | :over_cap }

pub spec fn is_final(entries: Entries, id: LeadId, day: Date) -> Bool {
  entries.get(id) is some(entry) and is_past_dispute(entry, day)
}

pub spec fn is_past_dispute(entry: Entry, day: Date) -> Bool {
  entry.standing.payment is some(payment) and payment.deadline < day
}

const micros_in_a_day = 24 * 60 * 60 * 1_000_000

// Whether these are two leads from one prospect, less than the earlier one's length apart.
pub spec fn are_in_one_period(
  books: Books,
  entries: Entries,
  a: LeadId,
  b: LeadId,
  day: Date,
) -> Bool {
  a != b
    and facts.is_same_prospect(books, a, b, day)
    and entries.get(a) is some(one)
    and entries.get(b) is some(other)
    and facts.period_days(books, min(one.received, other.received)) is some(days)
    and (one.received.micros() - other.received.micros()).abs() < days * micros_in_a_day
}
