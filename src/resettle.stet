// The library's main calls, which bring a ledger up to date with the books.
pub module

part proofs/resettle

import time { Date, YearMonth }
import ./books { Books, BooksError }
import ./caps { Caps, final_count }
import ./facts
import ./lead { Lead, LeadId, PartnerMonth, is_in_order, share_period }
import ./ledger { Entries, Entry, Ledger, LedgerError, alters_final_payment, leads_to }
import ./payout_rules
import ./replay { Standing, payment_count, replay }
import ./rules
import ./statement { Change, Statement, TooLarge, add_up }
import ./terms { PartnerId }

pub type CapTooLow = caps.CapTooLow

// Without a settled lead's inquiry, its payment couldn't be held to its cap or its exclusion
// period.
pub data AlteredInquiry { lead: LeadId }

AlteredInquiry is Shown {
  fn text(self) -> LogLine {
    "lead {@lead} has been settled, but its inquiry is now missing or has another partner or time"
  }
}

// A ledger can't go back, so a mistyped year would end every dispute and block every settlement.
pub data FutureDay { day: Date }

// A settlement that's dated before today would change a payment whose deadline has passed since.
pub data DisputeEnded { lead: LeadId }

DisputeEnded is Shown {
  fn text(self) -> LogLine {
    "the payment for lead {@lead} is now past dispute, so an earlier date can't change it"
  }
}

// Settles everything that's known at the end of `day`, and returns the statement. It's safe to
// repeat, since a second settlement on one day is only recorded if it changes something. Always
// pass `today`, the real date, or a mistyped `day` can end every dispute.
pub fn settle(edit ledger: Ledger, books: Books, day: Date, today: Date? = none) -> Statement
    fails BooksError | LedgerError | AlteredInquiry | CapTooLow | TooLarge | FutureDay | DisputeEnded {
  claim if rules.can_settle(books, old ledger, day) and day <= (today else day) {
    succeeds or fails TooLarge or fails DisputeEnded
  } else {
    fails
  }

  claim if fails TooLarge(_) { rules.is_too_large(books, (old ledger).entries, day) }
  claim if fails DisputeEnded(_) {
    rules.changes_final_payment(preview(old ledger, books, day), today else day)
      and day < (today else day)
  }

  claim if fails { identical(ledger, old ledger) }

  // A settlement doesn't count as paid until it's paid out.
  claim every partner: PartnerId {
    payout_rules.paid(ledger, partner) == payout_rules.paid(old ledger, partner)
  }

  // No choice of `day` takes back a payment that's past dispute today.
  claim rules.keeps_final_payments((old ledger).entries, ledger.entries, today else day)
  claim if succeeds {
    rules.all_hold(books, (old ledger).entries, ledger.entries, day)
  }

  claim if succeeds {
    rules.lists_changes(result, (old ledger).entries, ledger.entries)
  }

  claim if succeeds {
    rules.adjusts_exactly(result, (old ledger).entries, ledger.entries)
  }

  claim if succeeds { identical(result, preview(old ledger, books, day)) }
  claim if succeeds {
    if result.changes.is_empty() and (old ledger).statements.last()?.day == day {
      identical(ledger, old ledger)
    } else {
      identical(ledger.statements, (old ledger).statements + [result])
    }
  }

  real_day = today else day
  if day > real_day { fail FutureDay { day } }
  statement = preview(ledger, books, day)
  for id, change in statement.changes {
    if alters_final_payment(change, real_day) { fail DisputeEnded { lead: id } }
  }

  if statement.changes.is_empty() and ledger.statements.last()?.day == day { return statement }

  // So the panic below can't happen.
  prove ledger.accepts(statement)
  ledger.record(statement) catch e { panic("a new statement doesn't fit its ledger: {e}") }
  statement
}

// Returns the statement that `settle` would record.
pub fn preview(ledger: Ledger, books: Books, day: Date) -> Statement
    fails BooksError | LedgerError | AlteredInquiry | CapTooLow | TooLarge {
  claim if rules.can_settle(books, ledger, day) { succeeds or fails TooLarge } else { fails }
  claim if fails TooLarge(_) { rules.is_too_large(books, ledger.entries, day) }
  claim if succeeds { result.day == day and ledger.accepts(result) }
  claim if succeeds {
    every partner, _ in books.terms.partners { result.adjustments.has(partner) }
  }

  // The rules hold of the ledger that the statement would leave.
  claim if succeeds {
    every after: Entries {
      if leads_to(ledger.entries, result.changes, after) {
        rules.all_hold(books, ledger.entries, after, day)
      }
    }
  }

  ledger.check_day(day)
  leads = books.leads_on(day, id => ledger.payment_for(id))
  proof settled_leads_agree(books, ledger.entries, leads, day)
  check_settled_leads(ledger, leads)
  caps = books.caps_for(leads)
  proof refusals_agree(books, ledger.entries, leads, caps, day)
  standings = replay(leads, caps, day)
  changes = find_changes(ledger, leads, standings)
  prove every after: Entries {
    if leads_to(ledger.entries, changes, after) {
      rules.all_hold(books, ledger.entries, after, day)
    }
  } by {
    prove has_entries_for(after, leads, standings)
    replay_keeps_rules(Run { books, day, before: ledger.entries, leads, caps, standings, after })
  }

  prove rules.calls_for(books, ledger.entries, changes, day)
  Statement { day, adjustments: add_up(books.terms.partners.keys().sorted(), changes), changes }
}

fn check_settled_leads(ledger: Ledger, leads: [Lead]) {
  proved require leads.all_distinct(lead => lead.id)

  claim succeeds == has_leads_for(ledger.entries, leads)

  var positions = Map<LeadId, Size>()
  for at, lead in leads {
    invariant every i in 0..at { positions.get(leads[i].id) == i }
    invariant every id, i in positions { i < at and leads[i].id == id }

    positions[lead.id] = at
  }

  for id, entry in ledger.entries {
    lead = leads[positions.get(id) else fail AlteredInquiry { lead: id }]
    if lead.counts_toward.partner != entry.partner or lead.received != entry.received {
      fail AlteredInquiry { lead: id }
    }
  }
}

fn find_changes(ledger: Ledger, leads: [Lead], standings: [Standing]) -> Map<LeadId, Change> {
  proved require leads.all_distinct(lead => lead.id) and standings.size == leads.size

  claim every id, _ in result {
    any lead in leads { lead.id == id }
  }

  claim every i, lead in leads {
    is_change_for(result.get(lead.id), ledger.entries, lead, standings[i])
  }

  var changes = Map<LeadId, Change>()
  for at, lead in leads {
    invariant every id, _ in changes {
      any i in 0..at { leads[i].id == id }
    }

    invariant every i in 0..at {
      is_change_for(changes.get(leads[i].id), ledger.entries, leads[i], standings[i])
    }

    was: Standing? = ledger.entries.get(lead.id)?.standing
    if was == standings[at] { continue }
    changes[lead.id] = Change {
      partner: lead.counts_toward.partner,
      received: lead.received,
      was,
      now: standings[at],
    }
  }

  changes
}
