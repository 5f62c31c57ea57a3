// The library's main calls, which bring a ledger up to date with the books.
import time { Date }
import ./books { Books }
import ./lead { Lead, LeadId }
import ./ledger { Ledger }
import ./replay { Standing, replay }
import ./statement { Change, Statement, add_up }

// Without a settled lead's inquiry, its payment couldn't be held to its cap or its exclusion
// period.
pub data AlteredInquiry { lead: LeadId }

AlteredInquiry is Shown {
  fn text(self) -> LogLine {
    "lead {@lead} has been settled, but its inquiry is now missing or has another partner or time"
  }
}

// Settles everything that's known at the end of `day`, and returns the statement. It's safe to
// repeat, since a second settlement on one day is only recorded if it changes something.
pub fn settle(edit ledger: Ledger, books: Books, day: Date) -> Statement {
  claim if fails { identical(ledger, old ledger) }

  statement = preview(ledger, books, day)
  if statement.changes.is_empty() and ledger.statements.last()?.day == day { return statement }
  ledger.record(statement) catch e { panic("a new statement doesn't fit its ledger: {e}") }
  statement
}

// Returns the statement that `settle` would record.
pub fn preview(ledger: Ledger, books: Books, day: Date) -> Statement {
  ledger.check_day(day)
  leads = books.leads_on(day, id => ledger.payment_for(id))
  check_settled_leads(ledger, leads)
  standings = replay(leads, 24h * books.terms.exclusion_days, books.caps_for(leads), day)
  changes = find_changes(ledger, leads, standings)
  Statement { day, adjustments: add_up(books.terms.partners.keys().sorted(), changes), changes }
}

fn check_settled_leads(ledger: Ledger, leads: [Lead]) {
  var positions = Map<LeadId, Size>()
  for at, lead in leads { positions[lead.id] = at }
  for id, entry in ledger.entries {
    lead = leads[positions.get(id) else fail AlteredInquiry { lead: id }]
    if lead.counts_toward.partner != entry.partner or lead.received != entry.received {
      fail AlteredInquiry { lead: id }
    }
  }
}

fn find_changes(ledger: Ledger, leads: [Lead], standings: [Standing]) -> Map<LeadId, Change> {
  var changes = Map<LeadId, Change>()
  for at, lead in leads {
    was: Standing? = ledger.entries.get(lead.id)?.standing
    if was == standings[at] { continue }
    changes[lead.id] = Change {
      partner: lead.counts_toward.partner,
      received: lead.received,
      was,
      now: standings[at],
    }
  }

  changes
}
