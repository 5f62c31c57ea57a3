// The statements that have been issued, where they leave each lead, and the money that has moved.
pub module

import time { Date }
import ./books { Arrival }
import ./lead { LeadId, Payment }
import ./replay { Standing }
import ./statement { Change, Statement, TooLarge, add_up, cents_gained, totals_fit }
import ./terms { PartnerId }
import ./transfer { Cents, Transfer, cents_moved }

pub data Entry { partner: PartnerId, received: Arrival, standing: Standing }
pub type Entries = Map<LeadId, Entry>

pub type Ledger {
  pub readonly entries: Entries = Map(),
  pub readonly statements: List<Statement> = [],
  // For each statement, the transfers that were recorded between it and the next.
  pub readonly transfers: List<List<Transfer>> = [],
  paid: Map<PartnerId, Cents> = Map(),
}
  claim @transfers.size == @statements.size

  // What a partner has been paid is just what its transfers add up to.
  claim every partner: PartnerId {
    (@paid.get(partner) else 0) == @transfers.sum(list => cents_moved(list, partner))
  }

  // A partner's adjustments add up to the payments that stand.
  claim every partner: PartnerId {
    cents_earned(@entries, partner) == @statements.sum(issued => cents_adjusted(issued, partner))
  }

  // Each adjustment is the total of its partner's changes, and a lead never changes partner.
  claim every issued in @statements {
    every partner: PartnerId {
      cents_adjusted(issued, partner) == cents_gained(issued.changes.values(), partner)
    }
  }

  claim every issued in @statements {
    every id, change in issued.changes { @entries.get(id)?.partner == change.partner }
  }

  // Time never goes back, so a payment that's past dispute stays so.
  claim every i in 1..@statements.size { @statements[i - 1].day <= @statements[i].day }

  // What a partner has earned for good never shrinks, and is part of what it has earned.
  claim every method {
    every partner: PartnerId {
      (old self).cents_for_good(partner)
        <= @cents_for_good(partner)
        <= cents_earned(@entries, partner)
    }
  }

// What the partner has earned that's past dispute as of the last settlement.
pub spec fn Ledger.cents_for_good(self, partner: PartnerId) -> Int {
  last = @statements.last() else return 0
  cents_final(@entries, partner, last.day)
}

// The total of the partner's payments that stand. A payout shows it as Earned.
pub spec fn cents_earned(entries: Entries, partner: PartnerId) -> Int {
  entries.values().sum(entry => cents_for(entry, partner))
}

// The old name of `cents_earned`, kept only because other programs' claims may use it.
pub spec fn cents_paid(entries: Entries, partner: PartnerId) -> Int {
  cents_earned(entries, partner)
}

pub spec fn cents_for(entry: Entry, partner: PartnerId) -> Int {
  if entry.partner == partner { entry.standing.payment?.amount.units else 0 } else { 0 }
}

// The total of the partner's payments that are past dispute on `day`.
pub spec fn cents_final(entries: Entries, partner: PartnerId, day: Date) -> Int {
  entries.values()
    .sum(entry => if entry.standing.payment is some(payment) and payment.deadline < day {
      cents_for(entry, partner)
    } else {
      0
    })
}

pub spec fn cents_adjusted(statement: Statement, partner: PartnerId) -> Int {
  statement.adjustments.get(partner)?.units else 0
}

// Whether making these changes to the entries `before` gives the entries `after`.
pub spec fn leads_to(before: Entries, changes: Map<LeadId, Change>, after: Entries) -> Bool {
  every id: LeadId {
    after.get(id)
      == if changes.get(id) is some(change) { entry_after(change) } else { before.get(id) }
  }
}

pub type LedgerError =
  | before_last_settlement(Date)
  | does_not_follow(LeadId)
  | past_dispute(LeadId)
  | wrong_adjustments(Date)
  | wrong_transfer(Date)
  | misplaced_transfers

LedgerError is Shown {
  fn text(self) -> LogLine {
    match self {
      :before_last_settlement(last) => "the ledger is already settled up to {last}"
      :does_not_follow(id) => "a change to lead {id} doesn't follow from the statements before it"
      :past_dispute(id) => "a statement changes the payment for lead {id} after its deadline"
      :wrong_adjustments(day) => "the adjustments of {day} aren't the totals of its changes"
      :wrong_transfer(day) => "a payout or refund of {day} contradicts what came before it"
      :misplaced_transfers => "there isn't one list of payouts and refunds for each statement"
    }
  }
}

pub fn Ledger.new() -> Ledger { Ledger {} }

pub fn Ledger.payment_for(self, id: LeadId) -> Payment? { @entries.get(id)?.standing.payment }

// All that the partner has been sent, less what came back. A payout shows it as Paid.
pub fn Ledger.paid_to(self, partner: Str) -> Cents {
  claim every id: PartnerId {
    if id == partner { result == @transfers.sum(list => cents_moved(list, id)) }
  }

  @paid.get(partner) else 0
}

// A partner is in a settlement if it had a contract then, even with no leads.
pub fn Ledger.has_partner(self, partner: Str) -> Bool {
  @statements.any(statement => statement.adjustments.has(partner))
}

// Whether a statement follows from those before it.
pub spec fn Ledger.accepts(self, statement: Statement) -> Bool {
  not (@statements.last() is some(last) and statement.day < last.day)
    and every id, change in statement.changes {
      starts_from(change, @entries.get(id))
        and not alters_final_payment(change, statement.day)
        and statement.adjustments.has(change.partner)
    }
    and totals_fit(statement.changes.values())
    and every partner: PartnerId {
      cents_adjusted(statement, partner) == cents_gained(statement.changes.values(), partner)
    }
}

// Adds a statement, if it follows from those before it. This is the only way to change an entry. It
// knows nothing of caps or periods, so it's just for `settle`, and for reading a saved ledger back.
internal fn Ledger.record(edit self, take statement: Statement) fails LedgerError | TooLarge {
  claim succeeds == (old self).accepts(old statement)
  claim if fails { identical(self, old self) }
  claim if succeeds { identical(@statements, old @statements + [old statement]) }
  claim if succeeds { identical(@transfers, old @transfers + [[]]) }
  claim if succeeds { leads_to(old @entries, (old statement).changes, @entries) }

  // A payment past its deadline is never taken back, whatever the statement says.
  claim every id, entry in old @entries {
    if entry.standing.payment is some(payment) and payment.deadline < (old statement).day {
      @entries.get(id) is some(kept)
        and kept.partner == entry.partner
        and kept.standing.payment == payment
    }
  }

  @check_day(statement.day)
  for id, change in statement.changes {
    if not starts_from(change, @entries.get(id)) { fail LedgerError.does_not_follow(id) }
    if alters_final_payment(change, statement.day) { fail LedgerError.past_dispute(id) }
  }

  if statement.adjustments != add_up(statement.adjustments.keys(), statement.changes) {
    fail LedgerError.wrong_adjustments(statement.day)
  }

  prove every partner: PartnerId {
    @cents_for_good(partner) <= cents_final(@entries, partner, statement.day)
  }

  apply(edit @entries, statement.changes)
  @statements.push(statement)
  @transfers.push([])
}

// Adds a transfer after the last statement.
internal fn Ledger.add_transfer(edit self, take transfer: Transfer) {
  require not @statements.is_empty()

  claim identical(@entries, old @entries) and identical(@statements, old @statements)
  claim every partner: PartnerId {
    @transfers.sum(list => cents_moved(list, partner))
      == (old @transfers).sum(list => cents_moved(list, partner))
        + (old transfer).amount_for(partner).units
  }

  partners = transfer.partners()
  for at, partner in partners {
    invariant every other: PartnerId {
      (@paid.get(other) else 0)
        == ((old @paid).get(other) else 0)
          + if partners[..at].has(other) { transfer.amount_for(other).units } else { 0 }
    }

    @paid.get_or_insert(partner, 0) += transfer.amount_for(partner).units
  }

  @transfers[@transfers.size - 1].push(transfer)
}

// Going back in time would reopen payments that were past dispute.
internal fn Ledger.check_day(self, day: Date) {
  if @statements.last() is some(last) and day < last.day {
    fail LedgerError.before_last_settlement(last.day)
  }
}

// Whether the change was made to this entry, or to a new lead if there's none.
internal fn starts_from(change: Change, entry: Entry?) -> Bool {
  entry == change.was.map(standing => Entry {
    partner: change.partner,
    received: change.received,
    standing,
  })
}

internal fn alters_final_payment(change: Change, day: Date) -> Bool {
  change.was?.payment is some(payment)
    and payment.is_past_dispute(day)
    and change.now.payment != payment
}

fn entry_after(change: Change) -> Entry {
  Entry { partner: change.partner, received: change.received, standing: change.now }
}

fn apply(edit entries: Entries, changes: Map<LeadId, Change>) {
  proved require every id, change in changes { starts_from(change, entries.get(id)) }

  claim leads_to(old entries, changes, entries)
  claim every partner: PartnerId {
    cents_earned(entries, partner)
      == cents_earned(old entries, partner) + cents_gained(changes.values(), partner)
  }

  claim every day: Date {
    if every _, change in changes { not alters_final_payment(change, day) } {
      every partner: PartnerId {
        cents_final(entries, partner, day) >= cents_final(old entries, partner, day)
      }
    }
  }

  for id, change in changes {
    invariant every day: Date {
      if every _, each in changes { not alters_final_payment(each, day) } {
        every partner: PartnerId {
          cents_final(entries, partner, day) >= cents_final(old entries, partner, day)
        }
      }
    }

    invariant every other: LeadId {
      entries.get(other)
        == if not _rest.has(other) and changes.get(other) is some(done) {
          entry_after(done)
        } else {
          (old entries).get(other)
        }
    }

    invariant every partner: PartnerId {
      cents_earned(entries, partner)
        == cents_earned(old entries, partner)
          + cents_gained(changes.values()[..changes.size - _rest.size()], partner)
    }

    entries[id] = entry_after(change)
  }
}
