// What the figures of a payout mean, in terms of the ledger's records. Only claims use these.
import time { Date }
import ./ledger { Entries, Entry, Ledger, cents_adjusted, cents_final, cents_earned }
import ./terms { PartnerId, Terms }
import ./transfer { Payout, PayoutRow, cents_moved }

pub spec fn earned(ledger: Ledger, partner: PartnerId) -> Int {
  ledger.statements.sum(issued => cents_adjusted(issued, partner))
}

pub spec fn paid(ledger: Ledger, partner: PartnerId) -> Int {
  ledger.transfers.sum(list => cents_moved(list, partner))
}

// The total of the partner's payments that can still be taken back on `day`.
pub spec fn open_total(entries: Entries, partner: PartnerId, day: Date) -> Int {
  entries.values().sum(entry => open_cents(entry, partner, day))
}

pub spec fn open_cents(entry: Entry, partner: PartnerId, day: Date) -> Int {
  payment = entry.standing.payment else return 0
  if entry.partner == partner and day <= payment.deadline { payment.amount.units } else { 0 }
}

// Whether `held` is this percentage of `total`, rounded up to a cent.
pub spec fn is_share(held: Int, percent: Int, total: Int) -> Bool {
  100 * (held - 1) < percent * total <= 100 * held
}

pub spec fn is_right_row(row: PayoutRow, earned: Int, paid: Int, open: Int) -> Bool {
  due = earned - paid - row.held.units
  row.earned.units == earned
    and row.paid.units == paid
    and is_share(row.held.units, row.terms.holdback_percent, open)
    and row.amount.units
      == (if due > 0 and due >= row.terms.minimum_payout.units { due } else { 0 })
    and row.balance.units == earned - paid - row.amount.units
}

// There's a row for each contract and no other, and each has the right figures under that contract.
pub spec fn is_right_payout(payout: Payout, ledger: Ledger, terms: Terms) -> Bool {
  ledger.statements.last()?.day == payout.day
    and (every partner, _ in payout.rows { terms.partners.has(partner) })
    and every partner, contract in terms.partners {
      payout.rows.get(partner) is some(row)
        and row.terms.holdback_percent == contract.holdback_percent
        and row.terms.minimum_payout == contract.minimum_payout
        and is_right_row(
          row,
          earned(ledger, partner),
          paid(ledger, partner),
          open_total(ledger.entries, partner, payout.day),
        )
    }
}

// Code that refused everything would pay nothing twice either, so this says when it may refuse.
pub spec fn can_pay_out(ledger: Ledger, terms: Terms) -> Bool {
  not ledger.statements.is_empty()
    and every _, entry in ledger.entries { terms.partners.has(entry.partner) }
}

// Whether Earned and Paid are both amounts that a payout can count.
pub spec fn can_count(earned: Int, paid: Int) -> Bool {
  earned <= Int.max_value() and 0 <= paid <= Int.max_value()
}

pub proof fn payments_are_open_or_final(entries: Entries, partner: PartnerId, day: Date) {
  claim cents_earned(entries, partner)
    == open_total(entries, partner, day) + cents_final(entries, partner, day)
}
