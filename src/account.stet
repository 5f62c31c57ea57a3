// One partner's side of the ledger, with nothing in it about any other.
pub module

import time { Date }
import ./lead { LeadId }
import ./ledger { Entries, Ledger, cents_adjusted }
import ./payout_rules
import ./payouts { PayoutError, check_partner }
import ./replay { Standing }
import ./statement { Statement, cents_gained }
import ./terms { PartnerId }
import ./transfer { Cents, Transfer, cents_moved }

pub data Account { partner: PartnerId, lines: List<Line> }

// `balance` is what the company owes the partner after this line.
pub data Line { day: Date, item: Item, amount: Cents, balance: Cents }

pub type Item = lead(id: LeadId, now: Standing) | by_hand | payout | refund | brought_forward

// What a duplicate names in place of a lead that isn't the partner's own.
pub const hidden_lead: LeadId = "another partner's lead"

// Returns the partner's lead changes, payouts and refunds, in the order that they were recorded.
// Those from before `from` are replaced by one line.
pub fn account(ledger: Ledger, partner: Str, from: Date? = none) -> Account fails PayoutError {
  claim succeeds == ledger.has_partner(partner)
  claim if succeeds { result.partner == partner }

  // Rule 9. It names no other partner's lead, and it ends on the true balance.
  claim if succeeds {
    names_only_own_leads(result.lines, ledger.entries, result.partner)
  }

  claim if succeeds {
    (result.lines.last()?.balance else 0)
      == payout_rules.earned(ledger, result.partner) - payout_rules.paid(ledger, result.partner)
  }

  check_partner(ledger, partner)
  lines = all_lines(ledger, partner)
  Account { partner, lines: if from is some(day) { bring_forward(lines, day) } else { lines } }
}

spec fn names_only_own_leads(lines: [Line], entries: Entries, partner: PartnerId) -> Bool {
  every line in lines {
    if line.item is :lead(id, now) {
      entries.get(id)?.partner == partner
        and if now.verdict is :duplicate(of) {
          of == hidden_lead or entries.get(of)?.partner == partner
        } else {
          true
        }
    }
  }
}

fn all_lines(ledger: Ledger, partner: PartnerId) -> List<Line> {
  claim names_only_own_leads(result, ledger.entries, partner)
  claim balance_after(result)
    == payout_rules.earned(ledger, partner) - payout_rules.paid(ledger, partner)

  var lines = List<Line>()
  for at, statement in ledger.statements {
    add_changes(edit lines, statement, ledger.entries, partner)
    add_transfers(edit lines, ledger.transfers[at], statement.day, partner)
  }

  lines
}

fn add_changes(edit lines: List<Line>, statement: Statement, entries: Entries, partner: PartnerId) {
  proved require every id, change in statement.changes {
    entries.get(id)?.partner == change.partner
  }

  claim if names_only_own_leads(old lines, entries, partner) {
    names_only_own_leads(lines, entries, partner)
  }

  claim balance_after(lines)
    == balance_after(old lines) + cents_gained(statement.changes.values(), partner)

  for id, change in statement.changes {
    if change.partner != partner { continue }
    item = Item.lead(id, as_seen_by(partner, change.now, entries))
    add_line(edit lines, statement.day, item, change.amount().units)
  }
}

fn as_seen_by(partner: Str, standing: Standing, entries: Entries) -> Standing {
  :duplicate(of) = standing.verdict else return standing
  if entries.get(of) is some(entry) and entry.partner == partner { return standing }
  Standing { ..standing, verdict: :duplicate(hidden_lead) }
}

fn add_transfers(edit lines: List<Line>, transfers: [Transfer], day: Date, partner: PartnerId) {
  claim every line in lines { line.item is not :lead(_, _) or (old lines).has(line) }
  claim balance_after(lines) == balance_after(old lines) - cents_moved(transfers, partner)

  for transfer in transfers {
    sent: Cents = transfer.amount_for(partner).units
    if sent != 0 { add_line(edit lines, day, item_for(transfer), -sent) }
  }
}

fn item_for(transfer: Transfer) -> Item {
  match transfer {
    :by_hand(_) => :by_hand
    :payout(_) => :payout
    :refund(_) => :refund
  }
}

fn add_line(edit lines: List<Line>, day: Date, take item: Item, amount: Cents) {
  lines.push(Line { day, item, amount, balance: balance_after(lines) + amount })
}

fn balance_after(lines: [Line]) -> Cents { lines.last()?.balance else 0 }

fn bring_forward(lines: [Line], day: Date) -> List<Line> {
  first_kept = lines.find_where(line => line.day >= day) else lines.size
  balance = balance_after(lines[..first_kept])
  [Line { day, item: :brought_forward, amount: balance, balance }] + lines[first_kept..]
}
