// One partner's side of the ledger, with nothing in it about any other.
pub module

import time { Date }
import ./lead { LeadId }
import ./ledger { Entries, Ledger }
import ./payouts { PayoutError, check_partner }
import ./replay { Standing }
import ./statement { Statement }
import ./transfer { Cents, Transfer }

pub data Account { partner: Text, lines: List<Line> }

// `balance` is what the company owes the partner after this line.
pub data Line { day: Date, item: Item, amount: Cents, balance: Cents }

pub type Item = lead(id: LeadId, now: Standing) | by_hand | payout | refund | brought_forward

// What a duplicate names in place of a lead that isn't the partner's own.
pub const hidden_lead: LeadId = "another partner's lead"

// Returns the partner's lead changes, payouts and refunds, in the order that they were recorded.
// Those from before `from` are replaced by one line.
pub fn account(ledger: Ledger, partner: Str, from: Date? = none) -> Account fails PayoutError {
  check_partner(ledger, partner)
  var lines = List<Line>()
  for at, statement in ledger.statements {
    add_changes(edit lines, statement, ledger.entries, partner)
    add_transfers(edit lines, ledger.transfers[at], statement.day, partner)
  }

  if from is some(day) { lines = bring_forward(lines, day) }
  Account { partner, lines }
}

fn add_changes(edit lines: List<Line>, statement: Statement, entries: Entries, partner: Str) {
  for id, change in statement.changes {
    if change.partner != partner { continue }
    item = Item.lead(id, as_seen_by(partner, change.now, entries))
    add_line(edit lines, statement.day, item, change.amount().units)
  }
}

fn as_seen_by(partner: Str, standing: Standing, entries: Entries) -> Standing {
  :duplicate(of) = standing.verdict else return standing
  if entries.get(of) is some(entry) and entry.partner == partner { return standing }
  Standing { ..standing, verdict: :duplicate(hidden_lead) }
}

fn add_transfers(edit lines: List<Line>, transfers: [Transfer], day: Date, partner: Str) {
  for transfer in transfers {
    sent: Cents = transfer.amount_for(partner).units
    if sent != 0 { add_line(edit lines, day, item_for(transfer), -sent) }
  }
}

fn item_for(transfer: Transfer) -> Item {
  match transfer {
    :by_hand(_) => :by_hand
    :payout(_) => :payout
    :refund(_) => :refund
  }
}

fn add_line(edit lines: List<Line>, day: Date, take item: Item, amount: Cents) {
  lines.push(Line { day, item, amount, balance: balance_after(lines) + amount })
}

fn balance_after(lines: [Line]) -> Cents { lines.last()?.balance else 0 }

fn bring_forward(lines: [Line], day: Date) -> List<Line> {
  first_kept = lines.find_where(line => line.day >= day) else lines.size
  balance = balance_after(lines[..first_kept])
  [Line { day, item: :brought_forward, amount: balance, balance }] + lines[first_kept..]
}
