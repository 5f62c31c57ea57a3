// The ledger as it's saved.
pub module

import json { Json }
import ./ledger { Ledger, LedgerError }
import ./payouts { is_next_payout, is_next_refund }
import ./statement { Statement, TooLarge }
import ./transfer { Transfer }

// Where these leave each lead and each partner is worked out again as they're read.
data SavedLedger {
  statements: List<Statement>,
  // None if every statement was paid by hand and that's all, as in a ledger from before payouts.
  transfers: List<List<Transfer>>? = none,
}

SavedLedger is Json { is_saved = true }

fn paid_by_hand(statement: Statement) -> List<Transfer> { [:by_hand(statement.adjustments)] }

pub fn encode_ledger(ledger: Ledger) -> Text {
  is_all_by_hand = ledger.transfers == ledger.statements.map(paid_by_hand)
  json.encode(SavedLedger {
    statements: ledger.statements,
    transfers: if is_all_by_hand { none } else { ledger.transfers },
  }) + "\n"
}

// Fails with a LedgerError if a statement or a transfer contradicts what came before it.
pub fn decode_ledger(saved: [u8]) -> Ledger fails json.Error | LedgerError | TooLarge {
  SavedLedger { statements, transfers } = json.decode_saved<SavedLedger>(saved)
  lists = transfers else statements.map(paid_by_hand)
  if lists.size != statements.size { fail LedgerError.misplaced_transfers }
  var ledger = Ledger.new()
  for at, statement in take statements {
    day = statement.day
    ledger.record(statement)
    for transfer in lists[at] {
      if not is_next_transfer(transfer, ledger) { fail LedgerError.wrong_transfer(day) }
      ledger.add_transfer(transfer)
    }
  }

  ledger
}

// Whether this transfer could have been the next to be recorded.
fn is_next_transfer(transfer: Transfer, ledger: Ledger) -> Bool {
  match transfer {
    // Those that were paid by hand are the first statements, with nothing else between them.
    :by_hand(amounts) => amounts == ledger.statements.last()?.adjustments
      and ledger.transfers.last_items(2) is [[]] | [[:by_hand(_)], []]
    :payout(payout) => is_next_payout(payout, ledger)
    :refund(refund) => is_next_refund(refund, ledger)
  }
}
