// The ledger as it's saved.
pub module

import json { Json }
import ./ledger { Ledger, LedgerError }
import ./statement { Statement, TooLarge }

// Only the statements are saved. Where they leave each lead is worked out again as they're read.
data SavedLedger { statements: List<Statement> }

SavedLedger is Json { is_saved = true }

pub fn encode_ledger(ledger: Ledger) -> Text {
  json.encode(SavedLedger { statements: ledger.statements }) + "\n"
}

// Fails with a LedgerError if the statements contradict each other.
pub fn decode_ledger(saved: [u8]) -> Ledger fails json.Error | LedgerError | TooLarge {
  SavedLedger { statements } = json.decode_saved<SavedLedger>(saved)
  var ledger = Ledger.new()
  for statement in take statements { ledger.record(statement) }
  ledger
}
