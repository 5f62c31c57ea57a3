// The folder in which the command finds the books, and keeps its ledger.
import csv { Csv }
import io
import json
import ./books { Books, Extension, Inquiry, Merge, Rejection }
import ./ledger { Ledger }
import ./saving { decode_ledger, encode_ledger }
import ./terms { Terms }

pub data BadFile { name: Text, reason: Text }

pub data NoLedger {}

NoLedger is Shown {
  fn text(self) -> LogLine {
    "no ledger.json: restore the file, or run `start` if these books have never been settled"
  }
}

pub data AlreadyStarted {}

AlreadyStarted is Shown {
  fn text(self) -> LogLine { "there's already a ledger.json, so it was left as it is" }
}

// Every file but extensions.csv has to be there, since taking a misnamed one as empty would pay for
// rejected leads.
pub fn read_books(folder: Path) -> Books {
  Books {
    terms: read_terms(folder),
    inquiries: read_rows<Inquiry>(folder, "inquiries.csv"),
    rejections: read_rows<Rejection>(folder, "rejections.csv"),
    merges: read_rows<Merge>(folder, "merges.csv"),
    extensions: read_extensions(folder),
  }
}

// A link that leads nowhere exists, so it's reported as a file that can't be read.
fn read_extensions(folder: Path) -> List<Extension> {
  if not io.exists("{folder}/extensions.csv") { return [] }
  read_rows<Extension>(folder, "extensions.csv")
}

pub fn read_terms(folder: Path) -> Terms {
  json.decode_strict<Terms>(io.read("{folder}/terms.json")) catch json.Error(e) {
    fail BadFile { name: "terms.json", reason: "{e}" }
  }
}

fn read_rows<T: Csv + Owned>(folder: Path, name: Str) -> List<T> {
  text = io.read_text("{folder}/{name}")
  csv.decode<T>(text, ',') catch e { fail BadFile { name, reason: "{e}" } }
}

// Even a damaged ledger is kept, since it may be the only record of what's been paid.
pub fn start_ledger(folder: Path) {
  claim never uses files except [io.save_new]

  saved = encode_ledger(Ledger.new())
  io.save_new("{folder}/ledger.json", saved) catch io.Error { reason: :exists, .. } {
    fail AlreadyStarted {}
  }
}

pub fn read_ledger(folder: Path) -> Ledger { parse_ledger(io.read("{folder}/ledger.json")) }

// Saves all of the change or none of it. Other runs wait their turn, so no lead is paid by two.
pub fn change_ledger<E>(folder: Path, change: fn(edit Ledger) fails E) {
  claim never uses files except [files.read, io.update]

  io.update("{folder}/ledger.json", contents => {
    // Taking a lost ledger for an empty one would pay every lead afresh.
    claim if contents is none { fails }

    var ledger = parse_ledger(contents else fail NoLedger {})
    change(edit ledger)
    encode_ledger(ledger).into_bytes()
  })
}

fn parse_ledger(saved: [u8]) -> Ledger {
  decode_ledger(saved) catch e { fail BadFile { name: "ledger.json", reason: "{e}" } }
}
