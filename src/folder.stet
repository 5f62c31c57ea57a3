// The folder in which the command finds the books, and keeps its ledger.
import csv { Csv }
import io
import json
import time { Date }
import ./books { Books, Extension, Inquiry, Merge, Rejection }
import ./ledger { Ledger }
import ./saving { decode_ledger, encode_ledger }
import ./terms { Terms }

pub data BadFile { name: Text, reason: Text }

pub data NoLedger {}

NoLedger is Shown {
  fn text(self) -> LogLine {
    "no ledger.json: restore the file, or run `start` if these books have never been settled"
  }
}

pub data AlreadyStarted {}

AlreadyStarted is Shown {
  fn text(self) -> LogLine { "there's already a ledger.json, so it was left as it is" }
}

// A save failed, but perhaps only after the new ledger had taken its place.
pub data MaybeSaved { cause: io.Error }

// Every file but extensions.csv has to be there, since taking a misnamed one as empty would pay for
// rejected leads.
pub fn read_books(folder: Path) -> Books {
  Books {
    terms: read_terms(folder),
    inquiries: read_rows<Inquiry>(folder, "inquiries.csv"),
    rejections: read_rows<Rejection>(folder, "rejections.csv"),
    merges: read_rows<Merge>(folder, "merges.csv"),
    extensions: read_extensions(folder),
  }
}

// A link that leads nowhere exists, so it's reported as a file that can't be read.
fn read_extensions(folder: Path) -> List<Extension> {
  if not io.exists("{folder}/extensions.csv") { return [] }
  read_rows<Extension>(folder, "extensions.csv")
}

pub fn read_terms(folder: Path) -> Terms {
  json.decode_strict<Terms>(io.read("{folder}/terms.json")) catch json.Error(e) {
    fail BadFile { name: "terms.json", reason: "{e}" }
  }
}

fn read_rows<T: Csv + Owned>(folder: Path, name: Str) -> List<T> {
  text = io.read_text("{folder}/{name}")
  header = csv.named_reader(text, ',') catch e { fail BadFile { name, reason: "{e}" } }

  // A row that's joined to the header would pass for extra columns, but every row has a date.
  if header.names.first_where(column => has_date(column)) is some(column) {
    reason: LogLine =
      "the column name {column} has a date in it, so the header may lack a line ending"
    fail BadFile { name, reason: "{reason}" }
  }

  csv.decode<T>(text, ',') catch e { fail BadFile { name, reason: "{e}" } }
}

const date_size = "2027-01-05".size

fn has_date(text: [u8]) -> Bool {
  for end in date_size..=text.size {
    if Date.parse(text[end - date_size..end]) is not none { return true }
  }

  false
}

// Even a damaged ledger is kept, since it may be the only record of what's been paid.
pub fn start_ledger(folder: Path) {
  claim never uses files except [files.read, io.save_new]

  path: Path = "{folder}/ledger.json"

  // Looking first keeps a folder that can't be read from passing for a save that may have worked.
  if io.exists(path) { fail AlreadyStarted {} }
  io.save_new(path, encode_ledger(Ledger.new())) catch io.Error(cause) {
    if cause.reason is :exists { fail AlreadyStarted {} }
    if io.exists(path) catch _ { true } { fail MaybeSaved { cause } }
    fail cause
  }
}

pub fn read_ledger(folder: Path) -> Ledger { parse_ledger(io.read("{folder}/ledger.json")) }

// Saves all of the change or none of it, and returns what `change` does. Other runs wait their
// turn, so no lead is paid by two.
pub fn change_ledger<T: Owned, E>(folder: Path, change: fn(edit Ledger) -> T fails E) -> T {
  claim never uses files except [files.read, io.update]

  var outcome: T? = none
  var count_before: Int? = none  // This is none until there's something to save.
  io.update("{folder}/ledger.json", contents => {
    // Taking a lost ledger for an empty one would pay every lead afresh.
    claim if contents is none { fails }

    var ledger = parse_ledger(contents else fail NoLedger {})
    count = record_count(ledger)
    outcome = change(edit ledger)
    if record_count(ledger) != count { count_before = count }
    encode_ledger(ledger).into_bytes()
  }) catch io.Error(cause) {
    // The error doesn't say how far the save got. A full disk can fail its first step or its last.
    if count_before is some(count) and may_have_grown(folder, count) { fail MaybeSaved { cause } }
    fail cause
  }

  outcome else panic("an update that succeeds has made its change")
}

// Every change to a ledger adds a statement or a transfer.
fn record_count(ledger: Ledger) -> Int {
  ledger.statements.size + ledger.transfers.sum(list => list.size)
}

fn may_have_grown(folder: Path, count_before: Int) -> Bool {
  record_count(read_ledger(folder) catch _ { return true }) != count_before
}

fn parse_ledger(saved: [u8]) -> Ledger {
  decode_ledger(saved) catch e { fail BadFile { name: "ledger.json", reason: "{e}" } }
}
