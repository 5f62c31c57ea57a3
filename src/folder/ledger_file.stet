// Keeps the ledger in its file, and guards it against being lost, replaced or half saved.
import io
import ../ledger { Ledger }
import ../saving { decode_ledger, encode_ledger }
import ./bad_file { BadFile }

pub data NoLedger {}

NoLedger is Shown {
  fn text(self) -> LogLine {
    "no ledger.json: restore the file, or run `start` if these books have never been settled"
  }
}

pub data AlreadyStarted {}

AlreadyStarted is Shown {
  fn text(self) -> LogLine { "there's already a ledger.json, so it was left as it is" }
}

// A save failed, but perhaps only after the new ledger had taken its place.
pub data MaybeSaved { cause: io.Error }

// Even a damaged ledger is kept, since it may be the only record of what's been paid.
pub fn start_ledger(folder: Path) {
  claim never uses files except [files.read, io.save_new]

  path: Path = "{folder}/ledger.json"

  // Looking first keeps a folder that can't be read from passing for a save that may have worked.
  if io.exists(path) { fail AlreadyStarted {} }
  io.save_new(path, encode_ledger(Ledger.new())) catch io.Error(cause) {
    if cause.reason is :exists { fail AlreadyStarted {} }
    if io.exists(path) catch _ { true } { fail MaybeSaved { cause } }
    fail cause
  }
}

pub fn read_ledger(folder: Path) -> Ledger { parse_ledger(io.read("{folder}/ledger.json")) }

// Saves all of the change or none of it, and returns what `change` does. Other runs wait their
// turn, so no lead is paid by two.
pub fn change_ledger<T: Owned, E>(folder: Path, change: fn(edit Ledger) -> T fails E) -> T {
  claim never uses files except [files.read, io.update]

  var outcome: T? = none
  var count_before: Int? = none  // This is none until there's something to save.
  io.update("{folder}/ledger.json", contents => {
    // Taking a lost ledger for an empty one would pay every lead afresh.
    claim if contents is none { fails }

    var ledger = parse_ledger(contents else fail NoLedger {})
    count = record_count(ledger)
    outcome = change(edit ledger)
    if record_count(ledger) != count { count_before = count }
    encode_ledger(ledger).into_bytes()
  }) catch io.Error(cause) {
    // The error doesn't say how far the save got. A full disk can fail its first step or its last.
    if count_before is some(count) and may_have_grown(folder, count) { fail MaybeSaved { cause } }
    fail cause
  }

  outcome else panic("an update that succeeds has made its change")
}

// Every change to a ledger adds a statement or a transfer.
fn record_count(ledger: Ledger) -> Int {
  ledger.statements.size + ledger.transfers.sum(list => list.size)
}

fn may_have_grown(folder: Path, count_before: Int) -> Bool {
  record_count(read_ledger(folder) catch _ { return true }) != count_before
}

fn parse_ledger(saved: [u8]) -> Ledger {
  decode_ledger(saved) catch e { fail BadFile { name: "ledger.json", reason: "{e}" } }
}
