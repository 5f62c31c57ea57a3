// Keeps the ledger in its file, and guards it against being lost, replaced or half saved.
import io
import ../ledger { Ledger }
import ../saving { decode_ledger, encode_ledger }
import ./bad_file { BadFile }

const file_name = "ledger.json"

// This can't use `file_name`, which would count as data. A ledger that's a link to another file in
// the folder then couldn't be saved.
fn ledger_path(folder: Path) -> Path { "{folder}/ledger.json" }

pub data NoLedger {}

NoLedger is Shown {
  fn text(self) -> LogLine {
    "no {file_name}: restore the file, or run `start` if these books have never been settled"
  }
}

pub data AlreadyStarted {}

AlreadyStarted is Shown {
  fn text(self) -> LogLine { "there's already a {file_name}, so it was left as it is" }
}

// A save failed, but perhaps only after the new ledger had taken its place.
pub data MaybeSaved { cause: io.Error }

// Even a damaged ledger is kept, since it may be the only record of what's been paid.
pub fn start_ledger(folder: Path) {
  claim never uses files except [files.read, io.save_new]

  path = ledger_path(folder)

  // Looking first keeps a folder that can't be read from passing for a save that may have worked.
  if io.exists(path) { fail AlreadyStarted {} }
  io.save_new(path, encode_ledger(Ledger.new())) catch io.Error(cause) {
    if cause.reason is :exists { fail AlreadyStarted {} }
    fail_save(cause, is_as_before: () => not io.exists(path))
  }
}

pub fn read_ledger(folder: Path) -> Ledger { parse_ledger(io.read(ledger_path(folder))) }

// Saves all of the change or none of it, and returns what `change` does. Other runs wait their
// turn, so no lead is paid by two.
pub fn change_ledger<T: Owned, E>(folder: Path, change: fn(edit Ledger) -> T fails E) -> T {
  claim never uses files except [files.read, io.update]

  var outcome: T? = none
  var has_added = false, count_before = 0
  io.update(ledger_path(folder), contents => {
    // Taking a lost ledger for an empty one would pay every lead afresh.
    claim if contents is none { fails }

    var ledger = parse_ledger(contents else fail NoLedger {})
    count = record_count(ledger)
    outcome = change(edit ledger)
    if record_count(ledger) != count { (has_added, count_before) = (true, count) }
    encode_ledger(ledger).into_bytes()
  }) catch io.Error(cause) {
    if not has_added { fail cause }
    fail_save(cause, is_as_before: () => record_count(read_ledger(folder)) == count_before)
  }

  outcome else panic("an update that succeeds has made its change")
}

// The error doesn't say how far a save got, since a full disk can fail its first step or its last.
// So the save may have worked, unless a second look finds the ledger as it was.
fn fail_save<E>(cause: io.Error, is_as_before: fn() -> Bool fails E) -> never {
  if is_as_before() catch _ { false } { fail cause }
  fail MaybeSaved { cause }
}

// Every change to a ledger adds a statement or a transfer.
fn record_count(ledger: Ledger) -> Int {
  ledger.statements.size + ledger.transfers.sum(list => list.size)
}

fn parse_ledger(saved: [u8]) -> Ledger {
  decode_ledger(saved) catch e { fail BadFile { name: file_name, reason: "{e}" } }
}
