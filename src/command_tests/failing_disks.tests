// What's saved, and what the exit code says of it, when the disk fails or the command is cut off.
import server/scenarios { DiskFault, check_all_or_nothing, read_file, run_command, set_disk_fault }
import ../main { expect_prints, refusal, with_books, with_ledger }
import ./books/example { example_books, settle_january }
import ./books/holdbacks { first_payout, with_earnings }

test "start says so if it can't save" with scenarios {
  with_books(example_books, () => {
    expect run_command("start other") == refusal(2, `"other/ledger.json": no such file or folder`)
    set_disk_fault(:full)
    expect run_command("start books") == refusal(2, `"books/ledger.json": the disk is full`)
    expect read_file("books/ledger.json") is none
  })
}

test "whatever fails, a new ledger is saved whole or not at all" with scenarios {
  with_books(example_books, () => check_all_or_nothing("start books", reads: ["history books"]))
}

test "whatever fails, a settlement is saved whole or not at all" with scenarios {
  with_ledger(example_books, () => {
    settle_january()
    check_all_or_nothing("settle books --on 2026-02-15", reads: ["history books"])
  })
}

test "whatever fails, a payout is saved whole or not at all" with scenarios {
  with_earnings(() => check_all_or_nothing("payout books", reads: ["history books"]))
}

// A second run can't record this one again, since it's more than half of what was paid.
test "whatever fails, a refund is saved whole or not at all" with scenarios {
  with_earnings(() => {
    expect_prints("payout books", first_payout)
    check_all_or_nothing("refund books acme 100", reads: ["history books"])
  })
}

const recording_commands: [Str] = [
  "start books",
  "settle books --on 2026-02-22",
  "payout books",
  "refund books acme 10",
]

// The scene starts where one of those commands has something to record.
fn with_work_for(command: Str, scene: fn()) {
  if command == "start books" { return with_books(example_books, scene) }
  with_earnings(() => {
    if command != "payout books" { expect_prints("payout books", first_payout) }
    scene()
  })
}

const look_first = "this may have been recorded, so look in `history` before trying again"

test "a command whose last sync fails says that it may have been recorded" with scenarios {
  command = each(recording_commands)
  with_work_for(command, () => {
    before = read_file("books/ledger.json")
    set_disk_fault(:error_after(1))
    result = run_command(command)
    expect read_file("books/ledger.json") != before
    expect result == refusal(3, `"books/ledger.json": the system reported an error; ` + look_first)
  })
}

// Kills and power cuts leave no exit code to go by, and the all-or-nothing tests have those.
test "whatever fails, the exit code is true to the ledger" with scenarios {
  command = each(recording_commands)
  with_work_for(command, () => {
    before = read_file("books/ledger.json")
    result = simulate(except: [:crash, :power_loss], () => run_command(command))
    is_visible = read_file("books/ledger.json") != before
    scenarios.power_loss()
    is_durable = read_file("books/ledger.json") != before
    match result.exit_code {
      0 => expect is_visible and is_durable
      1 | 2 => expect not is_visible and not is_durable
      else => expect result.exit_code == 3 and result.stderr.contains(look_first)
    }
  })
}

test "a save that's known to have recorded nothing exits 2" with scenarios {
  command = each(recording_commands)
  (fault, reason) = each(
    (DiskFault.full, "the disk is full"),
    (DiskFault.error_after(0), "the system reported an error"),
  )
  with_work_for(command, () => {
    before = read_file("books/ledger.json")
    set_disk_fault(fault)
    expect run_command(command) == refusal(2, `"books/ledger.json": ` + reason)
    expect read_file("books/ledger.json") == before
  })
}
