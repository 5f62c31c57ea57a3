// Starting a ledger, and what the commands do with one that's missing, damaged or restored.
import server/scenarios {
  DiskFault, move_clock, read_file, remove_file, run_command, set_disk_fault, write_file,
}
import ../main {
  already_started, expect_prints, refusal, saved_ledger, started, with_books, with_ledger,
}
import ../saving { decode_ledger }
import ./books/example { example_books, settle_january }
import ./books/holdbacks { acme_refund, first_settlement, pay_out_twice, with_earnings }
import ./books/plain { both_paid, two_lead_books, with_two_leads }

test "start saves an empty ledger, and doesn't read the books" with scenarios {
  with_books(example_books, () => {
    write_file("books/terms.json", "damaged")
    expect_prints("start books", started)
    expect read_file("books/ledger.json") == `{"statements":[]}` + "\n"
    expect_prints("history books", "")
  })
}

test "start leaves any ledger as it is, even on a full disk" with scenarios {
  (saved, fault) = (each(`{"statements": []}`, "", "damaged"), each(DiskFault.ok, DiskFault.full))
  with_books(example_books, () => {
    write_file("books/ledger.json", saved)
    set_disk_fault(fault, optional: true)
    expect run_command("start books") == already_started
    expect read_file("books/ledger.json") == saved
  })
}

test "a missing ledger is never taken for an empty one" with scenarios {
  with_ledger(example_books, () => {
    settle_january()
    remove_file("books/ledger.json")
    expect run_command("settle books") == refusal(
      2,
      "no ledger.json: restore the file, or run `start` if these books have never been settled",
    )
    expect read_file("books/ledger.json") is none
  })
}

test "a ledger that can't be read is never taken for an empty one" with scenarios {
  command = each("settle", "preview", "history")
  with_books(example_books, () => {
    write_file("books/ledger.json/inside", "")
    result = run_command("{command} books")
    expect result.exit_code == 2 and result.stdout == "" and result.stderr.contains("ledger.json")
  })
}

test "a damaged ledger is never taken for an empty one" with scenarios {
  command = each("settle", "preview", "history")
  with_books(example_books, () => {
    write_file("books/ledger.json", "")
    result = run_command("{command} books")
    expect result.exit_code == 2 and result.stderr.starts_with("leads: ledger.json: ")
    expect read_file("books/ledger.json") == ""
  })
}

test "a folder that's missing has no history" with scenarios {
  with_books(example_books, () => {
    expect run_command("history other") == refusal(2, `"other/ledger.json": no such file or folder`)
  })
}

type Action = start | settle | preview | history | lose_ledger | damage_ledger | wait_a_week

// Runs a command, and checks what it does to the ledger's file.
fn expect_keeps_ledger(command: Str) {
  before = read_file("books/ledger.json")
  result = run_command("{command} books")
  after = read_file("books/ledger.json")
  if before is none {
    expect (after is not none) == (command == "start")
    expect result.exit_code == if command is "start" | "preview" { 0 } else { 2 }
  } else if command == "settle" and result.exit_code == 0 {
    (was, now) = (decode_ledger(before else "").statements, saved_ledger().statements)
    expect now.first_items(was.size) == was
  } else {
    expect after == before
  }
}

test "only start creates a ledger, and nothing replaces one" (actions: [Action; 16])
    with scenarios {
  with_books(
    example_books,
    () => for action in actions {
      match action {
        :start | :settle | :preview | :history => expect_keeps_ledger(action.name)
        :lose_ledger => remove_file("books/ledger.json")
        :damage_ledger => write_file("books/ledger.json", "damaged")
        :wait_a_week => move_clock(24h * 7)
      }
    },
  )
}

// This and the next follow README.md's steps for a ledger that's out of date.
test "a restored ledger is caught up by repeating what it lacks" with scenarios {
  with_earnings(() => {
    backup = read_file("books/ledger.json") else panic("it has settled")
    pay_out_twice()
    expect_prints("refund books acme 50", acme_refund)
    lost = saved_ledger()

    write_file("books/ledger.json", backup)
    expect_prints("history books", first_settlement)
    pay_out_twice()
    expect_prints("refund books acme 50", acme_refund)
    expect saved_ledger() == lost
  })
}

test "if a repeated payout records more than was sent, a refund evens it out" with scenarios {
  with_two_leads(() => {
    backup = read_file("books/ledger.json") else panic("it was started")
    expect_prints("settle books --on 2026-02-01", both_paid)
    expect run_command("payout books").stdout.contains("acme      80.00  0.00  0.00   80.00")

    write_file("books/ledger.json", backup)
    write_file("books/inquiries.csv", "{two_lead_books.inquiries}A3,acme,cy,2026-01-20T09:00:00Z\n")
    for command in ["settle books --on 2026-02-01", "payout books"] {
      expect run_command(command).exit_code == 0
    }

    expect run_command("payout books --dry-run").stdout.contains("acme     120.00  120.00")
    expect run_command("refund books acme 40").exit_code == 0
    expect run_command("payout books").stdout.contains("acme     120.00  80.00  0.00   40.00")
  })
}
