// Two runs of the command on one folder, at the same time.
import server/scenarios { check_concurrent, run_command, set_disk_fault, start_command }
import ../main { expect_prints, set_clock, with_books, with_ledger }
import ../samples { date }
import ./books/example { example_books, settle_january }
import ./books/extended { with_extensions }
import ./books/holdbacks { first_payout, with_earnings }

test "start takes turns with other runs" with scenarios {
  second = each("start books", "settle books --on 2026-02-01", "preview books --on 2026-02-01")
  with_books(example_books, () => check_concurrent("start books", second))
}

test "two runs at once act as if one ran after the other" with scenarios {
  second = each(
    "settle books --on 2026-02-01",
    "settle books --on 2026-02-15",
    "preview books --on 2026-02-15",
  )
  with_ledger(example_books, () => check_concurrent("settle books --on 2026-02-01", second))
}

test "a run that's held up past midnight goes by the new day" with scenarios {
  with_ledger(example_books, () => {
    settle_january()
    set_clock(date("2026-03-19").start_of_day() - 1s)
    set_disk_fault(:slow(2s))
    first = start_command("settle books --on 2026-02-02")
    scenarios.wait(500ms)
    expect run_command("settle books").stdout
      .ends_with("acme           0.00\nbolt           0.00\n")
    expect first.wait_for_exit(1m) == 0
  })
}

test "a payout takes turns with other runs" with scenarios {
  second = each("payout books", "payout books --dry-run", "settle books --on 2026-02-22")
  with_earnings(() => check_concurrent("payout books", second))
}

test "a refund takes turns with other runs" with scenarios {
  second = each("refund books acme 100", "payout books", "settle books --on 2026-02-22")
  with_earnings(() => {
    expect_prints("payout books", first_payout)
    check_concurrent("refund books acme 100", second)
  })
}

test "a settlement that extends a payment takes turns with a payout" with scenarios {
  with_extensions(() => {
    set_clock(date("2026-03-03").start_of_day() + 12h)
    check_concurrent("settle books --on 2026-03-03", "payout books")
  })
}
