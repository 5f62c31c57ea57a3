// Commands that record their work, and then can't print it.
import server/scenarios { run_command, start_command }
import ../main { expect_prints, warned, with_ledger }
import ./books/example { example_books, first_report, first_warnings }
import ./books/holdbacks { first_payout, first_settlement, with_earnings }

test "a settlement whose output is lost is still in the history" with scenarios {
  with_ledger(example_books, () => {
    process = start_command("settle books --on 2026-02-01")
    process.close_output()
    expect process.wait_for_exit(1m) == 3
    expect process.stderr().ends_with(warned("", first_warnings).stderr)
    expect_prints("history books", first_report)
  })
}

test "a payout whose output is lost is in the history, and isn't sent again" with scenarios {
  with_earnings(() => {
    process = start_command("payout books")
    process.close_output()
    expect process.wait_for_exit(1m) == 3
    expect run_command("payout books").exit_code == 0
    expect_prints("history books", "{first_settlement}\n{first_payout}")
  })
}
