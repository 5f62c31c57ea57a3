// What `payout` sends and records, and when it's refused.
import server/scenarios { read_file, remove_file, run_command, write_file }
import ../main { expect_prints, refusal, started, with_books }
import ./books/example { example_books }
import ./books/holdbacks {
  first_payout, first_settlement, pay_out_twice, second_payout, second_settlement, with_earnings,
}

test "each payout builds on the last, and the history repeats them under any terms" with scenarios {
  with_earnings(() => {
    pay_out_twice()
    write_file("books/terms.json", example_books.terms)
    reports = [first_settlement, first_payout, second_settlement, second_payout]
    expect_prints("history books", reports.join("\n"))
  })
}

test "a dry run saves nothing, and nor does a payout that sends nothing" with scenarios {
  with_earnings(() => {
    settled = read_file("books/ledger.json")
    expect_prints("payout books --dry-run", first_payout.replace("02-01", "02-01 (dry run)"))
    expect read_file("books/ledger.json") == settled
    expect_prints("payout books", first_payout)
    paid = read_file("books/ledger.json")
    expect run_command("payout books").stdout.contains("acme     120.12  108.10  12.02    0.00")
    expect read_file("books/ledger.json") == paid
  })
}

test "a payout reads only the terms and the ledger" with scenarios {
  with_earnings(() => {
    for name in ["inquiries", "rejections", "merges"] { remove_file("books/{name}.csv") }
    expect run_command("payout books --dry-run").exit_code == 0
    expect_prints("payout books", first_payout)
  })
}

test "a payout is refused for a partner with settled leads and no contract" with scenarios {
  command = each("payout books", "payout books --dry-run")
  with_earnings(() => {
    saved = read_file("books/ledger.json")
    write_file("books/terms.json", example_books.terms)
    expect run_command(command) == refusal(1, "partner core has settled leads, but no contract")
    expect read_file("books/ledger.json") == saved
  })
}

test "there's nothing to pay or show without a ledger, or before a settlement" with scenarios {
  command =
    each("payout books", "payout books --dry-run", "refund books acme 1", "account books acme")
  with_books(example_books, () => {
    result = run_command(command)
    expect result.exit_code == 2 and result.stdout == "" and result.stderr.contains("ledger.json")
    expect_prints("start books", started)
    expect run_command(command) == refusal(1, "nothing has been settled yet")
    write_file("books/ledger.json", "damaged")
    expect run_command(command).exit_code == 2 and read_file("books/ledger.json") == "damaged"
  })
}
