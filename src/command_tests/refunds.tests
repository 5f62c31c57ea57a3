// What `refund` records, and when it's refused.
import server/scenarios { read_file, run_command }
import ../main { expect_prints, refusal }
import ./books/holdbacks { acme_refund, first_payout, pay_out_twice, second_payout, with_earnings }

test "a refund takes the last settlement's date, and its place in the history" with scenarios {
  amount = each("50.00", "50.0", "50")
  with_earnings(() => {
    pay_out_twice()
    expect_prints("refund books acme {amount}", acme_refund)
    third = run_command("settle books").stdout
    expect run_command("history books").stdout.ends_with("{second_payout}\n{acme_refund}\n{third}")
  })
}

test "a refund's amount is positive, with at most two decimals" with scenarios {
  amount = each("0", "0.00", "-1", "0.001", "1.000", "1e1", "1,00", "ten", ".", "1".repeat(30))
  with_earnings(() => {
    expect_prints("payout books", first_payout)
    saved = read_file("books/ledger.json")
    result = run_command("refund books acme {amount}")
    expect result.exit_code == 2 and result.stderr.contains("at most two decimals")
    expect read_file("books/ledger.json") == saved
  })
}

test "a refund is refused for more than was paid, or an unknown partner" with scenarios {
  with_earnings(() => {
    expect_prints("payout books", first_payout)
    saved = read_file("books/ledger.json")
    expect run_command("refund books acme 108.11")
      == refusal(1, "the refund is more than partner acme has been paid")
    expect run_command("refund books Acme 1") == refusal(1, "partner Acme is in no settlement")
    expect read_file("books/ledger.json") == saved
  })
}
