// Ledgers that earlier versions of the program saved.
import server/scenarios { run_command, write_file }
import ../main { already_started, expect_prints, with_books }
import ./books/holdbacks { first_settlement, holdback_books, second_settlement, with_earnings }
import ./books/plain { plain_books, spelled_inquiries }

// The two settlements of the holdback books, as they were saved before there were payouts.
const ledger_paid_by_hand =
  `{"statements":[{"day":"2026-02-01","adjustments":{"acme":120.12,"bolt":25.00,"core":30.00},`
    + `"changes":{"A1":{"partner":"acme","received":"2026-01-05T09:00:00.000Z",`
    + `"now":{"verdict":"payable","payment":{"amount":40.04,"deadline":"2126-01-08"}}},`
    + `"B1":{"partner":"bolt","received":"2026-01-08T09:00:00.000Z",`
    + `"now":{"verdict":{"duplicate":"A1"}}},`
    + `"A2":{"partner":"acme","received":"2026-01-12T09:00:00.000Z",`
    + `"now":{"verdict":"payable","payment":{"amount":40.04,"deadline":"2126-01-08"}}},`
    + `"B2":{"partner":"bolt","received":"2026-01-20T09:00:00.000Z",`
    + `"now":{"verdict":"payable","payment":{"amount":25.00,"deadline":"2026-02-21"}}},`
    + `"B3":{"partner":"bolt","received":"2026-01-22T09:00:00.000Z",`
    + `"now":{"verdict":{"duplicate":"B2"}}},`
    + `"C1":{"partner":"core","received":"2026-01-25T09:00:00.000Z",`
    + `"now":{"verdict":"payable","payment":{"amount":30.00,"deadline":"2026-02-22"}}},`
    + `"A3":{"partner":"acme","received":"2026-01-27T09:00:00.000Z",`
    + `"now":{"verdict":"payable","payment":{"amount":40.04,"deadline":"2126-01-08"}}}}},`
    + `{"day":"2026-02-22","adjustments":{"acme":-80.08,"bolt":25.00,"core":30.00},`
    + `"changes":{"A1":{"partner":"acme","received":"2026-01-05T09:00:00.000Z",`
    + `"was":{"verdict":"payable","payment":{"amount":40.04,"deadline":"2126-01-08"}},`
    + `"now":{"verdict":"rejected"}},"B1":{"partner":"bolt","received":"2026-01-08T09:00:00.000Z",`
    + `"was":{"verdict":{"duplicate":"A1"}},`
    + `"now":{"verdict":"payable","payment":{"amount":25.00,"deadline":"2026-03-14"}}},`
    + `"A3":{"partner":"acme","received":"2026-01-27T09:00:00.000Z",`
    + `"was":{"verdict":"payable","payment":{"amount":40.04,"deadline":"2126-01-08"}},`
    + `"now":{"verdict":{"duplicate":"A2"}}},`
    + `"C2":{"partner":"core","received":"2026-02-10T09:00:00.000Z",`
    + `"now":{"verdict":"payable","payment":{"amount":30.00,"deadline":"2026-03-15"}}}}}]}`

const account_paid_by_hand = """
  Account of acme

  Date        Lead   Amount  Balance  Note
  2026-02-01  A1     +40.04    40.04  paid, deadline 2126-01-08
  2026-02-01  A2     +40.04    80.08  paid, deadline 2126-01-08
  2026-02-01  A3     +40.04   120.12  paid, deadline 2126-01-08
  2026-02-01        -120.12     0.00  paid by hand
  2026-02-22  A1     -40.04   -40.04  rejected
  2026-02-22  A3     -40.04   -80.08  duplicate of A2
  2026-02-22         +80.08     0.00  paid by hand

  """

test "settlements from before payouts were paid by hand, and later ones weren't" with scenarios {
  with_earnings(() => {
    write_file("books/ledger.json", ledger_paid_by_hand)
    expect_prints("account books acme", account_paid_by_hand)
    expect run_command("payout books").stdout.contains("acme      40.04  40.04   4.01    0.00")
    expect_prints("history books", "{first_settlement}\n{second_settlement}")

    write_file(
      "books/inquiries.csv",
      "{holdback_books.inquiries}A4,acme,flo,2026-02-24T09:00:00Z\n",
    )
    expect run_command("settle books --on 2026-02-24").exit_code == 0
    expect run_command("payout books").stdout.contains("acme      80.08  40.04   8.01   32.03")
    expect_prints(
      "account books acme",
      account_paid_by_hand
        + "2026-02-24  A4     +40.04    40.04  paid, deadline 2126-01-31\n"
        + "2026-02-24         -32.03     8.01  payout\n",
    )
  })
}

// As an earlier version saved it, when each spelling of Ann's address was paid.
const ledger_of_three_spellings =
  `{"statements":[{"day":"2026-02-01","adjustments":{"acme":40.00,"bolt":50.00},"changes":{`
    + `"A1":{"partner":"acme","received":"2026-01-05T09:00:00.000Z",`
    + `"now":{"verdict":"payable","payment":{"amount":40.00,"deadline":"2026-03-18"}}},`
    + `"B1":{"partner":"bolt","received":"2026-01-08T14:30:00.000Z",`
    + `"now":{"verdict":"payable","payment":{"amount":25.00,"deadline":"2026-02-21"}}},`
    + `"B2":{"partner":"bolt","received":"2026-01-09T10:00:00.000Z",`
    + `"now":{"verdict":"payable","payment":{"amount":25.00,"deadline":"2026-02-21"}}}}}]}`

test "spellings that were paid separately are resettled as after a merge" with scenarios {
  expected = """
    Settlement of 2026-02-15

    Lead  Partner  Received    Amount  Was                        Now
    B1    bolt     2026-01-08  -25.00  paid, deadline 2026-02-21  duplicate of A1
    B2    bolt     2026-01-09  -25.00  paid, deadline 2026-02-21  duplicate of A1

    Partner  Adjustment
    acme           0.00
    bolt         -50.00

    """
  books = plain_books("30", spelled_inquiries[..3])
  with_books(books, () => {
    write_file("books/ledger.json", ledger_of_three_spellings)
    expect run_command("start books") == already_started
    expect_prints("preview books --on 2026-02-15", expected)

    // Once bolt's payments are past dispute, it's acme's that goes, and after that none.
    expect run_command("preview books --on 2026-02-22").stdout
      .ends_with("acme         -40.00\nbolt           0.00\n")
    expect run_command("preview books --on 2026-03-19").stdout
      .ends_with("acme           0.00\nbolt           0.00\n")
  })
}
