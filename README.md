# Rejected sales leads

A library, and a small command, that resettle what partners are paid for sales leads. Each
settlement replays every inquiry under the partners' prices, monthly caps and dispute deadlines, with
the rejections and merges known by then. It finds which leads lose or gain a payment, and issues an
adjustment for each partner. [NOTES.md](NOTES.md) has the rules, and the choices made where the spec
is silent.

## The command

    stet build -o tmp/leads
    cp -R example tmp/books
    tmp/leads settle tmp/books --on 2026-02-01
    tmp/leads settle tmp/books --on 2026-02-15

Between the two, A1 is rejected and A3 is merged with A2. So bolt's duplicate B1 becomes payable, and
pushes B2 over bolt's cap:

    Settlement of 2026-02-15

    Lead  Partner  Received    Amount  Was                        Now
    A1    acme     2026-01-05  -40.00  paid, deadline 2026-03-18  rejected
    B1    bolt     2026-01-08  +25.00  duplicate of A1            paid, deadline 2026-03-07
    B2    bolt     2026-01-20  -27.50  paid, deadline 2026-02-21  over the cap
    A3    acme     2026-01-27  -40.00  paid, deadline 2026-03-18  duplicate of A2

    Partner  Adjustment
    acme         -80.00
    bolt          -2.50

The company owes a positive adjustment, and is owed a negative one. Without `--on`, the day is today.
`preview` takes the same arguments and saves nothing, and `history FOLDER` prints every settlement.

| File in the folder | What it holds |
|-|-|
| terms.json | `exclusion_days`, and each partner's `dispute_days`, `prices` and optional `caps`. A price or a cap holds from its date or month until the next, and a cap of `null` lifts it |
| inquiries.csv | `lead,partner,prospect,received`, where `received` is an RFC 3339 time |
| rejections.csv | `lead,on` |
| merges.csv | `lead,same_as,on`, naming two leads from one prospect |
| ledger.json | Every statement so far, which `settle` writes. Keep it, or every lead is paid afresh |

The exit code is 1 if the settlement is refused, 2 for a bad argument or a file that can't be read or
saved, and 3 if the output was lost. A million inquiries take about 5 seconds and 2 GB to settle.

## The library

It's all of src/ but main.stet and folder.stet, and it uses no files and no clock. From a module in src/:

```stet
import time { Date }
import ./books { Books, Rejection }
import ./ledger { Ledger }
import ./resettle { settle }

pub fn reject(edit books: Books, edit ledger: Ledger, lead: Str, today: Date) {
  books.rejections.push(Rejection { lead, on: today })
  statement = settle(edit ledger, books, today)
  for partner, amount in statement.adjustments { Console.print("{partner} {amount}") }
}
```

Start with `Ledger.new()`, and keep it with `saving.encode_ledger` and `saving.decode_ledger`.
`resettle.preview` changes nothing, and `report.report` writes a statement as above.

## What's proved

Of the replay (src/replay.stet), for any leads, caps and period that it's given:
- A prospect is paid for twice within an exclusion period only if both payments are past dispute.
- A payment past its deadline stays as it is.
- No month's payments exceed its cap. The replay is refused just when those past dispute already do.
- Apart from payments past dispute, a rejected lead isn't paid, a payable one is paid its price, and a
  month's places go to its earliest leads.
- An unpaid lead was rejected, or found its month full, or shares a period with a lead that came
  first or is past dispute.

Of the ledger (src/ledger.stet):
- Each partner's adjustments add up to its payments that stand, and no statement changes a payment
  that's past dispute on the statement's date. Both hold because they're checked whenever a statement
  is recorded or read back.
- A refused settlement leaves the ledger as it was.

## What's only tested

- Preparing the replay's input: which leads are one prospect or rejected, and their prices, months,
  caps, deadlines and earlier payments. So is turning its answers into a statement.
- That a first lead which is over its cap still makes later ones duplicates.
- That settling again, waiting or reordering the books moves no money.
- Saving, the report and the command, including two runs at once, kills, power cuts and a failing disk.

src/model.tests runs generated histories against a slow model, and holds the ledger itself to the
spec's three rules.
