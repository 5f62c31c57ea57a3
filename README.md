# Rejected sales leads

This program works out what a company owes the partners who send it sales leads. The company pays
for only the first inquiry from each prospect within an *exclusion period*, and only up to each
partner's monthly cap. Weeks later, the sales team rejects some leads and merges others as the same
prospect. That can make a former duplicate payable, which can push another lead over a cap.

You keep the *books*, which are the contracts, inquiries, rejections, merges and extensions, as files
in a folder. Each *settlement* replays all of them, finds which leads lose or gain a payment, and
issues an adjustment for each partner. A payment can be taken back through its deadline, and after
that it's *past dispute*. The program also works out what to send each partner, and records it all in
a *ledger*. It's a command, and also [a library](#the-library).

It's proved that a settlement never takes back a payment that's past dispute, never goes over a cap,
and never pays twice for a prospect in one period unless both payments were already past dispute.
Reading the books, saving the ledger and printing are only tested. [What's proved](#whats-proved) has
the details, and [NOTES.md](NOTES.md) has the rules that must always hold and the finer points.

## A first settlement and payout

Run these from the top of this project. They build the command, copy the example books, start a
ledger and settle as of February 1. The other examples on this page carry on from here, in order.

```sh
stet build -o tmp/leads
cp -R example tmp/books
tmp/leads start tmp/books
tmp/leads settle tmp/books --on 2026-02-01
```

The statement follows. Two [warnings](#warnings) come after it, since the books run on into March.

```text
Settlement of 2026-02-01

Lead  Partner  Received    Amount  Was  Now
A1    acme     2026-01-05  +40.00  new  paid, deadline 2026-03-18
B1    bolt     2026-01-08    0.00  new  duplicate of A1
A2    acme     2026-01-12  +40.00  new  paid, deadline 2026-03-18
B2    bolt     2026-01-20  +27.50  new  paid, deadline 2026-02-21
A3    acme     2026-01-27  +40.00  new  paid, deadline 2026-03-18

Partner  Adjustment
acme        +120.00
bolt         +27.50
```

The company owes a positive adjustment, and is owed a negative one. By February 15, A1 has been
rejected and A3 has been merged with A2. A preview shows that bolt's duplicate B1 then becomes
payable, and pushes B2 over bolt's cap.

```sh
tmp/leads preview tmp/books --on 2026-02-15
```
```text
Settlement of 2026-02-15

Lead  Partner  Received    Amount  Was                        Now
A1    acme     2026-01-05  -40.00  paid, deadline 2026-03-18  rejected
B1    bolt     2026-01-08  +25.00  duplicate of A1            paid, deadline 2026-03-07
B2    bolt     2026-01-20  -27.50  paid, deadline 2026-02-21  over the cap
A3    acme     2026-01-27  -40.00  paid, deadline 2026-03-18  duplicate of A2

Partner  Adjustment
acme         -80.00
bolt          -2.50
```

`settle` would refuse that date, because those deadlines have passed since. The preview saved nothing,
so a payout still goes by February 1. You send each partner the amount under Payout.

```sh
tmp/leads payout tmp/books
```
```text
Payout of 2026-02-01

Partner  Earned  Paid  Held  Payout  Balance
acme     120.00  0.00  0.00  120.00     0.00
bolt      27.50  0.00  0.00   27.50     0.00
```

If bolt's transfer bounces, you record a refund. Its account then shows that it's still owed, and the
next payout sends the money again.

```sh
tmp/leads refund tmp/books bolt 27.50
tmp/leads account tmp/books bolt --from 2026-02-01
```
```text
Refund of 2026-02-01: 27.50 from bolt
Account of bolt

Date        Lead  Amount  Balance  Note
2026-02-01                   0.00  brought forward
2026-02-01  B1      0.00     0.00  duplicate of another partner's lead
2026-02-01  B2    +27.50    27.50  paid, deadline 2026-02-21
2026-02-01        -27.50     0.00  payout
2026-02-01        +27.50    27.50  refund
```

## The commands

| Command | What it does |
|-|-|
| `start FOLDER` | It saves an empty ledger, for books that have never been settled. It refuses if there's a ledger.json already, even a damaged one. |
| `settle FOLDER [--on DATE]` | It records and prints a settlement. Without `--on`, the day is today. |
| `preview FOLDER [--on DATE]` | It prints the settlement for any day as if that were today, and saves nothing. |
| `payout FOLDER [--dry-run]` | It records and prints what to send each partner. With `--dry-run`, it saves nothing. |
| `refund FOLDER PARTNER AMOUNT` | It records money that came back from a partner. |
| `account FOLDER PARTNER [--from DATE]` | It prints one partner's account, which names no other partner. With `--from`, the lines before that date become one balance that's brought forward to it. |
| `history FOLDER` | It prints every settlement, payout and refund so far. |

## A month's routine

1. Bring the books up to date, check them with `preview FOLDER`, and run `settle FOLDER`.
   Read its warnings, and take a copy of ledger.json.
2. Check `payout FOLDER --dry-run`, run `payout FOLDER`, and take a copy of ledger.json. Then send
   each partner what's under Payout.
3. If a partner repays you or a transfer bounces, run `refund FOLDER PARTNER AMOUNT`, and take a copy.
4. Send each partner its `account FOLDER PARTNER --from DATE`, where **DATE is that of the last line on
   its previous account,** and not the day after. Leave out `--from` the first time, or if the previous
   account listed no more than a balance. Settlements, payouts and the history name other partners, so
   keep those to yourself.

## The books

The folder holds these files, and example/ has a sample of the first four.

| File | What it holds |
|-|-|
| terms.json | It gives `exclusion_days`, and each partner's `dispute_days`, `prices`, and optional `caps`, `holdback_percent` and `minimum_payout`. A price or a cap holds from its date or month until the next, and a cap of `null` lifts it. |
| inquiries.csv | Its columns are `lead,partner,prospect,received`, where `received` is an RFC 3339 time. |
| rejections.csv | Its columns are `lead,on`. |
| merges.csv | Its columns are `lead,same_as,on`, and each row names two leads from one prospect. |
| extensions.csv | Its columns are `lead,until,on`, and each row gives more time to dispute a lead. It's the only one of the books that may be left out. |
| ledger.json | It has every statement, payout and refund so far. `start` creates it, and `settle`, `payout` and `refund` add to it. Without it, those three, `account` and `history` refuse, and `preview` shows a first settlement. If it's lost, [restore it and check it](#copying-and-restoring-the-ledger), since a new one would pay every lead afresh. |

A CSV file's extra columns are ignored, but **no column's name may contain a date** written like
2027-01-05. Such a file is refused with exit 2, since that's how a row looks when it's been appended to
a header with no line ending.

## Limits to know about

- **A rejection has to be settled by the payment's deadline, whatever its own date.** If the next
  settlement comes later, the lead is listed as `rejected, but past dispute`, and the partner keeps
  the money.
- **An extension has to be settled by the old deadline too,** or it's dropped. It's warned of through
  its `until`, but a dropped extension gets no warning once its `until` has passed.
- **Dating a settlement back shortens the time to dispute,** since that runs from the date given with
  `--on`. If it's dated far enough back, its payments are final at once. `settle` refuses a day in the
  future, a day before the last settlement, and an earlier day that would change or extend a payment
  whose deadline has since passed. In that last case, settle as of today.
- **A mistyped refund can't be undone.** It lowers what the partner counts as paid, so the next payout
  sends that much again if it's owed. There's no dry run, so check the partner and the amount first.
- **Erasing an address ends that prospect's exclusion period.** If that person asks again, the new lead
  is paid too, unless you merge it with one of the erased leads.
- **A placeholder key such as `n/a` is one prospect.** Strangers who share it become each other's
  duplicates, so give each unknown person a key of their own.
- **A misnamed extensions.csv counts as none,** and there's no warning.
- **A link that leads out of the folder is refused** with exit 2, so keep the files themselves in it.
- **No command can raise a restored ledger's Paid to match what was really sent.** You have to
  [keep the difference back by hand](#copying-and-restoring-the-ledger).

A million inquiries take about 5 seconds and 2 GB to settle or pay out. Each recorded payout is
checked whenever the ledger is read, which at that size adds about a hundredth of a second.

## Prospects and exclusion periods

When prospect keys are compared, spaces and tabs at either end are ignored. In a key that has an
`@`, the letters A to Z also equal a to z. Other keys keep their case, so `003xA` and `003xa` are
two people. **Any other difference needs a merge,** including dots, plus tags and the capitals of
other alphabets. Spellings that an older ledger paid separately are resettled as after a merge. Lead
and partner ids are compared exactly.

To erase an address, give all of that prospect's rows one new key of their own, such as `erased-17`.
If you miss a row, its duplicate can become payable, and if you reuse a key, two prospects become
one.

`exclusion_days` is the same for all partners. It's a number or a schedule, and each length is at
least 1.
- **To change the period from now on, use a schedule,** such as `{"2026-01-01": 30, "2026-02-01":
  7}`. Each entry holds from its date until the next, and a lead's period has the length in force on
  the day it came. Keep the old length as the first entry, dated on or before your first inquiry,
  since a lead from before that date refuses the settlement.
- **A plain number holds for all time.** Use it while the period has never changed, and edit it only
  if it was wrong all along. That corrects the whole history, so a smaller one pays old duplicates,
  however old, and a larger one takes back open payments.

## More time to check a lead

When a partner agrees that a lead can be disputed for longer, add a row to extensions.csv, creating
the file if need be, and run `settle`. The row's `on` is the day that it was agreed, and its `until` is
the new last day to dispute.

Only a payment that's still open can be extended, so this example settles a new copy of the books
today, which pays for A3. Its `until` is far off only so that it works whenever you run it.

```sh
cp -R example tmp/extended
tmp/leads start tmp/extended
tmp/leads settle tmp/extended
printf 'lead,until,on\nA3,2099-12-31,2026-02-10\n' > tmp/extended/extensions.csv
tmp/leads settle tmp/extended
```

The second statement lists A3 with its old deadline, 45 days from today, under Was, and with
2099-12-31 under Now. The partner's account shows the change too, and from that settlement on,
holdbacks go by the new deadline.
- **Settle by the old deadline.** Once a payment is past dispute, it's final and may have been paid
  out for good. A row then does nothing, whatever its `on`.
- The latest `until` of a lead's rows counts, and only if it's later than the deadline.
- A row does nothing while its lead is unpaid. When the lead is paid, it gets the later of its usual
  deadline and `until`.
- **Check the date with `preview` first.** Deleting or editing a row doesn't take back time that a
  settlement has given to a payment that stands.
- A row for an unknown lead refuses the settlement.

## Warnings

With a statement, `settle` and `preview` warn on standard error of rows that it passes over. Warnings
aren't saved, and don't change the statement or the exit code. The first settlement above gave these:

```text
leads: rejections.csv: 2 dated after this settlement, the latest 2026-03-25 (lead A2)
leads: merges.csv: 1 dated after this settlement, the latest 2026-02-12 (lead A3)
```

There's one such line for each CSV file that has rows dated after the settlement. Those wait for a
later one, so **check that the date isn't mistyped.** A row's date is its `on`, or the UTC day of
`received`. Of the rows with the latest date, the line names the `lead` of the first in the file.

The other warning is of an extension that wasn't settled in time. In tmp/books, A3's deadline was
March 18, so April 1 is too late to extend it.

```sh
printf 'lead,until,on\nA3,2026-04-30,2026-02-10\n' > tmp/books/extensions.csv
tmp/leads preview tmp/books --on 2026-04-01
```
```text
leads: extensions.csv: too late for lead A3, whose deadline was 2026-03-18
```

There's one such line for each lead whose payment is past dispute, and that has an extension whose
`on` is on or before the settlement's date and whose `until` is on or after it. The payment stays
final, so **tell the sales team that they can't dispute it.** The line comes with every statement until
that `until` has passed, or the row is deleted.

## Payouts and accounts

| Column of a payout | What it is |
|-|-|
| Earned | It's the total of the partner's adjustments. |
| Paid | It's the partner's earlier payouts and what it was paid by hand, less refunds. |
| Held | It's the `holdback_percent` (0 to 100) of the partner's payments that aren't past dispute on the last settlement's date, rounded up to a cent. |
| Payout | It's Earned less Paid less Held, if that's positive and at least the `minimum_payout`. Otherwise it's 0.00. |
| Balance | It's Earned less Paid less Payout. A negative one is owed to the company, and comes out of that partner's later earnings. |

The holdback and the minimum are 0 unless they're given, and neither affects a settlement.

Payouts and refunds take the last settlement's date, so one that's recorded after you've sent an
account can still have that account's last date. That's why the routine's `--from` repeats that date,
and so leaves nothing out. Say that you settle, pay out and send an account on December 1, and then
record a bounce. `--from` December 1 lists the refund, while December 2 would hide it in the balance
brought forward. **The partner sees that date's earlier lines twice:** all of the previous account's
lines of December 1, both leads and transfers, are listed again. They count only once, since the
balance brought forward is from before them.

**Settlements that were saved before there were payouts count as paid by hand,** in full, even if
they were negative. Later ones in the same ledger don't. Once one of those, a payout or a refund is
saved, earlier versions of this program refuse the ledger.

## When a command fails

| Exit code | What happened | Was anything recorded? |
|-|-|-|
| 1 | The command was refused. | Nothing was. |
| 2 | An argument is bad, or a file is missing or can't be read or saved. | Nothing was. |
| 3 | The output was lost, or a save failed when it may already have taken effect. | It may have been. |

**If a command exits 3 or is cut off, look in `history` before trying again.** If its payout is
there, send what that shows, since a second `payout` shows 0.00. If its refund is there, don't repeat
it, since a second one is recorded as another. If it isn't there, run the command again. Don't take an
earlier one for it: all those since the last settlement have the same date.

## Copying and restoring the ledger

**Copy ledger.json to another disk after every `settle`, `payout` and `refund`,** even one that exits
3, and before you send a payout's money. Keep what each one printed, too.

The program can't tell that a restored ledger is out of date, and `payout` would send again whatever
it's missing. So **send nothing until you've compared its `history` with what was really sent and
repaid,** by the bank's records, and with the statements that you kept. If anything is missing:

1. Repeat the missing commands in their order, to record them: `settle FOLDER --on DATE` with each
   settlement's own date, `payout FOLDER`, and `refund`. **Don't send these payouts,** since that money
   has already gone. If a settlement is refused because a deadline has passed since, settle today in
   place of it and the later ones. Those payments are now final, so it can't take them back or extend
   them again. If a refund is refused, leave it to the next step.
2. The figures may have come out differently, as when the books have changed. So run `payout FOLDER
   --dry-run`, and compare each partner's Paid with all that it was really sent, even by hand, less
   what came back.
   - If Paid is higher, record the difference with `refund`. The next payout sends it, if it's owed.
   - If Paid is lower, the ledger can't record the difference. Keep it back from what you send that
     partner in the next payouts, until it's used up. Until then, the partner's account shows too
     high a balance.
3. Take a new copy, and go on with the routine.

## The library

The library is all of src/ but main.stet and folder/, and it uses no files and no clock. In your own
project, run `stet add PATH/src sales/resettle`, where PATH is this folder. This program pays for a
lead, and takes the payment back when the lead is rejected:

```stet
import time { Date }
import sales/resettle { settle }
import sales/resettle/books { Books, Inquiry, Rejection }
import sales/resettle/ledger { Ledger }
import sales/resettle/terms { Contract, Terms }

fn print_adjustments(edit ledger: Ledger, books: Books, day: Date) {
  statement = settle(edit ledger, books, day, today: time.date(Clock.now()))
  for partner, amount in statement.adjustments { Console.print("{partner} {amount}") }
}

fn main() {
  day = time.date(Clock.now())
  contract = Contract { dispute_days: 45, prices: Map.of_pairs([(day, 40)]) }
  var books = Books {
    terms: Terms { exclusion_days: :always(30), partners: Map.of_pairs([("acme", contract)]) },
    inquiries: [
      Inquiry { lead: "A1", partner: "acme", prospect: "ann", received: day.start_of_day() },
    ],
  }

  var ledger = Ledger.new()
  print_adjustments(edit ledger, books, day)
  books.rejections.push(Rejection { lead: "A1", on: day })
  print_adjustments(edit ledger, books, day)
}
```
```text
acme 40.00
acme -40.00
```

**Always pass `today`, the real date, to `settle`.** Without it, `day` is taken for the real date, so a
mistyped year ends every dispute. The next payout then releases the holdbacks, and a settlement on the
true date is refused.

Keep the ledger with `saving.encode_ledger` and `saving.decode_ledger`. In `Terms`, `exclusion_days`
is `:always(30)`, or `:schedule(lengths)` with a Map from dates to days. `resettle.preview` changes
nothing, and `report.report` writes a statement as above.

To record an extension, import `Extension` from `books`, and call
`books.extensions.push(Extension { lead, until, on: today })` before you settle. One for an unknown
lead fails with `BooksError.unknown_lead`, which is the same case and message as for a rejection.

To get the warnings that go with a statement, import `warnings` from `sales/resettle/warnings`, and
call `warnings(ledger, books, day)`, before or after you settle. Each is a `:dated_ahead(sheet, count,
latest, lead)` or a `:too_late(lead, deadline)`, and prints as above, without the `leads: `.

The module `payouts` has `pay_out(edit ledger, terms)`, `preview_payout(ledger, terms)` and
`refund(edit ledger, partner, amount)`, and `account` has `account(ledger, partner, from)`. Save the
ledger before you send a payout. An account's amounts are in cents, since its balance may be more than
`Money` can hold. `report` also has `report_payout`, `report_refund`, `report_account` and
`report_history`.

## What's proved

A payment is *past dispute* once the deadline that the ledger has for it is before the settlement's
date. An extension that hasn't been settled by then doesn't keep it open.

These are proved of the library's `settle`, for any books, ledger and day, and likewise of what
`preview` shows (src/rules.stet and src/facts.stet):
- A prospect is paid for twice within an exclusion period only if both payments were already past
  dispute. A prospect is all the leads that equal keys and merges join, with keys compared as above.
  Two leads share a period if the later came less than the earlier one's length after it, in days of
  24 hours.
- A payment past dispute stays as it is. If `settle` is told today's date, dating a settlement back
  doesn't get around that.
- Whatever extensions are added, edited or deleted, a payment that stands never gets an earlier
  deadline, and a new one never gets less than the usual time. Only a lead's own extension can give
  it more time.
- No partner is paid for more leads in a month than the cap that's in force for that month.
- The ledger has every inquiry that has come by the settlement's date, with its partner and time,
  and no others.
- An unpaid lead was rejected, or found its month full, or is a duplicate. The lead that a duplicate
  names is from the same prospect and period, and either came first and isn't rejected, or is past
  dispute.
- These hold for all but the payments that are past dispute:
  - A rejected lead isn't paid, and a payable one is paid the price of the day it came.
  - A new payment gets its partner's full time to dispute, and keeps that deadline as long as its
    lead stays paid, even if the price is corrected.
  - If an extension gives more time, the deadline is the latest `until` that was agreed for that lead
    by the settlement's date.
  - A month's places go to its earliest leads.
  - If a prospect's first lead is over its cap, none of its other leads in that period is paid.
- A statement lists just the leads whose standing changed, and a partner's adjustment is just the
  change in its payments. `settle` records the statement that `preview` returns, unless that changes
  nothing and its day is already settled.
- A settlement is refused just for the reasons that this page and NOTES.md give, and then leaves the
  ledger as it was.

These are proved of payouts and refunds, for any ledger and terms (src/payouts.stet and
src/payout_rules.stet):
- A payout has a row for each contract, with the figures defined above, and adds just its Payout
  column to Paid. One that's refused or sends nothing leaves the ledger as it was.
- A payout never brings a partner's Paid above Earned less Held, and repeating it under the same
  terms sends nothing.
- With a holdback of 100, a payout never brings Paid above the partner's payments that are past
  dispute. No later settlement lowers the total of those, or takes Earned below it.
- A payout is refused before any settlement, or if a partner has settled leads and no contract.
  Otherwise it's refused only if an Earned or a Paid is too large to count, or a Paid is negative.
  That Paid is never negative is only tested.
- A refund is recorded just if the partner is found in a settlement and has been paid at least that
  much. It lowers that partner's Paid by its amount, and no other's.
- `settle` changes no partner's Paid.

These are proved of an account, for any ledger and `from` (src/account.stet):
- Every partner that's found in a settlement has one, and it ends on Earned less Paid.
- Each lead that it lists, or that a duplicate in it names, is the partner's own.

For both refunds and accounts, finding the partner in the settlements is only tested. So it isn't
proved that a partner is never wrongly refused as unknown.

These are proved of the library's `warnings`, for any ledger, books and day (src/warnings.stet):
- A file gets a warning of rows dated ahead just if it has such a row.
- A lead gets a warning that its extension is too late just in the case described above, and the
  deadline that it gives is the ledger's.

These hold of any ledger (src/ledger.stet):
- Each partner's adjustments add up to its payments that stand, the statements are in order of date,
  and none changes a payment that's past dispute. These are checked whenever a statement is
  recorded or read back. It's proved that a new settlement always passes those checks.

This is proved of the command (src/main.stet and src/folder/ledger_file.stet):
- Only `start` can create a ledger, and creating one can't overwrite a file. Nothing else is saved
  unless there's a ledger already.

## Where the proofs stop

- The library's proofs start from a `Books` and a `Ledger`, and end at a `Ledger` and a `Statement`,
  `Payout`, `Account` or list of warnings. They don't cover files, the clock or the reports.
- They're about one settlement, under the books that it's given. A ledger that's read back isn't
  held to the caps or the exclusion period until it's next settled.
- They cover the calls that return, so they don't rule out a panic or running out of memory. They
  rely on Stet's libraries for the calendar, sorting, `UnionFind` and saving files.

## What's only tested

These hold in the tests, and aren't proved:
- Settling again, waiting or reordering the books moves no money.
- Adding an entry to the exclusion schedule changes no lead from before its date. Each generated
  settlement is made with and without a new entry, from the same ledger.
- Books without extensions settle as they did in earlier versions.
- No amount in an account is another partner's.
- Settlements from before payouts count as paid by hand, and a saved payout or refund that
  contradicts what came before it is refused.
- No warning is repeated, and they're the same before and after `settle`. The command prints them,
  with no change to its statement, ledger or exit code.
- A command that exits 1 or 2 has recorded nothing. Each one that records is run with its calls
  failing in turn.

The proofs also leave these jobs to the tests:
- The tests cover reading the books, saving, the reports and the rest of the command. That includes
  its passing the clock's date to `settle`, two runs at once, kills, power cuts and a failing disk.
- They check which comes first of two leads from the same microsecond, which lead a duplicate names if
  several would do, the order of a statement's lines, and which reason a refusal gives.
- They check whether a lead that's past dispute and isn't rejected is shown as paid or as a duplicate.
  Its payment stays either way.
- They check the order of a payout's rows, and an account's lines one by one: their order, dates,
  amounts and notes, and which ones `--from` replaces.
- They check the order of warnings, and the count, date and lead in a warning of rows dated ahead.

src/model.tests runs generated histories against a slow model, which has to agree on every standing,
statement and warning, and holds the ledger itself to the spec's three rules. In those histories
(src/histories.tests), inquiries come a microsecond from the ends of days, months and periods, keys
are spelled in many ways, all of the terms change, anything may be late or dated ahead, and reviews
and extensions are withdrawn.

src/payout_model.tests adds payouts and refunds to such histories, some of which begin with
settlements that were paid by hand. Every figure and every account has to agree with books that it
keeps itself, and no printed account may name another partner or its leads. Accounts that are sent at
any moments, with the routine's `--from`, have to leave nothing out and repeat just one date's lines.

The command's tests are in src/command_tests/, with a file for each subject. The scripts in test/ try
the built command, the library from another project, and this page's examples. To check everything,
run `stet prove --thorough` and then `stet test --thorough --scripts`.
