# Reviews

## 2027-01-09, after extensions were added

**No bug found.**

### What was tried
All of it went through the built program, but for the last line.
- 1,500 random histories of 14 steps, against a separate model written for this review. They had
  rejections, merges, extensions, changing terms, payouts and refunds. Every statement, refusal,
  payout, account and history agreed.
- Odd books: byte-order marks, CRLF, stray quotes, repeated columns and JSON names, files that were
  empty, cut short or doubled, control characters in ids, time zones, the years 0 and 9999, and the
  largest prices and periods. Each was read rightly or refused by name.
- A ledger cut at every byte, replaced during a payout, and reached through links. Runs killed at
  various moments, 24 mixed runs at once, and lost output. Nothing was lost or sent twice. A link
  that leads out of the folder is refused (exit 2), which README.md doesn't mention.
- A million leads, also all at one time with a million merges, and with three years of daily prices.
  A year of daily settlements and payouts, for 100,000 leads. No command took over 5 seconds.
- The library from another project, with tied leads, on the day of each deadline and the day after.

### For the owner to decide
These follow README.md, NOTES.md or the tickets, but each can cost money. The first matters most.
In them, acme has 45 days to dispute and a price of 40.00, and today is 2027-01-09.

1. **An extension that was agreed in time is dropped without a word, if the next settlement is
   late.** A1 is paid on 2026-11-20, with the deadline 2027-01-04. Add the extension
   `A1,2027-03-31,2026-12-15`. Today's `settle` prints `No lead has changed.` and exits 0. If A1 was
   also rejected on 2027-01-08, within the agreed time, it's `rejected, but past dispute`, and acme
   keeps the 40.00. `preview --on 2026-12-15` shows the moved deadline, but `settle` refuses that
   date. With monthly settlements, this will often befall an extension that's agreed near the
   deadline. It's the open question in NOTES.md. Should such a row count, or at least be reported?
2. **So is the money for a rejection that was made in time.** Reject that A1 on 2026-12-01 and next
   settle today, and the 40.00 stays paid. The statement does list it. Should the rejection's own
   date count?
3. **A settlement that's dated back can pay for good for a lead that's already rejected.** With
   `A2,2026-02-10` in rejections.csv, a first `settle --on 2026-02-01` pays A2, with a deadline that
   has passed. It gives no warning, though README.md does. Should it refuse?
4. **A restored ledger that's out of date sends money twice.** Copy ledger.json, pay out 80.00,
   restore the copy, and `payout` sends 80.00 again. The program can't tell. README.md says to
   restore a lost ledger, but not to check it against what was sent since. A ledger whose amounts
   were all edited to agree is paid out as it stands, too.
5. **A slip in the books pays again, and only the statement shows it.** That was seen with a last
   row lost from rejections.csv, a row missed when erasing an address, an address that ends in a
   no-break space, and a plain `exclusion_days` that's lowered. A misnamed extensions.csv is taken
   for none. Is checking the preview enough?
6. **A mistyped `until` can't be undone.** Once `A1,2127-03-31,2027-01-01` is settled, correcting
   the year changes nothing, so any holdback on A1 lasts a century. Should there be a limit?
7. **A first lead that's over its cap leaves its prospect unpaid to everyone.** With a cap of 0 for
   acme, bolt's later lead is an unpaid duplicate of acme's unpaid one. Is that what partners agreed?
8. **One cap that's too low stops every partner's settlement.** Lower acme's cap to 1 in a month
   with two final payments, and `settle` exits 1 until it's mended, while all deadlines run on.

## 2027-01-09, a second review, of what the first didn't try

**One bug found.** It takes a disk error, so it will be rare. In the cases below, acme has 45 days to
dispute and a price of 40.00, and today is 2027-01-09.

### Bug: a payout or refund can fail as if it weren't saved, and yet be recorded
**Input.** Settle one lead of acme's. Then have the disk fail at the command's last sync, and try
again, as anyone would:

    strace -f -o /dev/null -e inject=fsync:error=EIO:when=2 tmp/main payout books
    tmp/main payout books

**The right answer.** README.md gives exit 2 for a file that can't be saved, and exit 3, whose message
points to `history`, for lost output. So either the ledger stays as it was and the second run sends
40.00, or the first run says that its payout may have been recorded.

**What it did.** The first run printed only `leads: "books/ledger.json": the system reported an error`
and exited 2, but it had recorded the payout. The second printed Paid 40.00, Payout 0.00 and Balance
0.00. So neither run says to send the 40.00, while acme's account shows it as sent. With `when=1`, the
message and the exit code are the same and nothing is recorded, so they don't tell the two apart.
README.md does say to look in `history` if output is lost, but nothing here suggests that it was.

`refund books acme 10` fails in the same way. Trying again records a second refund, so the next
payout sends 20.00 where 10.00 came back. `settle` and `start` also exit 2 with their work saved, which
loses no money. ENOSPC does the same as EIO.

### What else was tried
All of it went through the built program, but for the last line.
- 1,440 runs of `start`, `settle`, `payout` and `refund`, with an error or a signal at each of their
  file calls in turn. The ledger was always the old one or the new one, and no run printed what it
  hadn't saved. Closed standard streams, and output appended to the ledger, did it no harm.
- 400 random histories written by four earlier versions, and carried on by this one at each step.
  Every history read back the same, and settlements from before payouts counted as paid by hand.
  Only the first version settled differently, on corrected prices and dating back, as the owner chose.
- Times, dates and amounts as spreadsheets and databases write them, extra columns, lone CRs, UTF-16,
  misspelled options, odd and linked folder names, and every Unicode character in lead ids and keys.
  Each was read rightly or refused, but for the header in case 11.
- Three years of daily settlements and payouts, for 2,000 partners and a million leads, took 12 to 14
  seconds a command. A ledger of 2.6 GB, with ids of 500 bytes, took 12 seconds and 11 GB.
- README.md's example, and its library code from another project, with the ledger saved and read back.

### For the owner to decide
These go on from the eight above. They too follow the documents, and can cost money or mislead.

9. **A mistaken refund can't be undone.** Pay acme 40.00, and type `refund books acme 40` for 4. The
   next payout sends 40.00. There's no dry run, and a negative refund is refused. Should there be a
   way to correct one?
10. **A late refund can be missing from the accounts that a partner gets.** Settle and pay out on
    2026-12-01, and send acme its account, which ends on 0.00. A bounce that's recorded after that is
    dated 2026-12-01 too. The next account, `--from 2026-12-02`, opens on 40.00 brought forward, and
    doesn't list the refund. Should a refund have its own date, or README.md say which `--from` to use?
11. **A rejection can be passed over without a word.** With `A1,2072-01-05` typed for 2027, `settle`
    pays A1 and doesn't mention the row. It does the same if a first row is appended to the header
    `lead,on,why` and that had no line ending, since the row is then taken for more columns. Should a
    statement say how many rows were read, and how many are waiting?
12. **Erasing an address ends its exclusion period.** Give A1 of 2026-12-20 the key `erased-17`, as
    README.md says to. When that person asks again through bolt a week later, both leads are paid.
    Should README.md say to wait until the period is over, or to merge the new lead?
13. **A placeholder is one prospect.** A blank prospect is refused, so someone may fill in `n/a`. Of two
    strangers with that key, a week apart, the second is an unpaid duplicate. Should README.md warn?
14. **A mistyped year in a library call ends every dispute.** `settle(edit ledger, books, day)` with
    2072 for 2027 succeeds, the next payout releases the holdbacks, and a settlement on the true date
    is refused. Passing `today` guards against that, but README.md asks for it only with an earlier
    day. Should it be required?
