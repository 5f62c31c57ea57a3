# Reviews

## 2027-01-09, after extensions were added

**No bug found.**

### What was tried
All of it went through the built program, but for the last line.
- 1,500 random histories of 14 steps, against a separate model written for this review. They had
  rejections, merges, extensions, changing terms, payouts and refunds. Every statement, refusal,
  payout, account and history agreed.
- Odd books: byte-order marks, CRLF, stray quotes, repeated columns and JSON names, files that were
  empty, cut short or doubled, control characters in ids, time zones, the years 0 and 9999, and the
  largest prices and periods. Each was read rightly or refused by name.
- A ledger cut at every byte, replaced during a payout, and reached through links. Runs killed at
  various moments, 24 mixed runs at once, and lost output. Nothing was lost or sent twice. A link
  that leads out of the folder is refused (exit 2), which README.md doesn't mention.
- A million leads, also all at one time with a million merges, and with three years of daily prices.
  A year of daily settlements and payouts, for 100,000 leads. No command took over 5 seconds.
- The library from another project, with tied leads, on the day of each deadline and the day after.

### For the owner to decide
These follow README.md, NOTES.md or the tickets, but each can cost money. The first matters most.
In them, acme has 45 days to dispute and a price of 40.00, and today is 2027-01-09.

1. **An extension that was agreed in time is dropped without a word, if the next settlement is
   late.** A1 is paid on 2026-11-20, with the deadline 2027-01-04. Add the extension
   `A1,2027-03-31,2026-12-15`. Today's `settle` prints `No lead has changed.` and exits 0. If A1 was
   also rejected on 2027-01-08, within the agreed time, it's `rejected, but past dispute`, and acme
   keeps the 40.00. `preview --on 2026-12-15` shows the moved deadline, but `settle` refuses that
   date. With monthly settlements, this will often befall an extension that's agreed near the
   deadline. It's the open question in NOTES.md. Should such a row count, or at least be reported?
2. **So is the money for a rejection that was made in time.** Reject that A1 on 2026-12-01 and next
   settle today, and the 40.00 stays paid. The statement does list it. Should the rejection's own
   date count?
3. **A settlement that's dated back can pay for good for a lead that's already rejected.** With
   `A2,2026-02-10` in rejections.csv, a first `settle --on 2026-02-01` pays A2, with a deadline that
   has passed. It gives no warning, though README.md does. Should it refuse?
4. **A restored ledger that's out of date sends money twice.** Copy ledger.json, pay out 80.00,
   restore the copy, and `payout` sends 80.00 again. The program can't tell. README.md says to
   restore a lost ledger, but not to check it against what was sent since. A ledger whose amounts
   were all edited to agree is paid out as it stands, too.
5. **A slip in the books pays again, and only the statement shows it.** That was seen with a last
   row lost from rejections.csv, a row missed when erasing an address, an address that ends in a
   no-break space, and a plain `exclusion_days` that's lowered. A misnamed extensions.csv is taken
   for none. Is checking the preview enough?
6. **A mistyped `until` can't be undone.** Once `A1,2127-03-31,2027-01-01` is settled, correcting
   the year changes nothing, so any holdback on A1 lasts a century. Should there be a limit?
7. **A first lead that's over its cap leaves its prospect unpaid to everyone.** With a cap of 0 for
   acme, bolt's later lead is an unpaid duplicate of acme's unpaid one. Is that what partners agreed?
8. **One cap that's too low stops every partner's settlement.** Lower acme's cap to 1 in a month
   with two final payments, and `settle` exits 1 until it's mended, while all deadlines run on.
