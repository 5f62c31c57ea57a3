# Notes

## Open questions
None.

## Rules that must always hold
1. We never pay twice for one prospect within an exclusion period, however its address is capitalized
   and however the period's length changes, unless both payments are already past dispute.
2. A payment past its dispute deadline is never taken back or changed, even by an extension, whenever
   that was agreed.
3. No partner is paid for more leads in a month than that month's cap.
4. A lead goes unpaid only if it was rejected, is a duplicate, or found its month full. A rejected
   one is never paid, unless its payment was already past dispute.
5. A partner's adjustments add up to exactly the payments that stand, so settling again with nothing
   new moves no money.
6. An extension never shortens a deadline, and nor does deleting or editing one, as long as the
   payment stands.
7. Adding a later entry to the exclusion schedule never changes the standing of a lead that came
   before its date. But a payment that the entry brings about counts as any other does once it's past
   dispute. So an earlier duplicate may come to name it, and an earlier lead that's reported late may
   find its period or its place under the cap taken, since paying that too would break rule 1 or 3.
8. A payout never brings a partner's Paid above Earned less Held. So repeating it, even twice at
   once, sends nothing twice, and with a holdback of 100 it only sends money that can never be taken
   back.
9. An account never shows another partner's name, lead or amount, and it ends on the partner's true
   balance.
10. Only `start` creates a ledger, and it never replaces one.
11. A command that exits 1 or 2 has recorded nothing.
12. A warning never changes a statement, the ledger or an exit code.

## Other rules
- Days and months end in UTC.
- A duplicate doesn't lengthen an exclusion period. It names the latest lead before it that shuts it
  out, or if there's none, the next payment past dispute.
- A payment past dispute keeps its place under the cap and its exclusion period, even once its lead
  is rejected. No other lead that shares a period with it is paid, whether that came before or
  after. So if a merge shows that a final payment went to the later of two leads, the true first
  lead loses its open payment.
- Inquiries that came in the same microsecond are taken in the order of their lead ids, as text.
- A merge holds even if a lead that it names is rejected. It counts from its own date, even if a lead
  that it names hasn't come yet.
- A lead counts toward the cap of the month it came, whenever it's paid. Months before a partner's
  first cap have none.
- A change to `dispute_days` doesn't move the deadline of a payment that stands. A lead whose payment
  was taken back gets a new deadline if it's paid again, by the terms and extensions in the books then.
- A row that's reported late takes effect at the next settlement. Deleting a rejection or a merge
  withdraws it.
- An inquiry that's been settled has to stay in the books, with the same partner and time. To correct
  one, reject it and add another. Its prospect may be edited, and the ledger doesn't record that.
- The whole settlement is refused for a repeated lead id, a row of any file that names an unknown lead
  (even one that's dated ahead), an inquiry that has come with no contract, no price or no exclusion
  period (even a rejected one), a deadline after the year 9999, or an adjustment too large to count.
  An empty schedule gives no lead a period.
- If a cap is lowered below the payments that are already past dispute, rules 2 and 3 can't both
  hold. So the whole settlement is refused until the cap is mended, while every partner's deadlines
  run on.
- A payout holds back by the contract as it is then. It never asks for money back, even if a higher
  holdback leaves Paid above Earned less Held.
- A partner has settled leads even if none of them is paid, and then needs a contract for any payout.
- A partner is in a settlement if it had a contract then, even with no leads. So it still has an
  account once that contract is removed.
- A refund's AMOUNT is positive, with at most two decimals. It goes by how it's written, so `1.000`
  and `1e3` are bad arguments. So is one that's too large to count.
- A payout is saved with the holdbacks and minimums that it went by. A ledger is damaged if one of its
  payouts or refunds isn't just what the command would have recorded at that point.
- A save that fails exits 2 if it had nothing to add, or if the ledger is then found as it was.
  Otherwise it exits 3, even if the ledger only can't be read, or another run has added to it.
- Warnings follow the statement, even if its output was lost, and take the files in the order of
  README.md's table. Those of extensions that came too late are last, in the order of each lead's
  first such row.
- A warning or a refusal quotes a lead id that isn't one plain word.
- A report never cuts a name short, but a line with a cell of over 100 bytes isn't lined up with the
  others.
- Only a day that exists counts as a date in a column's name, so `sku 1234-56-78` is allowed.
