# Notes

## Open questions
None.

## Rules that must always hold
1. We never pay twice for one prospect within an exclusion period, however its address is capitalized
   and however the period's length changes, unless both payments are already past dispute.
2. A payment past its dispute deadline is never taken back or changed, even by an extension, whenever
   that was agreed.
3. No partner is paid for more leads in a month than that month's cap.
4. No partner goes unpaid without cause: an unpaid lead was rejected, is a duplicate, or found its
   month full.
5. A rejected lead isn't paid, unless its payment was already past dispute.
6. A partner's adjustments add up to exactly the payments that stand, so settling again with nothing
   new moves no money.
7. Only `start` creates a ledger, and it never replaces one.
8. Adding a later entry to the exclusion schedule never changes the standing of a lead that came
   before its date. But a payment that the entry brings about counts as any other does once it's past
   dispute. So an earlier duplicate may come to name it, and an earlier lead that's reported late may
   find its period or its place under the cap taken, since paying that too would break rule 1 or 3.
9. A payout never brings a partner's Paid above Earned less Held, so repeating it, even twice at
   once, sends nothing twice.
10. With a holdback of 100, we only pay out money that can never be taken back.
11. An account never shows another partner's name, lead or amount, and it ends on the partner's true
    balance.
12. An extension never shortens a deadline, and nor does deleting or editing one, as long as the
    payment stands.
13. Books without extensions settle exactly as they did before there were any.
14. A command that exits 1 or 2 has recorded nothing.
15. A warning never changes a statement, the ledger or an exit code, and books with no rows to warn of
    give none.

## Other rules
- Days and months end in UTC.
- The exclusion period is the same for all partners. A lead's period has the length in force on the
  day it came, in whole days of 24 hours from its time, and a duplicate doesn't lengthen it. Two
  leads of a prospect share a period if the later came less than the earlier one's length after it.
  That goes for payments past dispute too.
- A first inquiry that's over its partner's cap still makes later ones duplicates, so the prospect
  earns nothing in that period.
- A payment past dispute keeps its place under the cap and shuts out duplicates, even once its lead
  is rejected. No other lead that shares a period with it is paid, whether that came before or
  after. So if a merge shows that a final payment went to the later of two leads, the true first
  lead loses its open payment.
- A duplicate names the latest lead before it that shuts it out, or if there's none, the next
  payment past dispute.
- Inquiries that came in the same microsecond are taken in the order of their lead ids, as text.
- A merge joins all the leads of both prospects, and holds even if a lead that it names is rejected.
  It counts from its own date, even if a lead that it names hasn't come yet.
- A lead earns the price of the day it came, and counts toward the cap of the month it came, whenever
  it's paid. A cap counts leads, not money. Months before a partner's first cap have none.
- If a cap is lowered below the payments that are already past dispute, rules 2 and 3 can't both
  hold. So the whole settlement is refused until the cap is mended, while every partner's deadlines
  run on.
- The time to dispute starts on the date of the settlement that makes the payment, even if that's
  dated back. So a former duplicate that's paid late can be disputed for as long as any other lead.
- The settlement's date decides whether a payment is past dispute, and a rejection's date doesn't. If
  a lead is rejected before its deadline and next settled after it, the payment stays.
- A payment can still be taken back on the day of its deadline. A change to `dispute_days` doesn't
  move the deadline of a payment that's been made.
- If a price is corrected, a payment that's still open gets the new amount, and keeps its deadline. A
  lead whose payment was taken back in time gets a new deadline if it's paid again, which goes by the
  extensions that are in the books then.
- A settlement moves an open payment's deadline to its lead's latest `until`, if that's later. A new
  payment gets the later of that and its usual deadline. An extension does nothing while its lead is
  unpaid, and doesn't pass to a duplicate or a merged lead.
- A payout goes by the deadlines in the ledger, so an extension only holds money back once it's
  settled.
- Inquiries, rejections, merges and extensions dated after a settlement wait for a later one. One
  that's reported late takes effect at the next. Deleting a rejection or a merge withdraws it.
- An inquiry that's been settled has to stay in the books, with the same partner and time. To correct
  one, reject it and add another. Its prospect may be edited, and the ledger doesn't record that.
- The whole settlement is refused for a repeated lead id, a review or an extension of an unknown lead
  (even one that's dated ahead), an inquiry that has come with no contract, no price or no exclusion
  period (even a rejected one), a deadline after the year 9999, or an adjustment too large to count.
  An empty schedule gives no lead a period.
- A settlement can't be dated before the last one, or after today. One that's dated before today is
  refused if it would change or extend a payment whose deadline has passed since. Dating it today
  then works.
- A second settlement on one day is only recorded if it changes something.
- A report never cuts a name short, but a line with a cell of over 100 bytes isn't lined up with the
  others.
- Payouts and refunds take the last settlement's date, so a payment whose deadline has passed since
  is held until the next settlement.
- A payout holds back by the contract as it is then, on all of the partner's open payments. It never
  asks for money back, even if a higher holdback leaves Paid above Earned less Held.
- A partner has settled leads even if none of them is paid, and then needs a contract for any payout.
  A payout is also refused if any figure in it would be too large to count. An account has no such
  limit.
- A partner is in a settlement if it had a contract then, even with no leads.
- A refund lowers Paid, so the next payout sends it again if it's still owed. Two equal refunds are
  both recorded.
- A refund's AMOUNT goes by how it's written, so `1.000` and `1e3` are bad arguments. So is one that's
  too large to count.
- A `brought forward` line has the date given with `--from`, and lines of that date are still listed.
- A ledger is damaged if one of its payouts or refunds isn't just what the command would have
  recorded at that point. A payout is saved with the holdbacks and minimums that it went by.
- A save that fails exits 2 if it had nothing to add, or if the ledger is then found as it was.
  Otherwise it exits 3, even if the ledger only can't be read, or another run has added to it.
- Warnings follow the statement, even if its output was lost. They go by the settlement's date, also
  when that's dated back, and take the files in the order of README.md's table. Those of extensions
  that came too late are last, in the order of each lead's first such row.
- A warning quotes a lead id that isn't one plain word, as a refusal does.
- Only a day that exists counts as a date in a column's name, so `sku 1234-56-78` is allowed.
