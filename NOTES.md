# Notes

## Open questions
SPEC.md is silent on these. Each has the answer that the program gives today.

1. **Does a first inquiry that's over its partner's cap still make later ones duplicates?** Yes. The
   company pays "only for the first", so the prospect earns nothing in that period.
2. **Does a payment past dispute still shut out duplicates once its lead is rejected?** Yes. The
   money stays paid, so it keeps its place under the cap, and no other inquiry from that prospect is
   paid within an exclusion period before or after it. Two payments share a period only if both are
   past dispute. So if a merge shows that a final payment went to the later of two leads, the true
   first lead loses its open payment. The other reading of SPEC.md would let both stand.
3. **When does the time to dispute start?** On the day of the settlement that makes the payment, so
   a former duplicate that's paid late can be disputed for as long as any other lead. It runs from
   the date given with `--on`, so a settlement that's dated far back makes payments that are final
   at once. It could run from the real date instead.
4. **What if a lead is rejected before its deadline, but the next settlement comes after it?** The
   payment stays. The settlement's date decides, since that's when money would be taken back.
5. **What if a cap is lowered below the payments that are already past dispute?** Rules 2 and 3
   can't both hold, so the settlement is refused until the cap is mended. That holds up every
   partner, while their deadlines run on. It could go ahead, and leave that one month over its cap.
6. **In which time zone do days and months end?** UTC.
7. **Are `Ann@example.com` and `ann@example.com` one prospect?** No, and nor is one with a stray
   space, so each is paid until they're merged. Prospects, leads and partners are compared exactly as
   they're written, since a key needn't be an address. Keys could be trimmed and lowercased instead.
8. **Does a change to `exclusion_days` apply to past inquiries?** Yes, to the whole history. So
   shortening it pays old duplicates, however old, and lengthening it takes back open payments. It
   could hold from a date, as prices do.
9. **May a settled inquiry's prospect be edited?** Yes, and the ledger doesn't record it. So erasing a
   paid lead's address makes its duplicate payable. The ledger could keep the key and refuse that.
10. **Should a rejected inquiry with no contract or no price stop the settlement?** It does, until
    its row is mended or deleted. It could be settled as rejected, with no price.
11. **Does a merge count before a lead that it names has come?** Yes, from its own date, so it can
    make an earlier lead a duplicate. It could wait for both leads.
12. **What if ledger.json is missing?** `settle` takes that for a first settlement, and pays every
    lead afresh. Starting a ledger could be a command of its own.

## Rules that must always hold
1. We never pay twice for one prospect within an exclusion period, unless both payments are already
   past dispute.
2. A payment past its dispute deadline is never taken back or changed.
3. No partner is paid for more leads in a month than that month's cap.
4. No partner goes unpaid without cause: an unpaid lead was rejected, is a duplicate, or found its
   month full.
5. A rejected lead isn't paid, unless its payment was already past dispute.
6. A partner's adjustments add up to exactly the payments that stand, so settling again with nothing
   new moves no money.

## Other rules
- The exclusion period is the same for all partners. It runs for whole days of 24 hours from the
  first inquiry's time, and a duplicate doesn't lengthen it.
- A duplicate names the latest lead before it that shuts it out, or if there's none, the next
  payment past dispute.
- Inquiries that came in the same microsecond are taken in the order of their lead ids, as text.
- A merge joins all the leads of both prospects, and holds even if a lead that it names is rejected.
- A lead earns the price of the day it came, and counts toward the cap of the month it came, whenever
  it's paid. A cap counts leads, not money. Months before a partner's first cap have none.
- A payment can still be taken back on the day of its deadline. A change to `dispute_days` doesn't
  move the deadline of a payment that's been made.
- If a price is corrected, a payment that's still open gets the new amount, and keeps its deadline. A
  lead whose payment was taken back in time gets a new deadline if it's paid again.
- Inquiries, rejections and merges dated after a settlement wait for a later one. One that's reported
  late takes effect at the next. Deleting a rejection or a merge withdraws it.
- An inquiry that's been settled has to stay in the books, with the same partner and time. To correct
  one, reject it and add another.
- The whole settlement is refused for a repeated lead id, a review of an unknown lead, an inquiry
  with no contract or no price, a deadline after the year 9999, or an adjustment too large to count.
- A settlement can't be dated before the last one, or after today. One that's dated before today is
  refused if it would change a payment whose deadline has passed since. Dating it today then works.
- A second settlement on one day is only recorded if it changes something.
- A report never cuts a name short, but a line with a cell of over 100 bytes isn't lined up with the
  others.
