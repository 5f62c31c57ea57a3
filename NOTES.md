# Notes

## Open questions
SPEC.md is silent on these. Each has the answer that the program gives today.

1. **Does a first inquiry that's over its partner's cap still make later ones duplicates?** Yes. The
   company pays "only for the first", so the prospect earns nothing in that period.
2. **Does a payment past dispute still shut out duplicates once its lead is rejected?** Yes. The
   money stays paid, so it keeps its place under the cap, and no other inquiry from that prospect is
   paid within an exclusion period before or after it. Two payments share a period only if both are
   past dispute.
3. **When does the time to dispute start?** On the day of the settlement that makes the payment, so
   a former duplicate that's paid late can be disputed for as long as any other lead.
4. **What if a lead is rejected before its deadline, but the next settlement comes after it?** The
   payment stays. The settlement's date decides, since that's when money would be taken back.
5. **What if a cap is lowered below the payments that are already past dispute?** Rules 2 and 3
   can't both hold, so the settlement is refused until the cap is mended.
6. **In which time zone do days and months end?** UTC.

## Rules that must always hold
1. We never pay twice for one prospect within an exclusion period, unless both payments are already
   past dispute.
2. A payment past its dispute deadline is never taken back or changed.
3. No partner is paid for more leads in a month than that month's cap.
4. No partner goes unpaid without cause: an unpaid lead was rejected, is a duplicate, or found its
   month full.
5. A rejected lead isn't paid, unless its payment was already past dispute.
6. A partner's adjustments add up to exactly the payments that stand, so settling again with nothing
   new moves no money.
