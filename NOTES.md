# Notes

## Open questions about the spec
- **Does the rounding switch round each entry, or the subtotal?** The subtotal. Keyed amounts are
  added exactly as keyed, and their sum is rounded once, by the switch in force where the subtotal
  is taken. A product or a percentage is rounded when it's worked out, and what's printed is added.
- **How large is the machine?** The spec speaks of overflow and gives no size. It holds 12 digits
  before the point and 6 after.
- **What is the total of a tape with several totals, or with none?** Each total ends a pile, and
  entries after the last one are a pile that's totaled as if T were pressed. The tape's total is the
  sum of its piles' totals.

## Rules that must always hold
1. Every subtotal and total equals the entries above it, back to the last total, under the rounding
   switch then in force.
2. The discrepancies listed between two tapes add up to exactly the difference in their totals.
3. No digit is silently dropped. What doesn't fit is refused, and what's rounded says so.
4. After a correction, my tape is just what I'd have got by keying it right the first time.
5. A refused command, a crash or a second run at the same time never loses or garbles my tape.
6. The same receipts in another order are never called a discrepancy.
