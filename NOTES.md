# Notes

## Open questions

1. **Can the deposit "always" cover the remaining work?** A survey or an inspection can bring bad
   news, such as digging below the floor, that costs more than is held. Refusing to record it would
   hide it. So it is recorded, the pit shows a shortfall, and nothing is approved or released until
   the deposit is topped up. No decision of the county ever leaves a shortfall.
2. **Does ground stay open until its planting is established?** We say yes, which is the stricter
   reading. A cell in aftercare still counts against the permitted area.
3. **What is a season?** We take a calendar year (UTC), and passes count only if they are at least
   180 days apart.
4. **Is a cell "unsurveyed" if an earlier survey measured it?** We say yes if the latest verified
   survey left it out, since it may have been dug again. Ground that was never approved, and never
   seen disturbed, is taken to be untouched even when it is left out.
5. **Can digging too deep be put right?** We say yes, by filling that same cell. The volume that
   was once below the floor stays in the figures for good.

## Rules that must always hold

1. An approval never leaves more ground open than the pit is permitted.
2. A cell that wasn't surveyed never counts as restored.
3. After every decision, the deposit that is kept covers the remaining work, including the ground
   that may still be dug. No more is released than was paid.
4. Extra fill in one place never cancels digging too deep in another.
5. Nothing counts until the right person has signed it: the surveyor for a survey, the ecologist
   for planting, the county for a decision. Nobody checks their own work.
6. What was signed is never changed or lost.
7. Only the county and a pit's own people can see that pit.
