# Notes

## Open questions
None.

## Rules that must always hold
1. A forbidden combination never appears in a chosen variant.
2. The current checkout is always one of the variants.
3. The shares add up to exactly 100%, and the visitors to exactly the number that I have.
4. The fast swap scores match a plain version's, within tolerance.
5. If the chosen variants can't separate effects that I asked for, the report says so.
6. The precision that's printed is what the printed variants and split would really give me.
7. A study that's accepted has no comma directly between two digits in its lists of options, and no
   comment inside a line: a `#` with a space or tab on both sides, not counting white space at the
   end.
8. The report calls its figures rough just when some "detects" reaches the limit, which is half of
   the conversion rate, or half of 100 minus the rate if that's smaller.
9. The checkout named best is allowed, the results predict it, and no other such variant beats it by
   more than a tie.
10. The results never call an effect separate, better or worse if the tested variants can't separate
    it.
11. A sheet that's printed, and then filled in, reads back as exactly the planned variants.
12. With `--whole-percents`, every share is a whole percent, and none is 0.
13. That option never changes which variants are tested, and the report and the sheet give the same
    shares.
14. A gain is never called clear if the tested rates don't fit, or if it rests on too few visitors.
15. Every line with visitors in an accepted sheet is counted exactly once, and the report says so if
    any were added up.

## Other rules
- The chosen variants are all different. If fewer are allowed than were asked for, all are tested.
- A `forbid` line that rules out the current checkout is refused, and so is one that names a choice
  twice.
- A line that has both a comment and a comma between digits is refused for the comment.
- If there are too few variants for every effect, the options' own effects come first, and then the
  interactions, each in the order listed. The rest are kept out of the variants where that's
  possible, so that they don't get mixed into the others. The report names them, and says how many
  variants it would take. Those that would be mixed even then are listed apart.
- Of effects that can't be separated, the earlier ones get a margin, marked as mixed, and the last
  gets none. That margin is for the mixture.
- The report only says that more variants wouldn't help an effect if even all the allowed ones
  couldn't measure it, or separate it from any effect that its line names. That advice is only
  worked out modulo the prime 2^61 - 1, so it can be wrong for a study that's built to hit the
  prime.
- A study is refused, with no report, if the arithmetic can't be trusted for its margins or for
  what's mixed with what. So are results, and also if it can't be trusted for their fit.
- Two names that differ only in how an accent is typed count as one name listed twice. A `forbid` or
  `interact` line, or a sheet, has to spell a name exactly as its `choice` line does.
- Shares are in hundredths of a percent, so an even split may differ by 0.01% between variants. With
  `--whole-percents`, it may differ by 1%.
- `--whole-percents` rounds each share to the nearest whole percent. A half goes up, and so does a
  share that would land below half of an even share. If the total isn't then 100%, it's mended a
  point at a time. A missing point goes to the variant that's furthest below its unrounded share. An
  extra one comes from the variant that's furthest above, of those that would still have half of an
  even share. In a tie, the earlier variant ends up with more.
- With `--whole-percents`, a plan that would really test over 100 variants is refused with exit code
  1. Too few visitors are refused first, and both come before the search.
- A sheet's first two columns are ignored in its heading too. The next two have to be `visitors` and
  `orders`, in that order.
- An empty count isn't plain digits, so a variant that wasn't run needs 0s, or its line removed. A
  line with no visitors is checked like any other.
- A double quote inside an unquoted cell is part of the cell. A CR with no LF after it is refused
  even inside quotes, since it could hide a line there.
- A sheet that isn't UTF-8 is refused with exit code 1, as a study is.
- With `--results`, the planning options are unused, but a wrong one still exits 2.
- The overall rate has two decimals, or more if it takes that to show two digits.
- Results list what can't be separated in the order of the effects.
- The figure for a poor fit has to exceed its limit by more than a billionth of that limit, so that
  rounding in floats doesn't warn of results that are exactly on it.
