# Notes

## Open questions
None.

## Rules that must always hold
1. A forbidden combination never appears in a chosen variant.
2. The current checkout is always one of the variants.
3. The shares add up to exactly 100%, and the visitors to exactly the number given. The report and
   the sheet give the same shares.
4. With `--whole-percents`, every share is a whole percent, none is 0, and the variants are the ones
   that would be tested without it.
5. The fast swap scores match a plain version's, within tolerance.
6. If the chosen or the tested variants can't separate an effect, the report says so, and never
   calls it separate, better or worse.
7. The precision that's printed is what the printed variants and split would really give. It's
   called rough just when some "detects" reaches half of the conversion rate, or half of 100 minus
   the rate if that's smaller.
8. A study that's accepted has no comma directly between two digits in its lists of options, and no
   comment inside a line.
9. A sheet that's printed, and then filled in, reads back as exactly the planned variants.
10. Every line with visitors in an accepted sheet is counted exactly once, and the report says so if
    any were added up.
11. The checkout named best is allowed, the results predict it, and no other such variant beats it
    by more than a tie.
12. A gain is never called clear if the tested rates don't fit, or if it rests on too few visitors.

## Other rules
Studies:
- A `forbid` line is refused if it rules out the current checkout, or names a choice twice.
- A line that has both a comment and a comma between digits is refused for the comment.
- Two names that differ only in how an accent is typed count as one name listed twice. A `forbid` or
  `interact` line, or a sheet, has to spell a name exactly as its `choice` line does.
- A study or a sheet that isn't UTF-8 is refused with exit code 1.

Plans:
- If there are too few variants for every effect, the options' own effects come first, and then the
  interactions, each in the order listed. The rest are kept out of the variants where that's
  possible, so that they don't get mixed into the others. The report names them, and says how many
  variants it would take. Those that would be mixed even then are listed apart.
- Of effects that can't be separated, the earlier ones get a margin, marked as mixed, and the last
  gets none. That margin is for the mixture.
- The report only says that more variants wouldn't help an effect if even all the allowed ones
  couldn't measure it, or separate it from any effect that its line names.
- Shares are in hundredths of a percent, so an even split may differ by 0.01% between variants. With
  `--whole-percents`, it may differ by 1%.
- The refusals for too few visitors and for too many variants both come before the search.

Sheets and results:
- A sheet's first two columns are ignored in its heading too. The next two have to be `visitors` and
  `orders`, in that order.
- An empty count isn't plain digits, so a variant that wasn't run needs 0s, or its line removed. A
  line with no visitors is checked like any other.
- A double quote inside an unquoted cell is part of the cell.
- A CR with no LF after it is refused even inside quotes, since it could hide a line there.
- A wrong planning option exits 2 even with `--results`, which doesn't use it.
- The overall rate has two decimals, or more if it takes that to show two digits.
- Results list what can't be separated in the order of the effects.
- The figure for a poor fit has to exceed its limit by more than a billionth of that limit, so that
  rounding in floats doesn't warn of results that are exactly on it.
