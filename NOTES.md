# Notes

## Open questions
None.

## Rules that must always hold
1. A forbidden combination never appears in a chosen variant.
2. The current checkout is always one of the variants.
3. The shares add up to exactly 100%, and the visitors to exactly the number given. The report and
   the sheet give the same shares.
4. With `--whole-percents`, every share is a whole percent, none is 0, and the variants are the ones
   that would be tested without it.
5. The fast swap scores match a plain version's, within tolerance.
6. If the chosen or the tested variants can't separate an effect, the report says so, and never
   calls it separate, better or worse.
7. The precision that's printed is what the printed variants and split would really give. It's
   called rough just when some "detects" reaches half of the conversion rate, or half of 100 minus
   the rate if that's smaller.
8. A study that's accepted has no comma directly between two digits in its lists of options, and no
   comment inside a line.
9. A sheet that's printed, and then filled in, reads back as exactly the planned variants.
10. Every line with visitors in an accepted sheet is counted exactly once, and the report says so if
    any were added up.
11. The checkout named best is allowed, the results predict it, and no other such variant beats it
    by more than a tie.
12. A gain is never called clear if the tested rates don't fit, or if it rests on too few visitors.

## Other rules
Studies:
- A `forbid` line is refused if it rules out the current checkout, or names a choice twice.
- The `#` that's refused inside a line has a space or a tab on both sides, not counting white space
  at the line's end, so `PO #` is a name.
- A line that has both a comment and a comma between digits is refused for the comment.
- Two names that differ only in how an accent is typed count as one name listed twice. A `forbid` or
  `interact` line, or a sheet, has to spell a name exactly as its `choice` line does.
- Names that differ by an invisible character are different names.
- Lines end with LF or CR LF. One that has another kind of line break inside it is refused.
- A study or a sheet that isn't UTF-8 is refused with exit code 1.

Plans:
- If there are too few variants for every effect, the options' own effects come first, and then the
  interactions, each in the order listed. The rest are kept out of the variants where that's
  possible, so that they don't get mixed into the others. The report names them, and says how many
  variants it would take. Those that would be mixed even then are listed apart.
- An interaction that was asked for is never dropped to unmix an option.
- Of effects that can't be separated, the earlier ones get a margin, marked as mixed, and the last
  gets none. That margin is for the mixture.
- The report only says that more variants wouldn't help an effect if even all the allowed ones
  couldn't measure it, or separate it from any effect that its line names.
- Shares are in hundredths of a percent, so an even split may differ by 0.01% between variants. With
  `--whole-percents`, it may differ by 1%.
- The refusal for too few visitors gives the number needed. It comes before the one for too many
  variants with `--whole-percents`, and both come before the search.
- Figures are compared with their margins and limits before rounding, in results too. A mixed effect
  can make the figures rough.

Sheets:
- A sheet's first two columns are ignored in its heading too. The next two have to be `visitors` and
  `orders`, in that order.
- Quoted cells, spaces around cells, CR LF, a byte order mark, and lines that are blank or only
  commas are all accepted.
- A line is refused, by its number, for a wrong heading or number of cells, an unknown option, a
  forbidden variant, a count that isn't plain digits, more orders than visitors, or a quote that it
  leaves open in any column. The heading has to have each choice once.
- An empty count isn't plain digits, so a variant that wasn't run needs 0s, or its line removed. A
  line with no visitors is checked like any other.
- A double quote inside an unquoted cell is part of the cell.
- A CR with no LF after it is refused even inside quotes, since it could hide a line there.

Results:
- A wrong planning option exits 2 even with `--results`, which doesn't use it.
- The overall rate has two decimals, or more if it takes that to show two digits.
- Results list what can't be separated in the order of the effects.
- The results predict an allowed variant if every equally good fit gives it the same rate.
- Rates within 0.000001 points of the highest tie. A tie goes to the fewest switches, and then to
  the earlier option at the first choice that differs.
- The gain's margin is its standard error times the normal quantile at 1 − 0.025/M, where M counts
  the predicted variants other than the current one. A gain within it "could be chance", whatever
  the warnings.
- With R for the overall rate in percent, a gain rests on too few visitors if its margin reaches R,
  or 100 − R if that's smaller.
- To judge the fit, each tested variant's visitors are multiplied by the square of its rate minus
  its fitted rate, and the sum is divided by R × (100 − R). D is the number of tested variants,
  minus 1, minus the number of effects that get a margin. The fit is poor if D is above 0 and that
  figure exceeds (√D + 2)².
- That figure has to exceed its limit by more than a billionth of the limit, so that rounding in
  floats doesn't warn of results that are exactly on it.
- BEST's last lines come in the order of poor fit, too few visitors and lines added up. The first
  and the last can follow "Keep the current checkout." The last counts the variants that have more
  than one line with visitors.
