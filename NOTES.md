# Notes

## Open questions
- SPEC.md doesn't say what the experiment measures. The precision is worked out for a conversion
  rate, with effects that add up in percentage points.
- SPEC.md speaks of thousands of variants and gives no limit. Every possible swap is scored, so a
  study is refused if it has over 4,194,304 combinations or 999 effects, or asks for over 1,000
  variants. Should a larger one be sampled instead?
- SPEC.md calls for scoring every possible swap, so the search does, though at first only roughly.
  Skipping swaps that a bound rules out would give the same reports, probably sooner. Is that allowed?
- With too few variants, as many effects as possible get a margin, even if that mixes some. If
  wallets need one of two new logins and those interact, `wallet=on` stays mixed however many variants
  there are, since it's defined at today's login. Should such an interaction be dropped instead?
- Names that differ only by an invisible character count as different. Should they be refused?
- What more variants would do is only worked out modulo a prime, so a study that's built to hit it
  can get wrong advice. A ring of 61 doublings, in nearly 15,000 `forbid` lines, is told that more
  variants wouldn't help an effect that all of them could measure. Is that worth exact arithmetic?

## Rules that must always hold
1. A forbidden combination never appears in a chosen variant.
2. The current checkout is always one of the variants.
3. The shares add up to exactly 100%, and the visitors to exactly the number that I have.
4. The fast swap scores match a plain version's, within tolerance.
5. If the chosen variants can't separate effects that I asked for, the report says so.
6. The precision that's printed is what the printed variants and split would really give me.
7. A study that's accepted has no comma directly between two digits in its lists of options, and no
   comment inside a line: a `#` with a space or tab on both sides, before the line's trailing space.
8. The report calls its figures rough just when some "detects" reaches the limit, which is half of the
   conversion rate, or half of 100 minus the rate if that's smaller.

## Other rules
- The chosen variants are all different. If fewer are allowed than were asked for, all are tested.
- A `forbid` line that rules out the current checkout is refused, and so is one that names a choice
  twice.
- A line that has both a comment and a comma between digits is refused for the comment.
- If there are too few variants for every effect, the options' own effects come first, and then the
  interactions, each in the order listed. The rest are kept out of the variants where that's
  possible, so that they don't get mixed into the others. The report names them, and says how many
  variants it would take. Those that would be mixed even then are listed apart.
- Of effects that can't be separated, the earlier ones get a margin, marked as mixed, and the last
  gets none. That margin is for the mixture.
- The report only says that more variants wouldn't help an effect if even all the allowed ones
  couldn't measure it, or separate it from any effect that its line names.
- A study is refused, with no report, if the arithmetic can't be trusted for its margins or for what's
  mixed with what.
- Two names that differ only in how an accent is typed count as one name listed twice. A `forbid` or
  `interact` line has to spell a name exactly as its `choice` line does.
- Shares are in hundredths of a percent, so an even split may differ by 0.01% between variants.
