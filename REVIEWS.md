# Reviews

## 2027-01-07, after `--whole-percents`
**No bug found.**

### What was tried, on the built program
- Over 7,000 drawn small studies against a separate model in exact fractions: the split, whole
  percents, margins, warnings and sheet, and then the results' changes, predicted count, best and
  gain, with ties and with lines split and shuffled. All agreed.
- About 2,100 drawn studies of 8 to 16 choices and up to 100 `forbid` lines, from sheet to results,
  and studies at each size limit. None panicked or was wrongly refused. The slowest of those made by
  hand took 7 s, and no drawn plan took over 20 s.
- Names with quotes, emoji and byte order marks, or spelled like the sheet's headings. Sheets with
  odd line ends, open quotes, a totals line and huge counts. Files doubled, cut short, linked and
  piped back in. A full disk, one core, and the extremes of each option.

### Gaps for the owner to decide
Each of these follows README.md, NOTES.md or a ticket, but could hurt a user. The worst is first.

1. **The variant that did worst can be named best, as "clear" and "tested", with no warning.** The
   study is `choice a: x, y` and `choice b: p, q`, with no `interact` line. The orders are 750 of
   25,000 for x,p, 1,250 of 25,000 for each of y,p and x,q, and 100 of 5,000 for y,q. So y,q
   converted at 2%, against today's 3%. The report says "Switch to a=y, b=q. Gain: +1.50 ±0.61,
   which is clear. This variant was tested." README.md warns of unlisted interactions, but here the
   sheet itself shows one. Should the report warn when the tested rates don't fit?
2. **One stray order can decide the best.** For `choice a: x, y, z`, x has 1,500 orders of 50,000, y
   has 1,800 of 50,000, and z has 1 of 1, such as a tester's. The report says "Switch to a=z. Gain:
   +97.00 ±40.05, which is clear." The rough line is under EFFECTS, and BEST has no such caution.
   Should a gain that rests on so few visitors be called clear?
3. **Whole percents can move a share far more than rounding would, and the report doesn't say so.**
   This bears on the open question in NOTES.md. From 25 to 49 variants, each gets at least 2%. With
   one choice of 49 options and `--variants 49`, the current checkout drops from 12.60% to 4%, and
   the first effect's margin grows from ±0.84 to ±0.92. The margins are right for the printed split.
4. **A spreadsheet can turn one option into another.** With `choice form: 1.0b, 1.1, 1.10`, a sheet
   whose `1.10` was saved as `1.1` is accepted, and the two lines add up. With 1,200 orders of
   40,000, 810 of 30,000 and 1,200 of 30,000, it says to switch to 1.1, which was worse, and calls
   that clear. It does warn that 1.10 is in none of the variants.
5. **Ditto marks in an ignored column lose a line.** `2,",1000,40,y` and then `3,",1000,50,z` are
   read as one row, since a quoted cell may span lines. The counts for y are dropped, with no
   refusal.
6. **Lopsided results are refused sooner than README.md's "about 10^11".** With 1,000 variants and
   999 effects, one visitor for the current checkout and 10^9 for each of the others are refused.
   10^8 is accepted, so no real experiment should meet this.

Two other known gaps were tried, and are as README.md says: `y #new` is read as one option, and
results that are built to hit the prime predict 184 variants where 183 is right.
