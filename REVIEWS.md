# Reviews
The owner has since decided on the first review's gaps 1, 2 and 5, and the second's 1, 2 and 3, and
README.md says what happens now. The other gaps stay as they are.

## 2027-01-07, after `--whole-percents`
**No bug found.**

### What was tried, on the built program
- Over 7,000 drawn small studies against a separate model in exact fractions: the split, whole
  percents, margins, warnings and sheet, and then the results' changes, predicted count, best and
  gain, with ties and with lines split and shuffled. All agreed.
- About 2,100 drawn studies of 8 to 16 choices and up to 100 `forbid` lines, from sheet to results,
  and studies at each size limit. None panicked or was wrongly refused. The slowest of those made by
  hand took 7 s, and no drawn plan took over 20 s.
- Names with quotes, emoji and byte order marks, or spelled like the sheet's headings. Sheets with
  odd line ends, open quotes, a totals line and huge counts. Files doubled, cut short, linked and
  piped back in. A full disk, one core, and the extremes of each option.

### Gaps for the owner to decide
Each of these follows README.md, NOTES.md or a ticket, but could hurt a user. The worst is first.

1. **The variant that did worst can be named best, as "clear" and "tested", with no warning.** The
   study is `choice a: x, y` and `choice b: p, q`, with no `interact` line. The orders are 750 of
   25,000 for x,p, 1,250 of 25,000 for each of y,p and x,q, and 100 of 5,000 for y,q. So y,q
   converted at 2%, against today's 3%. The report says "Switch to a=y, b=q. Gain: +1.50 ±0.61,
   which is clear. This variant was tested." README.md warns of unlisted interactions, but here the
   sheet itself shows one. Should the report warn when the tested rates don't fit?
2. **One stray order can decide the best.** For `choice a: x, y, z`, x has 1,500 orders of 50,000, y
   has 1,800 of 50,000, and z has 1 of 1, such as a tester's. The report says "Switch to a=z. Gain:
   +97.00 ±40.05, which is clear." The rough line is under EFFECTS, and BEST has no such caution.
   Should a gain that rests on so few visitors be called clear?
3. **Whole percents can move a share far more than rounding would, and the report doesn't say so.**
   This bears on the open question in NOTES.md. From 25 to 49 variants, each gets at least 2%. With
   one choice of 49 options and `--variants 49`, the current checkout drops from 12.60% to 4%, and
   the first effect's margin grows from ±0.84 to ±0.92. The margins are right for the printed split.
4. **A spreadsheet can turn one option into another.** With `choice form: 1.0b, 1.1, 1.10`, a sheet
   whose `1.10` was saved as `1.1` is accepted, and the two lines add up. With 1,200 orders of
   40,000, 810 of 30,000 and 1,200 of 30,000, it says to switch to 1.1, which was worse, and calls
   that clear. It does warn that 1.10 is in none of the variants.
5. **Ditto marks in an ignored column lose a line.** `2,",1000,40,y` and then `3,",1000,50,z` are
   read as one row, since a quoted cell may span lines. The counts for y are dropped, with no
   refusal.
6. **Lopsided results are refused sooner than README.md's "about 10^11".** With 1,000 variants and
   999 effects, one visitor for the current checkout and 10^9 for each of the others are refused.
   10^8 is accepted, so no real experiment should meet this.

Two other known gaps were tried, and are as README.md says: `y #new` is read as one option, and
results that are built to hit the prime predict 184 variants where 183 is right.

## 2027-01-07, a second look, where the first didn't go
**No bug found.**

### What was tried, on the built program
- About 4,800 drawn studies of up to 11 choices and 69 effects, many with options that require
  others, against a separate model: which effects get a margin, the margins, what's mixed and each
  "Because" heading. No split was worse than an even one. Where there was room for every effect, no
  single swap improved the design.
- About 2,900 results of that size, built from known effects, with ties and unplanned variants. The
  predicted count, the best, its gain and its margin all agreed.
- About 1,600 drawn studies for panics and time: up to 22 choices, or 300 options for one, or 1,000
  variants. None panicked. With up to 60 variants, the slowest took 18 s. See gap 7 for 1,000.
- 12,000 ways to quote, pad and break the lines of one sheet, checking the report or the refusal's
  line number. Only a no-break space beside a quoted cell was refused. A sheet with a line for each
  of 5 million visitors took 3 s.
- 3,000 simulated experiments of examples/checkout.txt with no real effects. The gain was clear in 9.

### More gaps for the owner to decide
Each of these follows README.md or a ticket, but could hurt a user. The worst is first. The first
four use `choice a: x, y`, or the study that they name.

1. **Adding up periods with different splits can make the worse variant a "clear" winner.** In week
   one, x has 1,350 orders of 45,000 and y has 140 of 5,000. In a sale week, x has 1,250 of 25,000
   and y has 1,200 of 25,000. So y is 0.2 points worse in both. With those four lines, the report
   says "Switch to a=y. Gain: +0.75 ±0.26, which is clear." README.md says that lines add up, but
   not that this needs the same split throughout. Should it, or should the report warn?
2. **A mistyped count isn't noticed, though the sheet has the planned share.** In README.md's filled
   sheet, type 779 for variant 5's 7796 visitors. That's 0.84% of them, beside a share of 7.73. The
   report now calls guest login "worse", and says "Switch to button=top, cards=typed. Gain: +6.49
   ±1.00, which is clear." Should it warn when the visitors are far from the shares?
3. **Lines pasted twice turn chance into "clear".** With 1,500 and 1,590 orders of 50,000 each, the
   gain is "+0.18 ±0.21, which could be chance". With both lines repeated, it's "+0.18 ±0.15, which
   is clear". Only the totals at the top show it. Should identical lines get a warning?
4. **A broken variant narrows the others' margins,** since they use the overall rate. For
   `choice a: x, y, z` with 100,000 visitors each, x has 3,000 orders and z has 3,145. Without y's
   line, z's gain could be chance. If y has 0 orders, z is "better" and its gain is "clear".
5. **A name can still be split in two, with no refusal.** `choice label: Buy now, "Yes, place my
   order"` tests `"Yes` and `place my order"`. A price in full-width digits, `３,０００円`, is split
   too: the ticket means 0 to 9, but README.md just says "digits". `choice a: x, y // new, untried`
   has three options, and `choice cutoff 17:00: off, on` has one named `00: off`.
6. **A "clear" gain can be impossible.** Take three choices of two options, and 25,000 visitors for
   each variant. Today's converts at 70%, and each single switch at 82%. The report says to make all
   three: "Gain: +36.00 ±2.40, which is clear." That's a rate of 106%. It does say "wasn't tested".
7. **Time runs to minutes far below the limit on combinations.** Six choices of 3, 2, 2, 100, 2 and
   3 options that all interact have 7,200 variants and 818 effects. With `--variants 1000`, the plan
   took 4.6 minutes on four cores. README.md says how time grows, but only warns of a study that's
   near all three limits.
