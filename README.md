# checkouts

Picks a few dozen checkout variants from thousands, so that an experiment can still separate the
effect of each design choice. It prints the variants, a traffic split and how precisely each effect
could be measured, and says so if some effects can't be separated. Afterward, it reads the
experiment's results and names the best checkout.

    stet build -o tmp/checkouts
    tmp/checkouts examples/checkout.txt

That example picks 30 of 4,752 variants, for twelve choices.

## Describing a study
Save this as small.txt:

    # The first option of each choice is what the checkout has today.
    choice login: required, guest
    choice button: bottom, top, sticky
    choice cards: saved, typed
    forbid login = guest, cards = saved
    interact login, button

- `choice` lists two or more options, with the current one first. Names may have spaces, but not
  commas, and there's no quoting. A comma directly between two digits is refused, so write `$1000`
  for one option, and `1, 2` for two.
- Names that differ by an invisible character are different names.
- `forbid` rules out every variant that has all of the options on its line.
- `interact` asks for the interaction of each pair of the choices on its line.
- A line that starts with `#` is a comment, and a comment needs a line of its own. Any other line is
  refused if it has a `#` with a space or tab on both sides, not counting white space at its end.
- Every other `#` is part of a name, as in `#f00`, `design #2` and `PO #`. So a comment with no
  space after its `#` isn't noticed: `choice a: x, y #new` has an option named `y #new`.
- Lines end with LF or CR LF. One that has another kind of line break inside it is refused.

Then `tmp/checkouts small.txt --variants 8 --visitors 50000 --conversion 4.5` prints:

    Test 8 of the 9 allowed variants. Visitors in all: 50,000.
    Every requested effect can be measured separately.

    VARIANTS
    variant       share  visitors  login     button  cards
    1 (current)  21.67%    10,835  required  bottom  saved
    2            13.36%     6,680  required  top     saved
    3            13.36%     6,680  required  sticky  saved
    4            16.78%     8,390  guest     bottom  typed
    5             7.73%     3,865  required  top     typed
    6             9.68%     4,840  guest     top     typed
    7             7.73%     3,865  required  sticky  typed
    8             9.69%     4,845  guest     sticky  typed

    PRECISION
    In percentage points, at a conversion rate of 4.5%. "margin" is for 95% confidence, and
    "detects" is the smallest effect that would clear it 80% of the time.
    effect                       margin  detects
    login=guest                   ±0.83     1.18
    button=top                    ±0.60     0.85
    button=sticky                 ±0.60     0.85
    cards=typed                   ±0.58     0.83
    login=guest x button=top      ±0.94     1.35
    login=guest x button=sticky   ±0.94     1.35

The outcome is always a conversion rate, and effects add up in percentage points.
`login=guest` is the change in conversion from that one switch, while any choice that it interacts
with stays as it is today. `login=guest x button=top` is what the two add when they're together,
beyond their own effects. The margins assume that no other choices interact, that every variant
converts at about today's rate, and that there are enough orders for the normal approximation. Each
is for one effect, with no correction for looking at many.

A small experiment looks better than it is: at 3% with 100 visitors, an A/B test finds the effect
under "detects" 68% of the time. So the limit for "detects" is half of the conversion rate, or half
of 100 minus the rate if that's smaller. If any effect reaches it, before rounding, and whether it's
mixed or not, this line follows the table:

    With so few visitors, the figures are only rough where "detects" is 1.50 or more.

An interaction that was asked for is never dropped to unmix an option. If wallets need one of two
new logins, and those choices interact, then `wallet=on` stays mixed however many variants there
are, since it's defined at today's login.

Advice about what more variants would do is only worked out modulo a prime, so a study that's built
to hit that prime can get wrong advice. The one that's known has nearly 15,000 `forbid` lines.

| Option | Default | |
|-|-|-|
| `--variants N` | 30 | How many to test, including the current checkout |
| `--visitors N` | 100000 | Visitors in the whole experiment: at least two for each variant that's tested |
| `--conversion PERCENT` | 3 | Today's conversion rate: at least 0.000001, and below 100 |
| `--starts N` | 4 to 500, by size | More random starts may find a better design |
| `--seed N` | 1 | The same study, options and seed give the same report |
| `--whole-percents` | | Round the shares to whole percents, for up to 100 tested variants |
| `--sheet` | | Print the plan as CSV, in place of the report |
| `--results FILE` | | Read a filled sheet, and make no plan, so the planning options change nothing |

Pass `-` as either file, but not both, to read standard input. The exit code is 0 for a report, even
one with a warning, 1 for a study or results that are refused, 2 for a wrong option, an unreadable
file or `--sheet` with `--results`, and 3 if the report couldn't be written.

### Whole percents
Many experiment tools take only whole percents. `--whole-percents` chooses the same variants, in the
same order, and rounds each share to the nearest one. A half goes up, and so does a share that would
land below half of an even share. The report writes `13%` and the sheet `13`, and the visitors and
the precision are worked out from the new shares.

The shares still add up to exactly 100%. Rounding alone often misses that, and then as few points as
it takes are moved, one at a time. A missing point goes to the variant that's furthest below its
unrounded share. An extra one comes from the variant that's furthest above, of those that would
still have half of an even share. In a tie, the earlier variant ends up with more. The shares above
would round to 101%, so they become 21, 13, 13, 17, 8, 10, 8 and 10.

A plan that would test over 100 variants is refused, so `--variants 500` is fine where only ten are
allowed. If there are also too few visitors, that refusal comes first.

## From a study to a decision
First, print the plan for small.txt as a sheet. If the report would warn, the warning and what can't
be separated go to standard error.

    tmp/checkouts small.txt --variants 8 --sheet > sheet.csv

Then run the experiment with each variant's share of the traffic, and fill in the two empty columns:

    variant,share,visitors,orders,login,button,cards
    1,21.67,21640,954,required,bottom,saved
    2,13.36,13271,595,required,top,saved
    3,13.36,13366,663,required,sticky,saved
    4,16.78,16821,829,guest,bottom,typed
    5,7.73,7796,312,required,top,typed
    6,9.68,9714,490,guest,top,typed
    7,7.73,7800,394,required,sticky,typed
    8,9.69,9610,540,guest,sticky,typed

Now read the results with `tmp/checkouts small.txt --results sheet.csv`:

    Results of 8 variants. Visitors in all: 100,018. Orders: 4,777.
    Every requested effect can be measured separately.

    EFFECTS
    In percentage points, at the overall rate of 4.78%.
    effect                       change  margin  detects
    login=guest                   +0.71   ±0.60     0.86  better
    button=top                    -0.03   ±0.43     0.62
    button=sticky                 +0.66   ±0.43     0.62  better
    cards=typed                   -0.19   ±0.42     0.60
    login=guest x button=top      +0.15   ±0.69     0.98
    login=guest x button=sticky   +0.03   ±0.69     0.98

    BEST
    These results predict 9 of the 9 allowed variants.
    Switch to login=guest, button=sticky, cards=typed.
    Gain: +1.21 ±0.71, which is clear. This variant was tested.

The gain is clear, so switch to guest login and the sticky button. Typed cards come with
them, since guests can't have saved ones.

**The gain tends to be overstated,** even when it's clear, because the variant that comes out on top
has usually had some luck. Its margin is widened for the number of variants that could have won, but
the gain itself isn't lowered. **Predictions assume no unlisted interactions.** If choices interact
and the study doesn't say so, the best may be wrong, above all if it wasn't tested. To be sure of
it, test it against the current checkout.

### The sheet
- The first two columns are ignored, and the choices may come in any order, each once.
- Quoted cells, spaces around cells, CR LF, a byte order mark, and lines that are blank or only
  commas are all accepted.
- A quoted cell has to end on its own line, in any column, and in the heading too. So a ditto mark
  (`"`) is refused, at the line where it opens a quote.
- Any allowed variant may appear, planned or not. Lines for the same variant add up, and the report
  says so. A variant with no visitors in all wasn't tested.
- A line is refused, by its number, for a wrong heading or number of cells, an unknown option, a
  forbidden variant, a count that isn't plain digits, or more orders than visitors.
- Results are refused if they have no visitors for the current checkout, under two or over 1,000
  tested variants, over 2^56 visitors, no orders, or an order from every visitor.
- Names are printed as they are. A spreadsheet may turn one such as `007` or `=x` into a number or a
  formula, so import the choices' columns as text.

### The results
The effects are fitted to the tested variants' conversion rates by least squares, weighted by
visitors. Margins and warnings are as in a plan, for the visitors really had and the overall rate.
A separate effect is `better` or `worse` if it exceeds its margin, before rounding.

The results predict an allowed variant if every equally good fit gives it the same rate, and the
best is the one of those with the highest. Rates within 0.000001 points of the highest tie. A tie
goes to the fewest switches, and then to the earlier option at the first choice that differs. The
gain's margin is its standard error times the normal quantile at 1 − 0.025/M, where M counts the
predicted variants other than the current one.

M is only worked out modulo a prime, so results that are built to hit that prime can have too high a
count. And floats can't weigh one variant against another that has about 10^11 times its visitors,
so such results may be refused as too nearly inseparable.

### When to doubt the best
The BEST section may end with the lines below, in this order. They change no figure, no mark on an
effect, no choice of best and no exit code. With a WARNING among them, "which is clear" becomes
"which is in doubt", and "could be chance" stays. R is the overall rate, rates are in percent, and
figures are compared before rounding.

    WARNING: The tested rates don't fit. Check the counts, and look for an unlisted interaction.

The effects don't explain what the variants did, so the best may really be worse than today's. The
sheet above gets this line if 7796 is typed as 779, and it can follow "Keep the current checkout."
too. Each tested variant's visitors are multiplied by the square of its rate minus its fitted rate,
and the sum is divided by R × (100 − R). D is the number of tested variants, minus 1, minus the
number of effects that get a margin. The line is printed if D is above 0 and the figure exceeds
(√D + 2)².

- **A poor fit can't be seen when D is 0,** since any rates then fit exactly. Nor can a wrong count
  for a variant that's the only one to measure some effect. So test more variants than the effects
  need.
- **Chance alone occasionally gives this warning:** about one experiment in 350, and more if some
  variants have very few orders, or rates far from R.

The second line is printed whenever there's a gain whose margin reaches R, or 100 − R if that's
smaller. One stray order, such as a tester's, can make a gain like that, so get more visitors for
the variant, or remove its line.

    WARNING: The gain rests on too few visitors.

The last line counts the variants that have more than one line with visitors. It doesn't change
"clear", and it can follow "Keep the current checkout."

    Lines were added up for 2 of the variants. Check that none is a repeat, and that the split never changed.

A sheet can't show which lines belong together, so they're always added. A line that's pasted twice
makes the margins too narrow. And **adding up periods needs the same split throughout.** Otherwise a
variant that had more of the traffic in a good week can win, though it lost in every week. If the
split changed, read each period's results by themselves.

## How it works
1. Row reduction finds the effects that the allowed variants can separate (src/span.stet).
2. Fedorov exchange starts from a random design, and keeps making the swap that most raises the
   determinant of the information matrix (src/exchange.stet). SIMD matrix products score every
   possible swap. The best of many starts wins, which may not be the best there is.
   - The choices are split into three groups, so a score is a sum of terms for pairs of groups
     (src/grouping.stet, src/grid.stet, src/terms.stet).
   - A min-plus product adds those up for every swap, in bytes (src/sweep.stet). The few near the
     top are scored again in floats (src/shortlist.stet).
   - A close call goes to one full matrix product (src/scores.stet). So does every swap of a study
     that's tiny, or has too many interactions to split, and such a study gains little from the above.
3. The traffic is split to lower the effects' average variance, and each variant keeps at least half
   of an even share (src/traffic.stet).
4. The precision and the warnings are worked out from the chosen variants and their visitors
   (src/model.stet).
5. Results get their precision and warnings in the same way, and then a fit (src/outcome.stet).
   Every allowed variant is considered for the best (src/prediction.stet, src/totals.stet), which takes
   under 2 s and about 100 MB at the limits below.

On four cores:

| Study | Allowed variants | Options | Time | Memory |
|-|-|-|-|-|
| examples/checkout.txt | 4,752 | `--starts 5000` | 0.5 s | 3.2 MB |
| examples/mixed.txt | 52,030 | `--starts 500` | 0.3 s | 3.7 MB |
| examples/threes.txt | 346,112 | `--variants 48 --starts 20` | 0.12 s | 5.8 MB |

A study may have up to 4,194,304 combinations, 999 effects and 1,000 chosen variants. A larger one
is refused, since nothing is sampled and every swap is scored. Time grows with the allowed variants,
times the square of the number chosen, and for a study that can't be split, times the effects too.
So one that's near all three limits at once won't finish in useful time.

## What's proved, and what's tested
### Proved
The proofs cover every study that's accepted, and every plan and result that's worked out. It's only
tested that valid input gets an answer, and not a refusal or a panic, and that the command line's
options are passed on. What's printed is only tested too, except where a rule below names a cell, a
row, a line or a warning.

The rules marked † have one exception. The program counts modulo the prime 2^61 - 1, so it can
overlook a difference that's an exact multiple of that prime. That takes over 36 variants and over
36 effects, and "Checked on every run" says what guards against it.

Reading the study (src/study_file.stet, src/effects.stet):
- Every `choice`, `forbid` and `interact` line is in the study, under the names that were written,
  and nothing else is. A choice's options keep their order, so the first is the current one.
- No list of options has a comma directly between two digits, and no `choice`, `forbid` or
  `interact` line has a `#` with a space or tab on both sides.
- Every new option has an effect, and so has every pair of them that may interact.

The plan (src/plan.stet):
- No chosen variant has a forbidden combination, and the count of allowed variants is exact.
- The first variant is the current checkout.
- Any two variants differ in at least one option. There are as many as were asked for, or else all
  that are allowed.
- The shares add up to exactly 100%, and the visitors to exactly the number given.
- Each variant keeps at least half of an even share, and its visitors are less than one away from
  that variant's share of them.
- A study is refused for too few visitors just when it has under two for each variant that would be
  tested, and the refusal gives the number needed. In a plan, every variant gets a visitor.
- If the chosen variants only ever have two effects together, neither is called separate.
- Nor is any other effect that the chosen variants can't separate, which is one whose size could
  change, along with others', without changing any of their rates. †

Whole percents (src/plan.stet, src/traffic.stet):
- All of the plan's rules still hold. Every share is a whole percent, and none is 0.
- The option doesn't change the variants or their order.
- With enough visitors, a plan is refused for too many variants just when over 100 would be tested.
- Each share goes to the nearest whole percent, or the next if that's below half of an even share,
  whenever those add up to 100%. Which points are moved otherwise is only tested, and so is that
  rounding starts from the shares that the plan has without the option.

The report (src/report.stet):
- The table of variants has a row for each one, with its visitors, and its option below each
  choice's name.
- The summary at the top says WARNING just when some requested effect isn't called separate. The
  same warning with `--sheet` or `--results` is only tested.

The sheet (src/sheet.stet):
- The choices' cells in a printed sheet read back as the planned variants.
- The choices' cells on any line are only ever read as an allowed variant that has those options.
- Each share's cell is the same as in the report's table, without the `%`. That both show the plan's
  share correctly is only tested.

Adding up the lines (src/results.stet, src/report_outcome.stet):
- Each line with visitors that's handed over is counted exactly once, in its own variant's visitors
  and orders, and in the visitors in all.
- If any variant had more than one such line, the BEST section ends by saying that lines were added
  up. The number in that line is only tested.

Turning cells into CSV and back, handing over each line of the file and reading its counts are only
tested.

The results (src/outcome.stet):
- The checkout that's picked as best is allowed, and the count of allowed variants is exact.
- Of the allowed variants that the results predict, none beats the best by more than a tie, going by
  the fitted changes. † The proof compares those changes in whole steps. Fitting them, turning them
  into steps so that a tie is 0.000001 points, and settling a tie are only tested.
- An effect that the tested variants can't separate is never called separate. †
- The row of an effect that isn't called separate says so, and never says `better` or `worse`.
- Once the rates are found not to fit, or the gain to rest on too few visitors, the BEST section has
  that warning, and any gain is "in doubt" or "could be chance". Finding those two is only tested.

The gain, the count of predicted variants, the "Switch to" line that names the best, and putting the
sections together are only tested.

### Checked on every run
- Row reduction checks that each reciprocal it works out is right, and would panic if one weren't.
  The proof about separate effects relies on that.
- Each effect without a margin is a combination of just the effects that it's said to be mixed with,
  to within 0.0001 in floats, or the study is refused. This covers the chosen variants, and not the
  advice about what more of them would do.
- A study whose effects are too nearly inseparable for floats is refused.
- Both of those go for results too, and results are refused unless their fit settles to within 10^-8
  points.
- The results predict the checkout named best, both modulo the prime and to within 0.0001 in floats,
  or they're refused.
- The random change that finds the predicted variants moves no tested one, or the program would
  panic. The proof that none beats the best relies on that.

### Only tested
- Swap scores match a plain ratio of determinants, to within 0.0001 times the candidate's highest
  score, or 0.0001 if that's below 1. The tests use random designs of up to 30 variants.
- A swap's score in bytes is never too low, and the search chooses the same variants as a plain one
  that inverts the matrix after every swap. What counts as a close call is an estimate of rounding,
  and not a proved bound. The drawn studies have up to 20 options for a choice and 60 `forbid`
  lines, and the designs up to about 200 variants. Some are made to barely separate their effects.
- The built program, with its real vector code, chooses the plain search's variants for 61 studies
  and sizes (test/same_as_plain.stet). That only tries the instructions of the machine that runs it.
  The two searches share the code that reduces rows and inverts a matrix, which has its own tests.
- No single swap improves a finished design, and the search finds known orthogonal designs.
- The report marks only the effects that can't be measured separately, and names what each is mixed
  with and why, as plain elimination finds them.
- The margins match Cramer's rule, a textbook A/B test and simulated experiments. For nearly
  inseparable effects they match exact ones to within 0.01% of their size.
- The report calls its figures rough just when some "detects" reaches the limit. In the A/B tests
  that were tried and aren't called rough, the effect under "detects" is found over 75% of the time,
  by an exact count of orders.
- With too few variants, an effect without a margin is only in them if the measured ones need it,
  given the others that were kept out.
- Whole percents move as few points as it takes to make 100%, each where it strays the least, and no
  variant overtakes one that had more. The margins are those of the rounded split.
- The choices and the effects come in the order that they were listed.
- A printed sheet whose names have quotes, spaces and byte order marks in them reads back as the
  planned variants, with their counts.
- The changes, the predicted variants, the best, its gain and their variances match a plain fit, on
  drawn results of up to 25 variants, half of them with many ties.
- On drawn results of that size, the warning of a poor fit appears just when a plain fit says so,
  the one of too few visitors just when the gain's margin reaches its limit, and any other gain that
  exceeds its margin is clear.
- Spreading the counts over more lines, in any order, only adds the line that says so.
- A drawn sheet with closed and open quotes has every line counted once, or is refused where the
  first quote is left open.
- No margin in an A/B plan is printed as zero, at drawn rates and numbers of visitors out to their
  limits.
- In 400 simulated experiments of 16 variants with no real effects, the gain exceeds its margin at
  most 5% of the time, and the fit is called poor at most 1% of the time.
