# checkouts

A dozen design choices make thousands of possible checkouts, but most shops have the traffic to test
only a few dozen. This command picks the variants to test, so that the experiment can still measure
the effect of each choice. It splits the traffic among them, and says how precise the answers will
be. When the experiment is over, it reads the results and names the best checkout.

## From a study to a decision
Build the command with `stet build -o tmp/checkouts`. The steps below then run as shown.

### 1. Describe the study
A study is a text file that lists your choices.

    $ cat examples/small.txt
    # The first option of each choice is what the checkout has today.
    choice login: required, guest
    choice button: bottom, top, sticky
    choice cards: saved, typed
    forbid login = guest, cards = saved
    interact login, button

A `choice` line lists two or more options, with today's first. A `forbid` line rules out every
variant that has all of its options. An `interact` line names choices whose effects may depend on
each other, and asks for each pair of them to be measured together.

### 2. Plan the experiment
Say how many variants you can test, how many visitors you expect, and what percentage buy today.

    $ tmp/checkouts examples/small.txt --variants 8 --visitors 50000 --conversion 4.5
    Test 8 of the 9 allowed variants. Visitors in all: 50,000.
    Every requested effect can be measured separately.

    VARIANTS
    variant       share  visitors  login     button  cards
    1 (current)  21.67%    10,835  required  bottom  saved
    2            13.36%     6,680  required  top     saved
    3            13.36%     6,680  required  sticky  saved
    4            16.78%     8,390  guest     bottom  typed
    5             7.73%     3,865  required  top     typed
    6             9.68%     4,840  guest     top     typed
    7             7.73%     3,865  required  sticky  typed
    8             9.69%     4,845  guest     sticky  typed

    PRECISION
    In percentage points, at a conversion rate of 4.5%. "margin" is for 95% confidence, and
    "detects" is the smallest effect that would clear it 80% of the time.
    effect                       margin  detects
    login=guest                   ±0.83     1.18
    button=top                    ±0.60     0.85
    button=sticky                 ±0.60     0.85
    cards=typed                   ±0.58     0.83
    login=guest x button=top      ±0.94     1.35
    login=guest x button=sticky   ±0.94     1.35

The effect `login=guest` is the change in conversion from that one switch, while any choice that it
interacts with stays as it is today. `login=guest x button=top` is what the two add when they're
together, beyond their own effects.

If "detects" is larger than the effects that you hope for, you need more visitors or fewer options.
If the variants can't separate some effects, the report warns you, and says whether more variants
would help. For a study of full size, try examples/checkout.txt, which picks 30 variants of 4,752.

### 3. Run it, and fill in the sheet
Print the plan as CSV, to save and open in a spreadsheet. Any warning goes to standard error.

    $ tmp/checkouts examples/small.txt --variants 8 --sheet
    variant,share,visitors,orders,login,button,cards
    1,21.67,,,required,bottom,saved
    2,13.36,,,required,top,saved
    3,13.36,,,required,sticky,saved
    4,16.78,,,guest,bottom,typed
    5,7.73,,,required,top,typed
    6,9.68,,,guest,top,typed
    7,7.73,,,required,sticky,typed
    8,9.69,,,guest,sticky,typed

Give each variant its share of the traffic. When the experiment ends, fill in the two empty columns.

    $ cat examples/small.csv
    variant,share,visitors,orders,login,button,cards
    1,21.67,21640,954,required,bottom,saved
    2,13.36,13271,595,required,top,saved
    3,13.36,13366,663,required,sticky,saved
    4,16.78,16821,829,guest,bottom,typed
    5,7.73,7796,312,required,top,typed
    6,9.68,9714,490,guest,top,typed
    7,7.73,7800,394,required,sticky,typed
    8,9.69,9610,540,guest,sticky,typed

### 4. Read the results
    $ tmp/checkouts examples/small.txt --results examples/small.csv
    Results of 8 variants. Visitors in all: 100,018. Orders: 4,777.
    Every requested effect can be measured separately.

    EFFECTS
    In percentage points, at the overall rate of 4.78%.
    effect                       change  margin  detects
    login=guest                   +0.71   ±0.60     0.86  better
    button=top                    -0.03   ±0.43     0.62
    button=sticky                 +0.66   ±0.43     0.62  better
    cards=typed                   -0.19   ±0.42     0.60
    login=guest x button=top      +0.15   ±0.69     0.98
    login=guest x button=sticky   +0.03   ±0.69     0.98

    BEST
    These results predict 9 of the 9 allowed variants.
    Switch to login=guest, button=sticky, cards=typed.
    Gain: +1.21 ±0.71, which is clear. This variant was tested.

An effect is `better` or `worse` if it's measured separately and exceeds its margin. The best
checkout is the one with the highest predicted rate, whether or not it was tested. Here the gain is
clear, so switch to guest login and the sticky button. Typed cards come with them, since guests
can't have saved ones.

**The gain tends to be overstated,** because the variant that comes out on top has usually had some
luck. Its margin allows for that, but the gain itself isn't lowered. **The best may be wrong if
choices interact and the study doesn't say so.** To be sure of it, test it against today's checkout.

### When to doubt the best
The BEST section may end with up to three more lines. They change no figure and no exit code, but
either warning turns "is clear" into "is in doubt".

- **"The tested rates don't fit"** means that the effects don't explain what the variants did, so
  the best may be worse than today's. Look for a mistyped count or an unlisted interaction. Chance
  alone gives this warning in about one experiment in 350, and more often if some variants have very
  few orders or unusual rates. It can only appear if you test more variants than the effects need,
  and it misses a wrong count for a variant that's the only one to measure some effect.
- **"The gain rests on too few visitors"** can come from one stray order, such as a tester's. Get
  more visitors for that variant, or remove its line.
- **"Lines were added up"** means that some variants have several lines in the sheet. A line that's
  pasted twice makes the margins too narrow. If the split changed between periods, read each period
  by itself, or a variant that had more traffic in a good week can win though it lost in every week.

## Options
| Option | Default | Meaning |
|-|-|-|
| `--variants N` | 30 | How many to test, including the current checkout. If fewer are allowed, all are tested |
| `--visitors N` | 100000 | Visitors in the whole experiment: at least two for each variant that's tested |
| `--conversion PERCENT` | 3 | Today's conversion rate: at least 0.000001, and below 100 |
| `--starts N` | 4 to 500, by size | More random starts may find a better design |
| `--seed N` | 1 | The same study, options and seed give the same report |
| `--whole-percents` | | Round the shares to whole percents, for up to 100 tested variants |
| `--sheet` | | Print the plan as CSV, in place of the report |
| `--results FILE` | | Read a filled sheet, and make no plan, so the planning options change nothing |

Pass `-` as either file, but not both, to read standard input. The exit code is 0 for a report, even
one with a warning. It's 1 for a study, a plan or results that are refused, 2 for a wrong option, an
unreadable file or `--sheet` with `--results`, and 3 if the report couldn't be written.

`--whole-percents` is for experiment tools that take nothing finer. It keeps the same variants, and
works out the visitors and margins from the rounded shares. A half goes up, and so does a share that
would land below half of an even share. If the total isn't then 100%, it's mended a point at a time.
A missing point goes to the variant that's furthest below its unrounded share. An extra one comes
from the variant that's furthest above, of those that would still have half of an even share. In a
tie, the earlier variant ends up with more. **This can move a share far.** With one choice of 49
options, all tested, the current checkout drops from 12.60% to 4%.

## Writing the files
In a study, names may have spaces but not commas, and there's no quoting. A comma directly between
two digits is refused, so write `$1000` for one option, and `1, 2` for two. Here and in a sheet,
"digits" means 0 to 9. A comment starts with `#`, and needs a line of its own. Elsewhere, a `#` with
a space on both sides is refused, and any other is part of a name, as in `#f00` or `y #new`.

In a sheet, the first two columns are ignored, and the choices may come in any order. Any allowed
variant may appear, planned or not, and one with no visitors wasn't tested. Counts have to be plain
digits. A quoted cell has to end on its own line, so a ditto mark (`"`) is refused. A spreadsheet
may turn a name such as `007` or `1.10` into a number, so import the choices' columns as text.

## What's proved, and what's tested
### Proved
These hold for every study that's accepted, and every plan or result that's worked out.

- **The study** has every `choice`, `forbid` and `interact` line as it was written, and nothing
  else. No list of options has a comma directly between two digits, and none of those lines has a
  `#` with a space on both sides. Every new option gets an effect, and so does every pair that may
  interact.
- **The variants** are all different, none is forbidden, and the first is the current checkout.
  There are as many as you asked for, or else all that are allowed, and that count is exact.
- **The shares** add up to exactly 100%, and the visitors to exactly the number given. Each variant
  gets at least half of an even share, and its visitors are less than one away from its share. A
  plan is refused for too few visitors just when it has under two for each variant.
- **Whole percents** keep those rules and the same variants, and no share is 0. Shares are only
  rounded, with no point moved, whenever that makes 100%. Given enough visitors, they're refused
  just when over 100 variants would be tested.
- **An effect that the variants can't separate** is never called separate. † A plan's summary says
  WARNING just when some effect isn't called separate. In results, such an effect's row says so, and
  never says `better` or `worse`.
- **The table of variants** has each one's options and visitors, and the sheet has the same shares.
  The sheet's cells read back as the planned variants, and a line is only ever read as an allowed
  variant that it names.
- **Each line with visitors** that's read from a sheet is counted exactly once, and BEST says so if
  any were added up.
- **The best checkout** is allowed. Going by the fitted effects, no allowed variant that the results
  predict beats it by more than a tie. †
- **Once a poor fit or too few visitors is found,** BEST has the warning, and the gain is "in doubt"
  or "could be chance".

† The program counts modulo the prime 2^61 - 1, so it could overlook a difference that's an exact
multiple of it. That takes over 36 variants and over 36 effects.

### Checked on every run
The program checks in floats that each effect without a margin is mixed with just the effects that
it names, and that the results predict the best. It refuses to answer if either check fails, or if
floats can't be trusted for the margins or the fit. The proofs marked † also rely on two checks of
its own arithmetic, which would panic if they failed.

### Only tested
- **Swap scores** match a plain ratio of determinants to within 0.0001, or that fraction of the
  candidate's highest score if it's above 1. The search chooses the same variants as a slow, plain
  one, and no single swap improves them. The vector code is only run on the testing machine's
  processor.
- **The margins** match Cramer's rule, a textbook A/B test and simulated experiments. The "rough"
  line, and what each effect is mixed with and why, match plain algebra.
- **The fitted effects,** the gain and its margin, the count of predicted variants, and the size and
  settling of a tie match a plain fit. So does finding a poor fit or too few visitors. In simulated
  experiments with no real effects, the gain exceeds its margin at most 5% of the time.
- **Everything else** is only tested too. That includes reading and writing CSV, passing on the
  options, which points whole percents move, the rest of what's printed, and that valid input gets
  an answer at all.

## Limits
The margins assume that no unlisted choices interact, and that every variant converts at about the
same rate. Each is for one effect, with no correction for looking at many.

- **A small experiment looks better than it is.** The report says that its figures are only rough
  once some "detects" reaches half of the rate, or half of 100 minus the rate if that's smaller.
- **A broken variant narrows every margin,** because it lowers the overall rate that they're worked
  out from. If a variant couldn't take orders, remove its line.
- **A gain can imply a rate above 100%,** because effects add up in percentage points. If today's
  rate is 70% and three switches each add 12 points, the report predicts a gain of 36.
- **Some effects stay mixed however many variants there are.** If wallets need one of two new
  logins, and those choices interact, `wallet=on` can't be separated, since it's defined at today's
  login.
- **Size is limited** to 4,194,304 combinations, 999 effects, 1,000 tested variants and 2^56
  visitors. Results also need visitors for the current checkout and one other variant, and some
  visitors who ordered and some who didn't.
- **Large plans are slow, well within those limits.** The studies in examples/ take under a second,
  but a plan of 1,000 variants from 7,200, with 818 effects, took over four minutes on four cores.
  Time grows with the allowed variants, the square of the number chosen, and often the effects.
- **Very lopsided results may be refused** as too nearly inseparable. That happened with 1,000
  variants when the current checkout had one visitor and the others 10^9 each.
- **A study that's built to hit the prime** can get wrong advice about what more variants would do,
  or too high a count of predicted variants.

## How it works
1. Row reduction finds the effects that the allowed variants can separate (src/span.stet).
2. Fedorov exchange starts from a random design, and keeps making the swap that adds the most
   information (src/exchange.stet). SIMD matrix products score every possible swap, and
   src/layout.stet is the guide to them. The best of many starts wins, which may not be the best
   design there is.
3. The traffic is split to lower the effects' average variance (src/traffic.stet), and the margins
   are worked out from the chosen variants and their visitors (src/model.stet, src/precision.stet).
4. Results are fitted by least squares, weighted by visitors (src/outcome.stet), and
   src/conclusion.stet decides how far to trust the best.

NOTES.md has the finer rules. To check a change, run `stet prove` and `stet test --scripts`.
