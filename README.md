# checkouts

Picks a few dozen checkout variants from thousands, so that an experiment can still separate the
effect of each design choice. It prints the variants, a traffic split and how precisely each effect
could be measured, and says so if some effects can't be separated.

    stet build -o tmp/checkouts
    tmp/checkouts examples/checkout.txt

That example picks 30 of 4,752 variants, for twelve choices.

## Describing a study
Save this as small.txt:

    # The first option of each choice is what the checkout has today.
    choice login: required, guest
    choice button: bottom, top, sticky
    choice cards: saved, typed
    forbid login = guest, cards = saved
    interact login, button

- `choice` lists two or more options, with the current one first. Names may have spaces, but not
  commas, and there's no quoting. A comma directly between two digits is refused, so write `$1000`
  for one option, and `1, 2` for two.
- Names that differ by an invisible character are different names.
- `forbid` rules out every variant that has all of the options on its line.
- `interact` asks for the interaction of each pair of the choices on its line.
- A line that starts with `#` is a comment, and a comment needs a line of its own. Any other line is
  refused if it has a `#` with a space or tab on both sides, not counting white space at its end.
- Every other `#` is part of a name, as in `#f00`, `design #2` and `PO #`. So a comment with no
  space after its `#` isn't noticed: `choice a: x, y #new` has an option named `y #new`.
- Lines end with LF or CR LF. One that has another kind of line break inside it is refused.

Then `tmp/checkouts small.txt --variants 8 --visitors 50000 --conversion 4.5` prints:

    Test 8 of the 9 allowed variants. Visitors in all: 50,000.
    Every requested effect can be measured separately.

    VARIANTS
    variant       share  visitors  login     button  cards
    1 (current)  21.67%    10,835  required  bottom  saved
    2            13.36%     6,680  required  top     saved
    3            13.36%     6,680  required  sticky  saved
    4            16.78%     8,390  guest     bottom  typed
    5             7.73%     3,865  required  top     typed
    6             9.68%     4,840  guest     top     typed
    7             7.73%     3,865  required  sticky  typed
    8             9.69%     4,845  guest     sticky  typed

    PRECISION
    In percentage points, at a conversion rate of 4.5%. "margin" is for 95% confidence, and
    "detects" is the smallest effect that would clear it 80% of the time.
    effect                       margin  detects
    login=guest                   ±0.83     1.18
    button=top                    ±0.60     0.85
    button=sticky                 ±0.60     0.85
    cards=typed                   ±0.58     0.83
    login=guest x button=top      ±0.94     1.35
    login=guest x button=sticky   ±0.94     1.35

The outcome is always a conversion rate, and effects add up in percentage points.
`login=guest` is the change in conversion from that one switch, while any choice that it interacts
with stays as it is today. `login=guest x button=top` is what the two add when they're together,
beyond their own effects. The margins assume that no other choices interact, that every variant
converts at about today's rate, and that there are enough orders for the normal approximation. Each
is for one effect, with no correction for looking at many.

A small experiment looks better than it is: at 3% with 100 visitors, an A/B test finds the effect
under "detects" 68% of the time. So the limit for "detects" is half of the conversion rate, or half
of 100 minus the rate if that's smaller. If any effect reaches it, before rounding, and whether it's
mixed or not, this line follows the table:

    With so few visitors, the figures are only rough where "detects" is 1.50 or more.

An interaction that was asked for is never dropped to unmix an option. If wallets need one of two
new logins, and those choices interact, then `wallet=on` stays mixed however many variants there
are, since it's defined at today's login.

Advice about what more variants would do is only worked out modulo a prime, so a study that's built
to hit that prime can get wrong advice. The one that's known has nearly 15,000 `forbid` lines.

| Option | Default | |
|-|-|-|
| `--variants N` | 30 | How many to test, including the current checkout |
| `--visitors N` | 100000 | Visitors in the whole experiment: at least two for each variant that's tested |
| `--conversion PERCENT` | 3 | Today's conversion rate |
| `--starts N` | 4 to 500, by size | More random starts may find a better design |
| `--seed N` | 1 | The same study, options and seed give the same report |

Pass `-` as the file to read standard input. The exit code is 0 for a report, even one with a
warning, 1 for a study that's refused, 2 for a wrong option or an unreadable file, and 3 if the
report couldn't be written.

## How it works
1. Row reduction finds the effects that the allowed variants can separate (src/span.stet).
2. Fedorov exchange starts from a random design, and keeps making the swap that most raises the
   determinant of the information matrix (src/exchange.stet). SIMD matrix products score every
   possible swap. The best of many starts wins, which may not be the best there is.
   - The choices are split into three groups, so a score is a sum of terms for pairs of groups
     (src/split.stet, src/grid.stet, src/terms.stet).
   - A min-plus product adds those up for every swap, in bytes (src/sweep.stet). The few near the
     top are scored again in floats (src/shortlist.stet).
   - A close call goes to one full matrix product (src/scores.stet). So does every swap of a study
     that's tiny, or has too many interactions to split, and such a study gains little from the above.
3. The traffic is split to lower the effects' average variance, and each variant keeps at least half
   of an even share (src/traffic.stet).
4. The precision and the warnings are worked out from the chosen variants and their visitors
   (src/plan.stet).

On four cores:

| Study | Allowed variants | Options | Time | Memory |
|-|-|-|-|-|
| examples/checkout.txt | 4,752 | `--starts 5000` | 0.5 s | 3.2 MB |
| examples/mixed.txt | 52,030 | `--starts 500` | 0.3 s | 3.7 MB |
| examples/threes.txt | 346,112 | `--variants 48 --starts 20` | 0.12 s | 5.8 MB |

A study may have up to 4,194,304 combinations, 999 effects and 1,000 chosen variants. A larger one
is refused, since nothing is sampled and every swap is scored. Time grows with the allowed variants,
times the square of the number chosen, and for a study that can't be split, times the effects too.
So one that's near all three limits at once won't finish in useful time.

## What's proved, and what's tested
### Proved
The proofs cover every study that's accepted and every plan that's made. They don't show that a
valid study is accepted, or that the search ends without a panic. That's only tested.

Reading the study (src/study_file.stet, src/effects.stet):
- Every `choice`, `forbid` and `interact` line is in the study, under the names that were written,
  and nothing else is. A choice's options keep their order, so the first is the current one.
- No list of options has a comma directly between two digits, and no `choice`, `forbid` or
  `interact` line has a `#` with a space or tab on both sides.
- Every new option has an effect, and so has every pair of them that may interact.

The plan (src/plan.stet):
- No chosen variant has a forbidden combination, and the count of allowed variants is exact.
- The first variant is the current checkout.
- Any two variants differ in at least one option. There are as many as were asked for, or else all
  that are allowed.
- The shares add up to exactly 100%, and the visitors to exactly the number given.
- Each variant keeps at least half of an even share, and its visitors are less than one away from
  that variant's share of them.
- A study is refused for too few visitors just when it has under two for each variant that would be
  tested, and the refusal holds the number that it takes. In a plan, every variant gets a visitor.
- If the chosen variants only ever have two effects together, neither is called separate. More
  generally, if the effects' sizes could be changed without any chosen variant showing it, none of
  those that changed is called separate. The program counts modulo the prime 2^61 - 1, so the proof
  leaves out an effect that changes by a multiple of it. That can happen once there are over 36
  variants and effects, so there's a check for it below.

The report (src/report.stet):
- The table of variants has a row for each one, with its visitors, and its option below each
  choice's name.
- The summary at the top says WARNING just when some requested effect isn't called separate.

The proofs stop at that table's cells and the summary. Writing a share as a percentage, lining up
the columns, the rest of the report, and passing the command line's options on are only tested.

### Checked on every run
- Row reduction checks that each reciprocal it works out is right, and would panic if one weren't.
  The proof about separate effects relies on that.
- Each effect without a margin is a combination of just the effects that it's said to be mixed with,
  to within 0.0001 in floats, or the study is refused. This covers the chosen variants, and not the
  advice about what more of them would do.
- A study whose effects are too nearly inseparable for floats is refused.

### Only tested
- Swap scores match a plain ratio of determinants, to within 0.0001 times the candidate's highest
  score, or 0.0001 if that's below 1. The tests use random designs of up to 30 variants.
- A swap's score in bytes is never too low, and the search chooses the same variants as a plain one
  that inverts the matrix after every swap. What counts as a close call is an estimate of rounding,
  and not a proved bound. The drawn studies have up to 20 options for a choice and 60 `forbid`
  lines, and the designs up to about 200 variants. Some are made to barely separate their effects.
- The built program, with its real vector code, chooses the plain search's variants for 61 studies
  and sizes (test/same_as_plain.stet). That only tries the instructions of the machine that runs it.
  The two searches share the code that reduces rows and inverts a matrix, which has its own tests.
- No single swap improves a finished design, and the search finds known orthogonal designs.
- The report marks only the effects that can't be measured separately, and names what each is mixed
  with and why, as plain elimination finds them.
- The margins match Cramer's rule, a textbook A/B test and simulated experiments. For nearly
  inseparable effects they match exact ones to within 0.01% of their size.
- The report calls its figures rough just when some "detects" reaches the limit. In the A/B tests
  that were tried and aren't called rough, the effect under "detects" is found over 75% of the time,
  by an exact count of orders.
- With too few variants, an effect without a margin is only in them if the measured ones need it,
  given the others that were kept out.
- The choices and the effects come in the order that they were listed.
