#!/bin/sh
# Runs the built program, whose vector code the other tests only emulate, on real sizes.
set -eu

# Prints a study with this many choices, each of which has these options.
choices() {
  for n in $(seq "$1"); do echo "choice c$n: $2"; done
}

# Checks that a report has this many variants, with the current one first, and that the shares and
# the visitors add up. The shares are in hundredths of a percent, unless their total is given.
check_split() {
  grep -Eq '^1 \(current\) +[0-9.]+% +[0-9,]+( +a)+$' "$1"
  totals=$(sed 's/ (current)//' "$1" | tr -d '.,%' |
    awk '/^[0-9]+ / { n++; shares += $2; visitors += $3 } END { print n, shares, visitors }')
  [ "$totals" = "$2 ${3:-10000} 100000" ] || { echo "$1 has variants, shares and visitors of $totals"; exit 1; }
}

# The spec's size: twelve choices and thirty variants. A second run gives the same answer.
{ choices 12 'a, b'; echo 'forbid c1 = b, c2 = b'; echo 'interact c3, c4, c5'; } > twelve
"$PROGRAM" twelve > twelve.out
check_split twelve.out 30
grep -q 'Every requested effect can be measured separately' twelve.out
if grep -Eq '% +[0-9,]+ +b +b ' twelve.out; then echo 'a forbidden variant was chosen'; exit 1; fi
"$PROGRAM" - < twelve | cmp - twelve.out

# For eleven choices in twelve variants, the best design is orthogonal: each option is in six.
choices 11 'a, b' | "$PROGRAM" - --variants 12 | sed 's/ (current)//' |
  awk '/^[0-9]+ / { for (k = 4; k <= 14; k++) count[k] += ($k == "b") }
       END { for (k = 4; k <= 14; k++) if (count[k] != 6) { print "not balanced"; exit 1 } }'

# The most combinations.
choices 22 'a, b' | "$PROGRAM" - --starts 1 > combinations.out
check_split combinations.out 30
grep -q 'of the 4,194,304 allowed variants' combinations.out

# The most variants that whole percents allow. One more is refused before a search that would take
# hours.
choices 22 'a, b' | "$PROGRAM" - --variants 100 --starts 1 --whole-percents > whole.out
check_split whole.out 100 100
status=0
choices 22 'a, b' | timeout 20 "$PROGRAM" - --variants 101 --starts 1000000 --whole-percents 2> whole.err || status=$?
[ "$status" = 1 ] && grep -q 'the limit is 100' whole.err || { echo '101 variants were not refused'; exit 1; }

# The most effects and variants.
{ choices 1 "a, $(seq -s ', ' 124)"; echo 'choice d: a, 1, 2, 3, 4, 5, 6, 7'; echo 'interact c1, d'; } |
  "$PROGRAM" - --variants 1000 --starts 1 > effects.out
check_split effects.out 1000
grep -q 'Every requested effect can be measured separately' effects.out

# Twelve choices that all interact, with three million variants. This takes under a second.
{
  n=0
  for last in 1 1 1 1 1 2 3 4 4 5 7 8; do n=$((n + 1)); echo "choice c$n: a, $(seq -s ', ' "$last")"; done
  echo 'forbid c1 = 1, c2 = 1'
  echo "interact $(seq -s , -f c%g 12)"
} > tangled
timeout 20 "$PROGRAM" tangled > tangled.out || { echo 'the tangled study was slow, or failed'; exit 1; }
check_split tangled.out 30
grep -q 'It takes at least 666:' tangled.out
