#!/bin/sh
# Takes the built program from a sheet to a decision, on real sizes.
set -eu

choices() {
  for n in $(seq "$1"); do echo "choice c$n: $2"; done
}

# Fills in a sheet. Each variant converts at 3%, plus 0.01 points for each b and less 0.01 for each
# other switch.
fill() {
  awk -F , -v OFS=, 'NR > 1 {
    $3 = 1000000; $4 = 30000
    for (k = 5; k <= NF; k++) $4 += ($k == "b") ? 100 : ($k == "a") ? 0 : -100
  } { print }'
}

has() { grep -Fq "$2" "$1" || { echo "$1 lacks: $2"; exit 1; }; }

# The most combinations, all of them predicted. The best that's allowed has all but one switch.
{ choices 22 'a, b'; echo 'forbid c1 = b, c2 = b'; } > wide
"$PROGRAM" wide --sheet --starts 1 | fill | timeout 60 "$PROGRAM" wide --results - > wide.out
has wide.out 'predict 3,145,728 of the 3,145,728 allowed'
has wide.out "Switch to $(seq -s ', ' -f 'c%g=b' 2 22)."
has wide.out 'Gain: +0.21 '

# The most effects and variants.
{ choices 1 "a, b, $(seq -s ', ' 123)"; echo 'choice d: a, 1, 2, 3, 4, 5, 6, b'; echo 'interact c1, d'; } > deep
"$PROGRAM" deep --sheet --variants 1000 --starts 1 | fill | timeout 60 "$PROGRAM" deep --results - > deep.out
has deep.out 'Results of 1,000 variants.'
has deep.out 'Switch to c1=b, d=b.'

# Four million combinations and 528 effects, most of which 1,000 variants can't separate, in a sheet
# of 100,000 lines.
{ choices 11 'a, b, c, d'; echo "interact $(seq -s , -f c%g 11)"; } > tangled
awk 'BEGIN {
  printf "variant,share,visitors,orders"; for (k = 1; k <= 11; k++) printf ",c%d", k; print ""
  for (line = 0; line < 100000; line++) {
    printf ",,,"; n = line % 1000
    for (k = 1; k <= 11; k++) { printf ",%s", substr("abcd", n % 4 + 1, 1); n = int(n / 4) }
    print ""
  }
}' | fill | timeout 60 "$PROGRAM" tangled --results - > tangled.out
has tangled.out 'predict 1,024 of the 4,194,304 allowed'
has tangled.out 'Switch to c1=b, c2=b, c3=b, c4=b, c5=b.'
has tangled.out 'Lines were added up for 1,000 of the variants.'

# Those rates fit exactly. One mistyped count among the 1,000 variants doesn't.
has tangled.out 'which is clear.'
{
  echo 'variant,share,visitors,orders,c1,c2,c3'
  seq -w 0 999 | tr 01 ab | sed 's/./,&/g; s/^/,,,/'
} | fill | sed '500s/1000000/100000/' > typo.csv
choices 3 "a, b, $(seq -s ', ' 2 9)" | timeout 60 "$PROGRAM" - --results typo.csv > typo.out
has typo.out 'which is in doubt.'
has typo.out "WARNING: The tested rates don't fit."
