#!/bin/sh
# Tuning mustn't change a report. These checksums are of what the untuned program printed.
set -eu

# The first checksum is of the whole report. The second is of just the variants' options, so it
# stays as it is when the report is reworded.
check() {
  whole=$1 options=$2 study=$3
  shift 3
  "$PROGRAM" - "$@" < "$(dirname "$0")/../examples/$study" > report
  [ "$(sed -nE 's/^[0-9].*% +[0-9,]+ +//p' report | tr -s ' ' | checksum)" = "$options" ] ||
    { echo "other variants were chosen for $study $*"; exit 1; }
  [ "$(checksum < report)" = "$whole" ] ||
    { echo "the report for $study $* has changed, though its variants haven't"; exit 1; }
}

checksum() { cksum | cut -d ' ' -f 1; }

check 4075595177 1135948890 checkout.txt
check 4029088327 2248979491 checkout.txt --variants 18 --starts 50
check 1199351181 1141184212 checkout.txt --variants 21 --starts 50
check 1074702943 769584248 checkout.txt --variants 100 --starts 10
check 2813505938 1662975363 mixed.txt --starts 20
check 1333127065 3950398714 mixed.txt --variants 24 --starts 20
check 1040441919 84110086 threes.txt --variants 48 --starts 2
check 976743056 992234530 threes.txt --starts 2
