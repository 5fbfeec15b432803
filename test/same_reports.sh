#!/bin/sh
# Tuning mustn't change a report. These checksums are of what the untuned program printed.
set -eu

check() {
  expected=$1 study=$2
  shift 2
  actual=$("$PROGRAM" - "$@" < "$(dirname "$0")/../examples/$study" | cksum | cut -d ' ' -f 1)
  [ "$actual" = "$expected" ] || { echo "the report for $study $* has changed"; exit 1; }
}

check 4075595177 checkout.txt
check 4029088327 checkout.txt --variants 18 --starts 50
check 1199351181 checkout.txt --variants 21 --starts 50
check 1074702943 checkout.txt --variants 100 --starts 10
check 2813505938 mixed.txt --starts 20
check 1333127065 mixed.txt --variants 24 --starts 20
check 1040441919 threes.txt --variants 48 --starts 2
check 976743056 threes.txt --starts 2
