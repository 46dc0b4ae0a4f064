#!/bin/sh
# Runs the built program, $PROGRAM, on tiles of a realistic size.
set -e

expect_line() {
  grep -qF -- "$1" out || { echo "expected '$1', but got: $(cat out)"; exit 1; }
}

# A large tile of an odd size comes back without the two servers that hold its plain halves.
printf 'put hall 100000001\nwait 1s\ncrash A B\n' | "$PROGRAM" play - > out
expect_line 'Recovered: 100,000,001 bytes in 1 of 1 tile, with A B down'
expect_line 'identical to hall#1'
expect_line 'Storage saved: 250,000,000 bytes (50.0%)'
