#!/bin/sh
# Large tiles, long logs and many storms all end with their tiles recovered.
set -e
. "$(dirname "$0")/helpers.sh"

# A large tile of an odd size comes back without the two servers that hold its plain halves.
steps 'put hall 100000001' 'wait 1s' 'crash A B' | "$PROGRAM" play - > out
expect_line 'Recovered: 100,000,001 bytes in 1 of 1 tile, with A B down'
expect_line 'identical to hall#1'
expect_line 'Storage saved: 250,000,000 bytes (50.0%)'

# One of the last three servers has missed 20,000 updates, and the reads have to wait for it.
{ steps 'crash E'; repeat 20000 'put tile& 100'; steps 'crash C D' 'restart E'; } > long
"$PROGRAM" play --quiet long > out
expect_line 'Recovered: 2,000,000 bytes in 20,000 of 20,000 tiles, with C D down'

# The command exits with 1 if its audit finds that a rule was broken.
for seed in $(seq 100); do
  "$PROGRAM" storm --quiet --seed "$seed" --updates 100 --tile-size 101 --noise $((seed % 40)) > out ||
    fail "the storm with seed $seed failed: $(cat out)"
  expect_line 'Audit: no rule was broken'
  if grep -E "DIFFERS|isn't answering" out; then
    fail "the storm with seed $seed didn't recover its tiles"
  fi
done

# Every replacement in a storm is repaired, and storage ends as if there had been none.
for seed in $(seq 100); do
  "$PROGRAM" storm --quiet --seed "$seed" --updates 100 --tile-size 100 --noise $((seed % 40)) \
    --replacements "$seed" > out || fail "the storm with seed $seed failed: $(cat out)"
  expect_line "Replacements: $seed repaired"
  expect_line '(50.0%)'
  if grep -E "DIFFERS|isn't answering|unfinished|refused" out; then
    fail "the storm with seed $seed didn't finish its repairs, or recover its tiles"
  fi
done
