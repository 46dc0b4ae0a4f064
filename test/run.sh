#!/bin/sh
# Tiles are recovered, repaired and read at a realistic size, and through many storms.
set -e
. "$(dirname "$0")/helpers.sh"

# A large tile of an odd size comes back without the two servers that hold its plain halves.
steps 'put hall 100000001' 'wait 1s' 'crash A B' | "$PROGRAM" play - > out
expect_line 'Recovered: 100,000,001 bytes in 1 of 1 tile, with A B down'
expect_line 'identical to hall#1'
expect_line 'Storage saved: 250,000,000 bytes (50.0%)'

# One of the last three servers has missed 20,000 updates, and the reads have to wait for it.
{ steps 'crash E'; repeat 20000 'put tile& 100'; steps 'crash C D' 'restart E'; } > long
"$PROGRAM" play --quiet long > out
expect_line 'Recovered: 2,000,000 bytes in 20,000 of 20,000 tiles, with C D down'

# The command exits with 1 if its audit finds that a rule was broken.
for seed in $(seq 100); do
  "$PROGRAM" storm --quiet --seed "$seed" --updates 100 --tile-size 101 --noise $((seed % 40)) > out ||
    fail "the storm with seed $seed failed: $(cat out)"
  expect_line 'Audit: no rule was broken'
  if grep -E "DIFFERS|isn't answering" out; then
    fail "the storm with seed $seed didn't recover its tiles"
  fi
done

# Every replacement in a storm is repaired, and storage ends as if there had been none.
for seed in $(seq 100); do
  "$PROGRAM" storm --quiet --seed "$seed" --updates 100 --tile-size 100 --noise $((seed % 40)) \
    --replacements "$seed" > out || fail "the storm with seed $seed failed: $(cat out)"
  expect_line "Replacements: $seed repaired"
  expect_line '(50.0%)'
  if grep -E "DIFFERS|isn't answering|unfinished|refused" out; then
    fail "the storm with seed $seed didn't finish its repairs, or recover its tiles"
  fi
done

# A repair takes time in proportion to what was stored.
repeat 20000 'put tile& 100' | set_limit

{ repeat 20000 'put tile& 100'; steps 'replace leader'; } | play_in_time 'repairing small tiles'
expect_line 'Replacements: 1 repaired'
expect_line 'Recovered: 2,000,000 bytes in 20,000 of 20,000 tiles'
expect_line 'Storage saved: 5,000,000 bytes (50.0%)'

# Named reads take time in proportion to their number, however old the tile is.
{ repeat 20000 'put tile& 100'; repeat 20000 'get tile& from C'; } |
  play_in_time 'reading small tiles from a named server'
[ "$(grep -c 'from C gives 100 bytes' out)" = 20000 ] || fail 'a named read went unanswered'
expect_line 'Storage saved: 5,000,000 bytes (50.0%)'

repeat 200 'put tile& 2MB' | set_limit

{ repeat 200 'put tile& 2MB'; steps 'replace A B'; } | play_in_time 'repairing large tiles'
expect_line 'Replacements: 2 repaired'
expect_line 'Recovered: 400,000,000 bytes in 200 of 200 tiles'
expect_line 'Storage saved: 1,000,000,000 bytes (50.0%)'

steps 'put hall 100000001' 'wait 1s' 'crash A B' 'get hall from E' |
  play_in_time 'reading a large tile from a named server'
expect_line 'hall from E gives 100,000,001 bytes'
expect_line 'Storage saved: 250,000,000 bytes (50.0%)'
