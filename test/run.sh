#!/bin/sh
# Runs the built program, $PROGRAM, on tiles of a realistic size.
set -e

expect_line() {
  grep -qF -- "$1" out || { echo "expected '$1', but got: $(head -n 40 out)"; exit 1; }
}

# A large tile of an odd size comes back without the two servers that hold its plain halves.
printf 'put hall 100000001\nwait 1s\ncrash A B\n' | "$PROGRAM" play - > out
expect_line 'Recovered: 100,000,001 bytes in 1 of 1 tile, with A B down'
expect_line 'identical to hall#1'
expect_line 'Storage saved: 250,000,000 bytes (50.0%)'

# The command exits with 1 if its audit finds that a rule was broken.
for seed in $(seq 100); do
  "$PROGRAM" storm --quiet --seed "$seed" --updates 100 --tile-size 101 --noise $((seed % 40)) > out ||
    { echo "the storm with seed $seed failed: $(cat out)"; exit 1; }
  expect_line 'Audit: no rule was broken'
  if grep -E "DIFFERS|isn't answering" out; then
    echo "the storm with seed $seed didn't recover its tiles"
    exit 1
  fi
done

# One of the last three servers has missed 20,000 updates, and the reads have to wait for it.
{ echo 'crash E'; seq 20000 | sed 's/.*/put tile& 100/'; echo 'crash C D'; echo 'restart E'; } > long
"$PROGRAM" play --quiet long > out
expect_line 'Recovered: 2,000,000 bytes in 20,000 of 20,000 tiles, with C D down'

# A long outage takes time in proportion to its script. Each of these needs a few seconds at most.
play_promptly() {
  timeout 60 "$PROGRAM" play --quiet - > out || { echo "$1 failed, or took over a minute"; exit 1; }
}

{ seq 3000 | sed 's/.*/put tile& 100/'; echo 'elect A'; echo 'wait 1s'; echo 'crash B C D E'
  seq 3000 | sed 's/.*/get tile&/'; } | play_promptly 'reading from a lone leader'
expect_line 'Updates: 3,000 acknowledged'

{ echo 'elect A'; echo 'wait 1s'; echo 'crash C D E'
  seq 200000 | sed 's/.*/send hall 1/'; echo 'wait 40000s'; } | play_promptly 'updating two servers'
expect_line 'Updates: 0 acknowledged, 200,000 not committed'

# A repair takes time in proportion to what was stored.
{ seq 20000 | sed 's/.*/put tile& 100/'; echo 'replace leader'; } | play_promptly 'repairing small tiles'
expect_line 'Replacements: 1 repaired'
expect_line 'Recovered: 2,000,000 bytes in 20,000 of 20,000 tiles'
expect_line 'Storage saved: 5,000,000 bytes (50.0%)'

{ seq 200 | sed 's/.*/put tile& 2MB/'; echo 'replace A B'; } | play_promptly 'repairing large tiles'
expect_line 'Replacements: 2 repaired'
expect_line 'Recovered: 400,000,000 bytes in 200 of 200 tiles'
expect_line 'Storage saved: 1,000,000,000 bytes (50.0%)'

# Every replacement in a storm is repaired, and storage ends as if there had been none.
for seed in $(seq 100); do
  "$PROGRAM" storm --quiet --seed "$seed" --updates 100 --tile-size 100 --noise $((seed % 40)) \
    --replacements "$seed" > out || { echo "the storm with seed $seed failed: $(cat out)"; exit 1; }
  expect_line "Replacements: $seed repaired"
  expect_line '(50.0%)'
  if grep -E "DIFFERS|isn't answering|unfinished|refused" out; then
    echo "the storm with seed $seed didn't finish its repairs, or recover its tiles"
    exit 1
  fi
done

# Reads from named servers take time in proportion to their number, however old the tile is.
{ seq 20000 | sed 's/.*/put tile& 100/'; seq 20000 | sed 's/.*/get tile& from C/'; } |
  play_promptly 'reading small tiles from a named server'
[ "$(grep -c 'from C gives 100 bytes' out)" = 20000 ] || { echo 'a named read went unanswered'; exit 1; }
expect_line 'Storage saved: 5,000,000 bytes (50.0%)'

printf 'put hall 100000001\nwait 1s\ncrash A B\nget hall from E\n' |
  play_promptly 'reading a large tile from a named server'
expect_line 'hall from E gives 100,000,001 bytes'
expect_line 'Storage saved: 250,000,000 bytes (50.0%)'
