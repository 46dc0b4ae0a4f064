#!/bin/sh
# A repair takes time in proportion to what was stored, and named reads to their number.
set -e
. "$(dirname "$0")/helpers.sh"

repeat 20000 'put tile& 100' | set_limit

{ repeat 20000 'put tile& 100'; steps 'replace leader'; } | play_in_time 'repairing small tiles'
expect_line 'Replacements: 1 repaired'
expect_line 'Recovered: 2,000,000 bytes in 20,000 of 20,000 tiles'
expect_line 'Storage saved: 5,000,000 bytes (50.0%)'

# It doesn't matter how old a tile is.
{ repeat 20000 'put tile& 100'; repeat 20000 'get tile& from C'; } |
  play_in_time 'reading small tiles from a named server'
[ "$(grep -c 'from C gives 100 bytes' out)" = 20000 ] || fail 'a named read went unanswered'
expect_line 'Storage saved: 5,000,000 bytes (50.0%)'

repeat 200 'put tile& 2MB' | set_limit

{ repeat 200 'put tile& 2MB'; steps 'replace A B'; } | play_in_time 'repairing large tiles'
expect_line 'Replacements: 2 repaired'
expect_line 'Recovered: 400,000,000 bytes in 200 of 200 tiles'
expect_line 'Storage saved: 1,000,000,000 bytes (50.0%)'

steps 'put hall 100000001' 'wait 1s' 'crash A B' 'get hall from E' |
  play_in_time 'reading a large tile from a named server'
expect_line 'hall from E gives 100,000,001 bytes'
expect_line 'Storage saved: 250,000,000 bytes (50.0%)'
