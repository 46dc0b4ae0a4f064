#!/bin/sh
# A long wait in an outage takes time in proportion to its updates plus its length.
set -e
. "$(dirname "$0")/helpers.sh"

# A new leader loses the others for eight hours, before they've replied about its fragments.
{ steps 'elect A' 'wait 1s'; repeat 5000 'send tile& 10'; steps 'wait 28800s'; } | set_limit

{ steps 'elect A' 'wait 1s'; repeat 5000 'send tile& 10'
  steps 'elect A' 'wait 1500ms' 'crash A' 'wait 10ms' 'elect C' 'wait 9ms' 'split C' 'wait 28800s'
} | play_in_time 'cutting off a new leader'
expect_line 'Updates: 0 acknowledged, 4,048 committed by a later leader, 49 discarded, 903 not'

strand_new_leader() {
  steps 'elect A' 'wait 1s' 'split A B'
  repeat 250 'send hall 10'
  steps 'wait 140ms' 'crash A' 'heal' 'elect B' 'wait 5ms' 'crash C D E'
}

expect_only_last_update() {
  diff - out <<END
Updates: 1 acknowledged, $1

Recovered: 12 bytes in 1 of 1 tile
  hall  12 bytes  identical to hall#251  "twelve bytes"

Storage saved: 30 bytes (50.0%), by holding 30 where full copies would take 60
  A  6 bytes  1 fragment  0 full copies
  B  6 bytes  1 fragment  0 full copies
  C  6 bytes  1 fragment  0 full copies
  D  6 bytes  1 fragment  0 full copies
  E  6 bytes  1 fragment  0 full copies

Audit: no rule was broken
END
}

{ strand_new_leader
  steps 'wait 10ms' 'split B' 'restart C D E' 'wait 28800s' 'heal' 'wait 3s'
  steps 'put hall "twelve bytes"' 'restart A' 'wait 3s'
} | play_in_time 'replacing a new leader that was cut off'
expect_only_last_update '250 not committed'

{ strand_new_leader
  steps 'wait 28800s' 'restart C D E' 'put hall "twelve bytes"' 'restart A' 'wait 3s'
} | play_in_time "crashing a new leader's followers"
expect_only_last_update '250 discarded'

# A new leader knows of fewer commits than the one follower that it keeps.
{ steps 'elect A' 'wait 1s'; repeat 20000 'send tile& 10'; steps 'wait 28800s'; } | set_limit

{ steps 'elect A' 'wait 1s'; commit_without_b 20000 'send tile& 10'
  steps 'crash A' 'restart B D' 'elect B' 'wait 20ms' 'crash D' 'wait 28800s'
} | play_in_time 'a new leader that knows of fewer commits than its follower'
expect_line 'Updates: 20,000 acknowledged'

# The wait is as cheap whatever the backlog is made of, whenever the new leader loses the others,
# and whichever of them it keeps.
for backlog in $backlogs; do
  for pause in 6ms 8ms 20ms; do
    for side in 'B' 'B C' 'B D'; do
      { steps 'elect A' 'wait 1s'; $backlog 20000 'send tile& 10'
        steps 'crash A' 'restart B C D E' 'elect B' "wait $pause" "split $side" 'wait 28800s'
      } | play_in_time "$backlog, and then cutting off $side after $pause"
    done
  done
done

# A leader with no majority is asked for tiles, and the client waits five seconds for each.
{ repeat 3000 'put tile& 100'; steps 'wait 15000s'; } | set_limit

{ repeat 3000 'put tile& 100'; steps 'elect A' 'wait 1s' 'crash B C D E'; repeat 3000 'get tile&'; } |
  play_in_time 'reading from a lone leader'
expect_line 'Updates: 3,000 acknowledged'

# A leader with no majority is left with a backlog.
{ steps 'elect A' 'wait 1s'; repeat 200000 'send hall 1'; steps 'wait 40000s'; } | set_limit

{ steps 'elect A' 'wait 1s' 'crash C D E'; repeat 200000 'send hall 1'; steps 'wait 40000s'; } |
  play_in_time 'updating two servers'
expect_line 'Updates: 0 acknowledged, 200,000 not committed'
