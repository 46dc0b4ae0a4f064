#!/bin/sh
# An election during a backlog takes time in proportion to the backlog.
set -e
. "$(dirname "$0")/helpers.sh"

# A new leader has to bring the others up to date on a long backlog, before it can commit any of it.
{ steps 'elect A' 'wait 1s'; repeat 400000 'send tile& 10'; } | set_limit

{ steps 'elect A' 'wait 1s'; repeat 400000 'send tile& 10'; steps 'elect A'; } |
  play_in_time 'an election during a backlog'
expect_line 'Updates: 0 acknowledged, 400,000 committed by a later leader'

{ steps 'elect A' 'wait 1s' 'crash C D E'; repeat 400000 'send tile& 10'
  steps 'wait 400s' 'crash A' 'restart C D'
} | play_in_time 'a crash during a backlog'
expect_line 'Updates: 0 acknowledged, 400,000 committed by a later leader'

# A new leader commits in time whatever the backlog is made of, and however many servers are left.
# Every update is to one tile, so that reading the tiles back takes no time.
{ steps 'elect A' 'wait 1s'; repeat 400000 'send hall 1'; } | set_limit

for backlog in $backlogs; do
  for back in 'A B C D E' 'B D E'; do
    { steps 'elect A' 'wait 1s'; $backlog 400000 'send hall 1'
      steps 'crash all' "restart $back" 'elect B'
    } | play_in_time "$backlog, and then an election among $back"
    expect_line 'Recovered: 1 byte in 1 of 1 tile'
  done
done

# The script ends while a leader with no majority is still sending its backlog.
strand_backlog() {
  steps 'elect A' 'wait 1s'; repeat 1600000 'send hall 1'; steps 'elect A' 'wait 20ms' 'crash C D E'
}

{ strand_backlog; steps 'wait 1600s'; } | set_limit
strand_backlog | play_in_time "the report's wait for a backlog"
expect_line 'Updates: 0 acknowledged, 1,600,000 not committed'
