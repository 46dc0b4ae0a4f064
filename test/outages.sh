#!/bin/sh
# Checks that outages take the built program, $PROGRAM, time in proportion to their updates plus
# their waits. Each is compared with an easy run of the same size, so the machine's speed drops out.
set -e

update='tile& 10'
sends() { seq "$1" | sed "s/.*/send $update/"; }
steps() { printf '%s\n' "$@"; }
now_ms() { echo $(($(date +%s%N) / 1000000)); }

expect_line() {
  grep -qF -- "$1" out || { echo "expected '$1', but got: $(head -n 40 out)"; exit 1; }
}

# Plays an easy run, and allows the outages after it four times as long.
set_limit() {
  start_ms=$(now_ms)
  "$PROGRAM" play --quiet - > out
  echo $((4 * ($(now_ms) - start_ms) / 1000 + 2)) > limit
}

play_in_time() {
  timeout "$(cat limit)" "$PROGRAM" play --quiet - > out ||
    { echo "$1 failed, or took over $(cat limit) seconds"; exit 1; }
}

# A new leader loses the others for eight hours, before they've replied about its fragments.
{ steps 'elect A' 'wait 1s'; sends 5000; steps 'wait 28800s'; } | set_limit

{ steps 'elect A' 'wait 1s'; sends 5000
  steps 'elect A' 'wait 1500ms' 'crash A' 'wait 10ms' 'elect C' 'wait 9ms' 'split C' 'wait 28800s'
} | play_in_time 'cutting off a new leader'
expect_line 'Updates: 0 acknowledged, 4,048 committed by a later leader, 49 discarded, 903 not'

strand_new_leader() {
  steps 'elect A' 'wait 1s' 'split A B'
  seq 250 | sed 's/.*/send hall 10/'
  steps 'wait 140ms' 'crash A' 'heal' 'elect B' 'wait 5ms' 'crash C D E'
}

expect_only_last_update() {
  diff - out <<END
Updates: 1 acknowledged, $1

Recovered: 12 bytes in 1 of 1 tile
  hall  12 bytes  identical to hall#251  "twelve bytes"

Storage saved: 30 bytes (50.0%), by holding 30 where full copies would take 60
  A  6 bytes  1 fragment  0 full copies
  B  6 bytes  1 fragment  0 full copies
  C  6 bytes  1 fragment  0 full copies
  D  6 bytes  1 fragment  0 full copies
  E  6 bytes  1 fragment  0 full copies

Audit: no rule was broken
END
}

{ strand_new_leader
  steps 'wait 10ms' 'split B' 'restart C D E' 'wait 28800s' 'heal' 'wait 3s'
  steps 'put hall "twelve bytes"' 'restart A' 'wait 3s'
} | play_in_time 'replacing a new leader that was cut off'
expect_only_last_update '250 not committed'

{ strand_new_leader
  steps 'wait 28800s' 'restart C D E' 'put hall "twelve bytes"' 'restart A' 'wait 3s'
} | play_in_time "crashing a new leader's followers"
expect_only_last_update '250 discarded'

# A new leader has to bring the others up to date on a long backlog, before it can commit any of it.
{ steps 'elect A' 'wait 1s'; sends 400000; } | set_limit

{ steps 'elect A' 'wait 1s'; sends 400000; steps 'elect A'; } |
  play_in_time 'an election during a backlog'
expect_line 'Updates: 0 acknowledged, 400,000 committed by a later leader'

{ steps 'elect A' 'wait 1s' 'crash C D E'; sends 400000; steps 'wait 400s' 'crash A' 'restart C D'; } |
  play_in_time 'a crash during a backlog'
expect_line 'Updates: 0 acknowledged, 400,000 committed by a later leader'

# C has heard that a backlog of full copies is committed, and B, which is then elected, hasn't.
commit_without_b() {
  steps 'crash C D E'; sends "$1"; steps "wait $1ms" 'crash B' 'restart C' "wait $1ms"
}

{ steps 'elect A' 'wait 1s'; sends 20000; steps 'wait 28800s'; } | set_limit

{ steps 'elect A' 'wait 1s'; commit_without_b 20000
  steps 'crash A' 'restart B D' 'elect B' 'wait 20ms' 'crash D' 'wait 28800s'
} | play_in_time 'a new leader that knows of fewer commits than its follower'
expect_line 'Updates: 20,000 acknowledged'

# The wait is as cheap whatever the backlog is made of, whenever the new leader loses the others,
# and whichever of them it keeps.
leave_full_copies() { steps 'crash C D E'; sends "$1"; steps "wait $1ms"; }
leave_fragments() { sends "$1"; steps 'elect A' "wait $(($1 / 4))ms" 'split A B' 'wait 20ms' 'heal'; }

for backlog in commit_without_b leave_full_copies leave_fragments; do
  for pause in 6ms 8ms 20ms; do
    for side in 'B' 'B C' 'B D'; do
      { steps 'elect A' 'wait 1s'; $backlog 20000
        steps 'crash A' 'restart B C D E' 'elect B' "wait $pause" "split $side" 'wait 28800s'
      } | play_in_time "$backlog, and then cutting off $side after $pause"
    done
  done
done

# From here on, every update is to one tile, so that reading the tiles back takes no time.
update='hall 1'

# A new leader commits in time whatever the backlog is made of, and however many servers are left.
{ steps 'elect A' 'wait 1s'; sends 400000; } | set_limit

for backlog in commit_without_b leave_full_copies leave_fragments; do
  for back in 'A B C D E' 'B D E'; do
    { steps 'elect A' 'wait 1s'; $backlog 400000; steps 'crash all' "restart $back" 'elect B'; } |
      play_in_time "$backlog, and then an election among $back"
    expect_line 'Recovered: 1 byte in 1 of 1 tile'
  done
done

# The script ends while a leader with no majority is still sending its backlog.
strand_backlog() {
  steps 'elect A' 'wait 1s'; sends 1600000; steps 'elect A' 'wait 20ms' 'crash C D E'
}

{ strand_backlog; steps 'wait 1600s'; } | set_limit
strand_backlog | play_in_time "the report's wait for a backlog"
expect_line 'Updates: 0 acknowledged, 1,600,000 not committed'
