# What the scripts in this folder share. Each plays the built program, $PROGRAM, into the file `out`.

steps() { printf '%s\n' "$@"; }

# Repeats a step, with its number in place of any &, as in `repeat 3 'put tile& 10'`.
repeat() { seq "$1" | sed "s/.*/$2/"; }

fail() { echo "$1"; exit 1; }

expect_line() { grep -qF -- "$1" out || fail "expected '$1', but got: $(head -n 40 out)"; }

now_ms() { echo $(($(date +%s%N) / 1000000)); }

# Plays an easy run, and allows the runs after it four times as long, so that the machine's speed
# drops out. None gets over a minute, in case the easy run has become slow too.
set_limit() {
  start_ms=$(now_ms)
  "$PROGRAM" play --quiet - > out
  seconds=$((4 * ($(now_ms) - start_ms) / 1000 + 2))
  echo $((seconds < 60 ? seconds : 60)) > limit
}

play_in_time() {
  timeout "$(cat limit)" "$PROGRAM" play --quiet - > out ||
    fail "$1 failed, or took over $(cat limit) seconds"
}

# Each of these leaves A with a backlog of $1 updates, which it's sent by the step $2.
leave_full_copies() { steps 'crash C D E'; repeat "$1" "$2"; steps "wait $1ms"; }

leave_fragments() {
  repeat "$1" "$2"; steps 'elect A' "wait $(($1 / 4))ms" 'split A B' 'wait 20ms' 'heal'
}

# C has heard that the backlog is committed, and B hasn't.
commit_without_b() { leave_full_copies "$1" "$2"; steps 'crash B' 'restart C' "wait $1ms"; }

backlogs='commit_without_b leave_full_copies leave_fragments'
