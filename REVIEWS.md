# Reviews

## 2027-01-07, at 4ef7d3b
I found no lost data, wrong answer or panic. I found two slow runs, which both need a large backlog
of `send`s and still print the right report.

### Bugs, worst first
**1. An election during a backlog takes time that grows with the square of the backlog.**

    { printf 'elect A\nwait 1s\n'; seq 400000 | sed 's/.*/send tile& 10/'; echo 'elect A'; } |
      tmp/main play --quiet -

It should take seconds. The same updates are stored and read back without the last line, and
test/run.sh expects a long outage with 200,000 `send`s to take "time in proportion to its script".

| Updates | Without the last `elect A` | With it |
|-|-|-|
| 100,000 | 2 s | 12 s |
| 200,000 | 4 s | 42 s |
| 400,000 | 8 s | 184 s |

A crash does it too. With `crash C D E` before the 400,000 `send`s, and `wait 200s`, `crash A` and
`restart C D` after them, it took 96 s. Without the `crash A` it took 5 s.

**2. If a leader is cut off just as it's elected, a long wait takes minutes.**

    { printf 'elect A\nwait 1s\n'; seq 5000 | sed 's/.*/send tile& 10/'
      printf 'elect A\nwait 1500ms\ncrash A\nwait 10ms\nelect C\nwait 9ms\nsplit C\nwait 28800s\n'; } |
      tmp/main play --quiet -

It should take seconds, since the other three are done within moments, and the eight hours are idle.
It took 196 s. With `wait 8ms` in place of `wait 9ms`, so that C isn't elected, it took 1.4 s and
counted the same updates. With `wait 100ms` it took 1.7 s. The timing is for the default seed, and
the window is a few milliseconds wide.

### For the owner to decide
README.md or NOTES.md names each of these. I tried them, and they could hurt a user.
- **A plain `get` can grow a tile that has shrunk.** `elect A`, `put hall "twelve bytes"`, `wait 50ms`,
  `crash A`, `wait 2s` leaves five fragments, of 30 bytes in all. Add `get hall`, and C has a full
  copy, which makes 36. The ticket says that reading leaves storage as it was, but also that runs
  without a named read print what they did. Named reads left it at 30.
- **An office that's cut off reads nothing.** After `elect A`, `wait 1s`, `crash D E`,
  `put hall "twelve bytes"`, `wait 1s`, `split C`, a `get hall from C` gets no answer, though C has the
  latest version whole.
- **A run that recovers nothing can exit with 0.** `elect A`, `put hall "twelve bytes"`, `wait 1s`,
  `crash A B C` reports 0 of 1 tile, though D's and E's fragments would rebuild it. A caller that only
  checks the exit code sees a success.
- **One server that's down holds up another's repair.** After `crash D`, `replace E`, `wait 60s`, E is
  still under repair and answers no read. One more crash then stops all reads.
- **An update that's reported as discarded can come back.** In examples/revived.txt, B discards hall#1,
  "which replies prove was never committed", and A commits it 13 ms later.

### What I tried
- 80,000 random scripts with every kind of step, and noise up to 100%. A separate check of each
  timeline found no read that was stale, uncommitted or older than an earlier read. In the three
  quarters that ended by healing, every repair finished. Any three servers then answered named reads
  within 0.3 simulated seconds, and with all five up the saving was 50%.
- 10,000 more with a named read straight after the failures end, which was always answered. 10,000
  pairs of runs with and without named reads, after losing a leader around the time that it shrinks a
  tile, ended with the same storage.
- 2,000 named reads at each of seven levels of noise. None went unanswered up to 30%, 1 did at 40%,
  and 62 did at 50%.
- 1,500 storms with 0 to 100% noise and up to 12 replacements, and three of 30,000 updates.
- Odd scripts and options: `from` as a name, words after the server, tabs, CRLF, a byte order mark,
  bad UTF-8, control characters, tiles of 0 bytes, 1 byte and 100 TB, and a missing file.
- Time and memory, with 100 MB tiles under noise, 100,000 versions of one tile, 10,000 unanswered
  named reads, 300 repairs in a row and a day's wait.

## 2027-01-07, at ebe3e6f
A second look at the same code, where the review above didn't look. I found no lost data, wrong
answer or panic. I found one bug, in the use of memory. The two slow runs above are still open.

### Bug
**Each read that's answered after the client gave up costs a tile's size in memory, for good.** Here
an office is cut off, tries to read, and is reconnected, 100 times.

    { printf 'elect A\nput hall 100MB\nwait 1s\n'
      for i in $(seq 100); do printf 'split C\nget hall from C\nheal\nwait 3s\n'; done; } |
      /usr/bin/time -f '%M KB' tmp/main play --quiet -

It should take about 0.5 GB. README.md says that memory is "about five times the size of the tiles",
and that a named server "keeps nothing", and there's only one tile. It took 10.6 GB, though the report
was right. At that rate, 250 such reads would need more than a 24 GB machine has.

| Reads | 0 | 10 | 50 | 100 |
|-|-|-|-|-|
| Peak memory | 0.5 GB | 1.5 GB | 5.5 GB | 10.6 GB |

- It stays at 0.5 GB if the 100 reads are answered in time, or if `wait 6s` comes before each `heal`.
- A plain `get` does it too. 100 rounds of `crash C D E`, `get hall`, `restart all`, `wait 3s` also
  took 10.6 GB.
- So does noise alone. With a 20 MB tile and `noise 60%`, 100 rounds of `get hall from C`, `wait 5s`
  took 473 MB, against 115 MB without the reads.

### For the owner to decide
README.md or NOTES.md names both of these, and they could hurt a user.
- **With three servers left, frequent elections can hold up every commit and repair.** The ticket on
  replacing said that a repair must finish even with "a steady flow of updates or a change of leader".
  README.md lets it wait for the leader to commit its log. In this run all five are up, with no noise,
  and A wins every election. Nothing is committed for 65 simulated seconds, and the repairs only end
  28 seconds after the updates do.

      { printf 'elect A\nwait 1s\nreplace D E\n'; yes 'send x 9' | head -n 5000
        for i in $(seq 200); do printf 'send x 9\nwait 1ms\n%.0s' $(seq 300); echo 'elect A'; done; } |
        tmp/main play - | grep -E 'repaired|^Updates'

  That's a harsh load. With an election every 500 ms in place of 300, the repairs take 16 seconds.
  Noise can stall commits too. After `elect A`, `wait 1s`, `crash D E`, `noise 50%`, 10,000 `send x 9`s
  and `wait 3600s`, there's a spell of 16 simulated minutes with no commit.
- **An update can be acknowledged when only one disk has it.** `elect A`, `wait 1s`, `crash B C`,
  `wait 1s`, `send hall "twelve bytes"`, `wait 5ms`, `replace D E`, `wait 1s` prints "A acknowledges
  hall#1, held whole on A", 3 ms after both other copies were lost. Rule 1 allows it, since D and E
  count as the two failures, and the leader can't have heard yet. But the client isn't warned.

The ticket on replacing (TICKET.md at ddb6e2e) already settled three of the five gaps in the review
above: the exit code of 0, a repair that waits for a server that's down, and a revived update.

### What I tried
- 10,000 random scripts without named reads, against a build from before that ticket (aab4d19). Those
  without replacements also ran against ddb6e2e. The timelines, reports and exit codes were identical.
- 30,000 random scripts with replacements, named reads and bursts of `send`s, and no noise. Each
  report's count of updates matched its script and timeline, and 40 more seconds of waiting changed no
  report. About half had seeds from the whole 64-bit range.
- 4,000 random scripts with 300 KB tiles or thousands of `send`s, and then a long wait. None took over
  4 s, and those with over 100 large updates took less than four times their size in memory.
- Twelve shapes of run at 20,000 and 40,000 updates, reads or rounds, such as discarded and overwritten
  backlogs, a stuck repair, constant elections and a report under 100% noise. Time grew in proportion.
  I also ran storms with up to 1,000 replacements, and repaired 400 MB under noise.
- About 30 ways to write a size or a text, bad times, and storms of no updates. A folder or a link as
  the script, the program piped into itself, closed input and output, and a full output device.
