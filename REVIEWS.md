# Reviews

## 2027-01-07, at 4ef7d3b
I found no lost data, wrong answer or panic. I found two slow runs, which both need a large backlog
of `send`s and still print the right report.

### Bugs, worst first
**1. An election during a backlog takes time that grows with the square of the backlog.**

    { printf 'elect A\nwait 1s\n'; seq 400000 | sed 's/.*/send tile& 10/'; echo 'elect A'; } |
      tmp/main play --quiet -

It should take seconds. The same updates are stored and read back without the last line, and
test/run.sh expects a long outage with 200,000 `send`s to take "time in proportion to its script".

| Updates | Without the last `elect A` | With it |
|-|-|-|
| 100,000 | 2 s | 12 s |
| 200,000 | 4 s | 42 s |
| 400,000 | 8 s | 184 s |

A crash does it too. With `crash C D E` before the 400,000 `send`s, and `wait 200s`, `crash A` and
`restart C D` after them, it took 96 s. Without the `crash A` it took 5 s.

**2. If a leader is cut off just as it's elected, a long wait takes minutes.**

    { printf 'elect A\nwait 1s\n'; seq 5000 | sed 's/.*/send tile& 10/'
      printf 'elect A\nwait 1500ms\ncrash A\nwait 10ms\nelect C\nwait 9ms\nsplit C\nwait 28800s\n'; } |
      tmp/main play --quiet -

It should take seconds, since the other three are done within moments, and the eight hours are idle.
It took 196 s. With `wait 8ms` in place of `wait 9ms`, so that C isn't elected, it took 1.4 s and
counted the same updates. With `wait 100ms` it took 1.7 s. The timing is for the default seed, and
the window is a few milliseconds wide.

### For the owner to decide
README.md or NOTES.md names each of these. I tried them, and they could hurt a user.
- **A plain `get` can grow a tile that has shrunk.** `elect A`, `put hall "twelve bytes"`, `wait 50ms`,
  `crash A`, `wait 2s` leaves five fragments, of 30 bytes in all. Add `get hall`, and C has a full
  copy, which makes 36. The ticket says that reading leaves storage as it was, but also that runs
  without a named read print what they did. Named reads left it at 30.
- **An office that's cut off reads nothing.** After `elect A`, `wait 1s`, `crash D E`,
  `put hall "twelve bytes"`, `wait 1s`, `split C`, a `get hall from C` gets no answer, though C has the
  latest version whole.
- **A run that recovers nothing can exit with 0.** `elect A`, `put hall "twelve bytes"`, `wait 1s`,
  `crash A B C` reports 0 of 1 tile, though D's and E's fragments would rebuild it. A caller that only
  checks the exit code sees a success.
- **One server that's down holds up another's repair.** After `crash D`, `replace E`, `wait 60s`, E is
  still under repair and answers no read. One more crash then stops all reads.
- **An update that's reported as discarded can come back.** In examples/revived.txt, B discards hall#1,
  "which replies prove was never committed", and A commits it 13 ms later.

### What I tried
- 80,000 random scripts with every kind of step, and noise up to 100%. A separate check of each
  timeline found no read that was stale, uncommitted or older than an earlier read. In the three
  quarters that ended by healing, every repair finished. Any three servers then answered named reads
  within 0.3 simulated seconds, and with all five up the saving was 50%.
- 10,000 more with a named read straight after the failures end, which was always answered. 10,000
  pairs of runs with and without named reads, after losing a leader around the time that it shrinks a
  tile, ended with the same storage.
- 2,000 named reads at each of seven levels of noise. None went unanswered up to 30%, 1 did at 40%,
  and 62 did at 50%.
- 1,500 storms with 0 to 100% noise and up to 12 replacements, and three of 30,000 updates.
- Odd scripts and options: `from` as a name, words after the server, tabs, CRLF, a byte order mark,
  bad UTF-8, control characters, tiles of 0 bytes, 1 byte and 100 TB, and a missing file.
- Time and memory, with 100 MB tiles under noise, 100,000 versions of one tile, 10,000 unanswered
  named reads, 300 repairs in a row and a day's wait.
