# Notes

## Open questions
None.

## Rules that must always hold
They hold even when disks are lost, whatever those disks forgot.

1. An update is acknowledged only when it would remain recoverable after any two servers fail, and
   it stays that way. Each server under repair counts as one of the two.
2. A new leader discards an entry only when replies prove that no earlier leader committed it, or
   still can.
3. Tiles match their originals byte for byte. That goes for a tile that's rebuilt from any two
   fragments, for the answer to a plain or a named read, and for each piece that a server holds,
   which is the whole tile or its own fragment.
4. No term has two leaders, and the servers never disagree about what was committed, or in what order.
5. No read, plain or named, gives an older version than the last one that was acknowledged.
6. While any three servers can talk to each other, updates are acknowledged and tiles can be read.
   They need a leader among them first, and one that has missed entries has to catch up. A server
   under repair isn't one of the three.
7. A server under repair doesn't vote, lead, count toward a commit or give replies for a discard.
   At most two are under repair at once.
8. A repair finishes once all five servers are up and can talk. By then the newcomer has a piece of
   every update that was committed before it came.
9. Once a tile has shrunk to fragments, a named read of it leaves every server's storage as it was.
10. A read that the client gave up on leaves no copy of its tile in the client's memory, and its late
    answer is never given for another read.
11. An outage takes time in proportion to its updates plus its waits, even if there's an election
    during a backlog or a new leader loses the others.

## Other rules
### Leaders
- A server stops counting toward the four that fragments need after 200 ms of silence, or while it's
  more than 16 entries behind what's committed.
- A leader stops counting a replaced server's pieces when it hears from the newcomer. The repair has
  to restore any piece that was counted for a commit before then.
- A new leader discards an entry as soon as it has the proof, even if a slower server has a fragment.
- A new leader asks about all its unfinished entries every 50 ms. After 200 ms with no news, it only
  asks about one, until a reply tells it something new. Without noise, it's done within 60 ms of two
  other servers being back, if neither is under repair.

### Reads
- A leader forgets a plain read that it hasn't been able to answer after 10 to 20 seconds. A named
  server forgets its read after 10 seconds, or when it gets another.
- A named server asks for what it still needs every 50 ms, and one server at a time for a fragment.
  Its rebuild has a line in the timeline, as a leader's does.

### The client and the network
- The client always finds the newest leader, and isn't affected by splits or noise. It waits 5
  simulated seconds for a leader, an acknowledgment or a read, even from a named server that's down.
  It never sends an update twice.
- A server's disk is written before its messages leave, and a write is never torn or corrupted.
- A message takes 1 to 5 ms whatever its size, or up to 600 ms if it's late.

### Scripts and storms
- A tile's name is made of ASCII letters, digits and `_ - . /`.
- The network has at most two sides, so a `split` replaces the one before it, and `split all` heals it.
- While there's no leader, `leader` names no server in a `crash`, a `split` or a `replace`. A step
  that names no server does nothing.
- An `elect` of a server that's up and under repair prints nothing.
- A storm lets a repair end before it makes the next replacement but one, and before its final crash.
  If it has to wait for that, it restarts every server, heals the network and stops the noise
  meanwhile. It never replaces a server that's under repair.

### The report
- Before the report, the simulation runs until the servers have a leader and have caught up, if three
  can talk to each other, and until the repairs that can finish have. Noise may prevent that, so it
  gives up after a minute, plus 50 ms for each entry. It then runs until a second passes with no
  change in what's stored.
- The report asks for each tile in turn, unless no three servers can talk to each other. Then it
  reports them all as unanswered, even if two fragments are left. That doesn't change the exit code.
- The log is never compacted, so a tile's old versions stay, and count as storage. A marker doesn't.
- Storage saved compares each piece with a full copy on the same server, including servers that are
  down. An entry that a server missed is no saving.
