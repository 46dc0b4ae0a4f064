# Notes

## Open questions
None.

## Rules that must always hold
1. An update is acknowledged only when it would remain recoverable after any two servers fail, and
   it stays that way. Each server under repair counts as one of the two.
2. A new leader discards an entry only when replies prove that no earlier leader committed it, or
   still can. A later leader may find two fragments and commit it, as examples/revived.txt shows.
3. A rebuilt tile matches the original byte for byte, whichever two fragments it came from.
4. The servers never disagree about what was committed, or in what order.
5. Reading a tile never gives an older version than the last one that was acknowledged. That goes
   for a read from a named server too.
6. While any three servers can talk to each other, updates are acknowledged and tiles can be read.
   They need a leader among them first, and one that has missed entries has to catch up. A server
   under repair isn't one of the three.
7. What a lost disk forgot never causes two leaders in a term, disagreement, a stale read or the
   discard of a committed update.
8. A server under repair doesn't vote, lead, count toward a commit or give replies for a discard.
   At most two are under repair at once.
9. Each piece that a newcomer holds is the whole tile or its own fragment, byte for byte.
10. A repair finishes once all five servers are up and can talk. By then the newcomer has a piece of
    every update that was committed before it came.
11. A tile that's read from a named server matches an original of that name, byte for byte.
12. Once a tile has shrunk to fragments, reading it from a named server leaves every server's storage
    as it was. A plain `get` doesn't promise that.
13. A read that the client gave up on leaves no copy of its tile in the client's memory, and its late
    answer is never given for another read.
14. An outage takes time in proportion to its updates plus its waits, even if there's an election
    during a backlog or a new leader loses the others.

## Other rules
- A server stops counting toward the four that fragments need after 200 ms of silence, or while it's
  more than 16 entries behind what's committed.
- A leader keeps full copies until all five servers hold an entry and know that it's committed. Then
  every full copy of it shrinks to a fragment. While a server is down or under repair, nothing new
  shrinks.
- A newcomer keeps a full copy of each entry that the others haven't shrunk yet, since the old server
  may have been counted on for one. Those shrink with the rest.
- A leader stops counting the old server's pieces when it hears from the newcomer. Until then it may
  commit with one, as it may with a crashed server's. The repair then has to restore that piece.
- A new leader discards an entry as soon as it has the proof, even if a slower server has a fragment.
- A new leader asks about all its unfinished entries every 50 ms. After 200 ms with no news, it only
  asks about one, until a reply tells it something new. Without noise, it's done within 60 ms of two
  other servers being back, if neither is under repair.
- The log is never compacted, so a tile's old versions stay, and count as storage.
- Storage saved compares each piece with a full copy on the same server, including servers that are
  down. An entry that a server missed is no saving.
- The client always finds the newest leader, and isn't affected by splits or noise. It waits 5
  simulated seconds for a leader, an acknowledgment or a read. It never sends an update twice.
- A leader forgets a read that it hasn't been able to answer after 10 to 20 seconds.
- If a leader crashes just after it shrinks a tile, the next may not have heard. It then keeps the
  full copy that it rebuilds for a plain `get`, until all five are back.
- A named server only answers once a leader has committed a marker for that read, and the server has
  caught up as far as that. So it gives no answer without a majority, even if it has the whole tile,
  or while it's under repair. A marker has no tile, and doesn't count as storage.
- A named server asks one other server at a time for a fragment, and the leader last. It asks for
  what it still needs every 50 ms. It forgets the read after 10 seconds, or when it gets another.
- A named server's rebuild has a line in the timeline, as a leader's does. It keeps no copy.
- The client waits the whole 5 seconds for a named server that's down.
- Before the report, the simulation runs until the servers have a leader and have caught up, if three
  can talk to each other, and until the repairs that can finish have. Noise may prevent that, so it
  gives up after a minute, plus 50 ms for each entry. It then runs until a second passes with no
  change in what's stored.
- The report asks for each tile in turn, unless no three servers can talk to each other. Then it
  reports them all as unanswered, even if two fragments are left. That doesn't change the exit code.
- A storm lets a repair end before it makes the next replacement but one, and before its final crash.
  If it has to wait for that, it restarts every server, heals the network and stops the noise
  meanwhile. It never replaces a server that's under repair.
- A server's disk is written before its messages leave, and a write is never torn or corrupted.
- A message takes 1 to 5 ms whatever its size, or up to 600 ms if it's late.
- The network has at most two sides, so a `split` replaces the one before it, and `split all` heals it.
- While there's no leader, `leader` names no server in a `crash`, a `split` or a `replace`. A step
  that names no server does nothing.
- An `elect` of a server that's up and under repair prints nothing.
- A tile's name is made of ASCII letters, digits and `_ - . /`.
