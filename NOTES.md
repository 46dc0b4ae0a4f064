# Notes

## Open questions
None.

## Rules that must always hold
1. An update is acknowledged only when it would remain recoverable after any two servers fail, and
   it stays that way. Each server under repair counts as one of the two.
2. A new leader discards an entry only when replies prove that no earlier leader committed it, or
   still can. A later leader may find two fragments and commit it, as examples/revived.txt shows.
3. A rebuilt tile matches the original byte for byte, whichever two fragments it came from.
4. The servers never disagree about what was committed, or in what order.
5. Reading a tile never gives an older version than the last one that was acknowledged.
6. While any three servers can talk to each other, updates are acknowledged and tiles can be read.
   They need a leader among them first, and one that has missed entries has to catch up. A server
   under repair isn't one of the three.
7. What a lost disk forgot never causes two leaders in a term, disagreement, a stale read or the
   discard of a committed update.
8. A server under repair doesn't vote, lead, count toward a commit or give replies for a discard.
   At most two are under repair at once.
9. Each piece that a newcomer holds is the whole tile or its own fragment, byte for byte.
10. A repair finishes once all five servers are up and can talk. By then the newcomer has a piece of
    every update that was committed before it came.

## Other rules
- A server stops counting toward the four that fragments need after 200 ms of silence, or while it's
  more than 16 entries behind what's committed.
- A leader keeps full copies until all five servers hold an entry and know that it's committed. Then
  every full copy of it shrinks to a fragment. While a server is down or under repair, nothing new
  shrinks.
- A newcomer keeps a full copy of each entry that the others haven't shrunk yet, since the old server
  may have been counted on for one. Those shrink with the rest.
- A leader stops counting the old server's pieces when it hears from the newcomer. Until then it may
  commit with one, as it may with a crashed server's. The repair then has to restore that piece.
- A new leader discards an entry as soon as it has the proof, even if a slower server has a fragment.
- The log is never compacted, so a tile's old versions stay, and count as storage.
- Storage saved compares each piece with a full copy on the same server, including servers that are
  down. An entry that a server missed is no saving.
- The client always finds the newest leader, and isn't affected by splits or noise. It waits 5
  simulated seconds for a leader, an acknowledgment or a read. It never sends an update twice.
- A leader forgets a read that it hasn't been able to answer after 10 to 20 seconds.
- Before the report, the simulation runs until the servers have a leader and have caught up, if three
  can talk to each other, and until the repairs that can finish have. Noise may prevent that, so it
  gives up after a minute, plus 50 ms for each entry. It then runs until a second passes with no
  change in what's stored.
- The report asks for each tile in turn, unless no three servers can talk to each other. Then it
  reports them all as unanswered, even if two fragments are left. That doesn't change the exit code.
- A storm lets a repair end before it makes the next replacement but one, and before its final crash.
  If it has to wait for that, it restarts every server, heals the network and stops the noise
  meanwhile. It never replaces a server that's under repair.
- A server's disk is written before its messages leave, and a write is never torn or corrupted.
- A message takes 1 to 5 ms whatever its size, or up to 600 ms if it's late.
- The network has at most two sides, so a `split` replaces the one before it, and `split all` heals it.
- While there's no leader, `leader` names no server in a `crash`, a `split` or a `replace`. A step
  that names no server does nothing.
- An `elect` of a server that's up and under repair prints nothing.
- A tile's name is made of ASCII letters, digits and `_ - . /`.
