# Notes

## Open questions
- **Does a server that fails come back with its disk?** The spec doesn't say. Here it either
  restarts with its disk or stays down for good. One that lost its disk must not rejoin, because it
  would have forgotten its votes and the pieces that it promised to keep.
- **What does "never committed" cover?** Replies can only speak of the past. They prove that no
  earlier leader committed the entry, or still can. If the leader that discards it is replaced, a
  later one may find two fragments elsewhere and commit it after all. So an update that wasn't
  acknowledged may or may not take effect. examples/revived.txt shows it. Should the timeline only
  call a discard final once that leader has committed something in its place?
- **Should full copies shrink while a server is down?** Here they wait for all five, so one server
  that's gone for good keeps them forever. `crash D E`, `put hall 1MB`, `restart D` saves 12.5%,
  though four fragments would be safe and save 50%. Shrinking at four would need a new proof.
- **Should the report recover tiles from just two servers?** It reads through a leader, which takes
  three. With three servers down it recovers nothing, even if two fragments are left. Reading their
  disks would give bytes, but couldn't show that they're the latest version.
- **Should a run that leaves tiles unanswered exit with 0?** It does, since only a broken rule gives
  1. So a caller has to read the report to learn whether every tile came back.
- **Should the client send an update again when its leader is replaced?** It doesn't, so a `put` just
  after `split leader` is lost, unacknowledged, though four servers can talk. Sending it again could
  commit it twice, unless updates had ids.

## Rules that must always hold
1. An update is acknowledged only when it would remain recoverable after any two servers fail, and
   it stays that way.
2. A new leader discards an entry only when replies prove that it was never committed.
3. A rebuilt tile matches the original byte for byte, whichever two fragments it came from.
4. The servers never disagree about what was committed, or in what order.
5. Reading a tile never gives an older version than the last one that was acknowledged.
6. While any three servers can talk to each other, updates are acknowledged and tiles can be read.
   They need a leader among them first, and one that has missed entries has to catch up.

## Other rules
- A server stops counting toward the four that fragments need after 200 ms of silence, or while it's
  more than 16 entries behind what's committed.
- A leader keeps full copies until all five servers hold an entry and know that it's committed. Then
  every full copy of it shrinks to a fragment. While a server is down, nothing new shrinks.
- A new leader discards an entry as soon as it has the proof, even if a slower server has a fragment.
- The log is never compacted, so a tile's old versions stay, and count as storage.
- Storage saved compares each piece with a full copy on the same server, including servers that are
  down. An entry that a server missed is no saving.
- The client always finds the newest leader, and isn't affected by splits or noise. It waits 5
  simulated seconds for a leader, an acknowledgment or a read. It never sends an update twice.
- A leader forgets a read that it hasn't been able to answer after 10 to 20 seconds.
- Before the report, the simulation runs until the servers have a leader and have caught up, if three
  can talk to each other. Noise may prevent that, so it gives up after a minute, plus 50 ms for each
  entry. It then runs until a second passes with no change in what's stored.
- The report asks for each tile in turn, unless no three servers can talk to each other. Then it
  reports them all as unanswered.
- A server's disk is written before its messages leave, and a write is never torn or corrupted.
- A message takes 1 to 5 ms whatever its size, or up to 600 ms if it's late.
- The network has at most two sides, so a `split` replaces the one before it, and `split all` heals it.
- While there's no leader, `leader` names no server in a `crash` or a `split`. A step that names no
  server does nothing.
- A tile's name is made of ASCII letters, digits and `_ - . /`.
