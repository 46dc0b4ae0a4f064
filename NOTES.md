# Notes

## Open questions
- **Does a server that fails come back with its disk?** The spec doesn't say. Here it either
  restarts with its disk or stays down for good. One that lost its disk must not rejoin, because it
  would have forgotten its votes and the pieces that it promised to keep.
- **What does "never committed" cover?** Replies can only speak of the past. They prove that no
  earlier leader committed the entry, or still can. If the leader that discards it is replaced, a
  later one may find two fragments elsewhere and commit it after all. So an update that wasn't
  acknowledged may or may not take effect.

## Rules that must always hold
1. An update is acknowledged only when it would remain recoverable after any two servers fail, and
   it stays that way.
2. A new leader discards an entry only when replies prove that it was never committed.
3. A rebuilt tile matches the original byte for byte, whichever two fragments it came from.
4. The servers never disagree about what was committed, or in what order.
5. Reading a tile never gives an older version than the last one that was acknowledged.
6. While any three servers can talk to each other, updates are acknowledged and tiles can be read.
