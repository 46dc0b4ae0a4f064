// Rules 1 to 5 of NOTES.md, proved of every Cluster that the program can make, at every moment
// between two turns, whichever disks it has lost. They speak only of the five real logs, the lost
// disks, the client's named reads, the requests that leaders took and the events that servers
// announced, so they can be read without the proof in safety/.
part safety/conclusions

import ./cluster { Cluster, Record }
import ./log { EntryId, Log, Term }
import ./messages { Event, NamedRead }
import ./pieces { Tile }
import ./quorum { Holders }
import ./reads { Read }
import ./safety/commits { is_committed_by }
import ./safety/elections
import ./safety/history { Disk }
import ./safety/matching
import ./safety/newcomers
import ./safety/runs { Request }
import ./safety/soundness
import ./safety/truth
import ./servers { Server, ServerSet }

spec fn log_of(cluster: Cluster, server: Server) -> Log { cluster.nodes[Int(server)].log }

// A server's disk, or while it's under repair, the one that it had before.
spec fn standing_disk(cluster: Cluster, server: Server) -> Disk { cluster.run.history.disk(server) }

spec fn newcomers_of(cluster: Cluster) -> ServerSet {
  ServerSet.those(server => cluster.is_under_repair(server))
}

spec fn was_submitted(cluster: Cluster, id: EntryId, tile_name: Text, tile: Tile) -> Bool {
  any request in cluster.run.requests {
    request.id == id and request.origin == :update(tile_name, tile)
  }
}

// Whether a server has this entry under that name, as that whole tile or its own fragment of it.
spec fn holds(cluster: Cluster, server: Server, id: EntryId, tile_name: Text, tile: Tile) -> Bool {
  log_of(cluster, server).find(id)?.update is some(update)
    and update.tile_name == tile_name
    and update.piece.is_share_of(tile, server)
}

spec fn holders_of(cluster: Cluster, id: EntryId, tile_name: Text, tile: Tile) -> Holders {
  Holders {
    any_piece: ServerSet.those(server => holds(cluster, server, id, tile_name, tile)),
    full_copy: ServerSet.those(server => {
      holds(cluster, server, id, tile_name, tile)
        and log_of(cluster, server).find(id)?.update?.piece == :full_copy(tile)
    }),
  }
}

spec fn are_among(servers: ServerSet, one: Server, other: Server) -> Bool {
  every server: Server {
    if servers.has(server) { server == one or server == other }
  }
}

// So there are always two servers for rule 1 to speak of.
pub proof fn at_most_two_are_under_repair(cluster: Cluster) {
  claim newcomers_of(cluster).count() <= 2
}

// Rule 1. From the moment that an update is announced as committed, losing any two servers leaves
// a full copy of its tile, or two different fragments of it. Each server that's under repair has to
// be one of the two.
pub proof fn acknowledged_updates_survive(
  cluster: Cluster,
  record: Record,
  id: EntryId,
  tile_name: Text,
  tile: Tile,
) {
  require cluster.run.announced.has(record), record.event == :committed(id)
  require was_submitted(cluster, id, tile_name, tile)

  spec holders = holders_of(cluster, id, tile_name, tile)
  claim if newcomers_of(cluster).count() == 0 { quorum.survives_any_two(holders) }
  claim every lost: Server {
    every also_lost: Server {
      if are_among(newcomers_of(cluster), lost, also_lost) {
        quorum.survives(holders, lost, also_lost)
      }
    }
  }

  spec history = cluster.run.history
  soundness.committed_is_durable(history, record.term, id.position, id.term)
  prove every server: Server {
    if soundness.is_keeper(history, server, id.position) and not cluster.is_under_repair(server) {
      holds(cluster, server, id, tile_name, tile)
        and history.disk(server).entries == log_of(cluster, server).entries
    }
  } by {
    spec disk = history.disk(server)
    soundness.commits_agree(
      history,
      id.position,
      record.term,
      id.term,
      disk.term,
      disk.entries[id.position].term,
    )
    pieces_are_own_shares(cluster, server, id, tile_name, tile)
  }

  spec keepers = soundness.keepers(history, id.position)
  prove quorum.is_consistent(keepers) and quorum.survives_any_two(keepers)
  prove every server: Server {
    if not cluster.is_under_repair(server) {
      (if keepers.any_piece.has(server) { holders.any_piece.has(server) })
        and if keepers.full_copy.has(server) { holders.full_copy.has(server) }
    }
  }
}

// Rule 2. If a new leader discards an entry, no earlier leader announces a commit at that position
// or after it, whether before the discard or later.
pub proof fn discarded_entries_were_never_committed(
  cluster: Cluster,
  discard: Record,
  discarded: EntryId,
  commit: Record,
  committed: EntryId,
) {
  require cluster.run.announced.has(discard), discard.event == :discarded(discarded)
  require cluster.run.announced.has(commit), commit.event == :committed(committed)
  require commit.term < discard.term
  claim committed.position < discarded.position

  spec history = cluster.run.history
  prove truth.is_true_event(history, discard.server, discard.term, :discarded(discarded))
  prove is_committed_by(history, commit.term, committed.position, committed.term)
  prove every earlier: Term {
    if earlier <= commit.term and commits.is_decided(history, earlier, committed.position) {
      committed.position < discarded.position
    }
  }
}

// Rule 3. A tile that a leader or a named server rebuilds is the one that was submitted, byte for
// byte.
pub proof fn rebuilt_tiles_are_the_originals(
  cluster: Cluster,
  record: Record,
  id: EntryId,
  rebuilt: Tile,
) {
  require cluster.run.announced.has(record), record.event == :rebuilt(id, rebuilt)
  claim any request in cluster.run.requests { request.id == id }
  claim every request in cluster.run.requests {
    if request.id == id { request.origin is :update(_, tile) and tile == rebuilt }
  }
}

// Rule 3. Whatever a server has of an update, committed or not, is the whole tile or its own
// fragment. That goes for a newcomer too.
pub proof fn pieces_are_own_shares(
  cluster: Cluster,
  server: Server,
  id: EntryId,
  tile_name: Text,
  tile: Tile,
) {
  require was_submitted(cluster, id, tile_name, tile), log_of(cluster, server).find(id) is not none
  claim holds(cluster, server, id, tile_name, tile)
}

// Whether some server has announced that this entry is committed, or has that on its disk, or is
// under repair and had that on the disk that it lost.
spec fn is_called_committed(cluster: Cluster, id: EntryId) -> Bool {
  (any record in cluster.run.announced { record.event == :committed(id) }) or any server: Server {
    log = log_of(cluster, server)
    (id.position < log.committed and log.find(id) is not none)
      or (cluster.is_under_repair(server) and has_committed(standing_disk(cluster, server), id))
  }
}

spec fn has_committed(disk: Disk, id: EntryId) -> Bool {
  id.position < disk.committed and disk.term_at(id.position) == id.term
}

// Rule 4. Only one entry is ever called committed at each position.
pub proof fn servers_agree(cluster: Cluster, one: EntryId, other: EntryId) {
  require is_called_committed(cluster, one), is_called_committed(cluster, other)
  require one.position == other.position
  claim one == other

  spec history = cluster.run.history
  is_truly_committed(cluster, one)
  is_truly_committed(cluster, other)
  prove every term: Term {
    every other_term: Term {
      if is_committed_by(history, term, one.position, one.term)
          and is_committed_by(history, other_term, one.position, other.term) {
        one.term == other.term
      }
    }
  } by {
    soundness.commits_agree(history, one.position, term, one.term, other_term, other.term)
  }
}

// Rule 4. No two servers announce that they're elected in the same term.
pub proof fn terms_have_one_leader(cluster: Cluster, one: Record, other: Record) {
  require cluster.run.announced.has(one), one.event == :elected
  require cluster.run.announced.has(other), other.event == :elected, other.term == one.term
  claim one.server == other.server

  elections.one_leader(cluster.run.history, one.server, other.server, one.term)
}

spec fn is_answered(cluster: Cluster, asked: Request, tile_name: Text, answer: Tile?) -> Bool {
  cluster.run.requests.has(asked)
    and asked.origin == :read_of(tile_name)
    and any record in cluster.run.announced { is_answer(record.event, asked.id, tile_name, answer) }
}

// Whether it's a leader's answer to a read with this marker, or a named server's.
spec fn is_answer(event: Event, marker: EntryId, tile_name: Text, answer: Tile?) -> Bool {
  event == :answered_plain_read(marker, answer)
    or (event is :answered_named_read(named_read, used, tile)
      and named_read.tile_name == tile_name
      and used == marker
      and tile == answer)
}

// Whether this tile is a committed version with that name, at `earliest` or later in the log.
spec fn is_version(cluster: Cluster, tile_name: Text, tile: Tile, earliest: Size) -> Bool {
  any request in cluster.run.requests {
    request.origin == :update(tile_name, tile)
      and request.id.position >= earliest
      and is_called_committed(cluster, request.id)
  }
}

// Rule 5. If an update was announced as committed before a read of its tile began, the read gets
// that version or a later one.
pub proof fn reads_are_not_stale(
  cluster: Cluster,
  asked: Request,
  tile_name: Text,
  answer: Tile?,
  id: EntryId,
  tile: Tile,
) {
  require is_answered(cluster, asked, tile_name, answer),
    was_submitted(cluster, id, tile_name, tile)
  require any at, record in cluster.run.announced {
    at < asked.announced_before and record.event == :committed(id)
  }

  claim answer is some(found) and is_version(cluster, tile_name, found, id.position)

  spec history = cluster.run.history
  spec marker = asked.id
  answer_is_true(cluster, asked, tile_name, answer)
  prove not runs.is_displaced(history, marker) by {
    prove every term: Term {
      every maker: Term {
        if is_committed_by(history, term, marker.position, maker) { maker == marker.term }
      }
    } by {
      only_entry(cluster, marker, term, maker)
    }
  }

  // The read's marker was committed, so it comes after all that was committed when it began.
  prove id.position < marker.position
  precedes_marker(cluster, marker, id.position)
  servers_agree(cluster, id, EntryId {
    position: id.position,
    term: history.term_at(marker.term, id.position) else 0,
  })

  prove truth.origin_in(history, marker.term, id.position) == :update(tile_name, tile)
  if answer is some(found) {
    finds_version(cluster, marker, tile_name, found, id.position)
  }
}

// Rule 3. A tile that a read gets is a committed version with that name, byte for byte.
pub proof fn reads_are_not_made_up(cluster: Cluster, asked: Request, tile_name: Text, found: Tile) {
  require is_answered(cluster, asked, tile_name, found)
  claim is_version(cluster, tile_name, found, 0)

  answer_is_true(cluster, asked, tile_name, found)
  finds_version(cluster, asked.id, tile_name, found, 0)
}

spec fn is_named_read_answered(cluster: Cluster, named_read: NamedRead, answer: Tile?) -> Bool {
  any record in cluster.run.announced {
    record.event is :answered_named_read(answered, _, tile)
      and answered == named_read
      and tile == answer
  }
}

// Rule 5 for a named server. If an update was announced as committed before the client asked for
// its tile, the client gets that version or a later one.
pub proof fn named_reads_are_not_stale(
  cluster: Cluster,
  named_read: NamedRead,
  answer: Tile?,
  id: EntryId,
  tile: Tile,
) {
  require is_named_read_answered(cluster, named_read, answer),
    was_submitted(cluster, id, named_read.tile_name, tile)
  require cluster.named_reads.has(named_read),
    any at, record in cluster.run.announced {
      at < cluster.named_reads.starts[named_read.number] and record.event == :committed(id)
    }

  claim answer is some(found) and is_version(cluster, named_read.tile_name, found, id.position)

  stands_for_a_read(cluster, named_read, answer)
  prove every asked in cluster.run.requests {
    if cluster.named_reads.is_request_for(asked, named_read)
        and is_answered(cluster, asked, named_read.tile_name, answer) {
      answer is some(found) and is_version(cluster, named_read.tile_name, found, id.position)
    }
  } by {
    reads_are_not_stale(cluster, asked, named_read.tile_name, answer, id, tile)
  }
}

// Rule 3. A tile from a named server is a committed version with that name, byte for byte.
pub proof fn named_reads_are_not_made_up(cluster: Cluster, named_read: NamedRead, found: Tile) {
  require is_named_read_answered(cluster, named_read, found)
  claim is_version(cluster, named_read.tile_name, found, 0)

  // It's the answer to a plain read too, and those aren't made up.
  stands_for_a_read(cluster, named_read, found)
  prove every asked in cluster.run.requests {
    if is_answered(cluster, asked, named_read.tile_name, found) {
      is_version(cluster, named_read.tile_name, found, 0)
    }
  } by {
    reads_are_not_made_up(cluster, asked, named_read.tile_name, found)
  }
}
