// Lemmas that only the guarantees use.
part of guarantees

proof fn is_truly_committed(cluster: Cluster, id: EntryId) {
  require is_called_committed(cluster, id)

  spec history = cluster.run.history
  claim any term: Term { is_committed_by(history, term, id.position, id.term) }

  prove every server: Server {
    commits.knows_truly(history, server, history.disk(server))
      and cluster.run.is_true_of(cluster.nodes[Int(server)])
  }
}

// Whether some server has committed its log as far as this marker.
spec fn is_recorded(cluster: Cluster, marker: EntryId) -> Bool {
  cluster.run.history.term_at(marker.term, marker.position) == marker.term
    and any server: Server { has_committed(standing_disk(cluster, server), marker) }
}

proof fn is_called_so(cluster: Cluster, server: Server, id: EntryId) {
  require has_committed(standing_disk(cluster, server), id)
  claim is_called_committed(cluster, id)
}

proof fn answer_is_true(cluster: Cluster, asked: Request, tile_name: Text, answer: Tile?) {
  require is_answered(cluster, asked, tile_name, answer)

  spec history = cluster.run.history
  spec marker = asked.id
  claim is_recorded(cluster, marker) and truth.origin_of(history, marker) == :read_of(tile_name)
  claim truth.is_true_read(history, Read { marker, answer: :known(answer) })

  prove every record in cluster.run.announced {
    if is_answer(record.event, marker, tile_name, answer) {
      is_recorded(cluster, marker)
        and truth.is_true_read(history, Read { marker, answer: :known(answer) })
    }
  } by {
    prove truth.is_true_event(history, record.server, record.term, record.event)
    spec entry = standing_disk(cluster, record.server).entries[marker.position]
    spec id = EntryId { position: marker.position, term: entry.term }
    only_entry(cluster, id, record.term, marker.term)
  }
}

// A named server's answer is also the answer to a read that a leader took after the client asked.
proof fn stands_for_a_read(cluster: Cluster, named_read: NamedRead, answer: Tile?) {
  require is_named_read_answered(cluster, named_read, answer)
  claim any asked in cluster.run.requests {
    cluster.named_reads.is_request_for(asked, named_read)
      and is_answered(cluster, asked, named_read.tile_name, answer)
  }
}

proof fn only_entry(cluster: Cluster, id: EntryId, term: Term, maker: Term) {
  spec history = cluster.run.history

  require is_called_committed(cluster, id), is_committed_by(history, term, id.position, maker)

  claim maker == id.term

  is_truly_committed(cluster, id)
  prove every other_term: Term {
    if is_committed_by(history, other_term, id.position, id.term) { maker == id.term }
  } by {
    soundness.commits_agree(history, id.position, term, maker, other_term, id.term)
  }
}

// All that comes before a committed marker in its leader's log is committed too.
proof fn precedes_marker(cluster: Cluster, marker: EntryId, position: Size) {
  require is_recorded(cluster, marker), position < marker.position

  spec history = cluster.run.history
  spec id = EntryId { position, term: history.term_at(marker.term, position) else 0 }
  claim is_called_committed(cluster, id)

  prove every server: Server {
    if has_committed(standing_disk(cluster, server), marker) { is_called_committed(cluster, id) }
  } by {
    matching.logs_match(history, server, marker.term, marker.position)
    is_called_so(cluster, server, id)
  }
}

proof fn finds_version(
  cluster: Cluster,
  marker: EntryId,
  tile_name: Text,
  found: Tile,
  earliest: Size,
) {
  spec history = cluster.run.history

  require is_recorded(cluster, marker), truth.origin_of(history, marker) == :read_of(tile_name)
  require truth.is_true_read(history, Read { marker, answer: :known(found) })
  require earliest == 0
    or (earliest < marker.position
      and truth.origin_in(history, marker.term, earliest) is some(:update(name, _))
      and name == tile_name)

  claim is_version(cluster, tile_name, found, earliest)

  prove cluster.run.has_every_update()
  prove every position in 0..marker.position {
    if truth.is_last_before(history, marker, tile_name, position)
        and truth.origin_in(history, marker.term, position) == :update(tile_name, found) {
      is_version(cluster, tile_name, found, earliest)
    }
  } by {
    precedes_marker(cluster, marker, position)
  }
}
