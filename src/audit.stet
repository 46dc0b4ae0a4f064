// Watches a whole simulated cluster, and notes any rule that it breaks. Unlike a server, it sees
// every disk and knows the original tiles. It uses none of the servers' counting rules.
import ./erasure
import ./log { EntryId, Log, Term }
import ./messages { Event, NamedRead }
import ./pieces { Piece, Tile }
import ./servers { Server, ServerSet, server_count }

pub type Violation =
  | two_leaders(Term)
  | disagreement(position: Size)
  | unrecoverable(EntryId, lost: Server, also_lost: Server)
  | committed_and_discarded(EntryId)
  | rebuilt_wrongly(EntryId)
  | read_wrongly(marker: EntryId)
  | wrong_piece(newcomer: Server, EntryId)
  | missing_piece(newcomer: Server, EntryId)

// `leader_term` is the earliest term in which a leader committed the entry.
data Commit { id: EntryId, leader_term: Term }
data Original { tile_name: Text, tile: Tile }

// What a read asked for, and how many entries had been committed by then.
data Question { tile_name: Text, committed_before: Size }

// How many of a log's rewrites and committed entries have been checked.
data Progress { rewrites: Size = 0, committed: Size = 0 }

pub type Audit {
  pub readonly violations: List<Violation> = [],
  noted: Set<Violation> = Set(),  // the same ones, since a broken run may have thousands
  terms_with_leader: Set<Term> = Set(),
  originals: Map<EntryId, Original> = Map(),
  history: List<Commit> = [],
  versions: Map<Text, List<EntryId>> = Map(),  // each tile's committed updates, in order
  discarded: Map<EntryId, Term> = Map(),       // the latest term in which a leader discarded each
  plain_reads: Map<EntryId, Question> = Map(),
  named_reads: Map<NamedRead, Question> = Map(),
  checked: [Progress; server_count] = [Progress {}; server_count],
  replaced: ServerSet = ServerSet.of([]),

  // For each server that's under repair, how many entries were committed before it came.
  under_repair: Map<Server, Size> = Map(),
}

pub fn Audit.new() -> Audit { Audit {} }

pub fn Audit.note_update(edit self, id: EntryId, tile_name: Str, tile: Tile) {
  @originals[id] = Original { tile_name, tile }
}

pub fn Audit.note_plain_read(edit self, marker: EntryId, tile_name: Str) {
  @plain_reads[marker] = Question { tile_name, committed_before: @history.size }
}

pub fn Audit.note_named_read(edit self, named_read: NamedRead) {
  @named_reads[named_read] = Question {
    tile_name: named_read.tile_name,
    committed_before: @history.size,
  }
}

pub fn Audit.note_replacement(edit self, server: Server) {
  @replaced.add(server)
  @under_repair[server] = @history.size
  @checked[Int(server)] = Progress {}
}

// Checks that a newcomer has what it missed, and that another server may now fail in its place.
pub fn Audit.check_repair(edit self, server: Server, logs: [read Log]) {
  missed = @under_repair.swap_remove(server) else panic("only a newcomer is repaired")
  for position in 0..@history.size {
    id = @history[position].id
    if position < missed and logs[Int(server)].find(id) is none {
      @note(:missing_piece(server, id))
    }

    @check_recoverable(id, logs)
  }
}

pub fn Audit.is_committed(self, id: EntryId) -> Bool { @history.get(id.position)?.id == id }

pub fn Audit.was_discarded(self, id: EntryId) -> Bool { @discarded.has(id) }

// Checks an event from a server in `term`, against the five logs as they are at that moment.
pub fn Audit.check_event(edit self, term: Term, event: Event, logs: [read Log]) {
  match event {
    :elected => {
      if @terms_with_leader.has(term) { @note(:two_leaders(term)) }
      @terms_with_leader.add(term)
    }
    :committed(id) => {
      @add_to_history(id, term)
      @check_recoverable(id, logs)
      @check_discard(id)
    }
    :discarded(id) => {
      @discarded[id] = max(term, @discarded.get(id) else term)
      @check_discard(id)
    }
    :rebuilt(id, tile) => if @originals.get(id)?.tile != tile { @note(:rebuilt_wrongly(id)) }
    :answered_plain_read(marker, tile) => {
      question = @plain_reads.get(marker)
      if not @is_right_answer(question, marker, tile) { @note(:read_wrongly(marker)) }
    }
    :answered_named_read(named_read, marker, tile) => {
      question = @named_reads.get(named_read)
      if not @is_right_answer(question, marker, tile) { @note(:read_wrongly(marker)) }
    }
    :switched_to(_) | :repaired => {}
  }
}

// Checks what a server has changed on its disk since the last call. An update can only stop being
// safe when a piece of it is replaced or removed, so calling this after each step misses no spell.
pub fn Audit.check_changes(edit self, server: Server, logs: [read Log]) {
  log = logs[Int(server)]
  now = Progress { rewrites: log.rewrites.size, committed: log.committed }
  before = replace(edit @checked[Int(server)], now)
  for position in log.rewrites[before.rewrites..] {
    if position < @history.size { @check_recoverable(@history[position].id, logs) }
    if position < log.size() { @check_pieces(server, log, position, position + 1) }
  }

  @check_pieces(server, log, before.committed, log.committed)
  @check_agreement(log, before.committed)
}

// Checks that all that was ever committed is still safe, and that no server thinks otherwise.
pub fn Audit.check_logs(edit self, logs: [read Log]) {
  for position in 0..@history.size { @check_recoverable(@history[position].id, logs) }
  for server in Server.all {
    log = logs[Int(server)]
    @check_pieces(server, log, 0, log.size())
    @check_agreement(log, 0)
  }
}

// The same fault may be seen after several steps, and again at the end.
fn Audit.note(edit self, violation: Violation) {
  if @noted.has(violation) { return }

  @noted.add(violation)
  @violations.push(violation)
}

fn Audit.check_agreement(edit self, log: Log, start: Size) {
  for position in start..log.committed {
    if not @is_committed(log.id_at(position)) { @note(:disagreement(position)) }
  }
}

// Compares a newcomer's pieces with the original tiles.
fn Audit.check_pieces(edit self, server: Server, log: Log, start: Size, end: Size) {
  if not @replaced.has(server) { return }

  for position in start..end {
    id = log.id_at(position)
    original = @originals.get(id) else continue
    is_right = match piece_of(log, id, original.tile_name) {
      some(:full_copy(tile)) => tile == original.tile
      some(:fragment(fragment)) => fragment.value == erasure.cut(original.tile.value, server)
      none => false
    }

    if not is_right { @note(:wrong_piece(server, id)) }
  }
}

fn Audit.add_to_history(edit self, id: EntryId, term: Term) {
  if id.position == @history.size {
    @history.push(Commit { id, leader_term: term })
    if @originals.get(id) is some(original) {
      @versions.get_or_insert(original.tile_name, []).push(id)
    }
  } else if @is_committed(id) {
    edit commit = @history[id.position]
    commit.leader_term = min(commit.leader_term, term)
  } else {
    @note(:disagreement(id.position))
  }
}

// Replies can't speak for later leaders, which may still find the entry and commit it.
fn Audit.check_discard(edit self, id: EntryId) {
  if @is_committed(id)
      and @discarded.get(id) is some(term)
      and @history[id.position].leader_term <= term {
    @note(:committed_and_discarded(id))
  }
}

// Takes away each pair of servers in turn, and rebuilds the tile from what's left. A server that's
// under repair has failed already, so it has to be one of the pair.
fn Audit.check_recoverable(edit self, id: EntryId, logs: [read Log]) {
  original = @originals.get(id) else return  // A marker has no tile.
  pieces = logs.map(log => piece_of(log, id, original.tile_name))

  // Several failures leave the same sources, and a large tile is slow to rebuild.
  var good_sources = List<List<Server>>()
  for at, lost in Server.all {
    for also_lost in Server.all[at + 1..] {
      if @under_repair.any((server, _) => server != lost and server != also_lost) { continue }

      sources = sources_without(lost, also_lost, pieces)
      if good_sources.has(sources) { continue }

      if recover(sources.filter_map(server => pieces[Int(server)])) == original.tile {
        good_sources.push(sources)
      } else {
        @note(:unrecoverable(id, lost, also_lost))
      }
    }
  }
}

// A piece that's kept under another tile's name is no use to a reader.
fn piece_of(log: Log, id: EntryId, tile_name: Str) -> Piece? {
  update = try log.find(id)?.update
  if update.tile_name == tile_name { update.piece } else { none }
}

// Returns the first survivor that has a full copy, or else the first two that have fragments.
fn sources_without(lost: Server, also_lost: Server, pieces: [Piece?]) -> List<Server> {
  holders = Server.all.filter(server => {
    server != lost and server != also_lost and pieces[Int(server)] is not none
  })

  whole = holders.first_where(server => pieces[Int(server)] is some(:full_copy(_)))
  if whole is some(server) { [server] } else { holders.first_items(2) }
}

fn recover(pieces: [Piece]) -> Tile? {
  if pieces is [:full_copy(tile)] { return tile }

  [:fragment(one), :fragment(other)] = pieces else return none
  if one.owner == other.owner or one.tile_size != other.tile_size { return none }
  Frozen.of(erasure.rebuild(one.value, other.value))
}

// A read has to take its place in the history after all that was committed when it began.
fn Audit.is_right_answer(self, asked: read Question?, marker: EntryId, answer: Tile?) -> Bool {
  begun = asked else return false
  if not @is_committed(marker) or marker.position < begun.committed_before { return false }

  versions = @versions.get(begun.tile_name) else return answer is none
  latest = versions.last_where(id => id.position < marker.position) else return answer is none
  answer == @originals.get(latest)?.tile
}
