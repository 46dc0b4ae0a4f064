// The client, which stores and reads the tiles. The simulation runs on while it waits.
part of simulation

pub type ReadResult = found(Tile) | no_such_tile | no_answer

fn ReadResult.summary(self) -> ReadSummary {
  match self {
    :found(tile) => :found(tile.size, preview(tile.value))
    :no_such_tile => :no_such_tile
    :no_answer => :no_answer
  }
}

// A read that the client is waiting for, by what its answer will name.
type AwaitedRead = plain(marker: EntryId) | named(NamedRead)

// Returns none unless the event answers this very read, so a late answer to another isn't taken.
fn AwaitedRead.result_in(self, event: Event) -> ReadResult? {
  answer = match event {
    :answered_plain_read(marker, tile) if self is :plain(awaited) and awaited == marker => tile
    :answered_named_read(named_read, _, tile)
      if self is :named(awaited) and awaited == named_read => tile
    else => return none
  }

  if answer is some(tile) { :found(tile) } else { :no_such_tile }
}

fn Simulation.put(edit self, tile_name: Str, content: Content) {
  if @send(tile_name, content) is some(id) { @await_acknowledgment(id) }
}

// An update is sent only once. The client can't tell whether one that isn't acknowledged was lost.
fn Simulation.send(edit self, tile_name: Str, content: Content) -> EntryId? {
  leader = @await_leader(@now_ms() + patience_ms) else {
    @tally.note_update_without_leader()
    @tell(:update_without_leader(tile_name))
    return none
  }

  tile = Frozen.of(match content {
    :text(text) => copy text.bytes
    :generated(size) => @tile_rng.bytes(size)
  })

  id = @cluster.submit(leader, tile_name, tile) else panic("a leader takes updates")
  @tally.note_submission(id, tile_name, tile)
  @tell(:update_received(leader, id))
  id
}

// Reads a tile through the leader, and asks again whenever there's a new one.
pub fn Simulation.plain_read(edit self, tile_name: Str) -> ReadResult {
  deadline_ms = @now_ms() + patience_ms
  while @await_leader(deadline_ms) is some(leader) {
    marker = @cluster.begin_plain_read(leader, tile_name) else panic("a leader takes reads")
    if @await_answer(:plain(marker), deadline_ms) is some(outcome) { return outcome }
  }

  :no_answer
}

// Asks one server for a tile, once.
fn Simulation.named_read(edit self, tile_name: Str, server: Server) -> ReadResult {
  named_read = @cluster.begin_named_read(server, tile_name)
  @await_answer(:named(named_read), @now_ms() + patience_ms) else :no_answer
}

fn Simulation.await_leader(edit self, deadline_ms: Int) -> Server? {
  while @now_ms() < deadline_ms {
    if @cluster.leader() is some(leader) { return leader }
    @run_one_ms()
  }

  none
}

fn Simulation.await_acknowledgment(edit self, id: EntryId) {
  deadline_ms = @now_ms() + patience_ms
  while @cluster.leader_term() == id.term and @now_ms() < deadline_ms {
    @run_one_ms()
    if @tally.submissions[id].is_acknowledged { return }
  }

  @tell(:update_given_up(id))
}

// Returns none at the deadline, or once the leader that took a plain read has lost its place.
fn Simulation.await_answer(edit self, awaited: AwaitedRead, deadline_ms: Int) -> ReadResult? {
  while @now_ms() < deadline_ms {
    if awaited is :plain(marker) and @cluster.leader_term() != marker.term { break }

    for record in @run_one_ms() {
      if awaited.result_in(record.event) is some(outcome) { return outcome }
    }
  }

  none
}
