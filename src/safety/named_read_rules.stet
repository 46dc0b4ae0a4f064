// What a server may do about a named read in one turn. `Node.handle` is proved to keep these rules
// too.
part of rules

// Returns what it was told about a named read, in any term.
pub spec fn Turn.heard_of_named_read(self) -> NamedReadBody? {
  if @input is :message(_, message) and message.body is :named_read(body) { body } else { none }
}

// The named read that a leader may add a marker for in this turn, which is its own or another
// server's.
pub spec fn Turn.named_read_to_mark(self) -> NamedRead? {
  if @input is :tick { return @was.pending_named_read?.named_read }
  if @heard_of_named_read() is some(:request_marker(named_read)) { named_read } else { none }
}

pub spec fn Turn.marks(self, named_read: NamedRead, marker: EntryId) -> Bool {
  @named_read_to_mark() == named_read and @receipt() == marker
}

// It only works on a named read that it was given, and only with a marker that was added for that
// one.
pub spec fn Turn.keeps_named_read_rule(self) -> Bool {
  opaque
  pending = @now.pending_named_read else return true
  if @input is :named_read(named_read) {
    return pending.named_read == named_read and pending.marker is none
  }

  @was.pending_named_read is some(earlier)
    and pending.named_read == earlier.named_read
    and (pending.marker == earlier.marker
      or (pending.marker is some(marker)
        and (@marks(pending.named_read, marker)
          or @heard_of_named_read() == :marker(pending.named_read, marker))))
}

pub spec fn Turn.may_say_of_named_read(self, body: NamedReadBody) -> Bool {
  match body {
    :request_marker(named_read) => @was.pending_named_read?.named_read == named_read
    :marker(named_read, marker) => @marks(named_read, marker)
    :fetch(_) => true
    :fetched(entry, fragment) => @has_fragment(entry, fragment)
  }
}

// It answers with the tile's last version before the named read's marker, once it has committed
// that.
pub spec fn Turn.may_answer_named_read(
  self,
  named_read: NamedRead,
  marker: EntryId,
  answer: Tile?,
) -> Bool {
  log = @now.log
  @was.pending_named_read is some(pending)
    and pending.named_read == named_read
    and pending.marker == marker
    and log.has_committed(marker)
    and (Answer.known(answer).is_last_before(named_read.tile_name, log, marker.position)
      or (@heard_of_named_read() is some(:fetched(entry, _))
        and answer is some(tile)
        and @may_rebuild(entry, tile)
        and log.find(entry) is not none
        and is_last_update(entry.position, named_read.tile_name, log.entries, marker.position)))
}

// Whether a tick has kept the rules up to the point where the server turns to its named read.
pub spec fn Turn.is_fair_so_far(self) -> Bool {
  @keeps_rules()
    and identical(@now.log, @was.log)
    and @now.pending_named_read?.marker
      == (if @now.pending_named_read is none { none } else { @was.pending_named_read?.marker })
    and if @now.is_leader() { @was.is_leader() and @now.term == @was.term }
}
