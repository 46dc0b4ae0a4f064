// What a server may do about a query in one turn. `Node.handle` is proved to keep these rules too.
part of rules

// Returns what it was told about a named read, in any term.
pub spec fn Turn.heard_of_read(self) -> ReadBody? {
  if @input is :message(_, message) and message.body is :named_read(body) { body } else { none }
}

// The query that a leader may add a marker for in this turn, which is its own or another server's.
pub spec fn Turn.query_to_mark(self) -> Query? {
  if @input is :tick { return @was.named_read?.query }
  if @heard_of_read() is some(:request_marker(query)) { query } else { none }
}

pub spec fn Turn.marks(self, query: Query, marker: EntryId) -> Bool {
  @query_to_mark() == query and @receipt() == marker
}

// It only works on a query that it was given, and only with a marker that was added for that one.
pub spec fn Turn.keeps_query_rule(self) -> Bool {
  opaque
  reading = @now.named_read else return true
  if @input is :query(query) { return reading.query == query and reading.marker is none }

  @was.named_read is some(earlier)
    and reading.query == earlier.query
    and (reading.marker == earlier.marker
      or (reading.marker is some(marker)
        and (@marks(reading.query, marker) or @heard_of_read() == :marker(reading.query, marker))))
}

pub spec fn Turn.may_say_of_read(self, body: ReadBody) -> Bool {
  match body {
    :request_marker(query) => @was.named_read?.query == query
    :marker(query, marker) => @marks(query, marker)
    :fetch(_) => true
    :fetched(entry, fragment) => @has_fragment(entry, fragment)
  }
}

// It answers with the tile's last version before the query's marker, once it has committed that.
pub spec fn Turn.may_serve(self, query: Query, marker: EntryId, answer: Tile?) -> Bool {
  log = @now.log
  @was.named_read is some(reading)
    and reading.query == query
    and reading.marker == marker
    and log.has_committed(marker)
    and (Answer.known(answer).is_last_before(query.tile_name, log, marker.position)
      or (@heard_of_read() is some(:fetched(entry, _))
        and answer is some(tile)
        and @may_rebuild(entry, tile)
        and log.find(entry) is not none
        and is_last_update(entry.position, query.tile_name, log.entries, marker.position)))
}

// Whether a tick has kept the rules up to the point where the server turns to its query.
pub spec fn Turn.is_fair_so_far(self) -> Bool {
  @keeps_rules()
    and identical(@now.log, @was.log)
    and @now.named_read?.marker
      == (if @now.named_read is none { none } else { @was.named_read?.marker })
    and if @now.is_leader() { @was.is_leader() and @now.term == @was.term }
}
