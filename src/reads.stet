// The reads that a leader has yet to answer.
//
// A read adds a marker to the log, and gets the tile's last version before that marker. It's only
// answered once the marker is committed, which a leader that has been replaced can't achieve.
import ./erasure { Fragment }
import ./log { EntryId, Log, is_last_update }
import ./messages { Event, Outbox }
import ./pieces { Tile }

pub type Answer = known(Tile?) | being_rebuilt(position: Size)
pub data Read { marker: EntryId, answer: Answer }

pub type Reads { pub readonly waiting: List<Read> = [], log_size_at_sweep: Size = 0 }

pub fn Reads.new() -> Reads { Reads {} }

pub fn Reads.begin(edit self, tile_name: Str, marker: EntryId, log: Log) {
  claim every waiting in @waiting {
    (old @waiting).has(waiting)
      or (waiting.marker == marker and waiting.answer.is_last_version(tile_name, log))
  }

  @waiting.push(Read { marker, answer: look_up(tile_name, log) })
}

// Drops the reads that were already waiting at the last sweep.
pub fn Reads.sweep(edit self, log: Log) {
  claim every waiting in @waiting { (old @waiting).has(waiting) }

  earliest = replace(edit @log_size_at_sweep, log.size())
  @waiting.retain(waiting => waiting.marker.position >= earliest)
}

pub fn Reads.positions_to_rebuild(self) -> List<Size> {
  @waiting.filter_map(waiting => if waiting.answer is :being_rebuilt(position) {
    position
  } else {
    none
  })
}

// Whether it's one of these reads, perhaps with its tile rebuilt from this fragment of the entry.
pub spec fn Reads.awaits(
  self,
  waiting: Read,
  log: Log,
  entry: EntryId,
  fragment: Fragment,
) -> Bool {
  @waiting.has(waiting)
    or (waiting.answer is :known(some(tile))
      and log.gives(entry, fragment, tile)
      and @waiting.has(Read { marker: waiting.marker, answer: :being_rebuilt(entry.position) }))
}

pub fn Reads.note_rebuilt(edit self, position: Size, tile: Tile) {
  claim every waiting in @waiting {
    (old @waiting).has(waiting)
      or (waiting.answer == :known(tile)
        and (old @waiting).has(Read { marker: waiting.marker, answer: :being_rebuilt(position) }))
  }

  for edit waiting in @waiting {
    if waiting.answer == :being_rebuilt(position) { waiting.answer = :known(tile) }
  }
}

// Whether this event answers one of the reads with the tile that it found, once its marker is
// committed.
pub spec fn Reads.is_answered_by(self, event: Event, log: Log) -> Bool {
  event is :answered(marker, tile)
    and marker.position < log.committed
    and @waiting.has(Read { marker, answer: :known(tile) })
}

pub fn Reads.answer_ready(edit self, log: Log, edit out: Outbox) {
  claim every waiting in @waiting { (old @waiting).has(waiting) }
  claim out.messages == old out.messages
  claim every event in out.events {
    (old out.events).has(event) or (old self).is_answered_by(event, log)
  }

  for waiting in replace(edit @waiting, []) {
    if waiting.marker.position < log.committed and waiting.answer is :known(tile) {
      out.events.push(:answered(waiting.marker, tile))
    } else {
      @waiting.push(waiting)
    }
  }
}

// Whether it's the tile's last update in this log, or says that there's none.
pub spec fn Answer.is_last_version(self, tile_name: Str, log: Log) -> Bool {
  @is_last_before(tile_name, log, log.size())
}

// The same, among the log's first `end` entries.
pub spec fn Answer.is_last_before(self, tile_name: Str, log: Log, end: Size) -> Bool {
  match self {
    :known(none) => is_last_update(none, tile_name, log.entries, end)
    :known(some(tile)) => any position in 0..end {
      is_last_update(position, tile_name, log.entries, end)
        and log.entries[position].update?.piece == :full_copy(tile)
    }
    :being_rebuilt(position) => is_last_update(position, tile_name, log.entries, end)
  }
}

fn look_up(tile_name: Str, log: Log) -> Answer {
  claim result.is_last_version(tile_name, log)

  answer_from(log.find_last_update(tile_name), log)
}

// Returns what a log can say by itself of the update that was found in it, if one was.
pub fn answer_from(found: Size?, log: Log) -> Answer {
  position = found else return :known(none)
  update = log.entries[position].update else panic("the entry that was found is an update")
  match update.piece {
    :full_copy(tile) => :known(tile)
    :fragment(_) => :being_rebuilt(position)
  }
}
