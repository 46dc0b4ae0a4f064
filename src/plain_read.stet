// The plain reads that a leader has yet to answer.
import ./erasure { Fragment }
import ./log { EntryId, Log }
import ./messages { Event, Outbox }
import ./pieces { Tile }
import ./reads { Read }

pub type PlainReads { pub readonly waiting: List<Read> = [], log_size_at_sweep: Size = 0 }

pub fn PlainReads.new() -> PlainReads { PlainReads {} }

// `marker` is the entry that's about to be added to the log.
pub fn PlainReads.begin(edit self, tile_name: Str, marker: EntryId, log: Log) {
  require marker.position == log.size()
  claim every waiting in @waiting {
    (old @waiting).has(waiting)
      or (waiting.marker == marker and waiting.answer.is_last_version(tile_name, log))
  }

  @waiting.push(Read { marker, answer: reads.look_up(tile_name, marker, log) })
}

// Without a majority, reads would pile up. This drops those that were waiting at the last sweep.
pub fn PlainReads.sweep(edit self, log: Log) {
  claim every waiting in @waiting { (old @waiting).has(waiting) }

  earliest = replace(edit @log_size_at_sweep, log.size())
  @waiting.retain(waiting => waiting.marker.position >= earliest)
}

pub fn PlainReads.positions_to_rebuild(self) -> List<Size> {
  @waiting.filter_map(waiting => if waiting.answer is :being_rebuilt(position) {
    position
  } else {
    none
  })
}

// Whether it's one of these reads, perhaps with its tile rebuilt from this fragment of the entry.
pub spec fn PlainReads.awaits(
  self,
  waiting: Read,
  log: Log,
  entry: EntryId,
  fragment: Fragment,
) -> Bool {
  @waiting.has(waiting)
    or (waiting.answer is :known(some(tile))
      and log.gives(entry, fragment, tile)
      and @waiting.has(Read { marker: waiting.marker, answer: :being_rebuilt(entry.position) }))
}

pub fn PlainReads.note_rebuilt(edit self, position: Size, tile: Tile) {
  claim every waiting in @waiting {
    (old @waiting).has(waiting)
      or (waiting.answer == :known(tile)
        and (old @waiting).has(Read { marker: waiting.marker, answer: :being_rebuilt(position) }))
  }

  for edit waiting in @waiting {
    if waiting.answer == :being_rebuilt(position) { waiting.answer = :known(tile) }
  }
}

// Whether this event answers one of the reads with the tile that it found, once its marker is
// committed.
pub spec fn PlainReads.is_answered_by(self, event: Event, log: Log) -> Bool {
  event is :answered_plain_read(marker, tile)
    and marker.position < log.committed
    and @waiting.has(Read { marker, answer: :known(tile) })
}

pub fn PlainReads.answer_ready(edit self, log: Log, edit out: Outbox) {
  claim every waiting in @waiting { (old @waiting).has(waiting) }
  claim out.messages == old out.messages
  claim every event in out.events {
    (old out.events).has(event) or (old self).is_answered_by(event, log)
  }

  for waiting in replace(edit @waiting, []) {
    if waiting.marker.position < log.committed and waiting.answer is :known(tile) {
      out.events.push(:answered_plain_read(waiting.marker, tile))
    } else {
      @waiting.push(waiting)
    }
  }
}
