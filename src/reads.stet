// The reads that a leader has yet to answer.
//
// A read adds a marker to the log, and gets the tile's last version before that marker. It's only
// answered once the marker is committed, which a leader that has been replaced can't achieve.
import ./log { EntryId, Log }
import ./messages { Outbox }
import ./pieces { Tile }

type Answer = known(Tile?) | being_rebuilt(position: Size)
data Read { marker: EntryId, answer: Answer }

pub type Reads { waiting: List<Read> = [] }

pub fn Reads.new() -> Reads { Reads {} }

pub fn Reads.begin(edit self, tile_name: Str, marker: EntryId, log: Log) {
  @waiting.push(Read { marker, answer: look_up(tile_name, log) })
}

pub fn Reads.positions_to_rebuild(self) -> List<Size> {
  @waiting.filter_map(waiting => if waiting.answer is :being_rebuilt(position) {
    position
  } else {
    none
  })
}

pub fn Reads.note_rebuilt(edit self, position: Size, tile: Tile) {
  for edit waiting in @waiting {
    if waiting.answer == :being_rebuilt(position) { waiting.answer = :known(tile) }
  }
}

pub fn Reads.answer_ready(edit self, log: Log, edit out: Outbox) {
  for waiting in replace(edit @waiting, []) {
    if waiting.marker.position < log.committed and waiting.answer is :known(tile) {
      out.events.push(:answered(waiting.marker, tile))
    } else {
      @waiting.push(waiting)
    }
  }
}

fn look_up(tile_name: Str, log: Log) -> Answer {
  position = log.find_last_update(tile_name) else return :known(none)
  update = log.entries[position].update else panic("the entry that was found is an update")
  match update.piece {
    :full_copy(tile) => :known(tile)
    :fragment(_) => :being_rebuilt(position)
  }
}
