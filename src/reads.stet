// What the two kinds of read share. A plain read is asked of the leader (plain_read.stet), and a
// named read of any one server (named_read.stet).
//
// Either has the leader add a marker to the log, and gets the tile's last version before it. It's
// only answered once the marker is committed, which a leader that has been replaced can't achieve.
import ./log { EntryId, Log, is_last_update }
import ./pieces { Tile }

pub type Answer = known(Tile?) | being_rebuilt(position: Size)
pub data Read { marker: EntryId, answer: Answer }

// Whether it's the tile's last update in this log, or says that there's none.
pub spec fn Answer.is_last_version(self, tile_name: Str, log: Log) -> Bool {
  @is_last_before(tile_name, log, log.size())
}

// The same, among the log's first `end` entries.
pub spec fn Answer.is_last_before(self, tile_name: Str, log: Log, end: Size) -> Bool {
  match self {
    :known(none) => is_last_update(none, tile_name, log.entries, end)
    :known(some(tile)) => any position in 0..end {
      is_last_update(position, tile_name, log.entries, end)
        and log.entries[position].update?.piece == :full_copy(tile)
    }
    :being_rebuilt(position) => is_last_update(position, tile_name, log.entries, end)
  }
}

// Returns what a log can say by itself of the tile's last version before a marker.
pub fn look_up(tile_name: Str, marker: EntryId, log: Log) -> Answer {
  require marker.position <= log.size()
  claim result.is_last_before(tile_name, log, marker.position)

  position = log.find_last_update(tile_name, marker.position) else return :known(none)
  update = log.entries[position].update else panic("the entry that was found is an update")
  match update.piece {
    :full_copy(tile) => :known(tile)
    :fragment(_) => :being_rebuilt(position)
  }
}
