// One server's copy of the replicated log. Positions count from 0.
import ./erasure { Fragment }
import ./pieces { Piece, Tile }
import ./servers { Server }

pub type Term = Size

pub data Update { tile_name: Text, piece: Piece }

// An entry with no update is a marker, which a leader commits to show that it's still the leader.
pub data Entry { term: Term, update: Update? = none }

// Entries with the same id are the same entry, though each server may hold a different piece of it.
pub data EntryId { position: Size, term: Term }

// Where a log, or the start of one, ends. Logs that have the same Tip agree up to there.
pub data Tip { term: Term, size: Size }

pub fn Entry.is_fragment(self) -> Bool { @update?.piece is some(:fragment(_)) }
pub fn Entry.is_full_copy(self) -> Bool { @update?.piece is some(:full_copy(_)) }

pub spec fn Entry.is_named(self, tile_name: Str) -> Bool {
  @update is some(update) and update.tile_name == tile_name
}

// Whether it's a full copy of the update that `held` is a fragment of, going by their names.
pub fn Entry.completes(self, held: Entry) -> Bool {
  @term == held.term
    and @update is some(update)
    and update.piece is :full_copy(_)
    and held.update is some(other)
    and other.piece is :fragment(_)
    and update.tile_name == other.tile_name
}

// Whether it's `whole` with the full copy cut down to this server's own fragment.
pub spec fn Entry.is_cut_from(self, whole: Entry, server: Server) -> Bool {
  whole.completes(self)
    and whole.update is some(source)
    and source.piece is :full_copy(tile)
    and @update is some(update)
    and update.piece.is_share_of(tile, server)
}

// Returns the entry with only this server's fragment.
pub fn Entry.cut_for(self, server: Server) -> Entry {
  claim if @is_full_copy() { result.is_cut_from(self, server) } else { result == self }

  update = @update else return self
  piece = Piece.fragment(update.piece.fragment_for(server))
  Entry { term: @term, update: Update { tile_name: update.tile_name, piece } }
}

pub fn Tip.is_behind(self, other: Tip) -> Bool { (@term, @size) < (other.term, other.size) }

// What some entries take to store. `tile_bytes` is what full copies of them would.
pub data Usage {
  fragments: Int = 0,
  full_copies: Int = 0,
  stored_bytes: Int = 0,
  tile_bytes: Int = 0,
}

// `change` is 1 for an entry that comes, and -1 for one that goes.
fn Usage.count(edit self, entry: Entry, change: Int) {
  update = entry.update else return
  if entry.is_fragment() { @fragments += change } else { @full_copies += change }
  @stored_bytes += change * update.piece.stored_size()
  @tile_bytes += change * update.piece.tile_size()
}

// The positions from `start` up to `end`.
data Span { start: Size, end: Size }

pub type Log {
  pub readonly entries: List<Entry> = [],
  pub readonly usage: Usage = Usage {},
  pub readonly committed: Size = 0,  // This many entries are known to be committed.

  // All five servers hold this many entries and know that they're committed. No leader will need
  // full copies of those again, so they're kept as fragments.
  pub readonly settled: Size = 0,

  // The position of each entry that has been replaced or removed, in the order that it happened.
  // It tells the audit where to look, so that it needn't read every disk after every step.
  pub readonly rewrites: List<Size> = [],

  last_committed: Map<Text, Size> = Map(),  // the position of each tile's last committed update

  // No entry here is a fragment, unless it's settled, so `end_of_full_copies` can skip them.
  known_full_copies: Span = Span { start: 0, end: 0 },
}
  claim @settled <= @committed <= @entries.size
  claim @known_full_copies.end <= @entries.size
  claim every position in max(@settled, @known_full_copies.start)..@known_full_copies.end {
    not @entries[position].is_fragment()
  }

  // A committed entry stays committed, and is never removed. It keeps its term and its tile's name,
  // and its piece too, unless a fragment gives way to a full copy or the entry is settled.
  claim every method {
    @committed >= old @committed and every position in 0..old @committed {
      now = @entries[position]
      was = (old @entries)[position]
      now == was
        or now.completes(was)
        or (old @settled <= position < @settled and was.completes(now))
    }
  }

  // The index of tiles is never out of date.
  claim every tile_name: Text {
    is_last_update(@last_committed.get(tile_name), tile_name, @entries, @committed)
  }

  // No entry is replaced or removed without being added to `rewrites`.
  claim every method {
    (old @rewrites).is_prefix_of(@rewrites) and every position, entry in old @entries {
      @entries.get(position) == entry
        or any at in old @rewrites.size..@rewrites.size { @rewrites[at] == position }
    }
  }

// Whether a tile's last update before `end` is at `found`, or there's none if that's none.
pub spec fn is_last_update(found: Size?, tile_name: Str, entries: [Entry], end: Int) -> Bool {
  end <= entries.size
    and (if found is some(position) { position < end and entries[position].is_named(tile_name) })
    and every later in 0..end {
      if entries[later].is_named(tile_name) { found is some(position) and later <= position }
    }
}

pub fn Log.new() -> Log { Log {} }

pub fn Log.size(self) -> Size { @entries.size }

pub fn Log.tip_at(self, size: Size) -> Tip {
  Tip { term: if size == 0 { 0 } else { @entries[size - 1].term }, size }
}

pub fn Log.tip(self) -> Tip { @tip_at(@size()) }

pub fn Log.reaches(self, tip: Tip) -> Bool { tip.size <= @size() and @tip_at(tip.size) == tip }

pub fn Log.id_at(self, position: Size) -> EntryId {
  EntryId { position, term: @entries[position].term }
}

pub fn Log.find(self, id: EntryId) -> read Entry? {
  entry = try @entries.get(id.position)
  if entry.term == id.term { entry } else { none }
}

// Returns the position of a tile's last update among the first `end` entries, committed or not.
pub fn Log.find_last_update(self, tile_name: Str, end: Size) -> Size? {
  require end <= @size()
  claim is_last_update(result, tile_name, @entries, end)

  // The index stands for all the committed entries, unless the update that it has is too late.
  indexed = @last_committed.get(tile_name)
  is_too_late = indexed is some(latest) and latest >= end
  start = if is_too_late { 0 } else { @committed }
  for position in reverse start..end {
    if @entries[position].update is some(update) and update.tile_name == tile_name {
      return position
    }
  }

  if is_too_late { none } else { indexed }
}

pub spec fn Log.has_no_uncommitted_fragment(self) -> Bool {
  every position in @committed..@size() { not @entries[position].is_fragment() }
}

pub fn Log.has_committed(self, id: EntryId) -> Bool {
  id.position < @committed and @find(id) is not none
}

// Returns where the run of full copies and markers that begins at `start` ends, up to `limit`.
pub fn Log.end_of_full_copies(self, start: Size, limit: Size) -> Size {
  require start <= limit <= @size()
  claim start <= result <= limit
  claim every position in start..result { not @entries[position].is_fragment() }
  claim result == limit or @entries[result].is_fragment()

  known = @known_full_copies
  var end = start
  while end < limit and not @entries[end].is_fragment() {
    is_known = max(@settled, known.start) <= end < known.end
    end = if is_known { min(known.end, limit) } else { end + 1 }
  }

  end
}

// Remembers a run that `end_of_full_copies` has found, so that it needn't be walked again.
pub fn Log.remember_full_copies(edit self, start: Size, end: Size) {
  proved require end <= @size()
  proved require every position in start..end { not @entries[position].is_fragment() }

  // A late message can ask about a run that has been settled since, or about a part of the known
  // one. Neither may displace that, or a long backlog would be walked again after each.
  if end <= max(start, @settled) { return }

  known = @known_full_copies
  @known_full_copies = if start <= known.end and known.start <= end {
    Span { start: min(start, known.start), end: max(end, known.end) }
  } else {
    Span { start, end }
  }
}

pub fn Log.append(edit self, take entry: Entry) {
  @usage.count(entry, 1)
  @entries.push(entry)
}

pub fn Log.discard_from(edit self, position: Size) {
  require position >= @committed

  for removed in position..@size() {
    @usage.count(@entries[removed], -1)
    @rewrites.push(removed)
  }

  @entries.truncate(position)
  @known_full_copies.end = min(@known_full_copies.end, position)
}

// Puts an entry in another's place, and accounts for that. It takes a log's fields and not the log,
// since `settle` calls it while the log's claims don't hold.
fn rewrite(
  edit entries: List<Entry>,
  edit usage: Usage,
  edit rewrites: List<Size>,
  position: Size,
  take entry: Entry,
) {
  usage.count(entries[position], -1)
  usage.count(entry, 1)
  entries[position] = entry
  rewrites.push(position)
}

// Stores an entry that a leader sent, in place of any that conflict with it.
pub fn Log.store(edit self, position: Size, take entry: Entry) {
  require position <= @size()
  claim @committed == old @committed and @settled == old @settled

  // What's held only goes if it's from another term, or is a fragment that `entry` has in full.
  claim @entries
    == if (old @entries).get(position) is some(held) and held.term == entry.term {
      if entry.completes(held) and position >= @settled {
        (old @entries).with_item_at(position, entry)
      } else {
        old @entries
      }
    } else {
      (old @entries)[..position] + [entry]
    }

  if @find(EntryId { position, term: entry.term }) is none {
    @discard_from(position)
    @append(entry)
  } else if entry.completes(@entries[position]) and position >= @settled {
    // A fragment never replaces a full copy, which the leader may have counted on to commit.
    rewrite(edit @entries, edit @usage, edit @rewrites, position, entry)
  }
}

// Whether this log has a fragment of the entry, which makes `tile` along with the other one.
pub spec fn Log.gives(self, id: EntryId, other: Fragment, tile: Tile) -> Bool {
  @find(id)?.update?.piece is some(:fragment(own))
    and erasure.is_rebuilt_from(tile.value, own.value, other)
}

// Whether `entry` is this log's entry with that id, once it has been rebuilt.
pub spec fn Log.is_rebuilt_as(self, id: EntryId, other: Fragment, entry: Entry) -> Bool {
  entry.update?.piece is some(:full_copy(tile))
    and @gives(id, other, tile)
    and entry.completes(@entries[id.position])
}

// Returns an entry's tile, from this server's fragment and another's, or none if the log has no
// such fragment.
pub fn Log.combine(self, id: EntryId, other: Fragment) -> Tile? {
  claim if result is some(tile) { @gives(id, other, tile) }

  some(:fragment(own)) = @find(id)?.update?.piece else return none
  Frozen.of(erasure.rebuild(own.value, other))
}

// The same, except that the log keeps the full copy until the entry is settled.
pub fn Log.rebuild(edit self, id: EntryId, other: Fragment) -> Tile? {
  claim (result is not none) == ((old self).find(id) is some(entry) and entry.is_fragment())
  claim if result is some(tile) { (old self).gives(id, other, tile) }
  claim @committed == old @committed and @settled == old @settled
  claim @entries.size == old @entries.size and every position, entry in @entries {
    if result is not none and position == id.position and position >= @settled {
      (old self).is_rebuilt_as(id, other, entry)
    } else {
      entry == (old @entries)[position]
    }
  }

  update = try @find(id)?.update
  tile = try @combine(id, other)
  rebuilt = Update { tile_name: update.tile_name, piece: :full_copy(tile) }
  @store(id.position, Entry { term: id.term, update: rebuilt })
  tile
}

pub fn Log.commit(edit self, size: Size) {
  require size <= @size()

  for position in @committed..size {
    if @entries[position].update is some(update) { @last_committed[update.tile_name] = position }
  }

  @committed = max(@committed, size)
}

// Whether it has these entries, except that some settled ones may be cut down to `owner`'s
// fragments.
pub spec fn Log.is_settled_from(self, entries: [Entry], owner: Server) -> Bool {
  @entries.size == entries.size and every position, entry in @entries {
    entry == entries[position]
      or (position < @settled and entry.is_cut_from(entries[position], owner))
  }
}

// Cuts the first `size` entries down to the fragments of `owner`, whose log this is.
pub fn Log.settle(edit self, size: Size, owner: Server) {
  require size <= @committed
  claim @committed == old @committed and @settled == max(old @settled, size)

  // Only a full copy among those entries changes, and it becomes the owner's fragment of that tile.
  claim @entries.size == old @entries.size and every position, was in old @entries {
    if old @settled <= position < size and was.is_full_copy() {
      @entries[position].is_cut_from(was, owner)
    } else {
      @entries[position] == was
    }
  }

  for position in @settled..size {
    if @entries[position].is_full_copy() {
      fragment = @entries[position].cut_for(owner)
      rewrite(edit @entries, edit @usage, edit @rewrites, position, fragment)
    }
  }

  @settled = max(@settled, size)
}
