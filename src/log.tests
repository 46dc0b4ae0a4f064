import ./samples { hall_entry, hall_fragment, roof_for, tile_of }

fn full_copy(term: Term) -> Entry { hall_entry(term) }
fn fragment(term: Term) -> Entry { hall_fragment(term, :b) }

test "an entry from another term replaces the one at its position, and all after it" {
  var log = Log { entries: [fragment(1), fragment(1), fragment(1)] }
  log.store(1, fragment(2))
  expect log.entries == [fragment(1), fragment(2)]
}

test "an entry that arrives again leaves those after it alone" {
  var log = Log { entries: [fragment(1), fragment(1)] }
  log.store(0, fragment(1))
  expect log.size() == 2
}

test "a full copy replaces a fragment, but a late fragment doesn't replace a full copy" {
  var log = Log { entries: [fragment(1)] }
  log.store(0, full_copy(1))
  log.store(0, fragment(1))
  expect log.entries == [full_copy(1)]
}

test "nothing takes a piece's place under the same id but a full copy with the same name" {
  var log = Log { entries: [fragment(1), full_copy(1)] }
  other = Update { tile_name: "dock", piece: :full_copy(tile_of("pier")) }
  log.store(each(0, 1), each(Entry { term: 1 }, Entry { term: 1, update: other }))
  expect log.entries == [fragment(1), full_copy(1)]
}

test "a run of full copies goes on through a marker, and ends at a fragment" {
  log = Log { entries: [fragment(1), full_copy(1), Entry { term: 2 }, fragment(2), full_copy(2)] }
  expect [0, 1, 4, 5].map(start => log.end_of_full_copies(start, 5)) == [0, 3, 5, 5]
}

// Finds where a run of full copies ends and remembers it, as a follower does.
fn Log.search(edit self, start: Size, limit: Size) -> Size {
  end = @end_of_full_copies(start, limit)
  @remember_full_copies(start, end)
  end
}

test "a search sees what has been rebuilt or settled since the last one" {
  var log = Log { entries: [full_copy(1), full_copy(1), fragment(1), full_copy(1)], committed: 4 }
  expect log.search(0, 4) == 2 and log.search(0, 1) == 1
  log.store(2, full_copy(1))
  expect log.search(0, 4) == 4
  log.settle(1, :b)
  expect log.search(0, 4) == 0 and log.search(1, 4) == 4
}

test "a search sees what has been overwritten since the last one" {
  var log = Log { entries: [full_copy(1), full_copy(1), full_copy(1)] }
  expect log.search(0, 3) == 3
  log.store(1, fragment(2))
  log.store(2, full_copy(2))
  expect log.search(0, 3) == 1
}

test "a late search doesn't make the log forget its backlog of full copies" {
  entries = [Entry { term: 1 }, fragment(1), full_copy(1), full_copy(1), full_copy(1)]
  var log = Log { entries, committed: 2, settled: 2 }
  expect log.search(2, 5) == 5
  _ = log.search(each(0, 1, 3), 4)
  expect log.known_full_copies == Span { start: 2, end: 5 }
}

test "a log is behind one that ends in a later term, or is longer in the same term" {
  expect Tip { term: 1, size: 9 }.is_behind(Tip { term: 2, size: 1 })
  expect Tip { term: 2, size: 1 }.is_behind(Tip { term: 2, size: 2 })
  expect not Tip { term: 2, size: 2 }.is_behind(Tip { term: 2, size: 2 })
}

test "a settled entry becomes a fragment, and stays one" {
  var log = Log { entries: [full_copy(1), full_copy(1)], committed: 2 }
  log.settle(1, :b)
  log.store(0, full_copy(1))
  expect log.rebuild(log.id_at(0), roof_for(:e).value) == tile_of("roof")
  expect log.entries == [fragment(1), full_copy(1)]
}

test "a tile's last update is found on either side of the committed ones' end" {
  var log = Log { entries: [fragment(1), fragment(1), Entry { term: 2 }, fragment(2)] }
  log.commit(each(0..=3))
  expect log.find_last_update("hall", 4) == 3 and log.find_last_update("dock", 4) is none
  log.discard_from(3)
  expect log.find_last_update("hall", 3) == 1
}

test "a tile's last update is found before any committed position" {
  marker = Entry { term: 1 }
  var log = Log { entries: [marker, fragment(1), marker, full_copy(1), marker, fragment(1)] }
  log.commit(5)
  expect [0, 1, 2, 3, 4, 5].map(end => log.find_last_update("hall", end))
    == [none, none, 1, 1, 3, 3]
  expect log.find_last_update("dock", 5) is none
}

test "an entry isn't committed if another term's is, at its position" {
  log = Log { entries: [fragment(2), fragment(2)], committed: 1 }
  expect log.has_committed(log.id_at(0)) and not log.has_committed(log.id_at(1))
  expect not log.has_committed(EntryId { position: 0, term: 1 })
}

// Flips the bits of a fragment's first byte, as a bad disk would. No server's rules can do that.
pub fn damage_log(edit log: Log, position: Size) {
  edit update = log.entries[position].update else panic("a marker has no bytes")
  :fragment(fragment) = update.piece else panic("it isn't a fragment")
  var bytes = copy fragment.bytes
  bytes[0] = ~bytes[0]
  update.piece = :fragment(Frozen.of(Fragment { ..fragment.value, bytes }))
}
