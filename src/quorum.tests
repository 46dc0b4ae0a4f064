fn holders(fragments: [Server], full_copies: [Server]) -> Holders {
  Holders { any_piece: ServerSet.of(fragments + full_copies), full_copy: ServerSet.of(full_copies) }
}

test "it takes four pieces or three full copies to commit" {
  expect is_safe_to_commit(holders([:a, :b, :c, :d], []))
  expect is_safe_to_commit(holders([:b, :c, :e], [:a]))
  expect is_safe_to_commit(holders([], [:a, :c, :e]))
}

test "a majority isn't enough if one of them has only a fragment" {
  expect not is_safe_to_commit(holders([:c], [:a, :b]))
  expect not is_safe_to_commit(holders([:a, :b, :c], []))
}

test "one server that lacks an entry proves nothing, and two do" {
  expect not proves_never_committed(ServerSet.of([:b]))
  expect proves_never_committed(ServerSet.of([:b, :e]))
}
