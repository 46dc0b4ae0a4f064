import ./simulation { with_bad_fragment }

test "a tile of the right size, with one wrong byte, isn't called identical" {
  var simulation = with_bad_fragment(version: 2)
  summary = conclude(edit simulation)
  expect summary.contains("hall  8 bytes  DIFFERS from the original")
  expect summary.contains(
    "Audit: FAILED\n"
      + "  entry 2 of term 1 was rebuilt with the wrong bytes\n"
      + "  the read at entry 3 of term 1 got the wrong answer\n"
  )
}

test "the last audit finds damage to a version that nobody reads" {
  var simulation = with_bad_fragment(version: 1)
  summary = conclude(edit simulation)
  expect summary.contains("identical to hall#2")
  expect summary.contains("Audit: FAILED\n  entry 1 of term 1 wouldn't survive losing B C\n")
}
