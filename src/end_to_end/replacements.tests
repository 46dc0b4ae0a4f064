// What the command reports when servers lose their disks.
import server/scenarios
import /src/main { expect_report }

test "a newcomer gets its own fragment of every version" with scenarios {
  input = """
    put hall "old roof"
    put hall "twelve bytes"
    put dock "seven b"
    wait 1s
    replace E
    wait 5s
    crash A B
    """

  expect_report(input, """
    Updates: 3 acknowledged
    Replacements: 1 repaired

    Recovered: 19 bytes in 2 of 2 tiles, with A B down
      hall  12 bytes  identical to hall#2  "twelve bytes"
      dock   7 bytes  identical to dock#1  "seven b"

    Storage saved: 65 bytes (48.1%), by holding 70 where full copies would take 135
      A  14 bytes  3 fragments  0 full copies
      B  14 bytes  3 fragments  0 full copies
      C  14 bytes  3 fragments  0 full copies
      D  14 bytes  3 fragments  0 full copies
      E  14 bytes  3 fragments  0 full copies

    Audit: no rule was broken

    """)
}

test "replacing a server that's gone for good lets the full copies shrink" with scenarios {
  input = """
    crash D E
    put hall 1MB
    restart D
    wait 1s
    replace E
    """

  expect_report(input, """
    Updates: 1 acknowledged
    Replacements: 1 repaired

    Recovered: 1,000,000 bytes in 1 of 1 tile
      hall  1,000,000 bytes  identical to hall#1  c510c70f6daff2b3...

    Storage saved: 2,500,000 bytes (50.0%), by holding 2,500,000 where full copies would take 5,000,000
      A  500,000 bytes  1 fragment  0 full copies
      B  500,000 bytes  1 fragment  0 full copies
      C  500,000 bytes  1 fragment  0 full copies
      D  500,000 bytes  1 fragment  0 full copies
      E  500,000 bytes  1 fragment  0 full copies

    Audit: no rule was broken

    """)
}

test "every server can be replaced in turn, the leader and two at once among them" with scenarios {
  input = """
    elect A
    put hall 1MB
    wait 1s
    replace leader
    wait 5s
    replace B C
    wait 5s
    replace D E
    wait 5s
    crash B D
    """

  expect_report(input, """
    Updates: 1 acknowledged
    Replacements: 5 repaired

    Recovered: 1,000,000 bytes in 1 of 1 tile, with B D down
      hall  1,000,000 bytes  identical to hall#1  c510c70f6daff2b3...

    Storage saved: 2,500,000 bytes (50.0%), by holding 2,500,000 where full copies would take 5,000,000
      A  500,000 bytes  1 fragment  0 full copies
      B  500,000 bytes  1 fragment  0 full copies
      C  500,000 bytes  1 fragment  0 full copies
      D  500,000 bytes  1 fragment  0 full copies
      E  500,000 bytes  1 fragment  0 full copies

    Audit: no rule was broken

    """)
}

test "a newcomer doesn't help to elect a leader that lacks an acknowledged update" with scenarios {
  input = """
    elect A
    crash D E
    put hall "twelve bytes"
    replace C
    crash A B
    restart D E
    put hall "must not land"
    restart A B
    """

  expect_report(input, """
    Updates: 1 acknowledged, 1 found no leader
    Replacements: 1 repaired

    Recovered: 12 bytes in 1 of 1 tile
      hall  12 bytes  identical to hall#1  "twelve bytes"

    Storage saved: 30 bytes (50.0%), by holding 30 where full copies would take 60
      A  6 bytes  1 fragment  0 full copies
      B  6 bytes  1 fragment  0 full copies
      C  6 bytes  1 fragment  0 full copies
      D  6 bytes  1 fragment  0 full copies
      E  6 bytes  1 fragment  0 full copies

    Audit: no rule was broken

    """)
}

test "a newcomer's empty disk doesn't help to discard an acknowledged update" with scenarios {
  input = """
    elect A
    crash E
    put hall "twelve bytes"
    crash A
    replace D
    restart E
    elect B
    wait 2s
    put dock "pier"
    replace A
    """

  expect_report(input, """
    Updates: 2 acknowledged
    Replacements: 2 repaired

    Recovered: 16 bytes in 2 of 2 tiles
      hall  12 bytes  identical to hall#1  "twelve bytes"
      dock   4 bytes  identical to dock#1  "pier"

    Storage saved: 40 bytes (50.0%), by holding 40 where full copies would take 80
      A  8 bytes  2 fragments  0 full copies
      B  8 bytes  2 fragments  0 full copies
      C  8 bytes  2 fragments  0 full copies
      D  8 bytes  2 fragments  0 full copies
      E  8 bytes  2 fragments  0 full copies

    Audit: no rule was broken

    """)
}

test "a newcomer that's cut off stays under repair, and its lost disk isn't storage"
    with scenarios {
  input = """
    elect A
    put hall "twelve bytes"
    wait 1s
    split E
    replace E
    put dock "pier"
    wait 1s
    crash D
    """

  expect_report(input, """
    Updates: 2 acknowledged
    Replacements: 0 repaired, 1 unfinished

    Recovered: 16 bytes in 2 of 2 tiles, with D down and E under repair
      hall  12 bytes  identical to hall#1  "twelve bytes"
      dock   4 bytes  identical to dock#1  "pier"

    Storage saved: 30 bytes (46.9%), by holding 34 where full copies would take 64
      A  10 bytes  1 fragment   1 full copy
      B   8 bytes  2 fragments  0 full copies
      C   8 bytes  2 fragments  0 full copies
      D   8 bytes  2 fragments  0 full copies
      E   0 bytes  0 fragments  0 full copies

    Audit: no rule was broken

    """)
}

test "the report counts each server of each replacement, whether refused or abandoned"
    with scenarios {
  input = """
    put hall "twelve bytes"
    wait 1s
    replace all
    replace D E
    replace C D
    replace E
    """

  expect_report(input, """
    Updates: 1 acknowledged
    Replacements: 2 repaired, 1 unfinished, 7 refused

    Recovered: 12 bytes in 1 of 1 tile
      hall  12 bytes  identical to hall#1  "twelve bytes"

    Storage saved: 30 bytes (50.0%), by holding 30 where full copies would take 60
      A  6 bytes  1 fragment  0 full copies
      B  6 bytes  1 fragment  0 full copies
      C  6 bytes  1 fragment  0 full copies
      D  6 bytes  1 fragment  0 full copies
      E  6 bytes  1 fragment  0 full copies

    Audit: no rule was broken

    """)
}
