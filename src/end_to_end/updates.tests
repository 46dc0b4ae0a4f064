// What the command reports of updates, and of the storage that they take.
import server/scenarios { CommandResult, run_command, write_file }
import /src/main { expect_report, with_tool }

test "an empty script has nothing to report" with scenarios {
  with_tool(() => {
    expect run_command("play -", input: "").stdout.contains("Recovered: 0 bytes in 0 of 0 tiles\n")
  })
}

test "two fragments give a tile back, and five take half the room of full copies" with scenarios {
  with_tool(() => {
    input = "put hall \"twelve bytes\"\nwait 1s\ncrash A B\n"
    expect run_command("-q play -", input: input) == CommandResult {
      stdout: """
        Updates: 1 acknowledged

        Recovered: 12 bytes in 1 of 1 tile, with A B down
          hall  12 bytes  identical to hall#1  "twelve bytes"

        Storage saved: 30 bytes (50.0%), by holding 30 where full copies would take 60
          A  6 bytes  1 fragment  0 full copies
          B  6 bytes  1 fragment  0 full copies
          C  6 bytes  1 fragment  0 full copies
          D  6 bytes  1 fragment  0 full copies
          E  6 bytes  1 fragment  0 full copies

        Audit: no rule was broken

        """,
    }
  })
}

test "a script in a file may have CR LF, and tiles of any size or text" with scenarios {
  script = """
    # Sizes and texts.

    put 14/8/5.b3dm 1KiB
    put empty ""
    put odd "roofs"
    put street "Rathausplatz 1, with its tower and the old market hall"

    """

  stdout = """
    Updates: 4 acknowledged

    Recovered: 1,083 bytes in 4 of 4 tiles
      14/8/5.b3dm  1,024 bytes  identical to 14/8/5.b3dm#1  c510c70f6daff2b3...
      empty            0 bytes  identical to empty#1        ""
      odd              5 bytes  identical to odd#1          "roofs"
      street          54 bytes  identical to street#1       "Rathausplatz 1, with its tower and the o"...

    Storage saved: 2,705 bytes (50.0%), by holding 2,710 where full copies would take 5,415
      A  542 bytes  4 fragments  0 full copies
      B  542 bytes  4 fragments  0 full copies
      C  542 bytes  4 fragments  0 full copies
      D  542 bytes  4 fragments  0 full copies
      E  542 bytes  4 fragments  0 full copies

    Audit: no rule was broken

    """

  with_tool(() => {
    write_file("tiles.txt", script.replace("\n", "\r\n"))
    expect run_command("play -q tiles.txt") == CommandResult { stdout }
  })
}

test "three full copies save nothing" with scenarios {
  with_tool(() => {
    printed = run_command("play -", input: "crash D E\nput hall 1KB\n").stdout
    expect printed.contains(
      "saved: 0 bytes (0.0%), by holding 3,000 where full copies would take 3,000"
    )
  })
}

test "with three servers down, nothing is reported as recovered" with scenarios {
  with_tool(() => {
    printed = run_command("play -", input: "put hall 9\nput dock 9\ncrash A B C\n").stdout
    expect printed.contains("Recovered: 0 bytes in 0 of 2 tiles, with A B C down")
    expect printed.count("the cluster isn't answering") == 2
  })
}

test "an update that finds no leader is counted, and an unanswered tile isn't a failure"
    with scenarios {
  input = """
    elect A
    put hall "twelve bytes"
    wait 1s
    crash A B C
    put dock "pier"
    """

  expect_report(input, """
    Updates: 1 acknowledged, 1 found no leader

    Recovered: 0 bytes in 0 of 1 tile, with A B C down
      hall    the cluster isn't answering

    Storage saved: 30 bytes (50.0%), by holding 30 where full copies would take 60
      A  6 bytes  1 fragment  0 full copies
      B  6 bytes  1 fragment  0 full copies
      C  6 bytes  1 fragment  0 full copies
      D  6 bytes  1 fragment  0 full copies
      E  6 bytes  1 fragment  0 full copies

    Audit: no rule was broken

    """)
}

test "updates that were discarded or never committed are counted, and aren't recovered"
    with scenarios {
  input = """
    elect A
    put hall "old roof"
    wait 1s
    split A B
    send hall "new roof"
    send dock "pier"
    crash A
    wait 10ms
    heal
    elect B
    wait 1s
    """

  expect_report(input, """
    Updates: 1 acknowledged, 1 discarded, 1 not committed

    Recovered: 8 bytes in 1 of 2 tiles, with A down
      hall  8 bytes  identical to hall#1       "old roof"
      dock           no version was committed

    Storage saved: 20 bytes (38.5%), by holding 32 where full copies would take 52
      A  16 bytes  1 fragment  2 full copies
      B   4 bytes  1 fragment  0 full copies
      C   4 bytes  1 fragment  0 full copies
      D   4 bytes  1 fragment  0 full copies
      E   4 bytes  1 fragment  0 full copies

    Audit: no rule was broken

    """)
}

test "a leader that's elected during a backlog commits all of it" with scenarios {
  input = "elect A\nwait 1s\n{"send hall 10\n".repeat(299)}send hall \"flat roof.\"\nelect A\n"
  expect_report(input, """
    Updates: 0 acknowledged, 300 committed by a later leader

    Recovered: 10 bytes in 1 of 1 tile
      hall  10 bytes  identical to hall#300  "flat roof."

    Storage saved: 7,500 bytes (50.0%), by holding 7,500 where full copies would take 15,000
      A  1,500 bytes  300 fragments  0 full copies
      B  1,500 bytes  300 fragments  0 full copies
      C  1,500 bytes  300 fragments  0 full copies
      D  1,500 bytes  300 fragments  0 full copies
      E  1,500 bytes  300 fragments  0 full copies

    Audit: no rule was broken

    """)
}
