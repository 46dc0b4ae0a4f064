// What the command reports of updates, and of the storage that they take.
import server/scenarios { CommandResult, run_command }
import /src/main { expect_report, with_tool }

test "an empty script has nothing to report" with scenarios {
  with_tool(() => {
    expect run_command("play -", input: "").stdout.contains("Recovered: 0 bytes in 0 of 0 tiles\n")
  })
}

test "two fragments give a tile back, and five take half the room of full copies" with scenarios {
  with_tool(() => {
    input = "put hall \"twelve bytes\"\nwait 1s\ncrash A B\n"
    expect run_command("-q play -", input: input) == CommandResult {
      stdout: """
        Updates: 1 acknowledged

        Recovered: 12 bytes in 1 of 1 tile, with A B down
          hall  12 bytes  identical to hall#1  "twelve bytes"

        Storage saved: 30 bytes (50.0%), by holding 30 where full copies would take 60
          A  6 bytes  1 fragment  0 full copies
          B  6 bytes  1 fragment  0 full copies
          C  6 bytes  1 fragment  0 full copies
          D  6 bytes  1 fragment  0 full copies
          E  6 bytes  1 fragment  0 full copies

        Audit: no rule was broken

        """,
    }
  })
}

test "three full copies save nothing" with scenarios {
  with_tool(() => {
    printed = run_command("play -", input: "crash D E\nput hall 1KB\n").stdout
    expect printed.contains(
      "saved: 0 bytes (0.0%), by holding 3,000 where full copies would take 3,000"
    )
  })
}

test "with three servers down, nothing is reported as recovered" with scenarios {
  with_tool(() => {
    printed = run_command("play -", input: "put hall 9\nput dock 9\ncrash A B C\n").stdout
    expect printed.contains("Recovered: 0 bytes in 0 of 2 tiles, with A B C down")
    expect printed.count("the cluster isn't answering") == 2
  })
}

test "a leader that's elected during a backlog commits all of it" with scenarios {
  input = "elect A\nwait 1s\n{"send hall 10\n".repeat(299)}send hall \"flat roof.\"\nelect A\n"
  expect_report(input, """
    Updates: 0 acknowledged, 300 committed by a later leader

    Recovered: 10 bytes in 1 of 1 tile
      hall  10 bytes  identical to hall#300  "flat roof."

    Storage saved: 7,500 bytes (50.0%), by holding 7,500 where full copies would take 15,000
      A  1,500 bytes  300 fragments  0 full copies
      B  1,500 bytes  300 fragments  0 full copies
      C  1,500 bytes  300 fragments  0 full copies
      D  1,500 bytes  300 fragments  0 full copies
      E  1,500 bytes  300 fragments  0 full copies

    Audit: no rule was broken

    """)
}
