// These tests run the real main on a simulated machine.
import server/scenarios { CommandResult, run_command, write_file }
import ./simulation { with_bad_fragment }

fn with_tool(scene: fn()) { scenarios.run(main, autostart: false, scene) }

test "two fragments give a tile back, and five take half the room of full copies" with scenarios {
  with_tool(() => {
    input = "put hall \"twelve bytes\"\nwait 1s\ncrash A B\n"
    expect run_command("-q play -", input: input) == CommandResult {
      stdout: """
        Updates: 1 acknowledged

        Recovered: 12 bytes in 1 of 1 tile, with A B down
          hall  12 bytes  identical to hall#1  "twelve bytes"

        Storage saved: 30 bytes (50.0%), by holding 30 where full copies would take 60
          A  6 bytes  1 fragment  0 full copies
          B  6 bytes  1 fragment  0 full copies
          C  6 bytes  1 fragment  0 full copies
          D  6 bytes  1 fragment  0 full copies
          E  6 bytes  1 fragment  0 full copies

        Audit: no rule was broken

        """,
    }
  })
}

test "three full copies save nothing" with scenarios {
  with_tool(() => {
    printed = run_command("play -", input: "crash D E\nput hall 1KB\n").stdout
    expect printed.contains(
      "saved: 0 bytes (0.0%), by holding 3,000 where full copies would take 3,000"
    )
  })
}

test "with three servers down, nothing is reported as recovered" with scenarios {
  with_tool(() => {
    printed = run_command("play -", input: "put hall 9\nput dock 9\ncrash A B C\n").stdout
    expect printed.contains("Recovered: 0 bytes in 0 of 2 tiles, with A B C down")
    expect printed.count("the cluster isn't answering") == 2
  })
}

test "an empty script has nothing to report" with scenarios {
  with_tool(() => {
    expect run_command("play -", input: "").stdout.contains("Recovered: 0 bytes in 0 of 0 tiles\n")
  })
}

test "a script that can't be read or has a mistake isn't played" with scenarios {
  with_tool(() => {
    write_file("binary", [0xff, 0xfe])
    for (arguments, message) in [
      ("play -", "line 2: expected one or more of A, B, C, D, E, leader and all"),
      ("play binary", "the script isn't UTF-8"),
      ("play missing", `"missing": no such file or folder`),
    ] {
      expect run_command(arguments, input: "put hall 1\ncrash F\n")
        == CommandResult { exit_code: 2, stderr: "fragments: {message}\n" }
    }
  })
}

const outage: [u8] = embed "../examples/outage.txt"

test "the example's timeline has a switch to full copies, a rebuild and a discard" with scenarios {
  with_tool(() => {
    // The tiles are made smaller, which changes nothing in the timeline but their sizes.
    write_file("outage", outage.replace("MB", ""))
    lines = run_command("play outage").stdout
      .lines()
      .filter_map(line => { line.cut_text("s  ").1.map(event => "{event}") })
    positions = [
      "A acknowledges hall#1, held whole on A and in fragments on B C D E",
      "A has too few servers keeping up, and switches to full copies",
      "A acknowledges dock#1, held whole on A B C",
      "A has enough servers keeping up, and switches back to fragments",
      "B rebuilds hall#2 from two fragments",
      "B commits hall#2, held whole on A B and in fragments on C D E",
      "C discards street#2, which replies prove was never committed",
    ].map(event => lines.find(event) else panic("the timeline lacks: {event}"))
    expect positions.is_sorted()
  })
}

const revived: [u8] = embed "../examples/revived.txt"

test "the other example has an update that's discarded and then committed" with scenarios {
  with_tool(() => {
    write_file("revived", revived)
    printed = run_command("play revived").stdout
    (_, later) = printed.cut_text("B discards hall#1")
    expect later is some(rest) and rest.contains("A commits hall#1")
  })
}

test "a storm repeats exactly for the same seed, and not for another" with scenarios {
  with_tool(() => {
    first = run_command("storm --updates 8 --tile-size 11 --seed 5")
    expect first.exit_code == 0 and first.stdout.contains("11 bytes  identical to")
    expect run_command("storm --updates 8 --tile-size 11 --seed 5") == first
    expect run_command("storm --updates 8 --tile-size 11 --seed 6") != first
  })
}

test "a storm makes the replacements that it's asked for, and none by default" with scenarios {
  with_tool(() => {
    storm = "storm --updates 8 --tile-size 11"
    expect run_command("{storm} --replacements 3").stdout.contains("\nReplacements: 3 repaired\n")
    expect not run_command(storm).stdout.contains("eplace")
  })
}

test "a storm's options are checked" with scenarios {
  with_tool(() => {
    for option in ["--updates -1", "--tile-size large", "--noise 101", "--replacements -1"] {
      expect run_command("storm {option}").exit_code == 2
    }
  })
}

fn play_with_bad_fragment() -> u8 {
  var simulation = with_bad_fragment(version: 1)
  simulate_steps(edit simulation, [], Options { quiet: true, command: :storm(StormOptions {}) })
}

test "a broken rule is printed, and the exit code is 1" with scenarios {
  scenarios.run(play_with_bad_fragment, autostart: false, () => {
    finished = run_command("")
    expect finished.exit_code == 1 and finished.stdout.contains("Audit: FAILED\n")
  })
}

fn expect_report(input: Str, stdout: Str) {
  with_tool(() => {
    expect run_command("play --quiet -", input: input) == CommandResult { stdout }
  })
}

test "a newcomer gets its own fragment of every version" with scenarios {
  input = """
    put hall "old roof"
    put hall "twelve bytes"
    put dock "seven b"
    wait 1s
    replace E
    wait 5s
    crash A B
    """

  expect_report(input, """
    Updates: 3 acknowledged
    Replacements: 1 repaired

    Recovered: 19 bytes in 2 of 2 tiles, with A B down
      hall  12 bytes  identical to hall#2  "twelve bytes"
      dock   7 bytes  identical to dock#1  "seven b"

    Storage saved: 65 bytes (48.1%), by holding 70 where full copies would take 135
      A  14 bytes  3 fragments  0 full copies
      B  14 bytes  3 fragments  0 full copies
      C  14 bytes  3 fragments  0 full copies
      D  14 bytes  3 fragments  0 full copies
      E  14 bytes  3 fragments  0 full copies

    Audit: no rule was broken

    """)
}

test "replacing a server that's gone for good lets the full copies shrink" with scenarios {
  input = """
    crash D E
    put hall 1MB
    restart D
    wait 1s
    replace E
    """

  expect_report(input, """
    Updates: 1 acknowledged
    Replacements: 1 repaired

    Recovered: 1,000,000 bytes in 1 of 1 tile
      hall  1,000,000 bytes  identical to hall#1  c510c70f6daff2b3...

    Storage saved: 2,500,000 bytes (50.0%), by holding 2,500,000 where full copies would take 5,000,000
      A  500,000 bytes  1 fragment  0 full copies
      B  500,000 bytes  1 fragment  0 full copies
      C  500,000 bytes  1 fragment  0 full copies
      D  500,000 bytes  1 fragment  0 full copies
      E  500,000 bytes  1 fragment  0 full copies

    Audit: no rule was broken

    """)
}

test "every server can be replaced in turn, the leader and two at once among them" with scenarios {
  input = """
    elect A
    put hall 1MB
    wait 1s
    replace leader
    wait 5s
    replace B C
    wait 5s
    replace D E
    wait 5s
    crash B D
    """

  expect_report(input, """
    Updates: 1 acknowledged
    Replacements: 5 repaired

    Recovered: 1,000,000 bytes in 1 of 1 tile, with B D down
      hall  1,000,000 bytes  identical to hall#1  c510c70f6daff2b3...

    Storage saved: 2,500,000 bytes (50.0%), by holding 2,500,000 where full copies would take 5,000,000
      A  500,000 bytes  1 fragment  0 full copies
      B  500,000 bytes  1 fragment  0 full copies
      C  500,000 bytes  1 fragment  0 full copies
      D  500,000 bytes  1 fragment  0 full copies
      E  500,000 bytes  1 fragment  0 full copies

    Audit: no rule was broken

    """)
}

test "a newcomer doesn't help to elect a leader that lacks an acknowledged update" with scenarios {
  input = """
    elect A
    crash D E
    put hall "twelve bytes"
    replace C
    crash A B
    restart D E
    put hall "must not land"
    restart A B
    """

  expect_report(input, """
    Updates: 1 acknowledged, 1 found no leader
    Replacements: 1 repaired

    Recovered: 12 bytes in 1 of 1 tile
      hall  12 bytes  identical to hall#1  "twelve bytes"

    Storage saved: 30 bytes (50.0%), by holding 30 where full copies would take 60
      A  6 bytes  1 fragment  0 full copies
      B  6 bytes  1 fragment  0 full copies
      C  6 bytes  1 fragment  0 full copies
      D  6 bytes  1 fragment  0 full copies
      E  6 bytes  1 fragment  0 full copies

    Audit: no rule was broken

    """)
}

test "a newcomer's empty disk doesn't help to discard an acknowledged update" with scenarios {
  input = """
    elect A
    crash E
    put hall "twelve bytes"
    crash A
    replace D
    restart E
    elect B
    wait 2s
    put dock "pier"
    replace A
    """

  expect_report(input, """
    Updates: 2 acknowledged
    Replacements: 2 repaired

    Recovered: 16 bytes in 2 of 2 tiles
      hall  12 bytes  identical to hall#1  "twelve bytes"
      dock   4 bytes  identical to dock#1  "pier"

    Storage saved: 40 bytes (50.0%), by holding 40 where full copies would take 80
      A  8 bytes  2 fragments  0 full copies
      B  8 bytes  2 fragments  0 full copies
      C  8 bytes  2 fragments  0 full copies
      D  8 bytes  2 fragments  0 full copies
      E  8 bytes  2 fragments  0 full copies

    Audit: no rule was broken

    """)
}

test "the report counts each server of each replacement, whether refused or abandoned"
    with scenarios {
  input = """
    put hall "twelve bytes"
    wait 1s
    replace all
    replace D E
    replace C D
    replace E
    """

  expect_report(input, """
    Updates: 1 acknowledged
    Replacements: 2 repaired, 1 unfinished, 7 refused

    Recovered: 12 bytes in 1 of 1 tile
      hall  12 bytes  identical to hall#1  "twelve bytes"

    Storage saved: 30 bytes (50.0%), by holding 30 where full copies would take 60
      A  6 bytes  1 fragment  0 full copies
      B  6 bytes  1 fragment  0 full copies
      C  6 bytes  1 fragment  0 full copies
      D  6 bytes  1 fragment  0 full copies
      E  6 bytes  1 fragment  0 full copies

    Audit: no rule was broken

    """)
}

test "a newcomer that's cut off stays under repair, and its lost disk isn't storage"
    with scenarios {
  input = """
    elect A
    put hall "twelve bytes"
    wait 1s
    split E
    replace E
    put dock "pier"
    wait 1s
    crash D
    """

  expect_report(input, """
    Updates: 2 acknowledged
    Replacements: 0 repaired, 1 unfinished

    Recovered: 16 bytes in 2 of 2 tiles, with D down and E under repair
      hall  12 bytes  identical to hall#1  "twelve bytes"
      dock   4 bytes  identical to dock#1  "pier"

    Storage saved: 30 bytes (46.9%), by holding 34 where full copies would take 64
      A  10 bytes  1 fragment   1 full copy
      B   8 bytes  2 fragments  0 full copies
      C   8 bytes  2 fragments  0 full copies
      D   8 bytes  2 fragments  0 full copies
      E   0 bytes  0 fragments  0 full copies

    Audit: no rule was broken

    """)
}

test "a replacement of no known server isn't played" with scenarios {
  with_tool(() => {
    stderr = "fragments: line 2: expected one or more of A, B, C, D, E, leader and all\n"
    expect run_command("play -", input: "put hall 1MB\nreplace F\n")
      == CommandResult { exit_code: 2, stderr }
  })
}

test "reads from named servers are listed in the report, and a plain one isn't" with scenarios {
  input = """
    elect A
    put hall "twelve bytes"
    wait 1s
    get hall from C
    get hall
    get hall from a
    """

  expect_report(input, """
    Updates: 1 acknowledged

    Reads from named servers:
      hall from C gives 12 bytes: "twelve bytes"
      hall from A gives 12 bytes: "twelve bytes"

    Recovered: 12 bytes in 1 of 1 tile
      hall  12 bytes  identical to hall#1  "twelve bytes"

    Storage saved: 30 bytes (50.0%), by holding 30 where full copies would take 60
      A  6 bytes  1 fragment  0 full copies
      B  6 bytes  1 fragment  0 full copies
      C  6 bytes  1 fragment  0 full copies
      D  6 bytes  1 fragment  0 full copies
      E  6 bytes  1 fragment  0 full copies

    Audit: no rule was broken

    """)
}

test "a named server gives the last version or finds none, and a tile may be called `from`"
    with scenarios {
  input = """
    elect A
    put hall "flat roof"
    put hall "pitched roof."
    put from "x"
    wait 1s
    get hall from E
    get dock from B
    get from
    get from from D
    """

  expect_report(input, """
    Updates: 3 acknowledged

    Reads from named servers:
      hall from E gives 13 bytes: "pitched roof."
      dock from B finds no such tile
      from from D gives 1 byte: "x"

    Recovered: 14 bytes in 2 of 2 tiles
      hall  13 bytes  identical to hall#2  "pitched roof."
      from    1 byte  identical to from#1  "x"

    Storage saved: 50 bytes (43.5%), by holding 65 where full copies would take 115
      A  13 bytes  3 fragments  0 full copies
      B  13 bytes  3 fragments  0 full copies
      C  13 bytes  3 fragments  0 full copies
      D  13 bytes  3 fragments  0 full copies
      E  13 bytes  3 fragments  0 full copies

    Audit: no rule was broken

    """)
}

test "each of three servers answers, and one that's down doesn't" with scenarios {
  input = """
    elect A
    put hall "twelve bytes"
    wait 1s
    crash A B
    wait 3s
    get hall from A
    get hall from C
    get hall from D
    get hall from E
    """

  expect_report(input, """
    Updates: 1 acknowledged

    Reads from named servers:
      hall from A gets no answer
      hall from C gives 12 bytes: "twelve bytes"
      hall from D gives 12 bytes: "twelve bytes"
      hall from E gives 12 bytes: "twelve bytes"

    Recovered: 12 bytes in 1 of 1 tile, with A B down
      hall  12 bytes  identical to hall#1  "twelve bytes"

    Storage saved: 30 bytes (50.0%), by holding 30 where full copies would take 60
      A  6 bytes  1 fragment  0 full copies
      B  6 bytes  1 fragment  0 full copies
      C  6 bytes  1 fragment  0 full copies
      D  6 bytes  1 fragment  0 full copies
      E  6 bytes  1 fragment  0 full copies

    Audit: no rule was broken

    """)
}

test "a named server answers from a full copy, or from a fragment that it caught up on"
    with scenarios {
  input = """
    elect A
    wait 1s
    crash D E
    wait 1s
    put hall "twelve bytes"
    wait 1s
    get hall from B
    restart all
    wait 3s
    get hall from E
    """

  expect_report(input, """
    Updates: 1 acknowledged

    Reads from named servers:
      hall from B gives 12 bytes: "twelve bytes"
      hall from E gives 12 bytes: "twelve bytes"

    Recovered: 12 bytes in 1 of 1 tile
      hall  12 bytes  identical to hall#1  "twelve bytes"

    Storage saved: 30 bytes (50.0%), by holding 30 where full copies would take 60
      A  6 bytes  1 fragment  0 full copies
      B  6 bytes  1 fragment  0 full copies
      C  6 bytes  1 fragment  0 full copies
      D  6 bytes  1 fragment  0 full copies
      E  6 bytes  1 fragment  0 full copies

    Audit: no rule was broken

    """)
}

test "a server answers once it has been replaced and repaired" with scenarios {
  input = """
    elect A
    put hall "twelve bytes"
    wait 1s
    replace E
    wait 6s
    get hall from E
    """

  expect_report(input, """
    Updates: 1 acknowledged
    Replacements: 1 repaired

    Reads from named servers:
      hall from E gives 12 bytes: "twelve bytes"

    Recovered: 12 bytes in 1 of 1 tile
      hall  12 bytes  identical to hall#1  "twelve bytes"

    Storage saved: 30 bytes (50.0%), by holding 30 where full copies would take 60
      A  6 bytes  1 fragment  0 full copies
      B  6 bytes  1 fragment  0 full copies
      C  6 bytes  1 fragment  0 full copies
      D  6 bytes  1 fragment  0 full copies
      E  6 bytes  1 fragment  0 full copies

    Audit: no rule was broken

    """)
}

test "a read from anything but one server's letter isn't played" with scenarios {
  with_tool(() => {
    for (input, line) in [
      ("put hall \"twelve bytes\"\nget hall from leader\n", 2),
      ("get hall from C D\n", 1),
    ] {
      stderr = "fragments: line {line}: expected one of A, B, C, D and E\n"
      expect run_command("play --quiet -", input: input) == CommandResult { exit_code: 2, stderr }
    }
  })
}

test "a named server's late answer isn't given for a later read" with scenarios {
  input = """
    elect A
    put hall "twelve bytes"
    wait 1s
    split C
    get hall from C
    heal
    wait 3s
    put hall "new roof"
    split C
    get hall from C
    heal
    wait 3s
    get dock from C
    get hall from C
    """

  expect_report(input, """
    Updates: 2 acknowledged

    Reads from named servers:
      hall from C gets no answer
      hall from C gets no answer
      dock from C finds no such tile
      hall from C gives 8 bytes: "new roof"

    Recovered: 8 bytes in 1 of 1 tile
      hall  8 bytes  identical to hall#2  "new roof"

    Storage saved: 50 bytes (50.0%), by holding 50 where full copies would take 100
      A  10 bytes  2 fragments  0 full copies
      B  10 bytes  2 fragments  0 full copies
      C  10 bytes  2 fragments  0 full copies
      D  10 bytes  2 fragments  0 full copies
      E  10 bytes  2 fragments  0 full copies

    Audit: no rule was broken

    """)
}

test "nor is a leader's" with scenarios {
  input = """
    elect A
    put hall "twelve bytes"
    wait 1s
    crash C D E
    get hall
    restart all
    wait 3s
    crash C D E
    get hall
    restart all
    wait 3s
    crash C D E
    get hall
    restart all
    wait 3s
    put hall "new roof"
    get hall from E
    """

  expect_report(input, """
    Updates: 2 acknowledged

    Reads from named servers:
      hall from E gives 8 bytes: "new roof"

    Recovered: 8 bytes in 1 of 1 tile
      hall  8 bytes  identical to hall#2  "new roof"

    Storage saved: 50 bytes (50.0%), by holding 50 where full copies would take 100
      A  10 bytes  2 fragments  0 full copies
      B  10 bytes  2 fragments  0 full copies
      C  10 bytes  2 fragments  0 full copies
      D  10 bytes  2 fragments  0 full copies
      E  10 bytes  2 fragments  0 full copies

    Audit: no rule was broken

    """)
}

test "a leader that's elected during a backlog commits all of it" with scenarios {
  input = "elect A\nwait 1s\n{"send hall 10\n".repeat(299)}send hall \"flat roof.\"\nelect A\n"
  expect_report(input, """
    Updates: 0 acknowledged, 300 committed by a later leader

    Recovered: 10 bytes in 1 of 1 tile
      hall  10 bytes  identical to hall#300  "flat roof."

    Storage saved: 7,500 bytes (50.0%), by holding 7,500 where full copies would take 15,000
      A  1,500 bytes  300 fragments  0 full copies
      B  1,500 bytes  300 fragments  0 full copies
      C  1,500 bytes  300 fragments  0 full copies
      D  1,500 bytes  300 fragments  0 full copies
      E  1,500 bytes  300 fragments  0 full copies

    Audit: no rule was broken

    """)
}

test "a server that's cut off gives no answer, though it has the latest version whole"
    with scenarios {
  input = """
    elect A
    wait 1s
    crash D E
    wait 1s
    put hall "twelve bytes"
    wait 1s
    split C
    get hall from C
    heal
    restart all
    wait 5s
    get hall from C
    """

  expect_report(input, """
    Updates: 1 acknowledged

    Reads from named servers:
      hall from C gets no answer
      hall from C gives 12 bytes: "twelve bytes"

    Recovered: 12 bytes in 1 of 1 tile
      hall  12 bytes  identical to hall#1  "twelve bytes"

    Storage saved: 30 bytes (50.0%), by holding 30 where full copies would take 60
      A  6 bytes  1 fragment  0 full copies
      B  6 bytes  1 fragment  0 full copies
      C  6 bytes  1 fragment  0 full copies
      D  6 bytes  1 fragment  0 full copies
      E  6 bytes  1 fragment  0 full copies

    Audit: no rule was broken

    """)
}
