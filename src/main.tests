// These tests run the real main on a simulated machine.
import server/scenarios { CommandResult, run_command, write_file }
import ./simulation { with_bad_fragment }

fn with_tool(scene: fn()) { scenarios.run(main, autostart: false, scene) }

test "two fragments give a tile back, and five take half the room of full copies" with scenarios {
  with_tool(() => {
    input = "put hall \"twelve bytes\"\nwait 1s\ncrash A B\n"
    expect run_command("-q play -", input: input) == CommandResult {
      stdout: """
        Updates: 1 acknowledged

        Recovered: 12 bytes in 1 of 1 tile, with A B down
          hall  12 bytes  identical to hall#1  "twelve bytes"

        Storage saved: 30 bytes (50.0%), by holding 30 where full copies would take 60
          A  6 bytes  1 fragment  0 full copies
          B  6 bytes  1 fragment  0 full copies
          C  6 bytes  1 fragment  0 full copies
          D  6 bytes  1 fragment  0 full copies
          E  6 bytes  1 fragment  0 full copies

        Audit: no rule was broken

        """,
    }
  })
}

test "three full copies save nothing" with scenarios {
  with_tool(() => {
    printed = run_command("play -", input: "crash D E\nput hall 1KB\n").stdout
    expect printed.contains(
      "saved: 0 bytes (0.0%), by holding 3,000 where full copies would take 3,000"
    )
  })
}

test "with three servers down, nothing is reported as recovered" with scenarios {
  with_tool(() => {
    printed = run_command("play -", input: "put hall 9\nput dock 9\ncrash A B C\n").stdout
    expect printed.contains("Recovered: 0 bytes in 0 of 2 tiles, with A B C down")
    expect printed.count("the cluster isn't answering") == 2
  })
}

test "an empty script has nothing to report" with scenarios {
  with_tool(() => {
    expect run_command("play -", input: "").stdout.contains("Recovered: 0 bytes in 0 of 0 tiles\n")
  })
}

test "a script that can't be read or has a mistake isn't played" with scenarios {
  with_tool(() => {
    write_file("binary", [0xff, 0xfe])
    for (arguments, message) in [
      ("play -", "line 2: expected one or more of A, B, C, D, E, leader and all"),
      ("play binary", "the script isn't UTF-8"),
      ("play missing", `"missing": no such file or folder`),
    ] {
      expect run_command(arguments, input: "put hall 1\ncrash F\n")
        == CommandResult { exit_code: 2, stderr: "fragments: {message}\n" }
    }
  })
}

const outage: [u8] = embed "../examples/outage.txt"

test "the example's timeline has a switch to full copies, a rebuild and a discard" with scenarios {
  with_tool(() => {
    // The tiles are made smaller, which changes nothing in the timeline but their sizes.
    write_file("outage", outage.replace("MB", ""))
    lines = run_command("play outage").stdout
      .lines()
      .filter_map(line => { line.cut_text("s  ").1.map(event => "{event}") })
    positions = [
      "A acknowledges hall#1, held whole on A and in fragments on B C D E",
      "A has too few servers keeping up, and switches to full copies",
      "A acknowledges dock#1, held whole on A B C",
      "A has enough servers keeping up, and switches back to fragments",
      "B rebuilds hall#2 from two fragments",
      "B commits hall#2, held whole on A B and in fragments on C D E",
      "C discards street#2, which replies prove was never committed",
    ].map(event => lines.find(event) else panic("the timeline lacks: {event}"))
    expect positions.is_sorted()
  })
}

const revived: [u8] = embed "../examples/revived.txt"

test "the other example has an update that's discarded and then committed" with scenarios {
  with_tool(() => {
    write_file("revived", revived)
    printed = run_command("play revived").stdout
    (_, later) = printed.cut_text("B discards hall#1")
    expect later is some(rest) and rest.contains("A commits hall#1")
  })
}

test "a storm repeats exactly for the same seed, and not for another" with scenarios {
  with_tool(() => {
    first = run_command("storm --updates 8 --tile-size 11 --seed 5")
    expect first.exit_code == 0 and first.stdout.contains("11 bytes  identical to")
    expect run_command("storm --updates 8 --tile-size 11 --seed 5") == first
    expect run_command("storm --updates 8 --tile-size 11 --seed 6") != first
  })
}

test "a storm's options are checked" with scenarios {
  with_tool(() => {
    for option in ["--updates -1", "--tile-size large", "--noise 101"] {
      expect run_command("storm {option}").exit_code == 2
    }
  })
}

fn play_with_bad_fragment() -> u8 {
  var simulation = with_bad_fragment(version: 1)
  simulate_steps(edit simulation, [], Options { quiet: true, command: :storm(StormOptions {}) })
}

test "a broken rule is printed, and the exit code is 1" with scenarios {
  scenarios.run(play_with_bad_fragment, autostart: false, () => {
    finished = run_command("")
    expect finished.exit_code == 1 and finished.stdout.contains("Audit: FAILED\n")
  })
}
