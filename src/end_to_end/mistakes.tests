// A bad script or option ends the command with 2, before anything is played.
import server/scenarios { CommandResult, run_command, write_file }
import /src/main { with_tool }

test "a script that can't be read or has a mistake isn't played" with scenarios {
  with_tool(() => {
    write_file("binary", [0xff, 0xfe])
    for (arguments, message) in [
      ("play -", "line 2: expected one or more of A, B, C, D, E, leader and all"),
      ("play binary", "the script isn't UTF-8"),
      ("play missing", `"missing": no such file or folder`),
    ] {
      expect run_command(arguments, input: "put hall 1\ncrash F\n")
        == CommandResult { exit_code: 2, stderr: "fragments: {message}\n" }
    }
  })
}

test "a mistake's line number counts comments and blank lines" with scenarios {
  with_tool(() => {
    stderr = "fragments: line 4: expected a time such as 20ms or 3s\n"
    expect run_command("play -", input: "# A comment.\n\nput hall 1\nwait 3\n")
      == CommandResult { exit_code: 2, stderr }
  })
}

test "a replacement of no known server isn't played" with scenarios {
  with_tool(() => {
    stderr = "fragments: line 2: expected one or more of A, B, C, D, E, leader and all\n"
    expect run_command("play -", input: "put hall 1MB\nreplace F\n")
      == CommandResult { exit_code: 2, stderr }
  })
}

test "a read from anything but one server's letter isn't played" with scenarios {
  with_tool(() => {
    for (input, line) in [
      ("put hall \"twelve bytes\"\nget hall from leader\n", 2),
      ("get hall from C D\n", 1),
    ] {
      stderr = "fragments: line {line}: expected one of A, B, C, D and E\n"
      expect run_command("play --quiet -", input: input) == CommandResult { exit_code: 2, stderr }
    }
  })
}

test "a storm's options are checked" with scenarios {
  with_tool(() => {
    for option in ["--updates -1", "--tile-size large", "--noise 101", "--replacements -1"] {
      expect run_command("storm {option}").exit_code == 2
    }
  })
}

test "an option that's out of range is named" with scenarios {
  with_tool(() => {
    stderr = "fragments: --noise must be 0 to 100 (see --help)\n"
    expect run_command("storm --noise 101") == CommandResult { exit_code: 2, stderr }
  })
}
