// The `storm` command.
import server/scenarios { run_command }
import /src/main { with_tool }

test "a storm repeats exactly for the same seed, and not for another" with scenarios {
  with_tool(() => {
    first = run_command("storm --updates 8 --tile-size 11 --seed 5")
    expect first.exit_code == 0 and first.stdout.contains("11 bytes  identical to")
    expect run_command("storm --updates 8 --tile-size 11 --seed 5") == first
    expect run_command("storm --updates 8 --tile-size 11 --seed 6") != first
  })
}

test "a storm makes the replacements that it's asked for, and none by default" with scenarios {
  with_tool(() => {
    storm = "storm --updates 8 --tile-size 11"
    expect run_command("{storm} --replacements 3").stdout.contains("\nReplacements: 3 repaired\n")
    expect not run_command(storm).stdout.contains("eplace")
  })
}
