// The `storm` command.
import server/scenarios { CommandResult, run_command }
import /src/main { with_tool }

test "a storm ends with two servers down, and every tile recovered" with scenarios {
  stdout = """
    Updates: 10 acknowledged, 2 committed by a later leader
    Replacements: 2 repaired

    Recovered: 50 bytes in 5 of 5 tiles, with B C down
      hall    10 bytes  identical to hall#1    c08c66e5daabcdb0...
      dock    10 bytes  identical to dock#2    2fe3c6c599e717a5...
      bridge  10 bytes  identical to bridge#4  55339be063f5ac99...
      arena   10 bytes  identical to arena#4   df30f6ce36e4d784...
      market  10 bytes  identical to market#1  ec878d734d927eaf...

    Storage saved: 300 bytes (50.0%), by holding 300 where full copies would take 600
      A  60 bytes  12 fragments  0 full copies
      B  60 bytes  12 fragments  0 full copies
      C  60 bytes  12 fragments  0 full copies
      D  60 bytes  12 fragments  0 full copies
      E  60 bytes  12 fragments  0 full copies

    Audit: no rule was broken

    """

  with_tool(() => {
    options = "--quiet --seed 3 --updates 12 --tile-size 10 --noise 10 --replacements 2"
    expect run_command("storm {options}") == CommandResult { stdout }
  })
}

test "a storm repeats exactly for the same seed, and not for another" with scenarios {
  with_tool(() => {
    first = run_command("storm --updates 8 --tile-size 11 --seed 5")
    expect first.exit_code == 0 and first.stdout.contains("11 bytes  identical to")
    expect run_command("storm --updates 8 --tile-size 11 --seed 5") == first
    expect run_command("storm --updates 8 --tile-size 11 --seed 6") != first
  })
}

test "a storm makes the replacements that it's asked for, and none by default" with scenarios {
  with_tool(() => {
    storm = "storm --updates 8 --tile-size 11"
    expect run_command("{storm} --replacements 3").stdout.contains("\nReplacements: 3 repaired\n")
    expect not run_command(storm).stdout.contains("eplace")
  })
}
