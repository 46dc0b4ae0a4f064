// What the command prints without --quiet.
import server/scenarios { CommandResult, run_command }
import /src/main { with_tool }

fn expect_timeline(input: Str, stdout: Str) {
  with_tool(() => {
    expect run_command("play -", input: input) == CommandResult { stdout }
  })
}

test "the timeline follows updates, failures, a repair and both kinds of read" with scenarios {
  input = """
    elect A
    put hall "flat roof"
    crash D E
    put dock "pier"
    restart all
    wait 1s
    crash leader
    elect B
    wait 1s
    restart leader
    replace E
    wait 1s
    get hall
    get dock from E
    get yard
    """

  expect_timeline(input, """
      0.000s  A calls an election
      0.007s  A is elected for term 1
      0.007s  A receives hall#1, of 9 bytes
      0.019s  A acknowledges hall#1, held whole on A and in fragments on B C D E
      0.019s  D crashes
      0.019s  E crashes
      0.019s  A receives dock#1, of 4 bytes
      0.210s  A has too few servers keeping up, and switches to full copies
      0.216s  A acknowledges dock#1, held whole on A B C
      0.216s  D restarts
      0.216s  E restarts
      0.266s  A has enough servers keeping up, and switches back to fragments
      1.216s  A crashes
      1.216s  B calls an election
      1.220s  B is elected for term 2
      2.216s  A restarts
      2.216s  E is replaced, and starts with an empty disk
      2.277s  E is repaired
      3.224s  B rebuilds hall#1 from two fragments
      3.224s  reading hall gives 9 bytes: "flat roof"
      3.337s  E rebuilds dock#1 from two fragments
      3.337s  reading dock from E gives 4 bytes: "pier"
      3.341s  reading yard finds no such tile
      5.341s  every tile is read back
      5.343s  B rebuilds hall#1 from two fragments
      5.352s  B rebuilds dock#1 from two fragments

    Updates: 2 acknowledged
    Replacements: 1 repaired

    Reads from named servers:
      dock from E gives 4 bytes: "pier"

    Recovered: 13 bytes in 2 of 2 tiles
      hall  9 bytes  identical to hall#1  "flat roof"
      dock  4 bytes  identical to dock#1  "pier"

    Storage saved: 30 bytes (46.2%), by holding 35 where full copies would take 65
      A  7 bytes  2 fragments  0 full copies
      B  7 bytes  2 fragments  0 full copies
      C  7 bytes  2 fragments  0 full copies
      D  7 bytes  2 fragments  0 full copies
      E  7 bytes  2 fragments  0 full copies

    Audit: no rule was broken

    """)
}

test "the timeline says when a step can't be carried out" with scenarios {
  input = """
    crash leader
    split A B
    split leader
    split all
    heal
    noise 0%
    crash C
    crash C
    elect C
    replace D E
    elect E
    replace A
    crash all
    put hall 1
    """

  expect_timeline(input, """
      0.000s  there's no leader just now
      0.000s  the network splits into A B and C D E
      0.000s  there's no leader just now
      0.000s  the network heals
      0.000s  the network's noise is 0%
      0.000s  C crashes
      0.000s  C is down
      0.000s  D is replaced, and starts with an empty disk
      0.000s  E is replaced, and starts with an empty disk
      0.000s  replacing A is refused, since more than two servers would be under repair
      0.000s  A crashes
      0.000s  B crashes
      0.000s  D crashes
      0.000s  E crashes
      5.000s  an update to hall finds no leader
      6.000s  every tile is read back

    Updates: 0 acknowledged, 1 found no leader
    Replacements: 0 repaired, 2 unfinished, 1 refused

    Recovered: 0 bytes in 0 of 0 tiles, with A B C D E down

    Storage saved: 0 bytes (0.0%), by holding 0 where full copies would take 0
      A  0 bytes  0 fragments  0 full copies
      B  0 bytes  0 fragments  0 full copies
      C  0 bytes  0 fragments  0 full copies
      D  0 bytes  0 fragments  0 full copies
      E  0 bytes  0 fragments  0 full copies

    Audit: no rule was broken

    """)
}
