// What the command reports of reads.
import server/scenarios
import /src/main { expect_report }

test "reads from named servers are listed in the report, and a plain one isn't" with scenarios {
  input = """
    elect A
    put hall "twelve bytes"
    wait 1s
    get hall from C
    get hall
    get hall from a
    """

  expect_report(input, """
    Updates: 1 acknowledged

    Reads from named servers:
      hall from C gives 12 bytes: "twelve bytes"
      hall from A gives 12 bytes: "twelve bytes"

    Recovered: 12 bytes in 1 of 1 tile
      hall  12 bytes  identical to hall#1  "twelve bytes"

    Storage saved: 30 bytes (50.0%), by holding 30 where full copies would take 60
      A  6 bytes  1 fragment  0 full copies
      B  6 bytes  1 fragment  0 full copies
      C  6 bytes  1 fragment  0 full copies
      D  6 bytes  1 fragment  0 full copies
      E  6 bytes  1 fragment  0 full copies

    Audit: no rule was broken

    """)
}

test "a named server gives the last version or finds none, and a tile may be called `from`"
    with scenarios {
  input = """
    elect A
    put hall "flat roof"
    put hall "pitched roof."
    put from "x"
    wait 1s
    get hall from E
    get dock from B
    get from
    get from from D
    """

  expect_report(input, """
    Updates: 3 acknowledged

    Reads from named servers:
      hall from E gives 13 bytes: "pitched roof."
      dock from B finds no such tile
      from from D gives 1 byte: "x"

    Recovered: 14 bytes in 2 of 2 tiles
      hall  13 bytes  identical to hall#2  "pitched roof."
      from    1 byte  identical to from#1  "x"

    Storage saved: 50 bytes (43.5%), by holding 65 where full copies would take 115
      A  13 bytes  3 fragments  0 full copies
      B  13 bytes  3 fragments  0 full copies
      C  13 bytes  3 fragments  0 full copies
      D  13 bytes  3 fragments  0 full copies
      E  13 bytes  3 fragments  0 full copies

    Audit: no rule was broken

    """)
}

test "each of three named servers answers, and one that's down doesn't" with scenarios {
  input = """
    elect A
    put hall "twelve bytes"
    wait 1s
    crash A B
    wait 3s
    get hall from A
    get hall from C
    get hall from D
    get hall from E
    """

  expect_report(input, """
    Updates: 1 acknowledged

    Reads from named servers:
      hall from A gets no answer
      hall from C gives 12 bytes: "twelve bytes"
      hall from D gives 12 bytes: "twelve bytes"
      hall from E gives 12 bytes: "twelve bytes"

    Recovered: 12 bytes in 1 of 1 tile, with A B down
      hall  12 bytes  identical to hall#1  "twelve bytes"

    Storage saved: 30 bytes (50.0%), by holding 30 where full copies would take 60
      A  6 bytes  1 fragment  0 full copies
      B  6 bytes  1 fragment  0 full copies
      C  6 bytes  1 fragment  0 full copies
      D  6 bytes  1 fragment  0 full copies
      E  6 bytes  1 fragment  0 full copies

    Audit: no rule was broken

    """)
}

test "a named server answers from a full copy, or from a fragment that it caught up on"
    with scenarios {
  input = """
    elect A
    wait 1s
    crash D E
    wait 1s
    put hall "twelve bytes"
    wait 1s
    get hall from B
    restart all
    wait 3s
    get hall from E
    """

  expect_report(input, """
    Updates: 1 acknowledged

    Reads from named servers:
      hall from B gives 12 bytes: "twelve bytes"
      hall from E gives 12 bytes: "twelve bytes"

    Recovered: 12 bytes in 1 of 1 tile
      hall  12 bytes  identical to hall#1  "twelve bytes"

    Storage saved: 30 bytes (50.0%), by holding 30 where full copies would take 60
      A  6 bytes  1 fragment  0 full copies
      B  6 bytes  1 fragment  0 full copies
      C  6 bytes  1 fragment  0 full copies
      D  6 bytes  1 fragment  0 full copies
      E  6 bytes  1 fragment  0 full copies

    Audit: no rule was broken

    """)
}

test "a named server answers once it has been replaced and repaired" with scenarios {
  input = """
    elect A
    put hall "twelve bytes"
    wait 1s
    replace E
    wait 6s
    get hall from E
    """

  expect_report(input, """
    Updates: 1 acknowledged
    Replacements: 1 repaired

    Reads from named servers:
      hall from E gives 12 bytes: "twelve bytes"

    Recovered: 12 bytes in 1 of 1 tile
      hall  12 bytes  identical to hall#1  "twelve bytes"

    Storage saved: 30 bytes (50.0%), by holding 30 where full copies would take 60
      A  6 bytes  1 fragment  0 full copies
      B  6 bytes  1 fragment  0 full copies
      C  6 bytes  1 fragment  0 full copies
      D  6 bytes  1 fragment  0 full copies
      E  6 bytes  1 fragment  0 full copies

    Audit: no rule was broken

    """)
}

test "a named server that's cut off gives no answer, though it has the latest version whole"
    with scenarios {
  input = """
    elect A
    wait 1s
    crash D E
    wait 1s
    put hall "twelve bytes"
    wait 1s
    split C
    get hall from C
    heal
    restart all
    wait 5s
    get hall from C
    """

  expect_report(input, """
    Updates: 1 acknowledged

    Reads from named servers:
      hall from C gets no answer
      hall from C gives 12 bytes: "twelve bytes"

    Recovered: 12 bytes in 1 of 1 tile
      hall  12 bytes  identical to hall#1  "twelve bytes"

    Storage saved: 30 bytes (50.0%), by holding 30 where full copies would take 60
      A  6 bytes  1 fragment  0 full copies
      B  6 bytes  1 fragment  0 full copies
      C  6 bytes  1 fragment  0 full copies
      D  6 bytes  1 fragment  0 full copies
      E  6 bytes  1 fragment  0 full copies

    Audit: no rule was broken

    """)
}

test "a named server's late answer isn't given for a later read" with scenarios {
  input = """
    elect A
    put hall "twelve bytes"
    wait 1s
    split C
    get hall from C
    heal
    wait 3s
    put hall "new roof"
    split C
    get hall from C
    heal
    wait 3s
    get dock from C
    get hall from C
    """

  expect_report(input, """
    Updates: 2 acknowledged

    Reads from named servers:
      hall from C gets no answer
      hall from C gets no answer
      dock from C finds no such tile
      hall from C gives 8 bytes: "new roof"

    Recovered: 8 bytes in 1 of 1 tile
      hall  8 bytes  identical to hall#2  "new roof"

    Storage saved: 50 bytes (50.0%), by holding 50 where full copies would take 100
      A  10 bytes  2 fragments  0 full copies
      B  10 bytes  2 fragments  0 full copies
      C  10 bytes  2 fragments  0 full copies
      D  10 bytes  2 fragments  0 full copies
      E  10 bytes  2 fragments  0 full copies

    Audit: no rule was broken

    """)
}

test "a leader's late answer isn't given for a later read" with scenarios {
  input = """
    elect A
    put hall "twelve bytes"
    wait 1s
    crash C D E
    get hall
    restart all
    wait 3s
    crash C D E
    get hall
    restart all
    wait 3s
    crash C D E
    get hall
    restart all
    wait 3s
    put hall "new roof"
    get hall from E
    """

  expect_report(input, """
    Updates: 2 acknowledged

    Reads from named servers:
      hall from E gives 8 bytes: "new roof"

    Recovered: 8 bytes in 1 of 1 tile
      hall  8 bytes  identical to hall#2  "new roof"

    Storage saved: 50 bytes (50.0%), by holding 50 where full copies would take 100
      A  10 bytes  2 fragments  0 full copies
      B  10 bytes  2 fragments  0 full copies
      C  10 bytes  2 fragments  0 full copies
      D  10 bytes  2 fragments  0 full copies
      E  10 bytes  2 fragments  0 full copies

    Audit: no rule was broken

    """)
}
