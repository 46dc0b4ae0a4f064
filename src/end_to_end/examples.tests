// The scripts in examples/ show what their comments say.
import server/scenarios { run_command, write_file }
import /src/main { with_tool }

const outage: [u8] = embed "../../examples/outage.txt"

test "outage.txt's timeline has a switch to full copies, a rebuild and a discard" with scenarios {
  with_tool(() => {
    // The tiles are made smaller, which changes nothing in the timeline but their sizes.
    write_file("outage", outage.replace("MB", ""))
    lines = run_command("play outage").stdout
      .lines()
      .filter_map(line => { line.cut_text("s  ").1.map(event => "{event}") })
    positions = [
      "A acknowledges hall#1, held whole on A and in fragments on B C D E",
      "A has too few servers keeping up, and switches to full copies",
      "A acknowledges dock#1, held whole on A B C",
      "A has enough servers keeping up, and switches back to fragments",
      "B rebuilds hall#2 from two fragments",
      "B commits hall#2, held whole on A B and in fragments on C D E",
      "C discards street#2, which replies prove was never committed",
    ].map(event => lines.find(event) else panic("the timeline lacks: {event}"))
    expect positions.is_sorted()
  })
}

const revived: [u8] = embed "../../examples/revived.txt"

test "revived.txt has an update that's discarded and then committed" with scenarios {
  with_tool(() => {
    write_file("revived", revived)
    printed = run_command("play revived").stdout
    (_, later) = printed.cut_text("B discards hall#1")
    expect later is some(rest) and rest.contains("A commits hall#1")
  })
}
