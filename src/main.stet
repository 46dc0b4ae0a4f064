// The command, which runs a simulated cluster through failures and prints what came of it.
import cli
import io
import ./network { Percent }
import ./report
import ./script
import ./simulation { Simulation }
import ./steps { Step }
import ./storm { Storm }

// Simulates five servers that replicate city model tiles as coded fragments.
data Options {
  seed: Int = 1,  // chooses the delays, the timeouts and the generated tiles
  quiet: Bool,    // print the report without the timeline
  command: Command,
}

type Command =
  | play(script: cli.FileOrDash)  // follow a script of updates and failures
  | storm(StormOptions)           // send updates through random failures

data StormOptions {
  updates: Size = 40,  // how many updates to send
  tile_size: TileSize = TileSize { bytes: 1_000_000 },  // such as 500KB or 4MiB
  noise: Percent = 5,  // the chance that a message is lost, that it's repeated and that it's late
  replacements: Size = 0,  // how many times to replace a server with a blank one
}

data TileSize { bytes: Size }

TileSize is Shown {
  fn text(self) -> Text { "{@bytes}" }
}

TileSize is FromText {
  misfit = "must be a size, such as 500KB or 4MiB"

  fn read(text: Str) -> TileSize? { TileSize { bytes: try script.parse_size(text) } }
}

StormOptions is cli.Cli {
  updates as "--updates N",
  tile_size as "--tile-size SIZE",
  noise as "--noise PERCENT",
  replacements as "--replacements N"
}

Options is cli.Cli {
  seed as "--seed N", quiet as "-q --quiet", command as "COMMAND"
}

const broken_rule_code = 1
const bad_input_code = 2

fn read_script(file: cli.FileOrDash) -> List<Step> {
  bytes = io.reader_or_stdin(file.path()).read_all()
  script.parse(bytes.utf8() else fail NotUtf8 {})
}

type NotUtf8 {}

fn print_timeline(edit simulation: Simulation, options: Options) {
  for line in simulation.take_timeline() {
    if not options.quiet { Console.print(line) }
  }
}

fn simulate_steps(edit simulation: Simulation, steps: [Step], options: Options) -> u8 {
  for step in steps {
    simulation.perform(step)
    print_timeline(edit simulation, options)
  }

  summary = report.conclude(edit simulation)
  print_timeline(edit simulation, options)
  if not options.quiet { Console.print("") }
  Console.print(summary.trim_end())
  if simulation.cluster.audit.violations.is_empty() { 0 } else { broken_rule_code }
}

fn main() -> u8 {
  options = cli.read<Options>("fragments") catch e { return cli.report(e) }
  steps = match options.command {
    :storm(storm) => Storm {
      updates: storm.updates,
      tile_size: storm.tile_size.bytes,
      noise: storm.noise,
      replacements: storm.replacements,
    }.steps(options.seed)
    :play(file) => read_script(file) catch e {
      return match e {
        io.Error(reason) => io.report(bad_input_code, "fragments: {reason}")
        NotUtf8(_) => io.report(bad_input_code, "fragments: the script isn't UTF-8")
        script.ScriptError(mistake) => io.report(
          bad_input_code,
          "fragments: line {mistake.line_number}: {mistake.problem.message}",
        )
      }
    }
  }

  var simulation = Simulation.new(options.seed)
  simulate_steps(edit simulation, steps, options)
}
