// The command, which runs a simulated cluster through failures and prints what came of it.
import cli
import io
import ./report
import ./script
import ./simulation { Simulation }
import ./steps { Step }

// Simulates five servers that replicate city model tiles as coded fragments.
data Options {
  seed: Int = 1,  // chooses the delays, the timeouts and the generated tiles
  quiet: Bool,    // print the report without the timeline
  command: Command,
}

type Command =
  | play(script: cli.FileOrDash)  // follow a script of updates and failures

Options is cli.Cli {
  seed as "--seed N", quiet as "-q --quiet", command as "COMMAND"
}

const broken_rule_code = 1
const bad_input_code = 2

fn read_script(file: cli.FileOrDash) -> List<Step> {
  bytes = io.reader_or_stdin(file.path()).read_all()
  script.parse(bytes.utf8() else fail NotUtf8 {})
}

type NotUtf8 {}

fn print_timeline(edit simulation: Simulation, options: Options) {
  for line in simulation.take_timeline() {
    if not options.quiet { Console.print(line) }
  }
}

fn simulate_steps(steps: [Step], options: Options) -> u8 {
  var simulation = Simulation.new(options.seed)
  for step in steps {
    simulation.perform(step)
    print_timeline(edit simulation, options)
  }

  summary = report.conclude(edit simulation)
  print_timeline(edit simulation, options)
  if not options.quiet { Console.print("") }
  Console.print(summary.trim_end())
  if simulation.cluster.audit.violations.is_empty() { 0 } else { broken_rule_code }
}

fn main() -> u8 {
  options = cli.read<Options>("fragments") catch e { return cli.report(e) }
  steps = match options.command {
    :play(file) => read_script(file) catch e {
      return match e {
        io.Error(reason) => io.report(bad_input_code, "fragments: {reason}")
        NotUtf8(_) => io.report(bad_input_code, "fragments: the script isn't UTF-8")
        script.ScriptError(mistake) => io.report(
          bad_input_code,
          "fragments: line {mistake.line_number}: {mistake.problem.message}",
        )
      }
    }
  }

  simulate_steps(steps, options)
}
