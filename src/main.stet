// The command, which drives the nodes on a simulated network.
import cli
import io
import system
import ./audit { Audit }
import ./network { Delay, Event, Faults, Network, Percent, max_laptops }
import ./playback
import ./report
import ./script { Mistake }
import ./stress { Workload }

// Simulates up to 100 estimators' laptops that keep one takeoff in step over a bad network.
data Options {
  seed: Int = 1,         // the same seed repeats a run
  loss: Percent = 20,    // the percentage of messages that are lost
  repeat: Percent = 10,  // the percentage of messages that arrive twice
  delay: Delay = 8,      // the most ticks that a message takes
  keep: Size = 100,      // the most changes that a laptop keeps for its peers
  trace: Bool,           // print every message
  command: Command,
}

type Command =
  | play(script: cli.FileOrDash)  // play a script, from a file or from - for standard input
  | stress(Stress)                // make random edits, and check what every laptop ends with

type LaptopCount = Int where it >= 1, "has to be at least 1", it <= max_laptops

data Stress {
  laptops: LaptopCount = 4,  // how many laptops there are
  edits: Size = 1000,        // how many edits they make in all
  crashes: Percent = 1,      // the percent chance in each tick that a laptop crashes
  outages: Percent = 1,      // the percent chance in each tick that a laptop goes offline
}

Options is cli.Cli { command as "COMMAND" }

const exit_failed = 1
const exit_unreadable = 2

fn Options.network(self, laptop_count: Size) -> Network {
  proved require laptop_count <= max_laptops

  faults = Faults { loss: @loss, repeat: @repeat, max_delay: @delay }
  Network(laptop_count, @keep, faults, @seed)
}

fn Options.watch(self, names: [Text], event: Event) {
  if @trace { Console.print(report.event(names, event)) }
}

fn play(options: Options, text: Str) {
  parsed = script.parse(text)
  playback.play(
    parsed,
    options.network(parsed.names.size),
    listing => Console.print(listing),
    event => options.watch(parsed.names, event),
  )
}

fn play_file(options: Options, file: cli.FileOrDash) -> u8 {
  bytes = io.reader_or_stdin(file.path()).read_all() catch e {
    return report_error(exit_unreadable, "{e}")
  }

  text = bytes.utf8() else return report_error(exit_unreadable, "the script isn't UTF-8")
  play(options, text.trim_prefix("\u{feff}")) catch Mistake { line_number, message } {
    return report_error(exit_failed, "line {line_number}: {message}")
  }

  0
}

fn run_stress(options: Options, settings: Stress) -> u8 {
  claim (result == 0) == (Audit.check returned _)

  names = List.filled_by(settings.laptops, id => "laptop{id + 1}")
  workload = Workload {
    edits: settings.edits,
    crashes: settings.crashes,
    outages: settings.outages,
  }

  var network = options.network(names.size)
  audit = stress.run(edit network, workload, options.seed, event => options.watch(names, event))
  print_verdict(audit, network)
}

fn print_verdict(audit: Audit, network: Network) -> u8 {
  Console.print(report.traffic(network))
  audit.check(network) catch violation { return report_error(exit_failed, violation.message) }

  Console.print(report.totals(network.cluster.nodes[0].saved.takeoff))
  Console.print("every laptop has just what was entered")
  0
}

fn report_error(exit_code: u8, message: Str) -> u8 {
  io.report(exit_code, "takeoff: {system.unquoted_line(message)}")
}

fn main() -> u8 {
  options = cli.read<Options>("takeoff") catch e { return cli.report(e) }
  match options.command {
    :play(file) => play_file(options, file)
    :stress(settings) => run_stress(options, settings)
  }
}
