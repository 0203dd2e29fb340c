// These tests run the real main on a simulated machine. They cover the examples, the options and
// `stress`. Those of what a script does are in cases/, by subject.
import server/scenarios { CommandResult, run_command }
import ./cases/helpers { play_lines, refused }

const readme: [u8] = embed "../README.md"
const first_bid: [u8] = embed "../examples/first-bid.txt"
const site_visit: [u8] = embed "../examples/site-visit.txt"

// Runs one command on a new machine that has these files.
pub fn run_tool(arguments: Str, input: Str = "", files: [(Str, [u8])] = []) -> CommandResult {
  var outcome = CommandResult {}
  scenarios.run(main, autostart: false, files: files, () => {
    outcome = run_command(arguments, input)
  })

  outcome
}

// Whether README.md has just these lines as one indented block.
fn readme_shows(text: Str) -> Bool {
  block = text.lines().map(line => if line.is_empty() { "" } else { "    {line}" }).join("\n")
  readme.contains("\n\n{block}\n\n")
}

test "the example in README.md runs as shown" with scenarios {
  outcome = run_tool("play examples/first-bid.txt", files: [("examples/first-bid.txt", first_bid)])
  expect outcome.exit_code == 0 and outcome.stderr == ""
  expect readme_shows(first_bid.utf8_lossy()) and readme_shows(outcome.stdout)
}

fn play_site_visit(options: Str) -> CommandResult {
  run_tool("play visit.txt {options}", files: [("visit.txt", site_visit)])
}

const after_the_visit = """
  ann, bob, cy:
    @ann.1  length  north-wall       13  conflict: ann 13, bob 12.75
    @ann.2  area    slab             80
    @ann.3  count   windows           9
    @bob.1  area    roof           95.2
    @cy.1   count   doors       removed  set aside: cy 7
    totals: length 13, area 175.2, count 9

  """

test "the site visit ends the same way on any network" with scenarios {
  options = each("", "--seed 2", "--loss 100", "--repeat 100 --delay 4294967295", "--keep 0")
  outcome = play_site_visit(options)
  expect outcome.exit_code == 0 and outcome.stdout.ends_with(after_the_visit)
}

test "a seed repeats a run, and the trace shows the repair" with scenarios {
  trace = play_site_visit("--trace").stdout
  expect trace.contains("bob -> ann: found a gap") and trace.contains("ann -> bob: full copy")
  expect play_site_visit("--trace").stdout == trace
  expect play_site_visit("--trace --seed 2").stdout != trace
}

test "a file can have a byte order mark, CR LF, tabs and comments" with scenarios {
  script = "\u{feff}# Ground floor\r\nlaptops ann bob\r\n\r\n  ann:\tadd length rebar#4 12.500\r\n"
    + "bob: add area slab 0.005\r\n  # bob: remove slab\r\nsettle\r\nshow"
  stdout = """
    ann, bob:
      @ann.1  length  rebar#4   12.5
      @bob.1  area    slab     0.005
      totals: length 12.5, area 0.005, count 0

    """

  expect run_tool("play bid.txt", files: [("bid.txt", script)]) == CommandResult { stdout }
}

test "a wrong option or an unreadable script exits with 2" with scenarios {
  expect run_tool("play x")
    == CommandResult { exit_code: 2, stderr: "takeoff: \"x\": no such file or folder\n" }
  expect play_site_visit(each("--loss 101", "--delay 0", "--keep -1")).exit_code == 2
}

test "each option reaches the simulation" with scenarios {
  var network = Network(3, 2, Faults { loss: 30, repeat: 5, max_delay: 4 }, 7)
  _ = stress.run(edit network, Workload { edits: 200, crashes: 2, outages: 6 }, 7, _ => {})
  traffic = report.traffic(network)
  options = "--seed 7 --loss 30 --repeat 5 --delay 4 --keep 2"
  outcome = run_tool("stress {options} --laptops 3 --edits 200 --crashes 2 --outages 6")
  expect outcome.exit_code == 0 and outcome.stdout.starts_with("{traffic}\n")
}

test "stress refuses a 101st laptop" with scenarios {
  expect run_tool("stress --laptops 101 --edits 0") == CommandResult {
    exit_code: 2,
    stderr: "takeoff: --laptops must be at most 100 (see --help)\n",
  }
}

fn laptop_names(count: Size) -> List<Text> { List.filled_by(count, at => "p{at + 1}") }

test "a script can name 100 laptops, and no more" with scenarios {
  names = laptop_names(100)
  laptops = names.join(" ")
  expect play_lines("p100: add count doors 4; settle; show\n", laptops) == CommandResult {
    stdout: """
      {names.join(", ")}:
        @p100.1  count  doors  4
        totals: length 0, area 0, count 4

      """,
  }

  expect play_lines("show\n", laptops: "{laptops} p101")
    == refused("line 1: a takeoff has at most 100 laptops")
}

test "the help gives the limit, as does a refusal of far too many laptops" with scenarios {
  for count in [60_000, 99_999_999_999] {
    expect run_tool("stress --laptops {count}") == run_tool("stress --laptops 101")
  }

  expect run_tool("--help").stdout.contains("up to {max_laptops} estimators' laptops")
  expect run_tool("stress --help").stdout.contains("laptops there are (1 to 100)")
}

test "a seed gives a known stress run" with scenarios {
  stdout = """
    ticks: 493
    sent: ranges 457, acknowledgments 270, repair requests 40, full copies 32
    faults: lost 290, repeated 44, crashes 11
    totals: length 893.371, area 2044.47, count 1064
    every laptop has just what was entered

    """

  expect run_tool("stress --seed 7 --laptops 3 --edits 400") == CommandResult { stdout }
}

test "a stress run reports its traffic and its audit" with scenarios {
  expect run_tool("stress --edits 50").stdout.ends_with("has just what was entered\n")
  expect run_tool("stress --edits 0") == CommandResult {
    stdout: """
      ticks: 0
      sent: ranges 0, acknowledgments 0, repair requests 0, full copies 0
      faults: lost 0, repeated 0, crashes 0
      totals: length 0, area 0, count 0
      every laptop has just what was entered

      """,
  }

  expect run_tool("stress --laptops 0").exit_code == 2
}

// Correct laptops never fail the audit, so this one is given an item behind the audit's back.
fn fail_an_audit() -> u8 {
  var network = Network(1, 100, Faults { loss: 0, repeat: 0, max_delay: 1 }, 1)
  _ = network.enter(0, :add("wall", :length, 10)) catch _ { panic("any laptop can add a wall") }
  print_verdict(Audit(), network)
}

test "a failed audit exits with 1, and prints no totals or word of success" with scenarios {
  scenarios.run(fail_an_audit, autostart: false, () => {
    expect run_command("stress") == CommandResult {
      exit_code: 1,
      stdout: """
        ticks: 0
        sent: ranges 0, acknowledgments 0, repair requests 0, full copies 0
        faults: lost 0, repeated 0, crashes 0

        """,
      stderr: "takeoff: an item is missing, or is there more than once\n",
    }
  })
}
