// These tests run the real main on a simulated machine.
import server/scenarios { CommandResult, run_command }

const site_visit: [u8] = embed "../examples/site-visit.txt"

// Runs one command on a new machine, which has the example as visit.txt.
fn run_tool(arguments: Str, input: Str = "") -> CommandResult {
  var outcome = CommandResult {}
  scenarios.run(main, autostart: false, files: [("visit.txt", site_visit)], () => {
    outcome = run_command(arguments, input)
  })

  outcome
}

// Plays a script. Its `laptops` line comes first, so `lines` start at line 2. They're separated by
// line breaks, or by "; ".
fn play_lines(lines: Str, laptops: Str = "ann bob", options: Str = "") -> CommandResult {
  run_tool("play - {options}", input: "laptops {laptops}\n" + lines.replace("; ", "\n"))
}

// How a script ends if it stops at a mistake, having printed `stdout`.
fn refused(message: Str, stdout: Str = "") -> CommandResult {
  CommandResult { exit_code: 1, stdout, stderr: "takeoff: {message}\n" }
}

const after_the_visit = """
  ann, bob, cy:
    @ann.1  length  north-wall       13  conflict: ann 13, bob 12.75
    @ann.2  area    slab             80
    @ann.3  count   windows           9
    @bob.1  area    roof           95.2
    @cy.1   count   doors       removed  set aside: cy 7
    totals: length 13, area 175.2, count 9

  """

test "the site visit ends the same way on any network" with scenarios {
  options = each("", "--seed 2", "--loss 100", "--repeat 100 --delay 4294967295", "--keep 0")
  outcome = run_tool("play visit.txt {options}")
  expect outcome.exit_code == 0 and outcome.stdout.ends_with(after_the_visit)
}

test "a seed repeats a run, and the trace shows the repair" with scenarios {
  trace = run_tool("play visit.txt --trace").stdout
  expect trace.contains("bob -> ann: found a gap") and trace.contains("ann -> bob: full copy")
  expect run_tool("play visit.txt --trace").stdout == trace
  expect run_tool("play visit.txt --trace --seed 2").stdout != trace
}

test "a correction goes to the item that's counted, and an id tells namesakes apart"
    with scenarios {
  again = "ann: add count x 1; ann: remove x; ann: add count x 2; ann: correct x 3; settle; show"
  expect play_lines(again).stdout.ends_with("count 3\n")

  twins = "ann: add count x 1; bob: add count x 2; settle"
  expect play_lines("{twins}; ann: remove @bob.1; show").stdout.contains("count 1\n")
  expect play_lines("{twins}; ann: remove x")
    == refused("line 5: several items are called x, so use one of their ids: @ann.1, @bob.1")
}

test "removing an item again dismisses what was set aside" with scenarios {
  clash = "ann: add count x 1; settle; ann: remove x; bob: correct x 2; settle"
  expect play_lines("{clash}; bob: remove x; settle; show")
    == CommandResult { stdout: "ann, bob:\n  totals: length 0, area 0, count 0\n" }
}

// Ann removes a wall while Bob corrects it, so his 12 is set aside.
const wall_set_aside =
  "ann: add length wall 10; settle; ann: remove wall; bob: correct wall 12; settle"

const several_walls = "several items are called wall, so use one of their ids"

test "remove doesn't choose between a wall that's set aside and one that's counted" with scenarios {
  both = "{wall_set_aside}; ann: add length wall 14; settle"
  stdout = """
    ann, bob:
      @ann.1  length  wall  removed  set aside: bob 12
      @ann.2  length  wall       14
      totals: length 14, area 0, count 0

    """

  expect play_lines("{both}; show; bob: remove wall; show")
    == refused("line 10: {several_walls}: @ann.1, @ann.2", stdout)

  dismissed = "{both}; bob: correct wall 15; bob: remove @ann.1; settle; show"
  expect play_lines("{dismissed}; ann: remove wall; settle; show") == CommandResult {
    stdout: """
      ann, bob:
        @ann.2  length  wall  15
        totals: length 15, area 0, count 0
      ann, bob:
        totals: length 0, area 0, count 0

      """,
  }
}

test "a wall that's no longer listed isn't a choice" with scenarios {
  gone = "ann: add length wall 9; ann: remove wall"
  expect play_lines("{gone}; {wall_set_aside}; show; bob: remove wall; settle; show")
    == CommandResult {
      stdout: """
        ann, bob:
          @ann.2  length  wall  removed  set aside: bob 12
          totals: length 0, area 0, count 0
        ann, bob:
          totals: length 0, area 0, count 0

        """,
    }

  expect play_lines("{gone}; {gone}; ann: " + each("remove wall", "correct wall 1"))
    == refused("line 6: that item was removed")
}

test "a late correction makes a removed wall a choice again" with scenarios {
  away = "ann: add length wall 10; settle; bob: offline; bob: correct wall 12"
  meanwhile = "ann: remove wall; ann: add length wall 13; ann: remove wall; ann: add length wall 14"
  stdout = """
    ann, bob:
      @ann.1  length  wall  removed  set aside: bob 12
      @ann.3  length  wall       14
      totals: length 14, area 0, count 0

    """

  expect play_lines("{away}; {meanwhile}; bob: online; settle; show; ann: remove wall")
    == refused("line 13: {several_walls}: @ann.1, @ann.3", stdout)
}

test "a late correction can also come in a full copy, while the faults go on" with scenarios {
  // With no log, every change takes a full copy.
  unsent = "ann: add length wall 10; settle; bob: correct wall 12"
  meanwhile = "ann: remove wall; ann: add length wall 13; ann: remove wall"
  lines = "{unsent}; {meanwhile}; run 200; ann: add length wall 14; ann: remove wall"
  expect play_lines(lines, options: "--keep 0")
    == refused("line 10: {several_walls}: @ann.1, @ann.3")
}

test "two walls are combined, and a correction settles their conflict" with scenarios {
  script = """
    ann: add length north-wall 12.5
    bob: add length wall-N 12.4
    settle
    bob: combine wall-N north-wall
    settle
    show
    ann: correct wall-N 12.45
    settle
    show
    bob: combine @ann.1 @bob.1
    """

  stdout = """
    ann, bob:
      @ann.1  length  north-wall  12.5  conflict: ann 12.5, bob 12.4; combined with @bob.1 wall-N
      totals: length 12.5, area 0, count 0
    ann, bob:
      @ann.1  length  north-wall  12.45  combined with @bob.1 wall-N
      totals: length 12.45, area 0, count 0

    """

  expect play_lines(script) == refused("line 11: those are already one item", stdout)
}

test "ties that were made at once, offline and before a crash make one item" with scenarios {
  script = """
    ann: add area slab 80
    bob: add area slab 82
    cy: add area slab 90
    settle
    ann: offline
    ann: combine @ann.1 @bob.1
    ann: crash
    bob: combine @bob.1 @cy.1
    cy: correct @cy.1 79
    cy: combine @cy.1 @ann.1
    settle
    ann: restart
    ann: online
    settle
    show
    """

  stdout = """
    ann, bob, cy:
      @ann.1  area  slab  79  conflict: ann 80, bob 82, cy 79; combined with @bob.1 slab, @cy.1 slab
      totals: length 0, area 79, count 0

    """

  expect play_lines(script, laptops: "ann bob cy", options: "--keep 0") == CommandResult { stdout }
}

test "two walls that are tied to a removed one are one item" with scenarios {
  script = """
    ann: add length wall 15
    bob: add length wall 12
    cy: add length wall 11
    settle
    bob: combine @bob.1 @ann.1
    cy: combine @cy.1 @ann.1
    ann: remove @ann.1
    settle
    show
    ann: remove wall
    settle
    show
    """

  stdout = """
    ann, bob, cy:
      @bob.1  length  wall  12  conflict: bob 12, cy 11; combined with @cy.1 wall
      totals: length 12, area 0, count 0

    """

  expect play_lines(script, laptops: "ann bob cy")
    == refused("line 11: {separate_first}: @bob.1, @cy.1", stdout)
}

test "what's set aside on a removed part is listed and dismissed by itself" with scenarios {
  script = """
    ann: add count doors 6
    bob: add count doors 7
    settle
    ann: combine @ann.1 @bob.1
    ann: correct doors 8
    bob: remove @bob.1
    settle
    show
    bob: remove @bob.1
    settle
    show
    ann: separate doors
    """

  stdout = """
    ann, bob:
      @ann.1  count  doors        8
      @bob.1  count  doors  removed  set aside: ann 8
      totals: length 0, area 0, count 8
    ann, bob:
      @ann.1  count  doors  8
      totals: length 0, area 0, count 8

    """

  expect play_lines(script) == refused("line 13: that item isn't combined", stdout)
}

test "separated parts count by themselves, and keep a correction that was made meanwhile"
    with scenarios {
  script = """
    ann: add area roof 95
    bob: add area canopy 20
    settle
    ann: combine roof canopy
    settle
    bob: separate canopy
    settle
    show
    ann: combine roof canopy
    ann: correct canopy 96
    settle
    bob: separate roof
    settle
    show
    """

  stdout = """
    ann, bob:
      @ann.1  area  roof    95
      @bob.1  area  canopy  20
      totals: length 0, area 115, count 0
    ann, bob:
      @ann.1  area  roof    96
      @bob.1  area  canopy  96
      totals: length 0, area 192, count 0

    """

  expect play_lines(script) == CommandResult { stdout }
}

test "separating leaves the ties that the laptop hadn't heard of" with scenarios {
  script = """
    ann: add length wall 10
    bob: add length wall 10
    settle
    bob: offline
    bob: combine @bob.1 @ann.1
    ann: combine @ann.1 @bob.1
    ann: separate wall
    bob: online
    settle
    show
    bob: add length kerb 9
    bob: combine kerb @bob.1
    ann: separate wall
    settle
    show
    """

  stdout = """
    ann, bob:
      @ann.1  length  wall  10  combined with @bob.1 wall
      totals: length 10, area 0, count 0
    ann, bob:
      @ann.1  length  wall  10  same name as another item
      @bob.1  length  wall  10  conflict: bob 9, bob 10; combined with @bob.2 kerb; same name as another item
      totals: length 20, area 0, count 0

    """

  expect play_lines(script) == CommandResult { stdout }
}

test "a name that a combined item shares with another is refused with the rows' ids"
    with scenarios {
  script = """
    ann: add length north-wall 12
    bob: add length wall 12
    settle
    ann: combine north-wall wall
    bob: add length wall 30
    settle
    show
    ann: remove wall
    """

  stdout = """
    ann, bob:
      @ann.1  length  north-wall  12  combined with @bob.1 wall; same name as another item
      @bob.2  length  wall        30  same name as another item
      totals: length 42, area 0, count 0

    """

  expect play_lines(script) == refused("line 9: {several_walls}: @ann.1, @bob.2", stdout)
}

test "items of different kinds can't be combined" with scenarios {
  script = """
    ann: add length wall 12
    ann: add area wall 36
    ann: combine @ann.1 @ann.2
    show
    """

  expect play_lines(script, laptops: "ann") == refused("line 4: those items are of different kinds")
}

test "combine and separate choose an item as correct does, from left to right" with scenarios {
  items = "{wall_set_aside}; ann: add length beam 1; ann: add length post 1; ann: add area post 1"
  (word, message) = each(
    ("wall", "that item was removed"),
    ("@ann.1", "that item was removed"),
    ("@bob.1", "this laptop doesn't have that item"),
    ("post", "several items are called post, so use one of their ids: @ann.3, @ann.4"),
  )
  line = each("separate {word}", "combine beam {word}", "combine {word} nothing")
  expect play_lines("{items}; ann: {line}") == refused("line 10: {message}")
}

test "a new tie goes to my part with the name, even if the name has one choice" with scenarios {
  // Ann's wall comes before Bob's in the report.
  walls = "ann: add length north 1; ann: add length wall 2; bob: add length wall 4; settle"
  combined = "ann: combine north @bob.1; ann: combine north @ann.2; settle"
  at_once = "bob: add length kerb 8; bob: combine kerb wall; ann: separate wall; settle"
  expect play_lines("{walls}; {combined}; {at_once}; show").stdout.lines()[3]
    == "  @bob.1  length  wall   8  conflict: bob 4, bob 8; combined with @bob.2 kerb; "
      + "same name as another item"
}

const several_doors = "several items are called doors, so use one of their ids"

test "a shared name means my own item" with scenarios {
  script = """
    ann: add count doors 6
    bob: add count doors 9
    settle
    ann: correct doors 7
    bob: correct doors 10
    settle
    show
    """

  stdout = """
    ann, bob:
      @ann.1  count  doors   7  same name as another item
      @bob.1  count  doors  10  same name as another item
      totals: length 0, area 0, count 17

    """

  expect play_lines(script) == CommandResult { stdout }
}

test "correcting a colleague's item doesn't make it mine" with scenarios {
  script = """
    ann: add count doors 6
    bob: add count doors 9
    settle
    cy: correct @bob.1 8
    settle
    show
    cy: correct doors 5
    """

  stdout = """
    ann, bob, cy:
      @ann.1  count  doors  6  same name as another item
      @bob.1  count  doors  8  same name as another item
      totals: length 0, area 0, count 14

    """

  expect play_lines(script, laptops: "ann bob cy")
    == refused("line 8: {several_doors}: @ann.1, @bob.1", stdout)
}

test "a name that two of my items have is refused with all of the ids" with scenarios {
  script = """
    ann: add length wall 1
    ann: add area wall 2
    bob: add length wall 3
    settle
    bob: correct wall 4.5
    settle
    show
    ann: correct wall 5
    """

  stdout = """
    ann, bob:
      @ann.1  length  wall    1  same name as another item
      @ann.2  area    wall    2
      @bob.1  length  wall  4.5  same name as another item
      totals: length 5.5, area 2, count 0

    """

  expect play_lines(script) == refused("line 9: {several_walls}: @ann.1, @ann.2, @bob.1", stdout)
}

test "my item is still mine after a restart, and once it's removed the name means a colleague's"
    with scenarios {
  script = """
    ann: add area slab 80
    bob: add area slab 40
    bob: add area slab 41
    settle
    ann: remove @bob.1
    settle
    bob: crash
    bob: restart
    bob: correct slab 42
    settle
    show
    bob: remove @bob.2
    bob: correct slab 81
    settle
    show
    """

  stdout = """
    ann, bob:
      @ann.1  area  slab  80  same name as another item
      @bob.2  area  slab  42  same name as another item
      totals: length 0, area 122, count 0
    ann, bob:
      @ann.1  area  slab  81
      totals: length 0, area 81, count 0

    """

  expect play_lines(script, options: "--keep 0") == CommandResult { stdout }
}

test "a combined item is mine if I added a part with the name" with scenarios {
  script = """
    ann: add length wall 12
    bob: add length wall 11
    cy: add length wall 30
    settle
    bob: combine wall @ann.1
    bob: correct wall 13
    settle
    show
    ann: separate wall
    ann: correct wall 14
    settle
    show
    """

  stdout = """
    ann, bob, cy:
      @ann.1  length  wall  13  combined with @bob.1 wall; same name as another item
      @cy.1   length  wall  30  same name as another item
      totals: length 43, area 0, count 0
    ann, bob, cy:
      @ann.1  length  wall  14  same name as another item
      @bob.1  length  wall  13  same name as another item
      @cy.1   length  wall  30  same name as another item
      totals: length 57, area 0, count 0

    """

  expect play_lines(script, laptops: "ann bob cy") == CommandResult { stdout }
}

test "a combined item isn't mine for a name that only a colleague's part has" with scenarios {
  script = """
    ann: add length north-wall 12
    bob: add length wall 12
    cy: add length wall 30
    settle
    ann: combine north-wall @bob.1
    settle
    bob: correct wall 13
    settle
    show
    ann: correct wall 14
    """

  stdout = """
    ann, bob, cy:
      @ann.1  length  north-wall  13  combined with @bob.1 wall; same name as another item
      @cy.1   length  wall        30  same name as another item
      totals: length 43, area 0, count 0

    """

  expect play_lines(script, laptops: "ann bob cy")
    == refused("line 11: {several_walls}: @ann.1, @cy.1", stdout)
}

test "combine with the same name twice doesn't prefer mine" with scenarios {
  script = """
    ann: add count doors 6
    bob: add count doors 9
    settle
    ann: combine doors doors
    """

  expect play_lines(script) == refused("line 5: {several_doors}: @ann.1, @bob.1")
}

test "my item's name and its id are already one item, but two shared names can be combined"
    with scenarios {
  walls = "ann: add length wall 1; bob: add length wall 2"
  both = "{walls}; ann: add length kerb 4; bob: add length kerb 8; settle"
  expect play_lines("{both}; bob: combine " + each("wall @bob.1", "@bob.1 wall"))
    == refused("line 7: those are already one item")
  expect play_lines("{both}; bob: combine wall kerb; settle; show").stdout.lines()[3]
    == "  @bob.1  length  wall  8  conflict: bob 2, bob 8; combined with @bob.2 kerb; "
      + "same name as another item"
}

test "a new tie to my combined item goes to my part, and not a colleague's" with scenarios {
  walls = "ann: add length wall 1; ann: add length wall 2; bob: add length wall 4; settle"
  combined = "bob: combine wall @ann.2; settle"
  at_once = "bob: add length kerb 8; bob: combine kerb wall; ann: separate @ann.2; settle"
  expect play_lines("{walls}; {combined}; {at_once}; show").stdout.lines()[3]
    == "  @bob.1  length  wall  8  conflict: bob 4, bob 8; combined with @bob.2 kerb; "
      + "same name as another item"
}

test "combining two of my items doesn't tie a colleague's" with scenarios {
  script = """
    ann: add count doors 6
    bob: add count doors 9
    bob: add count d2 9
    settle
    ann: combine doors @bob.1
    settle
    ann: separate doors
    bob: combine doors d2
    settle
    show
    bob: correct d2 10
    settle
    show
    """

  stdout = """
    ann, bob:
      @ann.1  count  doors  6  same name as another item
      @bob.1  count  doors  9  combined with @bob.2 d2; same name as another item
      totals: length 0, area 0, count 15
    ann, bob:
      @ann.1  count  doors   6  same name as another item
      @bob.1  count  doors  10  combined with @bob.2 d2; same name as another item
      totals: length 0, area 0, count 16

    """

  expect play_lines(script) == CommandResult { stdout }
}

test "if I added no part with the name, a new tie goes to the first that has it" with scenarios {
  script = """
    ann: add count doors 6
    bob: add count doors 9
    cy: add count d2 6
    settle
    ann: combine doors @bob.1
    settle
    ann: separate doors
    cy: combine d2 doors
    settle
    show
    """

  stdout = """
    ann, bob, cy:
      @ann.1  count  doors  6  combined with @cy.1 d2; same name as another item
      @bob.1  count  doors  9  same name as another item
      totals: length 0, area 0, count 15

    """

  expect play_lines(script, laptops: "ann bob cy") == CommandResult { stdout }
}

test "two of my walls that are combined are one choice" with scenarios {
  walls = "ann: add length wall 1; bob: add length wall 2; bob: add length wall 4; settle"
  expect play_lines("{walls}; bob: combine @bob.1 @bob.2; bob: correct wall 8; settle; show").stdout
    .ends_with("totals: length 9, area 0, count 0\n")
}

test "a combined item isn't mine through a part that was removed" with scenarios {
  walls = "ann: add length wall 1; bob: add length wall 2; bob: add length wall 4; settle"
  at_once = "bob: combine @bob.1 @ann.1; ann: remove @ann.1; settle"
  expect play_lines("{walls}; {at_once}; ann: correct wall 8")
    == refused("line 9: {several_walls}: @bob.1, @bob.2")
}

test "remove doesn't prefer my item, whichever is counted or set aside" with scenarios {
  both = "{wall_set_aside}; bob: add length wall 14; settle"
  expect play_lines("{both}; " + each("ann", "bob") + ": remove wall")
    == refused("line 9: {several_walls}: @ann.1, @bob.1")
}

const separate_first = "that item is combined, so separate it first"

test "removing my duplicate doesn't take the wall that it was combined with" with scenarios {
  stdout = """
    ann, bob:
      @ann.1  length  wall  12  combined with @bob.1 wall-N
      totals: length 12, area 0, count 0

    """

  walls = "ann: add length wall 12; bob: add length wall-N 12; settle"
  word = each("wall-N", "wall", "@bob.1", "@ann.1")
  expect play_lines("{walls}; ann: combine wall wall-N; settle; show; bob: remove {word}")
    == refused("line 8: {separate_first}: @ann.1, @bob.1", stdout)
}

test "a part can only be removed on a laptop that knows it was separated" with scenarios {
  stdout = """
    ann:
      @ann.1  length  wall  30  conflict: ann 12, bob 30; combined with @bob.1 wall
      totals: length 30, area 0, count 0
    bob:
      @bob.1  length  wall  30
      totals: length 30, area 0, count 0

    """

  walls = "ann: add length wall 12; bob: add length wall 30; settle"
  separated = "{walls}; ann: combine wall @bob.1; settle; bob: separate wall"
  expect play_lines("{separated}; bob: remove @ann.1; show; ann: remove @bob.1")
    == refused("line 10: {separate_first}: @ann.1, @bob.1", stdout)
}

test "a name that looks like mine doesn't reach a colleague's item" with scenarios {
  (mine, theirs) = each(("Doors", "doors"), ("wall\u{a0}", "wall"), ("cafe\u{301}", "caf\u{e9}"))
  line = each("remove {theirs}", "correct {theirs} 7", "combine {mine} {theirs}")
  expect play_lines("ann: add count {mine} 6; bob: add count {theirs} 9; settle; ann: {line}")
    == refused("line 5: several items are called {theirs}, so use one of their ids: @ann.1, @bob.1")
}

test "a like name only stops the estimator whose item has it" with scenarios {
  script = """
    ann: add count Doors 6
    bob: add count doors 9
    settle
    ann: correct Doors 7
    cy: correct doors 8
    settle
    show
    ann: correct doors 5
    """

  stdout = """
    ann, bob, cy:
      @ann.1  count  Doors  7  same name as another item
      @bob.1  count  doors  8  same name as another item
      totals: length 0, area 0, count 15

    """

  expect play_lines(script, laptops: "ann bob cy")
    == refused("line 9: {several_doors}: @ann.1, @bob.1", stdout)
}

test "remove gives the ids of the items with like names, whatever their kinds" with scenarios {
  script = """
    ann: add area cafe\u{301} 5
    bob: add area caf\u{e9} 9
    cy: add length caf\u{e9}\u{a0} 4
    settle
    bob: remove caf\u{e9}
    """

  ids = "@ann.1, @bob.1, @cy.1"
  expect play_lines(script, laptops: "ann bob cy")
    == refused("line 6: several items are called caf\u{e9}, so use one of their ids: {ids}")
}

test "a like name that's set aside stops a removal, but not a correction" with scenarios {
  stdout = """
    ann, bob:
      @ann.1  length  Wall  removed  set aside: bob 11
      @bob.1  length  wall       31
      totals: length 31, area 0, count 0

    """

  walls = "ann: add length Wall 10; bob: add length wall 30; settle"
  at_once = "ann: remove @ann.1; bob: correct @ann.1 11; settle"
  expect play_lines("{walls}; {at_once}; ann: correct wall 31; settle; show; bob: remove wall")
    == refused("line 11: {several_walls}: @ann.1, @bob.1", stdout)
}

test "a name still only means an item with just that spelling" with scenarios {
  script = """
    ann: add count W1 2
    ann: add count w1 3
    ann: correct w1 4
    show
    ann: combine W1 w1
    ann: separate w1
    ann: remove @ann.1
    ann: remove w1
    ann: add count D1 5
    show
    ann: correct d1 6
    """

  stdout = """
    ann:
      @ann.1  count  W1  2  same name as another item
      @ann.2  count  w1  4  same name as another item
      totals: length 0, area 0, count 6
    ann:
      @ann.3  count  D1  5
      totals: length 0, area 0, count 5

    """

  expect play_lines(script, laptops: "ann")
    == refused("line 12: this laptop doesn't have that item", stdout)
}

test "a like name reaches a colleague's part of my item, unless I have a separate one too"
    with scenarios {
  one = "ann: add count Doors 6; bob: add count doors 9; settle; ann: combine Doors @bob.1"
  expect play_lines("{one}; ann: correct doors 7; settle; show").stdout.ends_with("count 7\n")
  expect play_lines("{one}; ann: remove doors")
    == refused("line 6: {separate_first}: @ann.1, @bob.1")

  line = each("correct doors 7", "separate doors", "remove doors")
  expect play_lines("{one}; ann: add area DOORS 1; ann: {line}")
    == refused("line 7: {several_doors}: @ann.1, @ann.2")
}

test "a step that can't be taken stops the script" with scenarios {
  expect play_lines("ann: add area x 1; bob: remove x; show")
    == refused("line 3: this laptop doesn't have that item")
  expect play_lines("ann: remove x") == refused("line 2: this laptop doesn't have that item")
  expect play_lines("ann: add area x 1; ann: remove x; ann: correct x 2")
    == refused("line 4: that item was removed")
  expect play_lines("ann: add count x 1.5") == refused("line 2: a count has to be a whole number")
  expect play_lines("ann: crash; ann: " + each("add area x 1", "crash"))
    == refused("line 3: ann has crashed, and needs a restart")
  expect play_lines("ann: restart") == refused("line 2: ann hasn't crashed")
  expect play_lines("show; cy: crash") == refused("line 3: no laptop is called cy")
}

test "a wrong option or an unreadable script exits with 2" with scenarios {
  expect run_tool("play x")
    == CommandResult { exit_code: 2, stderr: "takeoff: \"x\": no such file or folder\n" }
  expect run_tool("play visit.txt " + each("--loss 101", "--delay 0", "--keep -1")).exit_code == 2
}

test "a stress run reports its traffic and its audit" with scenarios {
  expect run_tool("stress --edits 50").stdout.ends_with("has just what was entered\n")
  expect run_tool("stress --edits 0") == CommandResult {
    stdout: """
      ticks: 0
      sent: ranges 0, acknowledgments 0, repair requests 0, full copies 0
      faults: lost 0, repeated 0, crashes 0
      totals: length 0, area 0, count 0
      every laptop has just what was entered

      """,
  }

  expect run_tool("stress --laptops 0").exit_code == 2
}

fn laptop_names(count: Size) -> List<Text> { List.filled_by(count, at => "p{at + 1}") }

test "stress refuses a 101st laptop" with scenarios {
  expect run_tool("stress --laptops 101 --edits 0") == CommandResult {
    exit_code: 2,
    stderr: "takeoff: --laptops must be at most 100 (see --help)\n",
  }
}

test "a script can name 100 laptops, and no more" with scenarios {
  names = laptop_names(100)
  laptops = names.join(" ")
  expect play_lines("p100: add count doors 4; settle; show\n", laptops) == CommandResult {
    stdout: """
      {names.join(", ")}:
        @p100.1  count  doors  4
        totals: length 0, area 0, count 4

      """,
  }

  expect play_lines("show\n", laptops: "{laptops} p101")
    == refused("line 1: a takeoff has at most 100 laptops")
}

test "the help gives the limit, as does a refusal of far too many laptops" with scenarios {
  for count in [60_000, 99_999_999_999] {
    expect run_tool("stress --laptops {count}") == run_tool("stress --laptops 101")
  }

  expect run_tool("--help").stdout.contains("up to {max_laptops} estimators' laptops")
  expect run_tool("stress --help").stdout.contains("laptops there are (1 to 100)")
}

// Correct laptops never fail the audit, so this one is given an item behind the audit's back.
fn fail_an_audit() -> u8 {
  var network = Network(1, 100, Faults { loss: 0, repeat: 0, max_delay: 1 }, 1)
  _ = network.enter(0, :add("wall", :length, 10)) catch _ { panic("any laptop can add a wall") }
  print_verdict(Audit(), network)
}

test "a failed audit exits with 1, and prints no totals or word of success" with scenarios {
  scenarios.run(fail_an_audit, autostart: false, () => {
    expect run_command("stress") == CommandResult {
      exit_code: 1,
      stdout: """
        ticks: 0
        sent: ranges 0, acknowledgments 0, repair requests 0, full copies 0
        faults: lost 0, repeated 0, crashes 0

        """,
      stderr: "takeoff: an item is missing, or is there more than once\n",
    }
  })
}

test "each option reaches the simulation" with scenarios {
  var network = Network(3, 2, Faults { loss: 30, repeat: 5, max_delay: 4 }, 7)
  _ = stress.run(edit network, Workload { edits: 200, crashes: 2, outages: 6 }, 7, _ => {})
  traffic = report.traffic(network)
  options = "--seed 7 --loss 30 --repeat 5 --delay 4 --keep 2"
  outcome = run_tool("stress {options} --laptops 3 --edits 200 --crashes 2 --outages 6")
  expect outcome.exit_code == 0 and outcome.stdout.starts_with("{traffic}\n")
}

test "run lets just that many ticks pass" with scenarios {
  // Ann's timer first runs out in tick 5, so her range arrives in tick 6.
  options = "--trace --loss 0 --delay 1"
  expect play_lines("ann: add count x 1; run 5", options: options).stdout == ""
  expect play_lines("ann: add count x 1; run 6", options: options).stdout
    == "tick 6: ann -> bob: range 1..1, 1 item (delivered)\n"
}

test "a laptop that restarts while it's offline stays offline" with scenarios {
  away = "ann: offline; ann: add count x 1; ann: crash; ann: restart; settle; show"
  expect play_lines(away).stdout == """
    ann (offline):
      @ann.1  count  x  1
      totals: length 0, area 0, count 1
    bob:
      totals: length 0, area 0, count 0

    """
}

test "a repeat isn't delivered again if the first copy never got there" with scenarios {
  script = "ann: add count x 1; run 5; bob: offline; run 1; bob: online; run 1"
  outcome = play_lines(script, options: "--trace --loss 0 --repeat 100 --delay 1")
  expect outcome.stdout.lines() == [
    "tick 6: ann -> bob: range 1..1, 1 item (not reachable)",
    "tick 7: ann -> bob: range 1..1, 1 item (delivered)",
  ]
}
