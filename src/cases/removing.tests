// Removing an item, and dismissing what's set aside on it.
import server/scenarios { CommandResult }
import ./helpers { play_lines, refused, separate_first, several_walls, wall_set_aside }

test "removing an item again dismisses what was set aside" with scenarios {
  clash = "ann: add count x 1; settle; ann: remove x; bob: correct x 2; settle"
  expect play_lines("{clash}; bob: remove x; settle; show")
    == CommandResult { stdout: "ann, bob:\n  totals: length 0, area 0, count 0\n" }
}

test "remove doesn't choose between a wall that's set aside and one that's counted" with scenarios {
  both = "{wall_set_aside}; ann: add length wall 14; settle"
  stdout = """
    ann, bob:
      @ann.1  length  wall  removed  set aside: bob 12
      @ann.2  length  wall       14
      totals: length 14, area 0, count 0

    """

  expect play_lines("{both}; show; bob: remove wall; show")
    == refused("line 10: {several_walls}: @ann.1, @ann.2", stdout)

  dismissed = "{both}; bob: correct wall 15; bob: remove @ann.1; settle; show"
  expect play_lines("{dismissed}; ann: remove wall; settle; show") == CommandResult {
    stdout: """
      ann, bob:
        @ann.2  length  wall  15
        totals: length 15, area 0, count 0
      ann, bob:
        totals: length 0, area 0, count 0

      """,
  }
}

test "a wall that's no longer listed isn't a choice" with scenarios {
  gone = "ann: add length wall 9; ann: remove wall"
  expect play_lines("{gone}; {wall_set_aside}; show; bob: remove wall; settle; show")
    == CommandResult {
      stdout: """
        ann, bob:
          @ann.2  length  wall  removed  set aside: bob 12
          totals: length 0, area 0, count 0
        ann, bob:
          totals: length 0, area 0, count 0

        """,
    }

  expect play_lines("{gone}; {gone}; ann: " + each("remove wall", "correct wall 1"))
    == refused("line 6: that item was removed")
}

test "a late correction makes a removed wall a choice again" with scenarios {
  away = "ann: add length wall 10; settle; bob: offline; bob: correct wall 12"
  meanwhile = "ann: remove wall; ann: add length wall 13; ann: remove wall; ann: add length wall 14"
  stdout = """
    ann, bob:
      @ann.1  length  wall  removed  set aside: bob 12
      @ann.3  length  wall       14
      totals: length 14, area 0, count 0

    """

  expect play_lines("{away}; {meanwhile}; bob: online; settle; show; ann: remove wall")
    == refused("line 13: {several_walls}: @ann.1, @ann.3", stdout)
}

test "a late correction can also come in a full copy, while the faults go on" with scenarios {
  // With no log, every change takes a full copy.
  unsent = "ann: add length wall 10; settle; bob: correct wall 12"
  meanwhile = "ann: remove wall; ann: add length wall 13; ann: remove wall"
  lines = "{unsent}; {meanwhile}; run 200; ann: add length wall 14; ann: remove wall"
  expect play_lines(lines, options: "--keep 0")
    == refused("line 10: {several_walls}: @ann.1, @ann.3")
}

test "remove doesn't prefer my item, whichever is counted or set aside" with scenarios {
  both = "{wall_set_aside}; bob: add length wall 14; settle"
  expect play_lines("{both}; " + each("ann", "bob") + ": remove wall")
    == refused("line 9: {several_walls}: @ann.1, @bob.1")
}

test "a name that a combined item shares with another is refused with the rows' ids"
    with scenarios {
  script = """
    ann: add length north-wall 12
    bob: add length wall 12
    settle
    ann: combine north-wall wall
    bob: add length wall 30
    settle
    show
    ann: remove wall
    """

  stdout = """
    ann, bob:
      @ann.1  length  north-wall  12  combined with @bob.1 wall; same name as another item
      @bob.2  length  wall        30  same name as another item
      totals: length 42, area 0, count 0

    """

  expect play_lines(script) == refused("line 9: {several_walls}: @ann.1, @bob.2", stdout)
}

test "removing my duplicate doesn't take the wall that it was combined with" with scenarios {
  stdout = """
    ann, bob:
      @ann.1  length  wall  12  combined with @bob.1 wall-N
      totals: length 12, area 0, count 0

    """

  walls = "ann: add length wall 12; bob: add length wall-N 12; settle"
  word = each("wall-N", "wall", "@bob.1", "@ann.1")
  expect play_lines("{walls}; ann: combine wall wall-N; settle; show; bob: remove {word}")
    == refused("line 8: {separate_first}: @ann.1, @bob.1", stdout)
}

test "a part can only be removed on a laptop that knows it was separated" with scenarios {
  stdout = """
    ann:
      @ann.1  length  wall  30  conflict: ann 12, bob 30; combined with @bob.1 wall
      totals: length 30, area 0, count 0
    bob:
      @bob.1  length  wall  30
      totals: length 30, area 0, count 0

    """

  walls = "ann: add length wall 12; bob: add length wall 30; settle"
  separated = "{walls}; ann: combine wall @bob.1; settle; bob: separate wall"
  expect play_lines("{separated}; bob: remove @ann.1; show; ann: remove @bob.1")
    == refused("line 10: {separate_first}: @ann.1, @bob.1", stdout)
}

test "what's set aside on a removed part is listed and dismissed by itself" with scenarios {
  script = """
    ann: add count doors 6
    bob: add count doors 7
    settle
    ann: combine @ann.1 @bob.1
    ann: correct doors 8
    bob: remove @bob.1
    settle
    show
    bob: remove @bob.1
    settle
    show
    ann: separate doors
    """

  stdout = """
    ann, bob:
      @ann.1  count  doors        8
      @bob.1  count  doors  removed  set aside: ann 8
      totals: length 0, area 0, count 8
    ann, bob:
      @ann.1  count  doors  8
      totals: length 0, area 0, count 8

    """

  expect play_lines(script) == refused("line 13: that item isn't combined", stdout)
}
