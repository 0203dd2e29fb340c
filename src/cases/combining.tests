// Combining items, and separating them again.
import server/scenarios { CommandResult }
import ./helpers { play_lines, refused, separate_first }

test "two walls are combined, and a correction settles their conflict" with scenarios {
  script = """
    ann: add length north-wall 12.5
    bob: add length wall-N 12.4
    settle
    bob: combine wall-N north-wall
    settle
    show
    ann: correct wall-N 12.45
    settle
    show
    bob: combine @ann.1 @bob.1
    """

  stdout = """
    ann, bob:
      @ann.1  length  north-wall  12.5  conflict: ann 12.5, bob 12.4; combined with @bob.1 wall-N
      totals: length 12.5, area 0, count 0
    ann, bob:
      @ann.1  length  north-wall  12.45  combined with @bob.1 wall-N
      totals: length 12.45, area 0, count 0

    """

  expect play_lines(script) == refused("line 11: those are already one item", stdout)
}

test "items of different kinds can't be combined" with scenarios {
  script = """
    ann: add length wall 12
    ann: add area wall 36
    ann: combine @ann.1 @ann.2
    show
    """

  expect play_lines(script, laptops: "ann") == refused("line 4: those items are of different kinds")
}

test "ties that were made at once, offline and before a crash make one item" with scenarios {
  script = """
    ann: add area slab 80
    bob: add area slab 82
    cy: add area slab 90
    settle
    ann: offline
    ann: combine @ann.1 @bob.1
    ann: crash
    bob: combine @bob.1 @cy.1
    cy: correct @cy.1 79
    cy: combine @cy.1 @ann.1
    settle
    ann: restart
    ann: online
    settle
    show
    """

  stdout = """
    ann, bob, cy:
      @ann.1  area  slab  79  conflict: ann 80, bob 82, cy 79; combined with @bob.1 slab, @cy.1 slab
      totals: length 0, area 79, count 0

    """

  expect play_lines(script, laptops: "ann bob cy", options: "--keep 0") == CommandResult { stdout }
}

test "two walls that are tied to a removed one are one item" with scenarios {
  script = """
    ann: add length wall 15
    bob: add length wall 12
    cy: add length wall 11
    settle
    bob: combine @bob.1 @ann.1
    cy: combine @cy.1 @ann.1
    ann: remove @ann.1
    settle
    show
    ann: remove wall
    settle
    show
    """

  stdout = """
    ann, bob, cy:
      @bob.1  length  wall  12  conflict: bob 12, cy 11; combined with @cy.1 wall
      totals: length 12, area 0, count 0

    """

  expect play_lines(script, laptops: "ann bob cy")
    == refused("line 11: {separate_first}: @bob.1, @cy.1", stdout)
}

test "separated parts count by themselves, and keep a correction that was made meanwhile"
    with scenarios {
  script = """
    ann: add area roof 95
    bob: add area canopy 20
    settle
    ann: combine roof canopy
    settle
    bob: separate canopy
    settle
    show
    ann: combine roof canopy
    ann: correct canopy 96
    settle
    bob: separate roof
    settle
    show
    """

  stdout = """
    ann, bob:
      @ann.1  area  roof    95
      @bob.1  area  canopy  20
      totals: length 0, area 115, count 0
    ann, bob:
      @ann.1  area  roof    96
      @bob.1  area  canopy  96
      totals: length 0, area 192, count 0

    """

  expect play_lines(script) == CommandResult { stdout }
}

test "separating leaves the ties that the laptop hadn't heard of" with scenarios {
  script = """
    ann: add length wall 10
    bob: add length wall 10
    settle
    bob: offline
    bob: combine @bob.1 @ann.1
    ann: combine @ann.1 @bob.1
    ann: separate wall
    bob: online
    settle
    show
    bob: add length kerb 9
    bob: combine kerb @bob.1
    ann: separate wall
    settle
    show
    """

  stdout = """
    ann, bob:
      @ann.1  length  wall  10  combined with @bob.1 wall
      totals: length 10, area 0, count 0
    ann, bob:
      @ann.1  length  wall  10  same name as another item
      @bob.1  length  wall  10  conflict: bob 9, bob 10; combined with @bob.2 kerb; same name as another item
      totals: length 20, area 0, count 0

    """

  expect play_lines(script) == CommandResult { stdout }
}

test "a correction made during a colleague's combine can lose to an older number" with scenarios {
  script = """
    ann: add length wall 10
    ann: correct wall 11
    ann: correct wall 12
    bob: add length wall 12
    settle
    ann: combine wall @bob.1
    bob: correct wall 20
    settle
    show
    """

  stdout = """
    ann, bob:
      @ann.1  length  wall  12  conflict: ann 12, bob 20; combined with @bob.1 wall
      totals: length 12, area 0, count 0

    """

  expect play_lines(script) == CommandResult { stdout }
}
