// Which part of a combined item a new tie goes to.
import server/scenarios { CommandResult }
import ./helpers { play_lines }

test "a new tie goes to my part with the name, even if the name has one choice" with scenarios {
  // Ann's wall comes before Bob's in the report.
  walls = "ann: add length north 1; ann: add length wall 2; bob: add length wall 4; settle"
  combined = "ann: combine north @bob.1; ann: combine north @ann.2; settle"
  at_once = "bob: add length kerb 8; bob: combine kerb wall; ann: separate wall; settle"
  expect play_lines("{walls}; {combined}; {at_once}; show").stdout.lines()[3]
    == "  @bob.1  length  wall   8  conflict: bob 4, bob 8; combined with @bob.2 kerb; "
      + "same name as another item"
}

test "a new tie to my combined item goes to my part, and not a colleague's" with scenarios {
  walls = "ann: add length wall 1; ann: add length wall 2; bob: add length wall 4; settle"
  combined = "bob: combine wall @ann.2; settle"
  at_once = "bob: add length kerb 8; bob: combine kerb wall; ann: separate @ann.2; settle"
  expect play_lines("{walls}; {combined}; {at_once}; show").stdout.lines()[3]
    == "  @bob.1  length  wall  8  conflict: bob 4, bob 8; combined with @bob.2 kerb; "
      + "same name as another item"
}

test "combining two of my items doesn't tie a colleague's" with scenarios {
  script = """
    ann: add count doors 6
    bob: add count doors 9
    bob: add count d2 9
    settle
    ann: combine doors @bob.1
    settle
    ann: separate doors
    bob: combine doors d2
    settle
    show
    bob: correct d2 10
    settle
    show
    """

  stdout = """
    ann, bob:
      @ann.1  count  doors  6  same name as another item
      @bob.1  count  doors  9  combined with @bob.2 d2; same name as another item
      totals: length 0, area 0, count 15
    ann, bob:
      @ann.1  count  doors   6  same name as another item
      @bob.1  count  doors  10  combined with @bob.2 d2; same name as another item
      totals: length 0, area 0, count 16

    """

  expect play_lines(script) == CommandResult { stdout }
}

test "if I added no part with the name, a new tie goes to the first that has it" with scenarios {
  script = """
    ann: add count doors 6
    bob: add count doors 9
    cy: add count d2 6
    settle
    ann: combine doors @bob.1
    settle
    ann: separate doors
    cy: combine d2 doors
    settle
    show
    """

  stdout = """
    ann, bob, cy:
      @ann.1  count  doors  6  combined with @cy.1 d2; same name as another item
      @bob.1  count  doors  9  same name as another item
      totals: length 0, area 0, count 15

    """

  expect play_lines(script, laptops: "ann bob cy") == CommandResult { stdout }
}
