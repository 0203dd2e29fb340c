// Names that are spelled differently, but could be taken for each other.
import server/scenarios
import ./helpers { play_lines, refused, separate_first, several_doors, several_walls }

test "a name that looks like mine doesn't reach a colleague's item" with scenarios {
  (mine, theirs) = each(("Doors", "doors"), ("wall\u{a0}", "wall"), ("cafe\u{301}", "caf\u{e9}"))
  line = each("remove {theirs}", "correct {theirs} 7", "combine {mine} {theirs}")
  expect play_lines("ann: add count {mine} 6; bob: add count {theirs} 9; settle; ann: {line}")
    == refused("line 5: several items are called {theirs}, so use one of their ids: @ann.1, @bob.1")
}

test "a like name only stops the estimator whose item has it" with scenarios {
  script = """
    ann: add count Doors 6
    bob: add count doors 9
    settle
    ann: correct Doors 7
    cy: correct doors 8
    settle
    show
    ann: correct doors 5
    """

  stdout = """
    ann, bob, cy:
      @ann.1  count  Doors  7  same name as another item
      @bob.1  count  doors  8  same name as another item
      totals: length 0, area 0, count 15

    """

  expect play_lines(script, laptops: "ann bob cy")
    == refused("line 9: {several_doors}: @ann.1, @bob.1", stdout)
}

test "remove gives the ids of the items with like names, whatever their kinds" with scenarios {
  script = """
    ann: add area cafe\u{301} 5
    bob: add area caf\u{e9} 9
    cy: add length caf\u{e9}\u{a0} 4
    settle
    bob: remove caf\u{e9}
    """

  ids = "@ann.1, @bob.1, @cy.1"
  expect play_lines(script, laptops: "ann bob cy")
    == refused("line 6: several items are called caf\u{e9}, so use one of their ids: {ids}")
}

test "a like name that's set aside stops a removal, but not a correction" with scenarios {
  stdout = """
    ann, bob:
      @ann.1  length  Wall  removed  set aside: bob 11
      @bob.1  length  wall       31
      totals: length 31, area 0, count 0

    """

  walls = "ann: add length Wall 10; bob: add length wall 30; settle"
  at_once = "ann: remove @ann.1; bob: correct @ann.1 11; settle"
  expect play_lines("{walls}; {at_once}; ann: correct wall 31; settle; show; bob: remove wall")
    == refused("line 11: {several_walls}: @ann.1, @bob.1", stdout)
}

test "a name still only means an item with just that spelling" with scenarios {
  script = """
    ann: add count W1 2
    ann: add count w1 3
    ann: correct w1 4
    show
    ann: combine W1 w1
    ann: separate w1
    ann: remove @ann.1
    ann: remove w1
    ann: add count D1 5
    show
    ann: correct d1 6
    """

  stdout = """
    ann:
      @ann.1  count  W1  2  same name as another item
      @ann.2  count  w1  4  same name as another item
      totals: length 0, area 0, count 6
    ann:
      @ann.3  count  D1  5
      totals: length 0, area 0, count 5

    """

  expect play_lines(script, laptops: "ann")
    == refused("line 12: this laptop doesn't have that item", stdout)
}

test "a like name reaches a colleague's part of my item, unless I have a separate one too"
    with scenarios {
  one = "ann: add count Doors 6; bob: add count doors 9; settle; ann: combine Doors @bob.1"
  expect play_lines("{one}; ann: correct doors 7; settle; show").stdout.ends_with("count 7\n")
  expect play_lines("{one}; ann: remove doors")
    == refused("line 6: {separate_first}: @ann.1, @bob.1")

  line = each("correct doors 7", "separate doors", "remove doors")
  expect play_lines("{one}; ann: add area DOORS 1; ann: {line}")
    == refused("line 7: {several_doors}: @ann.1, @ann.2")
}

test "combine with my item's name twice isn't refused for a like name" with scenarios {
  script = """
    ann: add count doors 6
    bob: add count doors 6
    bob: add count Doors 2
    settle
    bob: combine doors @ann.1
    settle
    show
    bob: combine doors doors
    """

  stdout = """
    ann, bob:
      @ann.1  count  doors  6  combined with @bob.1 doors; same name as another item
      @bob.2  count  Doors  2  same name as another item
      totals: length 0, area 0, count 8

    """

  expect play_lines(script) == refused("line 9: those are already one item", stdout)
}
