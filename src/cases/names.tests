// Which item a name means, when several have it.
import server/scenarios { CommandResult }
import ./helpers { play_lines, refused, several_doors, several_walls, wall_set_aside }

test "a correction goes to the item that's counted, and an id tells namesakes apart"
    with scenarios {
  again = "ann: add count x 1; ann: remove x; ann: add count x 2; ann: correct x 3; settle; show"
  expect play_lines(again).stdout.ends_with("count 3\n")

  twins = "ann: add count x 1; bob: add count x 2; settle"
  expect play_lines("{twins}; ann: remove @bob.1; show").stdout.contains("count 1\n")
  expect play_lines("{twins}; ann: remove x")
    == refused("line 5: several items are called x, so use one of their ids: @ann.1, @bob.1")
}

test "a shared name means my own item" with scenarios {
  script = """
    ann: add count doors 6
    bob: add count doors 9
    settle
    ann: correct doors 7
    bob: correct doors 10
    settle
    show
    """

  stdout = """
    ann, bob:
      @ann.1  count  doors   7  same name as another item
      @bob.1  count  doors  10  same name as another item
      totals: length 0, area 0, count 17

    """

  expect play_lines(script) == CommandResult { stdout }
}

test "correcting a colleague's item doesn't make it mine" with scenarios {
  script = """
    ann: add count doors 6
    bob: add count doors 9
    settle
    cy: correct @bob.1 8
    settle
    show
    cy: correct doors 5
    """

  stdout = """
    ann, bob, cy:
      @ann.1  count  doors  6  same name as another item
      @bob.1  count  doors  8  same name as another item
      totals: length 0, area 0, count 14

    """

  expect play_lines(script, laptops: "ann bob cy")
    == refused("line 8: {several_doors}: @ann.1, @bob.1", stdout)
}

test "a name that two of my items have is refused with all of the ids" with scenarios {
  script = """
    ann: add length wall 1
    ann: add area wall 2
    bob: add length wall 3
    settle
    bob: correct wall 4.5
    settle
    show
    ann: correct wall 5
    """

  stdout = """
    ann, bob:
      @ann.1  length  wall    1  same name as another item
      @ann.2  area    wall    2
      @bob.1  length  wall  4.5  same name as another item
      totals: length 5.5, area 2, count 0

    """

  expect play_lines(script) == refused("line 9: {several_walls}: @ann.1, @ann.2, @bob.1", stdout)
}

test "my item is still mine after a restart, and once it's removed the name means a colleague's"
    with scenarios {
  script = """
    ann: add area slab 80
    bob: add area slab 40
    bob: add area slab 41
    settle
    ann: remove @bob.1
    settle
    bob: crash
    bob: restart
    bob: correct slab 42
    settle
    show
    bob: remove @bob.2
    bob: correct slab 81
    settle
    show
    """

  stdout = """
    ann, bob:
      @ann.1  area  slab  80  same name as another item
      @bob.2  area  slab  42  same name as another item
      totals: length 0, area 122, count 0
    ann, bob:
      @ann.1  area  slab  81
      totals: length 0, area 81, count 0

    """

  expect play_lines(script, options: "--keep 0") == CommandResult { stdout }
}

test "a combined item is mine if I added a part with the name" with scenarios {
  script = """
    ann: add length wall 12
    bob: add length wall 11
    cy: add length wall 30
    settle
    bob: combine wall @ann.1
    bob: correct wall 13
    settle
    show
    ann: separate wall
    ann: correct wall 14
    settle
    show
    """

  stdout = """
    ann, bob, cy:
      @ann.1  length  wall  13  combined with @bob.1 wall; same name as another item
      @cy.1   length  wall  30  same name as another item
      totals: length 43, area 0, count 0
    ann, bob, cy:
      @ann.1  length  wall  14  same name as another item
      @bob.1  length  wall  13  same name as another item
      @cy.1   length  wall  30  same name as another item
      totals: length 57, area 0, count 0

    """

  expect play_lines(script, laptops: "ann bob cy") == CommandResult { stdout }
}

test "a combined item isn't mine for a name that only a colleague's part has" with scenarios {
  script = """
    ann: add length north-wall 12
    bob: add length wall 12
    cy: add length wall 30
    settle
    ann: combine north-wall @bob.1
    settle
    bob: correct wall 13
    settle
    show
    ann: correct wall 14
    """

  stdout = """
    ann, bob, cy:
      @ann.1  length  north-wall  13  combined with @bob.1 wall; same name as another item
      @cy.1   length  wall        30  same name as another item
      totals: length 43, area 0, count 0

    """

  expect play_lines(script, laptops: "ann bob cy")
    == refused("line 11: {several_walls}: @ann.1, @cy.1", stdout)
}

test "two of my walls that are combined are one choice" with scenarios {
  walls = "ann: add length wall 1; bob: add length wall 2; bob: add length wall 4; settle"
  expect play_lines("{walls}; bob: combine @bob.1 @bob.2; bob: correct wall 8; settle; show").stdout
    .ends_with("totals: length 9, area 0, count 0\n")
}

test "a combined item isn't mine through a part that was removed" with scenarios {
  walls = "ann: add length wall 1; bob: add length wall 2; bob: add length wall 4; settle"
  at_once = "bob: combine @bob.1 @ann.1; ann: remove @ann.1; settle"
  expect play_lines("{walls}; {at_once}; ann: correct wall 8")
    == refused("line 9: {several_walls}: @bob.1, @bob.2")
}

test "combine and separate choose an item as correct does, from left to right" with scenarios {
  items = "{wall_set_aside}; ann: add length beam 1; ann: add length post 1; ann: add area post 1"
  (word, message) = each(
    ("wall", "that item was removed"),
    ("@ann.1", "that item was removed"),
    ("@bob.1", "this laptop doesn't have that item"),
    ("post", "several items are called post, so use one of their ids: @ann.3, @ann.4"),
  )
  line = each("separate {word}", "combine beam {word}", "combine {word} nothing")
  expect play_lines("{items}; ann: {line}") == refused("line 10: {message}")
}

test "combine with the same name twice doesn't prefer mine" with scenarios {
  script = """
    ann: add count doors 6
    bob: add count doors 9
    settle
    ann: combine doors doors
    """

  expect play_lines(script) == refused("line 5: {several_doors}: @ann.1, @bob.1")
}

test "my item's name and its id are already one item, but two shared names can be combined"
    with scenarios {
  walls = "ann: add length wall 1; bob: add length wall 2"
  both = "{walls}; ann: add length kerb 4; bob: add length kerb 8; settle"
  expect play_lines("{both}; bob: combine " + each("wall @bob.1", "@bob.1 wall"))
    == refused("line 7: those are already one item")
  expect play_lines("{both}; bob: combine wall kerb; settle; show").stdout.lines()[3]
    == "  @bob.1  length  wall  8  conflict: bob 2, bob 8; combined with @bob.2 kerb; "
      + "same name as another item"
}
