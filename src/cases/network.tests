// What the laptops send each other, through faults, outages and crashes.
import server/scenarios { CommandResult }
import ./helpers { play_lines, refused }

test "a laptop that restarts while it's offline stays offline" with scenarios {
  away = "ann: offline; ann: add count x 1; ann: crash; ann: restart; settle; show"
  expect play_lines(away).stdout == """
    ann (offline):
      @ann.1  count  x  1
      totals: length 0, area 0, count 1
    bob:
      totals: length 0, area 0, count 0

    """
}

test "a repeat isn't delivered again if the first copy never got there" with scenarios {
  script = "ann: add count x 1; run 5; bob: offline; run 1; bob: online; run 1"
  outcome = play_lines(script, options: "--trace --loss 0 --repeat 100 --delay 1")
  expect outcome.stdout.lines() == [
    "tick 6: ann -> bob: range 1..1, 1 item (not reachable)",
    "tick 7: ann -> bob: range 1..1, 1 item (delivered)",
  ]
}

test "two laptops that each fall behind the other's log exchange full copies" with scenarios {
  script = """
    ann: add length wall 10
    settle
    bob: offline
    bob: remove wall
    bob: add count doors 4
    ann: add area slab 80
    ann: add area roof 95
    bob: online
    settle
    show
    """

  stdout = """
    tick 6: ann -> bob: range 1..1, 1 item (delivered)
    tick 7: bob -> ann: acknowledges 1 (delivered)
    tick 7: bob -> ann: range 1..1, 1 item (delivered)
    tick 8: ann -> bob: acknowledges 1 (delivered)
    tick 11: ann -> bob: range 3..3, 1 item (delivered)
    tick 12: bob -> ann: found a gap, asks for repair (delivered)
    tick 12: bob -> ann: range 3..3, 1 item (delivered)
    tick 13: ann -> bob: full copy at 3, 3 items (delivered)
    tick 13: ann -> bob: found a gap, asks for repair (delivered)
    tick 14: bob -> ann: acknowledges 3 (delivered)
    tick 14: bob -> ann: full copy at 5, 4 items (delivered)
    tick 15: ann -> bob: acknowledges 5 (delivered)
    tick 16: ann -> bob: range 5..5, 1 item (delivered)
    tick 17: bob -> ann: found a gap, asks for repair (delivered)
    tick 18: ann -> bob: full copy at 5, 4 items (delivered)
    tick 19: bob -> ann: acknowledges 5 (delivered)
    ann, bob:
      @ann.2  area   slab   80
      @ann.3  area   roof   95
      @bob.1  count  doors   4
      totals: length 0, area 175, count 4

    """

  expect play_lines(script, options: "--trace --keep 1") == CommandResult { stdout }
}

test "a range that arrives twice counts once" with scenarios {
  script = """
    ann: add count doors 4
    ann: correct doors 5
    run 5
    show
    run 2
    show
    """

  stdout = """
    ann:
      @ann.1  count  doors  5
      totals: length 0, area 0, count 5
    bob:
      totals: length 0, area 0, count 0
    tick 6: ann -> bob: range 1..2, 1 item (delivered)
    tick 7: ann -> bob: range 1..2, 1 item (delivered again)
    tick 7: bob -> ann: acknowledges 2 (delivered)
    tick 7: bob -> ann: range 1..1, 1 item (delivered)
    ann, bob:
      @ann.1  count  doors  5
      totals: length 0, area 0, count 5

    """

  expect play_lines(script, options: "--trace --loss 0 --repeat 100 --delay 1")
    == CommandResult { stdout }
}

test "coming online doesn't restart a laptop that has crashed" with scenarios {
  script = """
    ann: add area slab 80
    ann: offline
    ann: crash
    settle
    show
    ann: online
    ann: correct slab 81
    show
    """

  stdout = """
    ann (crashed):
      @ann.1  area  slab  80
      totals: length 0, area 80, count 0
    bob:
      totals: length 0, area 0, count 0

    """

  expect play_lines(script) == refused("line 8: ann has crashed, and needs a restart", stdout)
}
