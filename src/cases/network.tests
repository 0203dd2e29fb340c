// What the laptops send each other, through faults, outages and crashes.
import server/scenarios
import ./helpers { play_lines }

test "a laptop that restarts while it's offline stays offline" with scenarios {
  away = "ann: offline; ann: add count x 1; ann: crash; ann: restart; settle; show"
  expect play_lines(away).stdout == """
    ann (offline):
      @ann.1  count  x  1
      totals: length 0, area 0, count 1
    bob:
      totals: length 0, area 0, count 0

    """
}

test "a repeat isn't delivered again if the first copy never got there" with scenarios {
  script = "ann: add count x 1; run 5; bob: offline; run 1; bob: online; run 1"
  outcome = play_lines(script, options: "--trace --loss 0 --repeat 100 --delay 1")
  expect outcome.stdout.lines() == [
    "tick 6: ann -> bob: range 1..1, 1 item (not reachable)",
    "tick 7: ann -> bob: range 1..1, 1 item (delivered)",
  ]
}
