// How a script's steps are taken, and what stops one.
import server/scenarios
import ./helpers { play_lines, refused }

test "a step that can't be taken stops the script" with scenarios {
  (lines, message) = each(
    ("ann: add area x 1; bob: remove x; show", "line 3: this laptop doesn't have that item"),
    ("ann: remove x", "line 2: this laptop doesn't have that item"),
    ("ann: add area x 1; ann: remove x; ann: correct x 2", "line 4: that item was removed"),
    ("ann: add count x 1.5", "line 2: a count has to be a whole number"),
    ("ann: crash; ann: add area x 1", "line 3: ann has crashed, and needs a restart"),
    ("ann: crash; ann: crash", "line 3: ann has crashed, and needs a restart"),
    ("ann: restart", "line 2: ann hasn't crashed"),
    ("show; cy: crash", "line 3: no laptop is called cy"),
  )
  expect play_lines(lines) == refused(message)
}

test "run lets just that many ticks pass" with scenarios {
  // Ann's timer first runs out in tick 5, so her range arrives in tick 6.
  options = "--trace --loss 0 --delay 1"
  expect play_lines("ann: add count x 1; run 5", options: options).stdout == ""
  expect play_lines("ann: add count x 1; run 6", options: options).stdout
    == "tick 6: ann -> bob: range 1..1, 1 item (delivered)\n"
}

test "a script with a line that can't be read doesn't start" with scenarios {
  script = """
    ann: add length wall 12.5
    show
    ann: correct wall 12.3456
    show
    """

  expected = "expected a quantity from 0 to 9223372036854775.807, with at most 3 decimals"
  expect play_lines(script, laptops: "ann") == refused("line 4: {expected}, not 12.3456")
}
