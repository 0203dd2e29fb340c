// What the tests in this folder share. Each of them plays a script through the real command.
import server/scenarios { CommandResult }
import ../main { run_tool }

// Plays a script. Its `laptops` line comes first, so `lines` start at line 2. They're separated by
// line breaks, or by "; ".
pub fn play_lines(lines: Str, laptops: Str = "ann bob", options: Str = "") -> CommandResult {
  run_tool("play - {options}", input: "laptops {laptops}\n" + lines.replace("; ", "\n"))
}

// How a script ends if it stops at a mistake, having printed `stdout`.
pub fn refused(message: Str, stdout: Str = "") -> CommandResult {
  CommandResult { exit_code: 1, stdout, stderr: "takeoff: {message}\n" }
}

// Ann removes a wall while Bob corrects it, so his 12 is set aside.
pub const wall_set_aside =
  "ann: add length wall 10; settle; ann: remove wall; bob: correct wall 12; settle"

pub const several_walls = "several items are called wall, so use one of their ids"
pub const several_doors = "several items are called doors, so use one of their ids"
pub const separate_first = "that item is combined, so separate it first"
