test "a script with every kind of line" {
  script = parse("""
    # Comments and blank lines are skipped.
    laptops ann bob

    ann: add length rebar#4 12.5
      bob:\tcorrect @ann.1 13
    bob: remove rebar#4
    ann: combine wall @bob.1
    bob: separate wall
    ann: offline
    ann: online
    bob: crash
    bob: restart
    run 20
    settle
    show
    """)
  expect script.names == ["ann", "bob"]
  expect script.steps[0].line_number == 4
  expect script.steps.map(step => step.command) == [
    :act(0, :add("rebar#4", :length, 12.5)),
    :act(1, :correct("@ann.1", 13)),
    :act(1, :remove("rebar#4")),
    :act(0, :combine("wall", "@bob.1")),
    :act(1, :separate("wall")),
    :act(0, :offline),
    :act(0, :online),
    :act(1, :crash),
    :act(1, :restart),
    :run(20),
    :settle,
    :show,
  ]
}

fn mistake_in(text: Str) -> Text {
  _ = parse(text) catch mistake { return "{mistake.line_number}: {mistake.message}" }
  "none"
}

test mistake_in {
  ""                               => "1: {expected_laptops}"
  "\nlaptops"                      => "2: {expected_laptops}"
  "show"                           => "1: {expected_laptops}"
  "laptops a a"                    => "1: two laptops are called a"
  "laptops a # b"                  => "1: a laptop's name can't start with #"
  "laptops a\u{1b}"                => "1: the line has a control character"
  "laptops a\nb: crash"            => "2: no laptop is called b"
  "laptops a\na crash"             => "2: expected `LAPTOP: ACTION`, `run TICKS`, `settle` or `show`"
  "laptops a\na: add volume pit 1" => "2: expected length, area or count, not volume"
  "laptops a\na: add count @a.1 1" => "2: an item's name can't start with @, which marks an id"
  "laptops a\nrun -1"              => "2: expected a number of ticks from 0 to 4294967295, not -1"
}

test "a quantity is never rounded or wrapped" {
  expect parse_quantity(each("-1", "0.0005", "9223372036854775.808", "12m", "1,5")) fails Problem {
    ..,
  }

  expect parse_quantity("9223372036854775.807").units == Int.max_value()
}

test "an action needs all of its words, and no more" {
  expect parse_action(
    each("", "add length wall", "remove", "crash now", "combine a", "combine a b c", "separate")
      .words()
      .list()
  ) fails Problem { .. }
}

test "the message for an unknown action names them all" {
  expect mistake_in("laptops a\na: merge x y")
    == "2: expected `add KIND NAME QUANTITY`, `correct ITEM QUANTITY`, `remove ITEM`, "
      + "`combine ITEM ITEM`, `separate ITEM`, `offline`, `online`, `crash` or `restart`"
}

test "a comment can't hide the edit on the line after it" {
  line_break = each("\r", "\u{2028}")
  expect mistake_in("laptops a\n# upstairs{line_break}a: add count doors 4\nshow")
    == "2: the line has a line break that isn't LF or CR LF"
}

// Everything that Unicode counts as the end of a line.
table Ending | text: Str {
  lf         | "\n"
  cr_lf      | "\r\n"
  cr         | "\r"
  vertical   | "\u{b}"
  form_feed  | "\u{c}"
  next_line  | "\u{85}"
  line       | "\u{2028}"
  paragraph  | "\u{2029}"
}

table Line | text: Str             | is_step: Bool {
  blank    | " "                   | false
  comment  | " # \u{5d0}\u{200f}:" | false
  addition | "a: add count x 1"    | true
  show     | "show"                | true
}

test "however its lines end, a script keeps every step or is refused" (
  lines: List<(Line, Ending)>,
) {
  text = "laptops a\n" + lines.map(((line, ending)) => "{line.text}{ending.text}").join("")
  script = parse(text) catch _ {
    expect lines.any(((_, ending)) => ending is not :lf | :cr_lf)
    return
  }

  expect script.steps.size == lines.count(((line, _)) => line.is_step)
}
