// Reads a script, which says what each estimator does and when time passes. README.md has the
// language.
import unicode
import ./entry { NodeId, Quantity, Thousandths }
import ./network { max_laptops }
import ./takeoff { Kind }

// An item is given by its name or its id.
pub type Action =
  | add(Text, Kind, Quantity)
  | correct(Text, Quantity)
  | remove(Text)
  | combine(Text, Text)
  | separate(Text)
  | offline
  | online
  | crash
  | restart

pub type Command = act(NodeId, Action) | run(u32) | settle | show

pub data Step { line_number: Int, command: Command }
pub type Names = List<Text> where it.size <= max_laptops
pub data Script { names: Names, steps: List<Step> }

// What's wrong with a line, and the same with the line's number.
pub data Problem { message: Text }
pub data Mistake { line_number: Int, message: Text }

const expected_laptops = "a script starts by naming its laptops, as in `laptops ann bob`"

pub fn parse(text: Str) -> Script {
  var script = Script { names: [], steps: [] }
  for index, line in text.lines() {
    if line.is_blank() { continue }
    script.read_line(index + 1, line) catch Problem { message } {
      fail Mistake { line_number: index + 1, message }
    }
  }

  if script.names.is_empty() { fail Mistake { line_number: 1, message: expected_laptops } }
  script
}

fn Script.read_line(edit self, line_number: Int, line: Str) {
  // An editor may show this as two lines, and a comment would then hide the second.
  if unicode.trim(line).chars.any(c => is_line_break(c)) {
    fail Problem { message: "the line has a line break that isn't LF or CR LF" }
  }

  if line.trim_start().starts_with("#") { return }
  if line.chars.any(c => c != '\t' and c.is_unsafe_to_print()) {
    fail Problem { message: "the line has a control character" }
  }

  words = line.words().list()
  if @names.is_empty() {
    @names = parse_names(words)
  } else {
    @steps.push(Step { line_number, command: parse_command(@names, words) })
  }
}

fn is_line_break(c: Char) -> Bool { c is '\n'..='\r' | '\u{85}' | '\u{2028}' | '\u{2029}' }

fn parse_names(words: [Str]) -> Names {
  ["laptops", _, ..] = words else fail Problem { message: expected_laptops }
  if words.size - 1 > max_laptops {
    fail Problem { message: "a takeoff has at most {max_laptops} laptops" }
  }

  var names = List<Text>()
  for name in words[1..] {
    if names.has(name) { fail Problem { message: "two laptops are called {name}" } }
    if name.starts_with("#") {
      fail Problem { message: "a laptop's name can't start with #" }
    }

    names.push(name)
  }

  names
}

fn parse_command(names: [Text], words: [Str]) -> Command {
  match words {
    ["run", ticks] => :run(parse_ticks(ticks))
    ["settle"] => :settle
    ["show"] => :show
    [first, ..] if first.strip_suffix(":") is some(name) => {
      id = names.find(name) else fail Problem { message: "no laptop is called {name}" }
      :act(id, parse_action(words[1..]))
    }
    else => fail Problem { message: "expected `LAPTOP: ACTION`, `run TICKS`, `settle` or `show`" }
  }
}

fn parse_action(words: [Str]) -> Action {
  match words {
    ["add", _, name, _] if name.starts_with("@") => {
      fail Problem { message: "an item's name can't start with @, which marks an id" }
    }
    ["add", kind, name, quantity] => :add(name, parse_kind(kind), parse_quantity(quantity))
    ["correct", item, quantity] => :correct(item, parse_quantity(quantity))
    ["remove", item] => :remove(item)
    ["combine", first, second] => :combine(first, second)
    ["separate", item] => :separate(item)
    ["offline"] => :offline
    ["online"] => :online
    ["crash"] => :crash
    ["restart"] => :restart
    else => fail Problem {
      message: "expected `add KIND NAME QUANTITY`, `correct ITEM QUANTITY`, `remove ITEM`, "
        + "`combine ITEM ITEM`, `separate ITEM`, `offline`, `online`, `crash` or `restart`",
    }
  }
}

fn parse_kind(word: Str) -> Kind {
  Kind.from_name(word) else fail Problem { message: "expected length, area or count, not {word}" }
}

fn parse_quantity(word: Str) -> Quantity {
  if Thousandths.read(word) is some(number) and Quantity.of(number) is some(quantity) {
    return quantity
  }

  fail Problem {
    message: "expected a quantity from 0 to {Quantity.units(Int.max_value())}, with at most 3 decimals, not {word}",
  }
}

fn parse_ticks(word: Str) -> u32 {
  if word.to_int() is some(number) and u32.of(number) is some(ticks) { return ticks }
  fail Problem { message: "expected a number of ticks from 0 to {u32.max_value()}, not {word}" }
}
