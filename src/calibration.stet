// Reads a file of constants, which has a line such as `gain = 0.0125` for each power of the raw
// count, starting with the constant term.

import ./layout { is_entry, name_in, value_in }
import ./naming { begins_well, ends_well, hides_sign }
import ./number { Flaw, Number }
import ./numbering { may_follow }
import ./visible { seen_in }

pub data Constant { line: Int, name: Text, number: Number }

pub fn Constant.message(self, fault: Str) -> Text {
  value_message(@line, @name, @number.text, fault)
}

pub type Refusal =
  | no_constants
  | no_name(line: Int)
  | bad_start(line: Int, name: Text, first: Char)
  | bad_end(line: Int, name: Text, last: Char)
  | hidden_line(line: Int, ending: Char)
  | repeated_name(line: Int, name: Text)
  | bad_constant(line: Int, name: Text, text: Text, flaw: Flaw)
  | out_of_step(line: Int, name: Text)

pub fn Refusal.message(self) -> Text {
  match self {
    :no_constants => "there are no constants"
    :no_name(line) => "line {line}: expected NAME = VALUE"
    :bad_start(line, name, first) =>
      "line {line}: name \"{name}\" can't begin with {number.identify(first)}, "
        + "and only # starts a comment"
    :bad_end(line, name, last) =>
      "line {line}: name \"{name}\" can't end with {number.identify(last)}"
    :hidden_line(line, '\r') => "line {line}: a carriage return needs a line feed after it"
    :hidden_line(line, ending) =>
      "line {line}: {number.identify(ending)} may look like a new line, but isn't a line feed"
    :repeated_name(line, name) => "line {line}: constant {name} is given twice"
    :bad_constant(line, name, text, flaw) => value_message(line, name, text, flaw.description())
    :out_of_step(line, name) => "line {line}: constant {name} is numbered out of step, "
      + "so list every power, constant term first, with 0 for a missing one"
  }
}

fn value_message(line: Int, name: Str, value: Str, fault: Str) -> Text {
  "line {line}: constant {name} = \"{value}\" {fault}"
}

spec fn has_good_names(lines: [Str]) -> Bool {
  every line in lines {
    if is_entry(line) { begins_well(name_in(line)) and ends_well(name_in(line)) }
  }
}

// Each entry has a good name, and gives one constant, with that name and its very text. The first
// is the constant term.
pub spec fn are_constants_of(constants: [Constant], lines: [Str]) -> Bool {
  entries = lines.filter(line => is_entry(line))
  has_good_names(lines) and constants.size == entries.size and every power, entry in entries {
    constants[power].name == name_in(entry) and constants[power].number.text == value_in(entry)
  }
}

// The line with this number is an entry, and has this name.
spec fn is_on_line(name: Str, line: Int, lines: [Str]) -> Bool {
  1 <= line <= lines.size and is_entry(lines[line - 1]) and name == name_in(lines[line - 1])
}

spec fn are_on_their_lines(constants: [Constant], lines: [Str]) -> Bool {
  every constant in constants { is_on_line(constant.name, constant.line, lines) }
}

spec fn has_no_stray_character(lines: [Str]) -> Bool {
  every line in lines {
    if is_entry(line) { number.is_decimal_text(value_in(line)) }
  }
}

// No sign or point is lost just before the `=`, whatever the rule for names may be.
spec fn hide_no_sign(constants: [Constant]) -> Bool {
  every constant in constants { not hides_sign(constant.name) }
}

spec fn have_different_names(constants: [Constant]) -> Bool {
  every power, constant in constants {
    every lower in constants[..power] { lower.name != constant.name }
  }
}

spec fn are_in_step(constants: [Constant]) -> Bool {
  every power in 1..constants.size { may_follow(constants[power - 1].name, constants[power].name) }
}

spec fn is_first_out_of_step(line: Int, name: Str, constants: [Constant]) -> Bool {
  any power in 1..constants.size {
    constants[power].line == line
      and constants[power].name == name
      and are_in_step(constants[..power])
      and not may_follow(constants[power - 1].name, constants[power].name)
  }
}

pub fn parse(file: [u8]) -> List<Constant> fails Refusal {
  spec lines = file.utf8_lossy().trim_prefix("\u{feff}").lines()

  // What's true of a file that's accepted.
  claim if succeeds {
    are_constants_of(result, lines) and are_on_their_lines(result, lines)
  }

  claim if succeeds { has_no_stray_character(lines) and hide_no_sign(result) }
  claim if succeeds { have_different_names(result) and are_in_step(result) }

  // A file is refused only for a reason that's true of it. These are in the order of Refusal.
  claim if fails :no_constants { lines.filter(line => is_entry(line)).size == 0 }
  claim if fails :no_name(line) {
    1 <= line <= lines.size
      and is_entry(lines[line - 1])
      and (not lines[line - 1].has('=') or seen_in(name_in(lines[line - 1])).size == 0)
  }

  claim if fails :bad_start(line, name, _) {
    is_on_line(name, line, lines) and has_good_names(lines[..line - 1]) and not begins_well(name)
  }

  claim if fails :bad_end(line, name, _) {
    is_on_line(name, line, lines)
      and has_good_names(lines[..line - 1])
      and begins_well(name)
      and not ends_well(name)
  }

  claim if fails :hidden_line(line, ending) {
    1 <= line <= lines.size
      and layout.is_line_break(ending)
      and lines[line - 1].char_list().has(ending)
  }

  claim if fails :repeated_name(line, name) {
    is_on_line(name, line, lines)
      and any earlier in lines[..line - 1] { is_entry(earlier) and name == name_in(earlier) }
  }

  // A bad value is never skipped or reported as something else, but a bad name comes ahead of it.
  claim if number.read failed _ { fails :bad_constant(_, _, _, _) }
  claim if fails :bad_constant(line, name, text, _) {
    is_on_line(name, line, lines)
      and has_good_names(lines[..line])
      and text == value_in(lines[line - 1])
      and number.read(text: text) failed _
  }

  // This name is the first that's out of step, in a file whose every constant was read.
  claim if fails :out_of_step(line, name) {
    is_on_line(name, line, lines) and any refuse_out_of_step(all) failed _ {
      are_constants_of(all, lines) and is_first_out_of_step(line, name, all)
    }
  }

  // A byte that isn't UTF-8 becomes U+FFFD, so that its constant can still be refused by name.
  contents = file.utf8_lossy()
  var constants = List<Constant>()
  for index, line in contents.trim_prefix("\u{feff}").lines() {
    invariant are_constants_of(constants, lines[..index])
    invariant are_on_their_lines(constants, lines) and hide_no_sign(constants)
    invariant every constant in constants {
      any earlier in lines[..index] { is_entry(earlier) and constant.name == name_in(earlier) }
    }

    if layout.is_blank_or_comment(line) {
      refuse_hidden_line(line, index + 1)
      continue
    }

    // The constant is read first, so that a line break inside its value is refused by name.
    constant = parse_line(line, index + 1)
    refuse_hidden_line(line, index + 1)
    if constants.any(earlier => earlier.name == constant.name) {
      fail Refusal.repeated_name(index + 1, constant.name)
    }

    constants.push(constant)
  }

  if constants.is_empty() { fail Refusal.no_constants }

  // This comes last, since any other fault is reported first.
  refuse_out_of_step(constants)
  constants
}

// A constant's power comes from its place in the file, so a skipped one would move all the rest.
fn refuse_out_of_step(constants: [Constant]) {
  claim succeeds == are_in_step(constants)
  claim if fails refusal {
    refusal is :out_of_step(line, name) and is_first_out_of_step(line, name, constants)
  }

  for power in 1..constants.size {
    Constant { line, name, .. } = constants[power]
    if not may_follow(constants[power - 1].name, name) { fail Refusal.out_of_step(line, name) }
  }
}

fn parse_line(line: Str, line_number: Int) -> Constant {
  (before, some(after)) = line.cut('=') else fail Refusal.no_name(line_number)
  name = before.trim()
  text = after.trim()
  refuse_bad_name(name, line_number)

  value = number.read(text) catch flaw { fail Refusal.bad_constant(line_number, name, text, flaw) }
  Constant { line: line_number, name, number: value }
}

fn refuse_bad_name(name: Str, line_number: Int) {
  match naming.flaw(name) {
    none => {}
    some(:missing) => fail Refusal.no_name(line_number)
    some(:bad_start(first)) => fail Refusal.bad_start(line_number, name, first)
    some(:bad_end(last)) => fail Refusal.bad_end(line_number, name, last)
  }
}

fn refuse_hidden_line(line: Str, line_number: Int) {
  if layout.hidden_break(line) is some(ending) { fail Refusal.hidden_line(line_number, ending) }
}
