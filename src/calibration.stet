// Reads a file of constants, which has a line such as `gain = 0.0125` for each power of the raw
// count, starting with the constant term.

import ./number { Flaw, Number }

pub data Constant { name: Text, number: Number }

pub type Refusal =
  | no_constants
  | no_name(line: Int)
  | hidden_line(line: Int)
  | repeated_name(line: Int, name: Text)
  | bad_constant(line: Int, name: Text, text: Text, flaw: Flaw)

pub fn Refusal.message(self) -> Text {
  match self {
    :no_constants => "there are no constants"
    :no_name(line) => "line {line}: expected NAME = VALUE"
    :hidden_line(line) => "line {line}: a carriage return needs a line feed after it"
    :repeated_name(line, name) => "line {line}: constant {name} is given twice"
    :bad_constant(line, name, text, flaw) =>
      "line {line}: constant {name} = \"{text}\" {flaw.description()}"
  }
}

pub fn parse(file: [u8]) -> List<Constant> fails Refusal {
  // A byte that isn't UTF-8 becomes U+FFFD, so that its constant can still be refused by name.
  contents = file.utf8_lossy()
  var constants = List<Constant>()
  for index, line in contents.trim_prefix("\u{feff}").lines() {
    if line.is_blank() { continue }

    // A comment has to be a whole line, or the slip "1.2#5" would be read as 1.2.
    if line.trim().starts_with("#") {
      refuse_hidden_line(line.trim(), index + 1)
      continue
    }

    constant = parse_line(line, index + 1)
    if constants.any(earlier => earlier.name == constant.name) {
      fail Refusal.repeated_name(index + 1, constant.name)
    }

    constants.push(constant)
  }

  if constants.is_empty() { fail Refusal.no_constants }
  constants
}

fn parse_line(line: Str, line_number: Int) -> Constant {
  (before, some(after)) = line.cut('=') else fail Refusal.no_name(line_number)
  name = before.trim()
  text = after.trim()
  if name.is_empty() { fail Refusal.no_name(line_number) }
  refuse_hidden_line(name, line_number)

  value = number.read(text) catch flaw { fail Refusal.bad_constant(line_number, name, text, flaw) }
  Constant { name, number: value }
}

// An editor shows a lone carriage return as a new line. If a comment or a name swallowed one, a
// constant could vanish with it, and all the later ones would move down a power.
fn refuse_hidden_line(text: Str, line_number: Int) {
  if text.has('\r') { fail Refusal.hidden_line(line_number) }
}
