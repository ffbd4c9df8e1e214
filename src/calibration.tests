import big { Integer }
import random
import unicode

fn listed(file: [u8]) -> Text {
  parse(file).map(constant => "{constant.name}:{constant.number.text}").join(" ")
}

fn refusal(file: [u8]) -> Text {
  _ = parse(file) catch e { return e.message() }
  "accepted"
}

test "constants keep their names, their order and their spelling" {
  expect listed("# A probe\n\nzero offset = -1.50\n  # Next\n\tgain=2E-3 ")
    == "zero offset:-1.50 gain:2E-3"
}

test "a file from Windows is read" { expect listed("\u{feff}a = 1\r\nb = 2\r\n") == "a:1 b:2" }

test "a bad constant is refused by name" {
  expect refusal("a = 1\n\ngain = 1.2O5")
    == `line 3: constant gain = "1.2O5" has a stray 'O' at character 4`
  expect refusal("gain = 1.2#5") == `line 1: constant gain = "1.2#5" has a stray '#' at character 4`
  expect refusal("gain = 1=5") == `line 1: constant gain = "1=5" has a stray '=' at character 2`
  expect refusal("gain =") == `line 1: constant gain = "" has no value`
  expect refusal("gain = 1e999") == `line 1: constant gain = "1e999" isn't finite`
  expect refusal("gain = 1e-999")
    == `line 1: constant gain = "1e-999" is so small that it would be read as 0`
}

test "any stray byte inside a constant is refused by name" {
  byte = u8(each(0..256))
  if byte is '0'..='9' | 'e' | 'E' | '\n' { return }
  expect parse(concat(["a = 1\ngain = 1.2", [byte], "5\n"])) fails :bad_constant(
    2,
    "gain",
    _,
    :stray(_, 3),
  )
}

test "a file that isn't a list of constants is refused" {
  expect refusal(each("", "# Nothing\n")) == "there are no constants"
  expect refusal(each("a = 1\n2.5", "a = 1\n = 2.5")) == "line 2: expected NAME = VALUE"
  expect refusal("a = 1\nb = 2\na = 3") == "line 3: constant a is given twice"
}

test "a lone carriage return can't hide a constant in a comment or a name" {
  expect refusal(each("a = 1\n# Gain\rb = 2\nc = 3", "a = 1\n2\rc = 3"))
    == "line 2: a carriage return needs a line feed after it"
  expect listed("# Converted twice\r\r\na = 1\r\r\n") == "a:1"
}

// Word processors write these for a line break inside a paragraph.
test "a soft line break can't hide a constant in a comment" {
  expect refusal("a = 1\n# Gain{each("\u{2028}", "\u{b}")}b = 2\nc = 3").starts_with("line 2: ")
  expect refusal("# Gain\u{2028}b = 2")
    == "line 1: U+2028 may look like a new line, but isn't a line feed"
  expect listed("# It hides nothing\u{2028}\na = 1") == "a:1"
}

// One comes with text that's pasted from a web page, and the other with joining two files.
test "a comment is still a comment after a no-break space or a byte-order mark" {
  expect listed("a = 1\n{each("\u{a0}", "\u{feff}")}# b = 2.5\nb = 2\nc = 3") == "a:1 b:2 c:3"
}

test "damaged input is read or refused" (position: u16, new_byte: u8?) {
  var file = copy "# A probe\na = -1.5e3\r\nb = 2\n".bytes
  at = Int(position) % file.size
  if new_byte is some(byte) { file[at] = byte } else { file.truncate(at) }
  _ = refusal(file)
}

type Filler = nothing | blank | spaces | comment | old_constant
type Gap = tight | space | tab
data Entry { above: Filler, gap: Gap, is_crlf: Bool, bits: u64 }
type Entries = List<Entry> where 1 <= it.size <= 24

table filler_text(filler: Filler) -> Str {
  :nothing      => ""
  :blank        => "\n"
  :spaces       => " \t\r\n"
  :comment      => "# In µV\n"
  :old_constant => "  #c0 = 1.5\n"
}

table gap_text(gap: Gap) -> Str {
  :tight => ""
  :space => " "
  :tab   => "\t"
}

// Clearing one bit of the exponent leaves a finite value.
fn Entry.value(self) -> F64 { F64.from_bits(@bits & ~(1 << 52)) }

// Writes a file in which the constant of power N is named cN, and has the Nth of the values.
fn file_of(entries: [Entry], values: [Text]) -> Text {
  var file = ""
  for power, entry in entries {
    gap = gap_text(entry.gap)
    file.add("{filler_text(entry.above)}{gap}c{power}{gap}={gap}{values[power]}{gap}")
    file.add(if entry.is_crlf { "\r\n" } else { "\n" })
  }

  file
}

test "each constant of a file is read once, at its own power" (entries: Entries) {
  values = entries.map(entry => "{entry.value()}")
  file = file_of(entries, values)
  constants = parse(each(file[..], file.trim_end(), "\u{feff}{file}# The end"))
  expect constants.size == entries.size
  for power, Constant { name, number, .. } in constants {
    expect name == "c{power}"
    expect number.text == values[power] and number.value == entries[power].value()
  }
}

test "a constant knows its line, counting comments and blank lines" {
  expect parse("# A probe\na = 1\n\r\n\nb = 2\nc = 3").map(constant => constant.line) == [2, 5, 6]
}

test "a stray character anywhere in any constant is refused by that name" (
  entries: Entries,
  which: u8,
  position: u8,
  stray: Char,
) {
  // These could belong to a number, or to the space around it.
  if "0123456789+-.eE \t\r\n\u{c}".char_list().has(stray) { return }

  var values = entries.map(entry => "{entry.value()}")
  power = Int(which) % values.size
  at = Int(position) % (values[power].size + 1)
  values[power].insert(at, "{stray}")
  line = 1 + power + entries[..power + 1].count(entry => entry.above != :nothing)
  _ = parse(file_of(entries, values)) catch refusal {
    expect refusal is :bad_constant(found_line, name, text, _)
      and (found_line, name, text) == (line, "c{power}", values[power])
    return
  }

  panic("the file was accepted")
}

test "a bad name anywhere in a file is refused on its own line, ahead of later faults" (
  entries: Entries,
  which: u8,
) {
  power = Int(which) % entries.size
  line = 1 + power + entries[..power + 1].count(entry => entry.above != :nothing)
  gap = gap_text(entries[power].gap)
  (name, fault) = each(
    ("// c", "can't begin with '/', and only # starts a comment"),
    ("* c -", "can't begin with '*', and only # starts a comment"),
    (")", "can't begin with ')', and only # starts a comment"),
    ("c +", "can't end with '+'"),
    ("b\u{2028}c.", "can't end with '.'"),
  )

  values: List<Text> = List.filled_by(entries.size, at => if at < power { "1" } else { "1O" })
  file = file_of(entries, values).replace("c{power}{gap}={gap}1O", "{name}{gap}={gap}1O")
  expect refusal("{file}; later = 1") == "line {line}: name \"{name}\" {fault}"
}

test "a fault above a bad name is the one that's reported" {
  expect parse("a = 1O\n// b = 2") fails :bad_constant(1, "a", _, _)
  expect parse("a = 1\na = 2\nb -= 2") fails :repeated_name(2, "a")
  expect parse("// A probe\n// b = 2") fails :no_name(1)
}

// What comes before a name's number, and after it. Some of these have other digits, and any two
// differ in more than the number.
const name_forms: List<(Text, Text)> = [
  ("", ""),
  ("c", ""),
  ("C", ""),
  ("c", "a"),
  ("k[", "] (kPa)"),
  ("ch1_c", ""),
  ("ch2_c", ""),
  ("α", "₂"),
]

test "a file is refused at its first name that's out of step, and only if it has one" (seed: u64) {
  var rng = random.new(seed), names = List<Text>(), first_slip: Size? = none
  var form = rng.below(name_forms.size)

  // Most numbers are about to gain a digit, and some are too long for 64 bits.
  var counter = Integer.from_int(10).pow(rng.between(1, 25)).sub_int(rng.below(11))
  for power in 0..rng.between(2, 8) {
    next_form = if rng.chance(0.7) { form } else { rng.below(name_forms.size) }
    next = counter.add_int(if rng.chance(0.8) { 1 } else { [-1, 0, 2, 11][rng.below(4)] }).abs()
    (before, after) = name_forms[next_form]
    name = "{before}{"0".repeat(rng.below(3))}{next}{after}"
    if names.has(name) { break }

    if power > 0 and next_form == form and next != counter.add_int(1) and first_slip is none {
      first_slip = power
    }

    names.push(name)
    form = next_form
    counter = next
  }

  file = names.map(name => "# Term 7\n{name} = 1\n").join("")
  expect refusal(file).starts_with(match first_slip {
    some(power) => "line {2 * power + 2}: constant {names[power]} is numbered out of step"
    none => "accepted"
  })
}

test "any other fault is reported ahead of a name that's out of step" {
  fault = each("c4 = 1O", "c0 = 1", "// c4 = 1", "c4 -= 1", "4", "# Gain\rc4 = 1")
  expect refusal("c0 = 1\nc3 = 1\n{fault}") == refusal("c0 = 1\ngain = 1\n{fault}")
}

fn characters_with(property: Str) -> List<Char> {
  ranges = unicode.property_ranges(property) else panic("Unicode has that property")
  var characters = List<Char>()
  for range in ranges.chunks(2) {
    for code in range[0]..=range[1] {
      characters.push(Char.of(u32(code)) else panic("a property holds characters"))
    }
  }

  characters
}

fn values_in(file: Str) -> Text { parse(file).map(constant => constant.number.text).join(" ") }

test "a character that can't be seen never changes which lines give constants" {
  for unseen in characters_with(each("White_Space", "Default_Ignorable_Code_Point")) {
    for indent in ["{unseen}", " {unseen}\t{unseen}"] {
      expect values_in("a = 1\n{indent}# b = 9\n{indent}\n{indent}b #2 = 2\nc = 3") == "1 2 3"
    }
  }
}

// Any white space but a tab or a kind of space starts a new line. In the last two files, a line
// without its = could pass as the start of the next name.
test "whatever ends a line, no constant goes missing without a refusal" {
  lines = each("# A probe|a = 1|# Gain|b = 2||c = 3|# End", "a = 1|2|c = 3", "a = 1|b 2|c = 3")
  for ending in characters_with("White_Space") {
    if ending == '\t' or unicode.category(ending) == :space_separator { continue }

    for changed in 0..lines.count("|") {
      var file = ""
      for index, line in lines.split('|').list() {
        file.add("{line}{if index == changed { ending } else { '\n' }}")
      }

      values = values_in(file) catch _ { continue }
      expect values == "1 2 3"
    }
  }
}

fn unseen_characters() -> List<Char> {
  characters_with("White_Space") + characters_with("Default_Ignorable_Code_Point")
}

// Calls `check` with each character that can be seen, and whether it's a letter, mark or number.
fn for_each_visible(check: fn(Char, Bool)) {
  unseen = Set.of(unseen_characters())
  letters = Set.of(characters_with("L") + characters_with("M") + characters_with("N"))
  for code in 0..=0x10ffff {
    character = Char.of(u32(code)) else continue
    if not unseen.has(character) { check(character, letters.has(character)) }
  }
}

test "a name may begin with any letter, mark or number, or _, and with nothing else" {
  set_time_limit(120s)
  for_each_visible((character, is_letter) => {
    // One starts a comment, and the other ends the name.
    if character is '#' | '=' { return }

    name = "{character} a"
    if is_letter or character == '_' {
      expect listed("{name} = 1") == "{name}:1"
    } else {
      message = refusal("{name} = 1")
      expect message.starts_with("line 1: name \"{name}\" can't begin with ")
      expect message.ends_with("only # starts a comment")
    }
  })
}

test "a name may end with any letter, mark or number, or _, ) or ], and with nothing else" {
  set_time_limit(120s)
  for_each_visible((character, is_letter) => {
    if character == '=' { return }

    name = "a {character}"
    if is_letter or character is '_' | ')' | ']' {
      expect listed("{name} = 1") == "{name}:1"
    } else {
      expect refusal("{name} = 1")
        == "line 1: name \"{name}\" can't end with {number.identify(character)}"
    }
  })
}

test "a character that can't be seen neither spoils a name nor saves one" {
  for unseen in unseen_characters() {
    // A line break has its own tests.
    if unseen == '\n' or layout.is_line_break(unseen) { continue }

    expect values_in("{unseen} {unseen}a{unseen} {unseen}= 1") == "1"
    expect refusal("a -{unseen} {unseen}= 1").ends_with("can't end with '-'")
    expect refusal("{unseen} {unseen}// a = 1").contains("// a\" can't begin with '/'")
    expect refusal("{unseen} {unseen} = 1") == "line 1: expected NAME = VALUE"
  }
}

test "a byte that isn't UTF-8 is no letter, even if it is one in Latin-1" {
  byte = u8(each(128..256))
  expect refusal(concat([[byte], "a = 1"])).starts_with("line 1: name \"\u{fffd}a\" can't begin ")
  expect refusal(concat(["a", [byte], "=1"])) == "line 1: name \"a\u{fffd}\" can't end with U+FFFD"
}
