// The lines of a file of constants: which of them are entries, and which could hide one.

import ./visible { is_visible, seen_in }

// Every line that isn't blank or a comment has to give a constant. What counts is the first
// character that can be seen.
pub spec fn is_entry(line: Str) -> Bool {
  seen = seen_in(line)
  seen.size > 0 and seen[0] != '#'
}

pub spec fn name_in(line: Str) -> Str { line.cut('=').0.trim() }

pub spec fn value_in(line: Str) -> Str { (line.cut('=').1 else "").trim() }

// A comment has to be a whole line, or the slip "1.2#5" would be read as 1.2.
pub fn is_blank_or_comment(line: Str) -> Bool {
  claim result == not is_entry(line)

  for character in line.chars {
    if is_visible(character) { return character == '#' }
  }

  true
}

// Returns the first line break between the characters that can be seen. An editor may start a new
// line at any of Unicode's line breaks. If a comment or a name swallowed one, a constant could
// vanish with it, and all the later ones would move down a power.
pub fn hidden_break(line: Str) -> Char? {
  claim if result is some(ending) { is_line_break(ending) and line.char_list().has(ending) }

  characters = line.char_list()
  first = try characters.find_where(is_visible)
  last = characters.find_last_where(is_visible) else panic("a character is visible")
  characters[first..last].first_where(is_line_break)
}

pub fn is_line_break(character: Char) -> Bool {
  character is '\u{b}' | '\u{c}' | '\r' | '\u{85}' | '\u{2028}' | '\u{2029}'
}
