// How a constant's name may begin and end. A mark at its start, such as // or ;, was likely meant
// to begin a comment. One at its end, such as - or ., was likely meant for the value.

import unicode
import ./visible { is_visible, seen_in }

pub type Flaw = missing | bad_start(first: Char) | bad_end(last: Char)

pub spec fn begins_well(name: Str) -> Bool {
  seen = seen_in(name)
  seen.size > 0 and is_word_character(seen[0])
}

pub spec fn ends_well(name: Str) -> Bool {
  seen_in(name).last() is some(last) and (is_word_character(last) or last is ')' | ']')
}

pub spec fn hides_sign(name: Str) -> Bool { seen_in(name).last() is some('-' | '+' | '.' | '−') }

pub fn flaw(name: Str) -> Flaw? {
  claim if seen_in(name).size == 0 {
    result is some(:missing)
  } else if not begins_well(name) {
    result is some(:bad_start(_))
  } else if not ends_well(name) {
    result is some(:bad_end(_))
  } else {
    result is none
  }

  claim if result is none { not hides_sign(name) }

  seen = name.char_list().filter(is_visible)
  first = seen.first() else return :missing
  if not is_word_character(first) { return :bad_start(first) }

  last = seen[seen.size - 1]
  if is_word_character(last) or last is ')' | ']' { none } else { :bad_end(last) }
}

// A letter, a mark or a number of any script, or `_`. U+FFFD, which stands for a byte that isn't
// UTF-8, is a symbol.
fn is_word_character(character: Char) -> Bool {
  character == '_' or unicode.category(character).label[0] is 'L' | 'M' | 'N'
}
